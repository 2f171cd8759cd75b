// Applies a large, solid brush, and skips most of the work that can't change the result.
//
// The brush's inside is applied to the highest level of each block of the mask, which is 64 times
// less work. That gives a floor for each block of the result. A piece of the rim can only raise a
// block if it lands on something higher than that floor, and for most blocks none does.

part lemmas/bulky

import masks { bitmask_x64 }
import cpu/simd512
import ./engine
import ./gathering { half_done }
import ./halves { Blend, Half, Stage, run_stages, stage_is_done }
import ./kernel { byte_at, each_vector, lanes, prefetch, raise_vector }
import ./margin { Margin }
import ./mask { Grid, Mask, grid_of, with_pixels, with_size_of }
import ./operation { Operation }
import ./patches { Patches, Pieces, are_peaks, patch_stride, tile_blocks }
import ./plan { Plan }
import ./planner
import ./recipe { Recipe }
import ./rim { block_side, square_side }
import ./shape { Point, Shape, in_points }
import ./spot { Spot, spot }
import ./stamping { is_same_size }
import ./view { View }

// The floors of a vector of blocks are compared at once. Those blocks are a *stretch*.
const stretch_width = lanes * block_side

// What one half of an operation gathers from: the inside, and the rim's squares and points.
data Parts { inside: Plan, rim: List<Pieces> }

pub type BulkyPlan { growing: Parts, shrinking: Parts }

// From any pixel, shrinking gathers from exactly the shape's points, and growing from their
// opposites.
pub spec fn BulkyPlan.is_of(self, shape: Shape) -> Bool {
  @growing.is_valid() and @shrinking.is_valid() and every pixel: Spot {
    every p: Spot {
      @shrinking.has(pixel, p) == shape.has(p) and @growing.has(pixel, p) == shape.has(p.opposite())
    }
  }
}

pub BulkyPlan is Equal

// A half that's ready to be written, and no longer needs the mask.
type Prepared { half: Half, floors: List<u8>, patches: List<Patches>, view: ProofOnly<View> }

// A group of pieces, with a bit for each block of a stretch that it could raise.
data Raise { kind: Size, group: Size, blocks: u64 }

// Returns none if the brush has no inside, or if its rim takes more than `max_pieces`.
pub fn BulkyPlan.of(shape: Shape, max_pieces: Int) -> BulkyPlan? {
  claim if result is some(plan) { plan.is_of(shape) }

  split = try rim.split(shape, max_pieces)
  inside = planner.cheapest(split.inside)
  var growing = Parts { inside: inside.mirrored(), rim: [] }, shrinking = Parts { inside, rim: [] }
  growing.add_pieces(square_side, opposite(split.squares, square_side))
  growing.add_pieces(1, opposite(split.points, 1))
  shrinking.add_pieces(square_side, split.squares)
  shrinking.add_pieces(1, split.points)
  prove every pixel: Spot {
    every p: Spot {
      shrinking.has(pixel, p) == shape.has(p) and growing.has(pixel, p) == shape.has(p.opposite())
    }
  } by {
    turned = pixel.opposite().minus(1, 1)
    prove blocks_away(turned, p.opposite()) == blocks_away(pixel, p).opposite()
    prove split.has(pixel, p) == shape.has(p),
      split.has(turned, p.opposite()) == shape.has(p.opposite())
  }

  BulkyPlan { growing, shrinking }
}

// Returns the top left corners of some squares, once they're turned half a turn about the origin.
fn opposite(corners: [Point], side: Int) -> List<Point> {
  claim every p: Spot {
    in_squares(result, side, p) == in_squares(corners, side, p.opposite())
  }

  corners.map(corner => Point { x: 1 - side - corner.x, y: 1 - side - corner.y })
}

fn Parts.add_pieces(edit self, side: Int, corners: [Point]) {
  proved require @is_valid(), is_side(side)
  claim @is_valid(), @inside == old @inside
  claim every p: Spot {
    in_rim(@rim, p) == (in_rim(old @rim, p) or in_squares(corners, side, p))
  }

  if not corners.is_empty() { @rim.push(Pieces.new(side, corners)) }
}

pub fn apply(operation: Operation, plan: BulkyPlan, mask: Mask, margin: Margin) -> Mask {
  require not mask.pixels.is_empty()
  proved require plan.is_valid()
  claim every brush: [Point] {
    if plan.is_for(brush) { result == margin.applied(operation, mask, brush) }
  }

  with_size_of(mask, (edit result) => {
    run_stages(
      operation,
      mask,
      margin,
      edit result,
      (stage, edit out) => run_stage(stage, plan, mask, edit out),
    )
  })
}

fn run_stage(stage: Stage, plan: BulkyPlan, mask: Mask, edit out: [u8]) {
  proved require plan.is_valid(), mask.pixels.size > 0, out.size == mask.pixels.size
  claim every brush: [Point] {
    if plan.is_for(brush) {
      with_pixels(mask, out) == stage.applied(mask, old out, brush)
    }
  }

  parts = if stage.half is :grow { plan.growing } else { plan.shrinking }
  (width, height) = (mask.width, mask.height)
  prepared = prepare(parts, stage.half, Grid {
    width,
    height,
    pixels: if stage.reads_result { out } else { mask.pixels[..] },
  })

  write_stage(parts.rim, prepared, width, stage.blend, edit out)
  prove every brush: [Point] {
    if plan.is_for(brush) {
      with_pixels(mask, out) == stage.applied(mask, old out, brush)
    }
  } by {
    prove every y in 0..height {
      every x in 0..width { stage.is_done_at(mask, old out, out, brush, spot(x, y)) }
    } by {
      pixel_is_done(stage, parts, prepared, mask, old out, out, brush, spot(x, y))
    }

    stage_is_done(stage, mask, old out, out, brush)
  }
}

// Grows or shrinks a mask in its own memory.
pub fn apply_in_place(half: Half, plan: BulkyPlan, take mask: Mask) -> Mask {
  proved require plan.is_valid(), mask.pixels.size > 0
  claim is_same_size(result, old mask)
  claim every brush: [Point] {
    if plan.is_for(brush) { result == half_done(half, old mask, brush) }
  }

  spec (before, stage) = (mask, Stage { half })
  parts = if half is :grow { plan.growing } else { plan.shrinking }
  (width, prepared) = (mask.width, prepare(parts, half, grid_of(mask)))
  var done = mask
  done.edit_pixels((edit out) => write_stage(parts.rim, prepared, width, :replace, edit out))
  prove every brush: [Point] {
    if plan.is_for(brush) { done == half_done(half, before, brush) }
  } by {
    prove every y in 0..before.height {
      every x in 0..width {
        stage.is_done_at(before, before.pixels, done.pixels, brush, spot(x, y))
      }
    } by {
      pixel_is_done(stage, parts, prepared, before, before.pixels, done.pixels, brush, spot(x, y))
    }

    stage_is_done(stage, before, before.pixels, done.pixels, brush)
  }

  done
}

fn write_stage(rim: [Pieces], prepared: Prepared, width: Size, blend: Blend, edit out: [u8]) {
  spec area = Rect { left: 0, top: 0, right: width, bottom: prepared.view.mask.height }
  proved require prepared.is_for(rim),
    width == prepared.view.mask.width,
    width > 0,
    out.size == area.area()
  claim every p: Spot {
    if area.has(p) {
      prepared.is_blended(
        rim,
        blend,
        p,
        byte_at(old out, area.index(p)),
        byte_at(out, area.index(p)),
      )
    }
  }

  proof rows_are_in_order(area, area.bottom)
  out.parallel_chunks(block_side * width, (start, edit rows) => {
    invariant every at in start..out.size { out[at] == (old out)[at] }
    invariant every p: Spot {
      if area.has(p) and area.index(p) < start {
        prepared.is_blended(
          rim,
          blend,
          p,
          byte_at(old out, area.index(p)),
          byte_at(out, area.index(p)),
        )
      }
    }

    y = start / (block_side * width)
    spec before = rows
    prove y * block_side * width == start, rows.size % width == 0, rows.size <= block_side * width
    prove rows.size / width * width == rows.size, rows.size / width <= block_side
    write_blocks(rim, prepared, y, width, blend, edit rows)
    proof {
      rows_are_in_order(area, y * block_side)
      rows_are_in_order(area, y * block_side + rows.size / width)
    }

    prove every p: Spot {
      if area.has(p) and start <= area.index(p) < start + rows.size {
        prepared.is_blended(
          rim,
          blend,
          p,
          byte_at(before, area.index(p) - start),
          byte_at(rows, area.index(p) - start),
        )
      }
    } by {
      row = p.y - y * block_side
      prove 0 <= row < rows.size / width, area.index(p) - start == row * width + p.x
      prove p == spot(p.x, y * block_side + row)
    }
  })
}

fn prepare(parts: Parts, half: Half, mask: Grid) -> Prepared {
  spec view = View { mask, flip: half.flip }
  proved require parts.is_valid(), mask.width > 0, mask.pixels.size == mask.width * mask.height
  claim result.is_for(parts.rim), result.half == half, result.view == view
  claim every p: Spot {
    if is_on(mask, p) { is_floor(result.floor_at(p), view, parts.inside, p) }
  }

  (width, height) = (mask.width.ceil_div(block_side), mask.height.ceil_div(block_side))
  highest = all_peaks(mask, half.flip, width, height)
  peaks = Grid { width, height, pixels: highest }
  floors = engine.window_of(Recipe.gathering(parts.inside), peaks, peaks.bounds())

  // With `map`, this isn't proved in a caller's release, though it is here.
  var patches = List<Patches>()
  for kind, pieces in parts.rim {
    invariant patches.size == kind

    patches.push(Patches.new(pieces, mask, half.flip, peaks, Grid {
      width,
      height,
      pixels: floors,
    }))
  }

  prove every p: Spot {
    if is_on(mask, p) {
      is_floor(byte_at(floors, block_of(p).y * width + block_of(p).x), view, parts.inside, p)
    }
  } by {
    peaks_give_a_floor(
      view,
      peaks,
      parts.inside,
      p,
      byte_at(floors, block_of(p).y * width + block_of(p).x),
    )
  }

  Prepared { half, floors, patches, view: proof_only(view) }
}

// Returns the highest flipped level in each block. `width` and `height` are in blocks.
fn all_peaks(mask: Grid, flip: u8, width: Size, height: Size) -> List<u8> {
  spec view = View { mask, flip }
  proved require flip is 0 | 255, mask.width > 0, mask.pixels.size == mask.width * mask.height
  proved require width == blocks_across(mask.width), height == blocks_across(mask.height)
  claim are_peaks(Grid { width, height, pixels: result }, view)

  spec area = Rect { left: 0, top: 0, right: width, bottom: height }
  var peaks = List.filled(width * height, u8(0))
  proof rows_are_in_order(area, height)
  peaks.parallel_chunks(width, (start, edit row) => {
    invariant every block: Spot {
      if area.has(block) and area.index(block) < start {
        byte_at(peaks, area.index(block)) == peak_of(view, block)
      }
    }

    y = start / width
    rows = mask.pixels.chunk_up_to(y, block_side * mask.width)
    proof rows_of_a_block(view, y, rows)
    find_peaks(rows, mask.width, flip, edit row)
    prove every block: Spot {
      if area.has(block) and start <= area.index(block) < start + width {
        byte_at(row, area.index(block) - start) == peak_of(view, block)
      }
    } by {
      prove block == spot(block.x, y), area.index(block) - start == block.x
    }
  })

  prove every block: Spot { area.has(block) or peak_of(view, block) == 0 }
  peaks
}

// Finds the highest flipped level in each block of one row of blocks.
simd fn find_peaks(rows: [u8], width: Size, flip: u8, edit peaks: [u8]) {
  spec view = view_of_rows(rows, width, flip)
  proved require flip is 0 | 255, width > 0, rows.size % width == 0, rows.size / width <= block_side
  claim every i, peak in peaks { peak == peak_of(view, spot(i, 0)) }

  simd512.enable()
  prove view.mask.height * width == rows.size
  var columns = List.filled(peaks.size * block_side, u8(0))
  if rows.size == block_side * width and width >= lanes {
    prove view.mask.height == block_side

    // Reading all the rows together keeps more of them on their way from memory.
    each_vector(width, x => {
      invariant every at, level in columns {
        level == view.highest_in(spot(at, 0), 1, block_side) or x <= at < width
      }

      var highest = [u8(0); lanes]
      for y in 0..block_side {
        invariant every k in 0..lanes { highest[k] == view.highest_in(spot(x + k, 0), 1, y) }

        levels = rows[y * width + x..][..lanes]
        for k in 0..lanes { highest[k] = max(highest[k], levels[k] ^ flip) }
        prove every k in 0..lanes { highest[k] == view.highest_in(spot(x + k, 0), 1, y + 1) } by {
          prove levels[k] == byte_at(rows, y * width + (x + k)), x + k < width
          one_more_row(view, x + k, y)
        }
      }

      for k in 0..lanes { columns[x + k] = highest[k] }
    })
  } else {
    for y in 0..rows.size / width {
      invariant every at, level in columns { level == view.highest_in(spot(at, 0), 1, y) }

      row = rows.chunk(y, width)
      for x, edit peak in columns[..width] { peak = max(peak, row[x] ^ flip) }
      prove every at, level in columns { level == view.highest_in(spot(at, 0), 1, y + 1) } by {
        one_more_row(view, at, y)
      }
    }
  }

  prove every at, level in columns { level == view.highest_in(spot(at, 0), 1, block_side) }
  for i, edit peak in peaks {
    invariant every j in 0..i { peaks[j] == peak_of(view, spot(j, 0)) }

    var highest: u8 = 0
    for k in 0..block_side {
      invariant highest == view.highest_in(spot(i * block_side, 0), k, block_side)

      proof boxes_join_across(view, spot(i * block_side, 0), k, 1, block_side)
      highest = max(highest, columns[i * block_side + k])
    }

    peak = highest
  }
}

// Writes row y of the result's blocks.
simd fn write_blocks(
  rim: [Pieces],
  prepared: Prepared,
  y: Size,
  width: Size,
  blend: Blend,
  edit out: [u8],
) {
  proved require prepared.is_for(rim),
    width == prepared.view.mask.width,
    width > 0,
    out.size / width <= block_side
  claim prepared.has_written(rim, blend, y, old out, out, 0, width, width)

  simd512.enable()
  all_floors = prepared.floors.chunk(y, width.ceil_div(block_side))
  var raises = List<Raise>(), levels = List.filled(block_side * stretch_width, u8(0))
  for x in 0..all_floors.size by lanes {
    // Nothing can raise the blocks that are past the border, so they need no patches.
    var floors = [u8(255); lanes]
    count = min(lanes, all_floors.size - x)
    floors[..count].copy_from(all_floors[x..x + count])
    find_raises(rim, prepared, floors, Point { x, y }, edit raises)
    for tile in 0..lanes / tile_blocks {
      invariant are_raised(levels, floors, rim, prepared.view, spot(x, y), tile)

      make_tile(rim, prepared, floors, raises, Point { x, y }, tile, edit levels)
    }

    (left, right) = (x * block_side, min(x * block_side + stretch_width, width))
    for row in 0..out.size / width {
      invariant prepared.has_written(rim, blend, y, old out, out, row, right, left)

      from = levels[row * stretch_width..][..right - left]
      prefetch(out, row * width + right, stretch_width)
      spec before = out
      blend.write_row(from, prepared.half.flip, edit out.chunk(row, width)[left..right])
      prove every column in left..right {
        at = row * width + column
        prepared.is_blended(
          rim,
          blend,
          spot(column, y * block_side + row),
          byte_at(before, at),
          byte_at(out, at),
        )
      } by {
        p = spot(column, y * block_side + row)
        value = levels[row * stretch_width + (column - left)]
        prove prepared.floor_at(p) == floors[(column - left) / block_side]
        prove is_raised(value, prepared.floor_at(p), rim, prepared.view, p)
      }
    }
  }
}

inline fn find_raises(
  rim: [Pieces],
  prepared: Prepared,
  floors: [u8; lanes],
  first: Point,
  edit raises: List<Raise>,
) {
  proved require prepared.is_for(rim)
  claim are_found(raises, rim, prepared.view, floors, first, rim.size)

  raises.clear()
  if bitmask_x64(k => floors[k] < 255) == 0 { return }

  for kind, pieces in rim {
    for i, group in pieces.groups {
      invariant are_found(raises, rim, prepared.view, floors, first, kind)
      invariant every j in 0..i { is_found(raises, rim, prepared.view, floors, first, kind, j) }

      (x, y) = (first.x + group.block.x, first.y + group.block.y)
      ceilings = prepared.patches[kind].ceilings_at(x, y, lanes) else continue
      blocks = bitmask_x64(k => ceilings[k] > floors[k])
      if blocks != 0 { raises.push(Raise { kind, group: i, blocks }) }
    }
  }
}

// Starts a tile of a stretch at its floors, and stamps the pieces that could raise it.
inline fn make_tile(
  rim: [Pieces],
  prepared: Prepared,
  floors: [u8; lanes],
  raises: [Raise],
  first: Point,
  tile: Size,
  edit levels: [u8],
) {
  require tile < lanes / tile_blocks, levels.size == block_side * stretch_width
  proved require prepared.is_for(rim),
    are_found(raises, rim, prepared.view, floors, first, rim.size)
  proved require are_raised(levels, floors, rim, prepared.view, spot(first.x, first.y), tile)
  claim are_raised(levels, floors, rim, prepared.view, spot(first.x, first.y), tile + 1)

  spec view = prepared.view
  spec block = spot(first.x + tile * tile_blocks, first.y)
  var spread = [u8(0); lanes]
  for k in 0..lanes { spread[k] = floors[tile * tile_blocks + k / block_side] }
  var best = [spread; block_side]
  for done, raise in raises {
    invariant every row in 0..block_side {
      every k in 0..lanes {
        is_raised_by(
          raises[..done],
          tile,
          best[row][k],
          spread[k],
          rim,
          view,
          first_pixel(block).plus(k, row),
        )
      }
    }

    if u8.wrap(raise.blocks >> (tile * tile_blocks)) == 0 {
      proof no_block_is_raised(raise, tile)
      continue
    }

    group = rim[raise.kind].groups[raise.group]
    found = prepared.patches[raise.kind].levels_at(
      first.x + tile * tile_blocks + group.block.x,
      first.y + group.block.y,
    )
    spec before = best
    stamp_pieces(found, group.offsets, edit best)
    prove every row in 0..block_side {
      every k in 0..lanes {
        is_raised_by(
          raises[..done + 1],
          tile,
          best[row][k],
          spread[k],
          rim,
          view,
          first_pixel(block).plus(k, row),
        )
      }
    } by {
      stamping_a_group(found, view, rim[raise.kind].side, group, block, row, k)
    }
  }

  prove every row in 0..block_side {
    every k in 0..lanes {
      is_raised(best[row][k], spread[k], rim, view, first_pixel(block).plus(k, row))
    }
  } by {
    skipped_pieces_are_below(raises, rim, view, floors, first, tile, row, k, best[row][k])
  }

  for row in 0..block_side {
    invariant every r in 0..block_side {
      every c in 0..stretch_width {
        at = r * stretch_width + c
        levels[at]
          == if r < row and c / lanes == tile {
            best[r][c - tile * lanes]
          } else {
            (old levels)[at]
          }
      }
    }

    for k in 0..lanes {
      levels[row * stretch_width + tile * lanes + k] = best[row][k]
    }
  }
}

// Raises a tile to what it finds in a patch at each of the offsets.
inline fn stamp_pieces(found: [u8], offsets: [Size], edit best: [[u8; lanes]; block_side]) {
  claim offsets.size == 0 or found.size > 0
  claim every row in 0..block_side {
    every k in 0..lanes {
      best[row][k]
        == max((old best)[row][k], Pick.highest_level.over(found, offsets, row * patch_stride + k))
    }
  }

  for offset in offsets {
    rows = found[offset..offset + (block_side - 1) * patch_stride + lanes]
    spec before = best
    for row in 0..block_side {
      invariant every r in 0..block_side {
        every k in 0..lanes {
          best[r][k]
            == if r < row {
              max(before[r][k], byte_at(found, offset + r * patch_stride + k))
            } else {
              before[r][k]
            }
        }
      }

      raise_vector(edit best[row], rows, row * patch_stride)
    }
  }
}
