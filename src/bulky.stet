// Applies a large, solid brush, and skips most of the work that can't change the result.
//
// The brush's inside is applied to the highest level of each block of the mask, which is 64 times
// less work. That gives a floor for each block of the result. A piece of the rim can only raise a
// block if it lands on something higher than that floor, and for most blocks none does.

import masks { bitmask_x64 }
import cpu/simd512
import ./engine
import ./halves { Blend, Half, Stage, run_stages }
import ./kernel { each_vector, lanes, prefetch }
import ./mask { Grid, Mask, with_size_of }
import ./patches { Patches, Pieces, patch_stride, tile_blocks }
import ./plan { Plan }
import ./planner
import ./recipe { Operation, Recipe }
import ./rim { block_side, square_side }
import ./shape { Point, Shape }

// The floors of a vector of blocks are compared at once. Those blocks are a *stretch*.
const stretch_width = lanes * block_side

// What one half of an operation gathers from: the inside, and the rim's squares and points.
data Parts { inside: Plan, rim: List<Pieces> }

pub type BulkyPlan { growing: Parts, shrinking: Parts }

pub BulkyPlan is Equal

// A half that's ready to be written, and no longer needs the mask.
type Prepared { half: Half, floors: List<u8>, patches: List<Patches> }

// A group of pieces, with a bit for each block of a stretch that it could raise.
data Raise { kind: Size, group: Size, blocks: u64 }

// Returns none if the brush has no inside, or if its rim takes more than `max_pieces`.
pub fn BulkyPlan.of(shape: Shape, max_pieces: Int) -> BulkyPlan? {
  split = try rim.split(shape, max_pieces)
  inside = planner.cheapest(split.inside)
  kinds = [(square_side, split.squares), (1, split.points)].filter(kind => not kind.1.is_empty())
  var growing = Parts { inside: inside.mirrored(), rim: [] }, shrinking = Parts { inside, rim: [] }
  for (side, corners) in kinds {
    opposite = corners.map(corner => Point { x: 1 - side - corner.x, y: 1 - side - corner.y })
    growing.rim.push(Pieces.new(side, opposite))
    shrinking.rim.push(Pieces.new(side, corners))
  }

  BulkyPlan { growing, shrinking }
}

pub fn apply(operation: Operation, plan: BulkyPlan, mask: Mask) -> Mask {
  require not mask.pixels.is_empty()

  with_size_of(mask, (edit result) => {
    run_stages(
      operation,
      mask.pixels,
      edit result,
      (stage, edit out) => run_stage(stage, plan, mask, edit out),
    )
  })
}

fn run_stage(stage: Stage, plan: BulkyPlan, mask: Mask, edit out: [u8]) {
  parts = if stage.half is :grow { plan.growing } else { plan.shrinking }
  (width, height) = (mask.width, mask.height)
  prepared = prepare(parts, stage.half, Grid {
    width,
    height,
    pixels: if stage.reads_result { out } else { mask.pixels[..] },
  })

  out.parallel_chunks(block_side * width, (start, edit rows) => {
    write_blocks(parts.rim, prepared, start / (block_side * width), width, stage.blend, edit rows)
  })
}

fn prepare(parts: Parts, half: Half, mask: Grid) -> Prepared {
  (width, height) = (mask.width.ceil_div(block_side), mask.height.ceil_div(block_side))
  var highest = List.filled(width * height, u8(0))
  highest.parallel_chunks(width, (start, edit row) => {
    rows = mask.pixels.chunk_up_to(start / width, block_side * mask.width)
    find_peaks(rows, mask.width, half.flip, edit row)
  })

  peaks = Grid { width, height, pixels: highest }
  floors = engine.window_of(Recipe.gathering(parts.inside), peaks, peaks.bounds())
  patches = parts.rim.map(pieces => Patches.new(pieces, mask, half.flip, peaks, Grid {
    width,
    height,
    pixels: floors,
  }))

  Prepared { half, floors, patches }
}

// Finds the highest flipped level in each block of one row of blocks.
simd fn find_peaks(rows: [u8], width: Size, flip: u8, edit peaks: [u8]) {
  simd512.enable()
  var columns = List.filled(peaks.size * block_side, u8(0))
  if rows.size == block_side * width and width >= lanes {
    // Reading all the rows together keeps more of them on their way from memory.
    each_vector(width, x => {
      var highest = [u8(0); lanes]
      for y in 0..block_side {
        levels = rows[y * width + x..][..lanes]
        for k in 0..lanes { highest[k] = max(highest[k], levels[k] ^ flip) }
      }

      for k in 0..lanes { columns[x + k] = highest[k] }
    })
  } else {
    for row in rows.chunks(width) {
      for x, edit peak in columns[..row.size] { peak = max(peak, row[x] ^ flip) }
    }
  }

  for i, edit peak in peaks {
    var highest: u8 = 0
    for k in 0..block_side { highest = max(highest, columns[i * block_side + k]) }
    peak = highest
  }
}

// Writes row y of the result's blocks.
simd fn write_blocks(
  rim: [Pieces],
  prepared: Prepared,
  y: Size,
  width: Size,
  blend: Blend,
  edit out: [u8],
) {
  simd512.enable()
  all_floors = prepared.floors.chunk(y, width.ceil_div(block_side))
  var raises = List<Raise>(), levels = List.filled(block_side * stretch_width, u8(0))
  for x in 0..all_floors.size by lanes {
    // Nothing can raise the blocks that are past the border, so they need no patches.
    var floors = [u8(255); lanes]
    count = min(lanes, all_floors.size - x)
    floors[..count].copy_from(all_floors[x..x + count])
    find_raises(rim, prepared.patches, floors, Point { x, y }, edit raises)
    for tile in 0..lanes / tile_blocks {
      make_tile(rim, prepared.patches, floors, raises, Point { x, y }, tile, edit levels)
    }

    (left, right) = (x * block_side, min(x * block_side + stretch_width, width))
    for row in 0..out.size / width {
      from = levels[row * stretch_width..][..right - left]
      prefetch(out, row * width + right, stretch_width)
      blend.write_row(from, prepared.half.flip, edit out.chunk(row, width)[left..right])
    }
  }
}

inline fn find_raises(
  rim: [Pieces],
  patches: [Patches],
  floors: [u8; lanes],
  first: Point,
  edit raises: List<Raise>,
) {
  raises.clear()
  if bitmask_x64(k => floors[k] < 255) == 0 { return }

  for kind, pieces in rim {
    for i, group in pieces.groups {
      ceilings = patches[kind].ceilings_at(first.x + group.block.x, first.y + group.block.y, lanes)
        else continue
      blocks = bitmask_x64(k => ceilings[k] > floors[k])
      if blocks != 0 { raises.push(Raise { kind, group: i, blocks }) }
    }
  }
}

// Starts a tile of a stretch at its floors, and stamps the pieces that could raise it.
inline fn make_tile(
  rim: [Pieces],
  patches: [Patches],
  floors: [u8; lanes],
  raises: [Raise],
  first: Point,
  tile: Size,
  edit levels: [u8],
) {
  require tile < lanes / tile_blocks, levels.size == block_side * stretch_width

  var spread = [u8(0); lanes]
  for k in 0..lanes { spread[k] = floors[tile * tile_blocks + k / block_side] }
  var best = [spread; block_side]
  for raise in raises {
    if u8.wrap(raise.blocks >> (tile * tile_blocks)) == 0 { continue }

    group = rim[raise.kind].groups[raise.group]
    found = patches[raise.kind].levels_at(
      first.x + tile * tile_blocks + group.block.x,
      first.y + group.block.y,
    )
    for offset in group.offsets {
      rows = found[offset..offset + (block_side - 1) * patch_stride + lanes]
      for row in 0..block_side {
        for k in 0..lanes {
          best[row][k] = max(best[row][k], rows[row * patch_stride + k])
        }
      }
    }
  }

  for row in 0..block_side {
    for k in 0..lanes {
      levels[row * stretch_width + tile * lanes + k] = best[row][k]
    }
  }
}
