// Why floors and the pieces that raise them give what stamping does.

part of bulky

import ../engine { rows_are_in_order }
import ../gathering { flipped, found, grid_in, is_gathered, is_on, level_at }
import ../kernel { Pick }
import ../patches { ceiling_covers_group, ceiling_of, first_pixel, is_side, stamping_a_group }
import ../recipe { is_highest_at }
import ../rect { Rect }
import ../rim { block_of, blocks_away, in_squares }
import ../view { boxes_join_across, boxes_join_down, is_in_box, one_pixel }

spec fn in_rim(rim: [Pieces], q: Spot) -> Bool {
  any pieces in rim { pieces.has(q) }
}

// This pixel gathers from the offset q.
spec fn Parts.has(self, pixel: Spot, q: Spot) -> Bool {
  @inside.has(blocks_away(pixel, q)) or in_rim(@rim, q)
}

spec fn Parts.is_valid(self) -> Bool {
  @inside.can_run() and every pieces in @rim { pieces.is_valid() }
}

spec fn Parts.is_for(self, half: Half, brush: [Point]) -> Bool {
  every pixel: Spot {
    every q: Spot {
      @has(pixel, q) == in_points(brush, if half is :grow { q.opposite() } else { q })
    }
  }
}

pub spec fn BulkyPlan.is_valid(self) -> Bool { @growing.is_valid() and @shrinking.is_valid() }

pub spec fn BulkyPlan.is_for(self, brush: [Point]) -> Bool {
  @growing.is_for(:grow, brush) and @shrinking.is_for(:shrink, brush)
}

spec fn blocks_across(pixels: Int) -> Int { (pixels + block_side - 1) / block_side }

spec fn peak_of(view: View, block: Spot) -> Int {
  view.highest_in(first_pixel(block), block_side, block_side)
}

spec fn view_of_rows(rows: [u8], width: Size, flip: u8) -> View {
  View { mask: Grid { width, height: rows.size / max(width, 1), pixels: rows }, flip }
}

spec fn Prepared.is_for(self, rim: [Pieces]) -> Bool {
  @patches.size == rim.size and every kind, pieces in rim {
    pieces.is_valid() and @patches[kind].view == @view and @patches[kind].side == pieces.side
  }
}

spec fn Prepared.floor_at(self, p: Spot) -> Int {
  byte_at(@floors, block_of(p).y * blocks_across(@view.mask.width) + block_of(p).x)
}

// `value` is the highest that the pixel p finds in the brush's inside.
spec fn is_floor(value: Int, view: View, inside: Plan, p: Spot) -> Bool {
  opaque

  (every q: Spot {
    if inside.has(blocks_away(p, q)) { view.at(p.plus(q.x, q.y)) <= value }
  })
    and (value == 0 or any q: Spot {
      inside.has(blocks_away(p, q)) and view.at(p.plus(q.x, q.y)) == value
    })
}

// `value` is the floor, or something higher that p finds in the rim.
spec fn is_attained(value: Int, floor: Int, rim: [Pieces], view: View, p: Spot) -> Bool {
  value == floor
    or value > floor and any q: Spot { in_rim(rim, q) and view.at(p.plus(q.x, q.y)) == value }
}

// `value` is the highest of the floor and all that p finds in the rim.
spec fn is_raised(value: Int, floor: Int, rim: [Pieces], view: View, p: Spot) -> Bool {
  opaque

  is_attained(value, floor, rim, view, p) and every q: Spot {
    if in_rim(rim, q) { view.at(p.plus(q.x, q.y)) <= value }
  }
}

spec fn Raise.reaches(self, tile: Int) -> Bool {
  any k in tile * tile_blocks..tile * tile_blocks + tile_blocks { has_bit(@blocks, k) }
}

// The same, of just the raises that reach this tile.
spec fn is_raised_by(
  raises: [Raise],
  tile: Int,
  value: Int,
  floor: Int,
  rim: [Pieces],
  view: View,
  p: Spot,
) -> Bool {
  is_attained(value, floor, rim, view, p) and every raise in raises {
    not raise.reaches(tile)
      or raise.kind < rim.size
        and raise.group < rim[raise.kind].groups.size
        and rim[raise.kind].groups[raise.group].is_below(rim[raise.kind].side, view, p, value)
  }
}

// The first `tiles` tiles of the stretch that starts at this block are finished.
spec fn are_raised(
  levels: [u8],
  floors: [u8],
  rim: [Pieces],
  view: View,
  first: Spot,
  tiles: Int,
) -> Bool {
  every row in 0..block_side {
    every c in 0..tiles * lanes {
      is_raised(
        byte_at(levels, row * stretch_width + c),
        byte_at(floors, c / block_side),
        rim,
        view,
        first_pixel(first).plus(c, row),
      )
    }
  }
}

// For each block of the stretch, this group either has a raise or can't pass the floor.
spec fn is_found(
  raises: [Raise],
  rim: [Pieces],
  view: View,
  floors: [u8],
  first: Point,
  kind: Int,
  i: Int,
) -> Bool {
  pieces = rim.get(kind) else return false
  group = pieces.groups.get(i) else return false
  every k in 0..lanes {
    ceiling_of(view, pieces.side, spot(first.x + group.block.x + k, first.y + group.block.y))
        <= byte_at(floors, k)
      or any raise in raises {
        raise.kind == kind and raise.group == i and has_bit(raise.blocks, k)
      }
  }
}

spec fn are_found(
  raises: [Raise],
  rim: [Pieces],
  view: View,
  floors: [u8],
  first: Point,
  kinds: Int,
) -> Bool {
  every kind in 0..min(kinds, rim.size) {
    every i in 0..rim[kind].groups.size { is_found(raises, rim, view, floors, first, kind, i) }
  }
}

spec fn Prepared.is_blended(
  self,
  rim: [Pieces],
  blend: Blend,
  p: Spot,
  before: u8,
  after: u8,
) -> Bool {
  any value in 0..256 {
    is_raised(value, @floor_at(p), rim, @view, p)
      and after == blend.of(before, flipped(value, @half.flip))
  }
}

// In row y of the blocks, the first `rows` rows of pixels are written up to column `far`, and the
// others up to `near`. The rest is as it was.
spec fn Prepared.has_written(
  self,
  rim: [Pieces],
  blend: Blend,
  y: Int,
  before: [u8],
  after: [u8],
  rows: Int,
  far: Int,
  near: Int,
) -> Bool {
  width = @view.mask.width
  every row in 0..after.size / max(width, 1) {
    every x in 0..width {
      (was, now) = (byte_at(before, row * width + x), byte_at(after, row * width + x))
      if x < (if row < rows { far } else { near }) {
        @is_blended(rim, blend, spot(x, y * block_side + row), was, now)
      } else {
        now == was
      }
    }
  }
}

proof fn one_more_row(view: View, x: Int, y: Int) {
  require x >= 0, 0 <= y < view.mask.height, view.flip is 0 | 255

  spec level = if x < view.mask.width {
    byte_at(view.mask.pixels, y * view.mask.width + x) ^ view.flip
  } else {
    0
  }

  claim view.highest_in(spot(x, 0), 1, y + 1) == max(view.highest_in(spot(x, 0), 1, y), Int(level))

  boxes_join_down(view, spot(x, 0), 1, y, 1)
}

// A row of blocks has the same peaks by itself as it has in the mask.
proof fn rows_of_a_block(view: View, y: Int, rows: [u8]) {
  spec width = view.mask.width
  spec start = y * block_side * width

  require width > 0,
    view.mask.pixels.size == width * view.mask.height,
    0 <= y * block_side < view.mask.height
  require rows.size == min(block_side * width, view.mask.pixels.size - start)
  require every at in 0..rows.size { rows[at] == byte_at(view.mask.pixels, start + at) }

  claim rows.size % width == 0, rows.size / width <= block_side
  claim every block: Spot {
    if block.y == y {
      peak_of(view_of_rows(rows, width, view.flip), spot(block.x, 0)) == peak_of(view, block)
    }
  }

  count = min(block_side, view.mask.height - y * block_side)
  prove rows.size == count * width, rows.size / width == count
  alone = view_of_rows(rows, width, view.flip)
  prove every p: Spot {
    if 0 <= p.y < block_side { alone.at(p) == view.at(p.plus(0, y * block_side)) }
  }

  prove every p: Spot {
    if 0 <= p.y - y * block_side < block_side { view.at(p) == alone.at(p.minus(0, y * block_side)) }
  }
}

proof fn peaks_give_a_floor(view: View, peaks: Grid, inside: Plan, p: Spot, value: Int) {
  require are_peaks(peaks, view), is_highest_at(value, peaks, inside, block_of(p))
  claim is_floor(value, view, inside, p)

  prove every away: Spot {
    every at: Spot {
      if is_in_box(at, first_pixel(block_of(p).plus(away.x, away.y)), block_side, block_side) {
        blocks_away(p, at.minus(p.x, p.y)) == away and p.plus(at.x - p.x, at.y - p.y) == at
      }
    }
  }
}

proof fn no_block_is_raised(raise: Raise, tile: Int) {
  require 0 <= tile < lanes / tile_blocks, u8.wrap(raise.blocks >> (tile * tile_blocks)) == 0
  claim not raise.reaches(tile)
}

proof fn skipped_pieces_are_below(
  raises: [Raise],
  rim: [Pieces],
  view: View,
  floors: [u8],
  first: Point,
  tile: Int,
  row: Int,
  k: Int,
  value: Int,
) {
  require 0 <= tile < lanes / tile_blocks, 0 <= row < block_side, 0 <= k < lanes

  spec p = first_pixel(spot(first.x + tile * tile_blocks, first.y)).plus(k, row)
  spec block = tile * tile_blocks + k / block_side

  require every pieces in rim { pieces.is_valid() },
    are_found(raises, rim, view, floors, first, rim.size)
  require is_raised_by(raises, tile, value, byte_at(floors, block), rim, view, p)

  claim is_raised(value, byte_at(floors, block), rim, view, p)
}

proof fn pixel_is_done(
  stage: Stage,
  parts: Parts,
  prepared: Prepared,
  mask: Mask,
  before: [u8],
  after: [u8],
  brush: [Point],
  p: Spot,
) {
  require before.size == mask.pixels.size,
    parts.is_for(stage.half, brush),
    prepared.half == stage.half

  spec grid = grid_in(stage.source(mask, before))
  spec at = p.y * mask.width + p.x

  require prepared.view == View { mask: grid, flip: stage.half.flip }
  require is_floor(prepared.floor_at(p), prepared.view, parts.inside, p)
  require prepared.is_blended(parts.rim, stage.blend, p, byte_at(before, at), byte_at(after, at))

  claim stage.is_done_at(mask, before, after, brush, p)

  prove every value in 0..256 {
    if is_raised(value, prepared.floor_at(p), parts.rim, prepared.view, p) {
      is_gathered(value, grid, stage.half, brush, p)
    }
  } by {
    unfold is_raised(value, prepared.floor_at(p), parts.rim, prepared.view, p)
    prove every q: Spot {
      offset = if stage.half is :grow { q.opposite() } else { q }
      in_points(brush, q) == parts.has(p, offset)
        and found(grid, stage.half, p, q) == prepared.view.at(p.plus(offset.x, offset.y))
    }
  }
}
