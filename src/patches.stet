// Prepares pieces of a brush's rim to be stamped, but only where they could raise the result.

part lemmas/patches

import parallel
import cpu/simd512
import ./engine
import ./kernel { byte_at, lanes, zip_rows }
import ./mask { Grid }
import ./plan { Pass, Plan, Tap }
import ./recipe { Recipe }
import ./rect { Rect }
import ./rim { block_side, in_squares, square_side }
import ./shape { Point, in_points }
import ./spot { Spot, spot }
import ./view { View, one_pixel }

// A tile is this many blocks side by side, which makes its rows one vector each.
pub const tile_blocks = 8

// A patch has all that's read by the tiles that start in this many blocks.
const patch_columns = 32
const patch_rows = 8

pub const patch_stride = (patch_columns + tile_blocks) * block_side + square_side
const patch_height = (patch_rows + 1) * block_side

// This many blocks to each side leave room for any vector of ceilings that touches the mask.
const spare_blocks = 3 * patch_columns

// The pieces whose corners are in one block, as offsets in a patch from that block's corner.
pub data Group { block: Point, offsets: List<Size> }

// Equal squares at many places in a brush.
pub data Pieces { side: Int, groups: List<Group> }

// `ceilings` has the highest level that a piece can find from each block of `area`. Each patch has
// the levels that a piece does find from its pixels, or is empty if no tile needs it.
pub type Patches {
  area: Rect,
  ceilings: List<u8>,
  patches: List<List<u8>>,
  pub readonly view: ProofOnly<View>,
  pub readonly side: ProofOnly<Int>,
}
  claim is_side(@side), surrounds(@area, @view.mask)
  claim every block: Spot {
    if @area.has(block) {
      ceiling_of(@view, @side, block) <= byte_at(@ceilings, @area.index(block))
    }
  }
  claim every i, patch in @patches {
    patch.size == 0 or is_patch(patch, @view, @side, patch_corner(@area, i))
  }

pub fn Pieces.new(side: Int, corners: [Point]) -> Pieces {
  proved require is_side(side)
  claim result.is_valid(), every p: Spot { result.has(p) == in_squares(corners, side, p) }

  by_block = corners.group_by(corner => block_of(corner))
  groups = by_block.map((block, members) => Group {
    block,
    offsets: members.map(corner => offset_of(corner)),
  })

  prove every group in groups {
    every offset in group.offsets {
      any corner in corners {
        group.block == block_of(corner) and offset == offset_of(corner)
      }
    }
  }

  prove every corner in corners {
    any group in groups {
      group.block == block_of(corner) and group.offsets.has(offset_of(corner))
    }
  }

  Pieces { side, groups }
}

fn block_of(corner: Point) -> Point {
  Point { x: corner.x.floor_div(block_side), y: corner.y.floor_div(block_side) }
}

fn offset_of(corner: Point) -> Size {
  claim result % patch_stride == corner.x.floor_mod(block_side),
    result / patch_stride == corner.y.floor_mod(block_side)

  corner.y.floor_mod(block_side) * patch_stride + corner.x.floor_mod(block_side)
}

// `peaks` has the highest level in each block of the flipped mask, and `floors` a level that each
// block of the result is known to have.
pub fn Patches.new(pieces: Pieces, mask: Grid, flip: u8, peaks: Grid, floors: Grid) -> Patches {
  spec view = View { mask, flip }
  proved require pieces.is_valid(), flip is 0 | 255, are_peaks(peaks, view)
  claim result.view == view, result.side == pieces.side

  area = Rect {
    left: -spare_blocks,
    top: -patch_rows,
    right: peaks.width.round_up(patch_columns) + spare_blocks,
    bottom: peaks.height.round_up(patch_rows),
  }

  // Both the pixel and the piece's corner may be at the far side of their blocks.
  span = (pieces.side + 2 * (block_side - 1)).ceil_div(block_side)
  blocks = List.filled_by(span * span, i => Point { x: i % span, y: i / span })
  under = one_pass(blocks)
  ceilings = engine.window_of(Recipe.gathering(under), peaks, area)
  prove every q: Spot {
    if 0 <= q.x < span and 0 <= q.y < span { under.has(q) }
  } by {
    square_is_listed(blocks, span, q)
  }

  prove every block: Spot {
    if area.has(block) {
      ceiling_of(view, pieces.side, block) <= byte_at(ceilings, area.index(block))
    }
  } by {
    peaks_give_a_ceiling(
      view,
      peaks,
      under,
      span,
      pieces.side,
      block,
      byte_at(ceilings, area.index(block)),
    )
  }

  // For each block, this is the lowest floor of those that stamp a piece on it.
  readers = one_pass(pieces.groups.map(group => Point { x: -group.block.x, y: -group.block.y }))
  lowest = engine.window_of(Recipe.of(:shrink, readers), floors, area)

  across = area.width() / patch_columns
  patches = parallel.filled_by(across * (area.height() / patch_rows), i => {
    (x, y) = (i % across * patch_columns, i / across * patch_rows)
    if not is_needed(ceilings, lowest, area.width(), x, y) { return List<u8>() }
    make_patch(mask, flip, pieces.side, (area.left + x) * block_side, (area.top + y) * block_side)
  })

  Patches { area, ceilings, patches, view: proof_only(view), side: proof_only(pieces.side) }
}

// Returns the highest flipped level in the square at each pixel, from (left, top) on.
simd fn make_patch(mask: Grid, flip: u8, side: Int, left: Int, top: Int) -> List<u8> {
  spec view = View { mask, flip }
  proved require is_side(side), flip is 0 | 255
  claim is_patch(result, view, side, spot(left, top))

  simd512.enable()
  area = Rect { left, top, right: left + patch_stride, bottom: top + patch_height + side - 1 }
  var levels = List.filled(area.height() * patch_stride + lanes + side, u8(0))
  inside = area.intersection(mask.bounds())
  for y in inside.top..inside.bottom {
    invariant every r in 0..area.height() {
      every c in 0..patch_stride {
        byte_at(levels, r * patch_stride + c)
          == if top + r < y { view.at(spot(left + c, top + r)) } else { 0 }
      }
    }

    row = mask.pixels.chunk(y, mask.width)[inside.left..inside.right]
    to = (y - top) * patch_stride + (inside.left - left)
    spec before = levels
    zip_rows(row, row, edit levels[to..to + row.size], (level, _) => level ^ flip)
    prove every at in 0..levels.size { to <= at < to + row.size or levels[at] == before[at] }
    prove every x in 0..row.size { levels[to + x] == view.at(spot(inside.left + x, y)) } by {
      prove row[x] == byte_at(mask.pixels, y * mask.width + (inside.left + x))
    }
  }

  prove every r in 0..area.height() {
    every c in 0..patch_stride {
      byte_at(levels, r * patch_stride + c) == view.highest_in(spot(left + c, top + r), 1, 1)
    }
  } by {
    one_pixel(view, spot(left + c, top + r))
  }

  var covered = 1
  while covered < side {
    invariant covered is 1 | 4 | 16, covered <= side

    size = (area.height() - (4 * covered - 1)) * patch_stride
    spec squares = levels
    stretch_fourfold(edit levels, size, covered * patch_stride)
    spec columns = levels
    stretch_fourfold(edit levels, size, covered)
    proof squares_grow(squares, columns, levels, view, spot(left, top), area.height(), covered)
    covered *= 4
  }

  levels
}

// Sets each of the first `size` levels to the highest of it and the next three that are `step`
// apart.
inline fn stretch_fourfold(edit levels: [u8], size: Int, step: Int) {
  proved require step >= 0
  claim is_stretched(levels, old levels, size, step)

  for at in 0..size by lanes {
    invariant every later in at..levels.size { levels[later] == (old levels)[later] }

    var best = [u8(0); lanes]
    for i in 0..4 {
      invariant every k in 0..lanes { best[k] == highest_of(old levels, at + k, step, i) }

      row = levels[at + i * step..][..lanes]
      for k in 0..lanes { best[k] = max(best[k], row[k]) }
    }

    edit to = levels[at..at + lanes]
    for k in 0..lanes { to[k] = best[k] }
  }
}

fn one_pass(offsets: [Point]) -> Plan {
  claim result.can_run(), every p: Spot { result.has(p) == in_points(offsets, p) }

  Plan {
    passes: [Pass { taps: offsets.map(offset => Tap { layer: 0, x: offset.x, y: offset.y }) }],
  }
}

// A tile that starts in the patch at (x, y) is stamped whole if any of its blocks could be raised.
fn is_needed(ceilings: [u8], lowest: [u8], width: Size, x: Size, y: Size) -> Bool {
  var rise: u8 = 0
  for row in y..y + patch_rows {
    for at in row * width + x..row * width + min(x + patch_columns + tile_blocks - 1, width) {
      rise |= ceilings[at].saturating_sub(lowest[at])
    }
  }

  rise > 0
}

// Returns the ceilings of `count` blocks from (x, y) on, or none if they're all beyond the mask.
pub inline fn Patches.ceilings_at(self, x: Int, y: Int, count: Size) -> [u8]? {
  proved require count <= lanes
  claim result is none or result is some(levels) and levels.size == count
  claim every k in 0..count {
    ceiling_of(@view, @side, spot(x + k, y))
      <= if result is some(levels) { byte_at(levels, k) } else { 0 }
  }

  if not (@area.top <= y < @area.bottom and @area.left <= x <= @area.right - count) { return none }
  start = (y - @area.top) * @area.width() + (x - @area.left)
  @ceilings[start..start + count]
}

// Returns the levels from the corner of the block at (x, y) on. A tile has to need them.
pub inline fn Patches.levels_at(self, x: Int, y: Int) -> [u8] {
  require x < @area.right
  claim result.size == 0 or is_for_tile(result, @view, @side, spot(x, y))

  (column, row) = (Size(x - @area.left), Size(y - @area.top))
  at = row / patch_rows * (@area.width() / patch_columns) + column / patch_columns
  patch = @patches[at]
  proof finding_a_patch(@area, column / patch_columns, row / patch_rows)
  patch[(row % patch_rows * patch_stride + column % patch_columns) * block_side..]
}
