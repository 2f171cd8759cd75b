// Prepares pieces of a brush's rim to be stamped, but only where they could raise the result.

import parallel
import cpu/simd512
import ./engine
import ./kernel { lanes, zip_rows }
import ./mask { Grid }
import ./plan { Pass, Plan, Tap }
import ./recipe { Recipe }
import ./rect { Rect }
import ./rim { block_side, square_side }
import ./shape { Point }

// A tile is this many blocks side by side, which makes its rows one vector each.
pub const tile_blocks = 8

// A patch has all that's read by the tiles that start in this many blocks.
const patch_columns = 32
const patch_rows = 8

pub const patch_stride = (patch_columns + tile_blocks) * block_side + square_side
const patch_height = (patch_rows + 1) * block_side

// This many blocks to each side leave room for any vector of ceilings that touches the mask.
const margin = 3 * patch_columns

// The pieces whose corners are in one block, as offsets in a patch from that block's corner.
pub data Group { block: Point, offsets: List<Size> }

// Equal squares at many places in a brush. The side is a power of 4.
pub data Pieces { side: Int, groups: List<Group> }

// `ceilings` has the highest level that a piece can find from each block of `area`. Each patch has
// the levels that a piece does find from its pixels, or is empty if no tile needs it.
pub type Patches { area: Rect, ceilings: List<u8>, patches: List<List<u8>> }

pub fn Pieces.new(side: Int, corners: [Point]) -> Pieces {
  var groups = List<Group>()
  for block, members in corners.group_by(corner => Point {
    x: corner.x.floor_div(block_side),
    y: corner.y.floor_div(block_side),
  }) {
    offsets = members.map(
      corner => Size(corner.y.floor_mod(block_side) * patch_stride + corner.x.floor_mod(block_side))
    )
    groups.push(Group { block, offsets })
  }

  Pieces { side, groups }
}

// `peaks` has the highest level in each block of the flipped mask, and `floors` a level that each
// block of the result is known to have.
pub fn Patches.new(pieces: Pieces, mask: Grid, flip: u8, peaks: Grid, floors: Grid) -> Patches {
  area = Rect {
    left: -margin,
    top: -patch_rows,
    right: peaks.width.round_up(patch_columns) + margin,
    bottom: peaks.height.round_up(patch_rows),
  }

  // Both the pixel and the piece's corner may be at the far side of their blocks.
  span = (pieces.side + 2 * (block_side - 1)).ceil_div(block_side)
  under = one_pass(List.filled_by(span * span, i => Point { x: i % span, y: i / span }))
  ceilings = engine.window_of(Recipe.gathering(under), peaks, area)

  // For each block, this is the lowest floor of those that stamp a piece on it.
  readers = one_pass(pieces.groups.map(group => Point { x: -group.block.x, y: -group.block.y }))
  lowest = engine.window_of(Recipe.of(:shrink, readers), floors, area)

  across = area.width() / patch_columns
  patches = parallel.filled_by(across * (area.height() / patch_rows), i => {
    (x, y) = (i % across * patch_columns, i / across * patch_rows)
    if not is_needed(ceilings, lowest, area.width(), x, y) { return List<u8>() }
    make_patch(mask, flip, pieces.side, (area.left + x) * block_side, (area.top + y) * block_side)
  })

  Patches { area, ceilings, patches }
}

// Returns the highest flipped level in the square at each pixel, from (left, top) on.
simd fn make_patch(mask: Grid, flip: u8, side: Int, left: Int, top: Int) -> List<u8> {
  simd512.enable()
  area = Rect { left, top, right: left + patch_stride, bottom: top + patch_height + side - 1 }
  var levels = List.filled(area.height() * patch_stride + lanes + side, u8(0))
  inside = area.intersection(mask.bounds())
  for y in inside.top..inside.bottom {
    row = mask.pixels.chunk(y, mask.width)[inside.left..inside.right]
    to = (y - top) * patch_stride + (inside.left - left)
    zip_rows(row, row, edit levels[to..to + row.size], (level, _) => level ^ flip)
  }

  var covered = 1
  while covered < side {
    size = (area.height() - (4 * covered - 1)) * patch_stride
    stretch_fourfold(edit levels, size, covered * patch_stride)
    stretch_fourfold(edit levels, size, covered)
    covered *= 4
  }

  levels
}

// Sets each of the first `size` levels to the highest of it and the next three that are `step`
// apart.
inline fn stretch_fourfold(edit levels: [u8], size: Int, step: Int) {
  for at in 0..size by lanes {
    var best = [u8(0); lanes]
    for i in 0..4 {
      row = levels[at + i * step..][..lanes]
      for k in 0..lanes { best[k] = max(best[k], row[k]) }
    }

    edit to = levels[at..at + lanes]
    for k in 0..lanes { to[k] = best[k] }
  }
}

fn one_pass(offsets: [Point]) -> Plan {
  Plan {
    passes: [Pass { taps: offsets.map(offset => Tap { layer: 0, x: offset.x, y: offset.y }) }],
  }
}

// A tile that starts in the patch at (x, y) is stamped whole if any of its blocks could be raised.
fn is_needed(ceilings: [u8], lowest: [u8], width: Size, x: Size, y: Size) -> Bool {
  var rise: u8 = 0
  for row in y..y + patch_rows {
    for at in row * width + x..row * width + min(x + patch_columns + tile_blocks - 1, width) {
      rise |= ceilings[at].saturating_sub(lowest[at])
    }
  }

  rise > 0
}

// Returns the ceilings of `count` blocks from (x, y) on, or none if they're all beyond the mask.
pub inline fn Patches.ceilings_at(self, x: Int, y: Int, count: Size) -> [u8]? {
  if not (@area.top <= y < @area.bottom and @area.left <= x <= @area.right - count) { return none }
  start = (y - @area.top) * @area.width() + (x - @area.left)
  @ceilings[start..start + count]
}

// Returns the levels from the corner of the block at (x, y) on. A tile has to need them.
pub inline fn Patches.levels_at(self, x: Int, y: Int) -> [u8] {
  (column, row) = (Size(x - @area.left), Size(y - @area.top))
  patch = @patches[row / patch_rows * (@area.width() / patch_columns) + column / patch_columns]
  patch[(row % patch_rows * patch_stride + column % patch_columns) * block_side..]
}
