// What pieces, ceilings and patches hold.

part of patches

import ../gathering { level_at }
import ../kernel { Pick }
import ../recipe { is_highest_at }
import ../rim
import ../stamping { rows_fill }
import ../view { boxes_join_across, boxes_join_down, is_in_box }

// A piece is a point or a square.
pub spec fn is_side(side: Int) -> Bool { side == 1 or side == square_side }

spec fn Group.corner(self, offset: Int) -> Spot {
  spot(@block.x * block_side + offset % patch_stride, @block.y * block_side + offset / patch_stride)
}

pub spec fn Group.has(self, side: Int, q: Spot) -> Bool {
  any offset in @offsets { is_in_box(q, @corner(offset), side, side) }
}

pub spec fn Group.is_valid(self) -> Bool {
  every offset in @offsets {
    offset % patch_stride < block_side and offset / patch_stride < block_side
  }
}

pub spec fn Pieces.has(self, q: Spot) -> Bool {
  any group in @groups { group.has(@side, q) }
}

pub spec fn Pieces.is_valid(self) -> Bool {
  is_side(@side) and every group in @groups { group.is_valid() }
}

// The pixel p finds nothing higher than `value` under the group's pieces.
pub spec fn Group.is_below(self, side: Int, view: View, p: Spot, value: Int) -> Bool {
  every q: Spot {
    if @has(side, q) { view.at(p.plus(q.x, q.y)) <= value }
  }
}

pub spec fn first_pixel(block: Spot) -> Spot { spot(block.x * block_side, block.y * block_side) }

// Each of `peaks` is the highest level in its block.
pub spec fn are_peaks(peaks: Grid, view: View) -> Bool {
  peaks.width * block_side >= view.mask.width
    and peaks.height * block_side >= view.mask.height
    and every block: Spot {
      level_at(peaks, 0, block) == view.highest_in(first_pixel(block), block_side, block_side)
    }
}

// The highest level that a piece can find, if its corner is less than two blocks' sides from this
// block's.
pub spec fn ceiling_of(view: View, side: Int, block: Spot) -> Int {
  view.highest_in(first_pixel(block), side + 2 * (block_side - 1), side + 2 * (block_side - 1))
}

spec fn surrounds(area: Rect, mask: Grid) -> Bool {
  area.left == -spare_blocks
    and area.top == -patch_rows
    and (area.right - area.left) % patch_columns == 0
    and (area.right - spare_blocks) * block_side >= mask.width
    and area.bottom * block_side >= mask.height
}

spec fn patch_corner(area: Rect, i: Int) -> Spot {
  across = max((area.right - area.left) / patch_columns, 1)
  first_pixel(spot(area.left + i % across * patch_columns, area.top + i / across * patch_rows))
}

// Each level is the highest in the box at its pixel, if that box is within a patch of this many
// rows.
spec fn has_boxes(
  levels: [u8],
  view: View,
  corner: Spot,
  rows: Int,
  width: Int,
  height: Int,
) -> Bool {
  every r in 0..rows - height + 1 {
    every c in 0..patch_stride - width + 1 {
      byte_at(levels, r * patch_stride + c) == view.highest_in(corner.plus(c, r), width, height)
    }
  }
}

spec fn is_patch(levels: [u8], view: View, side: Int, corner: Spot) -> Bool {
  has_boxes(levels, view, corner, patch_height + side - 1, side, side)
}

// The levels have all that a tile reads for the pieces whose corners are in this block.
pub spec fn is_for_tile(levels: [u8], view: View, side: Int, block: Spot) -> Bool {
  every r in 0..2 * block_side - 1 {
    every c in 0..lanes + block_side - 1 {
      byte_at(levels, r * patch_stride + c)
        == view.highest_in(first_pixel(block).plus(c, r), side, side)
    }
  }
}

spec fn highest_of(levels: [u8], at: Int, step: Int, count: Int) -> Int {
  if count <= 0 { return 0 }
  max(highest_of(levels, at, step, count - 1), Int(byte_at(levels, at + (count - 1) * step)))
}

spec fn is_stretched(after: [u8], before: [u8], size: Int, step: Int) -> Bool {
  every at in 0..size { byte_at(after, at) == highest_of(before, at, step, 4) }
}

proof fn squares_grow(
  squares: [u8],
  columns: [u8],
  larger: [u8],
  view: View,
  corner: Spot,
  rows: Int,
  side: Int,
) {
  spec size = (rows - (4 * side - 1)) * patch_stride

  require side >= 1, has_boxes(squares, view, corner, rows, side, side)
  require is_stretched(columns, squares, size, side * patch_stride),
    is_stretched(larger, columns, size, side)

  claim has_boxes(larger, view, corner, rows, 4 * side, 4 * side)

  prove every r in 0..rows - 4 * side + 1 {
    every c in 0..patch_stride - side + 1 {
      byte_at(columns, r * patch_stride + c) == view.highest_in(corner.plus(c, r), side, 4 * side)
    }
  } by {
    unfold highest_of(squares, r * patch_stride + c, side * patch_stride, 4) 5
    prove every i in 0..4 {
      byte_at(squares, (r + i * side) * patch_stride + c)
        == view.highest_in(corner.plus(c, r + i * side), side, side)
    }

    boxes_join_down(view, corner.plus(c, r), side, side, side)
    boxes_join_down(view, corner.plus(c, r), side, 2 * side, side)
    boxes_join_down(view, corner.plus(c, r), side, 3 * side, side)
  }

  prove every r in 0..rows - 4 * side + 1 {
    every c in 0..patch_stride - 4 * side + 1 {
      byte_at(larger, r * patch_stride + c)
        == view.highest_in(corner.plus(c, r), 4 * side, 4 * side)
    }
  } by {
    unfold highest_of(columns, r * patch_stride + c, side, 4) 5
    boxes_join_across(view, corner.plus(c, r), side, side, 4 * side)
    boxes_join_across(view, corner.plus(c, r), 2 * side, side, 4 * side)
    boxes_join_across(view, corner.plus(c, r), 3 * side, side, 4 * side)
  }
}

proof fn peaks_give_a_ceiling(
  view: View,
  peaks: Grid,
  under: Plan,
  span: Int,
  side: Int,
  block: Spot,
  value: Int,
) {
  require are_peaks(peaks, view), is_highest_at(value, peaks, under, block), value >= 0
  require span * block_side >= side + 2 * (block_side - 1)
  require every q: Spot {
    if 0 <= q.x < span and 0 <= q.y < span { under.has(q) }
  }

  claim ceiling_of(view, side, block) <= value

  prove every p: Spot {
    if is_in_box(p, first_pixel(block), span * block_side, span * block_side) {
      view.at(p) <= value
    }
  } by {
    prove under.has(rim.block_of(p).minus(block.x, block.y))
    prove view.at(p) <= level_at(peaks, 0, rim.block_of(p))
  }
}

proof fn square_is_listed(points: [Point], span: Int, q: Spot) {
  require points.size == span * span, 0 <= q.x < span, 0 <= q.y < span
  require every i, point in points { point.x == i % span and point.y == i / span }
  claim in_points(points, q)

  prove points[q.y * span + q.x].x == q.x and points[q.y * span + q.x].y == q.y
}

proof fn finding_a_patch(area: Rect, column: Int, row: Int) {
  spec across = (area.right - area.left) / patch_columns

  require 0 <= column < across, row >= 0

  claim patch_corner(area, row * across + column)
    == first_pixel(spot(area.left + column * patch_columns, area.top + row * patch_rows))
}

// From any pixel of a block, a group finds no more than the ceiling that's at its offset.
pub proof fn ceiling_covers_group(view: View, side: Int, group: Group, p: Spot, value: Int) {
  require group.is_valid(),
    ceiling_of(view, side, rim.block_of(p).plus(group.block.x, group.block.y)) <= value
  claim group.is_below(side, view, p, value)
}

// The highest of a group's levels in a patch is the highest that a pixel finds under that group.
pub proof fn stamping_a_group(
  levels: [u8],
  view: View,
  side: Int,
  group: Group,
  block: Spot,
  row: Int,
  k: Int,
) {
  require group.is_valid(), 0 <= row < block_side, 0 <= k < lanes
  require group.offsets.size == 0
    or is_for_tile(levels, view, side, block.plus(group.block.x, group.block.y))

  spec value = Pick.highest_level.over(levels, group.offsets, row * patch_stride + k)
  spec p = first_pixel(block).plus(k, row)
  claim group.is_below(side, view, p, value)
  claim value == 0 or any q: Spot { group.has(side, q) and view.at(p.plus(q.x, q.y)) == value }

  prove every offset in group.offsets {
    byte_at(levels, offset + (row * patch_stride + k))
      == view.highest_in(p.plus(group.corner(offset).x, group.corner(offset).y), side, side)
  }

  prove every offset in group.offsets {
    every at: Spot {
      if is_in_box(at, p.plus(group.corner(offset).x, group.corner(offset).y), side, side) {
        group.has(side, at.minus(p.x, p.y)) and p.plus(at.x - p.x, at.y - p.y) == at
      }
    }
  }
}
