// The laws of stamping, for every mask and brush. proved.stet carries them over to the public
// calls.

part lemmas/laws

import ./mask { Mask }
import ./operation { Outside }
import ./shape { Point }
import ./stamping {
  closed_by, extremes_are_reached, grown_by, highest_stamp, is_grown, is_inside, is_shrunk,
  is_too_large, is_within, level, lowest_under, opened_by, same_levels_are_equal, shrunk_by,
  shrunk_level,
}

pub proof fn opening_never_adds(brush: [Point], mask: Mask, outside: Outside) {
  spec opened = opened_by(mask, brush, outside)
  claim is_within(opened, mask)

  prove every y in 0..mask.height {
    every x in 0..mask.width { level(opened, x, y) <= level(mask, x, y) }
  } by {
    stamps_stay_below(brush, brush.size, mask, shrunk_by(mask, brush, :ignored), x, y)
    canvas_keeps_order(brush, mask, x, y)
  }
}

pub proof fn closing_never_removes(brush: [Point], mask: Mask, outside: Outside) {
  spec closed = closed_by(mask, brush, outside)
  claim is_within(mask, closed)

  prove every y in 0..mask.height {
    every x in 0..mask.width { level(mask, x, y) <= level(closed, x, y) }
  } by {
    covered_stay_above(brush, brush.size, mask, grown_by(mask, brush), x, y)
    canvas_keeps_order(brush, mask, x, y)
  }
}

// Removing any part of what opening would remove doesn't change what opening gives.
pub proof fn opening_again(brush: [Point], mask: Mask, part: Mask, outside: Outside) {
  require is_within(opened_by(mask, brush, outside), part), is_within(part, mask)
  claim opened_by(part, brush, outside) == opened_by(mask, brush, outside)

  if outside is :unselected {
    opening_again_on_canvas(brush, mask, part)
  } else {
    shrunk = shrunk_by(mask, brush, :ignored)
    halves_keep_order(brush, part, mask)
    halves_keep_order(brush, grown_by(shrunk, brush), part)
    closing_never_removes(brush, shrunk, :ignored)
    same_levels_are_equal(shrunk_by(part, brush, :ignored), shrunk)
  }
}

// Adding any part of what closing would add doesn't change what closing gives.
pub proof fn closing_again(brush: [Point], mask: Mask, fuller: Mask, outside: Outside) {
  require is_within(mask, fuller), is_within(fuller, closed_by(mask, brush, outside))
  claim closed_by(fuller, brush, outside) == closed_by(mask, brush, outside)

  if outside is :ignored {
    grown = grown_by(mask, brush)
    halves_keep_order(brush, mask, fuller)
    halves_keep_order(brush, fuller, shrunk_by(grown, brush, :ignored))
    opening_never_adds(brush, grown, :ignored)
    same_levels_are_equal(grown_by(fuller, brush), grown)
  } else if is_too_large(mask, brush) {
    same_levels_are_equal(fuller, mask)
  } else {
    closing_again_on_canvas(brush, mask, fuller)
  }
}

// A larger selection never grows or shrinks into a smaller one.
proof fn halves_keep_order(brush: [Point], part: Mask, whole: Mask) {
  require is_within(part, whole)
  claim is_within(grown_by(part, brush), grown_by(whole, brush))
  claim is_within(shrunk_by(part, brush, :ignored), shrunk_by(whole, brush, :ignored))

  prove every y in 0..part.height {
    every x in 0..part.width {
      highest_stamp(part, brush, x, y) <= highest_stamp(whole, brush, x, y)
        and lowest_under(part, brush, x, y) <= lowest_under(whole, brush, x, y)
    }
  } by {
    order_is_kept(brush, part, whole, x, y)
  }
}

// A lopsided brush is never mirrored: a lone pixel at (x, y) grows into the brush as it was drawn.
pub proof fn a_dot_grows_into_the_brush(brush: [Point], dot: Mask, grown: Mask, x: Int, y: Int) {
  require is_grown(grown, dot, brush), is_only_pixel(dot, x, y)
  claim every row in 0..dot.height {
    every column in 0..dot.width {
      is_drawn = any point in brush { column == x + point.x and row == y + point.y }
      level(grown, column, row) == if is_drawn { level(dot, x, y) } else { 0 }
    }
  } by {
    extremes_are_reached(dot, brush, column, row)
  }
}

// Opening keeps each copy of the brush as it was drawn, and nothing else. So it removes a mirror
// image.
pub proof fn opening_keeps_just_the_copies(
  brush: [Point],
  mask: Mask,
  x: Int,
  y: Int,
  outside: Outside,
) {
  require is_inside(mask, x, y)
  claim (level(opened_by(mask, brush, outside), x, y) == 255)
    == any point in brush { has_copy(mask, brush, x - point.x, y - point.y, outside) }

  prove every point in brush {
    has_copy(mask, brush, x - point.x, y - point.y, outside)
      == ((outside is :unselected or is_inside(mask, x - point.x, y - point.y))
        and shrunk_level(mask, brush, x - point.x, y - point.y, outside) == 255)
  }

  extremes_are_reached(shrunk_by(mask, brush, :ignored), brush, x, y)
}

// No other pixel is selected at all.
pub spec fn is_only_pixel(mask: Mask, x: Int, y: Int) -> Bool {
  is_inside(mask, x, y) and every row in 0..mask.height {
    every column in 0..mask.width { (column, row) == (x, y) or level(mask, column, row) == 0 }
  }
}

// With the brush's origin at (x, y), all that's under the brush is fully selected. If the outside
// is ignored, that origin has to be on the mask.
pub spec fn has_copy(mask: Mask, brush: [Point], x: Int, y: Int, outside: Outside) -> Bool {
  (outside is :unselected or is_inside(mask, x, y)) and every point in brush {
    if is_inside(mask, x + point.x, y + point.y) {
      level(mask, x + point.x, y + point.y) == 255
    } else {
      outside is :ignored
    }
  }
}

// A shrunk pixel that stamps (x, y) had (x, y) under its brush, so it's no higher than that was.
proof fn stamps_stay_below(brush: [Point], count: Int, mask: Mask, shrunk: Mask, x: Int, y: Int) {
  require 0 <= count <= brush.size, is_inside(mask, x, y), is_shrunk(shrunk, mask, brush, :ignored)
  claim highest_stamp(shrunk, brush[..count], x, y) <= level(mask, x, y)

  if count > 0 {
    stamps_stay_below(brush, count - 1, mask, shrunk, x, y)
    each_point_counts(brush, count - 1, mask, x, y)
  }
}

// A grown pixel under the brush at (x, y) was stamped by (x, y), so it's no lower than that was.
proof fn covered_stay_above(brush: [Point], count: Int, mask: Mask, grown: Mask, x: Int, y: Int) {
  require 0 <= count <= brush.size, is_inside(mask, x, y), is_grown(grown, mask, brush)
  claim lowest_under(grown, brush[..count], x, y) >= level(mask, x, y)

  if count > 0 {
    covered_stay_above(brush, count - 1, mask, grown, x, y)
    each_point_counts(brush, count - 1, mask, x, y)
  }
}

proof fn each_point_counts(brush: [Point], at: Int, mask: Mask, x: Int, y: Int) {
  require 0 <= at < brush.size, is_inside(mask, x, y)
  claim highest_stamp(mask, brush, x + brush[at].x, y + brush[at].y) >= level(mask, x, y)
  claim lowest_under(mask, brush, x - brush[at].x, y - brush[at].y) <= level(mask, x, y)

  if at < brush.size - 1 { each_point_counts(brush[..brush.size - 1], at, mask, x, y) }
}

proof fn order_is_kept(brush: [Point], part: Mask, whole: Mask, x: Int, y: Int) {
  require is_within(part, whole)
  claim highest_stamp(part, brush, x, y) <= highest_stamp(whole, brush, x, y)
  claim lowest_under(part, brush, x, y) <= lowest_under(whole, brush, x, y)

  if brush.size > 0 { order_is_kept(brush[..brush.size - 1], part, whole, x, y) }
}
