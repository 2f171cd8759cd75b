// The laws of stamping, for every mask and brush. proved.stet carries them over to the public
// calls.

import ./mask { Mask }
import ./shape { Point }
import ./stamping {
  extremes_are_reached, grown_by, highest_stamp, is_grown, is_inside, is_shrunk, is_within, level,
  lowest_under, shrunk_by,
}

pub proof fn opening_never_adds(brush: [Point], mask: Mask, shrunk: Mask, opened: Mask) {
  require is_shrunk(shrunk, mask, brush, :ignored), is_grown(opened, shrunk, brush)
  claim is_within(opened, mask)

  prove every y in 0..mask.height {
    every x in 0..mask.width { level(opened, x, y) <= level(mask, x, y) }
  } by {
    stamps_stay_below(brush, brush.size, mask, shrunk, x, y)
  }
}

pub proof fn closing_never_removes(brush: [Point], mask: Mask, grown: Mask, closed: Mask) {
  require is_grown(grown, mask, brush), is_shrunk(closed, grown, brush, :ignored)
  claim is_within(mask, closed)

  prove every y in 0..mask.height {
    every x in 0..mask.width { level(mask, x, y) <= level(closed, x, y) }
  } by {
    covered_stay_above(brush, brush.size, mask, grown, x, y)
  }
}

pub proof fn opening_twice_is_opening_once(
  brush: [Point],
  mask: Mask,
  shrunk: Mask,
  once: Mask,
  shrunk_again: Mask,
  twice: Mask,
) {
  require is_shrunk(shrunk, mask, brush, :ignored), is_grown(once, shrunk, brush)
  require is_shrunk(shrunk_again, once, brush, :ignored), is_grown(twice, shrunk_again, brush)
  claim is_within(twice, once) and is_within(once, twice)

  opening_never_adds(brush, once, shrunk_again, twice)
  closing_never_removes(brush, shrunk, once, shrunk_again)
  prove every y in 0..mask.height {
    every x in 0..mask.width { level(once, x, y) <= level(twice, x, y) }
  } by {
    order_is_kept(brush, shrunk, shrunk_again, x, y)
  }
}

pub proof fn closing_twice_is_closing_once(
  brush: [Point],
  mask: Mask,
  grown: Mask,
  once: Mask,
  grown_again: Mask,
  twice: Mask,
) {
  require is_grown(grown, mask, brush), is_shrunk(once, grown, brush, :ignored)
  require is_grown(grown_again, once, brush), is_shrunk(twice, grown_again, brush, :ignored)
  claim is_within(twice, once) and is_within(once, twice)

  closing_never_removes(brush, once, grown_again, twice)
  opening_never_adds(brush, grown, once, grown_again)
  prove every y in 0..mask.height {
    every x in 0..mask.width { level(twice, x, y) <= level(once, x, y) }
  } by {
    order_is_kept(brush, grown_again, grown, x, y)
  }
}

// A larger selection never grows or shrinks into a smaller one.
pub proof fn halves_keep_order(brush: [Point], part: Mask, whole: Mask) {
  require is_within(part, whole)
  claim is_within(grown_by(part, brush), grown_by(whole, brush))
  claim is_within(shrunk_by(part, brush, :ignored), shrunk_by(whole, brush, :ignored))

  prove every y in 0..part.height {
    every x in 0..part.width {
      highest_stamp(part, brush, x, y) <= highest_stamp(whole, brush, x, y)
        and lowest_under(part, brush, x, y) <= lowest_under(whole, brush, x, y)
    }
  } by {
    order_is_kept(brush, part, whole, x, y)
  }
}

// A lopsided brush is never mirrored: a lone pixel at (x, y) grows into the brush as it was drawn.
pub proof fn a_dot_grows_into_the_brush(brush: [Point], dot: Mask, grown: Mask, x: Int, y: Int) {
  require is_grown(grown, dot, brush), is_only_pixel(dot, x, y)
  claim every row in 0..dot.height {
    every column in 0..dot.width {
      is_drawn = any point in brush { column == x + point.x and row == y + point.y }
      level(grown, column, row) == if is_drawn { level(dot, x, y) } else { 0 }
    }
  } by {
    extremes_are_reached(dot, brush, column, row)
  }
}

// Opening keeps each copy of the brush as it was drawn, and nothing else. So it removes a mirror
// image.
pub proof fn opening_keeps_just_the_copies(
  brush: [Point],
  mask: Mask,
  shrunk: Mask,
  opened: Mask,
  x: Int,
  y: Int,
) {
  require is_shrunk(shrunk, mask, brush, :ignored),
    is_grown(opened, shrunk, brush),
    is_inside(mask, x, y)
  claim (level(opened, x, y) == 255)
    == any point in brush { has_copy(mask, brush, x - point.x, y - point.y) }

  prove every point in brush {
    has_copy(mask, brush, x - point.x, y - point.y)
      == (is_inside(mask, x - point.x, y - point.y)
        and level(shrunk, x - point.x, y - point.y) == 255)
  }
}

// No other pixel is selected at all.
pub spec fn is_only_pixel(mask: Mask, x: Int, y: Int) -> Bool {
  is_inside(mask, x, y) and every row in 0..mask.height {
    every column in 0..mask.width { (column, row) == (x, y) or level(mask, column, row) == 0 }
  }
}

// With the brush's origin on the pixel at (x, y), all that's under the brush is fully selected.
pub spec fn has_copy(mask: Mask, brush: [Point], x: Int, y: Int) -> Bool {
  is_inside(mask, x, y) and every point in brush {
    if is_inside(mask, x + point.x, y + point.y) { level(mask, x + point.x, y + point.y) == 255 }
  }
}

// A shrunk pixel that stamps (x, y) had (x, y) under its brush, so it's no higher than that was.
proof fn stamps_stay_below(brush: [Point], count: Int, mask: Mask, shrunk: Mask, x: Int, y: Int) {
  require 0 <= count <= brush.size, is_inside(mask, x, y), is_shrunk(shrunk, mask, brush, :ignored)
  claim highest_stamp(shrunk, brush[..count], x, y) <= level(mask, x, y)

  if count > 0 {
    stamps_stay_below(brush, count - 1, mask, shrunk, x, y)
    each_point_counts(brush, count - 1, mask, x, y)
  }
}

// A grown pixel under the brush at (x, y) was stamped by (x, y), so it's no lower than that was.
proof fn covered_stay_above(brush: [Point], count: Int, mask: Mask, grown: Mask, x: Int, y: Int) {
  require 0 <= count <= brush.size, is_inside(mask, x, y), is_grown(grown, mask, brush)
  claim lowest_under(grown, brush[..count], x, y) >= level(mask, x, y)

  if count > 0 {
    covered_stay_above(brush, count - 1, mask, grown, x, y)
    each_point_counts(brush, count - 1, mask, x, y)
  }
}

proof fn each_point_counts(brush: [Point], at: Int, mask: Mask, x: Int, y: Int) {
  require 0 <= at < brush.size, is_inside(mask, x, y)
  claim highest_stamp(mask, brush, x + brush[at].x, y + brush[at].y) >= level(mask, x, y)
  claim lowest_under(mask, brush, x - brush[at].x, y - brush[at].y) <= level(mask, x, y)

  if at < brush.size - 1 { each_point_counts(brush[..brush.size - 1], at, mask, x, y) }
}

proof fn order_is_kept(brush: [Point], part: Mask, whole: Mask, x: Int, y: Int) {
  require is_within(part, whole)
  claim highest_stamp(part, brush, x, y) <= highest_stamp(whole, brush, x, y)
  claim lowest_under(part, brush, x, y) <= lowest_under(whole, brush, x, y)

  if brush.size > 0 { order_is_kept(brush[..brush.size - 1], part, whole, x, y) }
}
