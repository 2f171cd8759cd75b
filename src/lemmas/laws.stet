// Why the laws hold on an endless blank canvas.

part of laws

import ../stamping { closed_level, closed_on_canvas, opened_level, opened_on_canvas }

proof fn canvas_keeps_order(brush: [Point], mask: Mask, x: Int, y: Int) {
  require is_inside(mask, x, y)
  claim opened_level(mask, brush, brush, x, y) <= level(mask, x, y)
  claim closed_level(mask, brush, brush, x, y) >= level(mask, x, y)

  prove every at, point in brush {
    shrunk_level(mask, brush, x - point.x, y - point.y, :unselected) <= level(mask, x, y)
      and highest_stamp(mask, brush, x + point.x, y + point.y) >= level(mask, x, y)
  } by {
    each_point_counts(brush, at, mask, x, y)
  }
}

// Both masks shrink to the same canvas.
proof fn opening_again_on_canvas(brush: [Point], mask: Mask, part: Mask) {
  require is_within(opened_on_canvas(mask, brush), part), is_within(part, mask)
  claim opened_on_canvas(part, brush) == opened_on_canvas(mask, brush)

  prove every y in 0..mask.height {
    every x in 0..mask.width {
      opened_level(part, brush, brush, x, y) == opened_level(mask, brush, brush, x, y)
    }
  } by {
    prove every point in brush {
      shrunk_level(part, brush, x - point.x, y - point.y, :unselected)
        == shrunk_level(mask, brush, x - point.x, y - point.y, :unselected)
    } by {
      shrinking_is_the_same(brush, mask, part, x - point.x, y - point.y)
    }
  }
}

proof fn shrinking_is_the_same(brush: [Point], mask: Mask, part: Mask, x: Int, y: Int) {
  require is_within(opened_on_canvas(mask, brush), part), is_within(part, mask)

  spec shrunk = shrunk_level(mask, brush, x, y, :unselected)
  claim shrunk_level(part, brush, x, y, :unselected) == shrunk

  order_is_kept(brush, part, mask, x, y)
  extremes_are_reached(part, brush, x, y)
  prove every point in brush {
    shrunk <= opened_level(mask, brush, brush, x + point.x, y + point.y)
  }
}

// Both masks grow to the same canvas.
proof fn closing_again_on_canvas(brush: [Point], mask: Mask, fuller: Mask) {
  require is_within(mask, fuller), is_within(fuller, closed_on_canvas(mask, brush))
  claim closed_on_canvas(fuller, brush) == closed_on_canvas(mask, brush)

  prove every y in 0..mask.height {
    every x in 0..mask.width {
      closed_level(fuller, brush, brush, x, y) == closed_level(mask, brush, brush, x, y)
    }
  } by {
    prove every point in brush {
      highest_stamp(fuller, brush, x + point.x, y + point.y)
        == highest_stamp(mask, brush, x + point.x, y + point.y)
    } by {
      growing_is_the_same(brush, mask, fuller, x + point.x, y + point.y)
    }
  }
}

proof fn growing_is_the_same(brush: [Point], mask: Mask, fuller: Mask, x: Int, y: Int) {
  require is_within(mask, fuller), is_within(fuller, closed_on_canvas(mask, brush))

  spec grown = highest_stamp(mask, brush, x, y)
  claim highest_stamp(fuller, brush, x, y) == grown

  order_is_kept(brush, mask, fuller, x, y)
  extremes_are_reached(fuller, brush, x, y)
  prove every point in brush {
    closed_level(mask, brush, brush, x - point.x, y - point.y) <= grown
  }
}
