// Why no shortcut raises a pixel past where the rounds would.

part of rounds

import ../kernel { byte_at }
import ../mask { is_window }
import ../shape { in_points }
import ../spot { Spot, spot }
import ../spreading { after_round, rounds_settle, rounds_stay_within, same_goal_on_the_way }
import ../stamper { needed_rise_is_on_the_way }
import ../stamping {
  extremes_are_reached, grown_by, highest_stamp, is_within, level, same_levels_are_equal,
}

// Spreading from either mask ends at the same one.
spec fn keeps_goal(brush: Brush, limit: Mask, before: Mask, after: Mask) -> Bool {
  is_same_size(before, limit) and is_same_size(after, limit) and every points: [Point] {
    if brush.is_listed_by(points) {
      settled(after, limit, points) == settled(before, limit, points)
    }
  }
}

spec fn is_part_of(area: Rect, mask: Mask) -> Bool {
  0 <= area.left < area.right <= mask.width and 0 <= area.top < area.bottom <= mask.height
}

spec fn has_size(mask: Mask, area: Rect) -> Bool {
  mask.width == area.right - area.left and mask.height == area.bottom - area.top
}

// `grown` lies over the area, and is nowhere higher than growing all of the mask would be.
spec fn is_below_growing(brush: Brush, grown: Mask, mask: Mask, area: Rect) -> Bool {
  has_size(grown, area) and every points: [Point] {
    if brush.is_listed_by(points) {
      every y in 0..grown.height {
        every x in 0..grown.width {
          level(grown, x, y) <= highest_stamp(mask, points, area.left + x, area.top + y)
        }
      }
    }
  }
}

// The area's first `rows` rows are raised, and all else is as it was.
spec fn is_raised_to(
  grown: Mask,
  area: Rect,
  limit: Mask,
  before: [u8],
  after: [u8],
  rows: Int,
) -> Bool {
  every y in 0..limit.height {
    every x in 0..limit.width {
      was = Int(byte_at(before, y * limit.width + x))
      byte_at(after, y * limit.width + x)
        == if area.left <= x < area.right and area.top <= y < area.top + rows {
          max(was, min(level(grown, x - area.left, y - area.top), level(limit, x, y)))
        } else {
          was
        }
    }
  }
}

proof fn needed_rise_keeps_goal(brush: Brush, limit: Mask, before: Mask, after: Mask) {
  spec grid = Grid { width: limit.width, height: limit.height, pixels: limit.pixels }

  require is_same_size(before, limit), is_same_size(after, limit)
  require is_needed_rise(grid, brush.shape.runs, before.pixels, after.pixels)

  claim keeps_goal(brush, limit, before, after)

  prove every points: [Point] {
    if brush.is_listed_by(points) {
      settled(after, limit, points) == settled(before, limit, points)
    }
  } by {
    needed_rise_is_on_the_way(before, after, limit, brush.shape.runs, points)
    same_goal_on_the_way(before, after, limit, points)
  }
}

// What's settled for the whole brush is settled for any of its points.
proof fn fewer_points_keep_goal(
  brush: Brush,
  limit: Mask,
  steps: [Point],
  before: Mask,
  after: Mask,
) {
  require is_same_size(before, limit), after == settled(before, limit, steps)
  require every step in steps { brush.has(spot(step.x, step.y)) }
  claim keeps_goal(brush, limit, before, after)

  prove every points: [Point] {
    if brush.is_listed_by(points) {
      settled(after, limit, points) == settled(before, limit, points)
    }
  } by {
    rounds_settle(before, limit, points)
    rounds_settle(before, limit, steps)
    rounds_stay_within(before, limit, steps, settled(before, limit, points))
    same_goal_on_the_way(before, after, limit, points)
  }
}

proof fn windows_grow_less(brush: Brush, mask: Mask, area: Rect, window: Mask, grown: Mask) {
  require is_part_of(area, mask), is_window(window, mask, area), is_same_size(grown, window)
  require every points: [Point] {
    if brush.is_listed_by(points) { grown == grown_by(window, points) }
  }

  claim is_below_growing(brush, grown, mask, area)

  prove every points: [Point] {
    every y in 0..grown.height {
      every x in 0..grown.width {
        highest_stamp(window, points, x, y)
          <= highest_stamp(mask, points, area.left + x, area.top + y)
      }
    }
  } by {
    window_stamps_less(mask, area, window, points, spot(x, y))
  }
}

proof fn window_stamps_less(mask: Mask, area: Rect, window: Mask, points: [Point], p: Spot) {
  require is_window(window, mask, area)
  claim highest_stamp(window, points, p.x, p.y)
    <= highest_stamp(mask, points, area.left + p.x, area.top + p.y)

  if points.size > 0 {
    window_stamps_less(mask, area, window, points[..points.size - 1], p)
  }
}

// The raised mask lies between the old one and what a whole round would give.
proof fn raising_keeps_goal(
  brush: Brush,
  limit: Mask,
  grown: Mask,
  area: Rect,
  before: Mask,
  after: Mask,
) {
  require is_same_size(before, limit), is_same_size(after, limit)
  require is_below_growing(brush, grown, before, area)
  require is_raised_to(grown, area, limit, before.pixels, after.pixels, grown.height)
  claim keeps_goal(brush, limit, before, after)

  prove every points: [Point] {
    if brush.is_listed_by(points) {
      settled(after, limit, points) == settled(before, limit, points)
    }
  } by {
    next = after_round(before, limit, points)
    prove every y in 0..limit.height {
      every x in 0..limit.width {
        level(before, x, y) <= level(after, x, y) <= level(next, x, y)
      }
    } by {
      prove level(next, spot(x, y).x, spot(x, y).y)
        == max(level(before, x, y), min(highest_stamp(before, points, x, y), level(limit, x, y)))
    }

    rounds_settle(next, limit, points)
    same_goal_on_the_way(before, after, limit, points)
  }
}

proof fn idle_round_settles(mask: Mask, limit: Mask, points: [Point], grown: Mask) {
  spec whole = Rect { left: 0, top: 0, right: limit.width, bottom: limit.height }

  require is_same_size(mask, limit), grown == grown_by(mask, points)
  require is_raised_to(grown, whole, limit, mask.pixels, mask.pixels, grown.height)

  claim settled(mask, limit, points) == mask

  same_levels_are_equal(after_round(mask, limit, points), mask)
}
