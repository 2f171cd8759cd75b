// What spreading means: growing again and again inside the limit. Nothing here is built.

import ./mask { Mask, with_pixels }
import ./shape { Point }
import ./spot { Spot, spot }
import ./stamping {
  can_land, extremes_are_reached, grown_by, is_inside, is_same_size, is_within, level,
  only_points_that_land_count, rows_fill, same_levels_are_equal,
}

// What `spread` returns.
pub spec fn spread_by(seed: Mask, limit: Mask, brush: [Point]) -> Mask {
  require is_same_size(seed, limit)

  settled(lower_of(seed, limit), limit, brush)
}

// Repeats a round until nothing changes.
pub spec fn settled(mask: Mask, limit: Mask, brush: [Point]) -> Mask {
  opaque

  require is_same_size(mask, limit)
  claim is_same_size(result, mask)
  decreases room_in(mask.pixels)

  next = after_round(mask, limit, brush)
  if next == mask { return mask }

  proof rising_takes_room(mask.pixels, next.pixels)
  settled(next, limit, brush)
}

// Grows the mask, keeps what's inside the limit, and adds that to what was there.
pub spec fn after_round(mask: Mask, limit: Mask, brush: [Point]) -> Mask {
  require is_same_size(mask, limit)

  higher_of(lower_of(grown_by(mask, brush), limit), mask)
}

pub spec fn lower_of(a: Mask, b: Mask) -> Mask {
  opaque

  require is_same_size(a, b)
  claim is_same_size(result, a)
  claim every at in 0..a.pixels.size { result.pixels[at] == min(a.pixels[at], b.pixels[at]) }
  claim every p: Spot {
    level(result, p.x, p.y) == min(level(a, p.x, p.y), level(b, p.x, p.y))
  }

  with_pixels(a, range_list(0, a.pixels.size).map(at => min(a.pixels[at], b.pixels[at])))
}

spec fn higher_of(a: Mask, b: Mask) -> Mask {
  opaque

  require is_same_size(a, b)
  claim is_same_size(result, a)
  claim every at in 0..a.pixels.size { result.pixels[at] == max(a.pixels[at], b.pixels[at]) }
  claim every p: Spot {
    level(result, p.x, p.y) == max(level(a, p.x, p.y), level(b, p.x, p.y))
  }

  with_pixels(a, range_list(0, a.pixels.size).map(at => max(a.pixels[at], b.pixels[at])))
}

// How far all the levels are from 255. Each round takes some, so the rounds end.
pub spec fn room_in(pixels: [u8]) -> Int {
  claim result >= 0

  last = pixels.last() else return 0
  room_in(pixels[..pixels.size - 1]) + 255 - last
}

pub proof fn rising_takes_room(before: [u8], after: [u8]) {
  require before.size == after.size, every at in 0..before.size { before[at] <= after[at] }
  claim room_in(after) < room_in(before) or after == before

  if before.size > 0 {
    rising_takes_room(before[..before.size - 1], after[..after.size - 1])
  }
}

// Stamping the brush on any pixel would add nothing inside the limit.
pub spec fn is_settled(mask: Mask, limit: Mask, brush: [Point]) -> Bool {
  is_same_size(mask, limit) and every p: Spot {
    every point in brush {
      (x, y) = (p.x + point.x, p.y + point.y)
      if is_inside(mask, p.x, p.y) and is_inside(mask, x, y) {
        level(mask, x, y) >= min(level(mask, p.x, p.y), level(limit, x, y))
      }
    }
  }
}

// Spreading only adds, and never stops short.
pub proof fn rounds_settle(mask: Mask, limit: Mask, brush: [Point]) {
  require is_same_size(mask, limit)
  claim is_within(mask, settled(mask, limit, brush))
  claim is_settled(settled(mask, limit, brush), limit, brush)
  decreases room_in(mask.pixels)

  next = after_round(mask, limit, brush)
  if next != mask {
    rising_takes_room(mask.pixels, next.pixels)
    rounds_settle(next, limit, brush)
  } else {
    prove every p: Spot {
      every point in brush {
        (x, y) = (p.x + point.x, p.y + point.y)
        if is_inside(mask, p.x, p.y) and is_inside(mask, x, y) {
          level(mask, x, y) >= min(level(mask, p.x, p.y), level(limit, x, y))
        }
      }
    } by {
      extremes_are_reached(mask, brush, p.x + point.x, p.y + point.y)
    }
  }
}

pub proof fn no_round_is_left(mask: Mask, limit: Mask, brush: [Point]) {
  require is_same_size(mask, limit)

  spec done = settled(mask, limit, brush)
  claim is_within(lower_of(grown_by(done, brush), limit), done)

  decreases room_in(mask.pixels)

  next = after_round(mask, limit, brush)
  if next != mask {
    rising_takes_room(mask.pixels, next.pixels)
    no_round_is_left(next, limit, brush)
  }
}

// Spreading adds no more than it has to.
pub proof fn rounds_stay_within(mask: Mask, limit: Mask, brush: [Point], bound: Mask) {
  require is_within(mask, bound), is_settled(bound, limit, brush)
  claim is_within(settled(mask, limit, brush), bound)
  decreases room_in(mask.pixels)

  next = after_round(mask, limit, brush)
  if next != mask {
    prove every y in 0..mask.height {
      every x in 0..mask.width { level(next, x, y) <= level(bound, x, y) }
    } by {
      extremes_are_reached(mask, brush, x, y)
      prove every point in brush {
        from = spot(x - point.x, y - point.y)
        if is_inside(mask, from.x, from.y) {
          level(bound, x, y) >= min(level(bound, from.x, from.y), level(limit, x, y))
        }
      }
    }

    rising_takes_room(mask.pixels, next.pixels)
    rounds_stay_within(next, limit, brush, bound)
  }
}

// From any mask between the start and the end, spreading comes to the same end.
pub proof fn same_goal_on_the_way(start: Mask, later: Mask, limit: Mask, brush: [Point]) {
  require is_same_size(start, limit), is_within(start, later)
  require is_within(later, settled(start, limit, brush))
  claim settled(later, limit, brush) == settled(start, limit, brush)

  rounds_settle(start, limit, brush)
  rounds_settle(later, limit, brush)
  rounds_stay_within(start, limit, brush, settled(later, limit, brush))
  rounds_stay_within(later, limit, brush, settled(start, limit, brush))
  same_levels_are_equal(settled(later, limit, brush), settled(start, limit, brush))
}

pub proof fn rounds_keep_to_the_limit(mask: Mask, limit: Mask, brush: [Point]) {
  require is_within(mask, limit)
  claim is_within(settled(mask, limit, brush), limit)

  rounds_stay_within(mask, limit, brush, limit)
}

// With what was reached as the limit, any seed that has the first one's start reaches it all again.
pub proof fn spreading_again(seed: Mask, limit: Mask, brush: [Point], next_seed: Mask) {
  require is_same_size(seed, limit), is_within(lower_of(seed, limit), next_seed)

  spec once = spread_by(seed, limit, brush)
  claim spread_by(next_seed, once, brush) == once

  (start, next_start) = (lower_of(seed, limit), lower_of(next_seed, once))
  twice = settled(next_start, once, brush)
  rounds_settle(start, limit, brush)
  rounds_settle(next_start, once, brush)
  rounds_keep_to_the_limit(next_start, once, brush)
  rounds_stay_within(start, limit, brush, twice)
  same_levels_are_equal(twice, once)
}

pub proof fn only_points_that_land_spread(mask: Mask, limit: Mask, brush: [Point]) {
  require is_same_size(mask, limit)

  spec near = brush.filter(point => can_land(limit, point.x, point.y))
  claim settled(mask, limit, brush) == settled(mask, limit, near)

  (whole, trimmed) = (settled(mask, limit, brush), settled(mask, limit, near))
  rounds_settle(mask, limit, brush)
  rounds_settle(mask, limit, near)
  rounds_stay_within(mask, limit, brush, trimmed)
  rounds_stay_within(mask, limit, near, whole)
  same_levels_are_equal(whole, trimmed)
}
