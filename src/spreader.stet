// Carries out spreading: by a flood if the brush has few points, and otherwise in rounds.

import ./brush { Brush, trimmed_for }
import ./flood
import ./mask { Mask }
import ./rounds
import ./shape { Point }
import ./spreading { lower_of, only_points_that_land_spread, settled, spread_by }
import ./stamping { is_same_size }

// A flood takes time for each point of the brush, but with this many it takes seconds at most.
const max_flood_points = 9

pub fn spread(take seed: Mask, limit: Mask, brush: Brush) -> Mask {
  proved require is_same_size(seed, limit)
  claim every points: [Point] {
    if brush.is_listed_by(points) { result == spread_by(old seed, limit, points) }
  }

  if limit.pixels.is_empty() { return limit }
  if trimmed_for(brush, limit) is some(trimmed) {
    spec start = lower_of(seed, limit)
    done = spread_untrimmed(seed, limit, trimmed)
    prove every points: [Point] {
      if brush.is_listed_by(points) { done == settled(start, limit, points) }
    } by {
      only_points_that_land_spread(start, limit, points)
    }

    return done
  }

  spread_untrimmed(seed, limit, brush)
}

fn spread_untrimmed(take seed: Mask, limit: Mask, brush: Brush) -> Mask {
  proved require is_same_size(seed, limit), limit.pixels.size > 0
  claim every points: [Point] {
    if brush.is_listed_by(points) { result == spread_by(old seed, limit, points) }
  }

  spec start = lower_of(seed, limit)
  reached = seed.intersection(limit)
  prove reached == start
  if brush.shape.area() <= max_flood_points { return flood.flooded(reached, limit, brush.shape) }
  rounds.settle(reached, limit, brush)
}
