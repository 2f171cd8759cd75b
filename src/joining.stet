// What pieces are, and that spreading fills just the ones that the seed is in. Nothing here is
// built.

import ./mask { Mask, with_pixels }
import ./shape { Point, in_points }
import ./spot { Spot, spot }
import ./spreading {
  after_round, is_settled, lower_of, room_in, rising_takes_room, rounds_settle, settled, spread_by,
}
import ./stamping { extremes_are_reached, is_inside, is_same_size, level, rows_fill }

// The pixel is in the mask, and at or above the level.
pub spec fn reaches(mask: Mask, p: Spot, threshold: Int) -> Bool {
  is_inside(mask, p.x, p.y) and level(mask, p.x, p.y) >= threshold
}

// The pixels of a mask that are at or above a level, and the steps that lead from one to another.
pub spec data Region { mask: Mask, threshold: Int, steps: [Point] }

pub spec fn Region.has(self, p: Spot) -> Bool { reaches(@mask, p, @threshold) }

// A record, so that claims about every path cover those of any length.
spec data Path { spots: [Spot] }

spec fn Region.is_path(self, path: [Spot]) -> Bool {
  (every p in path { @has(p) }) and every i in 1..path.size {
    in_points(@steps, path[i].minus(path[i - 1].x, path[i - 1].y))
  }
}

spec fn Region.leads(self, path: Path, from: Spot, to: Spot) -> Bool {
  path.spots.first() == from and path.spots.last() == to and @is_path(path.spots)
}

// If the steps are to a pixel's neighbors, this says that the two are in one piece.
pub spec fn Region.joins(self, from: Spot, to: Spot) -> Bool {
  opaque

  claim if result { @has(from) and @has(to) }

  any path: Path { @leads(path, from, to) }
}

// A path leads to the pixel from one that the seed selects.
pub spec fn Region.is_fed(self, seed: Mask, p: Spot) -> Bool {
  any from: Spot { @joins(from, p) and reaches(seed, from, @threshold) }
}

// At each level, spreading selects just the pixels that a path leads to from the seed.
pub proof fn spreading_follows_paths(seed: Mask, region: Region) {
  require is_same_size(seed, region.mask), region.threshold > 0

  spec done = spread_by(seed, region.mask, region.steps)
  claim every p: Spot { reaches(done, p, region.threshold) == region.is_fed(seed, p) }

  start = lower_of(seed, region.mask)
  prove every p: Spot {
    if reaches(start, p, region.threshold) { region.is_fed(seed, p) }
  } by {
    prove region.leads(Path { spots: [p] }, p, p)
  }

  rounds_follow_paths(seed, region, start)
  rounds_settle(start, region.mask, region.steps)
  prove every from: Spot {
    every p: Spot {
      if region.joins(from, p) and reaches(seed, from, region.threshold) {
        reaches(done, p, region.threshold)
      }
    }
  } by {
    settled_fills_paths(done, region, from, p)
  }
}

proof fn rounds_follow_paths(seed: Mask, region: Region, mask: Mask) {
  require is_same_size(mask, region.mask), region.threshold > 0
  require every p: Spot {
    if reaches(mask, p, region.threshold) { region.is_fed(seed, p) }
  }

  claim every p: Spot {
    if reaches(settled(mask, region.mask, region.steps), p, region.threshold) {
      region.is_fed(seed, p)
    }
  }

  decreases room_in(mask.pixels)

  next = after_round(mask, region.mask, region.steps)
  if next != mask {
    prove every p: Spot {
      if reaches(next, p, region.threshold) { region.is_fed(seed, p) }
    } by {
      extremes_are_reached(mask, region.steps, p.x, p.y)
      prove every step in region.steps {
        if reaches(mask, p.minus(step.x, step.y), region.threshold) and region.has(p) {
          region.is_fed(seed, p)
        }
      } by {
        feeding_goes_on(seed, region, p.minus(step.x, step.y), p)
      }
    }

    rising_takes_room(mask.pixels, next.pixels)
    rounds_follow_paths(seed, region, next)
  }
}

proof fn feeding_goes_on(seed: Mask, region: Region, last: Spot, next: Spot) {
  require region.is_fed(seed, last),
    region.has(next),
    in_points(region.steps, next.minus(last.x, last.y))
  claim region.is_fed(seed, next)

  prove every from: Spot {
    if region.joins(from, last) { region.joins(from, next) }
  } by {
    prove every path: Path {
      if region.leads(path, from, last) { region.joins(from, next) }
    } by {
      prove region.leads(Path { spots: path.spots + [next] }, from, next)
    }
  }
}

// Each step can be taken back, as those between touching pixels can.
pub spec fn is_two_way(steps: [Point]) -> Bool {
  every p: Spot { in_points(steps, p) == in_points(steps, p.opposite()) }
}

// A settled mask that has the start of a path has its end, and with two-way steps the reverse.
pub proof fn settled_fills_paths(done: Mask, region: Region, from: Spot, to: Spot) {
  require is_settled(done, region.mask, region.steps), region.joins(from, to)

  spec (has_start, has_end) =
    (reaches(done, from, region.threshold), reaches(done, to, region.threshold))
  claim has_end or not has_start
  claim if is_two_way(region.steps) { has_end == has_start }

  prove every path: Path {
    if region.leads(path, from, to) {
      (has_end or not has_start) and (has_end == has_start or not is_two_way(region.steps))
    }
  } by {
    path_is_filled(done, region, path.spots, path.spots.size - 1)
  }
}

proof fn path_is_filled(done: Mask, region: Region, path: [Spot], at: Int) {
  require is_settled(done, region.mask, region.steps), region.is_path(path), 0 <= at < path.size

  spec has_start = reaches(done, path[0], region.threshold)
  claim reaches(done, path[at], region.threshold) or not has_start
  claim if is_two_way(region.steps) { reaches(done, path[at], region.threshold) == has_start }

  if at > 0 {
    path_is_filled(done, region, path, at - 1)
    step_is_filled(done, region, path[at - 1], path[at])
  }
}

proof fn step_is_filled(done: Mask, region: Region, from: Spot, to: Spot) {
  require is_settled(done, region.mask, region.steps), region.has(to)
  require in_points(region.steps, to.minus(from.x, from.y))
  claim if reaches(done, from, region.threshold) { reaches(done, to, region.threshold) }
}
