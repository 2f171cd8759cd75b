// What pieces are, and that spreading fills just the ones that the seed is in. Nothing here is
// built.

import ./mask { Mask, with_pixels }
import ./shape { Point, in_points }
import ./spot { Spot, spot }
import ./spreading {
  after_round, is_settled, lower_of, room_in, rising_takes_room, rounds_settle, settled, spread_by,
}
import ./stamping { extremes_are_reached, is_inside, is_same_size, level, rows_fill }

// The pixel is in the mask, and at or above the level.
pub spec fn reaches(mask: Mask, p: Spot, threshold: Int) -> Bool {
  is_inside(mask, p.x, p.y) and level(mask, p.x, p.y) >= threshold
}

// The pixels of a mask that are at or above a level, and the steps that lead from one to another.
pub spec data Layer { mask: Mask, threshold: Int, steps: [Point] }

pub spec fn Layer.has(self, p: Spot) -> Bool { reaches(@mask, p, @threshold) }

// A record, so that claims about every path cover those of any length.
spec data Path { spots: [Spot] }

spec fn Layer.is_path(self, path: [Spot]) -> Bool {
  (every p in path { @has(p) }) and every i in 1..path.size {
    in_points(@steps, path[i].minus(path[i - 1].x, path[i - 1].y))
  }
}

spec fn Layer.leads(self, path: Path, from: Spot, to: Spot) -> Bool {
  path.spots.first() == from and path.spots.last() == to and @is_path(path.spots)
}

// If the steps are to a pixel's neighbors, this says that the two are in one piece.
pub spec fn Layer.joins(self, from: Spot, to: Spot) -> Bool {
  opaque

  claim if result { @has(from) and @has(to) }

  any path: Path { @leads(path, from, to) }
}

// A path leads to the pixel from one that the seed selects.
pub spec fn Layer.is_fed(self, seed: Mask, p: Spot) -> Bool {
  any from: Spot { @joins(from, p) and reaches(seed, from, @threshold) }
}

// At each level, spreading selects just the pixels that a path leads to from the seed.
pub proof fn spreading_follows_paths(seed: Mask, layer: Layer) {
  require is_same_size(seed, layer.mask), layer.threshold > 0

  spec done = spread_by(seed, layer.mask, layer.steps)
  claim every p: Spot { reaches(done, p, layer.threshold) == layer.is_fed(seed, p) }

  start = lower_of(seed, layer.mask)
  prove every p: Spot {
    if reaches(start, p, layer.threshold) { layer.is_fed(seed, p) }
  } by {
    prove layer.leads(Path { spots: [p] }, p, p)
  }

  rounds_follow_paths(seed, layer, start)
  rounds_settle(start, layer.mask, layer.steps)
  prove every from: Spot {
    every p: Spot {
      if layer.joins(from, p) and reaches(seed, from, layer.threshold) {
        reaches(done, p, layer.threshold)
      }
    }
  } by {
    settled_fills_paths(done, layer, from, p)
  }
}

proof fn rounds_follow_paths(seed: Mask, layer: Layer, mask: Mask) {
  require is_same_size(mask, layer.mask), layer.threshold > 0
  require every p: Spot {
    if reaches(mask, p, layer.threshold) { layer.is_fed(seed, p) }
  }

  claim every p: Spot {
    if reaches(settled(mask, layer.mask, layer.steps), p, layer.threshold) { layer.is_fed(seed, p) }
  }

  decreases room_in(mask.pixels)

  next = after_round(mask, layer.mask, layer.steps)
  if next != mask {
    prove every p: Spot {
      if reaches(next, p, layer.threshold) { layer.is_fed(seed, p) }
    } by {
      extremes_are_reached(mask, layer.steps, p.x, p.y)
      prove every step in layer.steps {
        if reaches(mask, p.minus(step.x, step.y), layer.threshold) and layer.has(p) {
          layer.is_fed(seed, p)
        }
      } by {
        feeding_goes_on(seed, layer, p.minus(step.x, step.y), p)
      }
    }

    rising_takes_room(mask.pixels, next.pixels)
    rounds_follow_paths(seed, layer, next)
  }
}

proof fn feeding_goes_on(seed: Mask, layer: Layer, last: Spot, next: Spot) {
  require layer.is_fed(seed, last),
    layer.has(next),
    in_points(layer.steps, next.minus(last.x, last.y))
  claim layer.is_fed(seed, next)

  prove every from: Spot {
    if layer.joins(from, last) { layer.joins(from, next) }
  } by {
    prove every path: Path {
      if layer.leads(path, from, last) { layer.joins(from, next) }
    } by {
      prove layer.leads(Path { spots: path.spots + [next] }, from, next)
    }
  }
}

// Each step can be taken back, as those between touching pixels can.
pub spec fn is_two_way(steps: [Point]) -> Bool {
  every p: Spot { in_points(steps, p) == in_points(steps, p.opposite()) }
}

// A settled mask that has the start of a path has its end, and with two-way steps the reverse.
pub proof fn settled_fills_paths(done: Mask, layer: Layer, from: Spot, to: Spot) {
  require is_settled(done, layer.mask, layer.steps), layer.joins(from, to)

  spec (has_start, has_end) =
    (reaches(done, from, layer.threshold), reaches(done, to, layer.threshold))
  claim has_end or not has_start
  claim if is_two_way(layer.steps) { has_end == has_start }

  prove every path: Path {
    if layer.leads(path, from, to) {
      (has_end or not has_start) and (has_end == has_start or not is_two_way(layer.steps))
    }
  } by {
    path_is_filled(done, layer, path.spots, path.spots.size - 1)
  }
}

proof fn path_is_filled(done: Mask, layer: Layer, path: [Spot], at: Int) {
  require is_settled(done, layer.mask, layer.steps), layer.is_path(path), 0 <= at < path.size

  spec has_start = reaches(done, path[0], layer.threshold)
  claim reaches(done, path[at], layer.threshold) or not has_start
  claim if is_two_way(layer.steps) { reaches(done, path[at], layer.threshold) == has_start }

  if at > 0 {
    path_is_filled(done, layer, path, at - 1)
    step_is_filled(done, layer, path[at - 1], path[at])
  }
}

proof fn step_is_filled(done: Mask, layer: Layer, from: Spot, to: Spot) {
  require is_settled(done, layer.mask, layer.steps), layer.has(to)
  require in_points(layer.steps, to.minus(from.x, from.y))
  claim if reaches(done, from, layer.threshold) { reaches(done, to, layer.threshold) }
}
