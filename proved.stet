// The rules that a caller relies on, proved of the public calls for every mask and brush. `points`
// is the brush's points. That a call does return, and doesn't panic, is only tested.

import ./morph { Brush, Mask, Point, close, grow, open, shrink, spread }
import ./src/laws { has_copy, is_only_pixel }
import ./src/spreading { lower_of, no_round_is_left, rounds_keep_to_the_limit, rounds_settle }
import ./src/stamping {
  extremes_are_reached, grown_by, is_inside, is_same_size, is_within, level, same_levels_are_equal,
  shrunk_by, stamped,
}

pub proof fn opening_never_adds(mask: Mask, brush: Brush, points: [Point]) {
  require brush.points() returns _, brush.points() == points
  claim if open(mask, brush) returns opened { is_within(opened, mask) }

  shrunk = shrunk_by(mask, points)
  laws.opening_never_adds(points, mask, shrunk, grown_by(shrunk, points))
}

pub proof fn closing_never_removes(mask: Mask, brush: Brush, points: [Point]) {
  require brush.points() returns _, brush.points() == points
  claim if close(mask, brush) returns closed { is_within(mask, closed) }

  grown = grown_by(mask, points)
  laws.closing_never_removes(points, mask, grown, shrunk_by(grown, points))
}

pub proof fn opening_twice_is_opening_once(mask: Mask, brush: Brush, points: [Point]) {
  require brush.points() returns _, brush.points() == points
  claim if open(mask, brush) returns once and open(once, brush) returns twice { twice == once }

  first = stamped(:open, mask, points)
  second = stamped(:open, first, points)
  laws.opening_twice_is_opening_once(
    points,
    mask,
    shrunk_by(mask, points),
    first,
    shrunk_by(first, points),
    second,
  )
  same_levels_are_equal(second, first)
}

pub proof fn closing_twice_is_closing_once(mask: Mask, brush: Brush, points: [Point]) {
  require brush.points() returns _, brush.points() == points
  claim if close(mask, brush) returns once and close(once, brush) returns twice { twice == once }

  first = stamped(:close, mask, points)
  second = stamped(:close, first, points)
  laws.closing_twice_is_closing_once(
    points,
    mask,
    grown_by(mask, points),
    first,
    grown_by(first, points),
    second,
  )
  same_levels_are_equal(second, first)
}

// A lopsided brush is never mirrored: a lone pixel at (x, y) grows into the brush as it was drawn.
pub proof fn a_dot_grows_into_the_brush(dot: Mask, brush: Brush, points: [Point], x: Int, y: Int) {
  require brush.points() returns _, brush.points() == points, is_only_pixel(dot, x, y)
  claim if grow(dot, brush) returns grown {
    every row in 0..dot.height {
      every column in 0..dot.width {
        is_drawn = any point in points { column == x + point.x and row == y + point.y }
        level(grown, column, row) == if is_drawn { level(dot, x, y) } else { 0 }
      }
    }
  }

  laws.a_dot_grows_into_the_brush(points, dot, grown_by(dot, points), x, y)
}

// Shrinking leaves a pixel fully selected just where the brush fits as it was drawn.
pub proof fn shrinking_finds_just_the_copies(
  mask: Mask,
  brush: Brush,
  points: [Point],
  x: Int,
  y: Int,
) {
  require brush.points() returns _, brush.points() == points, is_inside(mask, x, y)
  claim if shrink(mask, brush) returns shrunk {
    (level(shrunk, x, y) == 255) == has_copy(mask, points, x, y)
  }

  extremes_are_reached(mask, points, x, y)
}

// Opening leaves a pixel fully selected just if it's part of such a copy, so it removes a mirror
// image.
pub proof fn opening_keeps_just_the_copies(
  mask: Mask,
  brush: Brush,
  points: [Point],
  x: Int,
  y: Int,
) {
  require brush.points() returns _, brush.points() == points, is_inside(mask, x, y)
  claim if open(mask, brush) returns opened {
    (level(opened, x, y) == 255)
      == any point in points { has_copy(mask, points, x - point.x, y - point.y) }
  }

  shrunk = shrunk_by(mask, points)
  laws.opening_keeps_just_the_copies(points, mask, shrunk, grown_by(shrunk, points), x, y)
}

// Spreading keeps what it starts from, and never passes the limit.
pub proof fn spreading_stays_in_bounds(seed: Mask, limit: Mask, brush: Brush, points: [Point]) {
  require brush.points() returns _, brush.points() == points
  claim if spread(seed, limit, brush) returns reached {
    is_within(lower_of(seed, limit), reached) and is_within(reached, limit)
  }

  if is_same_size(seed, limit) {
    rounds_settle(lower_of(seed, limit), limit, points)
    rounds_keep_to_the_limit(lower_of(seed, limit), limit, points)
  }
}

// Growing once more would add nothing inside the limit.
pub proof fn spreading_never_stops_short(seed: Mask, limit: Mask, brush: Brush, points: [Point]) {
  require brush.points() returns _, brush.points() == points
  claim if spread(seed, limit, brush) returns reached and grow(reached, brush) returns grown {
    is_within(lower_of(grown, limit), reached)
  }

  if is_same_size(seed, limit) { no_round_is_left(lower_of(seed, limit), limit, points) }
}

// The level that these rules speak of is the one that a caller reads.
pub proof fn get_reads_the_level(mask: Mask, x: Int, y: Int) {
  claim if mask.get(x, y) is some(found) {
    is_inside(mask, x, y) and found == level(mask, x, y)
  } else {
    not is_inside(mask, x, y)
  }
}
