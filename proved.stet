// The rules that a caller relies on, proved of the public calls for every mask, brush and outside.
// `points` is the brush's points. That a call does return, and doesn't panic, is only tested.

import ./morph {
  Brush, Mask, Outside, Point, Touch, close, drop_specks, fill_holes, fill_small_holes, grow,
  inner_outline, open, outer_outline, outline, shrink, spread,
}
import ./src/cleaned {
  blank_like, cut_at, gaps_at, inverse_of, is_on_border, pieces_at, without_holes,
  without_small_holes, without_specks,
}
import ./src/cleaning_laws
import ./src/joining { Region, reaches, spreading_follows_paths }
import ./src/laws { has_copy, is_only_pixel }
import ./src/spot { Spot }
import ./src/spreading { lower_of, no_round_is_left, rounds_keep_to_the_limit, rounds_settle }
import ./src/stamping {
  extremes_are_reached, grown_by, highest_stamp, is_too_large, span_of, is_inside, is_same_size,
  is_within, level, same_levels_are_equal, shrunk_by, stamped,
}

pub proof fn opening_never_adds(mask: Mask, brush: Brush, points: [Point], outside: Outside) {
  require brush.points() returns _, brush.points() == points
  claim if open(mask, brush, outside) returns opened { is_within(opened, mask) }

  laws.opening_never_adds(points, mask, outside)
}

pub proof fn closing_never_removes(mask: Mask, brush: Brush, points: [Point], outside: Outside) {
  require brush.points() returns _, brush.points() == points
  claim if close(mask, brush, outside) returns closed { is_within(mask, closed) }

  laws.closing_never_removes(points, mask, outside)
}

pub proof fn opening_twice_is_opening_once(
  mask: Mask,
  brush: Brush,
  points: [Point],
  outside: Outside,
) {
  require brush.points() returns _, brush.points() == points
  claim if open(mask, brush, outside) returns once and open(once, brush, outside) returns twice {
    twice == once
  }

  laws.opening_never_adds(points, mask, outside)
  laws.opening_again(points, mask, stamped(:open, mask, points, outside), outside)
}

pub proof fn closing_twice_is_closing_once(
  mask: Mask,
  brush: Brush,
  points: [Point],
  outside: Outside,
) {
  require brush.points() returns _, brush.points() == points
  claim if close(mask, brush, outside) returns once and close(once, brush, outside) returns twice {
    twice == once
  }

  laws.closing_never_removes(points, mask, outside)
  laws.closing_again(points, mask, stamped(:close, mask, points, outside), outside)
}

// A lopsided brush is never mirrored: a lone pixel at (x, y) grows into the brush as it was drawn.
pub proof fn a_dot_grows_into_the_brush(
  dot: Mask,
  brush: Brush,
  points: [Point],
  x: Int,
  y: Int,
  outside: Outside,
) {
  require brush.points() returns _, brush.points() == points, is_only_pixel(dot, x, y)
  claim if grow(dot, brush, outside) returns grown {
    every row in 0..dot.height {
      every column in 0..dot.width {
        is_drawn = any point in points { column == x + point.x and row == y + point.y }
        level(grown, column, row) == if is_drawn { level(dot, x, y) } else { 0 }
      }
    }
  }

  laws.a_dot_grows_into_the_brush(points, dot, grown_by(dot, points), x, y)
}

// Shrinking leaves a pixel fully selected just where the brush fits as it was drawn.
pub proof fn shrinking_finds_just_the_copies(
  mask: Mask,
  brush: Brush,
  points: [Point],
  x: Int,
  y: Int,
  outside: Outside,
) {
  require brush.points() returns _, brush.points() == points, is_inside(mask, x, y)
  claim if shrink(mask, brush, outside) returns shrunk {
    (level(shrunk, x, y) == 255) == has_copy(mask, points, x, y, outside)
  }

  extremes_are_reached(mask, points, x, y)
}

// With the outside unselected, that's just where all of the brush is inside both the mask and the
// selection. Where any of it is outside the mask, nothing is left at all.
pub proof fn a_cut_out_shrinks_from_its_border(
  mask: Mask,
  brush: Brush,
  points: [Point],
  x: Int,
  y: Int,
) {
  require brush.points() returns _, brush.points() == points, is_inside(mask, x, y)

  spec is_on_mask = every point in points { is_inside(mask, x + point.x, y + point.y) }
  spec is_selected = every point in points { level(mask, x + point.x, y + point.y) == 255 }
  claim if shrink(mask, brush, :unselected) returns shrunk {
    (level(shrunk, x, y) == 255) == (is_on_mask and is_selected)
      and (is_on_mask or level(shrunk, x, y) == 0)
  }

  extremes_are_reached(mask, points, x, y)
}

// Closing a cut-out gives a pixel a level just if every placing of the brush that covers it, turned
// half a turn, also covers a pixel of that level. So the border makes no difference.
pub proof fn a_cut_out_is_mended_up_to_its_border(
  mask: Mask,
  brush: Brush,
  points: [Point],
  p: Spot,
  threshold: Int,
) {
  require brush.points() returns _, brush.points() == points, not is_too_large(mask, points)
  require is_inside(mask, p.x, p.y), 1 <= threshold <= 255

  spec is_hemmed_in = every a in points {
    any b in points { reaches(mask, p.plus(a.x - b.x, a.y - b.y), threshold) }
  }

  claim if close(mask, brush, :unselected) returns closed {
    reaches(closed, p, threshold) == is_hemmed_in
  }

  prove every a in points {
    (highest_stamp(mask, points, p.x + a.x, p.y + a.y) >= threshold)
      == any b in points { reaches(mask, p.plus(a.x - b.x, a.y - b.y), threshold) }
  } by {
    extremes_are_reached(mask, points, p.x + a.x, p.y + a.y)
  }
}

// A brush that's no wider and no taller than the mask is never past the limit on closing.
pub proof fn a_brush_that_fits_is_not_too_large(mask: Mask, points: [Point]) {
  require span_of(points.map(point => point.x)) <= mask.width
  require span_of(points.map(point => point.y)) <= mask.height
  claim not is_too_large(mask, points)
}

// A call that doesn't make the choice ignores the outside.
pub proof fn the_outside_is_ignored_by_default(
  mask: Mask,
  brush: Brush,
  points: [Point],
  touch: Touch,
) {
  require brush.points() returns _, brush.points() == points
  claim if grow(mask, brush) returns done { done == stamped(:grow, mask, points, :ignored) }
  claim if shrink(mask, brush) returns done { done == stamped(:shrink, mask, points, :ignored) }
  claim if open(mask, brush) returns done { done == stamped(:open, mask, points, :ignored) }
  claim if close(mask, brush) returns done { done == stamped(:close, mask, points, :ignored) }
  claim if inner_outline(mask, brush) returns done {
    done == stamped(:inner_outline, mask, points, :ignored)
  }

  claim if outer_outline(mask, brush) returns done {
    done == stamped(:outer_outline, mask, points, :ignored)
  }

  claim if outline(mask, brush) returns done { done == stamped(:outline, mask, points, :ignored) }
  claim if drop_specks(mask, brush, touch) returns done {
    done == without_specks(mask, points, touch, :ignored)
  }

  claim if fill_small_holes(mask, brush, touch) returns done {
    done == without_small_holes(mask, points, touch, :ignored)
  }
}

// Opening leaves a pixel fully selected just if it's part of a copy of the brush, so it removes a
// mirror image. If the outside is ignored, a copy only counts if its origin is on the mask.
pub proof fn opening_keeps_just_the_copies(
  mask: Mask,
  brush: Brush,
  points: [Point],
  x: Int,
  y: Int,
  outside: Outside,
) {
  require brush.points() returns _, brush.points() == points, is_inside(mask, x, y)
  claim if open(mask, brush, outside) returns opened {
    (level(opened, x, y) == 255)
      == any point in points { has_copy(mask, points, x - point.x, y - point.y, outside) }
  }

  laws.opening_keeps_just_the_copies(points, mask, x, y, outside)
}

// Spreading keeps what it starts from, and never passes the limit.
pub proof fn spreading_stays_in_bounds(seed: Mask, limit: Mask, brush: Brush, points: [Point]) {
  require brush.points() returns _, brush.points() == points
  claim if spread(seed, limit, brush) returns reached {
    is_within(lower_of(seed, limit), reached) and is_within(reached, limit)
  }

  if is_same_size(seed, limit) {
    rounds_settle(lower_of(seed, limit), limit, points)
    rounds_keep_to_the_limit(lower_of(seed, limit), limit, points)
  }
}

// Growing once more would add nothing inside the limit.
pub proof fn spreading_never_stops_short(seed: Mask, limit: Mask, brush: Brush, points: [Point]) {
  require brush.points() returns _, brush.points() == points
  claim if spread(seed, limit, brush) returns reached and grow(reached, brush) returns grown {
    is_within(lower_of(grown, limit), reached)
  }

  if is_same_size(seed, limit) { no_round_is_left(lower_of(seed, limit), limit, points) }
}

// At each level, spreading selects just the pixels that the brush can step to from the seed,
// without leaving the limit. So it works level by level.
pub proof fn spreading_reaches_just_the_paths(
  seed: Mask,
  limit: Mask,
  brush: Brush,
  points: [Point],
  threshold: Int,
) {
  require brush.points() returns _, brush.points() == points, 1 <= threshold <= 255

  spec region = Region { mask: limit, threshold, steps: points }
  claim if spread(seed, limit, brush) returns reached {
    every p: Spot { reaches(reached, p, threshold) == region.is_fed(seed, p) }
  }

  if is_same_size(seed, limit) { spreading_follows_paths(seed, region) }
}

// At each level, a pixel is kept just if opening that level would leave a pixel of its piece.
pub proof fn just_the_specks_are_dropped(
  mask: Mask,
  brush: Brush,
  points: [Point],
  touch: Touch,
  threshold: Int,
  outside: Outside,
) {
  require brush.points() returns _, brush.points() == points, 1 <= threshold <= 255

  spec opened = stamped(:open, cut_at(mask, threshold), points, outside)
  claim if drop_specks(mask, brush, touch, outside) returns dropped {
    every p: Spot {
      reaches(dropped, p, threshold) == any q: Spot {
        pieces_at(mask, threshold, touch).joins(q, p) and level(opened, q.x, q.y) > 0
      }
    }
  }

  cleaning_laws.dropping_by_pieces(mask, points, touch, threshold, outside)
}

// At each level, a pixel stays unselected just if its piece has a pixel on the border.
pub proof fn just_the_holes_are_filled(mask: Mask, touch: Touch, threshold: Int) {
  require 1 <= threshold <= 255
  claim if fill_holes(mask, touch) returns filled {
    every p: Spot {
      if is_inside(mask, p.x, p.y) {
        (level(filled, p.x, p.y) < threshold) == any q: Spot {
          gaps_at(mask, threshold, touch).joins(q, p) and is_on_border(mask, q.x, q.y)
        }
      }
    }
  }

  cleaning_laws.filling_by_holes(mask, blank_like(mask), touch, threshold)
}

// Here it also stays unselected if closing that level would leave a pixel of its hole.
pub proof fn just_the_small_holes_are_filled(
  mask: Mask,
  brush: Brush,
  points: [Point],
  touch: Touch,
  threshold: Int,
  outside: Outside,
) {
  require brush.points() returns _, brush.points() == points, 1 <= threshold <= 255

  spec closed = stamped(:close, cut_at(mask, threshold), points, outside)
  claim if fill_small_holes(mask, brush, touch, outside) returns filled {
    every p: Spot {
      if is_inside(mask, p.x, p.y) {
        (level(filled, p.x, p.y) < threshold) == any q: Spot {
          gaps_at(mask, threshold, touch).joins(q, p)
            and (is_on_border(mask, q.x, q.y) or level(closed, q.x, q.y) == 0)
        }
      }
    }
  }

  cleaning_laws.filling_by_small_holes(mask, points, touch, threshold, outside)
}

// Any two pixels of a piece are both kept or both dropped, and those of a hole are both filled or
// both left.
pub proof fn pieces_and_holes_stay_whole(
  mask: Mask,
  brush: Brush,
  points: [Point],
  touch: Touch,
  threshold: Int,
  a: Spot,
  b: Spot,
  outside: Outside,
) {
  require brush.points() returns _, brush.points() == points

  spec share_a_piece = pieces_at(mask, threshold, touch).joins(a, b)
  spec share_a_gap = gaps_at(mask, threshold, touch).joins(a, b)
  claim if share_a_piece and drop_specks(mask, brush, touch, outside) returns dropped {
    reaches(dropped, a, threshold) == reaches(dropped, b, threshold)
  }

  claim if share_a_gap and fill_holes(mask, touch) returns filled {
    reaches(filled, a, threshold) == reaches(filled, b, threshold)
  }

  claim if share_a_gap and fill_small_holes(mask, brush, touch, outside) returns filled {
    reaches(filled, a, threshold) == reaches(filled, b, threshold)
  }

  if share_a_piece {
    cleaning_laws.pieces_stay_whole(mask, points, touch, threshold, a, b, outside)
  }

  if share_a_gap {
    unclosed = inverse_of(stamped(:close, mask, points, outside))
    cleaning_laws.holes_stay_whole(mask, blank_like(mask), touch, threshold, a, b)
    cleaning_laws.holes_stay_whole(mask, unclosed, touch, threshold, a, b)
  }
}

pub proof fn dropping_never_adds(
  mask: Mask,
  brush: Brush,
  points: [Point],
  touch: Touch,
  outside: Outside,
) {
  require brush.points() returns _, brush.points() == points
  claim if drop_specks(mask, brush, touch, outside) returns dropped { is_within(dropped, mask) }

  cleaning_laws.dropping_never_adds(mask, points, touch, outside)
}

pub proof fn filling_never_removes(
  mask: Mask,
  brush: Brush,
  points: [Point],
  touch: Touch,
  outside: Outside,
) {
  require brush.points() returns _, brush.points() == points
  claim if fill_holes(mask, touch) returns filled { is_within(mask, filled) }
  claim if fill_small_holes(mask, brush, touch, outside) returns filled { is_within(mask, filled) }

  cleaning_laws.filling_never_removes(mask, blank_like(mask), touch)
  cleaning_laws.filling_never_removes(
    mask,
    inverse_of(stamped(:close, mask, points, outside)),
    touch,
  )
}

pub proof fn dropping_twice_is_dropping_once(
  mask: Mask,
  brush: Brush,
  points: [Point],
  touch: Touch,
  outside: Outside,
) {
  require brush.points() returns _, brush.points() == points
  claim if drop_specks(mask, brush, touch, outside) returns once
      and drop_specks(once, brush, touch, outside) returns twice {
    twice == once
  }

  cleaning_laws.dropping_twice(mask, points, touch, outside)
}

pub proof fn filling_twice_is_filling_once(
  mask: Mask,
  brush: Brush,
  points: [Point],
  touch: Touch,
  outside: Outside,
) {
  require brush.points() returns _, brush.points() == points
  claim if fill_holes(mask, touch) returns once and fill_holes(once, touch) returns twice {
    twice == once
  }

  claim if fill_small_holes(mask, brush, touch, outside) returns once
      and fill_small_holes(once, brush, touch, outside) returns twice {
    twice == once
  }

  cleaning_laws.filling_twice(mask, blank_like(mask), blank_like(without_holes(mask, touch)), touch)
  cleaning_laws.filling_small_holes_twice(mask, points, touch, outside)
}

// The level that these rules speak of is the one that a caller reads.
pub proof fn get_reads_the_level(mask: Mask, x: Int, y: Int) {
  claim if mask.get(x, y) is some(found) {
    is_inside(mask, x, y) and found == level(mask, x, y)
  } else {
    not is_inside(mask, x, y)
  }
}
