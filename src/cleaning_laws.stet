// The laws of dropping and filling, for every mask and brush. proved.stet carries them over to the
// public calls.

import ./cleaned {
  blank_like, bordered, cut_at, filled_except, gap_neighbors, gaps_at, inverse_of, is_cut,
  is_on_border, neighbors, pieces_at, without_holes, without_small_holes, without_specks,
}
import ./cleaning { Touch }
import ./joining { is_two_way, reaches, settled_fills_paths, spreading_follows_paths }
import ./laws { closing_again, closing_never_removes, opening_again, opening_never_adds }
import ./mask { Mask }
import ./operation { Outside }
import ./shape { Point }
import ./spot { Spot, spot }
import ./spreading { lower_of, rounds_keep_to_the_limit, rounds_settle, spread_by, spreading_again }
import ./stamping {
  closed_level, extremes_are_reached, grown_by, highest_stamp, opened_level, shrunk_level,
  is_inside, is_same_size, is_within, level, shrunk_by, stamped,
}

spec fn cut(value: Int, threshold: Int) -> Int {
  if value >= threshold { 255 } else { 0 }
}

// Growing and shrinking work level by level, at any place on the canvas.
proof fn levels_keep_cuts(hard: Mask, mask: Mask, brush: [Point], threshold: Int, x: Int, y: Int) {
  require 1 <= threshold <= 255, is_cut(hard, mask, threshold)
  claim highest_stamp(hard, brush, x, y) == cut(highest_stamp(mask, brush, x, y), threshold)
  claim every outside: Outside {
    shrunk_level(hard, brush, x, y, outside)
      == cut(shrunk_level(mask, brush, x, y, outside), threshold)
  }

  extremes_are_reached(mask, brush, x, y)
}

proof fn halves_keep_cuts(hard: Mask, mask: Mask, brush: [Point], threshold: Int) {
  require 1 <= threshold <= 255, is_cut(hard, mask, threshold)
  claim is_cut(grown_by(hard, brush), grown_by(mask, brush), threshold)
  claim is_cut(shrunk_by(hard, brush, :ignored), shrunk_by(mask, brush, :ignored), threshold)

  prove every y in 0..mask.height {
    every x in 0..mask.width {
      level(grown_by(hard, brush), x, y) == cut(level(grown_by(mask, brush), x, y), threshold)
        and level(shrunk_by(hard, brush, :ignored), x, y)
          == cut(level(shrunk_by(mask, brush, :ignored), x, y), threshold)
    }
  } by {
    levels_keep_cuts(hard, mask, brush, threshold, x, y)
  }
}

proof fn canvas_keeps_cuts(
  hard: Mask,
  mask: Mask,
  brush: [Point],
  rest: [Point],
  threshold: Int,
  p: Spot,
) {
  require 1 <= threshold <= 255, is_cut(hard, mask, threshold)
  claim opened_level(hard, brush, rest, p.x, p.y)
    == cut(opened_level(mask, brush, rest, p.x, p.y), threshold)
  claim closed_level(hard, brush, rest, p.x, p.y)
    == cut(closed_level(mask, brush, rest, p.x, p.y), threshold)

  if rest.last() is some(point) {
    canvas_keeps_cuts(hard, mask, brush, rest[..rest.size - 1], threshold, p)
    levels_keep_cuts(hard, mask, brush, threshold, p.x - point.x, p.y - point.y)
    levels_keep_cuts(hard, mask, brush, threshold, p.x + point.x, p.y + point.y)
  }
}

// So do opening and closing.
proof fn operations_keep_cuts(mask: Mask, brush: [Point], threshold: Int, outside: Outside) {
  require 1 <= threshold <= 255

  spec hard = cut_at(mask, threshold)
  claim is_cut(
    stamped(:open, hard, brush, outside),
    stamped(:open, mask, brush, outside),
    threshold,
  )
  claim is_cut(
    stamped(:close, hard, brush, outside),
    stamped(:close, mask, brush, outside),
    threshold,
  )

  if outside is :ignored {
    halves_keep_cuts(hard, mask, brush, threshold)
    halves_keep_cuts(grown_by(hard, brush), grown_by(mask, brush), brush, threshold)
    halves_keep_cuts(
      shrunk_by(hard, brush, :ignored),
      shrunk_by(mask, brush, :ignored),
      brush,
      threshold,
    )
  } else {
    prove every y in 0..mask.height {
      every x in 0..mask.width {
        opened_level(hard, brush, brush, x, y)
            == cut(opened_level(mask, brush, brush, x, y), threshold)
          and closed_level(hard, brush, brush, x, y)
            == cut(closed_level(mask, brush, brush, x, y), threshold)
      }
    } by {
      canvas_keeps_cuts(hard, mask, brush, brush, threshold, spot(x, y))
    }
  }
}

pub proof fn dropping_by_pieces(
  mask: Mask,
  brush: [Point],
  touch: Touch,
  threshold: Int,
  outside: Outside,
) {
  require 1 <= threshold <= 255

  spec opened = stamped(:open, cut_at(mask, threshold), brush, outside)
  claim every p: Spot {
    reaches(without_specks(mask, brush, touch, outside), p, threshold) == any q: Spot {
      pieces_at(mask, threshold, touch).joins(q, p) and level(opened, q.x, q.y) > 0
    }
  }

  operations_keep_cuts(mask, brush, threshold, outside)
  spreading_follows_paths(stamped(:open, mask, brush, outside), pieces_at(mask, threshold, touch))
}

pub proof fn filling_by_holes(mask: Mask, spared: Mask, touch: Touch, threshold: Int) {
  require 1 <= threshold <= 255, is_same_size(spared, mask)
  claim every p: Spot {
    if is_inside(mask, p.x, p.y) {
      (level(filled_except(mask, spared, touch), p.x, p.y) < threshold) == any q: Spot {
        gaps_at(mask, threshold, touch).joins(q, p)
          and (is_on_border(mask, q.x, q.y) or level(spared, q.x, q.y) >= 256 - threshold)
      }
    }
  }

  spreading_follows_paths(bordered(spared), gaps_at(mask, threshold, touch))
}

pub proof fn filling_by_small_holes(
  mask: Mask,
  brush: [Point],
  touch: Touch,
  threshold: Int,
  outside: Outside,
) {
  require 1 <= threshold <= 255

  spec closed = stamped(:close, cut_at(mask, threshold), brush, outside)
  claim every p: Spot {
    if is_inside(mask, p.x, p.y) {
      (level(without_small_holes(mask, brush, touch, outside), p.x, p.y) < threshold)
        == any q: Spot {
          gaps_at(mask, threshold, touch).joins(q, p)
            and (is_on_border(mask, q.x, q.y) or level(closed, q.x, q.y) == 0)
        }
    }
  }

  operations_keep_cuts(mask, brush, threshold, outside)
  filling_by_holes(mask, inverse_of(stamped(:close, mask, brush, outside)), touch, threshold)
}

pub proof fn pieces_stay_whole(
  mask: Mask,
  brush: [Point],
  touch: Touch,
  threshold: Int,
  a: Spot,
  b: Spot,
  outside: Outside,
) {
  require pieces_at(mask, threshold, touch).joins(a, b)

  spec dropped = without_specks(mask, brush, touch, outside)
  claim reaches(dropped, a, threshold) == reaches(dropped, b, threshold)

  rounds_settle(lower_of(stamped(:open, mask, brush, outside), mask), mask, neighbors(touch))
  settled_fills_paths(dropped, pieces_at(mask, threshold, touch), a, b)
}

pub proof fn holes_stay_whole(
  mask: Mask,
  spared: Mask,
  touch: Touch,
  threshold: Int,
  a: Spot,
  b: Spot,
) {
  require is_same_size(spared, mask), gaps_at(mask, threshold, touch).joins(a, b)

  spec filled = filled_except(mask, spared, touch)
  claim reaches(filled, a, threshold) == reaches(filled, b, threshold)

  gaps = gaps_at(mask, threshold, touch)
  rounds_settle(lower_of(bordered(spared), gaps.mask), gaps.mask, gaps.steps)
  settled_fills_paths(spread_by(bordered(spared), gaps.mask, gaps.steps), gaps, a, b)
}

pub proof fn dropping_never_adds(mask: Mask, brush: [Point], touch: Touch, outside: Outside) {
  claim is_within(without_specks(mask, brush, touch, outside), mask)

  rounds_keep_to_the_limit(
    lower_of(stamped(:open, mask, brush, outside), mask),
    mask,
    neighbors(touch),
  )
}

pub proof fn filling_never_removes(mask: Mask, spared: Mask, touch: Touch) {
  require is_same_size(spared, mask)
  claim is_within(mask, filled_except(mask, spared, touch))

  gaps = inverse_of(mask)
  rounds_keep_to_the_limit(lower_of(bordered(spared), gaps), gaps, gap_neighbors(touch))
}

// What opening left is still there after dropping, so opening again leaves it too.
pub proof fn dropping_twice(mask: Mask, brush: [Point], touch: Touch, outside: Outside) {
  spec once = without_specks(mask, brush, touch, outside)
  claim without_specks(once, brush, touch, outside) == once

  opened = stamped(:open, mask, brush, outside)
  opening_never_adds(brush, mask, outside)
  rounds_settle(lower_of(opened, mask), mask, neighbors(touch))
  dropping_never_adds(mask, brush, touch, outside)
  opening_again(brush, mask, once, outside)
  spreading_again(opened, mask, neighbors(touch), stamped(:open, once, brush, outside))
}

pub proof fn filling_twice(mask: Mask, spared: Mask, next_spared: Mask, touch: Touch) {
  require is_same_size(spared, mask), is_within(spared, next_spared)

  spec once = filled_except(mask, spared, touch)
  claim filled_except(once, next_spared, touch) == once

  prove inverse_of(once) == spread_by(bordered(spared), inverse_of(mask), gap_neighbors(touch))
  spreading_again(bordered(spared), inverse_of(mask), gap_neighbors(touch), bordered(next_spared))
}

// Only what closing fills was filled, so closing again fills no more.
pub proof fn filling_small_holes_twice(mask: Mask, brush: [Point], touch: Touch, outside: Outside) {
  spec once = without_small_holes(mask, brush, touch, outside)
  claim without_small_holes(once, brush, touch, outside) == once

  (spared, gaps) = (inverse_of(stamped(:close, mask, brush, outside)), inverse_of(mask))
  closing_never_removes(brush, mask, outside)
  filling_never_removes(mask, spared, touch)
  rounds_settle(lower_of(bordered(spared), gaps), gaps, gap_neighbors(touch))
  closing_again(brush, mask, once, outside)
  filling_twice(mask, spared, spared, touch)
}
