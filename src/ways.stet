// Chooses among the three ways of working: on a small mask as one long row, by blocks, or in the
// engine. They all give the same result: the outside is ignored, and whatever is shrunk is 0 in the
// margin.

import ./brush { Brush, trimmed_for }
import ./bulky
import ./engine
import ./margin { Margin, no_margin, trimming_keeps_the_result }
import ./mask { Mask }
import ./operation { Operation }
import ./shape { Point }
import ./small
import ./stamping { is_same_size }

pub fn apply(operation: Operation, mask: Mask, brush: Brush, margin: Margin = no_margin) -> Mask {
  proved require mask.pixels.size > 0
  claim is_same_size(result, mask)
  claim every points: [Point] {
    if brush.is_listed_by(points) { result == margin.applied(operation, mask, points) }
  }

  if trimmed_for(brush, mask) is some(trimmed) {
    done = apply_untrimmed(operation, mask, trimmed, margin)
    prove every points: [Point] {
      if brush.is_listed_by(points) { done == margin.applied(operation, mask, points) }
    } by {
      trimming_keeps_the_result(margin, operation, mask, points)
    }

    return done
  }

  apply_untrimmed(operation, mask, brush, margin)
}

// Any brush gives the right mask, but one that hasn't been trimmed may take far longer.
pub fn apply_untrimmed(
  operation: Operation,
  mask: Mask,
  brush: Brush,
  margin: Margin = no_margin,
) -> Mask {
  proved require mask.pixels.size > 0
  claim is_same_size(result, mask)
  claim every points: [Point] {
    if brush.is_listed_by(points) { result == margin.applied(operation, mask, points) }
  }

  if small.suits(mask, brush.reach) {
    return small.apply(operation, brush.plan, brush.reach, mask, margin)
  }

  if brush.bulky is some(plan) { return bulky.apply(operation, plan, mask, margin) }
  engine.apply(operation, brush.plan, mask, margin)
}
