// Carries out the seven calls that stamp a brush. This is the only place that acts on the choice of
// outside: src/ways.stet is just given a margin, and src/canvas.stet is only called for a cut-out.

import ./brush { Brush }
import ./canvas
import ./margin { Margin, clearing_is_shrinking, margin_is_where_it_hangs_over }
import ./mask { Mask }
import ./operation { Operation, Outside }
import ./shape { Point }
import ./stamping { is_same_size, stamped }
import ./ways

pub fn apply(operation: Operation, mask: Mask, brush: Brush, outside: Outside) -> Mask {
  claim is_same_size(result, mask)
  claim every points: [Point] {
    if brush.is_listed_by(points) { result == stamped(operation, mask, points, outside) }
  }

  if mask.pixels.is_empty() { return mask }
  if outside is :ignored { return ways.apply(operation, mask, brush) }

  match operation {
    // A blank outside has nothing to stamp.
    :grow | :outer_outline => ways.apply(operation, mask, brush)
    :shrink | :inner_outline | :outline => apply_with_margin(operation, mask, brush)

    // Their second half reads what the first made beyond the border.
    :open => canvas.opened(mask, brush)
    :close => canvas.closed(mask, brush)
  }
}

// Shrinking gives 0 wherever the brush hangs over the border.
fn apply_with_margin(operation: Operation, mask: Mask, brush: Brush) -> Mask {
  proved require mask.pixels.size > 0, operation is :shrink | :inner_outline | :outline
  claim is_same_size(result, mask)
  claim every points: [Point] {
    if brush.is_listed_by(points) { result == stamped(operation, mask, points, :unselected) }
  }

  // This goes by the whole brush, since the points that trimming drops hang over the border too.
  margin = Margin.for_reach(brush.reach)
  done = ways.apply(operation, mask, brush, margin)
  prove every points: [Point] {
    if brush.is_listed_by(points) { done == stamped(operation, mask, points, :unselected) }
  } by {
    margin_is_where_it_hangs_over(margin, brush.shape, brush.reach, mask, points)
    clearing_is_shrinking(margin, mask, points)
  }

  done
}
