// Carries out the seven calls that stamp a brush.

import ./brush { Brush }
import ./canvas
import ./margin { Margin, finishing_is_stamping, margin_is_where_it_hangs_over }
import ./mask { Mask }
import ./operation { Operation, Outside }
import ./shape { Point }
import ./stamping { is_same_size, stamped }
import ./ways

pub fn apply(operation: Operation, mask: Mask, brush: Brush, outside: Outside) -> Mask {
  claim is_same_size(result, mask)
  claim every points: [Point] {
    if brush.is_listed_by(points) { result == stamped(operation, mask, points, outside) }
  }

  if mask.pixels.is_empty() { return mask }
  if outside is :unselected and operation is :open { return canvas.opened(mask, brush) }
  if outside is :unselected and operation is :close { return canvas.closed(mask, brush) }

  // This goes by the whole brush, since the points that trimming drops hang over the border too.
  margin = Margin.for_reach(brush.reach, outside)
  done = margin.finish(operation, mask, ways.apply(operation, mask, brush, margin))
  prove every points: [Point] {
    if brush.is_listed_by(points) { done == stamped(operation, mask, points, outside) }
  } by {
    margin_is_where_it_hangs_over(margin, brush.shape, brush.reach, mask, points, outside)
    finishing_is_stamping(margin, operation, mask, points, outside)
  }

  done
}
