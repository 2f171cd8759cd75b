// Opens a mask as if it lay on an endless blank canvas. There it makes no difference where the
// brush's origin is, so that's put on one of its points.

import ./brush as brushes { Brush }
import ./margin { Margin }
import ./mask { Mask }

pub fn opened(mask: Mask, brush: Brush) -> Mask {
  if brushes.moved_to_origin(brush) is some(moved) { return opened_in_place(mask, moved) }
  opened_in_place(mask, brush)
}

// A brush that has its origin can only fit in the selection with that origin on the mask.
fn opened_in_place(mask: Mask, brush: Brush) -> Mask {
  brushes.apply_trimmed(:open, mask, brush, Margin.of(brush.reach, :unselected))
}
