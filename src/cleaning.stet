// Cleans a mask without reshaping it, by spreading over whole pieces.

import ./brush as brushes { Brush }
import ./mask { Mask }

// How selected pixels touch. Unselected ones touch in the other way, so a thin diagonal ring that
// holds together also encloses its inside.
pub type Touch = sides | sides_and_corners

// The brush that stamps a pixel on all those that it touches.
fn Touch.brush(self) -> Brush {
  match self {
    :sides => Brush.diamond(1)
    :sides_and_corners => Brush.rectangle(3, 3)
  }
}

pub fn drop_specks(mask: Mask, brush: Brush, touch: Touch) -> Mask {
  brushes.spread(brushes.apply(:open, mask, brush), mask, touch.brush())
}
