// Cleans a mask without reshaping it, by spreading over whole pieces.

import ./brush as brushes { Brush }
import ./mask { Mask, selected, with_size_of }
import ./stamping { is_same_size }

// How selected pixels touch. Unselected ones touch in the other way, so a thin diagonal ring that
// holds together also encloses its inside.
pub type Touch = sides | sides_and_corners

fn Touch.other(self) -> Touch {
  match self {
    :sides => :sides_and_corners
    :sides_and_corners => :sides
  }
}

// The brush that stamps a pixel on all those that it touches.
fn Touch.brush(self) -> Brush {
  match self {
    :sides => Brush.diamond(1)
    :sides_and_corners => Brush.rectangle(3, 3)
  }
}

pub fn drop_specks(mask: Mask, brush: Brush, touch: Touch) -> Mask {
  brushes.spread(brushes.apply(:open, mask, brush), mask, touch.brush())
}

pub fn fill_holes(mask: Mask, touch: Touch) -> Mask {
  fill_except(mask, with_size_of(mask, (edit _) => {}), touch)
}

pub fn fill_small_holes(mask: Mask, brush: Brush, touch: Touch) -> Mask {
  fill_except(mask, brushes.apply(:close, mask, brush).inverted(), touch)
}

// Fills each hole in which `spared` selects no pixel.
fn fill_except(mask: Mask, take spared: Mask, touch: Touch) -> Mask {
  proved require is_same_size(spared, mask)

  if mask.pixels.is_empty() { return mask }
  brushes.spread(with_border(spared), mask.inverted(), touch.other().brush()).inverted()
}

// Selects the first and last rows and columns.
fn with_border(take mask: Mask) -> Mask {
  (width, height) = (mask.width, mask.height)
  mask.rewritten((edit pixels) => {
    for y in 0..height {
      edit row = pixels.chunk(y, width)
      if y == 0 or y == height - 1 { row.fill(selected) }
      (row[0], row[width - 1]) = (selected, selected)
    }
  })
}
