// Cleans a mask without reshaping it, by spreading over whole pieces.

import ./applying
import ./brush { Brush }
import ./cleaned {
  blank_like, bordered, filled_except, gap_neighbors, inverse_of, is_on_border, neighbors,
  without_holes, without_small_holes, without_specks,
}
import ./kernel { byte_at }
import ./mask { Mask, selected, with_size_of }
import ./operation { Outside }
import ./shape { Point }
import ./spreader
import ./stamping { is_same_size, level, same_levels_are_equal }

// How selected pixels touch. Unselected ones touch in the other way, so a thin diagonal ring that
// holds together also encloses its inside.
pub type Touch = sides | sides_and_corners

fn Touch.other(self) -> Touch {
  claim neighbors(result) == gap_neighbors(self)

  match self {
    :sides => :sides_and_corners
    :sides_and_corners => :sides
  }
}

// The brush that stamps a pixel on all those that it touches.
fn Touch.brush(self) -> Brush {
  claim result.is_listed_by(neighbors(self))

  match self {
    :sides => Brush.diamond(1)
    :sides_and_corners => Brush.rectangle(3, 3)
  }
}

pub fn drop_specks(mask: Mask, brush: Brush, touch: Touch, outside: Outside) -> Mask {
  claim every points: [Point] {
    if brush.is_listed_by(points) { result == without_specks(mask, points, touch, outside) }
  }

  spreader.spread(applying.apply(:open, mask, brush, outside), mask, touch.brush())
}

pub fn fill_holes(mask: Mask, touch: Touch) -> Mask {
  claim result == without_holes(mask, touch)

  fill_except(mask, with_size_of(mask, (edit _) => {}), touch)
}

pub fn fill_small_holes(mask: Mask, brush: Brush, touch: Touch, outside: Outside) -> Mask {
  claim every points: [Point] {
    if brush.is_listed_by(points) { result == without_small_holes(mask, points, touch, outside) }
  }

  fill_except(mask, applying.apply(:close, mask, brush, outside).inverted(), touch)
}

// Fills each hole in which `spared` selects no pixel.
fn fill_except(mask: Mask, take spared: Mask, touch: Touch) -> Mask {
  proved require is_same_size(spared, mask)
  claim result == filled_except(mask, old spared, touch)

  if mask.pixels.is_empty() { return mask }
  spreader.spread(with_border(spared), mask.inverted(), touch.other().brush()).inverted()
}

// Selects the first and last rows and columns.
fn with_border(take mask: Mask) -> Mask {
  claim result == bordered(old mask)

  spec before = mask
  (width, height) = (mask.width, mask.height)
  var done = mask
  done.edit_pixels((edit pixels) => {
    for y in 0..height {
      invariant every row in 0..height {
        every x in 0..width {
          is_set = row < y and is_on_border(before, x, row)
          byte_at(pixels, row * width + x) == if is_set { 255 } else { level(before, x, row) }
        }
      }

      edit row = pixels.chunk(y, width)
      if y == 0 or y == height - 1 { row.fill(selected) }
      (row[0], row[width - 1]) = (selected, selected)
    }
  })

  proof same_levels_are_equal(done, bordered(before))
  done
}
