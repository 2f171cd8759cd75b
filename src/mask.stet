// A grid that marks the selected pixels.

import ./kernel { byte_at }
import ./rect { Rect }
import ./stamping { canvas_level }

// The levels between these two are partly selected, as at the edge of a soft selection.
pub const unselected: u8 = 0
pub const selected: u8 = 255

// The pixels are in rows from the top, and each row is from left to right.
pub type Mask { pub readonly width: Size, pub readonly height: Size, pub readonly pixels: List<u8> }
  claim @pixels.size == @width * @height

pub Mask is Equal

pub type MaskError = wrong_pixel_count | ragged_row(Size) | unknown_symbol(Char)

pub MaskError is Shown {
  fn text(self) -> Text {
    match self {
      :wrong_pixel_count => "the number of pixels isn't the width times the height"
      :ragged_row(y) => "row {y} of the drawing isn't as long as row 0"
      :unknown_symbol(symbol) => "the drawing has '{symbol}', which is neither '#' nor '.'"
    }
  }
}

pub fn Mask.new(width: Size, height: Size, take pixels: List<u8>) -> Mask fails MaskError {
  claim fails == (pixels.size != width * height)
  claim if succeeds {
    result.width == width and result.height == height and result.pixels == old pixels
  }

  if width.checked_mul(height) != pixels.size { fail :wrong_pixel_count }
  Mask { width, height, pixels }
}

// Makes a mask by asking for the level at each x and y.
pub fn Mask.filled_by(width: Size, height: Size, level_at: fn(Int, Int) -> u8) -> Mask {
  pixels = List.filled_by(width * height, i => level_at(i % width, i / width))
  Mask { width, height, pixels }
}

// Reads a drawing with a line for each row, in which '#' is selected and '.' isn't.
pub fn Mask.parse(drawing: Str) -> Mask fails MaskError {
  rows = drawing.lines()
  width = rows.first()?.size else 0
  var pixels = List<u8>()
  for y, row in rows {
    for symbol in row.chars {
      match symbol {
        '#' => pixels.push(selected)
        '.' => pixels.push(unselected)
        else => fail :unknown_symbol(symbol)
      }
    }

    if row.size != width { fail :ragged_row(y) }
  }

  Mask.new(width, rows.size, pixels)
}

// Returns a pixel's level, or none if it's outside the mask.
pub fn Mask.get(self, x: Int, y: Int) -> u8? {
  if 0 <= x < @width and 0 <= y < @height { @pixels[y * @width + x] } else { none }
}

// The mask of the same size that has these pixels.
pub spec fn with_pixels(mask: Mask, pixels: [u8]) -> Mask {
  require pixels.size == mask.pixels.size

  Mask { width: mask.width, height: mask.height, pixels }
}

// Borrowed pixels, in rows like a mask's.
pub data Grid { width: Size, height: Size, pixels: [u8] }

pub fn grid_of(mask: Mask) -> Grid {
  Grid { width: mask.width, height: mask.height, pixels: mask.pixels }
}

pub fn Grid.bounds(self) -> Rect { Rect { left: 0, top: 0, right: @width, bottom: @height } }

// The runtime clears a list this large on all the cores. One that's a little smaller is cleared by
// one core, which takes as long as most operations do.
const shared_clearing = 1 << 21

// Returns a mask of the same size, whose pixels are set by `write`.
pub fn with_size_of(mask: Mask, write: fn(edit [u8])) -> Mask {
  size = mask.pixels.size
  is_nearly_shared = shared_clearing * 7 / 8 <= size < shared_clearing
  var pixels = List.filled(if is_nearly_shared { shared_clearing } else { size }, unselected)
  pixels.truncate(size)
  write(edit pixels)
  Mask { width: mask.width, height: mask.height, pixels }
}

// Lets `write` change the pixels in place.
internal inline fn Mask.edit_pixels(edit self, write: fn(edit [u8])) { write(edit @pixels[..]) }

// Returns a part of the endless blank canvas that the mask lies on.
internal fn Mask.window(self, area: Rect) -> Mask {
  proved require area.has_area()
  claim is_window(result, self, area)

  (width, height) = (area.width(), area.height())
  var pixels = List.filled(width * height, unselected)
  common = area.intersection(grid_of(self).bounds())
  for y in common.top..common.bottom {
    // The rows above this one are done, and the others are still blank.
    invariant every row in 0..height {
      every x in 0..width {
        byte_at(pixels, row * width + x)
          == if area.top + row < y { canvas_level(self, area.left + x, area.top + row) } else { 0 }
      }
    }

    edit to = pixels.chunk(y - area.top, width)[common.left - area.left..common.right - area.left]
    to.copy_from(@pixels.chunk(y, @width)[common.left..common.right])
  }

  Mask { width, height, pixels }
}

pub spec fn is_window(window: Mask, mask: Mask, area: Rect) -> Bool {
  window.width == area.right - area.left
    and window.height == area.bottom - area.top
    and every y in 0..window.height {
      every x in 0..window.width {
        stamping.level(window, x, y) == canvas_level(mask, area.left + x, area.top + y)
      }
    }
}

// Keeps just a part of the mask, in the same memory.
internal fn Mask.cropped(take self, area: Rect) -> Mask {
  proved require 0 <= area.left < area.right <= @width, 0 <= area.top < area.bottom <= @height
  claim is_window(result, old self, area)

  spec before = self
  (stride, width, height) = (@width, area.width(), area.height())
  var pixels = take @pixels
  for y in 0..height {
    // No row is written over before it has been moved.
    invariant every at in y * width..pixels.size { pixels[at] == before.pixels[at] }
    invariant every row in 0..y {
      every x in 0..width {
        byte_at(pixels, row * width + x) == stamping.level(before, area.left + x, area.top + row)
      }
    }

    from = (area.top + y) * stride + area.left
    prove from >= y * width
    pixels.copy_items(from, y * width, width)
  }

  pixels.truncate(width * height)
  Mask { width, height, pixels }
}

// Takes the lower of the two levels at each pixel.
internal simd fn Mask.intersection(take self, other: Mask) -> Mask {
  require @pixels.size == other.pixels.size
  claim result.width == old @width, result.height == old @height
  claim every at in 0..other.pixels.size {
    result.pixels[at] == min((old @pixels)[at], other.pixels[at])
  }

  for at, edit level in @pixels { level = min(level, other.pixels[at]) }

  self
}

internal simd fn Mask.inverted(take self) -> Mask {
  claim result.width == old @width, result.height == old @height
  claim every at in 0..result.pixels.size { result.pixels[at] == 255 - (old @pixels)[at] }

  for edit level in @pixels { level = selected - level }

  self
}

// Gives the pixels back without copying them.
pub fn Mask.into_pixels(take self) -> List<u8> { take @pixels }

// Draws the mask as `parse` reads it, but with '+' for a partly selected pixel.
pub Mask is Shown {
  fn text(self) -> Text {
    var drawing = ""
    for i, level in @pixels {
      if i > 0 and i % @width == 0 { drawing.push('\n') }
      drawing.add(if level == selected { "#" } else if level == unselected { "." } else { "+" })
    }

    drawing
  }
}
