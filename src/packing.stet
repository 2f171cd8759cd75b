// The two ways to keep a row of pixels while it's worked on.
//
// A *hard* row has only the levels 0 and 255, so it needs just a bit for each pixel. It's cut into
// eight parts, and each part goes in its own bit of the same bytes. Neighboring pixels are then
// still in neighboring bytes, so a tap is the same load as ever, and does eight times the work.
//
// Pixels come in and go out through an exclusive or with `flip`, so a flip of 255 inverts them.

import ./kernel { combine_rows, each_vector, lanes, zip_rows }
import ./rect { Rect }

// With `bits(part)`, bit k of the byte at x is the pixel at `x + k * part`.
pub type Packing = bytes | bits(Size)

pub const parts = 8

// Returns where the bytes are that hold some pixel of `area`.
pub fn Packing.packed(self, area: Rect) -> Rect {
  :bits(part) = self else return area
  Rect { ..area, left: area.left - (parts - 1) * part }
}

// Returns which bits of each byte in `left..right` are pixels of a row of this width.
pub fn Packing.bits_inside(self, left: Int, right: Int, width: Size) -> List<u8> {
  :bits(part) = self else return List.filled(right - left, u8(255))
  var inside = List.filled(right - left, u8(0))
  for k in 0..parts {
    (from, to) = overlap(left + k * part, inside.size, width)
    for edit bits in inside[from..to] { bits |= u8(1) << k }
  }

  inside
}

// Packs a row's pixels from `left` on. Returns false if they needed more than a bit each.
pub inline fn Packing.pack(self, row: [u8], left: Int, flip: u8, edit out: [u8]) -> Bool {
  :bits(part) = self else {
    pixels = row[left..left + out.size]
    zip_rows(pixels, pixels, edit out, (level, _) => level ^ flip)
    return true
  }

  out.fill(0)
  var softness = [u8(0); lanes]
  for k in 0..parts {
    start = left + k * part
    (from, to) = overlap(start, out.size, row.size)
    if from < to {
      add_part(row[start + from..start + to], flip, u8(1) << k, edit out[from..to], edit softness)
    }
  }

  var softest: u8 = 0
  for k in 0..lanes { softest |= softness[k] }
  softest <= 1
}

// Adding 1 wraps the two hard levels to 0 and 1, so any other leaves a higher bit in `softness`.
inline fn add_part(pixels: [u8], flip: u8, bit: u8, edit out: [u8], edit softness: [u8; lanes]) {
  require pixels.size == out.size

  if out.size < lanes {
    var soft: u8 = 0
    for x, level in pixels {
      out[x] |= (level ^ flip) & bit
      soft |= level +% 1
    }

    for k in 0..lanes { softness[k] |= soft }
    return
  }

  each_vector(out.size, at => {
    for k in 0..lanes { softness[k] |= pixels[at + k] +% 1 }
    for k in 0..lanes { out[at + k] |= (pixels[at + k] ^ flip) & bit }
  })
}

// `row` is a whole packed row, which has a pixel for all of `out`.
pub inline fn Packing.unpack(self, row: [u8], flip: u8, edit out: [u8]) {
  require row.size == if self is :bits(part) { part } else { out.size }
  require out.size <= parts * row.size

  :bits(part) = self else {
    zip_rows(row, row, edit out, (level, _) => level ^ flip)
    return
  }

  for k in 0..parts {
    (from, to) = (min(k * part, out.size), min((k + 1) * part, out.size))
    (bits, bit) = (row[..to - from], u8(1) << k)
    zip_rows(bits, bits, edit out[from..to], (byte, _) => if ((byte ^ flip) & bit) != 0 {
      255
    } else {
      0
    })
  }
}

pub inline fn Packing.highest(self, from: [u8], starts: [Size], edit out: [u8]) {
  match self {
    :bytes => combine_rows(from, starts, edit out, :highest_level)
    :bits(_) => combine_rows(from, starts, edit out, :highest_bits)
  }
}

// Takes the inverse of `other` away from `kept`. A pixel can't be less than unselected, so levels
// stop at 0.
pub inline fn Packing.subtract(self, kept: [u8], other: [u8], edit out: [u8]) {
  match self {
    :bytes => zip_rows(kept, other, edit out, (a, b) => a.saturating_sub(~b))
    :bits(_) => zip_rows(kept, other, edit out, (a, b) => a & b)
  }
}

// Of `size` columns from `start` on, returns the range of those that are in a row of this width.
fn overlap(start: Int, size: Size, width: Size) -> (Size, Size) {
  (Size((-start).clamp(0, size)), Size((width - start).clamp(0, size)))
}
