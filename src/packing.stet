// The two ways to keep a row of pixels while it's worked on.
//
// A *hard* row has only the levels 0 and 255, so it needs just a bit for each pixel. It's cut into
// eight parts, and each part goes in its own bit of the same bytes. Neighboring pixels are then
// still in neighboring bytes, so a tap is the same load as ever, and does eight times the work.
//
// Pixels come in and go out through an exclusive or with `flip`, so a flip of 255 inverts them.

import ./gathering { flipped }
import ./kernel { Pick, bitwise, combine_rows, each_vector, is_set, lanes, zip_rows }
import ./rect { Rect }

// With `bits(part)`, bit k of the byte at x is the pixel at `x + k * part`.
pub type Packing = bytes | bits(Size)

pub const parts = 8

// How many pixels a byte holds.
pub spec fn Packing.count(self) -> Int {
  if self is :bytes { 1 } else { parts }
}

// How far to the right of a byte its k-th pixel is.
pub spec fn Packing.offset(self, k: Int) -> Int {
  if self is :bits(part) { k * part } else { 0 }
}

// The level of a byte's k-th pixel.
pub spec fn Packing.level(self, byte: u8, k: Int) -> Int {
  if self is :bytes { byte } else if is_set(byte, k) { 255 } else { 0 }
}

pub spec fn Packing.pick(self) -> Pick {
  if self is :bytes { :highest_level } else { :highest_bits }
}

// A pixel's flipped level, or 0 if it's beyond the row's ends.
pub spec fn level_in_row(row: [u8], flip: u8, x: Int) -> Int {
  if 0 <= x < row.size { flipped(row[x], flip) } else { 0 }
}

// Returns where the bytes are that hold some pixel of `area`.
pub fn Packing.packed(self, area: Rect) -> Rect {
  :bits(part) = self else return area
  Rect { ..area, left: area.left - (parts - 1) * part }
}

// Returns which bits of each byte in `left..right` are pixels of a row of this width.
pub fn Packing.bits_inside(self, left: Int, right: Int, width: Size) -> List<u8> {
  claim result.size == right - left
  claim every x, bits in result {
    if self is :bytes {
      bits == if 0 <= left + x < width { 255 } else { 0 }
    } else {
      every k in 0..parts { is_set(bits, k) == (0 <= left + x + @offset(k) < width) }
    }
  }

  var inside = List.filled(right - left, u8(0))
  :bits(part) = self else {
    (from, to) = overlap(left, inside.size, width)
    inside[from..to].fill(255)
    return inside
  }

  for k in 0..parts {
    invariant every x, bits in inside {
      every j in 0..parts {
        is_set(bits, j) == (j < k and 0 <= left + x + @offset(j) < width)
      }
    }

    (from, to) = overlap(left + k * part, inside.size, width)
    for edit bits in inside[from..to] { bits |= u8(1) << k }
  }

  inside
}

// Packs a row's pixels from `left` on. Returns false if they needed more than a bit each.
pub inline fn Packing.pack(self, row: [u8], left: Int, flip: u8, edit out: [u8]) -> Bool {
  proved require flip is 0 | 255
  claim result or self is :bits(_)
  claim if result {
    every x, byte in out {
      every k in 0..@count() {
        @level(byte, k) == level_in_row(row, flip, left + x + @offset(k))
      }
    }
  }

  :bits(part) = self else {
    pixels = row[left..left + out.size]
    zip_rows(pixels, pixels, edit out, (level, _) => level ^ flip)
    return true
  }

  out.fill(0)
  var softness = [u8(0); lanes]
  for k in 0..parts {
    invariant if is_hard(softness) {
      every x, byte in out {
        every j in 0..parts {
          @level(byte, j) == if j < k { level_in_row(row, flip, left + x + @offset(j)) } else { 0 }
        }
      }
    }

    start = left + k * part
    (from, to) = overlap(start, out.size, row.size)
    if from < to {
      add_part(row[start + from..start + to], flip, u8(1) << k, edit out[from..to], edit softness)
    }
  }

  var softest: u8 = 0
  for k in 0..lanes {
    invariant if softest <= 1 { is_hard(softness[..k]) }

    softest |= softness[k]
  }

  softest <= 1
}

spec fn is_hard(softness: [u8]) -> Bool {
  every each in softness { each <= 1 }
}

// Adding 1 wraps the two hard levels to 0 and 1, so any other leaves a higher bit in `softness`.
inline fn add_part(pixels: [u8], flip: u8, bit: u8, edit out: [u8], edit softness: [u8; lanes]) {
  require pixels.size == out.size
  claim every x, level in pixels { out[x] == (old out)[x] | ((level ^ flip) & bit) }
  claim if is_hard(softness) {
    is_hard(old softness) and every level in pixels { level is 0 | 255 }
  }

  if out.size < lanes {
    var soft: u8 = 0
    for x, level in pixels {
      invariant if soft <= 1 {
        every i in 0..x { pixels[i] is 0 | 255 }
      }

      out[x] |= (level ^ flip) & bit
      soft |= level +% 1
    }

    for k in 0..lanes { softness[k] |= soft }
    return
  }

  each_vector(out.size, at => {
    invariant every x, level in pixels {
      out[x] == (old out)[x] | ((level ^ flip) & bit) or x >= at and out[x] == (old out)[x]
    }

    invariant if is_hard(softness) {
      is_hard(old softness) and every x in 0..at { pixels[x] is 0 | 255 }
    }

    for k in 0..lanes { softness[k] |= pixels[at + k] +% 1 }

    for k in 0..lanes { out[at + k] |= (pixels[at + k] ^ flip) & bit }
  })
}

// `row` is a whole packed row, which has a pixel for all of `out`.
pub inline fn Packing.unpack(self, row: [u8], flip: u8, edit out: [u8]) {
  require row.size == if self is :bits(part) { part } else { out.size }
  require out.size <= parts * row.size
  proved require flip is 0 | 255
  claim every x in 0..out.size { @is_unpacked(row, flip, x, out[x]) }

  :bits(part) = self else {
    zip_rows(row, row, edit out, (level, _) => level ^ flip)
    return
  }

  for k in 0..parts {
    (from, to) = (min(k * part, out.size), min((k + 1) * part, out.size))
    (bits, bit) = (row[..to - from], u8(1) << k)
    zip_rows(bits, bits, edit out[from..to], (byte, _) => if ((byte ^ flip) & bit) != 0 {
      255
    } else {
      0
    })

    prove every x in from..to { out[x] == flipped(@level(row[x - @offset(k)], k), flip) }
  }
}

// `level` is the flipped level of the packed row's pixel x.
pub spec fn Packing.is_unpacked(self, row: [u8], flip: u8, x: Int, level: Int) -> Bool {
  any k in 0..@count() {
    0 <= x - @offset(k) < row.size and level == flipped(@level(row[x - @offset(k)], k), flip)
  }
}

pub inline fn Packing.highest(self, from: [u8], starts: [Size], edit out: [u8]) {
  claim every x in 0..out.size { out[x] == @pick().over(from, starts, x) }

  match self {
    :bytes => combine_rows(from, starts, edit out, :highest_level)
    :bits(_) => combine_rows(from, starts, edit out, :highest_bits)
  }
}

// Takes the flipped levels of `other` away from `kept`. A pixel can't be less than unselected, so
// levels stop at 0.
pub inline fn Packing.subtract(self, kept: [u8], other: [u8], flip: u8, edit out: [u8]) {
  proved require flip is 0 | 255
  claim kept.size == out.size, other.size == out.size
  claim every x, byte in out {
    every k in 0..@count() {
      @level(byte, k) == max(@level(kept[x], k) - flipped(@level(other[x], k), flip), 0)
    }
  }

  match self {
    :bytes => zip_rows(kept, other, edit out, (a, b) => a.saturating_sub(b ^ flip))
    :bits(_) => zip_rows(kept, other, edit out, (a, b) => a & ~(b ^ flip))
  }
}

// Of `size` columns from `start` on, returns the range of those that are in a row of this width.
fn overlap(start: Int, size: Size, width: Size) -> (Size, Size) {
  (Size((-start).clamp(0, size)), Size((width - start).clamp(0, size)))
}
