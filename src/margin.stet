// The pixels along a mask's border from which a brush hangs over it. If the outside is unselected,
// shrinking gives 0 there, and everywhere else it gives what it does if the outside is ignored.

part lemmas/margin

import ./kernel { byte_at }
import ./mask { Mask, with_pixels }
import ./operation { Operation }
import ./rect { Rect }
import ./shape { Point }
import ./spot { Spot, spot }
import ./stamping {
  difference, grown_by, is_same_size, level, rows_fill, same_levels_are_equal, shrunk_by,
}

// A distance inward from each side of a mask's border. A negative one goes outward.
pub data Inset { left: Int = 0, top: Int = 0, right: Int = 0, bottom: Int = 0 }

// The columns and rows between the border and an inset. Opposite sides may overlap.
pub type Margin = Inset where it.left >= 0 and it.top >= 0 and it.right >= 0 and it.bottom >= 0

pub const no_margin: Margin = Inset {}

// What a margin is overwritten with: 0, or the mask's own levels.
type Fill = blank | original

// `reach` is the smallest rectangle around a brush and its origin.
pub fn Margin.for_reach(reach: Rect) -> Margin {
  claim result.is_of(reach)

  Inset { left: -reach.left, top: -reach.top, right: reach.right - 1, bottom: reach.bottom - 1 }
}

// Unselects the margin of `out`, which is as large as the mask.
pub fn Margin.clear(self, mask: Mask, edit out: [u8]) {
  proved require out.size == mask.pixels.size
  claim with_pixels(mask, out) == @cleared(with_pixels(mask, old out))

  @overwrite(mask, :blank, edit out)
  proof same_levels_are_equal(with_pixels(mask, out), @cleared(with_pixels(mask, old out)))
}

// Gives the margin of `out` the mask's own levels.
pub fn Margin.restore(self, mask: Mask, edit out: [u8]) {
  proved require out.size == mask.pixels.size
  claim with_pixels(mask, out) == @restored(mask, with_pixels(mask, old out))

  @overwrite(mask, :original, edit out)
}

// The end of one row and the start of the next are written as one run.
fn Margin.overwrite(self, mask: Mask, fill: Fill, edit out: [u8]) {
  proved require out.size == mask.pixels.size
  claim @is_written(mask, fill, old out, out, out.size)

  if self == no_margin { return }

  var from = 0
  if @left + @right < mask.width {
    for y in @top..mask.height - @bottom {
      invariant from == if y <= @top { 0 } else { y * mask.width - @right }
      invariant @is_written(mask, fill, old out, out, from)

      fill.write(mask, from, y * mask.width + @left, edit out)
      from = (y + 1) * mask.width - @right
    }
  }

  fill.write(mask, from, out.size, edit out)
}

inline fn Fill.write(self, mask: Mask, from: Int, to: Int, edit out: [u8]) {
  claim every at in 0..out.size {
    out[at] == if from <= at < to { @level_at(mask, at) } else { (old out)[at] }
  }

  match self {
    :blank => out[from..to].fill(0)
    :original => out[from..to].copy_from(mask.pixels[from..to])
  }
}
