// The pixels along a mask's border from which a brush hangs over it. If the outside is unselected,
// shrinking gives 0 there, and everywhere else it gives what it does if the outside is ignored.

import ./kernel { byte_at }
import ./mask { Mask, with_pixels }
import ./recipe { Operation }
import ./rect { Rect }
import ./shape { Point }
import ./spot { Spot, spot }
import ./stamping { difference, grown_by, is_same_size, level, rows_fill, shrunk_by, stamped }

// What's beyond the mask's border. It's either left out of account, or at level 0.
pub type Outside = ignored | unselected

// How many columns or rows it has on each side. Opposite sides may overlap.
pub data Margin { left: Size = 0, top: Size = 0, right: Size = 0, bottom: Size = 0 }

pub const no_margin = Margin {}

// `reach` is the smallest rectangle around a brush and its origin.
pub fn Margin.of(reach: Rect, outside: Outside) -> Margin {
  if outside is :ignored { return no_margin }
  Margin { left: -reach.left, top: -reach.top, right: reach.right - 1, bottom: reach.bottom - 1 }
}

// The pixel is on a mask of this size, and isn't in its margin.
pub spec fn Margin.surrounds(self, width: Int, height: Int, p: Spot) -> Bool {
  @left <= p.x < width - @right and @top <= p.y < height - @bottom
}

pub spec fn Margin.cleared(self, mask: Mask) -> Mask {
  opaque

  claim is_same_size(result, mask)
  claim every y in 0..mask.height {
    every x in 0..mask.width {
      level(result, x, y)
        == if @surrounds(mask.width, mask.height, spot(x, y)) { level(mask, x, y) } else { 0 }
    }
  }

  proof rows_fill(mask.width, mask.height)

  with_pixels(mask, range_list(0, mask.pixels.size).map(at => {
    p = spot(at % mask.width, at / mask.width)
    if @surrounds(mask.width, mask.height, p) { mask.pixels[at] } else { 0 }
  }))
}

// What each way of applying a brush returns. Opening and the outline both shrink and grow, so they
// have to clear the margin midway. For the others, it's set right afterward.
pub spec fn Margin.applied(self, operation: Operation, mask: Mask, brush: [Point]) -> Mask {
  shrunk = @cleared(shrunk_by(mask, brush, :ignored))
  match operation {
    :open => grown_by(shrunk, brush)
    :outline => difference(grown_by(mask, brush), shrunk)
    :grow | :shrink | :close | :inner_outline | :outer_outline =>
      stamped(operation, mask, brush, :ignored)
  }
}

// Unselects the margin of `out`, which is as large as the mask.
pub fn Margin.clear(self, mask: Mask, edit out: [u8]) {
  @each_run(mask, (from, to) => out[from..to].fill(0))
}

// Gives the margin of `out` the mask's own levels.
pub fn Margin.restore(self, mask: Mask, edit out: [u8]) {
  @each_run(mask, (from, to) => out[from..to].copy_from(mask.pixels[from..to]))
}

// Visits the ranges of the mask's pixels that are in the margin. The end of one row and the start
// of the next are a single range.
inline fn Margin.each_run(self, mask: Mask, visit: fn(Int, Int)) {
  if self == no_margin { return }

  var from = 0
  if @left + @right < mask.width {
    for y in @top..mask.height - @bottom {
      visit(from, y * mask.width + @left)
      from = (y + 1) * mask.width - @right
    }
  }

  visit(from, mask.pixels.size)
}
