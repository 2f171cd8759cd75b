// Why clearing the margin of what's shrunk gives what stamping does with the outside unselected.

part of margin

import ../shape { Shape, in_points }
import ../stamping { can_land, meets_outside, only_points_that_land_count }

// On a mask of this size, the place is inside all four sides.
pub spec fn Inset.surrounds(self, width: Int, height: Int, p: Spot) -> Bool {
  @left <= p.x < width - @right and @top <= p.y < height - @bottom
}

pub spec fn Margin.cleared(self, mask: Mask) -> Mask {
  opaque

  claim is_same_size(result, mask)
  claim if self == no_margin { result == mask }
  claim every y in 0..mask.height {
    every x in 0..mask.width {
      level(result, x, y)
        == if @surrounds(mask.width, mask.height, spot(x, y)) { level(mask, x, y) } else { 0 }
    }
  }

  proof rows_fill(mask.width, mask.height)

  with_pixels(mask, range_list(0, mask.pixels.size).map(at => {
    p = spot(at % mask.width, at / mask.width)
    if @surrounds(mask.width, mask.height, p) { mask.pixels[at] } else { 0 }
  }))
}

// What each way of working returns. It ignores the outside, but whatever it shrinks is 0 in the
// margin.
pub spec fn Margin.applied(self, operation: Operation, mask: Mask, brush: [Point]) -> Mask {
  (grown, shrunk) = (grown_by(mask, brush), @cleared(shrunk_by(mask, brush, :ignored)))
  match operation {
    :grow => grown
    :shrink => shrunk
    :open => grown_by(shrunk, brush)
    :close => @cleared(shrunk_by(grown, brush, :ignored))
    :inner_outline => difference(mask, shrunk)
    :outer_outline => difference(grown, mask)
    :outline => difference(grown, shrunk)
  }
}

// This is `done`, but with the mask's own levels in the margin.
pub spec fn Margin.restored(self, mask: Mask, done: Mask) -> Mask {
  opaque

  require is_same_size(done, mask)
  claim is_same_size(result, mask)
  claim every y in 0..mask.height {
    every x in 0..mask.width {
      level(result, x, y)
        == level(if @surrounds(mask.width, mask.height, spot(x, y)) { done } else { mask }, x, y)
    }
  }

  proof rows_fill(mask.width, mask.height)

  with_pixels(mask, range_list(0, mask.pixels.size).map(at => {
    p = spot(at % mask.width, at / mask.width)
    if @surrounds(mask.width, mask.height, p) { done.pixels[at] } else { mask.pixels[at] }
  }))
}

pub spec fn Margin.is_of(self, reach: Rect) -> Bool {
  @left == -reach.left
    and @top == -reach.top
    and @right == reach.right - 1
    and @bottom == reach.bottom - 1
}

// The margin has just the pixels from which the brush meets an unselected outside.
pub spec fn Margin.is_for(self, mask: Mask, brush: [Point]) -> Bool {
  every y in 0..mask.height {
    every x in 0..mask.width {
      @surrounds(mask.width, mask.height, spot(x, y))
        != meets_outside(mask, brush, x, y, :unselected)
    }
  }
}

spec fn Fill.level_at(self, mask: Mask, at: Int) -> Int {
  if self is :blank { 0 } else { byte_at(mask.pixels, at) }
}

// The margin's pixels before `end` are filled, and all others are as they were.
spec fn Margin.is_written(
  self,
  mask: Mask,
  fill: Fill,
  before: [u8],
  after: [u8],
  end: Int,
) -> Bool {
  every y in 0..mask.height {
    every x in 0..mask.width {
      at = y * mask.width + x
      is_kept = at >= end or @surrounds(mask.width, mask.height, spot(x, y))
      byte_at(after, at) == if is_kept { Int(byte_at(before, at)) } else { fill.level_at(mask, at) }
    }
  }
}

pub proof fn margin_is_where_it_hangs_over(
  margin: Margin,
  shape: Shape,
  reach: Rect,
  mask: Mask,
  brush: [Point],
) {
  require margin.is_of(reach), shape.touches_sides_past_origin(reach)
  require every p: Spot { in_points(brush, p) == shape.has(p) }
  require every p: Spot {
    if shape.has(p) { reach.has(p) }
  }

  claim margin.is_for(mask, brush)

  prove every point in brush {
    in_points(brush, spot(point.x, point.y)) and reach.has(spot(point.x, point.y))
  }
}

pub proof fn clearing_is_shrinking(margin: Margin, mask: Mask, brush: [Point]) {
  require margin.is_for(mask, brush)

  spec cleared = margin.cleared(shrunk_by(mask, brush, :ignored))
  claim cleared == shrunk_by(mask, brush, :unselected)
}

pub proof fn restoring_is_clearing(margin: Margin, mask: Mask, shrunk: Mask) {
  require is_same_size(shrunk, mask)

  spec restored = margin.restored(mask, difference(mask, shrunk))
  claim restored == difference(mask, margin.cleared(shrunk))
}

pub proof fn trimming_keeps_the_result(
  margin: Margin,
  operation: Operation,
  mask: Mask,
  brush: [Point],
) {
  spec near = brush.filter(point => can_land(mask, point.x, point.y))
  claim margin.applied(operation, mask, brush) == margin.applied(operation, mask, near)

  only_points_that_land_count(mask, brush)
  only_points_that_land_count(grown_by(mask, brush), brush)
  only_points_that_land_count(margin.cleared(shrunk_by(mask, brush, :ignored)), brush)
}
