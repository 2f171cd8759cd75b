// What growing and shrinking mean: stamping the whole brush at every pixel. Nothing here is built.
// The fast code is held to it, and proved.stet proves its laws.

import ./mask { Mask, with_pixels }
import ./operation { Operation, Outside }
import ./shape { Point }

pub spec fn is_inside(mask: Mask, x: Int, y: Int) -> Bool {
  0 <= x < mask.width and 0 <= y < mask.height
}

// This only has a meaning inside the mask.
pub spec fn level(mask: Mask, x: Int, y: Int) -> Int {
  at = y * mask.width + x
  if 0 <= at < mask.pixels.size { Int(mask.pixels[at]) } else { 0 }
}

// The level at any place on an endless blank canvas that the mask lies on.
pub spec fn canvas_level(mask: Mask, x: Int, y: Int) -> Int {
  if is_inside(mask, x, y) { level(mask, x, y) } else { 0 }
}

pub spec fn is_same_size(a: Mask, b: Mask) -> Bool { a.width == b.width and a.height == b.height }

// No pixel is more selected in `part` than in `whole`.
pub spec fn is_within(part: Mask, whole: Mask) -> Bool {
  is_same_size(part, whole) and every y in 0..part.height {
    every x in 0..part.width { level(part, x, y) <= level(whole, x, y) }
  }
}

// Each pixel of `mask` stamps its level under the brush. Each pixel of `grown` has the highest
// level that was stamped on it, or 0 if none was.
pub spec fn is_grown(grown: Mask, mask: Mask, brush: [Point]) -> Bool {
  is_same_size(grown, mask) and every y in 0..mask.height {
    every x in 0..mask.width { level(grown, x, y) == highest_stamp(mask, brush, x, y) }
  }
}

// With the brush placed on a pixel, that pixel of `shrunk` has the lowest level under the brush, or
// 255 if there's none.
pub spec fn is_shrunk(shrunk: Mask, mask: Mask, brush: [Point], outside: Outside) -> Bool {
  is_same_size(shrunk, mask) and every y in 0..mask.height {
    every x in 0..mask.width {
      level(shrunk, x, y) == shrunk_level(mask, brush, x, y, outside)
    }
  }
}

pub spec fn shrunk_level(mask: Mask, brush: [Point], x: Int, y: Int, outside: Outside) -> Int {
  if meets_outside(mask, brush, x, y, outside) { 0 } else { lowest_under(mask, brush, x, y) }
}

// With its origin at (x, y), the brush has a point on an outside that counts as unselected.
pub spec fn meets_outside(mask: Mask, brush: [Point], x: Int, y: Int, outside: Outside) -> Bool {
  outside is :unselected and any point in brush { not is_inside(mask, x + point.x, y + point.y) }
}

pub spec fn highest_stamp(mask: Mask, brush: [Point], x: Int, y: Int) -> Int {
  claim 0 <= result <= 255

  point = brush.last() else return 0
  rest = highest_stamp(mask, brush[..brush.size - 1], x, y)
  if not is_inside(mask, x - point.x, y - point.y) { return rest }
  max(rest, level(mask, x - point.x, y - point.y))
}

// This leaves out the points that are over the border.
pub spec fn lowest_under(mask: Mask, brush: [Point], x: Int, y: Int) -> Int {
  claim 0 <= result <= 255

  point = brush.last() else return 255
  rest = lowest_under(mask, brush[..brush.size - 1], x, y)
  if not is_inside(mask, x + point.x, y + point.y) { return rest }
  min(rest, level(mask, x + point.x, y + point.y))
}

// What each operation returns.
pub spec fn stamped(operation: Operation, mask: Mask, brush: [Point], outside: Outside) -> Mask {
  match operation {
    :grow => grown_by(mask, brush)
    :shrink => shrunk_by(mask, brush, outside)
    :open => opened_by(mask, brush, outside)
    :close => closed_by(mask, brush, outside)
    :inner_outline => difference(mask, shrunk_by(mask, brush, outside))
    :outer_outline => difference(grown_by(mask, brush), mask)
    :outline => difference(grown_by(mask, brush), shrunk_by(mask, brush, outside))
  }
}

// An unselected outside is an endless blank canvas, so nothing is cut off between the two halves.
pub spec fn opened_by(mask: Mask, brush: [Point], outside: Outside) -> Mask {
  if outside is :unselected { return opened_on_canvas(mask, brush) }
  grown_by(shrunk_by(mask, brush, :ignored), brush)
}

pub spec fn closed_by(mask: Mask, brush: [Point], outside: Outside) -> Mask {
  if outside is :ignored { return shrunk_by(grown_by(mask, brush), brush, :ignored) }
  if is_too_large(mask, brush) { mask } else { closed_on_canvas(mask, brush) }
}

// The mask, enlarged by the brush's width and height, passes both 100 million pixels and four times
// its own area.
pub spec fn is_too_large(mask: Mask, brush: [Point]) -> Bool {
  (width, height) = (span_of(brush.map(point => point.x)), span_of(brush.map(point => point.y)))
  enlarged = (mask.width + width) * (mask.height + height)
  enlarged > 100_000_000 and enlarged > 4 * mask.width * mask.height
}

pub spec fn span_of(places: [Int]) -> Int {
  if places.min() is some(first) and places.max() is some(last) { last - first + 1 } else { 0 }
}

// `shrunk_level` and `highest_stamp` give the canvas's levels at any place, on the mask or off it.
// These do the second half from there, with the points in `rest`.
pub spec fn opened_level(mask: Mask, brush: [Point], rest: [Point], x: Int, y: Int) -> Int {
  claim 0 <= result <= 255
  claim every point in rest {
    shrunk_level(mask, brush, x - point.x, y - point.y, :unselected) <= result
  }

  claim result == 0 or any point in rest {
    shrunk_level(mask, brush, x - point.x, y - point.y, :unselected) == result
  }

  point = rest.last() else return 0
  shrunk = shrunk_level(mask, brush, x - point.x, y - point.y, :unselected)
  max(opened_level(mask, brush, rest[..rest.size - 1], x, y), shrunk)
}

pub spec fn closed_level(mask: Mask, brush: [Point], rest: [Point], x: Int, y: Int) -> Int {
  claim 0 <= result <= 255
  claim every point in rest {
    highest_stamp(mask, brush, x + point.x, y + point.y) >= result
  }

  claim result == 255 or any point in rest {
    highest_stamp(mask, brush, x + point.x, y + point.y) == result
  }

  point = rest.last() else return 255
  grown = highest_stamp(mask, brush, x + point.x, y + point.y)
  min(closed_level(mask, brush, rest[..rest.size - 1], x, y), grown)
}

pub spec fn opened_on_canvas(mask: Mask, brush: [Point]) -> Mask {
  opaque

  claim is_same_size(result, mask)
  claim every y in 0..mask.height {
    every x in 0..mask.width {
      level(result, x, y) == opened_level(mask, brush, brush, x, y)
    }
  }

  proof rows_fill(mask.width, mask.height)

  with_pixels(mask, range_list(0, mask.pixels.size).map(at => {
    u8(opened_level(mask, brush, brush, at % mask.width, at / mask.width))
  }))
}

pub spec fn closed_on_canvas(mask: Mask, brush: [Point]) -> Mask {
  opaque

  claim is_same_size(result, mask)
  claim every y in 0..mask.height {
    every x in 0..mask.width {
      level(result, x, y) == closed_level(mask, brush, brush, x, y)
    }
  }

  proof rows_fill(mask.width, mask.height)

  with_pixels(mask, range_list(0, mask.pixels.size).map(at => {
    u8(closed_level(mask, brush, brush, at % mask.width, at / mask.width))
  }))
}

pub spec fn grown_by(mask: Mask, brush: [Point]) -> Mask {
  opaque

  claim is_grown(result, mask, brush)

  proof rows_fill(mask.width, mask.height)

  with_pixels(mask, range_list(0, mask.pixels.size).map(at => {
    u8(highest_stamp(mask, brush, at % mask.width, at / mask.width))
  }))
}

pub spec fn shrunk_by(mask: Mask, brush: [Point], outside: Outside) -> Mask {
  opaque

  claim is_shrunk(result, mask, brush, outside)

  proof rows_fill(mask.width, mask.height)

  with_pixels(mask, range_list(0, mask.pixels.size).map(at => {
    u8(shrunk_level(mask, brush, at % mask.width, at / mask.width, outside))
  }))
}

// Takes one mask's levels from another's, stopping at 0.
pub spec fn difference(mask: Mask, other: Mask) -> Mask {
  opaque

  require is_same_size(mask, other)
  claim is_same_size(result, mask)
  claim every y in 0..mask.height {
    every x in 0..mask.width {
      level(result, x, y) == max(level(mask, x, y) - level(other, x, y), 0)
    }
  }

  with_pixels(mask, range_list(0, mask.pixels.size)
    .map(at => { mask.pixels[at].saturating_sub(other.pixels[at]) }))
}

// Each pixel has an index of its own.
pub proof fn rows_fill(width: Int, height: Int) {
  claim every y in 0..height {
    every x in 0..width {
      at = y * width + x
      0 <= at < width * height and at % width == x and at / width == y
    }
  }
}

pub proof fn same_levels_are_equal(a: Mask, b: Mask) {
  require is_same_size(a, b)
  require every y in 0..a.height {
    every x in 0..a.width { level(a, x, y) == level(b, x, y) }
  }

  claim a == b

  prove every at in 0..a.pixels.size { a.pixels[at] == b.pixels[at] } by {
    prove level(a, at % a.width, at / a.width) == level(b, at % a.width, at / a.width)
  }
}

// The recursive definitions above, said of the brush's points in any order.
pub proof fn extremes_are_reached(mask: Mask, brush: [Point], x: Int, y: Int) {
  spec highest = highest_stamp(mask, brush, x, y)
  spec lowest = lowest_under(mask, brush, x, y)
  claim every point in brush {
    if is_inside(mask, x - point.x, y - point.y) {
      level(mask, x - point.x, y - point.y) <= highest
    }
  }

  claim highest == 0 or any point in brush {
    is_inside(mask, x - point.x, y - point.y) and level(mask, x - point.x, y - point.y) == highest
  }

  claim every point in brush {
    if is_inside(mask, x + point.x, y + point.y) { level(mask, x + point.x, y + point.y) >= lowest }
  }

  claim lowest == 255 or any point in brush {
    is_inside(mask, x + point.x, y + point.y) and level(mask, x + point.x, y + point.y) == lowest
  }

  if brush.size > 0 { extremes_are_reached(mask, brush[..brush.size - 1], x, y) }
}

// From some pixel of the mask, a point this far from the origin lands on another.
pub spec fn can_land(mask: Mask, x: Int, y: Int) -> Bool {
  -mask.width < x < mask.width and -mask.height < y < mask.height
}

pub proof fn only_points_that_land_count(mask: Mask, brush: [Point]) {
  spec near = brush.filter(point => can_land(mask, point.x, point.y))
  claim grown_by(mask, brush) == grown_by(mask, near),
    shrunk_by(mask, brush, :ignored) == shrunk_by(mask, near, :ignored)

  prove every y in 0..mask.height {
    every x in 0..mask.width {
      highest_stamp(mask, brush, x, y) == highest_stamp(mask, near, x, y)
        and lowest_under(mask, brush, x, y) == lowest_under(mask, near, x, y)
    }
  } by {
    extremes_are_reached(mask, brush, x, y)
    extremes_are_reached(mask, near, x, y)
  }
}
