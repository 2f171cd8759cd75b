// What growing and shrinking mean: stamping the whole brush at every pixel. Nothing here is built.
// The fast code is tested against it, and proved.stet proves its laws.

import ./mask { Mask }
import ./shape { Point }

pub spec fn is_inside(mask: Mask, x: Int, y: Int) -> Bool {
  0 <= x < mask.width and 0 <= y < mask.height
}

// This only has a meaning inside the mask.
pub spec fn level(mask: Mask, x: Int, y: Int) -> Int {
  at = y * mask.width + x
  if 0 <= at < mask.pixels.size { Int(mask.pixels[at]) } else { 0 }
}

pub spec fn is_same_size(a: Mask, b: Mask) -> Bool { a.width == b.width and a.height == b.height }

// No pixel is more selected in `part` than in `whole`.
pub spec fn is_within(part: Mask, whole: Mask) -> Bool {
  is_same_size(part, whole) and every y in 0..part.height {
    every x in 0..part.width { level(part, x, y) <= level(whole, x, y) }
  }
}

// Each pixel of `mask` stamps its level under the brush. Each pixel of `grown` has the highest
// level that was stamped on it, or 0 if none was.
pub spec fn is_grown(grown: Mask, mask: Mask, brush: [Point]) -> Bool {
  is_same_size(grown, mask) and every y in 0..mask.height {
    every x in 0..mask.width { level(grown, x, y) == highest_stamp(mask, brush, x, y) }
  }
}

// With the brush placed on a pixel, that pixel of `shrunk` has the lowest level under the brush, or
// 255 if all of the brush is outside.
pub spec fn is_shrunk(shrunk: Mask, mask: Mask, brush: [Point]) -> Bool {
  is_same_size(shrunk, mask) and every y in 0..mask.height {
    every x in 0..mask.width { level(shrunk, x, y) == lowest_under(mask, brush, x, y) }
  }
}

pub spec fn highest_stamp(mask: Mask, brush: [Point], x: Int, y: Int) -> Int {
  point = brush.last() else return 0
  rest = highest_stamp(mask, brush[..brush.size - 1], x, y)
  if not is_inside(mask, x - point.x, y - point.y) { return rest }
  max(rest, level(mask, x - point.x, y - point.y))
}

pub spec fn lowest_under(mask: Mask, brush: [Point], x: Int, y: Int) -> Int {
  point = brush.last() else return 255
  rest = lowest_under(mask, brush[..brush.size - 1], x, y)
  if not is_inside(mask, x + point.x, y + point.y) { return rest }
  min(rest, level(mask, x + point.x, y + point.y))
}
