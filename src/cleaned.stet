// What dropping and filling return, in terms of spreading. Nothing here is built. proved.stet shows
// what that does to each piece and hole.

import ./cleaning { Touch }
import ./joining { Region }
import ./mask { Mask, with_pixels }
import ./operation { Outside }
import ./shape { Point }
import ./spreading { spread_by }
import ./stamping { is_same_size, level, rows_fill, stamped }

pub spec fn without_specks(mask: Mask, brush: [Point], touch: Touch, outside: Outside) -> Mask {
  spread_by(stamped(:open, mask, brush, outside), mask, neighbors(touch))
}

pub spec fn without_holes(mask: Mask, touch: Touch) -> Mask {
  filled_except(mask, blank_like(mask), touch)
}

pub spec fn without_small_holes(
  mask: Mask,
  brush: [Point],
  touch: Touch,
  outside: Outside,
) -> Mask {
  filled_except(mask, inverse_of(stamped(:close, mask, brush, outside)), touch)
}

// What's unselected stays so where it can be reached from the border, or from `spared`.
pub spec fn filled_except(mask: Mask, spared: Mask, touch: Touch) -> Mask {
  require is_same_size(spared, mask)

  inverse_of(spread_by(bordered(spared), inverse_of(mask), gap_neighbors(touch)))
}

// Where the selected pixels that touch one are, along with that one itself.
pub spec fn neighbors(touch: Touch) -> [Point] {
  if touch is :sides { by_sides() } else { by_sides() + by_corners() }
}

// The same for unselected pixels.
pub spec fn gap_neighbors(touch: Touch) -> [Point] {
  if touch is :sides { by_sides() + by_corners() } else { by_sides() }
}

spec fn by_sides() -> [Point] {
  [point(0, 0), point(-1, 0), point(1, 0), point(0, -1), point(0, 1)]
}

spec fn by_corners() -> [Point] { [point(-1, -1), point(1, -1), point(-1, 1), point(1, 1)] }

spec fn point(x: Int, y: Int) -> Point {
  require -1 <= x <= 1, -1 <= y <= 1

  Point { x, y }
}

pub spec fn is_on_border(mask: Mask, x: Int, y: Int) -> Bool {
  x == 0 or y == 0 or x == mask.width - 1 or y == mask.height - 1
}

pub spec fn bordered(mask: Mask) -> Mask {
  opaque

  claim is_same_size(result, mask)
  claim every y in 0..mask.height {
    every x in 0..mask.width {
      level(result, x, y) == if is_on_border(mask, x, y) { 255 } else { level(mask, x, y) }
    }
  }

  proof rows_fill(mask.width, mask.height)

  with_pixels(mask, range_list(0, mask.pixels.size).map(at => {
    if is_on_border(mask, at % mask.width, at / mask.width) { 255 } else { mask.pixels[at] }
  }))
}

pub spec fn inverse_of(mask: Mask) -> Mask {
  opaque

  claim is_same_size(result, mask)
  claim every at in 0..mask.pixels.size { result.pixels[at] == 255 - mask.pixels[at] }
  claim every y in 0..mask.height {
    every x in 0..mask.width { level(result, x, y) == 255 - level(mask, x, y) }
  }

  proof rows_fill(mask.width, mask.height)

  with_pixels(mask, mask.pixels.map(pixel => 255 - pixel))
}

pub spec fn blank_like(mask: Mask) -> Mask { with_pixels(mask, repeated_byte(0, mask.pixels.size)) }

// The selected pixels at a level, and how they touch.
pub spec fn pieces_at(mask: Mask, threshold: Int, touch: Touch) -> Region {
  Region { mask, threshold, steps: neighbors(touch) }
}

// The other pixels, which are below that level, and how they touch.
pub spec fn gaps_at(mask: Mask, threshold: Int, touch: Touch) -> Region {
  Region { mask: inverse_of(mask), threshold: 256 - threshold, steps: gap_neighbors(touch) }
}

// The hard mask of the pixels that are at or above a level.
pub spec fn cut_at(mask: Mask, threshold: Int) -> Mask {
  opaque

  claim is_cut(result, mask, threshold)

  proof rows_fill(mask.width, mask.height)

  with_pixels(mask, mask.pixels.map(pixel => if pixel >= threshold { 255 } else { 0 }))
}

pub spec fn is_cut(hard: Mask, mask: Mask, threshold: Int) -> Bool {
  is_same_size(hard, mask) and every y in 0..mask.height {
    every x in 0..mask.width {
      level(hard, x, y) == if level(mask, x, y) >= threshold { 255 } else { 0 }
    }
  }
}
