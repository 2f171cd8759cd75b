// Checks an optimized build against a plain version, on lifelike selections, and on generated masks
// and brushes that are large enough for each of the package's ways of working. The argument is how
// many of those to try.

import morph { Mask, Outside, Point }
import ./cases { Case }

data Stamped { grown: Mask, shrunk: Mask, opened: Mask, closed: Mask }

fn main() {
  for case in cases.lifelike() { check_operations(case) }
  Console.print("selections: ok")

  count = Env.args().first()?.to_int() else cases.default_count
  for seed in 0..count { check_operations(cases.generated(seed)) }
  Console.print("{count} generated cases: ok")
}

fn check_operations(case: Case) {
  points = case.brush.points()
  (grown, shrunk) = (grow(case.mask, points), shrink(case.mask, points))
  check_with(case, :ignored, Stamped {
    grown,
    shrunk,
    opened: grow(shrunk, points),
    closed: shrink(grown, points),
  })

  check_with(case, :unselected, Stamped {
    grown,
    shrunk: where_it_fits(shrunk, points),
    opened: open_on_canvas(case.mask, points),
    closed: close_on_canvas(case.mask, points),
  })
}

fn check_with(case: Case, outside: Outside, stamped: Stamped) {
  Stamped { grown, shrunk, .. } = stamped
  Case { mask, brush, .. } = case
  label = "{case.label} and the outside {outside.name}"
  (opened, closed) = (morph.open(mask, brush, outside), morph.close(mask, brush, outside))
  for (name, found, expected) in [
    ("grow", morph.grow(mask, brush, outside), grown),
    ("shrink", morph.shrink(mask, brush, outside), shrunk),
    ("open", opened, stamped.opened),
    ("close", closed, stamped.closed),
    ("inner_outline", morph.inner_outline(mask, brush, outside), subtract(mask, shrunk)),
    ("outer_outline", morph.outer_outline(mask, brush, outside), subtract(grown, mask)),
    ("outline", morph.outline(mask, brush, outside), subtract(grown, shrunk)),
  ] {
    if found != expected { panic("{name} differs from stamping, with {label}") }
  }

  if not (is_within(opened, mask) and is_within(mask, closed)) {
    panic("opening added a pixel or closing removed one, with {label}")
  }

  if morph.open(opened, brush, outside) != opened or morph.close(closed, brush, outside) != closed {
    panic("opening or closing did more the second time, with {label}")
  }
}

fn is_within(part: Mask, whole: Mask) -> Bool {
  every i in 0..part.pixels.size { part.pixels[i] <= whole.pixels[i] }
}

// Stamps the whole mask at each of the brush's points.
simd fn grow(mask: Mask, brush: [Point]) -> Mask {
  (width, height) = (mask.width, mask.height)
  var pixels = List.filled(width * height, u8(0))
  for point in brush {
    (left, right) = (max(0, point.x), min(width, width + point.x))
    if left >= right { continue }

    for y in max(0, point.y)..min(height, height + point.y) {
      from = mask.pixels.chunk(y - point.y, width)[left - point.x..right - point.x]
      for x, edit level in pixels.chunk(y, width)[left..right] { level = max(level, from[x]) }
    }
  }

  Mask.new(width, height, pixels)
}

// Lowers each pixel to what's under each of the brush's points.
simd fn shrink(mask: Mask, brush: [Point]) -> Mask {
  (width, height) = (mask.width, mask.height)
  var pixels = List.filled(width * height, u8(255))
  for point in brush {
    (left, right) = (max(0, -point.x), min(width, width - point.x))
    if left >= right { continue }

    for y in max(0, -point.y)..min(height, height - point.y) {
      under = mask.pixels.chunk(y + point.y, width)[left + point.x..right + point.x]
      for x, edit level in pixels.chunk(y, width)[left..right] { level = min(level, under[x]) }
    }
  }

  Mask.new(width, height, pixels)
}

fn subtract(mask: Mask, other: Mask) -> Mask {
  pixels = List.filled_by(mask.pixels.size, i => mask.pixels[i].saturating_sub(other.pixels[i]))
  Mask.new(mask.width, mask.height, pixels)
}

// A copy of the brush that's in the selection has its first point on the mask, wherever its origin
// is.
fn open_on_canvas(mask: Mask, brush: [Point]) -> Mask {
  points = brush.map(point => Point { x: point.x - brush[0].x, y: point.y - brush[0].y })
  grow(where_it_fits(shrink(mask, points), points), points)
}

// Grows onto a canvas that has room for every stamp, and shrinks from there back onto the mask.
simd fn close_on_canvas(mask: Mask, brush: [Point]) -> Mask {
  (width, height) = (mask.width, mask.height)
  pad = brush.map(point => max(point.x.abs(), point.y.abs())).max() else 0
  stride = width + 2 * pad
  var canvas = List.filled(stride * (height + 2 * pad), u8(0))
  for point in brush {
    for y in 0..height {
      from = mask.pixels.chunk(y, width)
      for x, edit level in canvas.chunk(pad + y + point.y, stride)[pad + point.x..][..width] {
        level = max(level, from[x])
      }
    }
  }

  var pixels = List.filled(width * height, u8(255))
  for point in brush {
    for y in 0..height {
      under = canvas.chunk(pad + y + point.y, stride)[pad + point.x..][..width]
      for x, edit level in pixels.chunk(y, width) { level = min(level, under[x]) }
    }
  }

  Mask.new(width, height, pixels)
}

// Unselects each column and each row from which a point of the brush is outside the mask.
fn where_it_fits(mask: Mask, brush: [Point]) -> Mask {
  (width, height) = (mask.width, mask.height)
  (xs, ys) = (Set.of(brush.map(point => point.x)), Set.of(brush.map(point => point.y)))
  columns = List.filled_by(width, x => xs.all(across => 0 <= x + across < width))
  rows = List.filled_by(height, y => ys.all(down => 0 <= y + down < height))
  Mask.filled_by(width, height, (x, y) => if columns[x] and rows[y] {
    mask.pixels[y * width + x]
  } else {
    0
  })
}
