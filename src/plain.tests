// Slow, obvious versions for the tests to compare with, and masks, brushes and plans to try them
// on.

import random
import ./brush { Brush, Offset }
import ./cleaning { Touch }
import ./margin { Inset, Margin, no_margin }
import ./mask { Mask }
import ./operation { Operation, Outside }
import ./plan { Pass, Plan, Tap }
import ./shape { Point, Run }

pub fn grow(mask: Mask, brush: [Point]) -> Mask {
  var pixels = List.filled(mask.pixels.size, u8(0))
  for i, level in mask.pixels {
    for point in brush {
      (x, y) = (i % mask.width + point.x, i / mask.width + point.y)
      if mask.get(x, y) is none { continue }
      edit stamped = pixels[y * mask.width + x]
      stamped = max(stamped, level)
    }
  }

  Mask.new(mask.width, mask.height, pixels)
}

pub fn shrink(mask: Mask, brush: [Point], outside: Outside = :ignored) -> Mask {
  Mask.filled_by(mask.width, mask.height, (x, y) => {
    var lowest: u8 = 255
    for point in brush {
      if mask.get(x + point.x, y + point.y) is some(level) {
        lowest = min(lowest, level)
      } else if outside is :unselected {
        lowest = 0
      }
    }

    lowest
  })
}

pub fn apply(
  operation: Operation,
  mask: Mask,
  brush: [Point],
  outside: Outside = :ignored,
) -> Mask {
  match operation {
    :grow => grow(mask, brush)
    :shrink => shrink(mask, brush, outside)
    :open | :close if outside is :unselected => on_canvas(operation, mask, brush)
    :open => grow(shrink(mask, brush), brush)
    :close => shrink(grow(mask, brush), brush)
    :inner_outline => subtract(mask, shrink(mask, brush, outside))
    :outer_outline => subtract(grow(mask, brush), mask)
    :outline => subtract(grow(mask, brush), shrink(mask, brush, outside))
  }
}

// Lays the mask on a blank canvas that's too large for its edge to matter, and crops back.
fn on_canvas(operation: Operation, mask: Mask, brush: [Point]) -> Mask {
  pad = 2 * (brush.map(point => max(point.x.abs(), point.y.abs())).max() else 0)
  canvas = Mask.filled_by(mask.width + 2 * pad, mask.height + 2 * pad, (x, y) => {
    mask.get(x - pad, y - pad) else 0
  })

  done = if operation is :open {
    grow(shrink(canvas, brush), brush)
  } else {
    shrink(grow(canvas, brush), brush)
  }

  Mask.filled_by(mask.width, mask.height, (x, y) => done.pixels[(y + pad) * done.width + x + pad])
}

// What each way of working returns: whatever it shrinks is 0 in the margin.
pub fn with_margin(operation: Operation, mask: Mask, brush: [Point], margin: Margin) -> Mask {
  match operation {
    :grow | :outer_outline => apply(operation, mask, brush)
    :shrink => cleared(shrink(mask, brush), margin)
    :open => grow(cleared(shrink(mask, brush), margin), brush)
    :close => cleared(shrink(grow(mask, brush), brush), margin)
    :inner_outline => subtract(mask, cleared(shrink(mask, brush), margin))
    :outline => subtract(grow(mask, brush), cleared(shrink(mask, brush), margin))
  }
}

fn cleared(mask: Mask, margin: Margin) -> Mask {
  Mask.filled_by(mask.width, mask.height, (x, y) => {
    is_kept =
      margin.left <= x < mask.width - margin.right and margin.top <= y < mask.height - margin.bottom
    if is_kept { mask.pixels[y * mask.width + x] } else { 0 }
  })
}

// No margin, and one that may have any sides.
pub fn margins(seed: Int) -> [Margin; 2] {
  var rng = random.new(seed)
  [
    no_margin,
    Inset { left: rng.below(4), top: rng.below(3), right: rng.below(4), bottom: rng.below(3) },
  ]
}

pub fn subtract(mask: Mask, other: Mask) -> Mask {
  pixels = List.filled_by(mask.pixels.size, i => mask.pixels[i].saturating_sub(other.pixels[i]))
  Mask.new(mask.width, mask.height, pixels)
}

// Grows again and again inside the limit.
pub fn spread(seed: Mask, limit: Mask, brush: [Point]) -> Mask {
  var reached = zipped(seed, limit, (a, b) => min(a, b))
  loop {
    inside = zipped(grow(reached, brush), limit, (a, b) => min(a, b))
    next = zipped(reached, inside, (a, b) => max(a, b))
    if next == reached { return reached }
    reached = next
  }
}

pub fn drop_specks(mask: Mask, brush: [Point], touch: Touch, outside: Outside) -> Mask {
  level_by_level(mask, hard => {
    opened = apply(:open, hard, brush, outside)
    specks = pieces(hard, 255, touch is :sides_and_corners)
      .filter(piece => piece.all(pixel => opened.get(pixel.x, pixel.y) == 0))

    painted(hard, specks, 0)
  })
}

pub fn fill_holes(mask: Mask, touch: Touch) -> Mask {
  level_by_level(mask, hard => painted(hard, holes(hard, touch), 255))
}

pub fn fill_small_holes(mask: Mask, brush: [Point], touch: Touch, outside: Outside) -> Mask {
  level_by_level(mask, hard => {
    closed = apply(:close, hard, brush, outside)
    small =
      holes(hard, touch).filter(hole => hole.all(pixel => closed.get(pixel.x, pixel.y) == 255))
    painted(hard, small, 255)
  })
}

fn holes(hard: Mask, touch: Touch) -> List<List<Point>> {
  pieces(hard, 0, touch is :sides).filter(piece => {
    piece.all(pixel => 0 < pixel.x < hard.width - 1 and 0 < pixel.y < hard.height - 1)
  })
}

// Cleans the pixels at or above each level by themselves, and stacks the results.
fn level_by_level(mask: Mask, clean: fn(Mask) -> Mask) -> Mask {
  var stacked = Mask.filled_by(mask.width, mask.height, (_, _) => 0)

  // Any other level selects the same pixels as the next of these does.
  for level in Set.of(mask.pixels + [255]).keys().sorted() {
    hard = zipped(mask, mask, (pixel, _) => if pixel >= level { 255 } else { 0 })
    stacked = zipped(stacked, clean(hard), (below, pixel) => if pixel > 0 { level } else { below })
  }

  stacked
}

// Sorts the pixels of one level into those that are joined by touching.
fn pieces(mask: Mask, level: u8, do_corners_touch: Bool) -> List<List<Point>> {
  var found = List<List<Point>>(), seen = List.filled(mask.pixels.size, false)
  for first in 0..mask.pixels.size {
    if seen[first] or mask.pixels[first] != level { continue }

    seen[first] = true
    var piece: List<Point> = [Point { x: first % mask.width, y: first / mask.width }], done = 0
    while done < piece.size {
      from = piece[done]
      done += 1
      for y in from.y - 1..=from.y + 1 {
        for x in from.x - 1..=from.x + 1 {
          touches = do_corners_touch or x == from.x or y == from.y
          if touches and mask.get(x, y) == level and not seen[y * mask.width + x] {
            seen[y * mask.width + x] = true
            piece.push(Point { x, y })
          }
        }
      }
    }

    found.push(piece)
  }

  found
}

fn painted(mask: Mask, parts: [List<Point>], level: u8) -> Mask {
  var pixels = copy mask.pixels
  for part in parts {
    for pixel in part { pixels[pixel.y * mask.width + pixel.x] = level }
  }

  Mask.new(mask.width, mask.height, pixels)
}

fn zipped(a: Mask, b: Mask, level_of: fn(u8, u8) -> u8) -> Mask {
  Mask.new(
    a.width,
    a.height,
    List.filled_by(a.pixels.size, i => level_of(a.pixels[i], b.pixels[i])),
  )
}

// Has the levels in equal shares. With just a few, it has pieces and holes of all sizes at each.
pub fn noise(width: Size, height: Size, seed: Int) -> Mask {
  var rng = random.new(seed)
  levels = List.filled_by([2, 3, 5, 40][rng.below(4)], _ => {
    u8(if rng.below(2) == 0 { 255 * rng.below(2) } else { rng.below(256) })
  })

  Mask.filled_by(width, height, (_, _) => levels[rng.below(levels.size)])
}

// Scatters random levels on a plain ground. They're often few, because in a busy mask other pixels
// would cover up for a point that a large brush had lost.
pub fn speckled(width: Size, height: Size, seed: Int) -> Mask {
  var rng = random.new(seed)
  ground = [u8(0), 128, 128, 255][rng.below(4)]
  rarity = [1, 4, 16, 64][rng.below(4)]
  Mask.filled_by(width, height, (_, _) => if rng.below(rarity) == 0 {
    u8(rng.below(256))
  } else {
    ground
  })
}

// Like `speckled`, but with only the levels 0 and 255 above row `first_soft`.
pub fn hard_above(first_soft: Int, width: Size, height: Size, seed: Int) -> Mask {
  soft = speckled(width, height, seed)
  Mask.filled_by(width, height, (x, y) => {
    level = soft.pixels[y * width + x]
    if y >= first_soft { level } else if level > 128 { 255 } else { 0 }
  })
}

// Each test says how far from the origin, and how large, the things that it generates may be.
pub type Within<reach> = Int where -reach <= it <= reach
pub type UpTo<most> = Int where 1 <= it <= most

pub fn brush_of<reach>(points: [(Within<reach>, Within<reach>)]) -> Brush {
  Brush.of_points(points.map(((x, y)) => (Offset(x), Offset(y))))
}

// Returns the runs of some rectangles, each given by its left, top, width and height.
pub fn runs_of<reach, most>(
  pile: [(Within<reach>, Within<reach>, UpTo<most>, UpTo<most>)],
) -> List<Run> {
  pile.flat_map(((left, top, width, height)) => {
    List.filled_by(height, row => Run { y: top + row, left, right: left + width })
  })
}

pub type Shift = Within<6>

// Makes any plan of four passes, including wasteful ones that no planner would.
pub fn plan_of(drawn: [List<(u8, Shift, Shift)>; 4]) -> Plan {
  var passes = List<Pass>()
  for i, taps in drawn {
    passes.push(Pass { taps: taps.map(((back, x, y)) => Tap { layer: i - back % (i + 1), x, y }) })
  }

  Plan { passes }
}

// Returns the points that a plan stands for, in reading order.
pub fn points_of(plan: Plan) -> List<Point> {
  var layers: List<Set<Point>> = [Set.of([Point { x: 0, y: 0 }])]
  for pass in plan.passes {
    var points = Set<Point>()
    for tap in pass.taps {
      for point in layers[tap.layer] {
        points.add(Point { x: point.x + tap.x, y: point.y + tap.y })
      }
    }

    layers.push(points)
  }

  layers[plan.passes.size].keys().sorted_by(point => (point.y, point.x))
}
