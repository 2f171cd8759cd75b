// Checks an optimized build against a plain version, on lifelike selections, and on generated masks
// and brushes that are large enough for each of the package's ways of working. The argument is how
// many of those to try.

import morph { Brush, Mask, Point }
import random { Rng }
import ../bench/selections

fn main() {
  check_selections()
  count = Env.args().first()?.to_int() else 300
  for seed in 0..count {
    var rng = random.new(seed)
    (mask, brush) = (any_mask(edit rng), any_brush(edit rng))
    check_operations(mask, brush, "seed {seed}")
  }

  Console.print("{count} generated cases: ok")
}

// These are the benchmark's brushes, with a largest disc that's just big enough to go by blocks.
fn check_selections() {
  hard = selections.blobs(1000, 600)
  soft = selections.softened(hard)
  brushes = [2, 3, 10, 50, 120].map(radius => Brush.disc(radius)) + [
    Brush.rectangle(3, 3),
    Brush.rectangle(101, 31),
    Brush.octagon(25),
    Brush.line((-30, -11), (30, 12)),
    Brush.of_mask(selections.hand_drawn(), 12, 17),
  ]

  for i, brush in brushes {
    check_operations(hard, brush, "brush {i} on the hard selection")
    check_operations(soft, brush, "brush {i} on the soft selection")
  }

  Console.print("selections: ok")
}

fn check_operations(mask: Mask, brush: Brush, label: Str) {
  points = brush.points()
  (grown, shrunk) = (grow(mask, points), shrink(mask, points))
  for (name, found, expected) in [
    ("grow", morph.grow(mask, brush), grown),
    ("shrink", morph.shrink(mask, brush), shrunk),
    ("open", morph.open(mask, brush), grow(shrunk, points)),
    ("close", morph.close(mask, brush), shrink(grown, points)),
    ("inner_outline", morph.inner_outline(mask, brush), subtract(mask, shrunk)),
    ("outer_outline", morph.outer_outline(mask, brush), subtract(grown, mask)),
    ("outline", morph.outline(mask, brush), subtract(grown, shrunk)),
  ] {
    if found != expected { panic("{name} differs from stamping, with {label}") }
  }
}

// Paints boxes of all sizes on a plain ground. Some masks are hard, and some only from the top down
// to a row.
fn any_mask(edit rng: Rng) -> Mask {
  (widest, tallest) =
    [(90, 90), (700, 300), (300, 700), (5000, 40), (20_000, 12), (20, 4000)][rng.below(6)]
  (width, height) = (1 + rng.below(widest), 1 + rng.below(tallest))
  first_soft = [0, 0, rng.below(height), height][rng.below(4)]
  var pixels = List.filled(width * height, any_level(edit rng, first_soft > 0))
  for i in 0..4 + width * height / [3, 300, 3000, 30_000][rng.below(4)] {
    side = if i < 3 { 300 } else { 3 }
    (left, top) = (rng.below(width), rng.below(height))
    (right, level) = (min(left + 1 + rng.below(side), width), any_level(edit rng, top < first_soft))
    for y in top..min(top + 1 + rng.below(side), height) {
      pixels.chunk(y, width)[left..right].fill(level)
    }
  }

  Mask.new(width, height, pixels)
}

fn any_level(edit rng: Rng, is_hard: Bool) -> u8 {
  u8(if is_hard or rng.below(2) == 0 { 255 * rng.below(2) } else { rng.below(256) })
}

// Joins a few ready-made shapes, which may be far from the origin.
fn any_brush(edit rng: Rng) -> Brush {
  size = [3, 10, 40, 130][rng.below(4)]
  spread = [0, size, 3 * size][rng.below(3)]
  var points = List<(morph.Offset, morph.Offset)>()
  for _ in 0..1 + rng.below(3) {
    (x, y) = (rng.below(2 * spread + 1) - spread, rng.below(2 * spread + 1) - spread)
    part = match rng.below(6) {
      0 => Brush.rectangle(rng.below(2 * size), rng.below(size))
      1 => Brush.octagon(rng.below(size))
      2 => Brush.line((0, 0), (rng.below(2 * size) - size, rng.below(size)))
      3 => Brush.of_mask(Mask.filled_by(9, 7, (_, _) => u8(rng.below(2))), 4, 3)
      else => Brush.disc(size / 2 + rng.below(size / 2))
    }

    for point in part.points() { points.push((point.x + x, point.y + y)) }
  }

  Brush.of_points(points)
}

// Stamps the whole mask at each of the brush's points.
simd fn grow(mask: Mask, brush: [Point]) -> Mask {
  (width, height) = (mask.width, mask.height)
  var pixels = List.filled(width * height, u8(0))
  for point in brush {
    (left, right) = (max(0, point.x), min(width, width + point.x))
    if left >= right { continue }

    for y in max(0, point.y)..min(height, height + point.y) {
      from = mask.pixels.chunk(y - point.y, width)[left - point.x..right - point.x]
      for x, edit level in pixels.chunk(y, width)[left..right] { level = max(level, from[x]) }
    }
  }

  Mask.new(width, height, pixels)
}

// Lowers each pixel to what's under each of the brush's points.
simd fn shrink(mask: Mask, brush: [Point]) -> Mask {
  (width, height) = (mask.width, mask.height)
  var pixels = List.filled(width * height, u8(255))
  for point in brush {
    (left, right) = (max(0, -point.x), min(width, width - point.x))
    if left >= right { continue }

    for y in max(0, -point.y)..min(height, height - point.y) {
      under = mask.pixels.chunk(y + point.y, width)[left + point.x..right + point.x]
      for x, edit level in pixels.chunk(y, width)[left..right] { level = min(level, under[x]) }
    }
  }

  Mask.new(width, height, pixels)
}

fn subtract(mask: Mask, other: Mask) -> Mask {
  pixels = List.filled_by(mask.pixels.size, i => mask.pixels[i].saturating_sub(other.pixels[i]))
  Mask.new(mask.width, mask.height, pixels)
}
