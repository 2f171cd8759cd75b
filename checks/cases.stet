// The masks and brushes on which generated.stet compares an optimized build with stamping.
// cases.tests makes sure that they reach each of the package's ways of working.

import morph { Brush, Mask }
import random { Rng }
import ../samples/selections

pub const default_count = 300

pub data Case { label: Text, mask: Mask, brush: Brush }

// These are the benchmark's brushes, with a largest disc that's just big enough to go by blocks.
pub fn lifelike() -> List<Case> {
  hard = selections.blobs(1000, 600)
  soft = selections.softened(hard)
  brushes = [2, 3, 10, 50, 120].map(radius => Brush.disc(radius)) + [
    Brush.rectangle(3, 3),
    Brush.rectangle(101, 31),
    Brush.octagon(25),
    Brush.line((-30, -11), (30, 12)),
    Brush.of_mask(selections.hand_drawn(), 12, 17),
  ]

  var cases = List<Case>()
  for i, brush in brushes {
    cases.push(Case { label: "brush {i} on the hard selection", mask: hard, brush })
    cases.push(Case { label: "brush {i} on the soft selection", mask: soft, brush })
  }

  // Packed rows are only cut into strips when they're tens of thousands of pixels wide.
  banner = selections.blobs(30_000, 40, pixels_per_speck: 100)
  cases.push(Case { label: "the banner", mask: banner, brush: Brush.line((-3, -1), (9, 2)) })
  cases
}

pub fn generated(seed: Int) -> Case {
  var rng = random.new(seed)
  Case { label: "seed {seed}", mask: any_mask(edit rng), brush: any_brush(edit rng) }
}

// Paints boxes of all sizes on a plain ground. Some masks are hard, and some only from the top down
// to a row.
fn any_mask(edit rng: Rng) -> Mask {
  (widest, tallest) =
    [(90, 90), (700, 300), (300, 700), (5000, 40), (20_000, 12), (20, 4000)][rng.below(6)]
  (width, height) = (1 + rng.below(widest), 1 + rng.below(tallest))
  first_soft = [0, 0, rng.below(height), height][rng.below(4)]
  var pixels = List.filled(width * height, any_level(edit rng, first_soft > 0))
  for i in 0..4 + width * height / [3, 300, 3000, 30_000][rng.below(4)] {
    side = if i < 3 { 300 } else { 3 }
    (left, top) = (rng.below(width), rng.below(height))
    (right, level) = (min(left + 1 + rng.below(side), width), any_level(edit rng, top < first_soft))
    for y in top..min(top + 1 + rng.below(side), height) {
      pixels.chunk(y, width)[left..right].fill(level)
    }
  }

  Mask.new(width, height, pixels)
}

fn any_level(edit rng: Rng, is_hard: Bool) -> u8 {
  u8(if is_hard or rng.below(2) == 0 { 255 * rng.below(2) } else { rng.below(256) })
}

// Joins a few ready-made shapes, which may be far from the origin.
fn any_brush(edit rng: Rng) -> Brush {
  size = [3, 10, 40, 130][rng.below(4)]
  spread = [0, size, 3 * size][rng.below(3)]
  var points = List<(morph.Offset, morph.Offset)>()
  for _ in 0..1 + rng.below(3) {
    (x, y) = (rng.below(2 * spread + 1) - spread, rng.below(2 * spread + 1) - spread)
    part = match rng.below(6) {
      0 => Brush.rectangle(rng.below(2 * size), rng.below(size))
      1 => Brush.octagon(rng.below(size))
      2 => Brush.line((0, 0), (rng.below(2 * size) - size, rng.below(size)))
      3 => Brush.of_mask(Mask.filled_by(9, 7, (_, _) => u8(rng.below(2))), 4, 3)
      else => Brush.disc(size / 2 + rng.below(size / 2))
    }

    for point in part.points() { points.push((point.x + x, point.y + y)) }
  }

  Brush.of_points(points)
}
