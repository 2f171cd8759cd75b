// Compares growing and shrinking with stamping, in an optimized build with real vectors and
// threads, on masks as large as photographs.

import morph { Brush, Mask, Point }
import random

fn main() {
  var rng = random.new(7)
  noise = Mask.filled_by(40, 25, (_, _) => u8(rng.below(3)))
  brushes = [
    ("square", Brush.rectangle(3, 3)),
    ("rectangle", Brush.rectangle(300, 170)),
    ("octagon", Brush.octagon(60)),
    ("diamond", Brush.diamond(45)),
    ("disc", Brush.disc(100)),
    ("line", Brush.line((20, -10), (-400, 200))),
    ("noise", Brush.of_mask(noise, -9, 70)),
  ]

  for (width, height) in [(6000, 4000), (1921, 1079), (1_000_000, 1), (1, 300_000)] {
    dots = scattered(width, height, edit rng)
    mask = stamped(width, height, dots, [Point { x: 0, y: 0 }])
    for (name, brush) in brushes {
      points = brush.points()
      if morph.grow(mask, brush) != stamped(width, height, dots, points) {
        panic("growing {width} by {height} with the {name} differs from stamping")
      }

      // A hole lowers every pixel from which the brush reaches it.
      holes = stamped(width, height, dots, points.map(point => Point { x: -point.x, y: -point.y }))
      if morph.shrink(inverted(mask), brush) != inverted(holes) {
        panic("shrinking {width} by {height} with the {name} differs from stamping")
      }
    }

    Console.print("{width} by {height}: ok")
  }
}

// Returns dots of random levels, in the corners and all over.
fn scattered(width: Size, height: Size, edit rng: random.Rng) -> List<(Point, u8)> {
  var points = List.filled_by(300, _ => Point { x: rng.below(width), y: rng.below(height) })
  for y in [0, height - 1] {
    for x in [0, width - 1] { points.push(Point { x, y }) }
  }

  points.map(point => (point, u8(1 + rng.below(255))))
}

fn stamped(width: Size, height: Size, dots: [(Point, u8)], brush: [Point]) -> Mask {
  var pixels = List.filled(width * height, u8(0))
  for (dot, level) in dots {
    for point in brush {
      (x, y) = (dot.x + point.x, dot.y + point.y)
      if 0 <= x < width and 0 <= y < height {
        pixels[y * width + x] = max(pixels[y * width + x], level)
      }
    }
  }

  Mask.new(width, height, pixels)
}

fn inverted(mask: Mask) -> Mask {
  Mask.new(mask.width, mask.height, mask.pixels.map(level => 255 - level))
}
