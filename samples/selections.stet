// Makes the kinds of masks that an image program has to tidy, for checks/ and bench/.

import morph { Brush, Mask }
import random

type Canvas { width: Size, height: Size, pixels: List<u8> }

// Returns large blobs of level 255, with cracks in them, and specks and pinholes all over.
pub fn blobs(width: Size, height: Size, pixels_per_speck: Int = 4000) -> Mask {
  var rng = random.new(1)
  var canvas = Canvas { width, height, pixels: List.filled(width * height, u8(0)) }
  for _ in 0..14 {
    (x, y) = (rng.below(width), rng.below(height))
    for _ in 0..5 {
      radius = height / 25 + rng.below(height / 10)
      canvas.paint(x + rng.below(height / 5), y - rng.below(height / 5), radius, 255)
    }
  }

  for _ in 0..width / 100 {
    var x = rng.below(width), y = rng.below(height)
    (slope, radius) = (rng.below(5) - 2, rng.below(2))
    for _ in 0..height / 6 {
      canvas.paint(x, y, radius, 0)
      (x, y) = (x + (slope + rng.below(5) - 2).sign(), y + 1)
    }
  }

  for _ in 0..width * height / pixels_per_speck {
    canvas.paint(rng.below(width), rng.below(height), rng.below(4), u8(255 * rng.below(2)))
  }

  Mask.new(width, height, take canvas.pixels)
}

// Returns one path, a pixel wide, that winds from the top left corner to the middle. Its laps are
// `pitch` apart.
pub fn spiral(width: Size, height: Size, pitch: Size = 2) -> Mask {
  Mask.filled_by(width, height, (x, y) => {
    // Each lap's left side stops short, and the next lap's top reaches back to meet it.
    depth = min(min(y, width - 1 - x), min(height - 1 - y, if y < x + pitch { y } else { x }))
    u8(255 * Int(depth % pitch == 0))
  })
}

// Returns one path that snakes down from the top left corner, on a grain of levels below `grain`.
// Its laps are `pitch` apart.
pub fn snake(width: Size, height: Size, pitch: Size, grain: Size, thickness: Size = 1) -> Mask {
  var rng = random.new(1)
  Mask.filled_by(width, height, (x, y) => {
    is_bend = if y / pitch % 2 == 0 { x >= width - thickness } else { x < thickness }
    if y % pitch < thickness or is_bend { 255 } else { u8(rng.below(grain)) }
  })
}

pub fn full(width: Size, height: Size) -> Mask { Mask.filled_by(width, height, (_, _) => 255) }

// Returns a mask in which just the lowest tenth is selected.
pub fn bottom(width: Size, height: Size) -> Mask {
  Mask.filled_by(width, height, (_, y) => u8(255 * Int(y >= height * 9 / 10)))
}

// Returns a mask in which just the top left corner is selected.
pub fn corner(width: Size, height: Size) -> Mask {
  Mask.filled_by(width, height, (x, y) => u8(255 * Int(x + y == 0)))
}

// Returns random levels in the first row, and 0 below.
pub fn noisy_row(width: Size, height: Size) -> Mask {
  var rng = random.new(9)
  Mask.filled_by(width, height, (_, y) => if y == 0 { u8(rng.below(256)) } else { 0 })
}

// Returns a brush of the points within this distance across and down whose x + y is even.
pub fn checkered(radius: Size) -> Brush {
  side = 2 * radius + 1
  Brush.of_mask(Mask.filled_by(side, side, (x, y) => u8(Int((x + y) % 2 == 0))), radius, radius)
}

// Returns passages a pixel wide, with just one way between any two places. (0, 0) is in a passage.
pub fn maze(width: Size, height: Size) -> Mask {
  var rng = random.new(2), pixels = List.filled(width * height, u8(0)), trail: List<Int> = [0]
  pixels[0] = 255
  while trail.last() is some(at) {
    (x, y) = (at % width, at / width)
    var steps = [0; 4], count = 0
    for (is_inside, step) in [
      (x > 1, -1),
      (x < width - 2, 1),
      (y > 1, -width),
      (y < height - 2, width),
    ] {
      if is_inside and pixels[at + 2 * step] == 0 {
        steps[count] = step
        count += 1
      }
    }

    if count == 0 {
      trail.truncate(trail.size - 1)
    } else {
      step = steps[rng.below(count)]
      (pixels[at + step], pixels[at + 2 * step]) = (255, 255)
      trail.push(at + 2 * step)
    }
  }

  Mask.new(width, height, pixels)
}

pub fn noise(width: Size, height: Size, seed: Int = 4) -> Mask {
  var rng = random.new(seed)
  Mask.new(width, height, rng.bytes(width * height))
}

// Feathers every edge, so that small specks and thin cracks end up with levels of their own.
pub fn softened(take mask: Mask) -> Mask {
  (width, height) = (mask.width, mask.height)
  var pixels = mask.into_pixels()
  for step in [1, 2, width, 2 * width] {
    for i in 0..pixels.size - step { pixels[i] = mean(pixels[i], pixels[i + step]) }
    for i in reverse step..pixels.size { pixels[i] = mean(pixels[i], pixels[i - step]) }
  }

  Mask.new(width, height, pixels)
}

pub fn window(mask: Mask, left: Int, top: Int, width: Size, height: Size) -> Mask {
  var pixels = List<u8>()
  pixels.reserve(width * height)
  for y in top..top + height {
    pixels.extend(mask.pixels.chunk(y, mask.width)[left..left + width])
  }

  Mask.new(width, height, pixels)
}

// Returns a lopsided squiggle of 31 by 31, as if drawn with a pen that swells and thins.
pub fn hand_drawn() -> Mask {
  var canvas = Canvas { width: 31, height: 31, pixels: List.filled(31 * 31, u8(0)) }
  for (x, y, radius) in [
    (7, 6, 6),
    (12, 8, 5),
    (17, 7, 3),
    (21, 5, 2),
    (24, 4, 2),
    (27, 5, 1),
    (29, 6, 1),
    (5, 13, 5),
    (7, 18, 4),
    (10, 22, 4),
    (15, 24, 3),
    (19, 26, 3),
    (23, 28, 2),
    (25, 25, 2),
    (26, 22, 1),
    (20, 15, 1),
  ] {
    canvas.paint(x, y, radius, 255)
  }

  Mask.new(31, 31, take canvas.pixels)
}

fn Canvas.paint(edit self, x: Int, y: Int, radius: Int, level: u8) {
  for row in max(y - radius, 0)..min(y + radius + 1, @height) {
    half = (radius * radius - (row - y).pow(2)).isqrt()
    (left, right) = ((x - half).clamp(0, @width), (x + half + 1).clamp(0, @width))
    @pixels.chunk(row, @width)[left..right].fill(level)
  }
}

fn mean(a: u8, b: u8) -> u8 { u8((Int(a) + b) / 2) }
