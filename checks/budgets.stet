// Checks that awkward brushes take memory and time in proportion to their size, and that an
// unselected outside takes little more memory. The proofs say nothing about either.

import morph { Brush, Mask, Outside }
import random
import ../samples/selections
import ./limited

// A call may keep this many rows of the mask for each row of the brush.
const rows_kept = 32

// Making a brush may take this much for each unbroken run of points in a row, and for a few more.
const bytes_per_run = 2000
const time_per_run = 100us
const spare_runs = 500

const far = 1 << 30

type Edge = top | bottom | left | right

data Pattern { cell_width: Int, cell_height: Int, slant: Int, period: Int }

fn main() {
  check_use("a checkered brush", drawn(1000, 1000, (x, y) => (x + y) % 2 == 0), 1000)
  for seed in 0..60 { check_use("texture {seed}", any_texture(seed, 300), 300) }
  Console.print("using brushes: ok")

  check_making("the longest flat line", 1, () => Brush.line((-far, 0), (far, 0)))
  for seed in 0..20 { check_every_maker(seed) }
  check_drawing("a wide wave", Mask.filled_by(300_000, 70, (x, y) => {
    u8(Int(F64(y) > 15.0 + 14.0 * (F64(x) / 9.0).sin()))
  }))

  for edge in Edge.all { check_drawing("a ragged {edge.name}", ragged(edge, 300_000)) }
  Console.print("making brushes: ok")

  hard = selections.blobs(6000, 4000)
  for mask in [selections.softened(hard), hard] {
    check_outside("a square", mask, Brush.rectangle(3, 3))
    check_outside("a disc", mask, Brush.disc(10))
    check_outside("a line far from its origin", mask, Brush.line((far - 60, -far), (far, 23 - far)))
    check_outside("a long bar", mask, Brush.rectangle(3001, 3))
  }

  check_outside("a disc that goes by blocks", hard, Brush.disc(300), canvas_percent: 200)
  Console.print("either outside: ok")
}

// There's room for the result, but not for a padded copy or a mask between the halves. Closing a
// cut-out may take `canvas_percent` of the mask's size, counting its result.
fn check_outside(label: Str, mask: Mask, brush: Brush, canvas_percent: Size = 150) {
  calls: List<(Str, fn(Mask, Brush, Outside) -> Mask)> = [
    ("grow", morph.grow),
    ("shrink", morph.shrink),
    ("open", morph.open),
    ("close", morph.close),
    ("inner_outline", morph.inner_outline),
    ("outer_outline", morph.outer_outline),
    ("outline", morph.outline),
  ]

  for (name, call) in calls {
    for outside in Outside.all {
      percent = if name == "close" and outside is :unselected { canvas_percent } else { 150 }
      case = "{name} by {label}, with the outside {outside.name}"
      _ = limited.run(case, mask.pixels.size * percent / 100, () => call(mask, brush, outside))
    }
  }
}

fn drawn(width: Size, height: Size, has: fn(Int, Int) -> Bool) -> Brush {
  Brush.of_mask(Mask.filled_by(width, height, (x, y) => u8(Int(has(x, y)))), 0, 0)
}

// Draws stripes or checks at some slope, or two such patterns over each other. It may be round, and
// have pinholes or be mostly holes.
fn any_texture(seed: Int, side: Size) -> Brush {
  var rng = random.new(seed)
  patterns = List.filled_by(1 + rng.below(2), _ => Pattern {
    cell_width: 1 + rng.below(3),
    cell_height: 1 + rng.below(3),
    slant: [-1, 1, -1, 1, 0, 2][rng.below(6)],
    period: 2 + rng.below(5),
  })

  (is_round, holes_in_1000) = (rng.below(2) == 0, [0, 0, 1, 20, 900][rng.below(5)])
  drawn(side, side, (x, y) => {
    is_inside = not is_round or (2 * x - side).pow(2) + (2 * y - side).pow(2) <= side * side
    is_inside and patterns.any(pattern => pattern.has(x, y)) and rng.below(1000) >= holes_in_1000
  })
}

fn Pattern.has(self, x: Int, y: Int) -> Bool {
  (x / @cell_width + @slant * (y / @cell_height)) % @period == 0
}

// The brush fits in a square of this side. The mask is soft, so its rows aren't packed.
fn check_use(label: Str, brush: Brush, side: Size) {
  mask = selections.noise(1920, side, seed: 1)

  // Limited work runs on one core, so this is what each core needs.
  grown = limited.run(label, rows_kept * side * (mask.width + side), () => morph.grow(mask, brush))
  if grown != morph.grow(mask, brush) { panic("one core and several gave different masks") }
}

// Makes a solid brush in each way that isn't given a list of points.
fn check_every_maker(seed: Int) {
  var rng = random.new(seed)
  (width, rows) = (far >> rng.below(12), 1 + rng.below(300))
  (start, end) = (rng.below(width), -rng.below(width))
  check_drawing("wedge {seed}", Mask.filled_by(10_000, rows, (x, y) => u8(Int(x >= 30 * y))))
  check_making("line {seed}", rows, () => Brush.line((start, 0), (end, rows - 1)))
  check_making("rectangle {seed}", rows, () => Brush.rectangle(width, rows))
  check_making("disc {seed}", 20 * rows, () => Brush.disc(10 * rows))
  check_making("diamond {seed}", 20 * rows, () => Brush.diamond(10 * rows))
  check_making("octagon {seed}", 20 * rows, () => Brush.octagon(10 * rows))
}

// Draws a long, solid bar, with one edge that wanders at random.
fn ragged(edge: Edge, length: Size) -> Mask {
  var rng = random.new(Int(edge)), depth = 0, depths = List<Int>()
  for _ in 0..length {
    depth = (depth + rng.below(5) - 2).clamp(0, 30)
    depths.push(depth)
  }

  match edge {
    :top => Mask.filled_by(length, 70, (x, y) => u8(Int(y >= depths[x])))
    :bottom => Mask.filled_by(length, 70, (x, y) => u8(Int(y < 70 - depths[x])))
    :left => Mask.filled_by(70, length, (x, y) => u8(Int(x >= depths[y])))
    :right => Mask.filled_by(70, length, (x, y) => u8(Int(x < 70 - depths[y])))
  }
}

fn check_drawing(label: Str, drawing: Mask) {
  var runs: Size = 0
  for i, level in drawing.pixels {
    if level > 0 and (i % drawing.width == 0 or drawing.pixels[i - 1] == 0) { runs += 1 }
  }

  check_making(label, runs, () => Brush.of_mask(drawing, 0, 0))
}

fn check_making(label: Str, runs: Size, make: concurrent fn() -> Brush) {
  allowed = runs + spare_runs
  _ = limited.run(label, bytes_per_run * allowed, time_per_run * allowed + 1s, make)
}
