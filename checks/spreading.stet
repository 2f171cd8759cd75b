// Holds spreading by large brushes to budgets of time and memory, in an optimized build. The
// argument is how many cases of each kind to generate.

import morph { Brush, Mask }
import random { Rng }
import ../samples/selections
import ./limited

// A call may take this many masks' worth of memory, counting its result. Growing by blocks can take
// three by itself.
const masks_kept = 5

// A caller's own loop is given up after this many rounds, which take a second or two.
const max_rounds = 150

fn main() {
  check_large_discs(6000, 4000)
  check_grainy_snakes(6000, 4000)
  check_thin_and_gapped(6000, 4000)

  count = Env.args().first()?.to_int() else 16
  for number in 0..count { check_winding(number, 3000, 2000) }
  Console.print("winding paths: ok")

  var compared = 0
  for number in 0..count { compared += Int(check_against_loop(number, 3000, 2000)) }
  if compared < count / 3 { panic("too few of the loops ended") }
  Console.print("{compared} loops of growing: ok")
}

// However a path winds and whatever grain is around it, spreading follows it in seconds.
fn check_winding(number: Int, width: Size, height: Size) {
  var rng = random.new(number)
  radius = [4, 12, 30, 60][rng.below(4)]
  brush = any_brush(edit rng, radius, number % 4)

  // The brush can't jump from one lap to the next. A path of one pixel is too thin for checks.
  (thickness, grain) = ([2, radius][rng.below(2)], [1, 4, 30][rng.below(3)])
  snake = selections.snake(width, height, thickness + radius + 1, grain, thickness)
  limit = if rng.below(2) == 0 { snake } else { transposed(snake) }
  label = "winding path {number}"
  found = spread_within(8s, label, selections.corner(limit.width, limit.height), limit, brush)
  if after_round(found, limit, brush) != found { panic("{label} stopped short") }

  // Checks reach half of the path. Scattered points may get stuck at the start.
  (reached, path) =
    (found.pixels.count(level => level == 255), limit.pixels.count(level => level == 255))
  if number % 4 < 3 and reached < path / 3 { panic("{label} wasn't followed") }
}

// Where a caller's own loop soon ends, spreading gives the same mask in seconds. Returns whether
// the loop did end.
fn check_against_loop(number: Int, width: Size, height: Size) -> Bool {
  var rng = random.new(-1 - number)
  brush = any_brush(edit rng, [25, 50, 200][rng.below(3)], number % 7)
  seed = if rng.below(2) == 0 {
    selections.noisy_row(width, height)
  } else {
    Mask.filled_by(width, height, (_, _) => if rng.below(3000) == 0 {
      u8(rng.below(256))
    } else {
      0
    })
  }

  limit = match rng.below(4) {
    0 => selections.noise(width, height)
    1 => selections.softened(selections.blobs(width, height))
    else => selections.full(width, height)
  }

  var reached = zipped(seed, limit, (a, b) => min(a, b))
  for _ in 0..max_rounds {
    next = after_round(reached, limit, brush)
    if next == reached {
      label = "loop {number}"
      if spread_within(8s, label, seed, limit, brush) != reached { panic("{label} differs") }
      return true
    }

    reached = next
  }

  false
}

// The first four kinds can turn corners.
fn any_brush(edit rng: Rng, radius: Int, kind: Int) -> Brush {
  side = 2 * radius + 1
  match kind {
    0 => Brush.disc(radius)
    1 => selections.checkered(min(radius, 50))
    2 => Brush.of_mask(
      Mask.filled_by(side, side, (x, y) => u8(Int(x == radius or y == radius))),
      radius,
      radius,
    )
    3 => Brush.of_points(List.filled_by(60, _ => {
      (morph.Offset(rng.below(side) - radius), morph.Offset(rng.below(side) - radius))
    }))
    4 => Brush.rectangle(1, side)
    5 => Brush.line((-radius, -radius), (radius, radius))
    else => {
      x = rng.below(radius)
      Brush.line((-x, -radius), (x, radius))
    }
  }
}

fn after_round(reached: Mask, limit: Mask, brush: Brush) -> Mask {
  inside = zipped(morph.grow(reached, brush), limit, (a, b) => min(a, b))
  zipped(inside, reached, (a, b) => max(a, b))
}

inline fn zipped(take a: Mask, b: Mask, level_of: fn(u8, u8) -> u8) -> Mask {
  var pixels = a.into_pixels()
  others = b.pixels[..pixels.size]
  for at, edit level in pixels { level = level_of(level, others[at]) }
  Mask.new(b.width, b.height, pixels)
}

fn transposed(mask: Mask) -> Mask {
  Mask.filled_by(mask.height, mask.width, (x, y) => mask.pixels[x * mask.width + y])
}

// Growing alone would take minutes on the first, and flooding alone hours on the second.
fn check_large_discs(width: Size, height: Size) {
  for (label, limit, brush) in [
    ("a disc in a wide spiral", selections.spiral(width, height, pitch: 12), Brush.disc(10)),
    ("a huge disc on noise", selections.noise(width, height), Brush.disc(2000)),
  ] {
    first = limit.pixels.find(255)
    seed = Mask.filled_by(width, height, (x, y) => u8(255 * Int(first == y * width + x)))
    found = spread_within(15s, label, seed, limit, brush, masks: 4)
    if found != limit { panic("{label} didn't spread everywhere") }

    Console.print("{label}: ok")
  }
}

fn check_grainy_snakes(width: Size, height: Size) {
  for (radius, pitch) in [(50, 60), (30, 40)] {
    limit = selections.snake(width, height, pitch, 4)
    seed = selections.corner(width, height)
    check_case(
      "a disc of radius {radius} along a grainy snake",
      seed,
      limit,
      Brush.disc(radius),
      limit,
    )
  }
}

fn check_thin_and_gapped(width: Size, height: Size) {
  full = selections.full(width, height)
  dots = Mask.filled_by(width, height, (x, y) => u8(255 * Int(y == 0 and x % 2 == 0)))
  columns = Mask.filled_by(width, height, (x, _) => u8(255 * Int(x % 2 == 0)))
  check_case("a tall bar", dots, full, Brush.rectangle(1, 501), columns)

  row = selections.noisy_row(width, height)
  stripes = Mask.filled_by(width, height, (x, y) => row.get(x - y, 0) else 0)
  check_case("a diagonal", row, full, Brush.line((-200, -200), (200, 200)), stripes)

  checks = Mask.filled_by(width, height, (x, y) => u8(255 * Int((x + y) % 2 == 0)))
  check_case("checks", selections.corner(width, height), full, selections.checkered(50), checks)
}

fn check_case(label: Str, seed: Mask, limit: Mask, brush: Brush, expected: Mask) {
  if spread_within(20s, label, seed, limit, brush) != expected { panic("{label} spread wrongly") }
  Console.print("{label}: ok")
}

fn spread_within(
  time: Duration,
  label: Str,
  seed: Mask,
  limit: Mask,
  brush: Brush,
  masks: Size = masks_kept,
) -> Mask {
  limited.run(label, masks * limit.pixels.size, time, () => morph.spread(seed, limit, brush))
}
