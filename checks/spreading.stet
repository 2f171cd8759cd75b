// Holds spreading by large brushes to budgets of time and memory, in an optimized build.

import morph { Brush, Mask }
import tasks { Limits }
import ../bench/selections

// A call may take this many masks' worth of memory, counting its result.
const masks_kept = 4

data OverBudget { label: Text }

fn main() {
  check_grainy_snakes(6000, 4000)
  check_thin_and_gapped(6000, 4000)
}

fn check_grainy_snakes(width: Size, height: Size) {
  for (radius, pitch) in [(50, 60), (30, 40)] {
    limit = selections.snake(width, height, pitch, 4)
    seed = selections.corner(width, height)
    check_case(
      "a disc of radius {radius} along a grainy snake",
      seed,
      limit,
      Brush.disc(radius),
      limit,
    )
  }
}

fn check_thin_and_gapped(width: Size, height: Size) {
  full = Mask.filled_by(width, height, (_, _) => 255)
  dots = Mask.filled_by(width, height, (x, y) => u8(255 * Int(y == 0 and x % 2 == 0)))
  columns = Mask.filled_by(width, height, (x, _) => u8(255 * Int(x % 2 == 0)))
  check_case("a tall bar", dots, full, Brush.rectangle(1, 501), columns)

  row = selections.noisy_row(width, height)
  stripes = Mask.filled_by(width, height, (x, y) => row.get(x - y, 0) else 0)
  check_case("a diagonal", row, full, Brush.line((-200, -200), (200, 200)), stripes)

  checks = Mask.filled_by(width, height, (x, y) => u8(255 * Int((x + y) % 2 == 0)))
  check_case("checks", selections.corner(width, height), full, selections.checkered(50), checks)
}

fn check_case(label: Str, seed: Mask, limit: Mask, brush: Brush, expected: Mask) {
  if spread_within(20s, label, seed, limit, brush) != expected { panic("{label} spread wrongly") }
  Console.print("{label}: ok")
}

// Limited work runs on one core, so the time is more than a caller would wait.
fn spread_within(time: Duration, label: Str, seed: Mask, limit: Mask, brush: Brush) -> Mask {
  limits = Limits { memory: masks_kept * limit.pixels.size, cpu: :total(time) }
  tasks.isolated(limits: limits, () => morph.spread(seed, limit, brush)) catch _ {
    fail OverBudget { label }
  }
}
