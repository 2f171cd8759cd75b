// Draws a thin line a row at a time, so that a long, flat one takes no more than a short one.

import ./shape { Run, Shape, in_runs }
import ./spot { Spot, spot }

// n is the whole number nearest to `amount / divisor`, or the higher of two that are as near.
spec fn is_nearest(n: Int, amount: Int, divisor: Int) -> Bool {
  -divisor < 2 * (n * divisor - amount) <= divisor
}

// A line from the origin to `end` has a point in each column, or if it's steep, in each row. That's
// the one that's nearest to the true line.
pub spec fn is_on_line(end: Spot, p: Spot) -> Bool {
  opaque

  claim if result { min(0, end.y) <= p.y <= max(0, end.y) }

  (width, height) = (max(end.x, -end.x), max(end.y, -end.y))
  if width > height {
    min(0, end.x) <= p.x <= max(0, end.x) and is_nearest(p.y, end.y * max(p.x, -p.x), width)
  } else if height > 0 {
    min(0, end.y) <= p.y <= max(0, end.y) and is_nearest(p.x, end.x * max(p.y, -p.y), height)
  } else {
    p == end
  }
}

// Returns the line from the origin to (across, down).
pub fn shape_of(across: Int, down: Int) -> Shape {
  claim every p: Spot { result.has(p) == is_on_line(spot(across, down), p) }

  var runs = List<Run>()
  for y in min(0, down)..max(0, down) + 1 {
    invariant every p: Spot {
      in_runs(runs, p) == (p.y < y and is_on_line(spot(across, down), p))
    }

    runs.push(run_of(across, down, y))
  }

  Shape.new(runs)
}

fn run_of(across: Int, down: Int, y: Int) -> Run {
  proved require min(0, down) <= y <= max(0, down)
  claim every p: Spot {
    result.has(p) == (p.y == y and is_on_line(spot(across, down), p))
  }

  (width, height) = (across.abs(), down.abs())
  if height == 0 {
    return Run { y, left: min(0, across), right: max(0, across) + 1 }
  }

  if height >= width {
    x = (across * y.abs() + height / 2).floor_div(height)
    return Run { y, left: x, right: x + 1 }
  }

  // Column i is in this row if `height * i` is in the `width` numbers from `low` on.
  low = if down > 0 { y * width - width / 2 } else { -y * width - (width - 1) / 2 }
  (first, end) = (max(low.ceil_div(height), 0), min((low + width).ceil_div(height), width + 1))
  if across > 0 {
    Run { y, left: first, right: end }
  } else {
    Run { y, left: 1 - end, right: 1 - first }
  }
}
