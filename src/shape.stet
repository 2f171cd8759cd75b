// Sets of points. They're kept as runs, so a solid shape's size grows only with its height.

import ./rect { Rect, nowhere }
import ./spot { Spot, spot }

// x goes to the right, and y goes down.
pub data Point { x: Int, y: Int }

// The points `left..right` of row y.
pub data Run { y: Int, left: Int, right: Int }

pub fn Run.rect(self) -> Rect { Rect { left: @left, top: @y, right: @right, bottom: @y + 1 } }

pub spec fn Run.has(self, p: Spot) -> Bool { @y == p.y and @left <= p.x < @right }

pub spec fn in_runs(runs: [Run], p: Spot) -> Bool {
  any run in runs { run.has(p) }
}

pub spec fn in_points(points: [Point], p: Spot) -> Bool {
  any point in points { point.x == p.x and point.y == p.y }
}

// The runs are in reading order. None is empty, and no two touch, so equal sets have equal runs.
pub spec fn is_tidy(runs: [Run]) -> Bool {
  (every run in runs { run.left < run.right }) and every j in 0..runs.size {
    every i in 0..j { (runs[i].y, runs[i].right) < (runs[j].y, runs[j].left) }
  }
}

pub type Shape { pub readonly runs: List<Run> }
  claim is_tidy(@runs)

pub spec fn Shape.has(self, p: Spot) -> Bool { in_runs(@runs, p) }

// The shape has all of the square whose top left corner is `corner`.
pub spec fn Shape.has_square(self, corner: Spot, side: Int) -> Bool {
  every p: Spot {
    if 0 <= p.x - corner.x < side and 0 <= p.y - corner.y < side { @has(p) }
  }
}

// Returns the union of some runs, which may be empty, overlap or be out of order.
pub fn Shape.new(take parts: List<Run>) -> Shape {
  claim every p: Spot { result.has(p) == in_runs(old parts, p) }

  parts.retain(part => part.left < part.right)
  parts.sort_by(part => (part.y, part.left))
  var runs = List<Run>()
  for at, part in parts {
    invariant every p: Spot { in_runs(runs, p) == in_runs(parts[..at], p) }
    invariant every run in runs {
      every i in at..parts.size { (run.y, run.left) <= (parts[i].y, parts[i].left) }
    }

    if edit runs.last() is some(last) and last.y == part.y and part.left <= last.right {
      last.right = max(last.right, part.right)
    } else {
      runs.push(part)
    }
  }

  Shape { runs }
}

// Lengthens the last run if the point comes just after it, and otherwise starts another.
pub fn add_point(edit runs: List<Run>, x: Int, y: Int) {
  claim every p: Spot {
    in_runs(runs, p) == (in_runs(old runs, p) or p == spot(x, y))
  }

  if edit runs.last() is some(last) and last.y == y and last.left <= x and last.right == x {
    last.right += 1
  } else {
    runs.push(Run { y, left: x, right: x + 1 })
  }
}

pub fn Shape.of_points(points: [Point]) -> Shape {
  claim every p: Spot { result.has(p) == in_points(points, p) }

  Shape.new(points.map(point => Run { y: point.y, left: point.x, right: point.x + 1 }))
}

pub fn Shape.points(self) -> List<Point> {
  claim every p: Spot { in_points(result, p) == @has(p) }

  var points = List<Point>()
  for i, run in @runs {
    for x in run.left..run.right {
      invariant every p: Spot {
        in_points(points, p) == (in_runs(@runs[..i], p) or run.has(p) and p.x < x)
      }

      points.push(Point { x, y: run.y })
    }
  }

  points
}

pub fn Shape.area(self) -> Int { @runs.sum(run => run.right - run.left) }

// Returns each point p of the shape for which p + (x, y) is in the shape too.
pub fn Shape.followed_by(self, x: Int, y: Int) -> Shape {
  claim every p: Spot { result.has(p) == (@has(p) and @has(p.plus(x, y))) }

  var runs = List<Run>(), i = 0, j = 0
  while i < @runs.size and j < @runs.size {
    invariant if i < @runs.size and j < @runs.size {
      every run in runs {
        (run.y, run.right) < (@runs[i].y, @runs[i].left)
          or (run.y + y, run.right + x) < (@runs[j].y, @runs[j].left)
      }
    }

    invariant every p: Spot {
      (@has(p) and @has(p.plus(x, y)))
        == (in_runs(runs, p) or in_runs(@runs[i..], p) and in_runs(@runs[j..], p.plus(x, y)))
    }

    a = @runs[i]
    b = Run { y: @runs[j].y - y, left: @runs[j].left - x, right: @runs[j].right - x }
    (left, right) = (max(a.left, b.left), min(a.right, b.right))
    if a.y == b.y and left < right { runs.push(Run { y: a.y, left, right }) }
    if (a.y, a.right) < (b.y, b.right) { i += 1 } else { j += 1 }
  }

  Shape { runs }
}

// The rectangle only goes past the origin as far as some point does, on each of its sides.
pub spec fn Shape.touches_sides_past_origin(self, rect: Rect) -> Bool {
  (rect.left >= 0 or any p: Spot { @has(p) and p.x == rect.left })
    and (rect.top >= 0 or any p: Spot { @has(p) and p.y == rect.top })
    and (rect.right <= 1 or any p: Spot { @has(p) and p.x == rect.right - 1 })
    and (rect.bottom <= 1 or any p: Spot { @has(p) and p.y == rect.bottom - 1 })
}

// It has a point on each side of the rectangle.
pub spec fn Shape.touches_all_sides(self, rect: Rect) -> Bool {
  (any p: Spot { @has(p) and p.x == rect.left })
    and (any p: Spot { @has(p) and p.y == rect.top })
    and (any p: Spot { @has(p) and p.x == rect.right - 1 })
    and (any p: Spot { @has(p) and p.y == rect.bottom - 1 })
}

pub fn Shape.bounds(self) -> Rect {
  claim every p: Spot {
    if @has(p) { result.has(p) }
  }

  claim result == nowhere or @touches_all_sides(result)

  var bounds = nowhere
  for run in @runs {
    prove @has(spot(run.left, run.y)), @has(spot(run.right - 1, run.y))
    bounds = bounds.hull(run.rect())
  }

  bounds
}

pub fn Shape.clipped(self, window: Rect) -> Shape {
  claim every p: Spot { result.has(p) == (@has(p) and window.has(p)) }

  first = @runs.partition_point(run => run.y < window.top)
  end = max(first, @runs.partition_point(run => run.y < window.bottom))
  Shape.new(@runs[first..end].map(run => {
    kept = run.rect().intersection(window)
    Run { y: run.y, left: kept.left, right: kept.right }
  }))
}

pub fn Shape.shifted(self, x: Int, y: Int) -> Shape {
  claim every p: Spot { result.has(p) == @has(p.minus(x, y)) }

  Shape { runs: @runs.map(run => Run { y: run.y + y, left: run.left + x, right: run.right + x }) }
}

// Returns the top left corner of each square of this side that fits in the shape.
pub fn Shape.fitting(self, side: Int) -> Shape {
  claim if side >= 1 {
    every p: Spot {
      if result.has(p) { @has_square(p, side) }
    }
  }

  var fits = Shape.new(@runs.map(run => Run { ..run, right: run.right - (side - 1) })), height = 1
  while height < side {
    invariant every corner: Spot {
      every p: Spot {
        if fits.has(corner) and 0 <= p.x - corner.x < side and 0 <= p.y - corner.y < height {
          @has(p)
        }
      }
    }

    step = min(height, side - height)
    fits = fits.followed_by(0, step)
    height += step
  }

  fits
}

pub fn Shape.without(self, other: Shape) -> Shape {
  claim every p: Spot { result.has(p) == (@has(p) and not other.has(p)) }

  var runs = List<Run>(), first = 0
  for i, run in @runs {
    invariant if i < @runs.size {
      (every done in runs { (done.y, done.right) < (@runs[i].y, @runs[i].left) })
        and every k in 0..first {
          (other.runs[k].y, other.runs[k].right) <= (@runs[i].y, @runs[i].left)
        }
    }

    while other.runs.get(first) is some(cut) and (cut.y, cut.right) <= (run.y, run.left) {
      first += 1
    }

    var left = run.left
    for at in first..other.runs.size {
      invariant is_tidy(runs), left >= run.left
      invariant every done in runs {
        (done.y, done.right) < (run.y, left) and (done.y, done.right) <= (run.y, run.right)
      }

      invariant every k in 0..at { (other.runs[k].y, other.runs[k].right) <= (run.y, left) }
      invariant every k in at..other.runs.size {
        (other.runs[k].y, other.runs[k].right) > (run.y, left)
      }

      invariant every p: Spot {
        in_runs(runs, p)
          == ((in_runs(@runs[..i], p) or run.has(p) and p.x < left) and not other.has(p))
      }

      cut = other.runs[at]
      if (cut.y, cut.left) >= (run.y, run.right) { break }
      if left < cut.left { runs.push(Run { y: run.y, left, right: cut.left }) }
      left = cut.right
    }

    if left < run.right { runs.push(Run { ..run, left }) }
  }

  Shape { runs }
}

// Returns the x of the last point in row y that isn't to the right of x.
pub fn Shape.last_up_to(self, x: Int, y: Int) -> Int? {
  claim if result is some(last) { last <= x and @has(spot(last, y)) }

  run = try @runs.get(@runs.partition_point(run => (run.y, run.left) <= (y, x)) - 1)
  if run.y == y { min(x, run.right - 1) } else { none }
}

// Returns the points that are at an end of both their row and their column, in reading order.
pub fn Shape.corners(self) -> List<Point> {
  claim every corner in result { @has(spot(corner.x, corner.y)) }

  var corners = List<Point>()
  for run in @runs {
    for x in [run.left, run.right - 1] {
      if @last_up_to(x, run.y - 1) != x or @last_up_to(x, run.y + 1) != x {
        corners.push(Point { x, y: run.y })
      }
    }
  }

  corners.dedup()
  corners
}
