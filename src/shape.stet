// Sets of points. They're kept as runs, so a solid shape's size grows only with its height.

import ./rect { Rect, nowhere }

// x goes to the right, and y goes down.
pub data Point { x: Int, y: Int }

// The points `left..right` of row y.
pub data Run { y: Int, left: Int, right: Int }

pub fn Run.rect(self) -> Rect { Rect { left: @left, top: @y, right: @right, bottom: @y + 1 } }

// The runs are in reading order. None is empty, and no two touch, so equal sets have equal runs.
pub type Shape { pub readonly runs: List<Run> }

// Returns the union of some runs, which may be empty, overlap or be out of order.
pub fn Shape.new(take parts: List<Run>) -> Shape {
  parts.retain(part => part.left < part.right)
  parts.sort_by(part => (part.y, part.left))
  var runs = List<Run>()
  for part in parts {
    if edit runs.last() is some(last) and last.y == part.y and part.left <= last.right {
      last.right = max(last.right, part.right)
    } else {
      runs.push(part)
    }
  }

  Shape { runs }
}

pub fn Shape.of_points(points: [Point]) -> Shape {
  Shape.new(points.map(point => Run { y: point.y, left: point.x, right: point.x + 1 }))
}

pub fn Shape.points(self) -> List<Point> {
  var points = List<Point>()
  for run in @runs {
    for x in run.left..run.right { points.push(Point { x, y: run.y }) }
  }

  points
}

pub fn Shape.area(self) -> Int { @runs.sum(run => run.right - run.left) }

// Returns each point p of the shape for which p + (x, y) is in the shape too.
pub fn Shape.followed_by(self, x: Int, y: Int) -> Shape {
  var runs = List<Run>(), i = 0, j = 0
  while i < @runs.size and j < @runs.size {
    a = @runs[i]
    b = Run { y: @runs[j].y - y, left: @runs[j].left - x, right: @runs[j].right - x }
    (left, right) = (max(a.left, b.left), min(a.right, b.right))
    if a.y == b.y and left < right { runs.push(Run { y: a.y, left, right }) }
    if (a.y, a.right) < (b.y, b.right) { i += 1 } else { j += 1 }
  }

  Shape { runs }
}

pub fn Shape.bounds(self) -> Rect {
  var bounds = nowhere
  for run in @runs { bounds = bounds.hull(run.rect()) }
  bounds
}

pub fn Shape.clipped(self, window: Rect) -> Shape {
  Shape.new(@runs.map(run => {
    kept = run.rect().intersection(window)
    Run { y: run.y, left: kept.left, right: kept.right }
  }))
}

pub fn Shape.shifted(self, x: Int, y: Int) -> Shape {
  Shape { runs: @runs.map(run => Run { y: run.y + y, left: run.left + x, right: run.right + x }) }
}

// Returns the top left corner of each square of this side that fits in the shape.
pub fn Shape.fitting(self, side: Int) -> Shape {
  var fits = Shape.new(@runs.map(run => Run { ..run, right: run.right - (side - 1) })), height = 1
  while height < side {
    step = min(height, side - height)
    fits = fits.followed_by(0, step)
    height += step
  }

  fits
}

pub fn Shape.without(self, other: Shape) -> Shape {
  var runs = List<Run>(), first = 0
  for run in @runs {
    while other.runs.get(first) is some(cut) and (cut.y, cut.right) <= (run.y, run.left) {
      first += 1
    }

    var left = run.left
    for cut in other.runs[first..] {
      if (cut.y, cut.left) >= (run.y, run.right) { break }
      if left < cut.left { runs.push(Run { y: run.y, left, right: cut.left }) }
      left = cut.right
    }

    if left < run.right { runs.push(Run { ..run, left }) }
  }

  Shape { runs }
}

// Returns the x of the last point in row y that isn't to the right of x.
pub fn Shape.last_up_to(self, x: Int, y: Int) -> Int? {
  run = try @runs.get(@runs.partition_point(run => (run.y, run.left) <= (y, x)) - 1)
  if run.y == y { min(x, run.right - 1) } else { none }
}

// Returns the points that are at an end of both their row and their column, in reading order.
pub fn Shape.corners(self) -> List<Point> {
  var corners = List<Point>()
  for run in @runs {
    for x in [run.left, run.right - 1] {
      if @last_up_to(x, run.y - 1) != x or @last_up_to(x, run.y + 1) != x {
        corners.push(Point { x, y: run.y })
      }
    }
  }

  corners.dedup()
  corners
}
