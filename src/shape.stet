// Sets of points. They're kept as runs, so a solid shape's size grows only with its height.

import ./rect { Rect, nowhere }

// x goes to the right, and y goes down.
pub data Point { x: Int, y: Int }

// The points `left..right` of row y.
pub data Run { y: Int, left: Int, right: Int }

pub fn Run.rect(self) -> Rect { Rect { left: @left, top: @y, right: @right, bottom: @y + 1 } }

// The runs are in reading order. None is empty, and no two touch, so equal sets have equal runs.
pub type Shape { pub readonly runs: List<Run> }

// Returns the union of some runs, which may be empty, overlap or be out of order.
pub fn Shape.new(take parts: List<Run>) -> Shape {
  parts.retain(part => part.left < part.right)
  parts.sort_by(part => (part.y, part.left))
  var runs = List<Run>()
  for part in parts {
    if edit runs.last() is some(last) and last.y == part.y and part.left <= last.right {
      last.right = max(last.right, part.right)
    } else {
      runs.push(part)
    }
  }

  Shape { runs }
}

pub fn Shape.of_points(points: [Point]) -> Shape {
  Shape.new(points.map(point => Run { y: point.y, left: point.x, right: point.x + 1 }))
}

pub fn Shape.points(self) -> List<Point> {
  var points = List<Point>()
  for run in @runs {
    for x in run.left..run.right { points.push(Point { x, y: run.y }) }
  }

  points
}

pub fn Shape.area(self) -> Int { @runs.sum(run => run.right - run.left) }

// Returns each point p of the shape for which p + (x, y) is in the shape too.
pub fn Shape.followed_by(self, x: Int, y: Int) -> Shape {
  var runs = List<Run>(), i = 0, j = 0
  while i < @runs.size and j < @runs.size {
    a = @runs[i]
    b = Run { y: @runs[j].y - y, left: @runs[j].left - x, right: @runs[j].right - x }
    (left, right) = (max(a.left, b.left), min(a.right, b.right))
    if a.y == b.y and left < right { runs.push(Run { y: a.y, left, right }) }
    if (a.y, a.right) < (b.y, b.right) { i += 1 } else { j += 1 }
  }

  Shape { runs }
}

pub fn Shape.bounds(self) -> Rect {
  var bounds = nowhere
  for run in @runs { bounds = bounds.hull(run.rect()) }
  bounds
}

pub fn Shape.clipped(self, window: Rect) -> Shape {
  Shape.new(@runs.map(run => {
    kept = run.rect().intersection(window)
    Run { y: run.y, left: kept.left, right: kept.right }
  }))
}
