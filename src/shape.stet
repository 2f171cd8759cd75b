// Sets of points. They're kept as runs, so a solid shape's size grows only with its height.

// x goes to the right, and y goes down.
pub data Point { x: Int, y: Int }

// The points `left..right` of row y.
pub data Run { y: Int, left: Int, right: Int }

// The runs are in reading order. None is empty, and no two touch, so equal sets have equal runs.
pub type Shape { pub readonly runs: List<Run> }

// Returns the union of some runs, which may be empty, overlap or be out of order.
pub fn Shape.new(take parts: List<Run>) -> Shape {
  parts.retain(part => part.left < part.right)
  parts.sort_by(part => (part.y, part.left))
  var runs = List<Run>()
  for part in parts {
    if edit runs.last() is some(last) and last.y == part.y and part.left <= last.right {
      last.right = max(last.right, part.right)
    } else {
      runs.push(part)
    }
  }

  Shape { runs }
}

pub fn Shape.of_points(points: [Point]) -> Shape {
  Shape.new(points.map(point => Run { y: point.y, left: point.x, right: point.x + 1 }))
}

pub fn Shape.points(self) -> List<Point> {
  var points = List<Point>()
  for run in @runs {
    for x in run.left..run.right { points.push(Point { x, y: run.y }) }
  }

  points
}
