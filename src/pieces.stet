// Covers a shape with rectangles, which may overlap. A row is a rectangle too, and so is a point.

import ./rect { Rect }
import ./shape { Run, Shape }

pub fn rows(shape: Shape) -> List<Rect> {
  shape.runs.map(run => Rect { left: run.left, top: run.y, right: run.right, bottom: run.y + 1 })
}

// Stretches each run up and down as far as it stays in the shape.
pub fn rectangles(shape: Shape) -> List<Rect> {
  runs = shape.runs[..]
  var tops = runs.map(run => run.y), bottoms = runs.map(run => run.y)
  for i, run in runs { tops[i] = farthest_row(runs, run, -1, tops) }
  for i, run in reverse runs { bottoms[i] = farthest_row(runs, run, 1, bottoms) }

  var found = Set<Rect>()
  for i, run in runs {
    found.add(Rect { left: run.left, top: tops[i], right: run.right, bottom: bottoms[i] + 1 })
  }

  found.keys()
}

// Returns the last row that a run can be stretched to. `known` has the answers for the runs in that
// direction, and a run goes at least as far as any that contains it.
fn farthest_row(runs: [Run], run: Run, direction: Int, known: [Int]) -> Int {
  var y = run.y
  while find_containing(runs, Run { ..run, y: y + direction }) is some(i) { y = known[i] }
  y
}

fn find_containing(runs: [Run], part: Run) -> Size? {
  i = runs.partition_point(run => (run.y, run.right) < (part.y, part.right))
  run = try runs.get(i)
  if run.y == part.y and run.left <= part.left { i } else { none }
}
