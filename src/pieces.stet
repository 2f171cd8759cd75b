// Splits a shape into slanted lines and rectangles, which may overlap. A row or a column is a
// rectangle too, and so is a leftover point.

import ./rect { Rect }
import ./shape { Point, Run, Shape }
import ./sweeps { Line }

// With fewer steps, stairs are no cheaper than their separate points.
const min_steps = 8

// A slanted line, made of equal rectangles that touch at their corners.
pub data Stairs { first: Rect, line: Line }

// The rectangles go from small to large, so that each can build on the tiles of those before it.
pub data Cover { stairs: List<Stairs> = [], rects: List<Rect> }

// Returns each way that's known to cover exactly the shape.
pub fn covers(shape: Shape) -> List<Cover> {
  var found = List<Cover>()
  for rects in [rows(shape), rectangles(shape)] {
    by_size = rects.sorted_by(rect => (rect.width() * rect.height(), rect.top))
    found.push_unique(Cover { rects: by_size })
    found.push_unique(with_stairs(by_size))
  }

  found
}

// Of two equal rectangles, the higher has to come first.
fn with_stairs(rects: [Rect]) -> Cover {
  var stairs = List<Stairs>(), unused = Set.of(rects)
  all = Set.of(rects)
  for first in rects {
    for x in [first.width(), -first.width()] {
      y = first.height()
      if all.has(first.shifted(-x, -y)) { continue }

      var count = 1
      while all.has(first.shifted(count * x, count * y)) { count += 1 }
      if count < min_steps { continue }

      stairs.push(Stairs { first, line: Line { step: Point { x, y }, count } })
      for i in 0..count { _ = unused.swap_remove(first.shifted(i * x, i * y)) }
    }
  }

  Cover { stairs, rects: rects.filter(rect => unused.has(rect)) }
}

fn rows(shape: Shape) -> List<Rect> { shape.runs.map(run => run.rect()) }

// Stretches each run up and down as far as it stays in the shape.
pub fn rectangles(shape: Shape) -> List<Rect> {
  runs = shape.runs[..]
  var tops = runs.map(run => run.y), bottoms = runs.map(run => run.y)
  for i, run in runs { tops[i] = farthest_row(runs, run, -1, tops) }
  for i, run in reverse runs { bottoms[i] = farthest_row(runs, run, 1, bottoms) }

  var found = Set<Rect>()
  for i, run in runs {
    found.add(Rect { left: run.left, top: tops[i], right: run.right, bottom: bottoms[i] + 1 })
  }

  found.keys()
}

// Returns the last row that a run can be stretched to. `known` has the answers for the runs in that
// direction, and a run goes at least as far as any that contains it.
fn farthest_row(runs: [Run], run: Run, direction: Int, known: [Int]) -> Int {
  var y = run.y
  while find_containing(runs, Run { ..run, y: y + direction }) is some(i) { y = known[i] }
  y
}

fn find_containing(runs: [Run], part: Run) -> Size? {
  i = runs.partition_point(run => (run.y, run.right) < (part.y, part.right))
  run = try runs.get(i)
  if run.y == part.y and run.left <= part.left { i } else { none }
}
