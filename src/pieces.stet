// Splits a shape into slanted lines and rectangles, which may overlap. A row or a column is a
// rectangle too, and so is a leftover point.

import ./rect { Rect }
import ./shape { Point, Run, Shape, in_runs }
import ./spot { Spot }
import ./sweeps { Line }

// With fewer steps, stairs are no cheaper than their separate points.
const min_steps = 8

// A slanted line, made of equal rectangles that touch at their corners.
pub data Stairs { first: Rect, line: Line }

// The rectangles go from small to large, so that each can build on the tiles of those before it.
pub data Cover { stairs: List<Stairs> = [], rects: List<Rect> }

pub spec fn Stairs.has(self, p: Spot) -> Bool {
  any i in 0..@line.count { @first.has(p.minus(i * @line.step.x, i * @line.step.y)) }
}

pub spec fn in_stairs(all: [Stairs], p: Spot) -> Bool {
  any stairs in all { stairs.has(p) }
}

pub spec fn in_rects(rects: [Rect], p: Spot) -> Bool {
  any rect in rects { rect.has(p) }
}

pub spec fn Cover.has(self, p: Spot) -> Bool { in_rects(@rects, p) or in_stairs(@stairs, p) }

pub spec fn are_solid(rects: [Rect]) -> Bool {
  every rect in rects { rect.left < rect.right and rect.top < rect.bottom }
}

// None of its pieces is empty.
pub spec fn Cover.is_solid(self) -> Bool {
  are_solid(@rects)
    and every stairs in @stairs { are_solid([stairs.first]) and stairs.line.count >= 1 }
}

pub spec fn Cover.is_of(self, shape: Shape) -> Bool {
  @is_solid() and every p: Spot { @has(p) == shape.has(p) }
}

// Returns each way that's known to cover exactly the shape.
pub fn covers(shape: Shape) -> List<Cover> {
  claim every cover in result { cover.is_of(shape) }

  var found = List<Cover>()
  for rects in [rows(shape), rectangles(shape)] {
    by_size = rects.sorted_by(rect => (rect.width() * rect.height(), rect.top))
    prove are_solid(by_size), every p: Spot { in_rects(by_size, p) == shape.has(p) }
    found.push_unique(Cover { rects: by_size })
    found.push_unique(with_stairs(by_size))
  }

  found
}

// Of two equal rectangles, the higher has to come first.
fn with_stairs(rects: [Rect]) -> Cover {
  proved require are_solid(rects)
  claim result.is_solid()
  claim every p: Spot { result.has(p) == in_rects(rects, p) }

  var stairs = List<Stairs>(), unused = Set.of(rects)
  all = Set.of(rects)
  for first in rects {
    invariant replace_some(stairs, rects, unused)

    for x in [first.width(), -first.width()] {
      invariant replace_some(stairs, rects, unused)

      y = first.height()
      if all.has(first.shifted(-x, -y)) { continue }

      var count = 1
      while all.has(first.shifted(count * x, count * y)) {
        invariant count >= 1
        invariant every i in 0..count {
          every p: Spot {
            if first.has(p.minus(i * x, i * y)) { in_rects(rects, p) }
          }
        }

        count += 1
      }

      if count < min_steps { continue }

      stairs.push(Stairs { first, line: Line { step: Point { x, y }, count } })
      for i in 0..count {
        invariant replace_some(stairs, rects, unused)

        prove every p: Spot {
          if first.has(p.minus(i * x, i * y)) { stairs[stairs.size - 1].has(p) }
        }

        _ = unused.swap_remove(first.shifted(i * x, i * y))
      }
    }
  }

  Cover { stairs, rects: rects.filter(rect => unused.has(rect)) }
}

// The stairs stay within the rectangles, and cover all of those that are no longer `unused`.
spec fn replace_some(stairs: [Stairs], rects: [Rect], unused: Set<Rect>) -> Bool {
  (every each in stairs { are_solid([each.first]) and each.line.count >= 1 })
    and (every p: Spot {
      if in_stairs(stairs, p) { in_rects(rects, p) }
    })
    and every rect in rects {
      unused.has(rect) or every p: Spot {
        if rect.has(p) { in_stairs(stairs, p) }
      }
    }
}

fn rows(shape: Shape) -> List<Rect> {
  claim are_solid(result), every p: Spot { in_rects(result, p) == shape.has(p) }

  shape.runs.map(run => run.rect())
}

// The runs have all that `run` passes over on its way to row y, which is in that direction.
spec fn stretches(runs: [Run], run: Run, direction: Int, y: Int) -> Bool {
  (if direction > 0 { y >= run.y } else { y <= run.y }) and every p: Spot {
    if run.left <= p.x < run.right and min(y, run.y) <= p.y <= max(y, run.y) { in_runs(runs, p) }
  }
}

spec fn all_stretch(runs: [Run], direction: Int, ends: [Int]) -> Bool {
  ends.size == runs.size and every i, run in runs { stretches(runs, run, direction, ends[i]) }
}

// Stretches each run up and down as far as it stays in the shape.
pub fn rectangles(shape: Shape) -> List<Rect> {
  claim are_solid(result), every p: Spot { in_rects(result, p) == shape.has(p) }

  runs = shape.runs[..]
  var tops = runs.map(run => run.y), bottoms = runs.map(run => run.y)
  for i, run in runs { tops[i] = farthest_row(runs, run, -1, tops) }

  for i, run in reverse runs { bottoms[i] = farthest_row(runs, run, 1, bottoms) }

  var found = Set<Rect>()
  for i, run in runs {
    invariant every rect in found {
      are_solid([rect]) and every p: Spot {
        if rect.has(p) { shape.has(p) }
      }
    }

    invariant every p: Spot {
      if in_runs(runs[..i], p) {
        any rect in found { rect.has(p) }
      }
    }

    found.add(Rect { left: run.left, top: tops[i], right: run.right, bottom: bottoms[i] + 1 })
  }

  found.keys()
}

// Returns the last row that a run can be stretched to. `known` has the answers for the runs in that
// direction, and a run goes at least as far as any that contains it.
fn farthest_row(runs: [Run], run: Run, direction: Int, known: [Int]) -> Int {
  proved require direction is -1 | 1, runs.has(run), all_stretch(runs, direction, known)
  claim stretches(runs, run, direction, result)

  var y = run.y
  while find_containing(runs, Run { ..run, y: y + direction }) is some(i) { y = known[i] }

  y
}

fn find_containing(runs: [Run], part: Run) -> Size? {
  claim if result is some(i) {
    i < runs.size
      and runs[i].y == part.y
      and runs[i].left <= part.left
      and part.right <= runs[i].right
  }

  i = runs.partition_point(run => (run.y, run.right) < (part.y, part.right))
  run = try runs.get(i)
  if run.y == part.y and run.left <= part.left { i } else { none }
}
