// Plans a shape as two copies of a smaller one and some leftover points, again and again. That
// suits round shapes and slanted lines, whose edges run in more directions than sweeps do.

import ./builder { Builder, taps_on_mask }
import ./plan { Plan }
import ./shape { Point, Shape }
import ./spot { Spot }

// Every step this short is tried, besides those along the shape's edges.
const short_step = 3

// A shape as `inner`, another `inner` that's `step` away, and the points that are left over.
data Peel { step: Point, inner: Shape, leftovers: Shape }

spec fn Peel.has(self, p: Spot) -> Bool {
  @inner.has(p) or @inner.has(p.minus(@step.x, @step.y)) or @leftovers.has(p)
}

// Each peel is of the inner shape of the one before.
spec fn are_nested(peels: [Peel]) -> Bool {
  every i in 1..peels.size {
    every p: Spot { peels[i].has(p) == peels[i - 1].inner.has(p) }
  }
}

// Returns the cheapest plan that it finds, or none if that doesn't cost less than `limit`.
pub fn peeled(shape: Shape, limit: Int) -> Plan? {
  claim if result is some(plan) { plan.is_of(shape) }

  var peels = List<Peel>(), taps = 0, best: Plan? = none, core = shape
  while best_peel(core) is some(peel) {
    invariant if peels.size == 0 {
      core == shape
    } else {
      core == peels[peels.size - 1].inner and every p: Spot { peels[0].has(p) == shape.has(p) }
    }

    taps += 2 + peel.leftovers.area()
    if taps >= limit { break }

    core = peel.inner
    peels.push(peel)
    if taps + core.area() < limit {
      plan = build(peels)
      if plan.cost() < (best?.cost() else limit) { best = plan }
    }
  }

  best
}

fn best_peel(shape: Shape) -> Peel? {
  claim if result is some(peel) {
    every p: Spot { peel.has(p) == shape.has(p) }
  }

  step = try best_step(shape)
  inner = shape.followed_by(step.x, step.y)
  Peel { step, inner, leftovers: shape.without(inner).without(inner.shifted(step.x, step.y)) }
}

fn best_step(shape: Shape) -> Point? {
  area = shape.area()
  var best: (F64, Point)? = none
  for step in steps_to_try(shape) {
    inner = shape.followed_by(step.x, step.y)
    if inner.runs.is_empty() { continue }

    // Each corner of what's left will take about a tap, and each doubling of its area three.
    leftovers = area - 2 * inner.area() + inner.followed_by(step.x, step.y).area()
    estimate = F64(leftovers + edge_steps(inner)) + 3.0 * F64(inner.area()).log2()
    if best is none or best is some((lowest, _)) and estimate < lowest { best = (estimate, step) }
  }

  (try best).1
}

// Counts the places where an edge steps sideways, which is quicker than finding the corners.
fn edge_steps(shape: Shape) -> Int {
  var count = 0
  for i in 1..shape.runs.size {
    (above, run) = (shape.runs[i - 1], shape.runs[i])
    count += Int(above.left != run.left) + Int(above.right != run.right)
  }

  count
}

// Each step goes down or to the right, since its opposite would peel the same.
fn steps_to_try(shape: Shape) -> List<Point> {
  var steps = List<Point>()
  for y in 0..=short_step {
    for x in (if y == 0 { 1 } else { -short_step })..=short_step { steps.push(Point { x, y }) }
  }

  // A step of half an edge leaves the other half for the inner shape.
  for side in [-1, 1] {
    corners = hull_side(shape, side)
    for i in 1..corners.size {
      (x, y) = (corners[i].x - corners[i - 1].x, corners[i].y - corners[i - 1].y)
      count = x.abs().gcd(y)
      steps.push_unique(Point {
        x: x / count * count.ceil_div(2),
        y: y / count * count.ceil_div(2),
      })
    }
  }

  steps
}

// Returns the corners of the convex hull from the shape's first point to its last, on its left side
// for -1 and its right for 1.
fn hull_side(shape: Shape, side: Int) -> List<Point> {
  var corners = List<Point>()
  for run in shape.runs {
    for x in [run.left, run.right - 1] {
      point = Point { x, y: run.y }
      if corners.last() == point { continue }

      while corners.last_items(2) is [a, b] and side * turn(a, b, point) <= 0 { _ = corners.pop() }
      corners.push(point)
    }
  }

  corners
}

// Is positive if going from a to b to c turns clockwise, as seen with y going down.
fn turn(a: Point, b: Point, c: Point) -> Int {
  (b.x - a.x) * (c.y - a.y) - (b.y - a.y) * (c.x - a.x)
}

// Builds the innermost shape from the mask's pixels, and each other from the one inside it.
fn build(peels: [Peel]) -> Plan {
  proved require peels.size > 0, are_nested(peels)
  claim result.can_run(), every p: Spot { result.has(p) == peels[0].has(p) }

  var passes = Builder.new(), stamp = taps_on_mask(peels[peels.size - 1].inner)
  for at, peel in reverse peels {
    invariant every p: Spot {
      passes.has(stamp, p) == if at == 0 { peels[0].has(p) } else { peels[at - 1].inner.has(p) }
    }

    stamp = passes.repeat(stamp, peel.step, 2) + taps_on_mask(peel.leftovers)
    prove every p: Spot { passes.has(stamp, p) == peel.has(p) }
  }

  passes.finish(stamp)
}
