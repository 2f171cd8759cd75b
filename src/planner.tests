import ./brush { Brush }
import ./engine
import ./plain { UpTo, Within, points_of, runs_of, speckled }
import ./plan { pass_cost }
import ./shape { Run }

type Near = Within<6>
type Extent = UpTo<12>
type Count = Int where 1 <= it <= 5

fn expect_exact_plans(shape: Shape) {
  for plan in candidates(shape) { expect points_of(plan) == shape.points() }
  expect cheapest(shape).cost() <= shape.area() + pass_cost
}

test "every plan is exact for every shape in a 3 by 3 square" {
  square = Brush.rectangle(3, 3).points()
  for bits in 0..512 {
    expect_exact_plans(
      Shape.of_points(square.filter(p => ((bits >> (p.y * 3 + p.x + 4)) & 1) == 1))
    )
  }
}

test "every plan is exact for a pile of rectangles" (pile: List<(Near, Near, Extent, Extent)>) {
  expect_exact_plans(Shape.new(runs_of(pile)))
}

test "every plan is exact for points that were swept" (
  seeds: [(Near, Near); 3],
  counts: [Count; 4],
) {
  var shape = Shape.of_points(seeds.map(((x, y)) => Point { x, y }))
  for i, (x, y) in [(1, 0), (0, 1), (1, 1), (-1, 1)] {
    shape = Shape.of_points(shape.points().flat_map(point => {
      List.filled_by(counts[i], n => Point { x: point.x + n * x, y: point.y + n * y })
    }))
  }

  expect_exact_plans(shape)
}

test "every plan for a ready-made brush gives what stamping does" {
  size = each(1, 2, 5, 9)
  brush = each(
    Brush.disc(size),
    Brush.diamond(size),
    Brush.octagon(size),
    Brush.rectangle(2 * size, size + 1),
    Brush.line((1, 2), (-3 * size, size)),
  )

  mask = speckled(14, 11, size)
  (shrunk, grown) = (plain.shrink(mask, brush.points()), plain.grow(mask, brush.points()))
  for plan in candidates(Shape.of_points(brush.points())) {
    expect points_of(plan) == brush.points()
    expect engine.apply(:shrink, plan, mask) == shrunk
    expect engine.apply(:grow, plan, mask) == grown
    expect brush.plan.cost() <= plan.cost()
  }
}

test "a line is built from shorter lines" {
  plan = Brush.line((0, 0), (10, 0)).plan
  expect "{plan}" == "layer 1 = 0(0,0) 0(1,0) 0(2,0) 0(3,0)\nlayer 2 = 1(0,0) 1(4,0) 1(7,0)"
  expect plan.cost() == 11
}

test "a swept brush's cost grows with the logarithm of its size" {
  expect Brush.rectangle(1024, 1024).plan.cost() == 60
  expect Brush.line((0, 0), (-1023, 1023)).plan.cost() == 30
  expect Brush.diamond(256).plan.cost() == 55
  expect Brush.octagon(256).plan.cost() < 100
}

test "a cross is two lines, and a stray point costs one more tap" {
  arms = Brush.line((-32, 0), (31, 0)).points() + Brush.line((0, -32), (0, 31)).points()
  cross = Shape.of_points(arms)
  expect covers(cross).map(cover => cover.rects.size) == [64, 2]
  expect cheapest(cross).cost() == 34
  expect cheapest(Shape.of_points(arms + [Point { x: 9, y: 9 }])).cost() == 35
  expect_exact_plans(cross)
}

test "a disc's cost grows with its radius, and not with its area" {
  radius = each(100, 1000)
  expect Brush.disc(radius).plan.cost() < 4 * radius
}

test "a small disc is a square and its four tips" {
  expect Brush.disc(3).plan.passes.map(pass => pass.taps.size) == [5, 5 + 4]
}

test "an X is two slanted lines" {
  arms = Brush.line((-32, -32), (31, 31)).points() + Brush.line((32, -32), (-31, 31)).points()
  expect cheapest(Shape.of_points(arms)).cost() == 34
  expect_exact_plans(Shape.of_points(arms))
}

test "every plan is exact for stairs among other points" (
  width: Count,
  height: Count,
  steps: Extent,
  goes_left: Bool,
  others: [(Near, Near); 3],
) {
  var runs = others.map(((x, y)) => Run { y, left: x, right: x + 1 })
  for y in 0..(steps + 4) * height {
    left = y / height * if goes_left { -width } else { width }
    runs.push(Run { y, left, right: left + width })
  }

  expect_exact_plans(Shape.new(runs))
}

test "parallel slanted lines share their passes" {
  hatching = List.filled_by(50, i => 3 * i).flat_map(x => Brush.line((x, 0), (x + 63, 63)).points())
  shape = Shape.of_points(hatching + [Point { x: -9, y: 0 }])
  expect cheapest(shape).passes.size == 3
  expect points_of(cheapest(shape)) == shape.points()
}

test "any plan can be given another origin" (
  drawn: [List<(u8, plain.Shift, plain.Shift)>; 4],
  x: Near,
  y: Near,
) {
  plan = plain.plan_of(drawn)
  expect points_of(plan.with_origin(Point { x, y }))
    == points_of(plan).map(point => Point { x: point.x - x, y: point.y - y })
}
