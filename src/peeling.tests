import ./brush { Brush }
import ./plain { UpTo, Within, points_of, runs_of }
import ./planner
import ./shape { Run }

type Near = Within<6>
type Extent = UpTo<9>

test "a peeled plan is exact for a pile of rectangles" (pile: List<(Near, Near, Extent, Extent)>) {
  shape = Shape.new(runs_of(pile) + [Run { y: 0, left: 0, right: 2 }])
  plan = peeled(shape, 1000) else panic("two points can be peeled")
  expect points_of(plan) == shape.points()
}

test "peeling beats pieces for a disc and for a line at an odd angle" {
  brush = each(Brush.disc(10), Brush.disc(25), Brush.line((-30, -11), (30, 12)))
  expect points_of(brush.plan) == brush.points()
  expect brush.plan.cost() < planner.cheapest(Shape.of_points(brush.points())).cost()
}

test "a plan that isn't cheaper than the limit isn't returned" {
  expect peeled(Shape.of_points(Brush.disc(10).points()), 30) is none
}

test "points as far apart as they can be are peeled without overflow" {
  far = 1 << 30
  corners = [(-far, -far), (far - 30, -far), (-far, far), (far - 30, far)]
  points =
    corners.flat_map(((x, y)) => [0, 1, 3, 7, 12, 20, 30].map(i => Point { x: x + i, y }).list())
  plan = peeled(Shape.of_points(points), 1000) else panic("two points can be peeled")
  expect points_of(plan) == Shape.of_points(points).points()
}
