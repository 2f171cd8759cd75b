import ./brush { Brush }
import ./margin { no_margin }
import ./plain { UpTo, Within, hard_above, runs_of }
import ./shape { Run }

type Side = Int where 1 <= it <= 45
type Near = Within<20>
type Extent = UpTo<30>

fn plan_for(shape: Shape) -> BulkyPlan {
  BulkyPlan.of(shape, shape.area()) else panic("the shape has an inside")
}

// Stamping hundreds of points is too slow here, so the engine stands in. checks/ has the rest.
test "a pile of rectangles gives what the engine does" (
  operation: Operation,
  width: Side,
  height: Side,
  seed: Int,
  pile: [(Near, Near, Extent, Extent); 2],
) {
  square = List.filled_by(22, y => Run { y: y - 5, left: -13, right: 9 })
  (mask, shape) = (hard_above(seed % 50, width, height, seed), Shape.new(square + runs_of(pile)))
  (by_blocks, plan) = (plan_for(shape), planner.cheapest(shape))
  for margin in plain.margins(seed) {
    expect apply(operation, by_blocks, mask, margin) == engine.apply(operation, plan, mask, margin)
  }

  expect apply_in_place(:grow, by_blocks, mask) == engine.apply(:grow, plan, mask)
  expect apply_in_place(:shrink, by_blocks, mask) == engine.apply(:shrink, plan, mask)
}

test "a lopsided brush is stamped across the seams of stretches and patches" {
  points = Brush.disc(17).points().map(point => Point { x: point.x + 9, y: point.y - 4 })
    + [Point { x: -30, y: 2 }]
  mask =
    Mask.filled_by(530, 41, (x, y) => if (x * 7 + y * 31) % 499 == 0 { u8(x % 256) } else { 0 })
  shape = Shape.of_points(points)
  operation = each(Operation.grow, :close)
  expect apply(operation, plan_for(shape), mask, no_margin)
    == engine.apply(operation, planner.cheapest(shape), mask)
}
