import ./plain { Shift, plan_of, points_of, speckled }
import ./rect { origin }
import ./shape { Shape }

type Side = Int where 1 <= it <= 9

test "any plan gives what stamping its points does" (
  width: Side,
  height: Side,
  seed: Int,
  drawn: [List<(u8, Shift, Shift)>; 4],
) {
  (mask, plan) = (speckled(width, height, seed), plan_of(drawn))
  reach = Shape.of_points(points_of(plan)).bounds().hull(origin)
  for operation in Operation.all {
    for margin in plain.margins(seed) {
      expect apply(operation, plan, reach, mask, margin)
        == plain.with_margin(operation, mask, points_of(plan), margin)
    }
  }
}

test "a mask is only small if it still is with the brush's reach" {
  mask = speckled(64, 64, 1)
  expect suits(mask, Rect { left: -3, top: -3, right: 4, bottom: 4 })
  expect not suits(speckled(1, 1000, 1), Rect { left: -63, top: 0, right: 1, bottom: 1 })
}
