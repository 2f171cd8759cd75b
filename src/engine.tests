import ./plain { Shift, hard_above, plan_of, points_of, speckled }
import ./plan { Pass, Tap }

type Side = Int where 0 <= it <= 9

test "any plan gives what stamping its points does" (
  width: Side,
  height: Side,
  seed: Int,
  drawn: [List<(u8, Shift, Shift)>; 4],
) {
  (mask, plan) = (speckled(width, height, seed), plan_of(drawn))
  for operation in Operation.all {
    expect apply(operation, plan, mask) == plain.apply(operation, mask, points_of(plan))
  }
}

test "a pixel that one pass moves over the border is brought back by the next" {
  (x, y) = (each(-9, 0, 9), each(-9, 0, 9))
  out = Pass { taps: [Tap { layer: 0, x, y }] }
  back = Pass { taps: [Tap { layer: 1, x: -x, y: -y }] }
  mask = Mask.new(2, 2, [1, 2, 3, 4])
  expect apply(each(Operation.grow, :shrink), Plan { passes: [out, back] }, mask) == mask
}

test "bands and strips meet without a seam" (
  operation: Operation,
  rows: Side,
  columns: Side,
  seed: Int,
  drawn: [List<(u8, Shift, Shift)>; 4],
) {
  (mask, plan) = (speckled(7, 23, seed), plan_of(drawn))
  expect run_in_parts(Recipe.of(operation, plan), mask, rows + 1, columns + 1)
    == plain.apply(operation, mask, points_of(plan))
}

test "a mask that starts out hard may turn soft at any row, or never" (
  operation: Operation,
  first_soft: Side,
  columns: Side,
  seed: Int,
  drawn: [List<(u8, Shift, Shift)>; 4],
) {
  (mask, plan) = (hard_above(2 * first_soft, 21, 12, seed), plan_of(drawn))
  expect run_in_parts(Recipe.of(operation, plan), mask, 7, columns + 1)
    == plain.apply(operation, mask, points_of(plan))
}
