import ./plain { Shift, hard_above, plan_of, points_of, speckled }
import ./plan { Pass, Tap }

type Side = Int where 0 <= it <= 9

test "any plan gives what stamping its points does" (
  width: Side,
  height: Side,
  seed: Int,
  drawn: [List<(u8, Shift, Shift)>; 4],
) {
  (mask, plan) = (speckled(width, height, seed), plan_of(drawn))
  for operation in Operation.all {
    for margin in plain.margins(seed) {
      expect apply(operation, plan, mask, margin)
        == plain.with_margin(operation, mask, points_of(plan), margin)
    }
  }
}

test "a pixel that one pass moves over the border is brought back by the next" {
  (x, y) = (each(-9, 0, 9), each(-9, 0, 9))
  out = Pass { taps: [Tap { layer: 0, x, y }] }
  back = Pass { taps: [Tap { layer: 1, x: -x, y: -y }] }
  mask = Mask.new(2, 2, [1, 2, 3, 4])
  expect apply(each(Operation.grow, :shrink), Plan { passes: [out, back] }, mask) == mask
}

fn in_parts(
  operation: Operation,
  plan: Plan,
  mask: Mask,
  margin: Margin,
  rows: Size,
  columns: Size,
) -> Mask {
  (recipe, grid) = (Recipe.of(operation, plan, margin), grid_of(mask))
  with_size_of(mask, (edit out) => {
    run_in_parts(recipe, grid, grid.bounds(), rows, columns, edit out)
    last_stage(operation).correct_margin(margin, mask, edit out)
  })
}

test "bands and strips meet without a seam" (
  operation: Operation,
  rows: Side,
  columns: Side,
  seed: Int,
  drawn: [List<(u8, Shift, Shift)>; 4],
) {
  (mask, plan) = (speckled(7, 23, seed), plan_of(drawn))
  for margin in plain.margins(seed) {
    expect in_parts(operation, plan, mask, margin, rows + 1, columns + 1)
      == plain.with_margin(operation, mask, points_of(plan), margin)
  }
}

test "a mask that starts out hard may turn soft at any row, or never" (
  operation: Operation,
  first_soft: Side,
  columns: Side,
  seed: Int,
  drawn: [List<(u8, Shift, Shift)>; 4],
) {
  (mask, plan) = (hard_above(2 * first_soft, 21, 12, seed), plan_of(drawn))
  for margin in plain.margins(seed) {
    expect in_parts(operation, plan, mask, margin, 7, columns + 1)
      == plain.with_margin(operation, mask, points_of(plan), margin)
  }
}

test "a window beyond the border sees what's stamped there" {
  mask = Mask.new(2, 1, [255, each(u8(0), 7)])
  plan = Plan { passes: [Pass { taps: [Tap { layer: 0, x: 1, y: 1 }] }] }
  window = Rect { left: -2, top: -1, right: 1, bottom: 1 }
  expect window_of(Recipe.gathering(plan), grid_of(mask), window)
    == [0, 255, mask.pixels[1], 0, 0, 0]
}

test "a pass with no taps fills a wide row" {
  mask = Mask.filled_by(5000, 1, (_, _) => 7)
  plan = Plan { passes: [Pass { taps: [] }] }
  expect apply(:shrink, plan, mask) == Mask.filled_by(5000, 1, (_, _) => 255)
}

test "any plan closes a mask on a canvas as stamping its points does" (
  first_soft: Side,
  rows: Side,
  columns: Side,
  seed: Int,
  drawn: [List<(u8, Shift, Shift)>; 2],
) {
  same = [(u8(0), Shift(0), Shift(0))]
  (mask, plan) = (hard_above(first_soft, 19, 8, seed), plan_of([drawn[0], drawn[1], same, same]))
  (points, grid) = (points_of(plan), grid_of(mask))
  reach = shape.Shape.of_points(points).bounds()
  expected = plain.apply(:close, mask, points, :unselected)
  expect close_on_canvas(plan, reach, mask) == expected

  recipe = Recipe.closing_on_canvas(plan, reach)
  expect expected == with_size_of(mask, (edit out) => {
    run_in_parts(recipe, grid, grid.bounds(), rows + 1, columns + 1, edit out)
  })
}
