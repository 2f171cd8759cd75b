import ./plain { points_of, speckled }
import ./plan { Pass, Tap }

type Side = Int where 0 <= it <= 9
type Shift = Int where -6 <= it <= 6

// Makes any plan of four passes, including wasteful ones that no planner would.
fn plan_of(drawn: [List<(u8, Shift, Shift)>; 4]) -> Plan {
  var passes = List<Pass>()
  for i, taps in drawn {
    passes.push(Pass { taps: taps.map(((back, x, y)) => Tap { layer: i - back % (i + 1), x, y }) })
  }

  Plan { passes }
}

test "any plan gives what stamping its points does" (
  width: Side,
  height: Side,
  seed: Int,
  drawn: [List<(u8, Shift, Shift)>; 4],
) {
  (mask, plan) = (speckled(width, height, seed), plan_of(drawn))
  expect run(plan, :lowest, mask) == plain.shrink(mask, points_of(plan))
  expect run(plan.mirrored(), :highest, mask) == plain.grow(mask, points_of(plan))
}

test "a pixel that one pass moves over the border is brought back by the next" {
  (x, y) = (each(-9, 0, 9), each(-9, 0, 9))
  out = Pass { taps: [Tap { layer: 0, x, y }] }
  back = Pass { taps: [Tap { layer: 1, x: -x, y: -y }] }
  mask = Mask.new(2, 2, [1, 2, 3, 4])
  expect run(Plan { passes: [out, back] }, each(Extreme.all), mask) == mask
}

test "bands meet without a seam" (rows: Side, seed: Int, drawn: [List<(u8, Shift, Shift)>; 4]) {
  (mask, plan) = (speckled(7, 23, seed), plan_of(drawn))
  expect run_in_bands(plan, :lowest, mask, rows + 1) == plain.shrink(mask, points_of(plan))
}
