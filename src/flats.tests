import random
import ./engine
import ./mask { Mask }
import ./operation { Operation }
import ./plain { points_of }
import ./plan { Pass, Plan, Tap }
import ./recipe { Recipe }
import ./rect { Rect }

type Shift = Int where -70 <= it <= 70
type Step = Int where -1 <= it <= 1

// Each row is long runs of 0 and 255, with now and then a few soft pixels between them.
fn runs_of_levels(width: Size, height: Size, seed: Int) -> Mask {
  var rng = random.new(seed), pixels: List<u8> = [9]
  while pixels.size < width * height {
    pixels.grow_by(rng.below(600), u8(255 * rng.below(2)))
    pixels.grow_by(rng.below(3), u8(rng.below(256)))
  }

  pixels.truncate(width * height)
  Mask.new(width, height, pixels)
}

// It repeats taps, so that it has enough to be tracked and few enough points to stamp.
fn plan_of(first: [(Shift, Step); 2], second: [(Shift, Step); 2]) -> Plan {
  taps_on_mask = first.map(((x, y)) => Tap { layer: 0, x, y })
  taps_on_that = second.map(((x, y)) => Tap { layer: 1, x, y })
  Plan { passes: [Pass { taps: taps_on_mask.repeat(4) }, Pass { taps: taps_on_that.repeat(4) }] }
}

test "skipping flat vectors gives what stamping does" (
  operation: Operation,
  seed: Int,
  first: [(Shift, Step); 2],
  second: [(Shift, Step); 2],
) {
  (mask, plan) = (runs_of_levels(770, 5, seed), plan_of(first, second))
  for margin in plain.margins(seed) {
    expect engine.apply(operation, plan, mask, margin)
      == plain.with_margin(operation, mask, points_of(plan), margin)
  }
}

test "rows are only tracked if they're neither short nor too long" {
  recipe = Recipe.of(:grow, plan_of([(0, 0), (1, 0)], [(0, 0), (0, 1)]))
  (width, is_tracked) = each((100, false), (770, true), (3900, true), (4100, false))
  area = Rect { left: 0, top: 0, right: width, bottom: 5 }
  expect (Tracker.for_layout(Layout.new(recipe, area, area)) is not none) == is_tracked
}
