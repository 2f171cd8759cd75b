// Checks that awkward brushes take memory and time in proportion to their size. The proofs say
// nothing about either.

import morph { Brush, Mask }
import random
import tasks { Limits }

// A call may keep this many rows of the mask for each row of the brush.
const rows_kept = 32

data OverBudget { label: Text }

fn main() {
  check_use("a checkered brush", drawn(1000, 1000, (x, y) => (x + y) % 2 == 0), 1000)
  Console.print("using brushes: ok")
}

fn drawn(width: Size, height: Size, has: fn(Int, Int) -> Bool) -> Brush {
  Brush.of_mask(Mask.filled_by(width, height, (x, y) => u8(Int(has(x, y)))), 0, 0)
}

// The brush fits in a square of this side. The mask is soft, so its rows aren't packed.
fn check_use(label: Str, brush: Brush, side: Size) {
  var rng = random.new(1)
  mask = Mask.new(1920, side, rng.bytes(1920 * side))

  // Limited work runs on one core, so this is what each core needs.
  limits = Limits { memory: rows_kept * side * (mask.width + side) }
  grown = tasks.isolated(limits: limits, () => morph.grow(mask, brush)) catch _ {
    fail OverBudget { label }
  }

  if grown != morph.grow(mask, brush) { panic("one core and several gave different masks") }
}
