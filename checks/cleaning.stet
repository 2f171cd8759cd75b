// Checks spreading and cleaning in an optimized build, against a plain search of a level at a time.
// On masks of 6000 by 4000, it also holds them to budgets of time and memory.

import morph { Brush, Mask, Outside, Point, Touch }
import random
import ../samples/selections
import ./cases
import ./limited

// A call may take this many masks' worth of memory, counting its result.
const masks_kept = 4

const square = [-1, 0, 1].flat_map(y => [-1, 0, 1].map(x => Point { x, y }))

type Operation = spread | drop_specks | fill_holes | fill_small_holes

data Case {
  label: Text,
  seed: Mask,
  mask: Mask,
  brush: Brush,
  touch: Touch = :sides_and_corners,
  outside: Outside = :ignored,
}

fn main() {
  for seed in 0..200 { check_generated(seed) }
  Console.print("generated cases: ok")

  // The times are about ten times what the slowest operation takes.
  (width, height) = (6000, 4000)
  check_large("blobs", selections.blobs(width, height), 1s)
  check_large("a cut-out of blobs", selections.blobs(width, height), 1s, :unselected)
  check_large("a spiral", selections.spiral(width, height), 5s)
  check_large("a maze", selections.maze(width, height), 6s)
  check_large("noise", selections.noise(width, height), 25s)
}

fn check_generated(number: Int) {
  var rng = random.new(number)
  mask = cases.generated(number).mask
  side = 1 + rng.below(14)
  drawing = Mask.filled_by(side, 1 + rng.below(side), (_, _) => u8(rng.below(4)))
  case = Case {
    label: "seed {number}",
    seed: Mask.filled_by(mask.width, mask.height, (_, _) => {
      u8(if rng.below(2000) == 0 { rng.below(256) } else { 0 })
    }),
    mask,
    brush: Brush.of_mask(drawing, rng.below(side + 2) - 1, rng.below(drawing.height + 2) - 1),
    touch: Touch.all[rng.below(2)],
  }

  for operation in Operation.all {
    found = case.run(operation)
    for level in [1, 1 + rng.below(255), 255] { case.check_level(operation, found, u8(level)) }
  }

  cut_out = Case { ..case, outside: :unselected }
  for operation in [Operation.drop_specks, :fill_small_holes] {
    found = cut_out.run(operation)
    cut_out.check_level(operation, found, u8(1 + rng.below(255)))
  }
}

fn check_large(label: Str, mask: Mask, time: Duration, outside: Outside = :ignored) {
  seed = Mask.filled_by(mask.width, mask.height, (_, y) => u8(255 * Int(y >= mask.height - 2)))
  case = Case { label, seed, mask, brush: Brush.rectangle(3, 3), outside }
  memory = masks_kept * mask.pixels.size
  for operation in Operation.all {
    found = limited.run("{operation.name} on {label}", memory, time, () => case.run(operation))

    // On noise, the pieces at this level are just joining up, and so wind the most.
    case.check_level(operation, found, 150)
  }

  Console.print("{label}: ok")
}

fn Case.run(self, operation: Operation) -> Mask {
  match operation {
    :spread => morph.spread(@seed, @mask, @brush)
    :drop_specks => morph.drop_specks(@mask, @brush, @touch, @outside)
    :fill_holes => morph.fill_holes(@mask, @touch)
    :fill_small_holes => morph.fill_small_holes(@mask, @brush, @touch, @outside)
  }
}

fn Case.check_level(self, operation: Operation, found: Mask, level: u8) {
  (width, height) = (@mask.width, @mask.height)
  hard = Mask.new(width, height, @mask.pixels.map(pixel => u8(255 * Int(pixel >= level))))
  is_filling = operation is :fill_holes | :fill_small_holes
  starts = match operation {
    :spread => @seed.pixels.map(pixel => pixel >= level)
    :drop_specks => morph.open(hard, @brush, @outside).pixels.map(pixel => pixel > 0)
    :fill_holes => List.filled_by(width * height, at => is_on_border(hard, at))
    :fill_small_holes => {
      closed = morph.close(hard, @brush, @outside)
      List.filled_by(width * height, at => is_on_border(hard, at) or closed.pixels[at] == 0)
    }
  }

  do_corners_touch = (@touch is :sides_and_corners) != is_filling
  steps = if operation is :spread {
    @brush.points()
  } else {
    square.filter(step => do_corners_touch or step.x == 0 or step.y == 0)
  }

  for at, is_reached in reached(hard, if is_filling { 0 } else { 255 }, starts, steps) {
    if (found.pixels[at] >= level) != (is_reached != is_filling) {
      panic(
        "{operation.name} is wrong at level {level}, with {@label} and the outside {@outside.name}"
      )
    }
  }
}

fn is_on_border(mask: Mask, at: Int) -> Bool {
  (x, y) = (at % mask.width, at / mask.width)
  x == 0 or y == 0 or x == mask.width - 1 or y == mask.height - 1
}

// Finds where the steps lead from the starts, on pixels of just one level.
fn reached(mask: Mask, level: u8, starts: [Bool], steps: [Point]) -> List<Bool> {
  var seen = List.filled(starts.size, false), waiting = List<Int>()
  for first, is_start in starts {
    if not is_start or seen[first] or mask.pixels[first] != level { continue }

    seen[first] = true
    waiting.push(first)
    while waiting.pop() is some(at) {
      for step in steps {
        (x, y) = (at % mask.width + step.x, at / mask.width + step.y)
        if mask.get(x, y) == level and not seen[y * mask.width + x] {
          seen[y * mask.width + x] = true
          waiting.push(y * mask.width + x)
        }
      }
    }
  }

  seen
}
