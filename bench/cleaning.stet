// Times spreading and cleaning on masks of 6000 by 4000. The argument is the radius of a disc to
// use in place of a square of 3 by 3.

import morph { Brush, Mask }
import ../samples/selections
import ./timer { timed }

const width = 6000
const height = 4000

fn main() {
  brush = Env.args().first()?.to_int().map(radius => Brush.disc(radius)) else Brush.rectangle(3, 3)
  blobs = selections.blobs(width, height)

  // Spreading upward is the slower way.
  seed = selections.bottom(width, height)
  for (name, mask) in [
    ("blobs", blobs),
    ("soft blobs", selections.softened(blobs)),
    ("spiral", selections.spiral(width, height)),
    ("maze", selections.maze(width, height)),
    ("noise", selections.noise(width, height)),
  ] {
    times = [
      report("spread", () => morph.spread(seed, mask, brush)),
      report("drop_specks", () => morph.drop_specks(mask, brush, :sides_and_corners)),
      report("fill_holes", () => morph.fill_holes(mask, :sides_and_corners)),
      report("fill_small_holes", () => morph.fill_small_holes(mask, brush, :sides_and_corners)),
    ]

    Console.print("{name.pad_end(10)}  {times.join("  ")}")
  }
}

fn report(name: Str, work: fn() -> Mask fails morph.DifferentSizes) -> Text {
  (mask, taken) = timed(work)
  time = "{taken.ms()}".pad_start(5)
  "{name} {time} ms ({100 * mask.pixels.count(level => level > 0) / mask.pixels.size}%)"
}
