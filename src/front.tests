import ./mask { Mask, grid_of }
import ./plain

type Side = Int where 1 <= it <= 150
type Few = Int where 1 <= it <= 5

test "each pixel that rose comes out once, and the highest come first" (
  width: Side,
  height: Few,
  seed: Int,
) {
  (mask, reach) =
    (plain.noise(width, height, seed), Rect { left: -1, top: -1, right: 2, bottom: 2 })
  (blank, full) = (List.filled(width * height, u8(0)), List.filled(width * height, u8(255)))
  var front = Front.new(grid_of(mask), reach)
  for y in 0..height {
    offers = mask.pixels[y * width..]
    has_any = front.add_rising(y * width, (y + 1) * width, blank, full, :levels(offers))
    expect has_any == offers[..width].any(level => level > 0)
  }

  expect front.added == mask.pixels.count(level => level > 0)

  var taken = copy blank, runs = List<Run>(), last: u8 = 255
  while last > 0 {
    level = front.take_runs(grid_of(mask), edit runs)
    expect level <= last
    for run in runs {
      for edit pixel in taken.chunk(run.y, width)[run.left..run.right] {
        expect pixel == 0
        pixel = level
      }
    }

    last = level
  }

  expect taken == mask.pixels
}
