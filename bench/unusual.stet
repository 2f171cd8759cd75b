// Times tiny and unusual inputs, which the shortcuts for ordinary selections can't help.

import morph { Brush, Mask }
import ../samples/selections { noise }
import ./timer { best_of }

fn main() {
  report("1 by 1, disc 3", noise(1, 1), Brush.disc(3))
  report("8 by 8, 3 by 3", noise(8, 8), Brush.rectangle(3, 3))
  report("64 by 64, disc 50", noise(64, 64), Brush.disc(50))
  report("64 by 64, disc 300", noise(64, 64), Brush.disc(300))
  report("200 by 200, disc 3", noise(200, 200), Brush.disc(3))
  report("200 by 200, disc 150", noise(200, 200), Brush.disc(150))
  report("640 by 480, disc 3", noise(640, 480), Brush.disc(3))
  report("one row, disc 10", noise(1_000_000, 1), Brush.disc(10))
  report("one column, disc 10", noise(1, 300_000), Brush.disc(10))
  report("30 rows, disc 10", noise(200_000, 30), Brush.disc(10))
  report("30 columns, disc 10", noise(30, 200_000), Brush.disc(10))

  large = noise(6000, 4000)
  slope = Mask.filled_by(6000, 4000, (x, y) => u8((x + y) / 40))
  specks = selections.softened(selections.blobs(6000, 4000, 300))
  for radius in [2, 50, 300] {
    report("noise, disc {radius}", large, Brush.disc(radius))
    report("slope, disc {radius}", slope, Brush.disc(radius))
    report("many specks, disc {radius}", specks, Brush.disc(radius))
  }

  report("noise, 1001 by 1001", large, Brush.rectangle(1001, 1001))
  report("noise, far points", large, Brush.of_points([(-2000, -1500), (0, 0), (2500, 900)]))
}

// Prints the best time to open the mask, and the sum of the result's levels.
fn report(name: Str, mask: Mask, brush: Brush) {
  (opened, best) = best_of(7, () => morph.open(mask, brush))
  sum = opened.pixels.sum(level => Int(level))
  Console.print("{name.pad_end(24)}{best.micros().with_commas().pad_start(10)} us, sum {sum}")
}
