// Times the slowest calls that README.md gives, on masks of 6000 by 4000. It takes some minutes.

import morph { Brush, Mask }
import ../samples/selections
import ./timer { timed }

const width = 6000
const height = 4000

fn main() {
  time_spreading()

  starburst = Brush.of_mask(
    Mask.filled_by(
      1000,
      1000,
      (x, y) => u8(Int((40.0 * F64(y - 500).atan2(F64(x - 500))).sin() > 0.0)),
    ),
    500,
    500,
  )

  blobs = selections.blobs(width, height)
  ramp = Mask.filled_by(width, height, (x, _) => u8(x * 256 / width))
  bowl =
    Mask.filled_by(width, height, (x, y) => u8(((x - 3000).pow(2) + (y - 2000).pow(2)) / 51_000))
  report("growing blobs by a starburst", () => morph.grow(blobs, starburst))
  report("growing a ramp by it", () => morph.grow(ramp, starburst))
  report("opening a bowl by it", () => morph.open(bowl, starburst))
  full = selections.full(width, height)
  report("spreading by it", () => morph.spread(selections.corner(width, height), full, starburst))

  (line, cut_out) = (Brush.line((0, 0), (9000, 7001)), selections.noise(500, 500))
  report("closing 500 by 500 by a long line", () => morph.close(cut_out, line, :unselected))
}

fn time_spreading() {
  (corner, row) = (selections.corner(width, height), selections.noisy_row(width, height))
  bottom = selections.bottom(width, height)
  limits = [
    ("open ground", row, selections.full(width, height)),
    ("soft blobs", bottom, selections.softened(selections.blobs(width, height))),
    ("noise", bottom, selections.noise(width, height)),
    ("maze", corner, selections.maze(width, height)),
  ]

  for (name, radius, brush) in [
    ("disc 12", 12, Brush.disc(12)),
    ("disc 50", 50, Brush.disc(50)),
    ("1 by 31", 15, Brush.rectangle(1, 31)),
    ("1 by 501", 250, Brush.rectangle(1, 501)),
    ("checks 101", 50, selections.checkered(50)),
    ("checks 301", 150, selections.checkered(150)),
    ("odd line 401", 200, Brush.line((-70, -200), (70, 200))),
  ] {
    for (ground, seed, limit) in limits {
      report("{name}, {ground}", () => morph.spread(seed, limit, brush))
    }

    snake = selections.snake(width, height, radius * 6 / 5, 4)
    report("{name}, grainy snake", () => morph.spread(corner, snake, brush))
  }
}

fn report(name: Str, work: fn() -> Mask fails morph.DifferentSizes) {
  (mask, taken) = timed(work)
  time = "{taken.ms()}".pad_start(6)
  Console.print("{name.pad_end(36)}{time} ms, sum {mask.pixels.sum(level => Int(level))}")
}
