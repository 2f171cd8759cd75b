// Times planning, and growing a mask. The arguments are its width and height.

import morph { Brush, Mask }
import random
import ./timer { best_of }

fn main() -> u8 {
  sizes = Env.args().map(arg => Size.of(try arg.to_int()))
  [some(width), some(height)] = sizes else {
    Log.line("usage: bench WIDTH HEIGHT")
    return 2
  }

  var rng = random.new(1)
  mask = Mask.new(width, height, rng.bytes(width * height))
  noise = Mask.filled_by(31, 31, (_, _) => u8(rng.below(2)))
  ring =
    Mask.filled_by(101, 101, (x, y) => u8(Int(1600 <= (x - 50).pow(2) + (y - 50).pow(2) <= 2500)))

  print_row("brush", ["points", "passes", "cost", "planning", "growing"])
  report("square 3", mask, () => Brush.rectangle(3, 3))
  report("square 101", mask, () => Brush.rectangle(101, 101))
  report("square 1001", mask, () => Brush.rectangle(1001, 1001))
  report("octagon 50", mask, () => Brush.octagon(50))
  report("disc 5", mask, () => Brush.disc(5))
  report("disc 50", mask, () => Brush.disc(50))
  report("disc 500", mask, () => Brush.disc(500))
  report("ring 50", mask, () => Brush.of_mask(ring, 50, 50))
  report("noise 31", mask, () => Brush.of_mask(noise, 15, 15))
  0
}

fn report(name: Str, mask: Mask, make: fn() -> Brush) {
  (brush, planning) = best_of(9, make)
  (_, growing) = best_of(9, () => morph.grow(mask, brush))
  plan = brush.plan
  print_row(name, [
    "{brush.points().size}",
    "{plan.passes.size}",
    "{plan.cost()}",
    "{planning}",
    "{growing}",
  ])
}

fn print_row(name: Str, cells: [Text]) {
  Console.print(name.pad_end(12) + cells.map(cell => cell.pad_start(11)).join(""))
}
