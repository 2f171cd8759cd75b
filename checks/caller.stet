// Uses every call of the package. slow/release.sh releases it from a project of its own.

import morph { Brush, Mask, Outside, Touch }

fn main() {
  mask = Mask.parse("###.###......\n###.###...#..\n###.###......")
  seed = Mask.filled_by(mask.width, mask.height, (x, _) => u8(255 * Int(x == 0)))
  for brush in [
    Brush.rectangle(3, 3),
    Brush.disc(2),
    Brush.diamond(1),
    Brush.octagon(3),
    Brush.line((2, 0), (9, -4)),
    Brush.of_points([(0, 0), (2, 1)]),
    Brush.of_mask(Mask.new(2, 1, [255, 255]), 0, 0),
  ] {
    Console.print("{brush.points().size} points, at a cost of {brush.plan.cost()}")
    Console.print("{brush.plan.mirrored()}")
    Console.print("{morph.spread(seed, mask, brush)}")
    for outside in Outside.all {
      for done in [
        morph.grow(mask, brush, outside),
        morph.shrink(mask, brush, outside),
        morph.open(mask, brush, outside),
        morph.close(mask, brush, outside),
        morph.inner_outline(mask, brush, outside),
        morph.outer_outline(mask, brush, outside),
        morph.outline(mask, brush, outside),
        morph.drop_specks(mask, brush, :sides, outside),
        morph.fill_small_holes(mask, brush, :sides, outside),
      ] {
        Console.print("{done}")
      }
    }
  }

  for touch in Touch.all {
    filled = morph.fill_holes(mask, touch)
    Console.print("{filled.get(0, 0) else 0} {filled.into_pixels().size}")
  }
}
