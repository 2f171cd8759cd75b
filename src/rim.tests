import ./brush { Brush }
import ./plain { UpTo, Within, runs_of }

type Near = Within<20>
type Extent = UpTo<50>

fn square_at(x: Int, y: Int, side: Int) -> List<Run> {
  List.filled_by(side, row => Run { y: y + row, left: x, right: x + side })
}

// Returns the offsets that the split covers from the pixel at (x, y) in a block.
fn covered_from(parts: Split, x: Int, y: Int) -> Shape {
  var runs = parts.squares.flat_map(square => square_at(square.x, square.y, square_side))
  runs.extend(Shape.of_points(parts.points).runs)
  for block in parts.inside.points() {
    runs.append(square_at(block.x * block_side - x, block.y * block_side - y, block_side))
  }

  Shape.new(runs)
}

test "from any pixel of a block, a split covers exactly a pile of rectangles" (
  pile: [(Near, Near, Extent, Extent); 3],
  x: u8,
  y: u8,
) {
  shape = Shape.new(square_at(-3, -5, 22) + runs_of(pile))
  parts = split(shape, shape.area()) else panic("a square of side 22 has an inside")
  expect covered_from(parts, x % block_side, y % block_side) == shape
}

test "a disc's rim is mostly its corners, and four tips" {
  disc = Shape.of_points(Brush.disc(40).points())
  parts = split(disc, 1000) else panic("a disc has an inside")
  expect parts.points.size == 4
  expect parts.squares.size < 2 * disc.corners().size
  for at in 0..block_side { expect covered_from(parts, at, 7 - at) == disc }
}

test "a thin brush isn't split, nor one whose rim takes too many pieces" {
  expect split(Shape.of_points(Brush.rectangle(14, 90).points()), 1000) is none
  expect split(Shape.of_points(Brush.disc(40).points()), 50) is none
}
