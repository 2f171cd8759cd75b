import ./src/plain { speckled }
import ./src/stamping { is_grown, is_shrunk }

type Side = Int where 0 <= it <= 12
type Near = Int where -7 <= it <= 7

fn drawn(rows: Str) -> Mask { Mask.parse(rows.replace(" ", "\n")) }

fn brush_of(points: [(Near, Near)]) -> Brush {
  Brush.of_points(points.map(((x, y)) => (Offset(x), Offset(y))))
}

fn expect_stamping(mask: Mask, brush: Brush) {
  expect grow(mask, brush) == plain.grow(mask, brush.points())
  expect shrink(mask, brush) == plain.shrink(mask, brush.points())
}

test "any brush gives what stamping does" (
  width: Side,
  height: Side,
  seed: Int,
  points: List<(Near, Near)>,
) {
  expect_stamping(speckled(width, height, seed), brush_of(points))
}

fn grow_and_shrink(mask: Mask, points: [(Near, Near)]) -> (Mask, Mask) {
  tested claim is_grown(result.0, mask, brush_of(points).points())
  tested claim is_shrunk(result.1, mask, brush_of(points).points())

  (grow(mask, brush_of(points)), shrink(mask, brush_of(points)))
}

test "the results meet the definitions that the laws are proved of" (
  width: Side,
  height: Side,
  seed: Int,
  points: List<(Near, Near)>,
) {
  (grown, shrunk) = grow_and_shrink(speckled(width, height, seed), points)
  expect grown.width == width and shrunk.height == height
}

test "rows that end around the edge of a vector block" {
  width = each(1, 31, 125, 126, 127, 128, 129, 255, 256, 257)
  brush = each(Brush.disc(2), Brush.of_points([(-130, 0), (1, 1), (127, -1)]))
  expect_stamping(speckled(width, 4, width), brush)
}

test "growing one pixel draws a lopsided brush as it was drawn, and shrinking finds it again" {
  brush = Brush.of_mask(drawn("### #.. #.."), 0, 0)
  dot = drawn("..... .#... ..... ..... .....")
  stamp = drawn("..... .###. .#... .#... .....")
  expect grow(dot, brush) == stamp
  expect shrink(stamp, brush) == dot
}

test "the border neither grows in nor eats in" {
  expect grow(drawn("... ..."), Brush.disc(1)) == drawn("... ...")
  expect shrink(drawn("### ###"), Brush.disc(1)) == drawn("### ###")
}

test "an empty brush stamps nothing, and fits everywhere" {
  expect grow(drawn("#."), Brush.of_points([])) == drawn("..")
  expect shrink(drawn("#."), Brush.of_points([])) == drawn("##")
}
