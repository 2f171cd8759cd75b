import ./plain { Within, brush_of }

type Side = Int where 1 <= it <= 6
type Near = Within<5>

test "closing a point at a time gives what a padded mask does" (
  width: Side,
  height: Side,
  seed: Int,
  points: List<(Near, Near)>,
) {
  mask = plain.noise(width, height, seed)
  brush = brush_of(points)
  expect closed_by_points(mask, brush) == plain.apply(:close, mask, brush.points(), :unselected)
}
