import ./plain

type Side = Int where 1 <= it <= 6
type Near = Int where -5 <= it <= 5

test "closing a point at a time gives what a padded mask does" (
  width: Side,
  height: Side,
  seed: Int,
  points: List<(Near, Near)>,
) {
  mask = plain.noise(width, height, seed)
  brush = Brush.of_points(points.map(((x, y)) => (brushes.Offset(x), brushes.Offset(y))))
  expect closed_by_points(mask, brush) == plain.apply(:close, mask, brush.points(), :unselected)
}
