import ./plain { Within, brush_of, noise, speckled }

type Side = Int where 1 <= it <= 70
type Few = Int where 1 <= it <= 8
type Near = Within<4>

test "any brush settles where growing again and again does" (
  width: Side,
  height: Few,
  seed: Int,
  points: List<(Near, Near)>,
) {
  (limit, brush) = (noise(width, height, seed), brush_of(points))
  start = speckled(width, height, seed / 2).intersection(limit)
  expected = plain.spread(start, limit, brush.points())
  expect settle(start, limit, brush) == expected
  expect settle(flooded_by_steps(start, limit, brush, seed.floor_mod(4)), limit, brush) == expected
}

// The rounds would cover up for a front that lost pixels, at a great cost in time.
test "the front follows a winding path to its end by itself" {
  brush = each(
    Brush.disc(2),
    Brush.of_mask(Mask.filled_by(7, 7, (x, y) => u8(Int((x + y) % 2 == 0))), 3, 3),
  )

  limit = Mask.filled_by(200, 150, (x, y) => {
    is_bend = if y / 50 % 2 == 0 { x >= 198 } else { x < 2 }
    if y % 50 < 20 or is_bend { u8(255 - y / 60) } else { 0 }
  })

  seed = Mask.filled_by(200, 150, (x, y) => u8(255 * Int(x + y == 0)))
  var reached = copy seed, front = Front.new(grid_of(limit), brush.reach)
  expect grow_window(limit, brush, grid_of(limit).bounds(), edit reached, edit front)
  follow_front(limit, brush, 1 << 60, edit reached, edit front)
  expect reached.get(100, 110) == 254
  expect not grow_window(limit, brush, grid_of(limit).bounds(), edit reached, edit front)
}
