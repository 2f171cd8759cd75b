fn drawn(rows: Str, origin_x: Offset, origin_y: Offset) -> Brush {
  Brush.of_mask(Mask.parse(rows.replace(" ", "\n")), origin_x, origin_y)
}

test "a brush has each given point once, in reading order" (given: List<(i8, i8)>) {
  points = Brush.of_points(given.map(((x, y)) => (Offset(x), Offset(y)))).points()
  var expected = given.map(((x, y)) => Point { x, y }).sorted_by(point => (point.y, point.x))
  expected.dedup()
  expect points == expected
}

test "a drawing's points are measured from its origin" {
  expect drawn("#. .#", 1, 0).points() == [Point { x: -1, y: 0 }, Point { x: 0, y: 1 }]
  expect Brush.of_mask(Mask.new(2, 1, [0, 1]), -4, 7).points() == [Point { x: 5, y: -7 }]
}

test "the ready-made shapes" {
  expect Brush.rectangle(3, 1) == drawn("###", 1, 0)
  expect Brush.rectangle(4, 2) == drawn("#### ####", 2, 1)
  expect Brush.diamond(2) == drawn("..#.. .###. ##### .###. ..#..", 2, 2)
  expect Brush.disc(3) == drawn("...#... .#####. .#####. ####### .#####. .#####. ...#...", 3, 3)
  expect Brush.octagon(3) == drawn("..###.. .#####. ####### ####### ####### .#####. ..###..", 3, 3)
  expect Brush.line((0, 0), (5, -2)) == drawn("....## ..##.. ##....", 0, 2)
}

test "the smallest shapes" {
  dot = drawn("#", 0, 0)
  expect Brush.disc(0) == dot and Brush.diamond(0) == dot and Brush.octagon(0) == dot
  expect Brush.line((0, 0), (0, 0)) == dot
  expect Brush.rectangle(0, 3) == Brush.of_points([])
  expect Brush.rectangle(0, max_reach) == Brush.of_points([])
  expect Brush.rectangle(3, 0) == Brush.of_points([])
}

test "a line has both ends, and is the same from either" (x: i8, y: i8) {
  line = Brush.line((1, 2), (x, y))
  expect line.points().has(Point { x, y })
  expect line.points().has(Point { x: 1, y: 2 })
  expect line == Brush.line((x, y), (1, 2))
}

test "a line has the nearest point to each of its steps" (across: i8, down: i8) {
  steps = max(max(Int(across).abs(), Int(down).abs()), 1)
  expect Brush.line((0, 0), (across, down)) == Brush.of_points(List.filled_by(steps + 1, i => {
    (x, y) = (2 * i * across + steps, 2 * i * down + steps)
    (Offset(x.floor_div(2 * steps)), Offset(y.floor_div(2 * steps)))
  }))
}

test "the longest flat lines" {
  expect Brush.line((-max_reach / 2, 0), (max_reach / 2 - 1, 0)) == Brush.rectangle(max_reach, 1)
  expect Brush.line((max_reach, -1), (-max_reach, 0)).shape.runs
    == [Run { y: -1, left: 1, right: max_reach + 1 }, Run { y: 0, left: -max_reach, right: 1 }]
}

test "only a brush whose plan is costly goes by blocks" {
  expect Brush.disc(120).bulky is not none
  expect Brush.disc(50).bulky is none and Brush.rectangle(300, 300).bulky is none
}
