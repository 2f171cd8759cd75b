import ./brush { Brush }

fn steps_of(brush: Brush, spare: Size = 0) -> List<(Int, Int)> {
  short_steps(brush.shape, spare).map(step => (step.x, step.y)).sorted()
}

test "a solid brush steps to its origin's neighbors" {
  expect steps_of(Brush.disc(20)).size == 8
  expect steps_of(Brush.rectangle(1, 51)) == [(0, -1), (0, 1)]
}

test "a line that's nearly upright keeps its first steps sideways" {
  expect steps_of(Brush.line((-1, -21), (1, 21))) == [(-1, -11), (0, -1), (0, 1), (1, 11)]
}

test "a brush with no point but its origin has no steps" {
  expect steps_of(each(Brush.of_points([]), Brush.rectangle(1, 1))) == []
}

test "spare steps are the shortest points" {
  expect Set.of(steps_of(Brush.rectangle(1, 51), 4)) == Set.of([(0, -2), (0, -1), (0, 1), (0, 2)])
}
