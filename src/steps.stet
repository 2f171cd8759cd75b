// Picks a few of a brush's points, by which most of its spreading can be done in open ground.

import ./shape { Point, Shape }
import ./spot { spot }

// A flood takes time for each of them.
const max_steps = 8

// Returns the shortest points that aren't the sum of two shorter ones. After those come `spare` of
// the shortest of all, which get past what blocks the others.
pub fn short_steps(brush: Shape, spare: Size) -> List<Point> {
  claim every step in result { brush.has(spot(step.x, step.y)) }

  var near = List<Point>()
  for run in brush.runs {
    invariant every point in near { brush.has(spot(point.x, point.y)) }

    nearest = 0.clamp(run.left, run.right - 1)
    for x in max(nearest - 1, run.left)..min(nearest + 2, run.right) {
      if (x, run.y) != (0, 0) { near.push(Point { x, y: run.y }) }
    }
  }

  near.sort_by_int(length_of)
  var steps = List<Point>()
  for point in near {
    if steps.size == max_steps { break }

    is_sum = steps.any(step => {
      rest = Point { x: point.x - step.x, y: point.y - step.y }
      length_of(rest) < length_of(point) and brush.last_up_to(rest.x, rest.y) == rest.x
    })

    if not is_sum { steps.push(point) }
  }

  steps.extend(near.first_items(spare))
  steps
}

fn length_of(point: Point) -> Int { max(point.x.abs(), point.y.abs()) }
