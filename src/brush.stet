// Brushes, and the ways to make one.

import ./bulky { BulkyPlan }
import ./mask { Mask, unselected }
import ./plan { Plan }
import ./planner
import ./rect { Rect, origin }
import ./shape { Point, Run, Shape, add_point, in_points, in_runs }
import ./spot { Spot, spot }
import ./stamping { can_land, is_inside }
import ./thin_line { is_on_line }

// Within this distance of the origin, the number of points in a brush always fits in an Int.
const max_reach = 1 << 30

// A plan that costs more than this is usually slower than working in blocks.
pub const bulky_cost = 300

pub type Offset = Int where -max_reach <= it <= max_reach
pub type Length = Int where 0 <= it <= max_reach

// A set of points, each an offset from the brush's origin. The origin is what's placed on a pixel,
// and it needn't be one of the points. A brush is planned as it's made, so keep one to use it
// again.
pub type Brush {
  internal readonly shape: Shape,
  internal readonly reach: Rect,
  internal readonly bulky: BulkyPlan?,
  pub readonly plan: Plan,
}
  claim @plan.is_of(@shape)
  claim if @bulky is some(by_blocks) { by_blocks.is_of(@shape) }
  claim every p: Spot {
    if @shape.has(p) { @reach.has(p) }
  }

  claim @reach.has(spot(0, 0)), @shape.touches_sides_past_origin(@reach)

pub Brush is Equal

internal spec fn Brush.has(self, p: Spot) -> Bool { @shape.has(p) }

// The list has just the brush's points, in any order.
internal spec fn Brush.is_listed_by(self, points: [Point]) -> Bool {
  every p: Spot { in_points(points, p) == @has(p) }
}

fn Brush.of_shape(take shape: Shape) -> Brush {
  claim result.shape == old shape

  Brush.with_plan(planner.refined(shape), shape)
}

fn Brush.with_plan(take plan: Plan, take shape: Shape) -> Brush {
  proved require plan.is_of(shape)
  claim result.shape == old shape

  // On a mask where nothing can be skipped, each piece of the rim is a tap.
  bulky = if plan.cost() > bulky_cost { BulkyPlan.of(shape, 2 * plan.cost()) } else { none }
  Brush { plan, bulky, reach: shape.bounds().hull(origin), shape }
}

// Takes (x, y) pairs in any order, and ignores repeats.
pub fn Brush.of_points(points: [(Offset, Offset)]) -> Brush {
  claim every p: Spot {
    result.has(p) == any given in points { p == spot(given.0, given.1) }
  }

  Brush.of_shape(Shape.of_points(points.map(((x, y)) => Point { x, y })))
}

spec fn is_drawn(mask: Mask, p: Spot) -> Bool {
  is_inside(mask, p.x, p.y) and stamping.level(mask, p.x, p.y) > 0
}

// Takes every pixel that's at least partly selected. The origin may be outside the mask.
pub fn Brush.of_mask(mask: Mask, origin_x: Offset, origin_y: Offset) -> Brush {
  claim every p: Spot { result.has(p) == is_drawn(mask, p.plus(origin_x, origin_y)) }

  var runs = List<Run>()
  for i, level in mask.pixels {
    invariant every p: Spot {
      pixel = p.plus(origin_x, origin_y)
      in_runs(runs, p) == (is_drawn(mask, pixel) and pixel.y * mask.width + pixel.x < i)
    }

    if level == unselected { continue }
    add_point(edit runs, i % mask.width - origin_x, i / mask.width - origin_y)
  }

  Brush.of_shape(Shape.new(runs))
}

// The origin is in the middle. An even side has its extra point to the left or above.
pub fn Brush.rectangle(width: Length, height: Length) -> Brush {
  claim every p: Spot {
    result.has(p) == (0 <= p.x + width / 2 < width and 0 <= p.y + height / 2 < height)
  }

  if width == 0 { return Brush.of_points([]) }

  left = -(width / 2)
  runs = List.filled_by(height, row => Run { y: row - height / 2, left, right: left + width })
  prove every p: Spot {
    if 0 <= p.y + height / 2 < height { runs[p.y + height / 2].y == p.y }
  }

  Brush.of_shape(Shape.new(runs))
}

// Has the points where x² + y² <= radius².
pub fn Brush.disc(radius: Length) -> Brush {
  claim every p: Spot { result.has(p) == (p.x * p.x + p.y * p.y <= radius * radius) }

  centered_rows(radius, y => (radius * radius - y * y).isqrt())
}

// Has the points where |x| + |y| <= radius.
pub fn Brush.diamond(radius: Length) -> Brush {
  claim every p: Spot { result.has(p) == (max(p.x, -p.x) + max(p.y, -p.y) <= radius) }

  centered_rows(radius, y => radius - y.abs())
}

// A nearly regular octagon, whose flat sides are `radius` from the origin.
pub fn Brush.octagon(radius: Length) -> Brush {
  // Its slanted sides are that far too.
  claim every p: Spot {
    (x, y) = (max(p.x, -p.x), max(p.y, -p.y))
    result.has(p) == (x <= radius and y <= radius and (x + y) * (x + y) <= 2 * radius * radius)
  }

  diagonal = (2 * radius * radius).isqrt()
  prove every p: Spot {
    distance = max(p.x, -p.x) + max(p.y, -p.y)
    (distance <= diagonal) == (distance * distance <= 2 * radius * radius)
  }

  centered_rows(radius, y => min(radius, diagonal - y.abs()))
}

// A thin line at any angle, including both of its ends.
pub fn Brush.line(from: (Offset, Offset), to: (Offset, Offset)) -> Brush {
  claim every p: Spot {
    result.has(p) == is_on_line(spot(to.0 - from.0, to.1 - from.1), p.minus(from.0, from.1))
  }

  Brush.of_shape(thin_line.shape_of(to.0 - from.0, to.1 - from.1).shifted(from.0, from.1))
}

fn centered_rows(radius: Length, half_width: fn(Int) -> Int) -> Brush {
  claim every p: Spot {
    result.has(p) == (-radius <= p.y <= radius and -half_width(p.y) <= p.x <= half_width(p.y))
  }

  var runs = List<Run>()
  for y in -radius..radius + 1 {
    invariant every p: Spot {
      in_runs(runs, p) == (-radius <= p.y < y and -half_width(p.y) <= p.x <= half_width(p.y))
    }

    half = half_width(y)
    runs.push(Run { y, left: -half, right: half + 1 })
  }

  Brush.of_shape(Shape.new(runs))
}

// Returns the points in reading order.
pub fn Brush.points(self) -> List<Point> {
  claim @is_listed_by(result)

  @shape.points()
}

// Returns the same shape with its origin at this place.
pub fn with_origin(brush: Brush, place: Point) -> Brush {
  claim every p: Spot { result.has(p) == brush.has(p.plus(place.x, place.y)) }

  Brush.with_plan(brush.plan.with_origin(place), brush.shape.shifted(-place.x, -place.y))
}

// A point that's a whole mask away from the origin never lands on the mask. A brush that has such
// points is planned again without them, so that the mask's size limits its layers' time and memory.
pub fn trimmed_for(brush: Brush, mask: Mask) -> Brush? {
  claim if result is some(trimmed) {
    every p: Spot {
      trimmed.has(p) == (brush.has(p) and can_land(mask, p.x, p.y))
    }
  }

  if brush.reach.intersection(landing_on(mask)) == brush.reach { return none }
  trimmed_around(brush, Point { x: 0, y: 0 }, mask)
}

// Moves the brush's origin to this place, and keeps the points that can then land on the mask.
pub fn trimmed_around(brush: Brush, place: Point, mask: Mask) -> Brush {
  claim every p: Spot {
    result.has(p) == (brush.has(p.plus(place.x, place.y)) and can_land(mask, p.x, p.y))
  }

  near = brush.shape.clipped(landing_on(mask).shifted(place.x, place.y))
  shape = near.shifted(-place.x, -place.y)
  Brush.with_plan(planner.cheapest(shape), shape)
}

fn landing_on(mask: Mask) -> Rect {
  Rect { left: 1 - mask.width, top: 1 - mask.height, right: mask.width, bottom: mask.height }
}
