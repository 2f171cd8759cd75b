// Both growing and shrinking are done by taking the highest level at some offsets. This says what
// that means, and proves that it gives what stamping does. Nothing here is built.

import ./halves { Half }
import ./kernel { byte_at }
import ./mask { Grid, Mask }
import ./plan { Plan }
import ./shape { Point, in_points }
import ./spot { Spot, spot }
import ./stamping { extremes_are_reached, grown_by, is_inside, level, rows_fill, shrunk_by }

pub spec fn flipped(value: Int, flip: Int) -> Int {
  if flip == 0 { value } else { 255 - value }
}

pub spec fn grid_in(mask: Mask) -> Grid {
  Grid { width: mask.width, height: mask.height, pixels: mask.pixels }
}

pub spec fn is_on(grid: Grid, p: Spot) -> Bool { 0 <= p.x < grid.width and 0 <= p.y < grid.height }

// A pixel's flipped level. Whatever is beyond the border is 0.
pub spec fn level_at(grid: Grid, flip: Int, p: Spot) -> Int {
  claim 0 <= result <= 255

  if is_on(grid, p) { flipped(byte_at(grid.pixels, p.y * grid.width + p.x), flip) } else { 0 }
}

// What the pixel p finds at the brush's point q. A stamp lands on p + q, so growing looks at p - q.
pub spec fn found(grid: Grid, half: Half, p: Spot, q: Spot) -> Int {
  level_at(grid, half.flip, if half is :grow { p.minus(q.x, q.y) } else { p.plus(q.x, q.y) })
}

// `value` is the highest that p finds at any of the brush's points, or 0 if there are none.
pub spec fn is_gathered(value: Int, grid: Grid, half: Half, brush: [Point], p: Spot) -> Bool {
  (every q: Spot {
    if in_points(brush, q) { found(grid, half, p, q) <= value }
  }) and (value == 0 or any q: Spot { in_points(brush, q) and found(grid, half, p, q) == value })
}

pub spec fn is_plan_of(plan: Plan, brush: [Point]) -> Bool {
  every p: Spot { plan.has(p) == in_points(brush, p) }
}

pub spec fn half_done(half: Half, mask: Mask, brush: [Point]) -> Mask {
  if half is :grow { grown_by(mask, brush) } else { shrunk_by(mask, brush, :ignored) }
}

pub proof fn gathering_is_stamping(value: Int, mask: Mask, half: Half, brush: [Point], p: Spot) {
  require is_inside(mask, p.x, p.y), is_gathered(value, grid_in(mask), half, brush, p)
  claim flipped(value, half.flip) == level(half_done(half, mask, brush), p.x, p.y)

  extremes_are_reached(mask, brush, p.x, p.y)

  // The definition goes by the list's items, and `is_gathered` by the places that they're at.
  prove every point in brush {
    in_points(brush, spot(point.x, point.y))
      and found(grid_in(mask), half, p, spot(point.x, point.y)) <= value
  }

  // With the halves taken one at a time, the search is short.
  cases half
}
