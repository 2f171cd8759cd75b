// Why a stamper only raises the pixels that spreading would. A pixel is named by its index in the
// mask's list.

part of stamper

import ../kernel { byte_at }
import ../mask { Mask }
import ../shape { Point, in_points, in_runs }
import ../spot { Spot, spot }
import ../spreading { is_settled, rounds_settle, settled }
import ../stamping { is_inside, is_same_size, is_within }

// The brush, stamped on the pixel `from`, lands on the pixel `to`.
spec fn leads(limit: Grid, brush: [Run], from: Int, to: Int) -> Bool {
  opaque

  width = limit.width
  0 <= from < limit.pixels.size
    and 0 <= to < limit.pixels.size
    and width > 0
    and in_runs(brush, spot(to % width - from % width, to / width - from / width))
}

// Stamping this level from the pixel would raise nothing.
pub spec fn is_stamped(limit: Grid, brush: [Run], pixels: [u8], from: Int, level: Int) -> Bool {
  every to in 0..pixels.size {
    if leads(limit, brush, from, to) { pixels[to] >= min(level, byte_at(limit.pixels, to)) }
  }
}

pub spec fn is_done_above(level: Int, limit: Grid, brush: [Run], pixels: [u8]) -> Bool {
  every i in 0..pixels.size {
    if pixels[i] > level { is_stamped(limit, brush, pixels, i, pixels[i]) }
  }
}

pub spec fn is_below(low: [u8], high: [u8]) -> Bool {
  low.size == high.size and every i in 0..low.size { low[i] <= high[i] }
}

// The pixels have only risen, and not past any finished mask that was above them.
pub spec fn is_needed_rise(limit: Grid, brush: [Run], before: [u8], after: [u8]) -> Bool {
  opaque

  claim if result { is_below(before, after) }
  claim if before == after { result }

  is_below(before, after) and every bound: [u8] {
    if is_below(before, bound) and is_done_above(0, limit, brush, bound) { is_below(after, bound) }
  }
}

pub spec fn Stamper.is_valid(self, pixels: [u8]) -> Bool {
  @level > 0
    and @limit.pixels.size == @limit.width * @limit.height
    and pixels.size == @limit.pixels.size
    and (every part in @brush { part.left < part.right })
    and (not @flows_left or in_runs(@brush, spot(-1, 0)))
    and (not @flows_right or in_runs(@brush, spot(1, 0)))
}

pub spec fn Stamper.is_for(self, limit: Grid, brush: Shape) -> Bool {
  @limit == limit
    and @brush == brush.runs
    and (not @flows_left or brush.has(spot(-1, 0)))
    and (not @flows_right or brush.has(spot(1, 0)))
}

pub spec fn Stamper.fits(self, run: Run) -> Bool {
  0 <= run.y < @limit.height and 0 <= run.left < run.right <= @limit.width
}

pub spec fn Stamper.covers(self, run: Run, i: Int) -> Bool {
  run.y * @limit.width + run.left <= i < run.y * @limit.width + run.right
}

// All of the run has reached the level.
pub spec fn Stamper.is_full(self, pixels: [u8], run: Run) -> Bool {
  @fits(run) and every i in 0..pixels.size {
    if @covers(run, i) { pixels[i] >= @level }
  }
}

pub spec fn Stamper.is_fillable(self, pixels: [u8], i: Int) -> Bool {
  byte_at(pixels, i) < @level <= byte_at(@limit.pixels, i)
}

pub spec fn Stamper.is_raising(self, run: Run, before: [u8], after: [u8]) -> Bool {
  before.size == after.size and every i in 0..after.size {
    lifted = max(before[i], min(@level, byte_at(@limit.pixels, i)))
    after[i] == if @covers(run, i) { lifted } else { before[i] }
  }
}

// One of the brush's runs, stamped on all of `run`, lands on the pixel `to`.
spec fn Stamper.lands(self, run: Run, part: Run, to: Int) -> Bool {
  start = (run.y + part.y) * @limit.width
  0 <= run.y + part.y < @limit.height
    and start + max(run.left + part.left, 0) <= to
    and to < start + min(run.right - 1 + part.right, @limit.width)
}

pub spec fn Stamper.is_raised(self, pixels: [u8], run: Run, part: Run) -> Bool {
  every to in 0..pixels.size {
    if @lands(run, part, to) { pixels[to] >= min(@level, byte_at(@limit.pixels, to)) }
  }
}

proof fn leads_by_place(limit: Grid, brush: [Run], from: Spot, to: Spot) {
  require limit.pixels.size == limit.width * limit.height
  require 0 <= from.x < limit.width, 0 <= from.y < limit.height
  require 0 <= to.x < limit.width, 0 <= to.y < limit.height

  spec (i, j) = (from.y * limit.width + from.x, to.y * limit.width + to.x)
  claim 0 <= i < limit.pixels.size, 0 <= j < limit.pixels.size
  claim leads(limit, brush, i, j) == in_runs(brush, to.minus(from.x, from.y))
}

// Where the pixel with this index is.
spec fn place_of(limit: Grid, i: Int) -> Spot {
  opaque

  require limit.pixels.size == limit.width * limit.height, 0 <= i < limit.pixels.size
  claim 0 <= result.x < limit.width, 0 <= result.y < limit.height
  claim i == result.y * limit.width + result.x

  spot(i % limit.width, i / limit.width)
}

pub proof fn raised_parts_stamp(stamper: Stamper, run: Run, pixels: [u8]) {
  require stamper.is_valid(pixels), stamper.fits(run)
  require every part in stamper.brush { stamper.is_raised(pixels, run, part) }
  claim every i in 0..pixels.size {
    if stamper.covers(run, i) {
      is_stamped(stamper.limit, stamper.brush, pixels, i, stamper.level)
    }
  }
}

// A finished mask that has the level on a run has it wherever the run's stamp lands.
proof fn bound_is_raised(stamper: Stamper, run: Run, part: Run, bound: [u8], to: Int) {
  require stamper.is_valid(bound), stamper.is_full(bound, run), stamper.brush.has(part)
  require is_done_above(0, stamper.limit, stamper.brush, bound), stamper.lands(run, part, to)
  claim byte_at(bound, to) >= min(stamper.level, byte_at(stamper.limit.pixels, to))

  target = spot(to - (run.y + part.y) * stamper.limit.width, run.y + part.y)
  source = spot(min(run.right - 1, target.x - part.left), run.y)
  leads_by_place(stamper.limit, stamper.brush, source, target)
}

pub proof fn raising_is_needed(stamper: Stamper, run: Run, part: Run, before: [u8], after: [u8]) {
  require stamper.is_valid(before), stamper.is_full(before, run), stamper.brush.has(part)
  require is_below(before, after)
  require every i in 0..after.size {
    after[i] == before[i]
      or stamper.lands(run, part, i) and after[i] <= min(stamper.level, stamper.limit.pixels[i])
  }

  claim is_needed_rise(stamper.limit, stamper.brush, before, after)

  prove every bound: [u8] {
    if is_below(before, bound) and is_done_above(0, stamper.limit, stamper.brush, bound) {
      every i in 0..after.size { after[i] <= bound[i] }
    }
  } by {
    prove every i in 0..after.size {
      if stamper.lands(run, part, i) { bound[i] >= min(stamper.level, stamper.limit.pixels[i]) }
    } by {
      bound_is_raised(stamper, run, part, bound, i)
    }
  }
}

// `wide` is the run, and pixels beside it that the level can flow to.
spec fn Stamper.can_widen(self, run: Run, wide: Run) -> Bool {
  @fits(wide)
    and wide.y == run.y
    and (wide.left == run.left or wide.left < run.left and @flows_left)
    and (wide.right == run.right or wide.right > run.right and @flows_right)
    and every i in 0..@limit.pixels.size {
      if @covers(wide, i) and not @covers(run, i) { @limit.pixels[i] >= @level }
    }
}

proof fn level_flows(stamper: Stamper, run: Run, wide: Run, bound: [u8], x: Int) {
  require stamper.is_valid(bound), stamper.is_full(bound, run), stamper.can_widen(run, wide)
  require is_done_above(0, stamper.limit, stamper.brush, bound), wide.left <= x < wide.right
  claim byte_at(bound, run.y * stamper.limit.width + x) >= stamper.level
  decreases max(max(run.left - x, x - run.right + 1), 0)

  nearer = if x < run.left { x + 1 } else if x >= run.right { x - 1 } else { x }
  if nearer != x { level_flows(stamper, run, wide, bound, nearer) }
}

proof fn widening_is_needed(stamper: Stamper, run: Run, wide: Run, before: [u8], after: [u8]) {
  require stamper.is_valid(before), stamper.is_full(before, run), stamper.can_widen(run, wide)
  require is_below(before, after)
  require every i in 0..after.size {
    after[i] == before[i] or stamper.covers(wide, i) and after[i] == stamper.level
  }

  claim is_needed_rise(stamper.limit, stamper.brush, before, after)

  prove every bound: [u8] {
    if is_below(before, bound) and is_done_above(0, stamper.limit, stamper.brush, bound) {
      every i in 0..after.size { after[i] <= bound[i] }
    }
  } by {
    prove every i in 0..after.size {
      if stamper.covers(wide, i) { bound[i] >= stamper.level }
    } by {
      level_flows(stamper, run, wide, bound, i - run.y * stamper.limit.width)
    }
  }
}

pub proof fn done_is_settled(mask: Mask, limit: Mask, brush: [Run], points: [Point]) {
  require is_same_size(mask, limit)
  require every p: Spot { in_points(points, p) == in_runs(brush, p) }

  spec grid = Grid { width: limit.width, height: limit.height, pixels: limit.pixels }
  claim is_done_above(0, grid, brush, mask.pixels) == is_settled(mask, limit, points)

  if is_done_above(0, grid, brush, mask.pixels) {
    prove every p: Spot {
      every point in points {
        (x, y) = (p.x + point.x, p.y + point.y)
        if is_inside(mask, p.x, p.y) and is_inside(mask, x, y) {
          stamping.level(mask, x, y)
            >= min(stamping.level(mask, p.x, p.y), stamping.level(limit, x, y))
        }
      }
    } by {
      leads_by_place(grid, brush, p, p.plus(point.x, point.y))
    }
  }

  if is_settled(mask, limit, points) {
    prove every i in 0..mask.pixels.size {
      every j in 0..mask.pixels.size {
        if leads(grid, brush, i, j) { mask.pixels[j] >= min(mask.pixels[i], limit.pixels[j]) }
      }
    } by {
      (from, to) = (place_of(grid, i), place_of(grid, j))
      leads_by_place(grid, brush, from, to)
    }
  }
}

proof fn below_is_within(low: Mask, high: Mask) {
  require is_same_size(low, high)
  claim is_below(low.pixels, high.pixels) == is_within(low, high)

  if is_within(low, high) {
    prove every i in 0..low.pixels.size { low.pixels[i] <= high.pixels[i] } by {
      p = place_of(Grid { width: low.width, height: low.height, pixels: low.pixels }, i)
      prove stamping.level(low, p.x, p.y) <= stamping.level(high, p.x, p.y)
    }
  }
}

// The rounds' result is a finished mask above the start, so a needed rise doesn't pass it.
pub proof fn needed_rise_is_on_the_way(
  start: Mask,
  done: Mask,
  limit: Mask,
  brush: [Run],
  points: [Point],
) {
  require is_same_size(start, limit), is_same_size(done, limit)
  require every p: Spot { in_points(points, p) == in_runs(brush, p) }

  spec grid = Grid { width: limit.width, height: limit.height, pixels: limit.pixels }
  spec goal = settled(start, limit, points)

  require is_needed_rise(grid, brush, start.pixels, done.pixels)

  claim is_within(start, done), is_within(done, goal)

  rounds_settle(start, limit, points)
  done_is_settled(goal, limit, brush, points)
  below_is_within(start, goal)
}
