// Why a flood raises all the pixels that spreading would, and no others. A pixel is named by its
// index in the mask's list.

part of flood

import ../shape { in_runs }
import ../spreading { rounds_stay_within }
import ../stamper { done_is_settled, is_below, needed_rise_is_on_the_way, raised_parts_stamp }
import ../stamping { same_levels_are_equal }

spec fn is_stacked(stamper: Stamper, stack: [Run], i: Int) -> Bool {
  any run in stack { stamper.covers(run, i) }
}

// What holds all through a scan.
spec fn is_done_or_stacked(stamper: Stamper, pixels: [u8], scanned: Int, stack: [Run]) -> Bool {
  is_done_above(stamper.level, stamper.limit, stamper.brush, pixels)
    and (every run in stack { stamper.is_full(pixels, run) })
    and every i in 0..pixels.size {
      if i < scanned and pixels[i] == stamper.level {
        is_stamped(stamper.limit, stamper.brush, pixels, i, stamper.level)
          or is_stacked(stamper, stack, i)
      }
    }
}

// Pixels have risen no higher than the level, and those that reached it behind the scan are
// stacked.
spec fn is_step(
  stamper: Stamper,
  scanned: Int,
  before: [u8],
  after: [u8],
  waiting: [Run],
  stack: [Run],
) -> Bool {
  is_needed_rise(stamper.limit, stamper.brush, before, after)
    and waiting.is_prefix_of(stack)
    and (every k in waiting.size..stack.size { stamper.is_full(after, stack[k]) })
    and every i in 0..after.size {
      if after[i] != before[i] {
        after[i] < stamper.level
          or after[i] == stamper.level and (i >= scanned or is_stacked(stamper, stack, i))
      }
    }
}

// The stack has gained just the run's fillable pixels, up to the column `end`.
spec fn has_pushed(
  stamper: Stamper,
  run: Run,
  end: Int,
  pixels: [u8],
  waiting: [Run],
  stack: [Run],
) -> Bool {
  start = run.y * stamper.limit.width
  waiting.is_prefix_of(stack)
    and (every k in waiting.size..stack.size {
      stamper.fits(stack[k]) and every i in 0..pixels.size {
        if stamper.covers(stack[k], i) { stamper.covers(run, i) and stamper.is_fillable(pixels, i) }
      }
    })
    and every i in start + run.left..start + end {
      if stamper.is_fillable(pixels, i) { is_stacked(stamper, stack, i) }
    }
}

proof fn raising_is_a_step(
  stamper: Stamper,
  scanned: Int,
  run: Run,
  before: [u8],
  after: [u8],
  waiting: [Run],
  stack: [Run],
) {
  require stamper.is_raising(run, before, after)
  require is_needed_rise(stamper.limit, stamper.brush, before, after)
  require has_pushed(stamper, run, run.right, before, waiting, stack)
    or stack == waiting and run.y * stamper.limit.width + run.left >= scanned

  claim is_step(stamper, scanned, before, after, waiting, stack)
}

// A run that's taken from the stack, widened and stamped needn't wait any more.
proof fn run_is_done(
  stamper: Stamper,
  scanned: Int,
  run: Run,
  wide: Run,
  waiting: [Run],
  stack: [Run],
  before: [u8],
  widened: [u8],
  after: [u8],
) {
  require is_done_or_stacked(stamper, before, scanned, waiting + [run]), is_below(before, widened)
  require wide.y == run.y, wide.left <= run.left, run.right <= wide.right
  require every i in 0..before.size {
    widened[i] == before[i] or stamper.covers(wide, i) and widened[i] == stamper.level
  }

  require is_step(stamper, scanned, widened, after, waiting, stack)
  require every i in 0..after.size {
    if stamper.covers(wide, i) {
      is_stamped(stamper.limit, stamper.brush, after, i, stamper.level)
    }
  }

  claim is_done_or_stacked(stamper, after, scanned, stack)
}

// Each of the two is the least settled mask that has all of `start`.
proof fn flooding_is_settling(start: Mask, done: Mask, limit: Mask, brush: [Run], points: [Point]) {
  require is_same_size(start, limit), is_same_size(done, limit)
  require every p: Spot { in_points(points, p) == in_runs(brush, p) }

  spec grid = Grid { width: limit.width, height: limit.height, pixels: limit.pixels }

  require is_done_above(0, grid, brush, done.pixels)
  require is_needed_rise(grid, brush, start.pixels, done.pixels)

  claim done == settled(start, limit, points)

  needed_rise_is_on_the_way(start, done, limit, brush, points)

  // The flood's result is settled, so the rounds don't pass it either.
  done_is_settled(done, limit, brush, points)
  rounds_stay_within(start, limit, points, done)
  same_levels_are_equal(done, settled(start, limit, points))
}
