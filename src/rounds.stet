// Spreads by a brush that has too many points to stamp on every pixel.
//
// Growing the whole mask is cheap, and often ends in a few rounds. But a winding path can need
// millions, so two shortcuts take turns with the rounds, each for about as long as those have had.
// - Following the *front* works on just the pixels that have risen, the highest first. Where
//   they're few the brush is stamped on them, and where they're many a window around them is grown.
// - A flood by a few short steps fills open ground, which a thin line would cross a pixel a round.
//
// Neither has to finish anything, since only a round that raises nothing ends the work.

part lemmas/rounds

import cpu/simd512
import ./brush { Brush }
import ./estimates { Estimates, flood_ns }
import ./flood
import ./front { Front }
import ./mask { Grid, Mask, grid_of, selected }
import ./rect { Rect, nowhere }
import ./shape { Point, Run, Shape }
import ./spreading { settled }
import ./stamper { Stamper, is_needed_rise, raising_is_needed }
import ./stamping { is_same_size }
import ./steps { short_steps }
import ./ways

// The front never gets more than this many times as long as a round.
const max_share = 8

// Each flood has this many more steps than the last.
const spare_steps = 24

pub fn settle(take start: Mask, limit: Mask, brush: Brush) -> Mask {
  proved require is_same_size(start, limit), limit.pixels.size > 0
  claim every points: [Point] {
    if brush.is_listed_by(points) { result == settled(old start, limit, points) }
  }

  whole = grid_of(limit).bounds()
  (round_time, flood_time) = (Estimates.new(brush, limit).round_ns(), flood_ns(limit))
  var reached = start, front = Front.new(grid_of(limit), brush.reach)
  var share = 1, since_flood = 0, floods = 0
  loop {
    invariant keeps_goal(brush, limit, old start, reached)

    // If a flood wasn't enough, the next has more steps, and so waits longer for its turn.
    if since_flood > (floods + 1) * flood_time {
      reached = flooded_by_steps(reached, limit, brush, floods * spare_steps)
      (since_flood, floods) = (0, floods + 1)
    }

    front.clear()
    if not grow_window(limit, brush, whole, edit reached, edit front) { return reached }

    by_round = front.added
    follow_front(limit, brush, share * round_time, edit reached, edit front)
    since_flood += (1 + share) * round_time

    // The front gets more time while it raises more pixels for that time than a round does.
    share = ((front.added - by_round) / share / by_round).clamp(1, max_share)
  }
}

fn flooded_by_steps(take reached: Mask, limit: Mask, brush: Brush, spare: Size) -> Mask {
  proved require is_same_size(reached, limit)
  claim keeps_goal(brush, limit, old reached, result)

  spec before = reached
  steps = short_steps(brush.shape, spare)
  done = flood.flooded(reached, limit, Shape.of_points(steps))
  proof fewer_points_keep_goal(brush, limit, steps, before, done)
  done
}

// Works for about `budget` nanoseconds, or until a whole round would do as well.
fn follow_front(limit: Mask, brush: Brush, budget: Int, edit reached: Mask, edit front: Front) {
  proved require is_same_size(reached, limit), limit.pixels.size > 0
  claim keeps_goal(brush, limit, old reached, reached)

  estimates = Estimates.new(brush, limit)
  var stamper = Stamper.new(grid_of(limit), brush.shape, selected), runs = List<Run>(), spent = 0
  while spent < budget {
    // So it's safe to stop at any time.
    invariant keeps_goal(brush, limit, old reached, reached)

    stamper.level = front.take_runs(grid_of(reached), edit runs)
    if stamper.level == 0 { return }

    spec before = reached
    reached.edit_pixels((edit pixels) => widen_runs(stamper, edit runs, edit pixels))
    proof needed_rise_keeps_goal(brush, limit, before, reached)

    window = window_for(runs, brush.reach).intersection(grid_of(limit).bounds())
    (move, time) = estimates.best_move(runs, window)
    spent += time
    match move {
      :stamp_runs => {
        spec widened = reached
        reached.edit_pixels((edit pixels) => stamp_runs(stamper, runs, edit pixels, edit front))
        proof needed_rise_keeps_goal(brush, limit, widened, reached)
      }
      :grow_window => _ = grow_window(limit, brush, window, edit reached, edit front)
      :leave_to_round => return
    }
  }
}

// Returns a rectangle around the runs and all that's stamped from them.
fn window_for(runs: [Run], reach: Rect) -> Rect {
  var bounds = nowhere
  for run in runs { bounds = bounds.hull(run.rect()) }
  if bounds.is_empty() { return nowhere }

  bounds.shifted(reach.left, reach.top).hull(bounds.shifted(reach.right - 1, reach.bottom - 1))
}

simd fn widen_runs(stamper: Stamper, edit runs: [Run], edit pixels: [u8]) {
  proved require stamper.is_valid(pixels)
  claim is_needed_rise(stamper.limit, stamper.brush, old pixels, pixels)
  claim every run in runs { stamper.is_full(pixels, run) }

  for edit run in runs {
    if not has_level(stamper, run, pixels) {
      panic("the front only has pixels that are at its level")
    }

    run = stamper.widen(run, edit pixels)
  }
}

inline fn has_level(stamper: Stamper, run: Run, pixels: [u8]) -> Bool {
  proved require stamper.is_valid(pixels)
  claim if result { stamper.is_full(pixels, run) }

  (width, level) = (stamper.limit.width, stamper.level)
  0 <= run.y < stamper.limit.height
    and 0 <= run.left < run.right <= width
    and pixels[run.y * width + run.left..run.y * width + run.right].all(pixel => pixel >= level)
}

simd fn stamp_runs(stamper: Stamper, runs: [Run], edit pixels: [u8], edit front: Front) {
  proved require stamper.is_valid(pixels), every run in runs { stamper.is_full(pixels, run) }
  claim is_needed_rise(stamper.limit, stamper.brush, old pixels, pixels)

  simd512.enable()
  (width, level, limits) = (stamper.limit.width, stamper.level, stamper.limit.pixels)
  for run in runs {
    invariant is_needed_rise(stamper.limit, stamper.brush, old pixels, pixels)

    for part in stamper.brush {
      covered = stamper.covered_by(run, part) else continue
      (start, end) = (covered.y * width + covered.left, covered.y * width + covered.right)

      // A thin brush spends most of its time on lone pixels that don't rise.
      if end - start == 1 and pixels[start] >= min(level, limits[start]) { continue }
      if front.add_rising(start, end, pixels, limits, :level(level)) {
        spec before = pixels
        stamper.raise(covered, edit pixels)
        proof raising_is_needed(stamper, run, part, before, pixels)
      }
    }
  }
}

// Does a round inside the area, and returns whether that raised any pixel.
fn grow_window(
  limit: Mask,
  brush: Brush,
  area: Rect,
  edit reached: Mask,
  edit front: Front,
) -> Bool {
  spec is_whole = area == Rect { left: 0, top: 0, right: limit.width, bottom: limit.height }
  proved require is_same_size(reached, limit), is_part_of(area, limit)
  claim keeps_goal(brush, limit, old reached, reached)
  claim every points: [Point] {
    if is_whole and not result and brush.is_listed_by(points) {
      settled(reached, limit, points) == reached
    }
  }

  grown = if area == grid_of(limit).bounds() {
    ways.apply_untrimmed(:grow, reached, brush)
  } else {
    grown_window(reached, brush, area)
  }

  var has_risen = false
  reached.edit_pixels((edit pixels) => {
    has_risen = raise_to(grown, area, limit, edit pixels, edit front)
  })

  proof raising_keeps_goal(brush, limit, grown, area, old reached, reached)
  prove every points: [Point] {
    if is_whole and not has_risen and brush.is_listed_by(points) {
      settled(reached, limit, points) == reached
    }
  } by {
    idle_round_settles(reached, limit, points, grown)
  }

  has_risen
}

fn grown_window(mask: Mask, brush: Brush, area: Rect) -> Mask {
  proved require is_part_of(area, mask)
  claim is_below_growing(brush, result, mask, area)

  window = mask.window(area)
  grown = ways.apply_untrimmed(:grow, window, brush)
  proof windows_grow_less(brush, mask, area, window, grown)
  grown
}

// Raises the area's pixels to the grown levels, inside the limit. Returns whether any rose.
simd fn raise_to(
  grown: Mask,
  area: Rect,
  limit: Mask,
  edit pixels: [u8],
  edit front: Front,
) -> Bool {
  proved require pixels.size == limit.pixels.size, is_part_of(area, limit), has_size(grown, area)
  claim is_raised_to(grown, area, limit, old pixels, pixels, grown.height)
  claim result or pixels == old pixels

  simd512.enable()
  var has_risen = false
  for y in 0..grown.height {
    invariant is_raised_to(grown, area, limit, old pixels, pixels, y)

    start = (area.top + y) * limit.width + area.left
    (end, offers) = (start + grown.width, grown.pixels[y * grown.width..])
    (limits, row) = (limit.pixels[start..end], offers[..grown.width])
    if would_rise(pixels[start..end], row, limits) {
      _ = front.add_rising(start, end, pixels, limit.pixels, :levels(offers))
      raise_row(edit pixels[start..end], row, limits)
      has_risen = true
    }
  }

  has_risen
}

inline fn would_rise(row: [u8], offers: [u8], limits: [u8]) -> Bool {
  require offers.size == row.size, limits.size == row.size
  claim result or every x in 0..row.size { row[x] >= min(offers[x], limits[x]) }

  var rise: u8 = 0
  for x, pixel in row {
    rise = max(rise, min(offers[x], limits[x]).saturating_sub(pixel))
  }

  rise > 0
}

inline fn raise_row(edit row: [u8], offers: [u8], limits: [u8]) {
  require offers.size == row.size, limits.size == row.size
  claim every x in 0..row.size { row[x] == max((old row)[x], min(offers[x], limits[x])) }

  for x, edit pixel in row { pixel = max(pixel, min(offers[x], limits[x])) }
}
