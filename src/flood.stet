// Spreads a selection inside a limit, in a time that doesn't depend on how far its paths wind.
//
// The levels are done in turn from the highest, so a pixel is raised straight to its final level.
// For each one, a scan goes through the mask and stamps the brush on the pixels that have it. A
// pixel that's raised to that level behind the scan waits on a stack. The scan comes to the others.

part lemmas/flood

import ./kernel { prefetch }
import ./mask { Grid, Mask, grid_of, selected }
import ./shape { Point, Run, Shape, in_points }
import ./spot { Spot }
import ./spreading { settled }
import ./stamper { Stamper, is_done_above, is_needed_rise, is_stamped, raising_is_needed }
import ./stamping { is_same_size }

// On noise, most of the time would go in waiting for the row below the scan.
const prefetch_distance = 2048
const prefetch_size = 512

pub fn flooded(take start: Mask, limit: Mask, brush: Shape) -> Mask {
  proved require is_same_size(start, limit)
  claim every points: [Point] {
    if every p: Spot { in_points(points, p) == brush.has(p) } {
      result == settled(old start, limit, points)
    }
  }

  spec before = start
  var done = start
  done.edit_pixels((edit pixels) => flood_levels(grid_of(limit), brush, edit pixels))
  prove every points: [Point] {
    if every p: Spot { in_points(points, p) == brush.has(p) } {
      done == settled(before, limit, points)
    }
  } by {
    flooding_is_settling(before, done, limit, brush.runs, points)
  }

  done
}

fn flood_levels(limit: Grid, brush: Shape, edit pixels: [u8]) {
  proved require limit.pixels.size == limit.width * limit.height, pixels.size == limit.pixels.size
  claim is_done_above(0, limit, brush.runs, pixels)
  claim is_needed_rise(limit, brush.runs, old pixels, pixels)

  var level = selected
  while level > 0 {
    // The higher levels are finished, and no later scan undoes that.
    invariant is_done_above(level, limit, brush.runs, pixels)

    scan(Stamper.new(limit, brush, level), edit pixels)
    level = next_level(pixels, level)
  }
}

// Returns the highest level below this one that a pixel has, or else 0.
simd fn next_level(pixels: [u8], level: u8) -> u8 {
  claim every pixel in pixels { pixel <= result or pixel >= level }

  // In a soft mask, this search usually ends early.
  if pixels.find(level - 1) is not none { return level - 1 }

  var highest: u8 = 0
  for pixel in pixels {
    highest = max(highest, if pixel < level { pixel } else { 0 })
  }

  highest
}

simd fn scan(stamper: Stamper, edit pixels: [u8]) {
  proved require stamper.is_valid(pixels),
    is_done_above(stamper.level, stamper.limit, stamper.brush, pixels)
  claim is_done_above(stamper.level - 1, stamper.limit, stamper.brush, pixels)
  claim is_needed_rise(stamper.limit, stamper.brush, old pixels, pixels)

  width = stamper.limit.width
  var scanned: Size = 0, stack = List<Run>()
  while pixels[scanned..].find(stamper.level) is some(skipped) {
    invariant stack.size == 0, is_done_or_stacked(stamper, pixels, scanned, [])

    at = scanned + skipped
    prefetch(pixels, at + width + prefetch_distance, prefetch_size)
    prefetch(stamper.limit.pixels, at + width + prefetch_distance, prefetch_size)

    (y, left) = (at / width, at % width)
    row = pixels.chunk(y, width)
    var right = left + 1
    while right < width and row[right] == stamper.level {
      invariant left < right <= width, every x in left..right { row[x] == stamper.level }

      right += 1
    }

    scanned = y * width + right
    stack.push(Run { y, left, right })
    while stack.pop() is some(last) {
      invariant is_done_or_stacked(stamper, pixels, scanned, stack)

      // A brush with a gap in a row pushes a run in parts, which would multiply from row to row.
      var run = copy last
      while stack.last() is some(next) and next.y == run.y and next.right == run.left {
        invariant is_done_or_stacked(stamper, pixels, scanned, stack + [run])

        run.left = next.left
        stack.pop()
      }

      spec before = pixels
      wide = stamper.widen(run, edit pixels)
      spec (widened, waiting) = (pixels, stack)
      stamp(stamper, wide, scanned, edit pixels, edit stack)
      proof run_is_done(stamper, scanned, run, wide, waiting, stack, before, widened, pixels)
    }
  }
}

// Stamps the brush on all of a run's pixels at once.
inline fn stamp(
  stamper: Stamper,
  run: Run,
  scanned: Size,
  edit pixels: [u8],
  edit stack: List<Run>,
) {
  proved require stamper.is_valid(pixels), stamper.is_full(pixels, run)
  claim is_step(stamper, scanned, old pixels, pixels, old stack, stack)
  claim every i in 0..pixels.size {
    if stamper.covers(run, i) {
      is_stamped(stamper.limit, stamper.brush, pixels, i, stamper.level)
    }
  }

  for done, part in stamper.brush {
    invariant is_step(stamper, scanned, old pixels, pixels, old stack, stack)
    invariant every k in 0..done { stamper.is_raised(pixels, run, stamper.brush[k]) }

    covered = stamper.covered_by(run, part) else continue
    spec (before, waiting) = (pixels, stack)
    if covered.y * stamper.limit.width + covered.left < scanned {
      push_fillable(stamper, covered, pixels, edit stack)
    }

    stamper.raise(covered, edit pixels)
    proof raising_is_needed(stamper, run, part, before, pixels)
    proof raising_is_a_step(stamper, scanned, covered, before, pixels, waiting, stack)
  }

  proof raised_parts_stamp(stamper, run, pixels)
}

// Pushes the pixels that raising this run will bring to the level.
inline fn push_fillable(stamper: Stamper, run: Run, pixels: [u8], edit stack: List<Run>) {
  proved require stamper.is_valid(pixels), stamper.fits(run)
  claim has_pushed(stamper, run, run.right, pixels, old stack, stack)

  (row, limits) = (
    pixels.chunk(run.y, stamper.limit.width),
    stamper.limit.pixels.chunk(run.y, stamper.limit.width),
  )
  var x = run.left
  while x < run.right {
    invariant run.left <= x, has_pushed(stamper, run, min(x, run.right), pixels, old stack, stack)

    left = x
    while x < run.right and stamper.can_fill(row[x], limits[x]) {
      invariant every i in run.y * stamper.limit.width + left..run.y * stamper.limit.width + x {
        stamper.is_fillable(pixels, i)
      }

      x += 1
    }

    if left < x { stack.push(Run { y: run.y, left, right: x }) }
    x += 1
  }
}
