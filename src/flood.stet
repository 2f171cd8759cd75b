// Spreads a selection inside a limit, in a time that doesn't depend on how far its paths wind.
//
// The levels are done in turn from the highest, so a pixel is raised straight to its final level.
// For each one, a scan goes through the mask and stamps the brush on the pixels that have it. A
// pixel that's raised to that level behind the scan waits on a stack. The scan comes to the others.

part lemmas/flood

import ./kernel { byte_at, prefetch }
import ./mask { Grid, Mask, grid_of, selected }
import ./shape { Point, Run, Shape, in_points }
import ./spot { Spot, spot }
import ./spreading { settled }
import ./stamping { is_same_size }

// On noise, most of the time would go in waiting for the row below the scan.
const prefetch_distance = 2048
const prefetch_size = 512

// About how many nanoseconds a flood takes for each pixel, and for each run of one level in the
// limit.
const pixel_cost = 20
const run_cost = 120

// The work on one level. If the brush has the point beside its origin, the level flows along a row.
pub data Flood { limit: Grid, brush: [Run], level: u8, flows_left: Bool, flows_right: Bool }

pub fn Flood.new(limit: Grid, brush: Shape, level: u8) -> Flood {
  claim result.is_for(limit, brush), result.level == level

  (flows_left, flows_right) = (brush.last_up_to(-1, 0) == -1, brush.last_up_to(1, 0) == 1)
  Flood { limit, brush: brush.runs, level, flows_left, flows_right }
}

pub fn flooded(take start: Mask, limit: Mask, brush: Shape) -> Mask {
  proved require is_same_size(start, limit)
  claim every points: [Point] {
    if every p: Spot { in_points(points, p) == brush.has(p) } {
      result == settled(old start, limit, points)
    }
  }

  spec before = start
  var done = start
  done.edit_pixels((edit pixels) => flood_levels(grid_of(limit), brush, edit pixels))
  prove every points: [Point] {
    if every p: Spot { in_points(points, p) == brush.has(p) } {
      done == settled(before, limit, points)
    }
  } by {
    flooding_is_settling(before, done, limit, brush.runs, points)
  }

  done
}

fn flood_levels(limit: Grid, brush: Shape, edit pixels: [u8]) {
  proved require limit.pixels.size == limit.width * limit.height, pixels.size == limit.pixels.size
  claim is_done_above(0, limit, brush.runs, pixels)
  claim is_needed_rise(limit, brush.runs, old pixels, pixels)

  var level = selected
  while level > 0 {
    // The higher levels are finished, and no later scan undoes that.
    invariant is_done_above(level, limit, brush.runs, pixels)

    Flood.new(limit, brush, level).scan(edit pixels)
    level = next_level(pixels, level)
  }
}

// Returns about how many nanoseconds a flood by a few points may take.
pub simd fn cost(limit: Mask) -> Int {
  var runs = 1
  for at in 1..limit.pixels.size { runs += Int(limit.pixels[at] != limit.pixels[at - 1]) }

  pixel_cost * limit.pixels.size + run_cost * runs
}

// Returns the highest level below this one that a pixel has, or else 0.
simd fn next_level(pixels: [u8], level: u8) -> u8 {
  claim every pixel in pixels { pixel <= result or pixel >= level }

  // In a soft mask, this search usually ends early.
  if pixels.find(level - 1) is not none { return level - 1 }

  var highest: u8 = 0
  for pixel in pixels {
    highest = max(highest, if pixel < level { pixel } else { 0 })
  }

  highest
}

simd fn Flood.scan(self, edit pixels: [u8]) {
  proved require @is_valid(pixels), is_done_above(@level, @limit, @brush, pixels)
  claim is_done_above(@level - 1, @limit, @brush, pixels)
  claim is_needed_rise(@limit, @brush, old pixels, pixels)

  width = @limit.width
  var scanned: Size = 0, stack = List<Run>()
  while pixels[scanned..].find(@level) is some(skipped) {
    invariant stack.size == 0, @is_done_or_stacked(pixels, scanned, [])

    at = scanned + skipped
    prefetch(pixels, at + width + prefetch_distance, prefetch_size)
    prefetch(@limit.pixels, at + width + prefetch_distance, prefetch_size)

    (y, left) = (at / width, at % width)
    row = pixels.chunk(y, width)
    var right = left + 1
    while right < width and row[right] == @level {
      invariant left < right <= width, every x in left..right { row[x] == @level }

      right += 1
    }

    scanned = y * width + right
    stack.push(Run { y, left, right })
    while stack.pop() is some(last) {
      invariant @is_done_or_stacked(pixels, scanned, stack)

      // A brush with a gap in a row pushes a run in parts, which would multiply from row to row.
      var run = copy last
      while stack.last() is some(next) and next.y == run.y and next.right == run.left {
        invariant @is_done_or_stacked(pixels, scanned, stack + [run])

        run.left = next.left
        stack.pop()
      }

      spec before = pixels
      wide = @widen(run, edit pixels)
      spec (widened, waiting) = (pixels, stack)
      @stamp(wide, scanned, edit pixels, edit stack)
      proof run_is_done(self, scanned, run, wide, waiting, stack, before, widened, pixels)
    }
  }
}

// Stamping alone would do this too, but a pixel at a time.
pub inline fn Flood.widen(self, run: Run, edit pixels: [u8]) -> Run {
  proved require @is_valid(pixels), @is_full(pixels, run)
  claim result.y == run.y, result.left <= run.left, run.right <= result.right, @fits(result)
  claim every i in 0..pixels.size {
    pixels[i] == if @covers(result, i) and not @covers(run, i) { @level } else { (old pixels)[i] }
  }

  claim is_needed_rise(@limit, @brush, old pixels, pixels)

  edit row = pixels.chunk(run.y, @limit.width)
  limits = @limit.pixels.chunk(run.y, @limit.width)
  var left = run.left, right = run.right
  while @flows_left and left > 0 and @can_fill(row[left - 1], limits[left - 1]) {
    left -= 1
    row[left] = @level
  }

  while @flows_right and right < row.size and @can_fill(row[right], limits[right]) {
    row[right] = @level
    right += 1
  }

  wide = Run { y: run.y, left, right }
  proof widening_is_needed(self, run, wide, old pixels, pixels)
  wide
}

// Stamps the brush on all of a run's pixels at once.
inline fn Flood.stamp(self, run: Run, scanned: Size, edit pixels: [u8], edit stack: List<Run>) {
  proved require @is_valid(pixels), @is_full(pixels, run)
  claim @is_step(scanned, old pixels, pixels, old stack, stack)
  claim every i in 0..pixels.size {
    if @covers(run, i) { is_stamped(@limit, @brush, pixels, i, @level) }
  }

  for done, part in @brush {
    invariant @is_step(scanned, old pixels, pixels, old stack, stack)
    invariant every k in 0..done { @is_raised(pixels, run, @brush[k]) }

    covered = @covered_by(run, part) else continue
    spec (before, waiting) = (pixels, stack)
    if covered.y * @limit.width + covered.left < scanned {
      @push_fillable(covered, pixels, edit stack)
    }

    @raise(covered, edit pixels)
    proof raising_is_needed(self, run, part, before, pixels)
    proof raising_is_a_step(self, scanned, covered, before, pixels, waiting, stack)
  }

  proof raised_parts_stamp(self, run, pixels)
}

// Returns where one of the brush's runs lands on the mask, when it's stamped on all of `run`.
pub inline fn Flood.covered_by(self, run: Run, part: Run) -> Run? {
  covered = Run {
    y: run.y + part.y,
    left: max(run.left + part.left, 0),
    right: min(run.right - 1 + part.right, @limit.width),
  }

  if 0 <= covered.y < @limit.height and covered.left < covered.right { covered } else { none }
}

// Pushes the pixels that raising this run will bring to the level.
inline fn Flood.push_fillable(self, run: Run, pixels: [u8], edit stack: List<Run>) {
  proved require @is_valid(pixels), @fits(run)
  claim @has_pushed(run, run.right, pixels, old stack, stack)

  (row, limits) = (pixels.chunk(run.y, @limit.width), @limit.pixels.chunk(run.y, @limit.width))
  var x = run.left
  while x < run.right {
    invariant run.left <= x, @has_pushed(run, min(x, run.right), pixels, old stack, stack)

    left = x
    while x < run.right and @can_fill(row[x], limits[x]) {
      invariant every i in run.y * @limit.width + left..run.y * @limit.width + x {
        @is_fillable(pixels, i)
      }

      x += 1
    }

    if left < x { stack.push(Run { y: run.y, left, right: x }) }
    x += 1
  }
}

pub inline fn Flood.raise(self, run: Run, edit pixels: [u8]) {
  proved require @is_valid(pixels), @fits(run)
  claim @is_raising(run, old pixels, pixels)

  (start, end) = (run.y * @limit.width + run.left, run.y * @limit.width + run.right)
  limits = @limit.pixels[start..end]
  for i, edit pixel in pixels[start..end] { pixel = max(pixel, min(@level, limits[i])) }
}

// On noise, either half alone would be a branch that can't be predicted.
inline fn Flood.can_fill(self, pixel: u8, limit: u8) -> Bool {
  (pixel < @level) & (@level <= limit)
}
