// Raises pixels to one level inside a limit, by stamping a brush on runs that have that level. A
// flood and the front both spread in this way, and only differ in which runs they take next.

part lemmas/stamper

import ./mask { Grid }
import ./shape { Run, Shape }

// If the brush has the point beside its origin, the level flows along a row.
pub data Stamper { limit: Grid, brush: [Run], level: u8, flows_left: Bool, flows_right: Bool }

pub fn Stamper.new(limit: Grid, brush: Shape, level: u8) -> Stamper {
  claim result.is_for(limit, brush), result.level == level

  (flows_left, flows_right) = (brush.last_up_to(-1, 0) == -1, brush.last_up_to(1, 0) == 1)
  Stamper { limit, brush: brush.runs, level, flows_left, flows_right }
}

// Stamping alone would do this too, but a pixel at a time.
pub inline fn Stamper.widen(self, run: Run, edit pixels: [u8]) -> Run {
  proved require @is_valid(pixels), @is_full(pixels, run)
  claim result.y == run.y, result.left <= run.left, run.right <= result.right, @fits(result)
  claim every i in 0..pixels.size {
    pixels[i] == if @covers(result, i) and not @covers(run, i) { @level } else { (old pixels)[i] }
  }

  claim is_needed_rise(@limit, @brush, old pixels, pixels)

  edit row = pixels.chunk(run.y, @limit.width)
  limits = @limit.pixels.chunk(run.y, @limit.width)
  var left = run.left, right = run.right
  while @flows_left and left > 0 and @can_fill(row[left - 1], limits[left - 1]) {
    left -= 1
    row[left] = @level
  }

  while @flows_right and right < row.size and @can_fill(row[right], limits[right]) {
    row[right] = @level
    right += 1
  }

  wide = Run { y: run.y, left, right }
  proof widening_is_needed(self, run, wide, old pixels, pixels)
  wide
}

// Returns where one of the brush's runs lands on the mask, when it's stamped on all of `run`.
pub inline fn Stamper.covered_by(self, run: Run, part: Run) -> Run? {
  covered = Run {
    y: run.y + part.y,
    left: max(run.left + part.left, 0),
    right: min(run.right - 1 + part.right, @limit.width),
  }

  if 0 <= covered.y < @limit.height and covered.left < covered.right { covered } else { none }
}

pub inline fn Stamper.raise(self, run: Run, edit pixels: [u8]) {
  proved require @is_valid(pixels), @fits(run)
  claim @is_raising(run, old pixels, pixels)

  (start, end) = (run.y * @limit.width + run.left, run.y * @limit.width + run.right)
  limits = @limit.pixels[start..end]
  for i, edit pixel in pixels[start..end] { pixel = max(pixel, min(@level, limits[i])) }
}

// On noise, either half alone would be a branch that can't be predicted.
pub inline fn Stamper.can_fill(self, pixel: u8, limit: u8) -> Bool {
  (pixel < @level) & (@level <= limit)
}
