// Spreads a selection inside a limit, in a time that doesn't depend on how far its paths wind.
//
// The levels are done in turn from the highest, so a pixel is raised straight to its final level.
// For each one, a scan goes through the mask and stamps the brush on the pixels that have it. A
// pixel that's raised to that level behind the scan waits in a queue. The scan comes to the others.

import ./kernel { prefetch }
import ./mask { Grid, Mask, grid_of, selected }
import ./shape { Run, Shape }

// On noise, most of the time would go in waiting for the row below the scan.
const prefetch_distance = 2048
const prefetch_size = 512

// Flooding a plain mask by this many points takes about as long as growing it once. On noise, where
// each pixel is a run of its own, so does a single point.
const points_per_round = 64

// The work on one level. If the brush has the point beside its origin, the level flows along a row.
data Flood { limit: Grid, brush: [Run], level: u8, flows_left: Bool, flows_right: Bool }

// `start` has to be within the limit.
pub fn flooded(take start: Mask, limit: Mask, brush: Shape) -> Mask {
  (flows_left, flows_right) = (brush.last_up_to(-1, 0) == -1, brush.last_up_to(1, 0) == 1)
  start.rewritten((edit pixels) => {
    var level = selected
    while level > 0 {
      Flood { limit: grid_of(limit), brush: brush.runs, level, flows_left, flows_right }.scan(
        edit pixels
      )
      level = next_level(pixels, level)
    }
  })
}

// Returns about how many times a mask could be grown in the time that a flood may take. It's 0 for
// a small brush.
pub simd fn cost_in_rounds(limit: Mask, brush: Shape) -> Int {
  if brush.area() < points_per_round { return 0 }

  var runs = 1
  for at in 1..limit.pixels.size { runs += Int(limit.pixels[at] != limit.pixels[at - 1]) }

  brush.area() / points_per_round * (1 + points_per_round * runs / limit.pixels.size)
}

// Returns the highest level below this one that a pixel has, or else 0.
simd fn next_level(pixels: [u8], level: u8) -> u8 {
  // In a soft mask, this search usually ends early.
  if pixels.find(level - 1) is not none { return level - 1 }

  var highest: u8 = 0
  for pixel in pixels {
    highest = max(highest, if pixel < level { pixel } else { 0 })
  }

  highest
}

simd fn Flood.scan(self, edit pixels: [u8]) {
  width = @limit.width
  var scanned: Size = 0, queue = Deque<Run>()
  while pixels[scanned..].find(@level) is some(skipped) {
    at = scanned + skipped
    prefetch(pixels, at + width + prefetch_distance, prefetch_size)
    prefetch(@limit.pixels, at + width + prefetch_distance, prefetch_size)

    (y, left) = (at / width, at % width)
    row = pixels.chunk(y, width)
    var right = left + 1
    while right < width and row[right] == @level { right += 1 }

    scanned = y * width + right
    queue.push_back(Run { y, left, right })
    while queue.pop_front() is some(run) {
      @stamp(@widen(run, edit pixels), scanned, edit pixels, edit queue)
    }
  }
}

// Stamping alone would do this too, but a pixel at a time.
inline fn Flood.widen(self, run: Run, edit pixels: [u8]) -> Run {
  edit row = pixels.chunk(run.y, @limit.width)
  limits = @limit.pixels.chunk(run.y, @limit.width)
  var left = run.left, right = run.right
  while @flows_left and left > 0 and @can_fill(row[left - 1], limits[left - 1]) {
    left -= 1
    row[left] = @level
  }

  while @flows_right and right < row.size and @can_fill(row[right], limits[right]) {
    row[right] = @level
    right += 1
  }

  Run { y: run.y, left, right }
}

// Stamps the brush on all of a run's pixels at once.
inline fn Flood.stamp(self, run: Run, scanned: Size, edit pixels: [u8], edit queue: Deque<Run>) {
  for part in @brush {
    covered = Run {
      y: run.y + part.y,
      left: max(run.left + part.left, 0),
      right: min(run.right - 1 + part.right, @limit.width),
    }

    if 0 <= covered.y < @limit.height and covered.left < covered.right {
      if covered.y * @limit.width + covered.left < scanned { @enqueue(covered, pixels, edit queue) }

      @raise(covered, edit pixels)
    }
  }
}

// Queues the pixels that raising this run will bring to the level.
inline fn Flood.enqueue(self, run: Run, pixels: [u8], edit queue: Deque<Run>) {
  (row, limits) = (pixels.chunk(run.y, @limit.width), @limit.pixels.chunk(run.y, @limit.width))
  var x = run.left
  while x < run.right {
    left = x
    while x < run.right and @can_fill(row[x], limits[x]) { x += 1 }

    if left < x { queue.push_back(Run { y: run.y, left, right: x }) }
    x += 1
  }
}

inline fn Flood.raise(self, run: Run, edit pixels: [u8]) {
  (start, end) = (run.y * @limit.width + run.left, run.y * @limit.width + run.right)
  limits = @limit.pixels[start..end]
  for i, edit pixel in pixels[start..end] { pixel = max(pixel, min(@level, limits[i])) }
}

// On noise, either half alone would be a branch that can't be predicted.
inline fn Flood.can_fill(self, pixel: u8, limit: u8) -> Bool {
  (pixel < @level) & (@level <= limit)
}
