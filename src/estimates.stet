// Estimates, in nanoseconds, how long each part of spreading in rounds takes. The estimates only
// decide which work is done next, so a poor one costs time and no more.

import ./brush { Brush, bulky_cost }
import ./engine { mask_cost }
import ./mask { Mask, grid_of }
import ./rect { Rect }
import ./shape { Run }

// These are for starting a window, a row of pixels, a tile of the front, and the stamp of one of
// the brush's runs.
const window_start_ns = 2000
const row_start_ns = 10
const tile_start_ns = 100
const stamp_start_ns = 4

// In a nanosecond, a pass takes this many taps, a stamp covers this many pixels, and a whole round
// takes in this many that were grown.
const taps_per_ns = 100
const stamped_per_ns = 16
const merged_per_ns = 4

// A flood takes this long for each pixel, and for each place where the limit's level changes.
const flood_pixel_ns = 20
const flood_change_ns = 120

// A whole mask is shared among about this many cores.
const cores = 3

// What to do with a tile of the front.
pub type Move = stamp_runs | grow_window | leave_to_round

// What the times depend on: the size of the brush and of its plan, and the mask's bounds.
pub type Estimates { taps: Int, passes: Size, brush_runs: Size, brush_points: Int, whole: Rect }

pub fn Estimates.new(brush: Brush, limit: Mask) -> Estimates {
  Estimates {
    taps: if brush.bulky is none { brush.plan.cost() } else { bulky_cost },
    passes: brush.plan.passes.size,
    brush_runs: brush.shape.runs.size,
    brush_points: brush.shape.area(),
    whole: grid_of(limit).bounds(),
  }
}

pub fn Estimates.round_ns(self) -> Int {
  @growing_ns(@whole) / cores + pixels_in(@whole) / merged_per_ns
}

// Returns the quickest move for a tile's runs, and its time. `window` is around all that they
// reach.
pub fn Estimates.best_move(self, runs: [Run], window: Rect) -> (Move, Int) {
  claim if result.0 is :grow_window { window.has_area() }

  (stamping, growing) = (@stamping_ns(runs), @growing_ns(window))
  move: Move = if stamping <= growing or window.is_empty() {
    :stamp_runs
  } else if 2 * pixels_in(window) <= pixels_in(@whole) {
    :grow_window
  } else {
    :leave_to_round
  }

  (move, tile_start_ns + runs.size * row_start_ns + min(stamping, growing))
}

fn Estimates.stamping_ns(self, runs: [Run]) -> Int {
  covered = runs.size * @brush_points + runs.sum(run => run.right - run.left) * @brush_runs
  runs.size * @brush_runs * stamp_start_ns + covered / stamped_per_ns
}

fn Estimates.growing_ns(self, area: Rect) -> Int {
  // Loading, storing and merging a row each take about as long to start as a pass.
  rows = area.height() * (@passes + 3)
  window_start_ns + rows * row_start_ns + pixels_in(area) / taps_per_ns * (@taps + mask_cost)
}

// This is for a flood by a few points.
pub simd fn flood_ns(limit: Mask) -> Int {
  var changes = 1
  for at in 1..limit.pixels.size { changes += Int(limit.pixels[at] != limit.pixels[at - 1]) }

  flood_pixel_ns * limit.pixels.size + flood_change_ns * changes
}

fn pixels_in(area: Rect) -> Int { area.width() * area.height() }
