// Runs a recipe over a mask, in bands that go to different cores, and strips that fit in the cache.

import ./mask { Grid, Mask, grid_of, with_size_of }
import ./packing { Packing, parts }
import ./plan { Plan }
import ./recipe { Operation, Recipe }
import ./rect { Rect }
import ./strip { run_strip }

// About this many taps on single pixels are worth setting up a band and handing it to a core.
const band_work = 1 << 23

// Rows this wide leave room for a brush's margins in the 4096 pixels whose flats can be tracked.
const strip_width = 3500

// Writing a mask and reading it back takes about as long as this many taps.
const mask_cost = 24

pub fn apply(operation: Operation, plan: Plan, mask: Mask) -> Mask {
  if mask.pixels.is_empty() { return mask }

  // With no mask between its halves, the first half has a margin to work out for each core.
  if operation.halves() is some((first, second))
      and plan.cost() * 4 * Recipe.of(first, plan).reach().height() / mask_cost > mask.height {
    return apply_at_once(second, plan, apply_at_once(first, plan, mask))
  }

  apply_at_once(operation, plan, mask)
}

fn apply_at_once(operation: Operation, plan: Plan, mask: Mask) -> Mask {
  grid = grid_of(mask)
  with_size_of(mask, (edit out) => run(Recipe.of(operation, plan), grid, grid.bounds(), edit out))
}

// Returns the rows of a window on the result, which may go beyond the border.
pub fn window_of(recipe: Recipe, mask: Grid, window: Rect) -> List<u8> {
  var out = List.filled(window.width() * window.height(), u8(0))
  run(recipe, mask, window, edit out)
  out
}

fn run(recipe: Recipe, mask: Grid, window: Rect, edit out: [u8]) {
  // Neighbors both work out a margin as large as the brush, which mustn't dwarf them.
  reach = recipe.reach()
  fewest_rows = band_work / (window.width() * (mask_cost + recipe.cost()))
  var bands = 1
  while window.height() / (2 * bands) > max(fewest_rows, margins_per_band(bands) * reach.height()) {
    bands *= 2
  }

  columns = max(strip_width, 8 * reach.width())
  run_in_parts(recipe, mask, window, window.height().ceil_div(bands), columns, edit out)
}

// The first few bands are worth more waste, since every computer has cores for them.
fn margins_per_band(bands: Int) -> Int {
  if bands < 4 { 1 } else { 12 }
}

fn run_in_parts(
  recipe: Recipe,
  mask: Grid,
  window: Rect,
  rows: Size,
  columns: Size,
  edit out: [u8],
) {
  require rows > 0, columns > 0, not window.is_empty()

  width = window.width()
  out.parallel_chunks(rows * width, (start, edit part) => {
    top = window.top + start / width
    run_band(
      recipe,
      mask,
      Rect { ..window, top, bottom: top + part.size / width },
      columns,
      edit part,
    )
  })
}

// Works in bits until it meets a soft pixel, and in bytes from there on.
fn run_band(recipe: Recipe, mask: Grid, band: Rect, columns: Size, edit out: [u8]) {
  each_strip(band, parts * columns, wide => {
    packing = Packing.bits(wide.width().ceil_div(parts))
    top = run_strip(recipe, packing, mask, wide, band, edit out)
    if top < band.bottom {
      each_strip(Rect { ..wide, top }, columns, narrow => {
        _ = run_strip(recipe, :bytes, mask, narrow, band, edit out)
      })
    }
  })
}

// Cuts an area into even strips that are at most `columns` wide.
inline fn each_strip(area: Rect, columns: Size, visit: fn(Rect)) {
  width = area.width().ceil_div(area.width().ceil_div(columns))
  for left in area.left..area.right by width {
    visit(Rect { ..area, left, right: min(left + width, area.right) })
  }
}
