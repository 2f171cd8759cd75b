// Runs a recipe over a mask, in bands that go to different cores, and strips that fit in the cache.

import ./gathering { grid_in, is_plan_of }
import ./halves { last_stage, stages }
import ./kernel { byte_at }
import ./margin { Margin, no_margin, restoring_is_clearing }
import ./mask { Grid, Mask, grid_of, with_size_of }
import ./operation { Operation }
import ./packing { Packing, parts }
import ./plan { Plan }
import ./recipe { Recipe, margin_in_recipe }
import ./rect { Rect }
import ./shape { Point }
import ./spot { Spot, spot }
import ./stamping { closed_on_canvas, level, same_levels_are_equal, shrunk_by }
import ./strip { is_written, run_strip }

// About this many taps on single pixels are worth setting up a band and handing it to a core.
const band_work = 1 << 23

// Rows this wide leave room for a brush's reach in the 4096 pixels whose flats can be tracked.
const strip_width = 3500

// Writing a mask and reading it back takes about as long as this many taps.
pub const mask_cost = 24

pub fn apply(operation: Operation, plan: Plan, mask: Mask, margin: Margin = no_margin) -> Mask {
  proved require plan.can_run()
  claim every brush: [Point] {
    if is_plan_of(plan, brush) { result == margin.applied(operation, mask, brush) }
  }

  if mask.pixels.is_empty() { return mask }

  // With no mask between its halves, the first half has an overlap to work out for each core.
  if stages(operation) is (first, some(second)) and second.reads_result {
    overlap = Recipe.of(first.half.operation, plan).reach().height()
    if plan.cost() * 4 * overlap / mask_cost > mask.height {
      midway = apply_at_once(first.half.operation, plan, mask, margin)
      return apply_at_once(second.half.operation, plan, midway, margin)
    }
  }

  apply_at_once(operation, plan, mask, margin)
}

fn apply_at_once(operation: Operation, plan: Plan, mask: Mask, margin: Margin) -> Mask {
  proved require plan.can_run()
  claim every brush: [Point] {
    if is_plan_of(plan, brush) { result == margin.applied(operation, mask, brush) }
  }

  (recipe, grid) = (Recipe.of(operation, plan, margin), grid_of(mask))
  var done = with_size_of(mask, (edit out) => run(recipe, grid, grid.bounds(), edit out))
  spec made = done
  done.edit_pixels((edit out) => last_stage(operation).correct_margin(margin, mask, edit out))
  prove every brush: [Point] {
    if is_plan_of(plan, brush) { done == margin.applied(operation, mask, brush) }
  } by {
    expected = margin_in_recipe(operation, margin).applied(operation, mask, brush)
    prove every y in 0..mask.height {
      every x in 0..mask.width { level(made, x, y) == level(expected, x, y) }
    } by {
      prove is_written(recipe, grid_in(mask), grid.bounds(), made.pixels, spot(x, y))
    }

    same_levels_are_equal(made, expected)
    restoring_is_clearing(margin, mask, shrunk_by(mask, brush, :ignored))
  }

  done
}

// Closes the mask as if it lay on a blank canvas. `reach` is a rectangle around the plan's points.
pub fn close_on_canvas(plan: Plan, reach: Rect, mask: Mask) -> Mask {
  proved require plan.can_run()
  proved require every p: Spot {
    if plan.has(p) { reach.has(p) }
  }

  claim every brush: [Point] {
    if is_plan_of(plan, brush) { result == closed_on_canvas(mask, brush) }
  }

  (recipe, grid) = (Recipe.closing_on_canvas(plan, reach), grid_of(mask))
  done = with_size_of(mask, (edit out) => run(recipe, grid, grid.bounds(), edit out))
  prove every brush: [Point] {
    if is_plan_of(plan, brush) { done == closed_on_canvas(mask, brush) }
  } by {
    prove every y in 0..mask.height {
      every x in 0..mask.width {
        level(done, x, y) == level(closed_on_canvas(mask, brush), x, y)
      }
    } by {
      prove is_written(recipe, grid_in(mask), grid.bounds(), done.pixels, spot(x, y))
    }

    same_levels_are_equal(done, closed_on_canvas(mask, brush))
  }

  done
}

pub spec fn is_all_written(recipe: Recipe, mask: Grid, area: Rect, out: [u8]) -> Bool {
  every p: Spot {
    if area.has(p) { is_written(recipe, mask, area, out, p) }
  }
}

// Returns the rows of a window on the result, which may go beyond the border.
pub fn window_of(recipe: Recipe, mask: Grid, window: Rect) -> List<u8> {
  proved require recipe.can_run()
  claim is_all_written(recipe, mask, window, result), result.size == window.area()

  var out = List.filled(window.width() * window.height(), u8(0))
  run(recipe, mask, window, edit out)
  out
}

fn run(recipe: Recipe, mask: Grid, window: Rect, edit out: [u8]) {
  proved require recipe.can_run(), out.size == window.area()
  claim is_all_written(recipe, mask, window, out)

  // Neighbors both work out an overlap as large as the brush, which mustn't dwarf them.
  reach = recipe.reach()
  fewest_rows = band_work / (window.width() * (mask_cost + recipe.cost()))
  var bands = 1
  while window.height() / (2 * bands)
      > max(fewest_rows, overlaps_per_band(bands) * reach.height()) {
    bands *= 2
  }

  columns = max(strip_width, 8 * reach.width())
  run_in_parts(recipe, mask, window, window.height().ceil_div(bands), columns, edit out)
}

// The first few bands are worth more waste, since every computer has cores for them.
fn overlaps_per_band(bands: Int) -> Int {
  if bands < 4 { 1 } else { 12 }
}

fn run_in_parts(
  recipe: Recipe,
  mask: Grid,
  window: Rect,
  rows: Size,
  columns: Size,
  edit out: [u8],
) {
  require rows > 0, columns > 0, not window.is_empty()
  proved require recipe.can_run(), out.size == window.area()
  claim is_all_written(recipe, mask, window, out)

  width = window.width()
  proof rows_are_in_order(window, window.bottom)
  out.parallel_chunks(rows * width, (start, edit part) => {
    invariant every p: Spot {
      if window.has(p) and window.index(p) < start { is_written(recipe, mask, window, out, p) }
    }

    top = window.top + start / width
    band = Rect { ..window, top, bottom: top + part.size / width }
    prove part.size > 0, start % width == 0, part.size % width == 0
    prove part.size / width >= 1,
      part.size / width * width == part.size,
      start / width * width == start

    run_band(recipe, mask, band, columns, edit part)
  })
}

// The pixels above row y are those that come before it in the list.
pub proof fn rows_are_in_order(area: Rect, y: Int) {
  claim every p: Spot {
    if area.has(p) {
      area.index(p) >= 0 and (p.y < y) == (area.index(p) < area.index(spot(area.left, y)))
    }
  }
}

// Works in bits until it meets a soft pixel, and in bytes from there on.
fn run_band(recipe: Recipe, mask: Grid, band: Rect, columns: Size, edit out: [u8]) {
  proved require recipe.can_run(), band.has_area()
  claim is_all_written(recipe, mask, band, out)

  width = even_width(band, parts * columns)
  for left in band.left..band.right by width {
    invariant every p: Spot {
      if band.has(p) and p.x < left { is_written(recipe, mask, band, out, p) }
    }

    wide = Rect { ..band, left, right: min(left + width, band.right) }
    top = run_strip(recipe, :bits(wide.width().ceil_div(parts)), mask, wide, band, edit out)
    if top < band.bottom {
      run_in_bytes(recipe, mask, Rect { ..wide, top }, band, columns, edit out)
    }
  }
}

fn run_in_bytes(recipe: Recipe, mask: Grid, area: Rect, band: Rect, columns: Size, edit out: [u8]) {
  proved require recipe.can_run(), area.has_area(), band.holds(area, 0, 0)
  claim every p: Spot {
    if band.has(p) and (area.has(p) or is_written(recipe, mask, band, old out, p)) {
      is_written(recipe, mask, band, out, p)
    }
  }

  width = even_width(area, columns)
  for left in area.left..area.right by width {
    invariant every p: Spot {
      if band.has(p)
          and (area.has(p) and p.x < left or is_written(recipe, mask, band, old out, p)) {
        is_written(recipe, mask, band, out, p)
      }
    }

    narrow = Rect { ..area, left, right: min(left + width, area.right) }
    _ = run_strip(recipe, :bytes, mask, narrow, band, edit out)
  }
}

// Returns the width that cuts an area into even strips, which are at most `columns` wide.
fn even_width(area: Rect, columns: Size) -> Int {
  area.width().ceil_div(area.width().ceil_div(columns))
}
