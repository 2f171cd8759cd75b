// Runs a recipe over a mask, in bands that go to different cores, and strips that fit in the cache.

import cpu/simd512
import ./kernel { lanes, prefetch, zip_rows }
import ./layout { Layer, Layout }
import ./mask { Grid, Mask, grid_of, with_size_of }
import ./packing { Packing, parts }
import ./plan { Plan }
import ./recipe { Operation, Recipe }
import ./rect { Rect }

// About this many taps on single pixels are worth setting up a band and handing it to a core.
const band_work = 1 << 23

// Rows this wide keep a small brush's rings in the nearest caches.
const strip_width = 2048

// Writing a mask and reading it back takes about as long as this many taps.
const mask_cost = 24

pub fn apply(operation: Operation, plan: Plan, mask: Mask) -> Mask {
  if mask.pixels.is_empty() { return mask }

  // With no mask between its halves, the first half has a margin to work out for each core.
  if operation.halves() is some((first, second))
      and plan.cost() * 4 * Recipe.of(first, plan).reach().height() / mask_cost > mask.height {
    return apply(second, plan, apply(first, plan, mask))
  }

  grid = grid_of(mask)
  with_size_of(mask, (edit out) => run(Recipe.of(operation, plan), grid, grid.bounds(), edit out))
}

// Returns the rows of a window on the result, which may go beyond the border.
pub fn window_of(recipe: Recipe, mask: Grid, window: Rect) -> List<u8> {
  var out = List.filled(window.width() * window.height(), u8(0))
  run(recipe, mask, window, edit out)
  out
}

fn run(recipe: Recipe, mask: Grid, window: Rect, edit out: [u8]) {
  // Neighbors both work out a margin as large as the brush, which mustn't dwarf them.
  reach = recipe.reach()
  fewest_rows = band_work / (window.width() * (mask_cost + recipe.cost()))
  var bands = 1
  while window.height() / (2 * bands) > max(fewest_rows, margins_per_band(bands) * reach.height()) {
    bands *= 2
  }

  columns = max(strip_width, 8 * reach.width())
  run_in_parts(recipe, mask, window, window.height().ceil_div(bands), columns, edit out)
}

// The first few bands are worth more waste, since every computer has cores for them.
fn margins_per_band(bands: Int) -> Int {
  if bands < 4 { 1 } else { 12 }
}

fn run_in_parts(
  recipe: Recipe,
  mask: Grid,
  window: Rect,
  rows: Size,
  columns: Size,
  edit out: [u8],
) {
  require rows > 0, columns > 0, not window.is_empty()

  width = window.width()
  out.parallel_chunks(rows * width, (start, edit part) => {
    top = window.top + start / width
    run_band(
      recipe,
      mask,
      Rect { ..window, top, bottom: top + part.size / width },
      columns,
      edit part,
    )
  })
}

// Works in bits until it meets a soft pixel, and in bytes from there on.
fn run_band(recipe: Recipe, mask: Grid, band: Rect, columns: Size, edit out: [u8]) {
  each_strip(band, parts * columns, wide => {
    packing = Packing.bits(wide.width().ceil_div(parts))
    top = run_strip(recipe, packing, mask, wide, band.width(), edit out[wide.left - band.left..])
    if top < band.bottom {
      each_strip(Rect { ..wide, top }, columns, strip => {
        start = (top - band.top) * band.width() + (strip.left - band.left)
        _ = run_strip(recipe, :bytes, mask, strip, band.width(), edit out[start..])
      })
    }
  })
}

// Cuts an area into even strips that are at most `columns` wide.
inline fn each_strip(area: Rect, columns: Size, visit: fn(Rect)) {
  width = area.width().ceil_div(area.width().ceil_div(columns))
  for left in area.left..area.right by width {
    visit(Rect { ..area, left, right: min(left + width, area.right) })
  }
}

// `out` starts at the strip's top left pixel. Returns the first row that wasn't made, because of a
// pixel that didn't fit the packing.
simd fn run_strip(
  recipe: Recipe,
  packing: Packing,
  mask: Grid,
  strip: Rect,
  out_stride: Size,
  edit out: [u8],
) -> Int {
  simd512.enable()
  window = if packing is :bits(part) { Rect { ..strip, right: strip.left + part } } else { strip }
  Layout { layers, cursors: first_cursors, size } =
    Layout.new(recipe, packing.packed(mask.bounds()), window)
  var rings = List.filled(size, u8(0)), cursors = first_cursors, first_turn = strip.top
  var inside = List<u8>()
  for layer in layers {
    if layer.made.is_empty() { continue }
    first_turn = min(first_turn, layer.made.top - layer.lead)
    if layer.action is :invert {
      inside = packing.bits_inside(layer.made.left, layer.made.right, mask.width)
    }
  }

  flip: u8 = if recipe.is_inverted { 255 } else { 0 }
  for turn in first_turn..strip.bottom {
    for layer in layers {
      if not make_row(layer, turn + layer.lead, packing, mask, inside, cursors.places, edit rings) {
        return max(turn, strip.top)
      }
    }

    if turn >= strip.top {
      (from, to) = (cursors.places[cursors.places.size - 1], (turn - strip.top) * out_stride)
      packing.unpack(rings[from..from + window.width()], flip, edit out[to..to + strip.width()])
      prefetch(out, to + out_stride, strip.width())
    }

    cursors.advance()
  }

  strip.bottom
}

// Returns false if the row's pixels don't fit the packing.
inline fn make_row(
  layer: Layer,
  y: Int,
  packing: Packing,
  mask: Grid,
  inside: [u8],
  places: [Size],
  edit rings: [u8],
) -> Bool {
  if y < layer.made.top { return true }

  (to, width) = (places[layer.own_cursor], layer.made.width())
  if y >= layer.made.bottom {
    rings[to..to + width].fill(0)
    return true
  }

  starts = places[layer.first_cursor..layer.own_cursor]
  rings.edit_split(to, (edit before, edit row) => {
    match layer.action {
      :highest => packing.highest(before, starts, edit row[..width.round_up(lanes)])
      :invert => zip_rows(
        before[starts[0]..][..width],
        inside,
        edit row[..width],
        (level, kept) => ~level & kept,
      )
      :subtract => packing.subtract(
        before[starts[0]..][..width],
        before[starts[1]..][..width],
        edit row[..width],
      )
      :load | :load_inverted => {
        flip: u8 = if layer.action is :load { 0 } else { 255 }
        next = (y + 1) * mask.width + layer.made.left
        prefetch(
          mask.pixels,
          next,
          if packing is :bits(part) { min(parts * part, mask.width) } else { width },
        )
        return packing.pack(
          mask.pixels.chunk(y, mask.width),
          layer.made.left,
          flip,
          edit row[..width],
        )
      }
    }

    true
  })
}
