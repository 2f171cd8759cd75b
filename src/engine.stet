// Runs a recipe over a mask, in bands that go to different cores, and strips that fit in the cache.

import cpu/simd512
import ./kernel { combine_rows, lanes, prefetch, zip_rows }
import ./layout { Layer, Layout }
import ./mask { Mask, bounds, with_size_of }
import ./plan { Plan }
import ./recipe { Operation, Recipe }
import ./rect { Rect }

// About this many pixels are worth the cost of setting up a band and handing it to a core.
const band_pixels = 1 << 18

// Rows this wide keep a small brush's rings in the nearest caches.
const strip_width = 2048

// The hardware doesn't see a narrow strip's next rows coming.
const rows_ahead = 3

// Writing a mask and reading it back takes about as long as this many taps.
const mask_cost = 24

pub fn apply(operation: Operation, plan: Plan, mask: Mask) -> Mask {
  if mask.pixels.is_empty() { return mask }

  // With no mask between its halves, the first half has a margin to work out for each core.
  if operation.halves() is some((first, second))
      and plan.cost() * 4 * Recipe.of(first, plan).reach().height() / mask_cost > mask.height {
    return run(Recipe.of(second, plan), run(Recipe.of(first, plan), mask))
  }

  run(Recipe.of(operation, plan), mask)
}

fn run(recipe: Recipe, mask: Mask) -> Mask {
  // Neighbors both work out a margin as large as the brush, which mustn't dwarf them.
  reach = recipe.reach()
  var bands = 1
  while is_worth_halving(mask, mask.height / bands, bands, reach.height()) { bands *= 2 }
  strips = mask.width.ceil_div(max(strip_width, 8 * reach.width()))
  run_in_parts(recipe, mask, mask.height.ceil_div(bands), mask.width.ceil_div(strips))
}

// The first few bands are worth more waste, since every computer has cores for them.
fn is_worth_halving(mask: Mask, rows: Int, bands: Int, margin: Int) -> Bool {
  rows / 2 * mask.width >= band_pixels and rows / 2 >= margin * if bands < 4 { 1 } else { 12 }
}

fn run_in_parts(recipe: Recipe, mask: Mask, rows: Size, columns: Size) -> Mask {
  require rows > 0, columns > 0, mask.width > 0

  with_size_of(mask, (edit pixels) => {
    pixels.parallel_chunks(rows * mask.width, (start, edit out) => {
      (top, bottom) = (start / mask.width, (start + out.size) / mask.width)
      for left in 0..mask.width by columns {
        window = Rect { left, top, right: min(left + columns, mask.width), bottom }
        run_strip(recipe, mask, window, edit out[left..])
      }
    })
  })
}

// `out` starts at the window's top left pixel.
simd fn run_strip(recipe: Recipe, mask: Mask, window: Rect, edit out: [u8]) {
  simd512.enable()
  Layout { layers, cursors: first_cursors, size } = Layout.new(recipe, bounds(mask), window)
  var rings = List.filled(size, u8(0)), cursors = first_cursors, first_turn = window.top
  for layer in layers {
    if not layer.made.is_empty() { first_turn = min(first_turn, layer.made.top - layer.lead) }
  }

  flip: u8 = if recipe.is_inverted { 255 } else { 0 }
  for turn in first_turn..window.bottom {
    for layer in layers {
      make_row(layer, turn + layer.lead, mask, cursors.places, edit rings)
    }

    if turn >= window.top {
      (from, to) = (cursors.places[cursors.places.size - 1], (turn - window.top) * mask.width)
      row = rings[from..from + window.width()]
      zip_rows(row, row, edit out[to..to + row.size], (level, _) => level ^ flip)
      prefetch(out, to + rows_ahead * mask.width, row.size)
    }

    cursors.advance()
  }
}

inline fn make_row(layer: Layer, y: Int, mask: Mask, places: [Size], edit rings: [u8]) {
  if y < layer.made.top { return }

  (to, width) = (places[layer.own_cursor], layer.made.width())
  if y >= layer.made.bottom {
    rings[to..to + width].fill(0)
    return
  }

  starts = places[layer.first_cursor..layer.own_cursor]
  match layer.action {
    :highest => combine_rows(rings[..to], starts, edit rings[to..to + width.round_up(lanes)])
    :load | :load_inverted => {
      flip: u8 = if layer.action is :load { 0 } else { 255 }
      from = y * mask.width + layer.made.left
      row = mask.pixels[from..from + width]
      zip_rows(row, row, edit rings[to..to + width], (level, _) => level ^ flip)
      prefetch(mask.pixels, from + rows_ahead * mask.width, width)
    }
    :invert => rings.edit_split(to, (edit before, edit rest) => {
      row = before[starts[0]..starts[0] + width]
      zip_rows(row, row, edit rest[..width], (level, _) => ~level)
    })
    :subtract => rings.edit_split(to, (edit before, edit rest) => {
      (kept, other) = (before[starts[0]..starts[0] + width], before[starts[1]..starts[1] + width])
      zip_rows(kept, other, edit rest[..width], (a, b) => a.saturating_sub(~b))
    })
  }
}
