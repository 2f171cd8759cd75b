// Streams the rows of one strip of a mask through a recipe.

part lemmas/strip

import cpu/simd512
import ./flats { Tracker }
import ./kernel { byte_at, lanes, prefetch, zip_rows }
import ./layout { Layer, Layout, Places }
import ./mask { Grid }
import ./packing { Packing }
import ./recipe { Recipe }
import ./rect { Rect }
import ./spot { Spot, spot }

// `inside` has the bits of the inverting layer's row that aren't cut off.
type Stream { packing: Packing, rings: List<u8>, places: Places, inside: List<u8>, flats: Tracker? }

// The pixel p of `area` has the recipe's result in `out`, which holds that area's rows.
pub spec fn is_written(recipe: Recipe, mask: Grid, area: Rect, out: [u8], p: Spot) -> Bool {
  byte_at(out, area.index(p)) == recipe.result_at(mask, p)
}

// `out` holds the rows of the band that the strip is in. Returns the first row that wasn't made,
// because of a pixel that didn't fit the packing.
pub simd fn run_strip(
  recipe: Recipe,
  packing: Packing,
  mask: Grid,
  strip: Rect,
  band: Rect,
  edit out: [u8],
) -> Int {
  proved require recipe.can_run(), strip.has_area(), band.holds(strip, 0, 0), packing != :bits(0)
  claim strip.top <= result <= strip.bottom, packing is :bits(_) or result == strip.bottom
  claim every p: Spot {
    if band.has(p)
        and (strip.has(p) and p.y < result or is_written(recipe, mask, band, old out, p)) {
      is_written(recipe, mask, band, out, p)
    }
  }

  simd512.enable()
  window = if packing is :bits(part) { Rect { ..strip, right: strip.left + part } } else { strip }
  source = packing.packed(mask.bounds())
  layout = Layout.new(recipe, source, window)
  var stream = Stream.new(layout, packing, mask.width), first_turn = strip.top
  for i, layer in layout.layers {
    invariant first_turn <= strip.top, start_no_earlier(layout.layers[..i], first_turn)

    if not layer.made.is_empty() { first_turn = min(first_turn, layer.made.top - layer.lead) }
  }

  // The next rows of the mask and the result are fetched a share at a time, while the layers work.
  share = strip.width().ceil_div(layout.layers.size).round_up(lanes)
  lead = layout.layers
      .filter(layer => layer.action is :load | :load_inverted)
      .map(layer => layer.lead)
      .max()
    else 0
  flip: u8 = if recipe.is_inverted { 255 } else { 0 }
  spec scene = Scene { recipe, mask, packing, layout, source, window, first_turn }
  proof all_starts_as_zero(scene, stream)
  for turn in first_turn..strip.bottom {
    // Each ring holds the rows that this turn will read.
    invariant scene.is_at(stream, turn, 0)

    next = (turn + lead + 1) * mask.width + strip.left
    to = (turn - band.top) * band.width() + (strip.left - band.left)
    for i, layer in layout.layers {
      // The layers before this one are a row ahead, so they have all that it reads.
      invariant scene.is_at(stream, turn, i)

      size = (strip.width() - i * share).clamp(0, share)
      prefetch(mask.pixels, next + i * share, size)
      prefetch(out, to + band.width() + i * share, size)
      spec before = stream
      proof row_can_be_made(scene, stream, turn, i)
      if not stream.make_row(layer, turn + layer.lead, mask) { return max(turn, strip.top) }
      proof row_is_made(scene, before, stream, turn, i)
    }

    if turn >= strip.top {
      spec earlier = out
      from = stream.places.now[layout.cursors.size - 1]
      packing.unpack(
        stream.rings[from..from + window.width()],
        flip,
        edit out[to..to + strip.width()],
      )

      prove every x in 0..strip.width() {
        byte_at(out, to + x) == recipe.result_at(mask, spot(strip.left + x, turn))
      } by {
        last_row_is_the_result(scene, stream, turn, from, x, byte_at(out, to + x))
      }

      proof writing_a_row(recipe, mask, band, strip, turn, earlier, out)
    }

    spec finished = stream
    stream.places.advance()
    if edit stream.flats is some(flats) { flats.advance() }
    proof next_turn(scene, finished, stream, turn)
  }

  strip.bottom
}

fn Stream.new(layout: Layout, packing: Packing, width: Size) -> Stream {
  proved require layout.has_rings()
  claim result.is_new(layout, packing, width)

  inverting = layout.layers.first_where(layer => layer.action is :invert(_))
  Stream {
    packing,
    rings: List.filled(layout.size, u8(0)),
    places: Places.new(layout.rings, layout.cursors),
    inside: if inverting is some(layer) and layer.action is :invert(inset) {
      columns = layer.made.shifted(-inset.left, 0)
      packing.bits_inside(columns.left, columns.right, max(width - inset.left - inset.right, 0))
    } else {
      []
    },
    flats: if packing is :bytes { Tracker.for_layout(layout) } else { none },
  }
}

// Returns false if the row's pixels don't fit the packing.
inline fn Stream.make_row(edit self, layer: Layer, y: Int, mask: Grid) -> Bool {
  proved require @can_make(layer, y)
  claim if result { @has_made(old self, layer, y, mask) } else { old @packing is :bits(_) }

  if y < layer.made.top { return true }

  starts = @places.now[layer.first_cursor..layer.own_cursor]
  (to, width) = (@places.now[layer.own_cursor], layer.made.width())
  @rings.edit_split(to, (edit before, edit rest) => {
    edit vectors = rest[..width.round_up(lanes)]
    match layer.action {
      _ if y >= layer.made.bottom => vectors.fill(0)
      :highest => {
        if edit @flats is some(flats) {
          flats.combine_rows(layer, before, starts, edit vectors)
        } else {
          @packing.highest(before, starts, edit vectors)
        }

        return true
      }
      :subtract(flip) => {
        (kept, other) = (before[starts[0]..][..width], before[starts[1]..][..width])
        @packing.subtract(kept, other, flip, edit vectors[..width])
        return true
      }
      :invert(inset) if not (inset.top <= y < mask.height - inset.bottom) =>
        vectors[..width].fill(0)
      :invert(_) => {
        row = before[starts[0]..][..width]
        zip_rows(row, @inside, edit vectors[..width], (level, kept) => ~level & kept)
      }
      :load | :load_inverted => {
        (row, flip) =
          (mask.pixels.chunk(y, mask.width), u8(if layer.action is :load { 0 } else { 255 }))
        if not @packing.pack(row, layer.made.left, flip, edit vectors[..width]) { return false }
      }
    }

    if edit @flats is some(flats) { flats.survey(layer, vectors) }
    true
  })
}
