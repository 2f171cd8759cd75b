// Streams the rows of one strip of a mask through a recipe.

import cpu/simd512
import ./flats { Tracker }
import ./kernel { lanes, prefetch, zip_rows }
import ./layout { Layer, Layout, Places }
import ./mask { Grid }
import ./packing { Packing }
import ./recipe { Recipe }
import ./rect { Rect }

// `inside` has the bits of the inverting layer's row that aren't beyond the border.
type Stream { packing: Packing, rings: List<u8>, places: Places, inside: List<u8>, flats: Tracker? }

// `out` starts at the strip's top left pixel. Returns the first row that wasn't made, because of a
// pixel that didn't fit the packing.
pub simd fn run_strip(
  recipe: Recipe,
  packing: Packing,
  mask: Grid,
  strip: Rect,
  out_stride: Size,
  edit out: [u8],
) -> Int {
  simd512.enable()
  window = if packing is :bits(part) { Rect { ..strip, right: strip.left + part } } else { strip }
  layout = Layout.new(recipe, packing.packed(mask.bounds()), window)
  var stream = Stream.new(layout, packing, mask.width), first_turn = strip.top
  for layer in layout.layers {
    if not layer.made.is_empty() { first_turn = min(first_turn, layer.made.top - layer.lead) }
  }

  // The next rows of the mask and the result are fetched a share at a time, while the layers work.
  share = strip.width().ceil_div(layout.layers.size).round_up(lanes)
  lead = layout.layers
      .filter(layer => layer.action is :load | :load_inverted)
      .map(layer => layer.lead)
      .max()
    else 0
  flip: u8 = if recipe.is_inverted { 255 } else { 0 }
  for turn in first_turn..strip.bottom {
    (next, to) = ((turn + lead + 1) * mask.width + strip.left, (turn - strip.top) * out_stride)
    for i, layer in layout.layers {
      size = (strip.width() - i * share).clamp(0, share)
      prefetch(mask.pixels, next + i * share, size)
      prefetch(out, to + out_stride + i * share, size)
      if not stream.make_row(layer, turn + layer.lead, mask) { return max(turn, strip.top) }
    }

    if turn >= strip.top {
      from = stream.places.now[layout.cursors.size - 1]
      packing.unpack(
        stream.rings[from..from + window.width()],
        flip,
        edit out[to..to + strip.width()],
      )
    }

    stream.places.advance()
    if edit stream.flats is some(flats) { flats.advance() }
  }

  strip.bottom
}

fn Stream.new(layout: Layout, packing: Packing, width: Size) -> Stream {
  inverting = layout.layers.first_where(layer => layer.action is :invert)
  Stream {
    packing,
    rings: List.filled(layout.size, u8(0)),
    places: Places.new(layout.rings, layout.cursors),
    inside: if inverting is some(layer) {
      packing.bits_inside(layer.made.left, layer.made.right, width)
    } else {
      []
    },
    flats: if packing is :bytes { Tracker.for_layout(layout) } else { none },
  }
}

// Returns false if the row's pixels don't fit the packing.
inline fn Stream.make_row(edit self, layer: Layer, y: Int, mask: Grid) -> Bool {
  if y < layer.made.top { return true }

  starts = @places.now[layer.first_cursor..layer.own_cursor]
  (to, width) = (@places.now[layer.own_cursor], layer.made.width())
  @rings.edit_split(to, (edit before, edit rest) => {
    edit vectors = rest[..width.round_up(lanes)]
    match layer.action {
      _ if y >= layer.made.bottom => vectors.fill(0)
      :highest => {
        if edit @flats is some(flats) {
          flats.combine_rows(layer, before, starts, edit vectors)
        } else {
          @packing.highest(before, starts, edit vectors)
        }

        return true
      }
      :subtract => {
        (kept, other) = (before[starts[0]..][..width], before[starts[1]..][..width])
        @packing.subtract(kept, other, edit vectors[..width])
        return true
      }
      :invert => {
        row = before[starts[0]..][..width]
        zip_rows(row, @inside, edit vectors[..width], (level, kept) => ~level & kept)
      }
      :load | :load_inverted => {
        (row, flip) =
          (mask.pixels.chunk(y, mask.width), u8(if layer.action is :load { 0 } else { 255 }))
        if not @packing.pack(row, layer.made.left, flip, edit vectors[..width]) { return false }
      }
    }

    if edit @flats is some(flats) { flats.survey(layer, vectors) }
    true
  })
}
