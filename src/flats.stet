// Skips the parts of soft rows that are flat, which is most of a selection.
//
// For each row of each ring, a tracker knows which vectors are all 0, and which are all 255. A
// pass's vector is 255 if that of any tap is, and 0 if those of all its taps are. Only the rest are
// worked out.

import masks { Lane64, bitmask_x64, clear_first_set_bit, first_set_bit }
import ./kernel { combine_rows, lanes }
import ./layout { Cursor, Layer, Layout, Places, Ring }

// A row can have a vector for each bit of a u64.
const max_vectors = 64

// With shorter rows or fewer cursors, there's less to skip than it costs to keep track.
const min_vectors = 12
const min_cursors = 18

// This many vectors are worked out together, so that they share the work of finding each tap.
const batch = 4

// Each set bit is a promise about a vector, and a clear one says nothing. Rings start out as all 0.
data Flats { empty: u64 = u64.max_value(), full: u64 = 0 }

// The vector at a cursor has bytes from these two of its row, which may be the same.
data Straddle { first: Lane64, last: Lane64 }

// For each cursor, `places` says which of the `rows` it's in.
pub type Tracker { rows: List<Flats>, places: Places, straddles: List<Straddle> }

// Returns none if keeping track wouldn't pay, or if some row is too long.
pub fn Tracker.for_layout(layout: Layout) -> Tracker? {
  longest = layout.rings.map(ring => ring.stride / lanes).max() else 0
  if layout.cursors.size < min_cursors or not (min_vectors <= longest <= max_vectors) {
    return none
  }

  var rings = List<Ring>(), count: Size = 0
  for ring in layout.rings {
    rings.push(Ring { ..ring, start: count, stride: 1 })
    count += ring.rows
  }

  Tracker {
    rows: List.filled(count, Flats {}),
    places: Places.new(rings, layout.cursors.map(cursor => Cursor { ..cursor, at: 0 })),
    straddles: layout.cursors.map(cursor => Straddle {
      first: cursor.at / lanes,
      last: cursor.at.ceil_div(lanes),
    }),
  }
}

pub inline fn Tracker.advance(edit self) { @places.advance() }

// Has to be called for a row that was written in any other way, if a pass is to read it.
pub inline fn Tracker.survey(edit self, layer: Layer, row: [u8]) {
  var flats = Flats { empty: ~first_bits(row.size / lanes) }
  for vector in 0..row.size / lanes {
    var levels = [u8(0); lanes]
    for k in 0..lanes { levels[k] = row[vector * lanes + k] }
    flats.note(vector, levels)
  }

  @record(layer, flats)
}

// Sets each `out[x]` to the highest `from[start + x]` over the starts, which are the layer's taps.
pub inline fn Tracker.combine_rows(
  edit self,
  layer: Layer,
  from: [u8],
  starts: [Size],
  edit out: [u8],
) {
  all = first_bits(out.size / lanes)
  var flats = Flats {}
  straddles = @straddles[layer.first_cursor..layer.own_cursor]
  for i, place in @places.now[layer.first_cursor..layer.own_cursor] {
    tap = @rows[place].seen_from(straddles[i])
    flats = Flats { empty: flats.empty & tap.empty, full: flats.full | tap.full }
  }

  flats = Flats { empty: flats.empty | ~all, full: flats.full & all }
  var uneven = ~(flats.empty | flats.full)
  if 4 * uneven.count_ones() > 3 * all.count_ones() {
    combine_rows(from, starts, edit out, :highest_level)
    @survey(layer, out)
    return
  }

  // The row that was here in the ring is often flat in the same places.
  before = @rows[@places.now[layer.own_cursor]].seen_from(@straddles[layer.own_cursor])
  fill_vectors(flats.empty & ~before.empty & all, 0, edit out)
  fill_vectors(flats.full & ~before.full, 255, edit out)
  while uneven != 0 {
    combine_batch(from, starts, edit uneven, edit flats, edit out)
  }

  @record(layer, flats)
}

// Works out the first few of the `uneven` vectors, and clears their bits.
inline fn combine_batch(
  from: [u8],
  starts: [Size],
  edit uneven: u64,
  edit flats: Flats,
  edit out: [u8],
) {
  // A short batch repeats its last vector.
  var vectors = [Lane64(0); batch], vector: Lane64 = 0
  for i in 0..batch {
    vector = if uneven != 0 { first_set_bit(uneven) } else { vector }
    vectors[i] = vector
    uneven &= uneven -% 1
  }

  (a, b, c, d) = (vectors[0] * lanes, vectors[1] * lanes, vectors[2] * lanes, vectors[3] * lanes)
  end = max(max(a, b), max(c, d)) + lanes
  var best = [[u8(0); lanes]; batch]
  for start in starts {
    row = from[start..start + end]
    for k in 0..lanes { best[0][k] = max(best[0][k], row[a + k]) }
    for k in 0..lanes { best[1][k] = max(best[1][k], row[b + k]) }
    for k in 0..lanes { best[2][k] = max(best[2][k], row[c + k]) }
    for k in 0..lanes { best[3][k] = max(best[3][k], row[d + k]) }
  }

  for i in 0..batch {
    edit to = out.chunk(vectors[i], lanes)
    for k in 0..lanes { to[k] = best[i][k] }
    flats.note(vectors[i], best[i])
  }
}

inline fn fill_vectors(take vectors: u64, level: u8, edit out: [u8]) {
  while vectors != 0 {
    edit to = out.chunk(first_set_bit(vectors), lanes)
    for k in 0..lanes { to[k] = level }
    vectors = clear_first_set_bit(vectors)
  }
}

// `flats` starts at the layer's cursor. Nothing is ever written before that in a row.
inline fn Tracker.record(edit self, layer: Layer, flats: Flats) {
  first = @straddles[layer.own_cursor].first
  @rows[@places.now[layer.own_cursor]] = Flats {
    empty: ~(~flats.empty <<% first),
    full: flats.full <<% first,
  }
}

inline fn Flats.seen_from(self, cursor: Straddle) -> Flats {
  Flats {
    empty: (@empty >> cursor.first) & (@empty >> cursor.last),
    full: (@full >> cursor.first) & (@full >> cursor.last),
  }
}

inline fn Flats.note(edit self, vector: Lane64, levels: [u8; lanes]) {
  @empty |= u64(Int(bitmask_x64(k => levels[k] != 0) == 0)) << vector
  @full |= u64(Int(bitmask_x64(k => levels[k] != 255) == 0)) << vector
}

// A row's last vector is only there to be read past, so no more than 63 are written.
inline fn first_bits(count: Lane64) -> u64 { (u64(1) << count) - 1 }
