// Skips the parts of soft rows that are flat, which is most of a selection.
//
// For each row of each ring, a tracker knows which vectors are all 0, and which are all 255. A
// pass's vector is 255 if that of any tap is, and 0 if those of all its taps are. Only the rest are
// worked out.

part lemmas/flats

import masks { Lane64, bitmask_x64, clear_first_set_bit, first_set_bit }
import ./kernel { Pick, byte_at, combine_rows, lanes, raise_vector }
import ./layout { Cursor, Layer, Layout, Places, Ring, are_apart }

// A row can have a vector for each bit of a u64.
const max_vectors = 64

// With shorter rows or fewer cursors, there's less to skip than it costs to keep track.
const min_vectors = 12
const min_cursors = 18

// This many vectors are worked out together, so that they share the work of finding each tap.
const batch = 4

// Each set bit is a promise about a vector, and a clear one says nothing. Rings start out as all 0.
data Flats { empty: u64 = u64.max_value(), full: u64 = 0 }

// The vector at a cursor has bytes from these two of its row, which may be the same.
data Straddle { first: Lane64, last: Lane64 }

// For each cursor, `places` says which of the `rows` it's in.
pub type Tracker { rows: List<Flats>, places: Places, straddles: List<Straddle> }

// Returns none if keeping track wouldn't pay, or if some row is too long.
pub fn Tracker.for_layout(layout: Layout) -> Tracker? {
  proved require layout.has_rings()
  claim if result is some(tracker) {
    tracker.is_for(layout) and tracker.turns() == 0 and tracker.expects_zeros()
  }

  longest = layout.rings.map(ring => ring.stride / lanes).max() else 0
  if layout.cursors.size < min_cursors or not (min_vectors <= longest <= max_vectors) {
    return none
  }

  var rings = List<Ring>(), count: Size = 0
  for i, ring in layout.rings {
    invariant rings.size == i, are_apart(rings)
    invariant every j, each in rings {
      each.rows == layout.rings[j].rows and each.stride == 1 and each.end() <= count
    }

    rings.push(Ring { ..ring, start: count, stride: 1 })
    count += ring.rows
  }

  Tracker {
    rows: List.filled(count, Flats {}),
    places: Places.new(rings, layout.cursors.map(cursor => Cursor { ..cursor, at: 0 })),
    straddles: layout.cursors.map(cursor => Straddle {
      first: cursor.at / lanes,
      last: cursor.at.ceil_div(lanes),
    }),
  }
}

pub inline fn Tracker.advance(edit self) {
  claim @follows(old self)

  @places.advance()
}

// Has to be called for a row that was written in any other way, if a pass is to read it.
pub inline fn Tracker.survey(edit self, layer: Layer, row: [u8]) {
  proved require row.size % lanes == 0
  claim @has_recorded(old self, layer, row)

  var flats = Flats { empty: ~first_bits(row.size / lanes) }
  for vector in 0..row.size / lanes {
    invariant flats.describes(row)

    var levels = [u8(0); lanes]
    for k in 0..lanes { levels[k] = row[vector * lanes + k] }
    flats.note(vector, levels)
  }

  @record(layer, flats)
}

// Sets each `out[x]` to the highest `from[start + x]` over the starts, which are the layer's taps.
pub inline fn Tracker.combine_rows(
  edit self,
  layer: Layer,
  from: [u8],
  starts: [Size],
  edit out: [u8],
) {
  spec highest = highest_row(from, starts, old out.size)
  proved require out.size % lanes == 0, @can_combine(layer, from, starts, out)
  claim every x in 0..out.size { out[x] == Pick.highest_level.over(from, starts, x) }
  claim @has_recorded(old self, layer, out)

  all = first_bits(out.size / lanes)
  var flats = Flats {}
  straddles = @straddles[layer.first_cursor..layer.own_cursor]
  for i, place in @places.now[layer.first_cursor..layer.own_cursor] {
    invariant every x in 0..out.size {
      flats.allows(x / lanes, Pick.highest_level.over(from, starts[..i], x))
    }

    tap = @rows[place].seen_from(straddles[i])
    proof {
      bitwise(flats.empty, tap.empty)
      bitwise(flats.full, tap.full)
    }

    prove every x in 0..out.size { tap.allows(x / lanes, byte_at(from, starts[i] + x)) }
    flats = Flats { empty: flats.empty & tap.empty, full: flats.full | tap.full }
  }

  flats = Flats { empty: flats.empty | ~all, full: flats.full & all }
  var uneven = ~(flats.empty | flats.full)
  prove flats.describes(highest)
  if 4 * uneven.count_ones() > 3 * all.count_ones() {
    combine_rows(from, starts, edit out, :highest_level)
    @survey(layer, out)
    return
  }

  // The row that was here in the ring is often flat in the same places.
  before = @rows[@places.now[layer.own_cursor]].seen_from(@straddles[layer.own_cursor])
  prove every x in 0..out.size { before.allows(x / lanes, out[x]) }
  fill_vectors(flats.empty & ~before.empty & all, 0, edit out)
  fill_vectors(flats.full & ~before.full, 255, edit out)
  while uneven != 0 {
    invariant flats.describes(highest)
    invariant every x in 0..out.size { has_bit(uneven, x / lanes) or out[x] == highest[x] }

    combine_batch(from, starts, edit uneven, edit flats, edit out)
  }

  proof zero_has_no_bits()

  @record(layer, flats)
}

// Works out the first few of the `uneven` vectors, and clears their bits.
inline fn combine_batch(
  from: [u8],
  starts: [Size],
  edit uneven: u64,
  edit flats: Flats,
  edit out: [u8],
) {
  spec highest = highest_row(from, starts, old out.size)
  proved require flats.describes(highest)
  claim flats.describes(highest)
  claim every x in 0..out.size {
    out[x] == highest[x]
      or out[x] == (old out)[x] and has_bit(uneven, x / lanes) == has_bit(old uneven, x / lanes)
  }

  // A short batch repeats its last vector.
  var vectors = [Lane64(0); batch], vector: Lane64 = 0
  for i in 0..batch {
    invariant every v in 0..64 {
      has_bit(uneven, v) == has_bit(old uneven, v) or any j in 0..i { vectors[j] == v }
    }

    vector = if uneven != 0 { first_set_bit(uneven) } else { vector }
    vectors[i] = vector
    uneven = clear_first_set_bit(uneven)
  }

  (a, b, c, d) = (vectors[0] * lanes, vectors[1] * lanes, vectors[2] * lanes, vectors[3] * lanes)
  end = max(max(a, b), max(c, d)) + lanes
  var best = [[u8(0); lanes]; batch]
  for done, start in starts {
    invariant every i in 0..batch {
      every k in 0..lanes {
        best[i][k] == Pick.highest_level.over(from, starts[..done], vectors[i] * lanes + k)
      }
    }

    prove starts[..done + 1][..done] == starts[..done]
    row = from[start..start + end]
    raise_vector(edit best[0], row, a)
    raise_vector(edit best[1], row, b)
    raise_vector(edit best[2], row, c)
    raise_vector(edit best[3], row, d)
  }

  for i in 0..batch {
    invariant every x in 0..out.size {
      out[x] == if any j in 0..i { vectors[j] == x / lanes } { highest[x] } else { (old out)[x] }
    }

    edit to = out.chunk(vectors[i], lanes)
    for k in 0..lanes { to[k] = best[i][k] }
    prove every x in vectors[i] * lanes..vectors[i] * lanes + lanes {
      highest[x] == best[i][x - vectors[i] * lanes]
    }

    flats.note(vectors[i], best[i])
  }
}

inline fn fill_vectors(take vectors: u64, level: u8, edit out: [u8]) {
  claim every x in 0..out.size {
    out[x] == if has_bit(old vectors, x / lanes) { level } else { (old out)[x] }
  }

  while vectors != 0 {
    invariant every v in 0..64 {
      if has_bit(vectors, v) { has_bit(old vectors, v) }
    }

    invariant every x in 0..out.size {
      out[x]
        == if has_bit(old vectors, x / lanes) and not has_bit(vectors, x / lanes) {
          level
        } else {
          (old out)[x]
        }
    }

    edit to = out.chunk(first_set_bit(vectors), lanes)
    for k in 0..lanes { to[k] = level }
    vectors = clear_first_set_bit(vectors)
  }
}

// `flats` starts at the layer's cursor. Nothing is ever written before that in a row.
inline fn Tracker.record(edit self, layer: Layer, flats: Flats) {
  claim every row: [u8] {
    if flats.describes(row) and row.size % lanes == 0 { @has_recorded(old self, layer, row) }
  }

  first = @straddles[layer.own_cursor].first
  @rows[@places.now[layer.own_cursor]] = Flats {
    empty: ~(~flats.empty <<% first),
    full: flats.full <<% first,
  }
}

inline fn Flats.seen_from(self, cursor: Straddle) -> Flats {
  claim every v in 0..64 {
    has_bit(result.empty, v) == cursor.sees(@empty, v)
      and has_bit(result.full, v) == cursor.sees(@full, v)
  }

  Flats {
    empty: (@empty >> cursor.first) & (@empty >> cursor.last),
    full: (@full >> cursor.first) & (@full >> cursor.last),
  }
}

inline fn Flats.note(edit self, vector: Lane64, levels: [u8; lanes]) {
  claim every v in 0..64 {
    if has_bit(@empty, v) {
      has_bit(old @empty, v) or v == vector and every level in levels { level == 0 }
    }
  }

  claim every v in 0..64 {
    if has_bit(@full, v) {
      has_bit(old @full, v) or v == vector and every level in levels { level == 255 }
    }
  }

  @empty |= u64(Int(bitmask_x64(k => levels[k] != 0) == 0)) << vector
  @full |= u64(Int(bitmask_x64(k => levels[k] != 255) == 0)) << vector
}

// A row's last vector is only there to be read past, so no more than 63 are written.
inline fn first_bits(count: Lane64) -> u64 {
  claim every v in 0..64 { has_bit(result, v) == (v < count) }

  (u64(1) << count) - 1
}
