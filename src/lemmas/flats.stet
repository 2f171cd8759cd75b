// Why a tracker's promises stay true.

part of flats

import ../layout { rows_are_apart }
import ../spot { Spot, spot }

// A byte of vector v may have this level.
spec fn Flats.allows(self, v: Int, level: u8) -> Bool {
  (not has_bit(@empty, v) or level == 0) and (not has_bit(@full, v) or level == 255)
}

// Its promises are true of the row, and nothing past the row's end is said to be full.
spec fn Flats.describes(self, row: [u8]) -> Bool {
  (every x in 0..row.size { @allows(x / lanes, row[x]) })
    and every v in 0..64 { v * lanes < row.size or not has_bit(@full, v) }
}

// The bits are set for both of the vectors that the cursor's vector v has bytes from.
spec fn Straddle.sees(self, bits: u64, v: Int) -> Bool {
  has_bit(bits, v + @first) and has_bit(bits, v + @last)
}

spec fn highest_row(from: [u8], starts: [Size], size: Size) -> [u8] {
  opaque

  claim result.size == size
  claim every x in 0..size { result[x] == Pick.highest_level.over(from, starts, x) }

  range_list(0, size).map(x => Pick.highest_level.over(from, starts, x))
}

pub spec fn Tracker.turns(self) -> Int { @places.turns.count }

pub spec fn Tracker.expects_zeros(self) -> Bool {
  every flats in @rows { flats.full == 0 }
}

spec fn Tracker.flats_at(self, row: Int) -> Flats { @rows.get(row) else Flats { empty: 0 } }

// The byte that's x past a cursor may have this level.
pub spec fn Tracker.allows(self, cursor: Int, x: Int, level: u8) -> Bool {
  0 <= cursor < min(@places.now.size, @straddles.size) and {
    (flats, straddle) = (@flats_at(@places.now[cursor]), @straddles[cursor])
    (not straddle.sees(flats.empty, x / lanes) or level == 0)
      and (not straddle.sees(flats.full, x / lanes) or level == 255)
  }
}

// What it knows is true of the rows that the layer reads, and of the one that it writes over.
pub spec fn Tracker.can_combine(self, layer: Layer, from: [u8], starts: [Size], out: [u8]) -> Bool {
  starts.size == layer.own_cursor - layer.first_cursor and every x in 0..out.size {
    @allows(layer.own_cursor, x, out[x])
      and every k, start in starts { @allows(layer.first_cursor + k, x, byte_at(from, start + x)) }
  }
}

// Only the layer's own row has new promises. They're true of `row` with zeros around it.
pub spec fn Tracker.has_recorded(self, before: Tracker, layer: Layer, row: [u8]) -> Bool {
  own = @places.now.get(layer.own_cursor) else return false
  straddle = @straddles.get(layer.own_cursor) else return false
  identical(@places, before.places)
    and @straddles == before.straddles
    and @rows.size == before.rows.size
    and (every i in 0..@rows.size { i == own or @rows[i] == before.rows[i] })
    and every x in 0..max_vectors * lanes {
      @flats_at(own).allows(x / lanes, byte_at(row, x - straddle.first * lanes))
    }
}

pub spec fn Tracker.follows(self, before: Tracker) -> Bool {
  @rows == before.rows
    and @straddles == before.straddles
    and @turns() == before.turns() + 1
    and @places.rings == before.places.rings
    and @places.cursors == before.places.cursors
}

// Its rings and cursors match the layout's, with one item for each row.
pub spec fn Tracker.is_for(self, layout: Layout) -> Bool {
  (rings, cursors) = (@places.rings, @places.cursors)
  rings.size == layout.rings.size
    and cursors.size == layout.cursors.size
    and @straddles.size == cursors.size
    and are_apart(rings)
    and (every i, ring in layout.rings {
      rings[i].rows == ring.rows and rings[i].stride == 1 and ring.stride <= max_vectors * lanes
    })
    and every i, cursor in layout.cursors {
      cursors[i].layer == cursor.layer
        and cursors[i].lead == cursor.lead
        and cursors[i].at == 0
        and @straddles[i].first == cursor.at / lanes
        and @straddles[i].last == (cursor.at + lanes - 1) / lanes
    }
}

// Its promise about byte p.x of a layer's row p.y is true. Nothing reads a layer that subtracts.
spec fn Tracker.knows_byte(self, layout: Layout, bytes: [u8], layer: Int, p: Spot) -> Bool {
  if not (0 <= layer < min(layout.layers.size, min(layout.rings.size, @places.rings.size))) {
    return false
  }

  layout.layers[layer].action is :subtract(_)
    or not (0 <= p.x < layout.rings[layer].stride)
    or @flats_at(@places.rings[layer].row_start(p.y))
      .allows(p.x / lanes, byte_at(bytes, layout.rings[layer].row_start(p.y) + p.x))
}

pub spec fn Tracker.knows(self, layout: Layout, bytes: [u8]) -> Bool {
  opaque

  @is_for(layout) and every layer in 0..layout.layers.size {
    every p: Spot { @knows_byte(layout, bytes, layer, p) }
  }
}

pub proof fn zeros_are_known(tracker: Tracker, layout: Layout, bytes: [u8]) {
  require layout.has_rings(),
    tracker.is_for(layout),
    tracker.expects_zeros(),
    every byte in bytes { byte == 0 }
  claim tracker.knows(layout, bytes)
}

pub proof fn turning_changes_nothing(before: Tracker, after: Tracker, layout: Layout, bytes: [u8]) {
  require before.knows(layout, bytes), after.follows(before)
  claim after.knows(layout, bytes)
}

pub proof fn cursor_is_known(tracker: Tracker, layout: Layout, bytes: [u8], index: Int, x: Int) {
  require layout.has_rings(), tracker.knows(layout, bytes), 0 <= index < layout.cursors.size

  spec cursor = layout.cursors[index]
  spec ring = layout.rings[cursor.layer]

  require layout.layers[cursor.layer].action is not :subtract(_), 0 <= x < ring.stride - cursor.at

  claim tracker.allows(
    index,
    x,
    byte_at(bytes, ring.row_start(tracker.turns() + cursor.lead) + cursor.at + x),
  )

  prove tracker.knows_byte(
    layout,
    bytes,
    cursor.layer,
    spot(cursor.at + x, tracker.turns() + cursor.lead),
  )
}

// After `size` bytes are written at a layer's own cursor and recorded, all is known again.
pub proof fn row_is_known(
  before: Tracker,
  after: Tracker,
  layout: Layout,
  i: Int,
  old_bytes: [u8],
  bytes: [u8],
  size: Int,
) {
  require layout.has_rings(), before.knows(layout, old_bytes), 0 <= i < layout.layers.size

  spec layer = layout.layers[i]

  require layer.own_cursor < layout.cursors.size

  spec cursor = layout.cursors[layer.own_cursor]
  spec ring = layout.rings[i]
  spec start = ring.row_start(before.turns() + cursor.lead)
  spec to = start + cursor.at

  require cursor.layer == i,
    cursor.at % lanes == 0,
    0 <= size <= ring.stride - cursor.at,
    to + size <= bytes.size
  require bytes.size == old_bytes.size,
    every at in 0..bytes.size { to <= at < to + size or bytes[at] == old_bytes[at] }
  require every at in start..start + ring.stride {
    to <= at < to + size or byte_at(old_bytes, at) == 0
  }

  require after.has_recorded(before, layer, bytes[to..to + size])
    or layer.action is :subtract(_) and identical(after, before)

  claim after.knows(layout, bytes), after.turns() == before.turns()

  n = before.turns() + cursor.lead
  unfold before.knows(layout, old_bytes)
  prove every j in 0..layout.layers.size {
    every p: Spot { after.knows_byte(layout, bytes, j, p) }
  } by {
    prove before.places.now[layer.own_cursor] == before.places.rings[i].row_start(n)
    rows_are_apart(ring, n, p.y)
    if j == i and ring.slot(n) == ring.slot(p.y) and 0 <= p.x < ring.stride {
      prove byte_at(bytes, start + p.x) == byte_at(bytes[to..to + size], p.x - cursor.at)
    }
  }
}

proof fn bitwise(a: u64, b: u64) {
  claim every v in 0..64 { has_bit(a & b, v) == (has_bit(a, v) and has_bit(b, v)) }
  claim every v in 0..64 { has_bit(a | b, v) == (has_bit(a, v) or has_bit(b, v)) }
  claim every v in 0..64 { has_bit(~a, v) == not has_bit(a, v) }
}
