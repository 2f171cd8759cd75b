// Why each ring has the rows that later layers need, turn after turn.

part of strip

import ../flats { cursor_is_known, row_is_known, turning_changes_nothing, zeros_are_known }
import ../gathering { flipped, is_on, level_at }
import ../kernel { Pick, bitwise, each_bit_is_highest, is_set }
import ../layout { Ring, has_cursors, rows_are_apart }
import ../packing { level_in_row, parts }
import ../recipe { step_levels }

// All that stays the same while a strip is made. `source` and `window` are in packed bytes.
spec data Scene {
  recipe: Recipe,
  mask: Grid,
  packing: Packing,
  layout: Layout,
  source: Rect,
  window: Rect,
  first_turn: Int,
}

spec fn start_no_earlier(layers: [Layer], turn: Int) -> Bool {
  every layer in layers {
    if layer.made.has_area() { turn + layer.lead <= layer.made.top }
  }
}

spec fn Scene.is_set_up(self) -> Bool {
  @layout.is_for(@recipe, @source, @window)
    and start_no_earlier(@layout.layers, @first_turn)
    and @source.left == -@packing.offset(parts - 1)
    and @source.right == @mask.width
    and @source.top == 0
    and @source.bottom == @mask.height
}

// The byte has the levels of the layer's pixels that are packed at p.
spec fn Scene.stands_for(self, byte: u8, layer: Int, p: Spot) -> Bool {
  opaque

  every k in 0..@packing.count() {
    @packing.level(byte, k) == @recipe.level_in(@mask, layer, p.plus(@packing.offset(k), 0))
  }
}

// Where a ring keeps the byte at p.
spec fn Scene.place(self, ring: Ring, p: Spot) -> Int {
  ring.row_start(p.y - @first_turn) + (p.x - ring.left)
}

// How many bytes of a row may be written, in whole vectors.
spec fn written(layer: Layer) -> Int {
  (layer.made.right - layer.made.left + lanes - 1) / lanes * lanes
}

// Nothing but 0 is ever written in this column. Where a row stops at the end of the layer's
// support, its last vector is made of zeros from past the ends of earlier layers.
spec fn Scene.is_blank(self, i: Int, x: Int) -> Bool {
  layer = @layout.layers.get(i) else return false
  x < layer.made.left
    or x >= layer.made.left + written(layer)
    or i < @layout.layers.size - 1 and layer.support.right <= layer.made.right <= x
}

// The byte at p is as it should be, when `next` is the next row that layer i will make.
spec fn Scene.has_byte(self, bytes: [u8], i: Int, next: Int, p: Spot) -> Bool {
  layer = @layout.layers.get(i) else return false
  ring = @layout.rings.get(i) else return false
  byte = byte_at(bytes, @place(ring, p))
  (not (layer.wanted.has(p) and next - ring.rows <= p.y < next) or @stands_for(byte, i, p))
    and (not (0 <= p.x - ring.left < ring.stride and (next <= layer.made.top or @is_blank(i, p.x)))
      or byte == 0)
}

spec fn Scene.has_rows(self, bytes: [u8], i: Int, next: Int) -> Bool {
  opaque

  every p: Spot { @has_byte(bytes, i, next, p) }
}

spec fn Stream.has_inside(self, layer: Layer, width: Int) -> Bool {
  :invert(inset) = layer.action else return true
  @inside.size == layer.made.right - layer.made.left and every x, bits in @inside {
    if @packing is :bytes {
      bits == if inset.left <= layer.made.left + x < width - inset.right { 255 } else { 0 }
    } else {
      every k in 0..parts {
        is_set(bits, k)
          == (inset.left <= layer.made.left + x + @packing.offset(k) < width - inset.right)
      }
    }
  }
}

spec fn Stream.follows(self, layout: Layout, turns: Int) -> Bool {
  @places.rings == layout.rings
    and @places.cursors == layout.cursors
    and @places.turns.count == turns
    and (@flats is none or @flats is some(flats) and @packing is :bytes and flats.turns() == turns)
}

spec fn Stream.is_new(self, layout: Layout, packing: Packing, width: Int) -> Bool {
  @packing == packing
    and @follows(layout, 0)
    and (every byte in @rings { byte == 0 })
    and (@flats is none or @flats is some(flats) and flats.is_for(layout) and flats.expects_zeros())
    and every i, layer in layout.layers {
      @has_inside(layer, width) or any j in 0..i { layout.layers[j].action is :invert(_) }
    }
}

// In this turn, the first `done` layers have made their rows.
spec fn Scene.is_at(self, stream: Stream, turn: Int, done: Int) -> Bool {
  opaque

  stream.packing == @packing
    and stream.follows(@layout, turn - @first_turn)
    and (stream.flats is none or stream.flats is some(flats) and flats.knows(@layout, stream.rings))
    and every i, layer in @layout.layers {
      stream.has_inside(layer, @mask.width)
        and @has_rows(stream.rings, i, turn + layer.lead + if i < done { 1 } else { 0 })
    }
}

// Where the layer writes in this turn, and where it reads.
spec fn Stream.target(self, layer: Layer) -> Int { @places.now.get(layer.own_cursor) else 0 }

spec fn Stream.starts(self, layer: Layer) -> [Size] {
  if layer.first_cursor <= layer.own_cursor <= @places.now.size {
    @places.now[layer.first_cursor..layer.own_cursor]
  } else {
    []
  }
}

spec fn Stream.can_make(self, layer: Layer, y: Int) -> Bool {
  some(flats) = @flats else return true
  (to, size) = (@target(layer), written(layer))
  @packing is :bytes
    and (not (layer.action is :highest
        and layer.made.top <= y < layer.made.bottom
        and size >= 0
        and to + size <= @rings.size)
      or flats.can_combine(layer, @rings[..to], @starts(layer), @rings[to..to + size]))
}

// `byte` is what the layer should write x past its cursor.
spec fn Stream.would_write(self, layer: Layer, y: Int, mask: Grid, x: Int, byte: u8) -> Bool {
  (to, starts) = (@target(layer), @starts(layer))
  if to > @rings.size { return false }
  if y >= layer.made.bottom { return byte == 0 }
  if layer.action is :highest { return byte == @packing.pick().over(@rings[..to], starts, x) }
  if x >= layer.made.right - layer.made.left { return byte == byte_at(@rings, to + x) }

  (first, second) = (
    byte_at(@rings[..to], (starts.get(0) else 0) + x),
    byte_at(@rings[..to], (starts.get(1) else 0) + x),
  )
  if layer.action is :invert(inset) {
    if not (inset.top <= y < mask.height - inset.bottom) { return byte == 0 }
    return byte == ~first & byte_at(@inside, x)
  }

  if layer.action is not :subtract(_) and not (0 <= y < mask.height) { return true }
  every k in 0..@packing.count() {
    @packing.level(byte, k)
      == if layer.action is :subtract(flip) {
        max(@packing.level(first, k) - flipped(@packing.level(second, k), flip), 0)
      } else {
        level_at(
          mask,
          if layer.action is :load { 0 } else { 255 },
          spot(layer.made.left + x + @packing.offset(k), y),
        )
      }
  }
}

// This is what `make_row` does, in bytes.
spec fn Stream.has_made(self, before: Stream, layer: Layer, y: Int, mask: Grid) -> Bool {
  if y < layer.made.top { return identical(self, before) }

  (to, size) = (before.target(layer), written(layer))
  identical(self, Stream { ..before, rings: @rings, flats: @flats })
    and size >= 0
    and to + size <= @rings.size
    and @rings.size == before.rings.size
    and (every at in 0..@rings.size { to <= at < to + size or @rings[at] == before.rings[at] })
    and (every x in 0..size { before.would_write(layer, y, mask, x, @rings[to + x]) })
    and if before.flats is some(earlier) {
      @flats is some(flats)
        and (flats.has_recorded(earlier, layer, @rings[to..to + size])
          or layer.action is :subtract(_) and identical(flats, earlier))
    } else {
      @flats is none
    }
}

// What the layout says of one layer.
proof fn layer_facts(scene: Scene, i: Int) {
  require scene.is_set_up(), 0 <= i < scene.layout.layers.size

  spec layer = scene.layout.layers[i]
  spec ring = scene.layout.rings[i]
  claim ring.suits(layer), layer.action == scene.recipe.steps[i].action
  claim has_cursors(layer, i, scene.recipe.steps[i].taps, scene.layout.rings, scene.layout.cursors)
  claim layer.made.has_area()
    or layer.made.left == layer.made.right and layer.made.top == layer.made.bottom
  claim 0 <= layer.made.right - layer.made.left <= written(layer), written(layer) % lanes == 0
  claim ring.left <= layer.made.left, layer.made.left + written(layer) <= ring.left + ring.stride
  claim if i < scene.layout.layers.size - 1 {
    layer.makes_what_it_can() and layer.action is not :subtract(_)
  } else {
    layer.made == layer.wanted and layer.action is :highest | :subtract(_)
  }
}

// What the layout says of one tap of a layer that makes something.
proof fn tap_facts(scene: Scene, stream: Stream, turn: Int, i: Int, k: Int) {
  require scene.is_set_up(), stream.follows(scene.layout, turn - scene.first_turn)
  require 0 <= i < scene.layout.layers.size, 0 <= k < scene.recipe.steps[i].taps.size

  spec layer = scene.layout.layers[i]
  spec tap = scene.recipe.steps[i].taps[k]

  require layer.made.has_area()

  claim tap.layer < i, scene.layout.layers[tap.layer].serves(layer, tap)
  claim layer.action is not :highest or scene.layout.layers[tap.layer].reaches(layer.support, tap)
  claim stream.starts(layer).size == scene.recipe.steps[i].taps.size
  claim scene.layout.cursors[layer.first_cursor + k].reads(layer, tap, scene.layout.rings)
  claim stream.starts(layer)[k] == scene.place(
    scene.layout.rings[tap.layer],
    spot(layer.made.left + tap.x, turn + layer.lead + tap.y),
  )
  claim stream.starts(layer)[k] + written(layer) <= stream.target(layer)
}

proof fn own_place(scene: Scene, stream: Stream, turn: Int, i: Int) {
  require scene.is_set_up(),
    stream.follows(scene.layout, turn - scene.first_turn),
    0 <= i < scene.layout.layers.size

  spec layer = scene.layout.layers[i]
  claim stream.target(layer)
    == scene.place(scene.layout.rings[i], spot(layer.made.left, turn + layer.lead))
}

proof fn nothing_is_outside_the_support(scene: Scene, i: Int, p: Spot) {
  require scene.is_set_up(),
    0 <= i < scene.layout.layers.size - 1,
    not scene.layout.layers[i].support.has(p)
  decreases i
  claim scene.stands_for(0, i, p)

  if scene.layout.layers[i].action is :highest {
    prove every tap in scene.recipe.steps[i].taps {
      scene.stands_for(0, tap.layer, p.plus(tap.x, tap.y))
    } by {
      nothing_is_outside_the_support(scene, tap.layer, p.plus(tap.x, tap.y))
    }
  }

  prove every k in 0..scene.packing.count() {
    scene.recipe.level_in(scene.mask, i, p.plus(scene.packing.offset(k), 0)) == 0
  } by {
    q = p.plus(scene.packing.offset(k), 0)
    step_levels(scene.recipe, scene.mask, i, q)
  }
}

proof fn what_is_not_made_is_zero(scene: Scene, i: Int, p: Spot) {
  require scene.is_set_up(), 0 <= i < scene.layout.layers.size

  spec layer = scene.layout.layers[i]
  claim if layer.wanted.has(p) and not layer.made.has(p) { scene.stands_for(0, i, p) }
  claim if layer.wanted.has(p)
      and not layer.made.has(p)
      and layer.made.top <= p.y < layer.made.bottom {
    scene.is_blank(i, p.x)
  }

  claim if layer.wanted.has(p) and p.x >= layer.made.right { scene.is_blank(i, p.x) }

  if layer.wanted.has(p) and not layer.made.has(p) { nothing_is_outside_the_support(scene, i, p) }
}

proof fn all_starts_as_zero(scene: Scene, stream: Stream) {
  require scene.is_set_up(), stream.is_new(scene.layout, scene.packing, scene.mask.width)
  claim scene.is_at(stream, scene.first_turn, 0)

  prove every i, layer in scene.layout.layers {
    scene.has_rows(stream.rings, i, scene.first_turn + layer.lead)
  } by {
    prove every p: Spot {
      scene.has_byte(stream.rings, i, scene.first_turn + layer.lead, p)
    } by {
      what_is_not_made_is_zero(scene, i, p)
    }
  }
}

proof fn next_turn(scene: Scene, before: Stream, after: Stream, turn: Int) {
  require scene.is_at(before, turn, scene.layout.layers.size)
  require identical(after, Stream { ..before, places: after.places, flats: after.flats })
  require after.follows(scene.layout, turn + 1 - scene.first_turn)
  require if before.flats is some(earlier) {
    after.flats is some(flats) and flats.follows(earlier)
  } else {
    after.flats is none
  }

  claim scene.is_at(after, turn + 1, 0)
}

proof fn row_can_be_made(scene: Scene, stream: Stream, turn: Int, i: Int) {
  require scene.is_set_up(), scene.is_at(stream, turn, i), 0 <= i < scene.layout.layers.size

  spec layer = scene.layout.layers[i]
  claim stream.packing == scene.packing, stream.follows(scene.layout, turn - scene.first_turn)
  claim stream.can_make(layer, turn + layer.lead)

  (to, starts) = (stream.target(layer), stream.starts(layer))
  if stream.flats is some(flats)
      and layer.action is :highest
      and layer.made.has_area()
      and to + written(layer) <= stream.rings.size {
    prove every x in 0..written(layer) {
      flats.allows(layer.own_cursor, x, byte_at(stream.rings, to + x))
    } by {
      cursor_is_known(flats, scene.layout, stream.rings, layer.own_cursor, x)
    }

    prove every x in 0..written(layer) {
      every k, start in starts {
        flats.allows(layer.first_cursor + k, x, byte_at(stream.rings[..to], start + x))
      }
    } by {
      tap_facts(scene, stream, turn, i, k)
      cursor_is_known(flats, scene.layout, stream.rings, layer.first_cursor + k, x)
    }
  }
}

// What a tap reads stands for its layer's pixels, or is 0 past the end of the reader's support.
proof fn tap_is_read(scene: Scene, stream: Stream, turn: Int, i: Int, k: Int, x: Int) {
  require scene.is_set_up(), scene.is_at(stream, turn, i)
  require 0 <= i < scene.layout.layers.size, 0 <= k < scene.recipe.steps[i].taps.size

  spec layer = scene.layout.layers[i]
  spec tap = scene.recipe.steps[i].taps[k]
  spec p = spot(layer.made.left + x, turn + layer.lead)

  require layer.made.has_area(), layer.made.top <= p.y < layer.made.bottom, 0 <= x < written(layer)
  require stream.target(layer) <= stream.rings.size

  spec byte =
    byte_at(stream.rings[..stream.target(layer)], (stream.starts(layer).get(k) else 0) + x)
  claim stream.starts(layer).size == scene.recipe.steps[i].taps.size
  claim if p.x < layer.made.right { scene.stands_for(byte, tap.layer, p.plus(tap.x, tap.y)) }
  claim if layer.action is :highest and scene.is_blank(i, p.x) { byte == 0 }

  tap_facts(scene, stream, turn, i, k)
  next = turn + scene.layout.layers[tap.layer].lead + 1
  prove scene.has_byte(stream.rings, tap.layer, next, p.plus(tap.x, tap.y))
}

proof fn highest_stands_for(scene: Scene, from: [u8], starts: [Size], x: Int, i: Int, p: Spot) {
  require scene.recipe.can_run(), 0 <= i < scene.recipe.steps.size

  spec taps = scene.recipe.steps[i].taps

  require scene.recipe.steps[i].action is :highest, starts.size == taps.size
  require every j, tap in taps {
    scene.stands_for(byte_at(from, starts[j] + x), tap.layer, p.plus(tap.x, tap.y))
  }

  spec byte = scene.packing.pick().over(from, starts, x)
  claim scene.stands_for(byte, i, p)

  prove every k in 0..scene.packing.count() {
    scene.packing.level(byte, k)
      == scene.recipe.level_in(scene.mask, i, p.plus(scene.packing.offset(k), 0))
  } by {
    q = p.plus(scene.packing.offset(k), 0)
    step_levels(scene.recipe, scene.mask, i, q)
    each_bit_is_highest(from, starts, x, k)
    prove every j in 0..taps.size {
      scene.recipe.tapped(scene.mask, taps[j], q)
        == scene.packing.level(byte_at(from, starts[j] + x), k)
    } by {
      unfold scene.stands_for(
        byte_at(from, starts[j] + x),
        taps[j].layer,
        p.plus(taps[j].x, taps[j].y),
      )
    }
  }
}

// Each byte that's written is right, and is 0 if its column has to be.
proof fn byte_is_made(scene: Scene, stream: Stream, turn: Int, i: Int, x: Int, byte: u8) {
  require scene.is_set_up(), scene.is_at(stream, turn, i), 0 <= i < scene.layout.layers.size

  spec layer = scene.layout.layers[i]
  spec p = spot(layer.made.left + x, turn + layer.lead)

  require p.y >= layer.made.top,
    0 <= x < written(layer),
    stream.would_write(layer, p.y, scene.mask, x, byte)

  claim if layer.made.has(p) { scene.stands_for(byte, i, p) }
  claim if scene.is_blank(i, p.x) or p.y >= layer.made.bottom { byte == 0 }

  unfold scene.is_at(stream, turn, i)
  (taps, starts) = (scene.recipe.steps[i].taps, stream.starts(layer))
  from = stream.rings[..stream.target(layer)]
  if p.y < layer.made.bottom {
    prove every k, tap in taps {
      (p.x >= layer.made.right
          or scene.stands_for(byte_at(from, starts[k] + x), tap.layer, p.plus(tap.x, tap.y)))
        and (layer.action is not :highest
          or not scene.is_blank(i, p.x)
          or byte_at(from, starts[k] + x) == 0)
    } by {
      tap_is_read(scene, stream, turn, i, k, x)
    }

    if layer.action is :highest {
      if p.x < layer.made.right { highest_stands_for(scene, from, starts, x, i, p) }
    } else if p.x < layer.made.right {
      other_step_stands_for(scene, stream, i, x, p, byte)
    }
  }
}

proof fn other_step_stands_for(scene: Scene, stream: Stream, i: Int, x: Int, p: Spot, byte: u8) {
  require scene.is_set_up(), 0 <= i < scene.layout.layers.size, stream.packing == scene.packing

  spec layer = scene.layout.layers[i]
  spec taps = scene.recipe.steps[i].taps

  require layer.action is not :highest, layer.made.has(p), p.x == layer.made.left + x
  require stream.would_write(layer, p.y, scene.mask, x, byte),
    stream.starts(layer).size == taps.size
  require stream.has_inside(layer, scene.mask.width)

  spec from = stream.rings[..stream.target(layer)]

  require every k, tap in taps {
    scene.stands_for(byte_at(from, stream.starts(layer)[k] + x), tap.layer, p.plus(tap.x, tap.y))
  }

  claim scene.stands_for(byte, i, p)

  prove every k in 0..scene.packing.count() {
    scene.packing.level(byte, k)
      == scene.recipe.level_in(scene.mask, i, p.plus(scene.packing.offset(k), 0))
  } by {
    q = p.plus(scene.packing.offset(k), 0)
    prove every j in 0..taps.size {
      scene.recipe.tapped(scene.mask, taps[j], q)
        == scene.packing.level(byte_at(from, stream.starts(layer)[j] + x), k)
    }

    if layer.action is :invert(_) {
      first = byte_at(from, stream.starts(layer)[0] + x)
      prove ~first & 255 == 255 - first
    }
  }
}

// Making a row keeps the rest of the rings as they were.
proof fn byte_is_kept(
  scene: Scene,
  before: Stream,
  after: Stream,
  turn: Int,
  i: Int,
  j: Int,
  p: Spot,
) {
  require scene.is_set_up(), scene.is_at(before, turn, i)
  require 0 <= i < scene.layout.layers.size, 0 <= j < scene.layout.layers.size

  spec layer = scene.layout.layers[i]
  spec y = turn + layer.lead

  require after.has_made(before, layer, y, scene.mask)

  claim scene.has_byte(
    after.rings,
    j,
    turn + scene.layout.layers[j].lead + if j <= i { 1 } else { 0 },
    p,
  )

  next = turn + scene.layout.layers[j].lead + if j < i { 1 } else { 0 }

  prove scene.has_byte(before.rings, j, next, p)
  layer_facts(scene, i)
  own_place(scene, before, turn, i)
  ring = scene.layout.rings[j]
  (at, to) = (scene.place(ring, p), before.target(layer))
  if 0 <= p.x - ring.left < ring.stride {
    if j == i {
      what_is_not_made_is_zero(scene, i, p)
      rows_are_apart(ring, p.y - scene.first_turn, y - scene.first_turn)
      if y >= layer.made.top and to <= at < to + written(layer) {
        byte_is_made(scene, before, turn, i, at - to, byte_at(after.rings, at))
      }
    }
  }
}

proof fn row_is_made(scene: Scene, before: Stream, after: Stream, turn: Int, i: Int) {
  require scene.is_set_up(), scene.is_at(before, turn, i), 0 <= i < scene.layout.layers.size

  spec layer = scene.layout.layers[i]

  require after.has_made(before, layer, turn + layer.lead, scene.mask)

  claim scene.is_at(after, turn, i + 1)

  prove every j, each in scene.layout.layers {
    scene.has_rows(after.rings, j, turn + each.lead + if j < i + 1 { 1 } else { 0 })
  } by {
    next = turn + each.lead + if j < i + 1 { 1 } else { 0 }
    prove every p: Spot { scene.has_byte(after.rings, j, next, p) } by {
      byte_is_kept(scene, before, after, turn, i, j, p)
    }
  }

  y = turn + layer.lead
  if y >= layer.made.top and before.flats is some(earlier) and after.flats is some(flats) {
    own_place(scene, before, turn, i)
    ring = scene.layout.rings[i]
    (start, to) = (ring.row_start(y - scene.first_turn), before.target(layer))
    prove every at in start..start + ring.stride {
      to <= at < to + written(layer) or byte_at(before.rings, at) == 0
    } by {
      prove scene.has_byte(before.rings, i, y, spot(ring.left + at - start, y))
    }

    row_is_known(earlier, flats, scene.layout, i, before.rings, after.rings, written(layer))
  }
}

proof fn last_row_is_the_result(
  scene: Scene,
  stream: Stream,
  turn: Int,
  from: Int,
  x: Int,
  level: Int,
) {
  require scene.is_set_up(), scene.is_at(stream, turn, scene.layout.layers.size)
  require scene.window.top <= turn < scene.window.bottom,
    stream.places.now.get(scene.layout.cursors.size - 1) == from

  spec to = from + scene.window.right - scene.window.left

  require to <= stream.rings.size
  require scene.packing.is_unpacked(
    stream.rings[from..to],
    if scene.recipe.is_inverted { 255 } else { 0 },
    x,
    level,
  )

  claim level == scene.recipe.result_at(scene.mask, spot(scene.window.left + x, turn))

  last = scene.layout.layers.size - 1
  prove every k in 0..scene.packing.count() {
    at = x - scene.packing.offset(k)
    if 0 <= at < to - from {
      scene.packing.level(stream.rings[from + at], k)
        == scene.recipe.level_in(scene.mask, last, spot(scene.window.left + x, turn))
    }
  } by {
    p = spot(scene.window.left + x - scene.packing.offset(k), turn)
    prove scene.has_byte(stream.rings, last, turn + 1, p)
  }
}

// Writing one row of a strip leaves the band's other pixels alone.
proof fn writing_a_row(
  recipe: Recipe,
  mask: Grid,
  band: Rect,
  strip: Rect,
  y: Int,
  before: [u8],
  after: [u8],
) {
  spec to = band.index(spot(strip.left, y))

  require band.holds(strip, 0, 0), after.size == before.size
  require every at in 0..after.size {
    0 <= at - to < strip.right - strip.left or after[at] == before[at]
  }

  require every x in 0..strip.right - strip.left {
    byte_at(after, to + x) == recipe.result_at(mask, spot(strip.left + x, y))
  }

  claim every p: Spot {
    if band.has(p)
        and (p.y == y and strip.left <= p.x < strip.right
          or is_written(recipe, mask, band, before, p)) {
      is_written(recipe, mask, band, after, p)
    }
  }
}
