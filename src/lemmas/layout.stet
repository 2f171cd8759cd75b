// What a layout promises, and where its rows are.

part of layout

import ../plan { Tap }

pub spec data Turns { count: Int }

pub spec fn Layout.is_for(self, recipe: Recipe, source: Rect, window: Rect) -> Bool {
  recipe.can_run()
    and are_scheduled(@layers, recipe, window, 0)
    and are_supported(@layers, recipe, source)
    and @has_rings()
    and @layers[@layers.size - 1].own_cursor == @cursors.size - 1
    and every i, layer in @layers {
      has_cursors(layer, i, recipe.steps[i].taps, @rings, @cursors)
    }
}

pub spec fn Layout.has_rings(self) -> Bool {
  @rings.size == @layers.size
    and are_apart(@rings)
    and are_in_rings(@cursors, @rings)
    and every i, layer in @layers { @rings[i].suits(layer) }
}

// Through this tap, all of the layer's support is in its reader's.
pub spec fn Layer.reaches(self, reader: Rect, tap: Tap) -> Bool {
  not @support.has_area() or reader.holds(@support, -tap.x, -tap.y)
}

pub spec fn are_supported(layers: [Layer], recipe: Recipe, source: Rect) -> Bool {
  layers.size <= recipe.steps.size and every i, layer in layers {
    layer.action == recipe.steps[i].action
      and if layer.action is :highest {
        every tap in recipe.steps[i].taps {
          tap.layer < i and layers[tap.layer].reaches(layer.support, tap)
        }
      } else if layer.action is :invert(inset) {
        layer.support.left == source.left + inset.left
          and layer.support.top == source.top + inset.top
          and layer.support.right == source.right - inset.right
          and layer.support.bottom == source.bottom - inset.bottom
      } else {
        layer.support == source
      }
  }
}

// It makes the part of what's wanted that's in its support.
pub spec fn Layer.makes_what_it_can(self) -> Bool {
  (left, right) = (max(@wanted.left, @support.left), min(@wanted.right, @support.right))
  (top, bottom) = (max(@wanted.top, @support.top), min(@wanted.bottom, @support.bottom))
  @trail <= @lead
    and (@wanted.has_area() or @wanted == nowhere)
    and if left < right and top < bottom {
      @made.left == left and @made.right == right and @made.top == top and @made.bottom == bottom
    } else {
      @made.left == @wanted.left
        and @made.right == @wanted.left
        and @made.top == 0
        and @made.bottom == 0
    }
}

// Its ring has what the reader needs through this tap, in the turn that it's needed.
pub spec fn Layer.serves(self, reader: Layer, tap: Tap) -> Bool {
  not reader.made.has_area()
    or @wanted.holds(reader.made, tap.x, tap.y) and @trail <= reader.lead + tap.y <= @lead
}

// The last layer makes the window, and the steps from `first` on are served.
pub spec fn are_scheduled(layers: [Layer], recipe: Recipe, window: Rect, first: Int) -> Bool {
  last = layers.last() else return false
  layers.size == recipe.steps.size
    and window.has_area()
    and last.wanted == window
    and last.made == window
    and last.lead == 0
    and last.trail == 0
    and (every i in 0..layers.size - 1 { layers[i].makes_what_it_can() })
    and every i in max(first, 0)..layers.size {
      every tap in recipe.steps[i].taps {
        tap.layer < i and layers[tap.layer].serves(layers[i], tap)
      }
    }
}

pub spec fn Ring.suits(self, layer: Layer) -> Bool {
  @rows == layer.lead - layer.trail + 1
    and @rows >= 1
    and @stride % lanes == 0
    and (layer.made.left - @left) % lanes == 0
    and @left <= layer.wanted.left
    and layer.wanted.right + lanes <= @left + @stride
}

pub spec fn Ring.end(self) -> Int { @start + @rows * @stride }

pub spec fn are_apart(rings: [Ring]) -> Bool {
  every j in 0..rings.size {
    every i in 0..j { rings[i].end() <= rings[j].start }
  }
}

pub spec fn are_in_rings(cursors: [Cursor], rings: [Ring]) -> Bool {
  every cursor in cursors {
    cursor.layer < rings.size
      and rings[cursor.layer].rows >= 1
      and cursor.at < rings[cursor.layer].stride
  }
}

pub spec fn Cursor.reads(self, reader: Layer, tap: Tap, rings: [Ring]) -> Bool {
  @layer == tap.layer
    and tap.layer < rings.size
    and @at == reader.made.left + tap.x - rings[tap.layer].left
    and @lead == reader.lead + tap.y
}

pub spec fn has_cursors(
  layer: Layer,
  index: Int,
  taps: [Tap],
  rings: [Ring],
  cursors: [Cursor],
) -> Bool {
  own = cursors.get(layer.own_cursor) else return false
  0 <= index < rings.size
    and own.layer == index
    and own.at == layer.made.left - rings[index].left
    and own.lead == layer.lead
    and layer.own_cursor == layer.first_cursor + (if layer.made.has_area() { taps.size } else { 0 })
    and every k in 0..layer.own_cursor - layer.first_cursor {
      cursors[layer.first_cursor + k].reads(layer, taps[k], rings)
    }
}

// Which of the ring's rows holds row n, counting from the first turn.
pub spec fn Ring.slot(self, n: Int) -> Int {
  claim if @rows >= 1 { 0 <= result < @rows }

  if @rows >= 1 { n.floor_mod(@rows) } else { 0 }
}

pub spec fn Ring.row_start(self, n: Int) -> Int {
  opaque

  claim if @rows >= 1 { @start <= result <= @end() - @stride }

  @start + @slot(n) * @stride
}

proof fn next_row(ring: Ring, n: Int) {
  require ring.rows >= 1
  claim if ring.row_start(n) + ring.stride >= ring.end() {
    ring.row_start(n) + ring.stride == ring.end() and ring.row_start(n + 1) == ring.start
  } else {
    ring.row_start(n + 1) == ring.row_start(n) + ring.stride
  }
}

// Two rows share all of their bytes or none, and those that are kept together share none.
pub proof fn rows_are_apart(ring: Ring, a: Int, b: Int) {
  require ring.rows >= 1
  claim if ring.slot(a) == ring.slot(b) {
    ring.row_start(a) == ring.row_start(b)
  } else {
    ring.row_start(a) + ring.stride <= ring.row_start(b)
      or ring.row_start(b) + ring.stride <= ring.row_start(a)
  }

  claim if a < b < a + ring.rows { ring.slot(a) != ring.slot(b) }
}
