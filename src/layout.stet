// Works out what each layer of a recipe has to make for one part of the result, and where to keep
// it.
//
// All the layers move down the mask together, a row at a time. So a layer only keeps a ring of its
// latest rows, which stay in the cache.
//
// A layer extends past the mask's border as far as later steps read it. If it were cut off there,
// a plan whose path to a point goes outside and comes back in would lose that point.

import ./kernel { lanes }
import ./recipe { Action, Recipe }
import ./rect { Rect, nowhere }

pub data Layer {
  action: Action,
  support: Rect,  // Outside this, no pixel of the mask reaches the layer, so it's 0.
  wanted: Rect = nowhere,  // What later steps read.
  made: Rect = nowhere,  // The part of that which is in the support.
  lead: Int = 0,  // The layer makes its row `y + lead` in the turn that makes the result's row y,
  trail: Int = 0,  // and in that turn nothing reads above its row `y + trail`.
  first_cursor: Size = 0,  // A cursor for each tap comes before the one that the layer writes at.
  own_cursor: Size = 0,
}

// `left` is the column at the start of each row.
pub data Ring { start: Size, rows: Size, stride: Size, left: Int }

// A place that's read or written in each turn: `at` bytes into the row `y + lead` of a layer's
// ring.
pub data Cursor { layer: Size, at: Size, lead: Int }

// The rings are in the order of the layers, so a step only reads what's before its own.
pub data Layout { layers: List<Layer>, rings: List<Ring>, cursors: List<Cursor>, size: Size }

// Where each cursor is in this turn.
pub type Places {
  pub readonly now: List<Size>,
  strides: List<Size>,
  ends: List<Size>,
  spans: List<Size>,
}

// `source` is where the mask is, and `window` is the part of the result to make.
pub fn Layout.new(recipe: Recipe, source: Rect, window: Rect) -> Layout {
  var layers = supported_layers(recipe, source)
  schedule(recipe, window, edit layers)
  var rings = List<Ring>(), cursors = List<Cursor>(), size: Size = 0
  for i, edit layer in layers {
    rings.push(layer.ring(size))
    size += rings[i].size()
    layer.first_cursor = cursors.size
    if not layer.made.is_empty() {
      for tap in recipe.steps[i].taps {
        at = layer.made.left + tap.x - rings[tap.layer].left
        cursors.push(Cursor { layer: tap.layer, at, lead: layer.lead + tap.y })
      }
    }

    layer.own_cursor = cursors.size
    cursors.push(Cursor { layer: i, at: layer.made.left - rings[i].left, lead: layer.lead })
  }

  Layout { layers, rings, cursors, size }
}

// Works forward from the mask, to find how far it reaches into each layer.
fn supported_layers(recipe: Recipe, source: Rect) -> List<Layer> {
  var layers = List<Layer>()
  for step in recipe.steps {
    var support = if step.action is :highest { nowhere } else { source }
    if step.action is :highest {
      for tap in step.taps {
        support = support.hull(layers[tap.layer].support.shifted(-tap.x, -tap.y))
      }
    }

    layers.push(Layer { action: step.action, support })
  }

  layers
}

// Works back from the window, to find what each layer has to make. It makes each row as late as it
// can.
fn schedule(recipe: Recipe, window: Rect, edit layers: [Layer]) {
  layers[layers.size - 1].wanted = window
  layers[layers.size - 1].made = window
  for i, step in reverse recipe.steps {
    reader = layers[i]
    for tap in step.taps {
      layers[tap.layer].add_reader(reader.made.shifted(tap.x, tap.y), reader.lead + tap.y)
    }
  }
}

fn Layer.add_reader(edit self, area: Rect, lead: Int) {
  if area.is_empty() { return }
  if @wanted.is_empty() { (@lead, @trail) = (lead, lead) }
  @lead = max(@lead, lead)
  @trail = min(@trail, lead)
  @wanted = @wanted.hull(area)
  @made = @wanted.intersection(@support)
  if @made.is_empty() {
    @made = Rect { ..nowhere, left: @wanted.left, right: @wanted.left }
  }
}

// What's made starts on a whole vector. A row's last vector may run past what's wanted, and what it
// writes there never reaches the result.
fn Layer.ring(self, start: Size) -> Ring {
  left = @made.left - (@made.left - @wanted.left).round_up(lanes)
  stride = (@wanted.right - left).round_up(lanes) + lanes
  Ring { start, rows: @lead - @trail + 1, stride, left }
}

pub fn Places.new(rings: [Ring], cursors: [Cursor]) -> Places {
  Places {
    now: cursors.map(cursor => {
      ring = rings[cursor.layer]
      ring.start + cursor.lead.floor_mod(ring.rows) * ring.stride + cursor.at
    }),
    strides: cursors.map(cursor => rings[cursor.layer].stride),
    ends: cursors.map(cursor => rings[cursor.layer].start + rings[cursor.layer].size()),
    spans: cursors.map(cursor => rings[cursor.layer].size()),
  }
}

fn Ring.size(self) -> Size { @rows * @stride }

// Moves each cursor on by one row.
pub inline fn Places.advance(edit self) {
  count = @now.size
  (strides, ends, spans) = (@strides[..count], @ends[..count], @spans[..count])
  for i, edit place in @now {
    next = place + strides[i]
    place = if next >= ends[i] { next - spans[i] } else { next }
  }
}
