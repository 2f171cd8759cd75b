// Works out what each layer of a recipe has to make for one part of the result, and where to keep
// it.
//
// All the layers move down the mask together, a row at a time. So a layer only keeps a ring of its
// latest rows, which stay in the cache.
//
// A layer extends past the mask's border as far as later steps read it. If it were cut off there,
// a plan whose path to a point goes outside and comes back in would lose that point.

import ./kernel { lanes }
import ./recipe { Action, Recipe }
import ./rect { Rect, nowhere }

pub data Layer {
  action: Action,
  support: Rect,  // Outside this, no pixel of the mask reaches the layer, so it's 0.
  wanted: Rect = nowhere,  // What later steps read.
  made: Rect = nowhere,  // The part of that which is in the support.
  lead: Int = 0,  // The layer makes its row `y + lead` in the turn that makes the result's row y,
  trail: Int = 0,  // and in that turn nothing reads above its row `y + trail`.
  first_cursor: Size = 0,  // A cursor for each tap comes before the one that the layer writes at.
  own_cursor: Size = 0,
}

// Each cursor is a place in a ring, and moves on by one row in each turn.
pub type Cursors {
  pub readonly places: List<Size> = [],
  strides: List<Size> = [],
  ends: List<Size> = [],
  spans: List<Size> = [],
}

// The rings are in the order of the layers, so a step only reads what's before its own.
pub data Layout { layers: List<Layer>, cursors: Cursors, size: Size }

// `left` is the column at the start of each row.
data Ring { start: Size, rows: Size, stride: Size, left: Int }

// `source` is where the mask is, and `window` is the part of the result to make.
pub fn Layout.new(recipe: Recipe, source: Rect, window: Rect) -> Layout {
  var layers = supported_layers(recipe, source)
  schedule(recipe, window, edit layers)
  var rings = List<Ring>(), cursors = Cursors {}, size: Size = 0
  for i, edit layer in layers {
    rings.push(layer.ring(size))
    size += rings[i].rows * rings[i].stride
    layer.first_cursor = cursors.places.size
    if not layer.made.is_empty() {
      for tap in recipe.steps[i].taps {
        cursors.add(rings[tap.layer], layer.made.left + tap.x, layer.lead + tap.y)
      }
    }

    layer.own_cursor = cursors.places.size
    cursors.add(rings[i], layer.made.left, layer.lead)
  }

  Layout { layers, cursors, size }
}

// Works forward from the mask, to find how far it reaches into each layer.
fn supported_layers(recipe: Recipe, source: Rect) -> List<Layer> {
  var layers = List<Layer>()
  for step in recipe.steps {
    var support = if step.action is :highest { nowhere } else { source }
    if step.action is :highest {
      for tap in step.taps {
        support = support.hull(layers[tap.layer].support.shifted(-tap.x, -tap.y))
      }
    }

    layers.push(Layer { action: step.action, support })
  }

  layers
}

// Works back from the window, to find what each layer has to make. It makes each row as late as it
// can.
fn schedule(recipe: Recipe, window: Rect, edit layers: [Layer]) {
  layers[layers.size - 1].wanted = window
  layers[layers.size - 1].made = window
  for i, step in reverse recipe.steps {
    reader = layers[i]
    for tap in step.taps {
      layers[tap.layer].add_reader(reader.made.shifted(tap.x, tap.y), reader.lead + tap.y)
    }
  }
}

fn Layer.add_reader(edit self, area: Rect, lead: Int) {
  if area.is_empty() { return }
  if @wanted.is_empty() { (@lead, @trail) = (lead, lead) }
  @lead = max(@lead, lead)
  @trail = min(@trail, lead)
  @wanted = @wanted.hull(area)
  @made = @wanted.intersection(@support)
  if @made.is_empty() {
    @made = Rect { ..nowhere, left: @wanted.left, right: @wanted.left }
  }
}

// What's made starts on a whole vector. A row's last vector may run past what's wanted, and what it
// writes there never reaches the result.
fn Layer.ring(self, start: Size) -> Ring {
  left = @made.left - (@made.left - @wanted.left).round_up(lanes)
  stride = (@wanted.right - left).round_up(lanes) + lanes
  Ring { start, rows: @lead - @trail + 1, stride, left }
}

fn Cursors.add(edit self, ring: Ring, x: Int, lead: Int) {
  @places.push(ring.start + lead.floor_mod(ring.rows) * ring.stride + (x - ring.left))
  @strides.push(ring.stride)
  @spans.push(ring.rows * ring.stride)
  @ends.push(ring.start + ring.rows * ring.stride)
}

pub inline fn Cursors.advance(edit self) {
  count = @places.size
  (strides, ends, spans) = (@strides[..count], @ends[..count], @spans[..count])
  for i, edit place in @places {
    next = place + strides[i]
    place = if next >= ends[i] { next - spans[i] } else { next }
  }
}
