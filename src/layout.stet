// Works out what each layer of a recipe has to make for one part of the result, and where to keep
// it.
//
// All the layers move down the mask together, a row at a time. So a layer only keeps a ring of its
// latest rows, which stay in the cache.
//
// A layer extends past the mask's border as far as later steps read it. If it were cut off there,
// a plan whose path to a point goes outside and comes back in would lose that point.

part lemmas/layout

import ./kernel { lanes }
import ./recipe { Action, Recipe }
import ./rect { Rect, nowhere }

pub data Layer {
  action: Action,
  support: Rect,  // Outside this, no pixel of the mask reaches the layer, so it's 0.
  wanted: Rect = nowhere,  // What later steps read.
  made: Rect = nowhere,  // The part of that which is in the support.
  lead: Int = 0,  // The layer makes its row `y + lead` in the turn that makes the result's row y,
  trail: Int = 0,  // and in that turn nothing reads above its row `y + trail`.
  first_cursor: Size = 0,  // A cursor for each tap comes before the one that the layer writes at.
  own_cursor: Size = 0,
}

// `left` is the column at the start of each row.
pub data Ring { start: Size, rows: Size, stride: Size, left: Int }

// A place that's read or written in each turn: `at` bytes into the row `y + lead` of a layer's
// ring.
pub data Cursor { layer: Size, at: Size, lead: Int }

// The rings are in the order of the layers, so a step only reads what's before its own.
pub data Layout { layers: List<Layer>, rings: List<Ring>, cursors: List<Cursor>, size: Size }

// Where each cursor is in this turn.
pub type Places {
  pub readonly now: List<Size>,
  strides: List<Size>,
  ends: List<Size>,
  spans: List<Size>,
  pub readonly rings: ProofOnly<List<Ring>>,
  pub readonly cursors: ProofOnly<List<Cursor>>,
  pub readonly turns: ProofOnly<Turns>,
}
  claim are_in_rings(@cursors, @rings)
  claim @now.size == @cursors.size,
    @strides.size == @now.size,
    @ends.size == @now.size,
    @spans.size == @now.size
  claim every i, cursor in @cursors {
    ring = @rings[cursor.layer]
    @now[i] == ring.row_start(@turns.count + cursor.lead) + cursor.at
      and @strides[i] == ring.stride
      and @ends[i] == ring.end()
      and @spans[i] == ring.end() - ring.start
  }

// `source` is where the mask is, and `window` is the part of the result to make.
pub fn Layout.new(recipe: Recipe, source: Rect, window: Rect) -> Layout {
  proved require recipe.can_run(), window.has_area()
  claim result.is_for(recipe, source, window)

  var layers = supported_layers(recipe, source)
  schedule(recipe, window, edit layers)
  var rings = List<Ring>(), cursors = List<Cursor>(), size: Size = 0
  for i, edit layer in layers {
    invariant rings.size == i, are_apart(rings), are_in_rings(cursors, rings)
    invariant every ring in rings { ring.end() <= size }
    invariant every j in 0..i {
      rings[j].suits(layers[j]) and has_cursors(layers[j], j, recipe.steps[j].taps, rings, cursors)
    }

    invariant i == 0 or layers[i - 1].own_cursor == cursors.size - 1

    spec earlier = cursors
    rings.push(layer.ring(size))
    size += rings[i].size()
    layer.first_cursor = cursors.size
    if not layer.made.is_empty() {
      for k, tap in recipe.steps[i].taps {
        invariant earlier.is_prefix_of(cursors),
          cursors.size == earlier.size + k,
          are_in_rings(cursors, rings)
        invariant every j in 0..k {
          cursors[earlier.size + j].reads(layer, recipe.steps[i].taps[j], rings)
        }

        at = layer.made.left + tap.x - rings[tap.layer].left
        cursors.push(Cursor { layer: tap.layer, at, lead: layer.lead + tap.y })
      }
    }

    layer.own_cursor = cursors.size
    cursors.push(Cursor { layer: i, at: layer.made.left - rings[i].left, lead: layer.lead })
  }

  Layout { layers, rings, cursors, size }
}

// Works forward from the mask, to find how far it reaches into each layer.
fn supported_layers(recipe: Recipe, source: Rect) -> List<Layer> {
  proved require recipe.can_run()
  claim result.size == recipe.steps.size, are_supported(result, recipe, source)
  claim every layer in result {
    layer.wanted == nowhere and layer.made == nowhere and layer.lead == 0 and layer.trail == 0
  }

  var layers = List<Layer>()
  for step in recipe.steps {
    var support = if step.action is :highest { nowhere } else { own_support(step.action, source) }
    if step.action is :highest {
      for k, tap in step.taps {
        invariant every j in 0..k { layers[step.taps[j].layer].reaches(support, step.taps[j]) }

        support = support.hull(layers[tap.layer].support.shifted(-tap.x, -tap.y))
      }
    }

    layers.push(Layer { action: step.action, support })
  }

  layers
}

// Any other layer is cut off at the mask's border, or wherever its inset says.
fn own_support(action: Action, source: Rect) -> Rect {
  :invert(inset) = action else return source
  Rect {
    left: source.left + inset.left,
    top: source.top + inset.top,
    right: source.right - inset.right,
    bottom: source.bottom - inset.bottom,
  }
}

// Works back from the window, to find what each layer has to make. It makes each row as late as it
// can.
fn schedule(recipe: Recipe, window: Rect, edit layers: [Layer]) {
  proved require recipe.can_run(), window.has_area(), layers.size == recipe.steps.size
  proved require every layer in layers {
    layer.wanted == nowhere and layer.made == nowhere and layer.lead == 0 and layer.trail == 0
  }

  claim are_scheduled(layers, recipe, window, 0)
  claim every i, layer in layers {
    layer.action == (old layers)[i].action and layer.support == (old layers)[i].support
  }

  layers[layers.size - 1].wanted = window
  layers[layers.size - 1].made = window
  for i, step in reverse recipe.steps {
    reader = layers[i]
    for k, tap in step.taps {
      invariant are_scheduled(layers, recipe, window, i + 1), layers[i] == reader

      invariant every j in 0..k { layers[step.taps[j].layer].serves(reader, step.taps[j]) }

      layers[tap.layer].add_reader(reader.made.shifted(tap.x, tap.y), reader.lead + tap.y)
    }
  }
}

fn Layer.add_reader(edit self, area: Rect, lead: Int) {
  proved require @makes_what_it_can()
  claim @makes_what_it_can(), @action == old @action, @support == old @support
  claim not area.has_area() or @wanted.holds(area, 0, 0) and @trail <= lead <= @lead
  claim if (old @wanted).has_area() {
    @wanted.holds(old @wanted, 0, 0) and @trail <= old @trail and @lead >= old @lead
  }

  if area.is_empty() { return }
  if @wanted.is_empty() { (@lead, @trail) = (lead, lead) }
  @lead = max(@lead, lead)
  @trail = min(@trail, lead)
  @wanted = @wanted.hull(area)
  @made = @wanted.intersection(@support)
  if @made.is_empty() {
    @made = Rect { ..nowhere, left: @wanted.left, right: @wanted.left }
  }
}

// What's made starts on a whole vector. A row's last vector may run past what's wanted, and what it
// writes there never reaches the result.
fn Layer.ring(self, start: Size) -> Ring {
  proved require @trail <= @lead, @wanted.left <= @made.left, @wanted.left <= @wanted.right
  claim result.suits(self), result.start == start

  left = @made.left - (@made.left - @wanted.left).round_up(lanes)
  stride = (@wanted.right - left).round_up(lanes) + lanes
  Ring { start, rows: @lead - @trail + 1, stride, left }
}

pub fn Places.new(rings: [Ring], cursors: [Cursor]) -> Places {
  proved require are_in_rings(cursors, rings)
  claim result.rings == rings, result.cursors == cursors, result.turns.count == 0

  Places {
    now: cursors.map(cursor => {
      ring = rings[cursor.layer]
      ring.start + cursor.lead.floor_mod(ring.rows) * ring.stride + cursor.at
    }),
    strides: cursors.map(cursor => rings[cursor.layer].stride),
    ends: cursors.map(cursor => rings[cursor.layer].start + rings[cursor.layer].size()),
    spans: cursors.map(cursor => rings[cursor.layer].size()),
    rings: proof_only(rings),
    cursors: proof_only(cursors),
    turns: proof_only(Turns { count: 0 }),
  }
}

fn Ring.size(self) -> Size { @rows * @stride }

// Moves each cursor on by one row.
pub inline fn Places.advance(edit self) {
  claim @rings == old @rings, @cursors == old @cursors, @turns.count == old @turns.count + 1

  count = @now.size
  (strides, ends, spans) = (@strides[..count], @ends[..count], @spans[..count])
  for i, edit place in @now {
    proof next_row(@rings[@cursors[i].layer], @turns.count + @cursors[i].lead)
    next = place + strides[i]
    place = if next >= ends[i] { next - spans[i] } else { next }
  }

  @turns = proof_only(Turns { count: @turns.count + 1 })
}
