// Runs a plan over a mask.
//
// All the passes move down the mask together, a row at a time. So a layer only keeps a ring of its
// latest rows, which stay in the cache.
//
// A layer extends past the mask's border as far as later passes read it. If it were cut off there,
// a plan whose path to a point goes outside and comes back in would lose that point.

import ./kernel { Extreme, block_size, combine_rows }
import ./mask { Mask, with_size_of }
import ./plan { Plan }
import ./rect { Rect, nowhere }

// About this many pixels are worth the cost of setting up a band and handing it to a core.
const band_pixels = 1 << 18

// Where a layer is kept, and when its rows are made.
type Layer {
  support: Rect,  // Outside this, no pixel of the mask reaches the layer, so it's neutral.
  wanted: Rect = nowhere,  // What later passes read.
  made: Rect = nowhere,  // The part of that which is in the support.
  lead: Int = 0,  // The layer makes its row `y + lead` in the step that makes the result's row y,
  trail: Int = 0,  // and in that step nothing reads above its row `y + trail`.
  ring_start: Size = 0,
  ring_rows: Size = 0,
  stride: Size = 0,
}

// Gives each pixel the extreme of the mask's pixels at the plan's offsets from it.
pub fn run(plan: Plan, extreme: Extreme, mask: Mask) -> Mask {
  if mask.pixels.is_empty() { return mask }

  // Neighboring bands both work out a margin as tall as the brush, which mustn't dwarf them.
  margin = supported_layers(plan, mask)[plan.passes.size].support.height() - mask.height
  bands = mask.height.ceil_div(max(band_pixels.ceil_div(mask.width), 2 * margin))
  run_in_bands(plan, extreme, mask, mask.height.ceil_div(bands))
}

// Each band of `rows` rows can go to its own core.
fn run_in_bands(plan: Plan, extreme: Extreme, mask: Mask, rows: Size) -> Mask {
  require rows > 0, mask.width > 0

  with_size_of(mask, (edit pixels) => {
    pixels.parallel_chunks(rows * mask.width, (start, edit out) => {
      (top, bottom) = (start / mask.width, (start + out.size) / mask.width)
      run_band(plan, extreme, mask, Rect { left: 0, top, right: mask.width, bottom }, edit out)
    })
  })
}

fn run_band(plan: Plan, extreme: Extreme, mask: Mask, band: Rect, edit out: [u8]) {
  var layers = supported_layers(plan, mask)
  schedule(plan, band, edit layers)
  var rings = List.filled(place_rings(edit layers), extreme.neutral)
  var first_step = band.top, starts = List<Size>()
  for layer in layers {
    if not layer.made.is_empty() { first_step = min(first_step, layer.made.top - layer.lead) }
  }

  last = layers[plan.passes.size]
  for step in first_step..band.bottom {
    load_row(mask, layers[0], step + layers[0].lead, edit rings)
    for i, pass in plan.passes {
      layer = layers[i + 1]
      y = step + layer.lead
      if not layer.makes_row(y) { continue }

      starts.clear()
      for tap in pass.taps {
        source = layers[tap.layer]
        if source.makes_row(y + tap.y) {
          starts.push(source.at(layer.made.left + tap.x, y + tap.y))
        }
      }

      to = layer.at(layer.made.left, y)
      size = layer.made.width().round_up(block_size)
      combine_rows(extreme, rings[..to], starts, edit rings[to..to + size])
    }

    if step >= band.top {
      from = last.at(0, step)
      out.chunk(step - band.top, mask.width).copy_from(rings[from..from + mask.width])
    }
  }
}

fn load_row(mask: Mask, layer: Layer, y: Int, edit rings: [u8]) {
  if not layer.makes_row(y) { return }
  (from, to) = (y * mask.width + layer.made.left, layer.at(layer.made.left, y))
  rings[to..to + layer.made.width()].copy_from(mask.pixels[from..from + layer.made.width()])
}

// Works forward from the mask, to find how far it reaches into each layer.
fn supported_layers(plan: Plan, mask: Mask) -> List<Layer> {
  var layers: List<Layer> = [
    Layer { support: Rect { left: 0, top: 0, right: mask.width, bottom: mask.height } },
  ]

  for pass in plan.passes {
    var support = nowhere
    for tap in pass.taps {
      support = support.hull(layers[tap.layer].support.shifted(-tap.x, -tap.y))
    }

    layers.push(Layer { support })
  }

  layers
}

// Works back from the band, to find what each layer has to make. It makes each row as late as it
// can.
fn schedule(plan: Plan, band: Rect, edit layers: [Layer]) {
  layers[plan.passes.size].wanted = band
  layers[plan.passes.size].made = band
  for i, pass in reverse plan.passes {
    reader = layers[i + 1]
    for tap in pass.taps {
      layers[tap.layer].add_reader(reader.made.shifted(tap.x, tap.y), reader.lead + tap.y)
    }
  }
}

fn Layer.add_reader(edit self, area: Rect, lead: Int) {
  if area.is_empty() { return }
  if @wanted.is_empty() { (@lead, @trail) = (lead, lead) }
  @lead = max(@lead, lead)
  @trail = min(@trail, lead)
  @wanted = @wanted.hull(area)
  @made = @wanted.intersection(@support)
}

// Lays the rings out in order, so that a pass only reads what's before its own. Returns their size.
fn place_rings(edit layers: [Layer]) -> Size {
  var end: Size = 0
  for edit layer in layers {
    layer.ring_start = end
    layer.ring_rows = min(layer.lead - layer.trail + 1, layer.made.height())

    // A row's last block may run past what's wanted. What it writes there never reaches the result.
    layer.stride = layer.wanted.width().round_up(block_size) + block_size
    end += layer.ring_rows * layer.stride
  }

  end
}

fn Layer.makes_row(self, y: Int) -> Bool { @made.top <= y < @made.bottom }

// Returns where a pixel is in the rings.
fn Layer.at(self, x: Int, y: Int) -> Size {
  @ring_start + (y - @made.top) % @ring_rows * @stride + (x - @wanted.left)
}
