// A sequence of passes that has the same effect as a brush.
//
// Layer 0 is the mask, each pass makes the next layer, and the last layer is the result. A layer
// stands for the part of the brush that has been applied to it. For layer 0 that's just the origin,
// and for any other it's the union of its pass's taps.

import ./shape { Point, Shape }
import ./spot { Spot }

// An earlier layer, shifted by x and y.
pub data Tap { layer: Size, x: Int, y: Int }

// Takes the minimum or the maximum of its taps at each pixel.
pub data Pass { taps: List<Tap> }

pub data Plan { passes: List<Pass> }

pub spec fn reads_up_to(taps: [Tap], last: Int) -> Bool {
  every tap in taps { tap.layer <= last }
}

// Each pass only reads the layers that were made before it.
pub spec fn is_ordered(passes: [Pass]) -> Bool {
  every i in 0..passes.size { reads_up_to(passes[i].taps, i) }
}

// The part of the brush that a layer stands for has this point.
pub spec fn layer_has(passes: [Pass], layer: Int, p: Spot) -> Bool {
  decreases layer

  if layer <= 0 or layer > passes.size { return p.x == 0 and p.y == 0 }
  any tap in passes[layer - 1].taps {
    tap.layer < layer and layer_has(passes, tap.layer, p.minus(tap.x, tap.y))
  }
}

internal spec fn Plan.has(self, p: Spot) -> Bool { layer_has(@passes, @passes.size, p) }

// There's a last pass to make the result, and no pass reads a layer before it's made.
internal spec fn Plan.can_run(self) -> Bool { @passes.size > 0 and is_ordered(@passes) }

// The plan stands for all of the shape's points, and no others.
internal spec fn Plan.is_of(self, shape: Shape) -> Bool {
  @can_run() and every p: Spot { @has(p) == shape.has(p) }
}

// Returns the plan for the brush turned half a turn about its origin.
pub fn Plan.mirrored(self) -> Plan {
  claim if @can_run() { result.can_run() }
  claim every p: Spot { result.has(p) == @has(p.opposite()) }

  passes = @passes.map(pass => Pass {
    taps: pass.taps.map(tap => Tap { layer: tap.layer, x: -tap.x, y: -tap.y }),
  })

  prove every p: Spot { layer_has(passes, passes.size, p) == @has(p.opposite()) } by {
    mirrored_layer(@passes, passes, passes.size, p)
  }

  Plan { passes }
}

proof fn mirrored_layer(passes: [Pass], turned: [Pass], layer: Int, p: Spot) {
  require turned.size == passes.size
  require every i in 0..passes.size {
    turned[i].taps.size == passes[i].taps.size and every k, tap in passes[i].taps {
      turned[i].taps[k].layer == tap.layer
        and turned[i].taps[k].x == -tap.x
        and turned[i].taps[k].y == -tap.y
    }
  }

  decreases layer
  claim layer_has(turned, layer, p) == layer_has(passes, layer, p.opposite())

  if 0 < layer <= passes.size {
    prove every tap in turned[layer - 1].taps {
      if tap.layer < layer {
        layer_has(turned, tap.layer, p.minus(tap.x, tap.y))
          == layer_has(passes, tap.layer, p.minus(tap.x, tap.y).opposite())
      }
    } by {
      mirrored_layer(passes, turned, tap.layer, p.minus(tap.x, tap.y))
    }
  }
}

// Returns the plan for the same brush with its origin at this point. Each layer is moved to have
// its own origin as a point too, since one that's far from there could take that much more room.
internal fn Plan.with_origin(self, origin: Point) -> Plan {
  proved require @can_run()
  claim result.can_run()
  claim every p: Spot { result.has(p) == @has(p.plus(origin.x, origin.y)) }

  var origins = List.filled(@passes.size + 1, Point { x: 0, y: 0 })
  for i, pass in @passes {
    tap = pass.taps.first() else continue
    origins[i + 1] = Point { x: origins[tap.layer].x + tap.x, y: origins[tap.layer].y + tap.y }
  }

  origins[@passes.size] = origin
  passes = List.filled_by(@passes.size, i => Pass {
    taps: @passes[i].taps.map(tap => Tap {
      layer: tap.layer,
      x: tap.x + origins[tap.layer].x - origins[i + 1].x,
      y: tap.y + origins[tap.layer].y - origins[i + 1].y,
    }),
  })

  prove every p: Spot {
    layer_has(passes, passes.size, p) == @has(p.plus(origin.x, origin.y))
  } by {
    moved_layer(@passes, passes, origins, passes.size, p)
  }

  Plan { passes }
}

proof fn moved_layer(passes: [Pass], moved: [Pass], origins: [Point], layer: Int, p: Spot) {
  require is_ordered(passes), moved.size == passes.size, origins.size == passes.size + 1
  require origins[0].x == 0, origins[0].y == 0, 0 <= layer <= passes.size
  require every i in 0..passes.size {
    moved[i].taps.size == passes[i].taps.size and every k, tap in passes[i].taps {
      moved[i].taps[k].layer == tap.layer
        and moved[i].taps[k].x == tap.x + origins[tap.layer].x - origins[i + 1].x
        and moved[i].taps[k].y == tap.y + origins[tap.layer].y - origins[i + 1].y
    }
  }

  decreases layer
  claim layer_has(moved, layer, p)
    == layer_has(passes, layer, p.plus(origins[layer].x, origins[layer].y))

  if layer > 0 {
    q = p.plus(origins[layer].x, origins[layer].y)
    prove every k, tap in passes[layer - 1].taps {
      new = moved[layer - 1].taps[k]
      layer_has(moved, new.layer, p.minus(new.x, new.y))
        == layer_has(passes, tap.layer, q.minus(tap.x, tap.y))
    } by {
      new = moved[layer - 1].taps[k]
      moved_layer(passes, moved, origins, tap.layer, p.minus(new.x, new.y))
    }
  }
}

// Costs are in taps. Starting a pass and storing its row takes about as long as this many.
pub const pass_cost = 2

// Estimates the work for each pixel. Stamping a whole brush costs its number of points, plus one
// pass.
pub fn Plan.cost(self) -> Int { @passes.sum(pass => pass_cost + pass.taps.size) }

// Shows each pass on a line, as in "layer 2 = 1(0,0) 1(0,3)".
pub Plan is Shown {
  fn text(self) -> Text {
    var lines = List<Text>()
    for i, pass in @passes {
      taps = pass.taps.map(tap => "{tap.layer}({tap.x},{tap.y})").join(" ")
      lines.push("layer {i + 1} = {taps}")
    }

    lines.join("\n")
  }
}
