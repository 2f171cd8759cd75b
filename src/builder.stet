// Collects the passes of a plan, and builds long lines from short ones.
//
// A *stamp* is a list of taps that stands for part of a brush, and hasn't been stored as a layer
// yet. Its taps may overlap, since taking a pixel twice changes no minimum or maximum.

import ./plan { Pass, Plan, Tap, is_ordered, layer_has, pass_cost, reads_up_to }
import ./shape { Point, Shape }
import ./spot { Spot, spot }

// Making a line 4 times as long in each pass costs the least for its length.
const copies_per_pass = 4

// Up to this many copies, one pass is cheaper than two.
const max_copies = 7

pub type Builder { pub readonly passes: List<Pass> }
  claim is_ordered(@passes)

pub spec fn Builder.can_read(self, stamp: [Tap]) -> Bool { reads_up_to(stamp, @passes.size) }

// The part of the brush that a stamp stands for has this point.
pub spec fn Builder.has(self, stamp: [Tap], p: Spot) -> Bool {
  any tap in stamp { layer_has(@passes, tap.layer, p.minus(tap.x, tap.y)) }
}

// One of `count` copies of the stamp, each a `step` after the last, has this point.
pub spec fn Builder.line_has(self, stamp: [Tap], step: Point, count: Int, p: Spot) -> Bool {
  any i in 0..count { @has(stamp, p.minus(i * step.x, i * step.y)) }
}

// Each of the earlier builder's layers stands for what it did then.
pub spec fn Builder.extends(self, earlier: Builder) -> Bool {
  earlier.passes.size <= @passes.size and every layer in 0..earlier.passes.size + 1 {
    every p: Spot {
      layer_has(@passes, layer, p) == layer_has(earlier.passes, layer, p)
    }
  }
}

pub fn Builder.new() -> Builder { Builder { passes: [] } }

pub fn stamp_of(layer: Size) -> List<Tap> { [Tap { layer, x: 0, y: 0 }] }

pub fn taps_on_mask(shape: Shape) -> List<Tap> {
  claim reads_up_to(result, 0)
  claim every p: Spot {
    shape.has(p) == any tap in result { tap.x == p.x and tap.y == p.y }
  }

  shape.points().map(point => Tap { layer: 0, x: point.x, y: point.y })
}

pub fn shifted(stamp: [Tap], x: Int, y: Int) -> List<Tap> {
  claim every passes: Builder {
    every p: Spot { passes.has(result, p) == passes.has(stamp, p.minus(x, y)) }
  }

  stamp.map(tap => Tap { layer: tap.layer, x: tap.x + x, y: tap.y + y })
}

// Adds a pass, and returns its layer.
pub fn Builder.store(edit self, take stamp: List<Tap>) -> Size {
  proved require @can_read(stamp)
  claim @extends(old self), result == @passes.size
  claim every p: Spot {
    layer_has(@passes, result, p) == (old self).has(old stamp, p)
  }

  @passes.push(Pass { taps: stamp })

  @passes.size
}

// Returns a layer for the stamp, and only adds a pass if there's none like it.
fn Builder.layer_for(edit self, take stamp: List<Tap>) -> Size {
  proved require @can_read(stamp)
  claim @extends(old self), result <= @passes.size
  claim every p: Spot {
    layer_has(@passes, result, p) == (old self).has(old stamp, p)
  }

  if @passes.find_where(pass => pass.taps == stamp) is some(i) { i + 1 } else { @store(stamp) }
}

// Returns a stamp for a line of `count` copies of `stamp`, each one `step` after the last. That
// takes about log(count) passes, which lines with the same stamp and step share.
pub fn Builder.repeat(edit self, take stamp: List<Tap>, step: Point, count: Int) -> List<Tap> {
  proved require @can_read(stamp), count >= 1
  claim @extends(old self), @can_read(result)
  claim every p: Spot {
    @has(result, p) == (old self).line_has(old stamp, step, count, p)
  }

  var covered = 1
  while covered < count {
    invariant 1 <= covered <= count, @extends(old self), @can_read(stamp)
    invariant every p: Spot {
      @has(stamp, p) == (old self).line_has(old stamp, step, covered, p)
    }

    length = if count.ceil_div(covered) <= max_copies { count } else { covered * copies_per_pass }
    starts = tile_starts(length, covered)
    if stamp.size * starts.size > stamp.size + pass_cost + starts.size {
      stamp = stamp_of(@layer_for(stamp))
    }

    spec short = stamp
    stamp = starts.flat_map(start => shifted(stamp, start * step.x, start * step.y))
    prove every p: Spot {
      @has(stamp, p) == any start in starts { @has(short, p.minus(start * step.x, start * step.y)) }
    }

    prove every p: Spot {
      @has(stamp, p) == (old self).line_has(old stamp, step, length, p)
    } by {
      lines_join(old self, old stamp, step, starts, length, covered, p)
    }

    covered = length
  }

  stamp
}

pub fn Builder.finish(take self, take stamp: List<Tap>) -> Plan {
  proved require @can_read(stamp)
  claim result.can_run()
  claim every p: Spot { result.has(p) == (old self).has(old stamp, p) }

  _ = @store(stamp)
  Plan { passes: take @passes }
}

// Adds all of a plan's passes, with the latest layer as their layer 0.
pub fn Builder.finish_with(take self, plan: Plan) -> Plan {
  proved require plan.can_run()
  claim result.can_run()
  claim every p: Spot {
    result.has(p) == any q: Spot {
      plan.has(q) and layer_has(old @passes, old @passes.size, p.minus(q.x, q.y))
    }
  }

  spec first = @passes
  base = @passes.size
  passes = take @passes + plan.passes.map(pass => Pass {
    taps: pass.taps.map(tap => Tap { ..tap, layer: base + tap.layer }),
  })

  prove every p: Spot {
    layer_has(passes, passes.size, p) == is_in_sum(first, plan.passes, plan.passes.size, p)
  } by {
    joined_layer(first, plan.passes, passes, plan.passes.size, p)
  }

  Plan { passes }
}

pub spec fn is_tiling(starts: [Int], length: Int, tile: Int) -> Bool {
  (every start in starts { 0 <= start <= length - tile }) and every at in 0..length {
    any start in starts { start <= at < start + tile }
  }
}

// Returns where to put tiles so that they cover exactly `0..length`. The last two may overlap.
pub fn tile_starts(length: Int, tile: Int) -> List<Int> {
  require 1 <= tile <= length
  claim is_tiling(result, length, tile)

  starts = List.filled_by(length.ceil_div(tile), i => min(i * tile, length - tile))
  prove every at in 0..length { starts[at / tile] <= at < starts[at / tile] + tile }
  starts
}

proof fn earlier_layer(before: [Pass], after: [Pass], layer: Int, p: Spot) {
  require before.is_prefix_of(after), layer <= before.size
  decreases layer
  claim layer_has(after, layer, p) == layer_has(before, layer, p)

  if layer > 0 {
    prove every tap in before[layer - 1].taps {
      if tap.layer < layer {
        layer_has(after, tap.layer, p.minus(tap.x, tap.y))
          == layer_has(before, tap.layer, p.minus(tap.x, tap.y))
      }
    } by {
      earlier_layer(before, after, tap.layer, p.minus(tap.x, tap.y))
    }
  }
}

spec fn is_in_sum(first: [Pass], second: [Pass], layer: Int, p: Spot) -> Bool {
  any q: Spot {
    layer_has(second, layer, q) and layer_has(first, first.size, p.minus(q.x, q.y))
  }
}

// A layer of the second plan now stands for a copy of the first at each of its points.
proof fn joined_layer(first: [Pass], second: [Pass], joined: [Pass], layer: Int, p: Spot) {
  require first.is_prefix_of(joined), joined.size == first.size + second.size
  require is_ordered(second), 0 <= layer <= second.size
  require every i in 0..second.size {
    taps = joined[first.size + i].taps
    taps.size == second[i].taps.size and every k, tap in second[i].taps {
      taps[k].layer == first.size + tap.layer and taps[k].x == tap.x and taps[k].y == tap.y
    }
  }

  decreases layer
  claim layer_has(joined, first.size + layer, p) == is_in_sum(first, second, layer, p)

  if layer == 0 {
    earlier_layer(first, joined, first.size, p)
    prove layer_has(second, 0, spot(0, 0)) and p.minus(0, 0) == p
  } else {
    taps = second[layer - 1].taps
    prove every tap in taps {
      layer_has(joined, first.size + tap.layer, p.minus(tap.x, tap.y))
        == is_in_sum(first, second, tap.layer, p.minus(tap.x, tap.y))
    } by {
      joined_layer(first, second, joined, tap.layer, p.minus(tap.x, tap.y))
    }

    prove every tap in taps {
      every q: Spot {
        if layer_has(second, tap.layer, q) { layer_has(second, layer, q.plus(tap.x, tap.y)) }
      }
    }
  }
}

// Short lines that tile a long one have the same points as it does.
proof fn lines_join(
  passes: Builder,
  stamp: [Tap],
  step: Point,
  starts: [Int],
  length: Int,
  tile: Int,
  p: Spot,
) {
  require is_tiling(starts, length, tile)
  claim passes.line_has(stamp, step, length, p) == any start in starts {
    passes.line_has(stamp, step, tile, p.minus(start * step.x, start * step.y))
  }

  prove every start in starts {
    every i in 0..tile {
      p.minus(start * step.x, start * step.y).minus(i * step.x, i * step.y)
        == p.minus((start + i) * step.x, (start + i) * step.y)
    }
  }
}
