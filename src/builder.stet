// Collects the passes of a plan, and builds long lines from short ones.
//
// A *stamp* is a list of taps that stands for part of a brush, and hasn't been stored as a layer
// yet. Its taps may overlap, since taking a pixel twice changes no minimum or maximum.

import ./plan { Pass, Plan, Tap, pass_cost }
import ./shape { Point, Shape }

// Making a line 4 times as long in each pass costs the least for its length.
const copies_per_pass = 4

// Up to this many copies, one pass is cheaper than two.
const max_copies = 7

pub type Builder { passes: List<Pass> }

pub fn Builder.new() -> Builder { Builder { passes: [] } }

pub fn stamp_of(layer: Size) -> List<Tap> { [Tap { layer, x: 0, y: 0 }] }

pub fn taps_on_mask(shape: Shape) -> List<Tap> {
  shape.points().map(point => Tap { layer: 0, x: point.x, y: point.y })
}

pub fn shifted(stamp: [Tap], x: Int, y: Int) -> List<Tap> {
  stamp.map(tap => Tap { layer: tap.layer, x: tap.x + x, y: tap.y + y })
}

// Adds a pass, and returns its layer.
pub fn Builder.store(edit self, take stamp: List<Tap>) -> Size {
  @passes.push(Pass { taps: stamp })
  @passes.size
}

// Returns a stamp for a line of `count` copies of `stamp`, each one `step` after the last. That
// takes about log(count) passes.
pub fn Builder.repeat(edit self, take stamp: List<Tap>, step: Point, count: Int) -> List<Tap> {
  var covered = 1
  while covered < count {
    length = if count.ceil_div(covered) <= max_copies { count } else { covered * copies_per_pass }
    starts = tile_starts(length, covered)
    if stamp.size * starts.size > stamp.size + pass_cost + starts.size {
      stamp = stamp_of(@store(stamp))
    }

    stamp = starts.flat_map(start => shifted(stamp, start * step.x, start * step.y))
    covered = length
  }

  stamp
}

pub fn Builder.finish(take self, take stamp: List<Tap>) -> Plan {
  _ = @store(stamp)
  Plan { passes: take @passes }
}

// Returns where to put tiles so that they cover exactly `0..length`. The last two may overlap.
pub fn tile_starts(length: Int, tile: Int) -> List<Int> {
  require 1 <= tile <= length

  List.filled_by(length.ceil_div(tile), i => min(i * tile, length - tile))
}
