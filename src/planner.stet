// Chooses the passes for a brush, by splitting it in each way that it knows and comparing costs.

import ./builder { Builder, shifted, stamp_of, taps_on_mask }
import ./peeling
import ./pieces { Cover, covers, rectangles }
import ./plan { Plan, Tap }
import ./shape { Point, Shape }
import ./sweeps { Line, Swept }
import ./tiles { TileSet }

const across = Point { x: 1, y: 0 }
const down = Point { x: 0, y: 1 }

// A low limit on a rectangle's taps makes more tiles, which pays if many rectangles share them.
const tap_limits = [2, 4, 7]

// A larger shape seldom has so few points outside one rectangle that each can be a tap.
const max_small_area = 200

// Peeling takes a millisecond or so, and more with each run. It can only help a plan that ends with
// many pieces.
const max_runs_to_peel = 200
const min_taps_to_peel = 16

// Looks harder than `cheapest`, for a plan that will be kept.
pub fn refined(shape: Shape) -> Plan {
  plan = cheapest(shape)
  last = plan.passes[plan.passes.size - 1]
  if shape.runs.size > max_runs_to_peel or last.taps.size < min_taps_to_peel { return plan }
  peeling.peeled(shape, plan.cost()) else plan
}

pub fn cheapest(shape: Shape) -> Plan {
  candidates(shape).min_by(plan => plan.cost()) else panic("every shape has a plan")
}

// Each of these plans stands for exactly the shape.
pub fn candidates(shape: Shape) -> List<Plan> {
  var plans = List<Plan>()
  for swept in sweeps_of(shape) {
    for cover in covers(swept.core) {
      for max_taps in tap_limits { plans.push(build(swept.lines, cover, max_taps)) }
    }
  }

  if around_largest_rect(shape) is some(plan) { plans.push(plan) }
  plans
}

// Sweeps the largest rectangle at its exact size, and takes every other point from the mask. That
// suits a small disc, which has too few rectangles to gain by sharing tiles.
fn around_largest_rect(shape: Shape) -> Plan? {
  if shape.area() > max_small_area { return none }

  rect = try rectangles(shape).max_by(rect => rect.width() * rect.height())
  var passes = Builder.new()
  row = passes.repeat(shifted(stamp_of(0), rect.left, 0), across, rect.width())
  box = passes.repeat(shifted(row, 0, rect.top), down, rect.height())
  passes.finish(box + taps_on_mask(shape.without(shape.clipped(rect))))
}

// Taking a line out usually helps, but it can leave a core that costs more than it saves.
fn sweeps_of(shape: Shape) -> List<Swept> {
  whole = Swept { core: shape }
  straight = whole.along(across).along(down)

  // With the diagonals first, an octagon's core is a point. With them last, it would be a cross.
  slanted = whole.along(Point { x: 1, y: 1 }).along(Point { x: -1, y: 1 })
  var choices: List<Swept> = [whole, straight, slanted.along(across).along(down)]
  choices.dedup()
  choices
}

// Sweeps the mask along the lines, and then stamps that wherever the pieces are.
fn build(lines: [Line], cover: Cover, max_taps: Int) -> Plan {
  var passes = Builder.new(), swept = stamp_of(0)
  for line in lines { swept = passes.repeat(swept, line.step, line.count) }

  // A single point only shifts the lines, which takes no pass of its own.
  if cover.stairs.is_empty()
      and cover.rects is [only]
      and only.width() == 1
      and only.height() == 1 {
    return passes.finish(shifted(swept, only.left, only.top))
  }

  if not lines.is_empty() { _ = passes.store(swept) }
  passes.finish_with(plan_of_pieces(cover, max_taps))
}

fn plan_of_pieces(cover: Cover, max_taps: Int) -> Plan {
  var passes = Builder.new(), tiles = TileSet.new(max_taps), stamp = List<Tap>()
  for rect in cover.rects { stamp.append(tiles.cover(edit passes, rect)) }
  for stairs in cover.stairs {
    first = tiles.cover(edit passes, stairs.first)
    stamp.append(passes.repeat(first, stairs.line.step, stairs.line.count))
  }

  passes.finish(stamp)
}
