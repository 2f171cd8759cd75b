// Chooses the passes for a brush, by splitting it in each way that it knows and comparing costs.

import ./builder { Builder, shifted, stamp_of, taps_on_mask }
import ./peeling
import ./pieces { Cover, Stairs, covers, in_rects, in_stairs, rectangles }
import ./plan { Plan, Tap }
import ./shape { Point, Shape }
import ./spot { Spot, spot }
import ./sweeps { Line, Swept, are_real, in_sweep }
import ./tiles { TileSet }

const across = Point { x: 1, y: 0 }
const down = Point { x: 0, y: 1 }

// A low limit on a rectangle's taps makes more tiles, which pays if many rectangles share them.
const tap_limits = [2, 4, 7]

// A larger shape seldom has so few points outside one rectangle that each can be a tap.
const max_small_area = 200

// Peeling takes a millisecond or so, and more with each run. It can only help a plan that ends with
// many pieces.
const max_runs_to_peel = 200
const min_taps_to_peel = 16

// Looks harder than `cheapest`, for a plan that will be kept.
pub fn refined(shape: Shape) -> Plan {
  claim result.is_of(shape)

  plan = cheapest(shape)
  last = plan.passes[plan.passes.size - 1]
  if shape.runs.size > max_runs_to_peel or last.taps.size < min_taps_to_peel { return plan }
  peeling.peeled(shape, plan.cost()) else plan
}

pub fn cheapest(shape: Shape) -> Plan {
  claim result.is_of(shape)

  candidates(shape).min_by(plan => plan.cost()) else panic("every shape has a plan")
}

pub fn candidates(shape: Shape) -> List<Plan> {
  claim every plan in result { plan.is_of(shape) }

  var plans = List<Plan>()
  for swept in sweeps_of(shape) {
    invariant every plan in plans { plan.is_of(shape) }

    for cover in covers(swept.core) {
      for max_taps in tap_limits {
        plan = build(swept.lines, cover, max_taps)
        plans.push(plan)
      }
    }
  }

  if around_largest_rect(shape) is some(plan) { plans.push(plan) }
  plans
}

// Sweeps the largest rectangle at its exact size, and takes every other point from the mask. That
// suits a small disc, which has too few rectangles to gain by sharing tiles.
fn around_largest_rect(shape: Shape) -> Plan? {
  claim if result is some(plan) { plan.is_of(shape) }

  if shape.area() > max_small_area { return none }

  rect = try rectangles(shape).max_by(rect => rect.width() * rect.height())
  var passes = Builder.new()
  row = passes.repeat(shifted(stamp_of(0), rect.left, 0), across, rect.width())
  prove every p: Spot {
    passes.has(row, p) == (p.y == 0 and rect.left <= p.x < rect.right)
  } by {
    prove p.minus((p.x - rect.left) * across.x, (p.x - rect.left) * across.y)
      == spot(rect.left, p.y)
  }

  top = shifted(row, 0, rect.top)

  prove every p: Spot { passes.line_has(top, down, rect.height(), p) == rect.has(p) } by {
    prove p.minus((p.y - rect.top) * down.x, (p.y - rect.top) * down.y) == spot(p.x, rect.top)
  }

  box = passes.repeat(top, down, rect.height())
  passes.finish(box + taps_on_mask(shape.without(shape.clipped(rect))))
}

// Taking a line out usually helps, but it can leave a core that costs more than it saves.
fn sweeps_of(shape: Shape) -> List<Swept> {
  claim every swept in result {
    are_real(swept.lines) and every p: Spot { swept.has(p) == shape.has(p) }
  }

  whole = Swept { core: shape }
  straight = whole.along(across).along(down)

  // With the diagonals first, an octagon's core is a point. With them last, it would be a cross.
  slanted = whole.along(Point { x: 1, y: 1 }).along(Point { x: -1, y: 1 })
  var choices: List<Swept> = [whole, straight, slanted.along(across).along(down)]
  choices.dedup()
  choices
}

// Sweeps the mask along the lines, and then stamps that wherever the pieces are.
fn build(lines: [Line], cover: Cover, max_taps: Int) -> Plan {
  proved require are_real(lines), cover.is_solid()
  claim result.can_run()
  claim every p: Spot {
    result.has(p) == any q: Spot { cover.has(q) and in_sweep(lines, p.minus(q.x, q.y)) }
  }

  var passes = Builder.new(), swept = stamp_of(0)
  for at, line in lines {
    invariant passes.can_read(swept), if at == 0 { passes.passes.size == 0 }
    invariant every p: Spot { passes.has(swept, p) == in_sweep(lines[..at], p) }

    prove lines[..at + 1][..at] == lines[..at]
    swept = passes.repeat(swept, line.step, line.count)
  }

  // A single point only shifts the lines, which takes no pass of its own.
  if cover.stairs.is_empty()
      and cover.rects is [only]
      and only.width() == 1
      and only.height() == 1 {
    prove every q: Spot { cover.has(q) == (q == spot(only.left, only.top)) }
    return passes.finish(shifted(swept, only.left, only.top))
  }

  if not lines.is_empty() { _ = passes.store(swept) }
  passes.finish_with(plan_of_pieces(cover, max_taps))
}

fn plan_of_pieces(cover: Cover, max_taps: Int) -> Plan {
  proved require cover.is_solid()
  claim result.can_run(), every p: Spot { result.has(p) == cover.has(p) }

  var passes = Builder.new(), tiles = TileSet.new(max_taps), stamp = List<Tap>()
  for at, rect in cover.rects {
    // The stamp stands for just the pieces so far, here and in the next loop.
    invariant tiles.is_in(passes), passes.can_read(stamp)
    invariant every p: Spot { passes.has(stamp, p) == in_rects(cover.rects[..at], p) }

    stamp.append(tiles.cover(edit passes, rect))
  }

  for at, stairs in cover.stairs {
    invariant tiles.is_in(passes), passes.can_read(stamp)
    invariant every p: Spot {
      passes.has(stamp, p) == (in_rects(cover.rects, p) or in_stairs(cover.stairs[..at], p))
    }

    stamp.append(cover_stairs(edit passes, edit tiles, stairs))
  }

  passes.finish(stamp)
}

// Builds the stairs at the origin and then moves them, so that parallel ones share their layers.
// Each layer keeps rows of the mask, and a hatched brush has hundreds of stairs.
fn cover_stairs(edit passes: Builder, edit tiles: TileSet, stairs: Stairs) -> List<Tap> {
  proved require tiles.is_in(passes), stairs.first.has_area(), stairs.line.count >= 1
  claim tiles.is_in(passes), passes.extends(old passes), passes.can_read(result)
  claim every p: Spot { passes.has(result, p) == stairs.has(p) }

  (x, y) = (stairs.first.left, stairs.first.top)
  first = tiles.cover(edit passes, stairs.first.shifted(-x, -y))
  line = passes.repeat(first, stairs.line.step, stairs.line.count)
  prove every p: Spot { passes.has(line, p.minus(x, y)) == stairs.has(p) }
  shifted(line, x, y)
}
