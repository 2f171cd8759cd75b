// Chooses the passes for a brush, by splitting it in each way that it knows and comparing costs.

import ./builder { Builder, across, down, shifted, stamp_of }
import ./plan { Plan }
import ./shape { Point, Shape }
import ./sweeps { Swept }

pub fn cheapest(shape: Shape) -> Plan {
  candidates(shape).min_by(plan => plan.cost()) else panic("every shape has a plan")
}

// Each of these plans stands for exactly the shape.
pub fn candidates(shape: Shape) -> List<Plan> { sweeps_of(shape).map(swept => build(swept)) }

// Taking a line out usually helps, but it can leave a core that costs more than it saves.
fn sweeps_of(shape: Shape) -> List<Swept> {
  whole = Swept { core: shape }
  straight = whole.along(across).along(down)

  // With the diagonals first, an octagon's core is a point. With them last, it would be a cross.
  slanted = whole.along(Point { x: 1, y: 1 }).along(Point { x: -1, y: 1 })
  var choices: List<Swept> = [whole, straight, slanted.along(across).along(down)]
  choices.dedup()
  choices
}

fn build(swept: Swept) -> Plan {
  var passes = Builder.new(), lines = stamp_of(0)
  for line in swept.lines { lines = passes.repeat(lines, line.step, line.count) }

  // A core of one point only shifts the lines, which takes no pass of its own.
  if swept.core.area() == 1 {
    return passes.finish(shifted(lines, swept.core.runs[0].left, swept.core.runs[0].y))
  }

  base = if swept.lines.is_empty() { 0 } else { passes.store(lines) }
  passes.finish(swept.core.points().flat_map(point => shifted(stamp_of(base), point.x, point.y)))
}
