// Finds whether a shape is a smaller one that has been swept along some lines. A rectangle is a
// point swept across and then down, and an octagon takes both diagonals as well.

import ./shape { Point, Run, Shape }
import ./spot { Spot, spot }

// The points 0, step, 2 * step and so on, of which there are `count`.
pub data Line { step: Point, count: Int }

// The shape that `core` covers as it's swept along each line in turn.
pub data Swept { core: Shape, lines: List<Line> = [] }

// The origin covers this point as it's swept along each line in turn.
pub spec fn in_sweep(lines: [Line], p: Spot) -> Bool {
  line = lines.last() else return p.x == 0 and p.y == 0
  any i in 0..line.count {
    in_sweep(lines[..lines.size - 1], p.minus(i * line.step.x, i * line.step.y))
  }
}

pub spec fn Swept.has(self, p: Spot) -> Bool {
  any q: Spot { @core.has(q) and in_sweep(@lines, p.minus(q.x, q.y)) }
}

pub spec fn are_real(lines: [Line]) -> Bool {
  every line in lines { line.count >= 1 }
}

// The shape has `count` points in a row from p on, each a `step` after the last.
spec fn has_chain(shape: Shape, p: Spot, step: Point, count: Int) -> Bool {
  every i in 0..count { shape.has(p.plus(i * step.x, i * step.y)) }
}

// Returns the same shape, with the longest possible line along `step` taken out of its core.
pub fn Swept.along(take self, step: Point) -> Swept {
  proved require (step.y, step.x) > (0, 0), are_real(@lines)
  claim are_real(result.lines)
  claim every p: Spot { result.has(p) == (old self).has(p) }

  // Seen along `step`, the core is a set of chains of points. They can all be shortened together
  // until the shortest is one point. Any further, and a chain would lose its head.
  heads = @core.without(@core.shifted(step.x, step.y))
  if heads.runs.is_empty() { return self }

  spec whole = @core
  var count = 1, cut = 1, is_doubling = true
  while cut > 0 {
    invariant every p: Spot { @core.has(p) == has_chain(whole, p, step, count) }

    // Each chain keeps its head, so sweeping the core brings all of the chain back.
    invariant every p: Spot {
      if heads.has(p) { @core.has(p) }
    }

    // The cuts so far have left gaps of at least `count` points between chains, so one no longer
    // than that can't pair a point with another chain's.
    shorter = @core.followed_by(cut * step.x, cut * step.y)
    prove every p: Spot { shorter.has(p) == has_chain(whole, p, step, count + cut) } by {
      chains_overlap(whole, p, step, count, cut)
    }

    if heads.without(shorter).runs.is_empty() {
      @core = shorter
      count += cut
    } else {
      is_doubling = false
    }

    cut = if is_doubling { count } else { cut / 2 }
  }

  prove every p: Spot {
    if whole.has(p) {
      any i in 0..count { @core.has(p.minus(i * step.x, i * step.y)) }
    }
  } by {
    walk_back(whole, @core, step, count, p)
  }

  if count > 1 { @lines.push(Line { step, count }) }
  prove every p: Spot { @has(p) == (old self).has(p) } by {
    if count > 1 { line_moves_out(old self, self, step, count, p) }
  }

  self
}

proof fn chains_overlap(shape: Shape, p: Spot, step: Point, count: Int, cut: Int) {
  require 0 <= cut <= count
  claim has_chain(shape, p, step, count + cut)
    == (has_chain(shape, p, step, count)
      and has_chain(shape, p.plus(cut * step.x, cut * step.y), step, count))

  prove every i in 0..count {
    p.plus(cut * step.x, cut * step.y).plus(i * step.x, i * step.y)
      == p.plus((cut + i) * step.x, (cut + i) * step.y)
  }
}

// A number that's no more than any of the runs' coordinates.
spec fn lowest(runs: [Run]) -> Int {
  claim every run in runs { result <= run.y and result <= run.left }

  run = runs.last() else return 0
  min(lowest(runs[..runs.size - 1]), min(run.y, run.left))
}

// Going back from any point leads to its chain's head, and so past a point of the core.
proof fn walk_back(whole: Shape, core: Shape, step: Point, count: Int, p: Spot) {
  require (step.y, step.x) > (0, 0), count >= 1, whole.has(p)
  require every q: Spot { core.has(q) == has_chain(whole, q, step, count) }
  require every q: Spot {
    if whole.has(q) and not whole.has(q.minus(step.x, step.y)) { core.has(q) }
  }

  decreases (p.y - lowest(whole.runs), p.x - lowest(whole.runs))
  claim any i in 0..count { core.has(p.minus(i * step.x, i * step.y)) }

  back = p.minus(step.x, step.y)
  prove p.minus(0 * step.x, 0 * step.y) == p
  if whole.has(back) {
    walk_back(whole, core, step, count, back)
    prove every i in 0..count {
      back.minus(i * step.x, i * step.y) == p.minus((i + 1) * step.x, (i + 1) * step.y)
    }

    head = back.minus((count - 1) * step.x, (count - 1) * step.y)
    next = p.minus((count - 1) * step.x, (count - 1) * step.y)
    if core.has(head) {
      prove every i in 0..count { whole.has(next.plus(i * step.x, i * step.y)) } by {
        prove next.plus(i * step.x, i * step.y) == head.plus((i + 1) * step.x, (i + 1) * step.y)
      }
    }
  }
}

proof fn line_moves_out(before: Swept, after: Swept, step: Point, count: Int, p: Spot) {
  require after.lines.size == before.lines.size + 1,
    after.lines[..before.lines.size] == before.lines
  require after.lines[before.lines.size].step == step, after.lines[before.lines.size].count == count
  require every q: Spot {
    if after.core.has(q) { has_chain(before.core, q, step, count) }
  }

  require every q: Spot {
    if before.core.has(q) {
      any i in 0..count { after.core.has(q.minus(i * step.x, i * step.y)) }
    }
  }

  claim after.has(p) == before.has(p)

  prove every q: Spot {
    in_sweep(after.lines, p.minus(q.x, q.y)) == any i in 0..count {
      in_sweep(before.lines, p.minus(q.x + i * step.x, q.y + i * step.y))
    }
  }
}
