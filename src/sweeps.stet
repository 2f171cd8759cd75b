// Finds whether a shape is a smaller one that has been swept along some lines. A rectangle is a
// point swept across and then down, and an octagon takes both diagonals as well.

import ./shape { Point, Shape }

// The points 0, step, 2 * step and so on, of which there are `count`.
pub data Line { step: Point, count: Int }

// The shape that `core` covers as it's swept along each line in turn.
pub data Swept { core: Shape, lines: List<Line> = [] }

// Returns the same shape, with the longest possible line along `step` taken out of its core.
pub fn Swept.along(take self, step: Point) -> Swept {
  // Seen along `step`, the core is a set of chains of points. They can all be shortened together
  // until the shortest is one point. Any further, and a chain would be lost.
  chains = chain_count(@core, step)
  if chains == 0 { return self }

  var count = 1, cut = 1, is_doubling = true
  while cut > 0 {
    // The cuts so far have left gaps of at least `count` points between chains, so one no longer
    // than that can't pair a point with another chain's.
    shorter = @core.followed_by(cut * step.x, cut * step.y)
    if chain_count(shorter, step) == chains {
      @core = shorter
      count += cut
    } else {
      is_doubling = false
    }

    cut = if is_doubling { count } else { cut / 2 }
  }

  if count > 1 { @lines.push(Line { step, count }) }
  self
}

// Each chain has one point that no other follows.
fn chain_count(shape: Shape, step: Point) -> Int {
  shape.area() - shape.followed_by(step.x, step.y).area()
}
