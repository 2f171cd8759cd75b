// Chooses the passes for a brush.

import ./plan { Pass, Plan, Tap }
import ./shape { Shape }

pub fn cheapest(shape: Shape) -> Plan {
  Plan {
    passes: [Pass { taps: shape.points().map(point => Tap { layer: 0, x: point.x, y: point.y }) }],
  }
}
