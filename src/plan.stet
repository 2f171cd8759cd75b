// A sequence of passes that has the same effect as a brush.
//
// Layer 0 is the mask, each pass makes the next layer, and the last layer is the result. A layer
// stands for the part of the brush that has been applied to it. For layer 0 that's just the origin,
// and for any other it's the union of its pass's taps.

// An earlier layer, shifted by x and y.
pub data Tap { layer: Size, x: Int, y: Int }

// Takes the minimum or the maximum of its taps at each pixel.
pub data Pass { taps: List<Tap> }

pub data Plan { passes: List<Pass> }

// Returns the plan for the brush turned half a turn about its origin.
pub fn Plan.mirrored(self) -> Plan {
  var passes = @passes
  for edit pass in passes {
    for edit tap in pass.taps { (tap.x, tap.y) = (-tap.x, -tap.y) }
  }

  Plan { passes }
}

// Costs are in taps. Starting a pass and storing its row takes about as long as this many.
pub const pass_cost = 2

// Estimates the work for each pixel. Stamping a whole brush costs its number of points, plus one
// pass.
pub fn Plan.cost(self) -> Int { @passes.sum(pass => pass_cost + pass.taps.size) }

// Shows each pass on a line, as in "layer 2 = 1(0,0) 1(0,3)".
pub Plan is Shown {
  fn text(self) -> Text {
    var lines = List<Text>()
    for i, pass in @passes {
      taps = pass.taps.map(tap => "{tap.layer}({tap.x},{tap.y})").join(" ")
      lines.push("layer {i + 1} = {taps}")
    }

    lines.join("\n")
  }
}
