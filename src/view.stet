// The highest level in a box of a mask, which is what blocks and patches hold. Nothing here is
// built.

import ./gathering { level_at }
import ./mask { Grid }
import ./spot { Spot }

// A mask as one half of an operation sees it: flipped, and with 0 beyond its border.
pub spec data View { mask: Grid, flip: u8 }

pub spec fn View.at(self, p: Spot) -> Int { level_at(@mask, @flip, p) }

pub spec fn is_in_box(p: Spot, corner: Spot, width: Int, height: Int) -> Bool {
  0 <= p.x - corner.x < width and 0 <= p.y - corner.y < height
}

pub spec fn View.highest_in(self, corner: Spot, width: Int, height: Int) -> Int {
  opaque

  decreases max(width, 0) + max(height, 0)
  claim 0 <= result <= 255
  claim every p: Spot {
    if is_in_box(p, corner, width, height) { @at(p) <= result }
  }

  claim result == 0 or any p: Spot { is_in_box(p, corner, width, height) and @at(p) == result }

  if width <= 0 or height <= 0 { return 0 }
  if width > 1 {
    return max(@highest_in(corner, 1, height), @highest_in(corner.plus(1, 0), width - 1, height))
  }

  max(@at(corner), @highest_in(corner.plus(0, 1), 1, height - 1))
}

pub proof fn one_pixel(view: View, p: Spot) { claim view.highest_in(p, 1, 1) == view.at(p) }

pub proof fn boxes_join_across(view: View, corner: Spot, left: Int, right: Int, height: Int) {
  require left >= 0, right >= 0
  claim view.highest_in(corner, left + right, height) == max(
    view.highest_in(corner, left, height),
    view.highest_in(corner.plus(left, 0), right, height),
  )
}

pub proof fn boxes_join_down(view: View, corner: Spot, width: Int, upper: Int, lower: Int) {
  require upper >= 0, lower >= 0
  claim view.highest_in(corner, width, upper + lower) == max(
    view.highest_in(corner, width, upper),
    view.highest_in(corner.plus(0, upper), width, lower),
  )
}
