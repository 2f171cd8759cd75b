// Opens and closes a mask as if it lay on an endless blank canvas. There it makes no difference
// where the brush's origin is, so that's put on one of its points.

import ./brush as brushes { Brush }
import ./bulky
import ./engine { mask_cost }
import ./margin { Margin, no_margin }
import ./mask { Mask, grid_of, selected, with_size_of }
import ./rect { Rect }
import ./small

// A canvas is too large if it passes both this many pixels and this many times the mask's.
const max_pixels = 100_000_000
const max_masks = 4

// Starting a row takes about as long as this many pixels do, and planning a brush as this many.
const row_cost = 256
const planning_cost = 100_000

pub fn opened(mask: Mask, brush: Brush) -> Mask {
  if brushes.moved_to_origin(brush) is some(moved) { return opened_with_origin(mask, moved) }
  opened_with_origin(mask, brush)
}

// A brush that has its origin can only fit in the selection with that origin on the mask.
fn opened_with_origin(mask: Mask, brush: Brush) -> Mask {
  brushes.apply_trimmed(:open, mask, brush, Margin.of(brush.reach, :unselected))
}

pub fn closed(mask: Mask, brush: Brush) -> Mask {
  if brushes.moved_to_origin(brush) is some(moved) { return closed_with_origin(mask, moved) }
  closed_with_origin(mask, brush)
}

// The engine needs no room for the canvas. The other ways of working are given a padded mask.
fn closed_with_origin(mask: Mask, brush: Brush) -> Mask {
  reach = brush.reach
  enlarged = (i128(mask.width) + reach.width()) * (i128(mask.height) + reach.height())
  if enlarged > max_pixels and enlarged > max_masks * mask.pixels.size { return mask }
  if is_cheaper_by_points(mask, brush) { return closed_by_points(mask, brush) }
  if enlarged > small.max_pixels and brush.bulky is none {
    return engine.close_on_canvas(brush.plan, reach, mask)
  }

  padded = mask.window(Rect {
    ..reach,
    right: mask.width + reach.right - 1,
    bottom: mask.height + reach.bottom - 1,
  })

  done = if brush.bulky is some(plan) {
    bulky.apply_in_place(:shrink, plan, bulky.apply_in_place(:grow, plan, padded))
  } else {
    brushes.apply_trimmed(:close, padded, brush, no_margin)
  }

  done.cropped(grid_of(mask).bounds().shifted(-reach.left, -reach.top))
}

// A thin or sparse brush can span a canvas that dwarfs both its own points and the mask.
fn is_cheaper_by_points(mask: Mask, brush: Brush) -> Bool {
  (width, height) = (brush.reach.width(), brush.reach.height())
  if width <= mask.width and height <= mask.height { return false }

  taps = brush.plan.cost()
  landing_taps = taps * min(2 * mask.height, height) / height
  by_points =
    i128(brush.shape.area()) * (mask.pixels.size + planning_cost) * (mask_cost + landing_taps)
  by_points < i128(mask.width + width + row_cost) * (mask.height + height) * (mask_cost + taps)
}

// What shrinking finds under one point is the mask grown by the brush with its origin on that
// point.
fn closed_by_points(mask: Mask, brush: Brush) -> Mask {
  var done = with_size_of(mask, (edit out) => out.fill(selected))
  for point in brush.points() {
    near = brushes.trimmed_around(brush, point, mask)
    done = done.intersection(brushes.apply_trimmed(:grow, mask, near, no_margin))
  }

  done
}
