// Opens and closes a mask as if it lay on an endless blank canvas. There it makes no difference
// where the brush's origin is, so that's put on one of its points.

part lemmas/canvas

import ./brush as brushes { Brush }
import ./bulky
import ./engine { mask_cost }
import ./margin { Margin, clearing_is_shrinking, margin_is_where_it_hangs_over }
import ./mask { Mask, grid_of, selected, with_size_of }
import ./rect { Rect }
import ./shape { Point }
import ./small
import ./spot { Spot, spot }
import ./stamping {
  closed_by, closed_on_canvas, grown_by, is_same_size, is_too_large, opened_on_canvas, rows_fill,
  same_levels_are_equal,
}
import ./ways

// A canvas is too large if it passes both this many pixels and this many times the mask's.
const max_pixels = 100_000_000
const max_masks = 4

// Starting a row takes about as long as this many pixels do, and planning a brush as this many.
const row_start_pixels = 256
const planning_pixels = 100_000

pub fn opened(mask: Mask, brush: Brush) -> Mask {
  proved require mask.pixels.size > 0
  claim is_same_size(result, mask)
  claim every points: [Point] {
    if brush.is_listed_by(points) { result == opened_on_canvas(mask, points) }
  }

  place = better_origin(brush) else return opened_with_origin(mask, brush)
  moved = brushes.with_origin(brush, place)
  done = opened_with_origin(mask, moved)
  prove every points: [Point] {
    if brush.is_listed_by(points) { done == opened_on_canvas(mask, points) }
  } by {
    list = recentered(points, place, moved.reach)
    origin_makes_no_difference(mask, points, list, spot(place.x, place.y))
  }

  done
}

// Returns one of the brush's points, unless it has its origin or is empty.
fn better_origin(brush: Brush) -> Point? {
  claim if result is some(place) {
    brush.has(spot(place.x, place.y))
  } else {
    brush.has(spot(0, 0)) or every p: Spot { not brush.has(p) }
  }

  first = try brush.shape.runs.first()
  if brush.shape.last_up_to(0, 0) == 0 { none } else { Point { x: first.left, y: first.y } }
}

// A brush that has its origin can only fit in the selection with that origin on the mask.
fn opened_with_origin(mask: Mask, brush: Brush) -> Mask {
  proved require mask.pixels.size > 0, brush.has(spot(0, 0)) or every p: Spot { not brush.has(p) }
  claim is_same_size(result, mask)
  claim every points: [Point] {
    if brush.is_listed_by(points) { result == opened_on_canvas(mask, points) }
  }

  margin = Margin.for_reach(brush.reach)
  done = ways.apply(:open, mask, brush, margin)
  prove every points: [Point] {
    if brush.is_listed_by(points) { done == opened_on_canvas(mask, points) }
  } by {
    margin_is_where_it_hangs_over(margin, brush.shape, brush.reach, mask, points)
    clearing_is_shrinking(margin, mask, points)
    origin_stays_on_the_mask(mask, points)
  }

  done
}

pub fn closed(mask: Mask, brush: Brush) -> Mask {
  proved require mask.pixels.size > 0
  claim is_same_size(result, mask)
  claim every points: [Point] {
    if brush.is_listed_by(points) { result == closed_by(mask, points, :unselected) }
  }

  bounds = brush.shape.bounds()
  enlarged = (i128(mask.width) + bounds.width()) * (i128(mask.height) + bounds.height())
  is_past_limit = enlarged > max_pixels and enlarged > max_masks * mask.pixels.size
  prove every points: [Point] {
    if brush.is_listed_by(points) { is_past_limit == is_too_large(mask, points) }
  } by {
    bounds_give_spans(brush.shape, bounds, points)
  }

  if is_past_limit { return mask }
  if is_cheaper_by_points(mask, brush, bounds) { return closed_by_points(mask, brush) }

  place = better_origin(brush) else return closed_at_once(mask, brush)
  moved = brushes.with_origin(brush, place)
  done = closed_at_once(mask, moved)
  prove every points: [Point] {
    if brush.is_listed_by(points) { done == closed_on_canvas(mask, points) }
  } by {
    list = recentered(points, place, moved.reach)
    prove moved.is_listed_by(list), done == closed_on_canvas(mask, list)
    origin_makes_no_difference(mask, points, list, spot(place.x, place.y))
  }

  done
}

// The engine needs no room for the canvas. The other ways of working are given a padded mask.
fn closed_at_once(mask: Mask, brush: Brush) -> Mask {
  proved require mask.pixels.size > 0
  claim is_same_size(result, mask)
  claim every points: [Point] {
    if brush.is_listed_by(points) { result == closed_on_canvas(mask, points) }
  }

  reach = brush.reach
  area = Rect {
    ..reach,
    right: mask.width + reach.right - 1,
    bottom: mask.height + reach.bottom - 1,
  }

  if area.width() * area.height() > small.max_pixels and brush.bulky is none {
    return engine.close_on_canvas(brush.plan, reach, mask)
  }

  padded = mask.window(area)
  spec before = padded
  whole = closed_in_place(padded, brush)
  spec uncropped = whole
  done = whole.cropped(grid_of(mask).bounds().shifted(-reach.left, -reach.top))
  prove every points: [Point] {
    if brush.is_listed_by(points) { done == closed_on_canvas(mask, points) }
  } by {
    prove every point in points { brush.has(spot(point.x, point.y)) }
    padding_is_enough(mask, points, area, before, uncropped, done)
  }

  done
}

// This ignores the outside.
fn closed_in_place(take mask: Mask, brush: Brush) -> Mask {
  proved require mask.pixels.size > 0
  claim is_same_size(result, old mask)
  claim every points: [Point] {
    if brush.is_listed_by(points) { result == closed_by(old mask, points, :ignored) }
  }

  plan = brush.bulky else return ways.apply(:close, mask, brush)
  bulky.apply_in_place(:shrink, plan, bulky.apply_in_place(:grow, plan, mask))
}

// A thin or sparse brush can span a canvas that dwarfs both its own points and the mask.
fn is_cheaper_by_points(mask: Mask, brush: Brush, bounds: Rect) -> Bool {
  (width, height) = (bounds.width(), bounds.height())
  if width <= mask.width and height <= mask.height { return false }

  taps = brush.plan.cost()
  landing_taps = taps * min(2 * mask.height, height) / height
  by_points =
    i128(brush.shape.area()) * (mask.pixels.size + planning_pixels) * (mask_cost + landing_taps)
  by_points
    < i128(mask.width + width + row_start_pixels) * (mask.height + height) * (mask_cost + taps)
}

// What shrinking finds under one point is the mask grown by the brush with its origin on that
// point.
fn closed_by_points(mask: Mask, brush: Brush) -> Mask {
  proved require mask.pixels.size > 0
  claim is_same_size(result, mask)
  claim every points: [Point] {
    if brush.is_listed_by(points) { result == closed_on_canvas(mask, points) }
  }

  places = brush.shape.points()
  var done = with_size_of(mask, (edit out) => out.fill(selected))
  for i, place in places {
    // The canvas has been shrunk by just the points so far.
    invariant is_closed_by(done, mask, places, places[..i])

    near = brushes.trimmed_around(brush, place, mask)
    grown = ways.apply(:grow, mask, near)
    spec (before, landing) = (done, recentered(places, place, near.reach))
    prove near.is_listed_by(landing), grown == grown_by(mask, landing)
    done = done.intersection(grown)
    proof one_more_point(mask, places, i, landing, before, grown, done)
  }

  prove every points: [Point] {
    if brush.is_listed_by(points) { done == closed_on_canvas(mask, points) }
  } by {
    same_levels_are_equal(done, closed_on_canvas(mask, places))
    origin_makes_no_difference(mask, points, places, spot(0, 0))
  }

  done
}
