// Why moving the brush, padding the mask or going a point at a time gives what the canvas does.

part of canvas

import ../mask { is_window }
import ../rect { nowhere }
import ../shape { Shape, in_points }
import ../stamping {
  can_land, canvas_level, closed_level, extremes_are_reached, highest_stamp, is_inside, level,
  lowest_under, opened_level, shrunk_by, shrunk_level, span_of,
}

// `moved` is the brush with its origin at this place.
spec fn is_moved(moved: [Point], brush: [Point], place: Spot) -> Bool {
  (every a in moved {
    any b in brush { b.x == a.x + place.x and b.y == a.y + place.y }
  })
    and every b in brush {
      any a in moved { b.x == a.x + place.x and b.y == a.y + place.y }
    }
}

proof fn halves_move(mask: Mask, brush: [Point], moved: [Point], place: Spot, x: Int, y: Int) {
  require is_moved(moved, brush, place)
  claim highest_stamp(mask, moved, x, y) == highest_stamp(mask, brush, x + place.x, y + place.y)
  claim shrunk_level(mask, moved, x, y, :unselected)
    == shrunk_level(mask, brush, x - place.x, y - place.y, :unselected)

  extremes_are_reached(mask, moved, x, y)
  extremes_are_reached(mask, brush, x + place.x, y + place.y)
  extremes_are_reached(mask, brush, x - place.x, y - place.y)
}

proof fn origin_makes_no_difference(mask: Mask, brush: [Point], moved: [Point], place: Spot) {
  require every p: Spot {
    in_points(moved, p) == in_points(brush, p.plus(place.x, place.y))
  }

  claim opened_on_canvas(mask, moved) == opened_on_canvas(mask, brush)
  claim closed_on_canvas(mask, moved) == closed_on_canvas(mask, brush)

  prove every a in moved { in_points(moved, spot(a.x, a.y)) }
  prove every b in brush { in_points(moved, spot(b.x - place.x, b.y - place.y)) }
  prove every y in 0..mask.height {
    every x in 0..mask.width {
      opened_level(mask, moved, moved, x, y) == opened_level(mask, brush, brush, x, y)
        and closed_level(mask, moved, moved, x, y) == closed_level(mask, brush, brush, x, y)
    }
  } by {
    levels_stay(mask, brush, moved, place, x, y)
  }
}

proof fn levels_stay(mask: Mask, brush: [Point], moved: [Point], place: Spot, x: Int, y: Int) {
  require is_moved(moved, brush, place)
  claim opened_level(mask, moved, moved, x, y) == opened_level(mask, brush, brush, x, y) by {
    prove every a in moved {
      shrunk_level(mask, moved, x - a.x, y - a.y, :unselected)
        == shrunk_level(mask, brush, x - a.x - place.x, y - a.y - place.y, :unselected)
    } by {
      halves_move(mask, brush, moved, place, x - a.x, y - a.y)
    }
  }

  claim closed_level(mask, moved, moved, x, y) == closed_level(mask, brush, brush, x, y) by {
    prove every a in moved {
      highest_stamp(mask, moved, x + a.x, y + a.y)
        == highest_stamp(mask, brush, x + a.x + place.x, y + a.y + place.y)
    } by {
      halves_move(mask, brush, moved, place, x + a.x, y + a.y)
    }
  }
}

// The points as they lie from this place, leaving out those that are then beyond `reach`.
spec fn recentered(points: [Point], place: Point, reach: Rect) -> [Point] {
  opaque

  claim result.size <= points.size
  claim every p: Spot {
    in_points(result, p) == (reach.has(p) and in_points(points, p.plus(place.x, place.y)))
  }

  last = points.last() else return []
  rest = recentered(points[..points.size - 1], place, reach)
  p = spot(last.x - place.x, last.y - place.y)
  if reach.has(p) { rest + [Point { x: p.x, y: p.y }] } else { rest }
}

// Shrinking leaves nothing on the canvas beyond the mask, so cutting it off there loses nothing.
proof fn origin_stays_on_the_mask(mask: Mask, brush: [Point]) {
  require in_points(brush, spot(0, 0)) or every p: Spot { not in_points(brush, p) }

  spec shrunk = shrunk_by(mask, brush, :unselected)
  claim grown_by(shrunk, brush) == opened_on_canvas(mask, brush)

  prove every point in brush { in_points(brush, spot(point.x, point.y)) }
  prove every y in 0..mask.height {
    every x in 0..mask.width {
      highest_stamp(shrunk, brush, x, y) == opened_level(mask, brush, brush, x, y)
    }
  } by {
    extremes_are_reached(shrunk, brush, x, y)
  }
}

proof fn bounds_give_spans(shape: Shape, bounds: Rect, brush: [Point]) {
  require every p: Spot { in_points(brush, p) == shape.has(p) }
  require bounds == nowhere or shape.touches_all_sides(bounds)
  require every p: Spot {
    if shape.has(p) { bounds.has(p) }
  }

  claim span_of(brush.map(point => point.x)) == bounds.right - bounds.left
  claim span_of(brush.map(point => point.y)) == bounds.bottom - bounds.top

  prove every point in brush {
    in_points(brush, spot(point.x, point.y)) and bounds.has(spot(point.x, point.y))
  }
}

// Padding with 0 only moves what growing gives.
proof fn padding_moves_stamps(mask: Mask, brush: [Point], area: Rect, padded: Mask, p: Spot) {
  require is_window(padded, mask, area), area.left <= 0, area.top <= 0
  require area.right >= mask.width, area.bottom >= mask.height
  claim highest_stamp(padded, brush, p.x - area.left, p.y - area.top)
    == highest_stamp(mask, brush, p.x, p.y)

  if brush.size > 0 {
    padding_moves_stamps(mask, brush[..brush.size - 1], area, padded, p)
  }
}

// From a pixel of the mask, the brush doesn't hang over the padding's border.
proof fn padding_is_enough(
  mask: Mask,
  brush: [Point],
  area: Rect,
  padded: Mask,
  whole: Mask,
  done: Mask,
) {
  require is_window(padded, mask, area), area.left <= 0, area.top <= 0
  require area.right >= mask.width, area.bottom >= mask.height
  require every point in brush {
    area.left <= point.x <= area.right - mask.width
      and area.top <= point.y <= area.bottom - mask.height
  }

  require whole == closed_by(padded, brush, :ignored), is_same_size(done, mask)
  require every y in 0..mask.height {
    every x in 0..mask.width {
      level(done, x, y) == level(whole, x - area.left, y - area.top)
    }
  }

  claim done == closed_on_canvas(mask, brush)

  grown = grown_by(padded, brush)
  prove every y in 0..mask.height {
    every x in 0..mask.width { level(done, x, y) == closed_level(mask, brush, brush, x, y) }
  } by {
    (column, row) = (x - area.left, y - area.top)
    extremes_are_reached(grown, brush, column, row)
    prove level(done, x, y) == lowest_under(grown, brush, column, row)
    prove every point in brush {
      is_inside(grown, column + point.x, row + point.y)
        and level(grown, column + point.x, row + point.y)
          == highest_stamp(mask, brush, x + point.x, y + point.y)
    } by {
      padding_moves_stamps(mask, brush, area, padded, spot(x + point.x, y + point.y))
    }
  }

  same_levels_are_equal(done, closed_on_canvas(mask, brush))
}

// The grown canvas has been shrunk by just the points in `rest`.
spec fn is_closed_by(done: Mask, mask: Mask, brush: [Point], rest: [Point]) -> Bool {
  is_same_size(done, mask) and every y in 0..mask.height {
    every x in 0..mask.width { level(done, x, y) == closed_level(mask, brush, rest, x, y) }
  }
}

proof fn one_more_point(
  mask: Mask,
  brush: [Point],
  i: Int,
  near: [Point],
  before: Mask,
  grown: Mask,
  after: Mask,
) {
  require 0 <= i < brush.size, is_closed_by(before, mask, brush, brush[..i])
  require every p: Spot {
    in_points(near, p)
      == (in_points(brush, p.plus(brush[i].x, brush[i].y)) and can_land(mask, p.x, p.y))
  }

  require grown == grown_by(mask, near), is_same_size(after, mask)
  require every at in 0..mask.pixels.size {
    after.pixels[at] == min(before.pixels[at], grown.pixels[at])
  }

  claim is_closed_by(after, mask, brush, brush[..i + 1])

  place = brush[i]
  prove every a in near { in_points(near, spot(a.x, a.y)) }
  prove every b in brush {
    in_points(near, spot(b.x - place.x, b.y - place.y))
      == can_land(mask, b.x - place.x, b.y - place.y)
  }

  prove every y in 0..mask.height {
    every x in 0..mask.width {
      highest_stamp(mask, near, x, y) == highest_stamp(mask, brush, x + place.x, y + place.y)
    }
  } by {
    extremes_are_reached(mask, near, x, y)
    extremes_are_reached(mask, brush, x + place.x, y + place.y)
  }
}
