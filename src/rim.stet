// Splits a large, solid brush into an inside that can be applied to whole blocks of pixels, and a
// rim of squares and leftover points.

import ./shape { Point, Run, Shape, in_points, in_runs }
import ./spot { Spot, spot }

// The mask is cut into square blocks of this side.
pub const block_side = 8

// The inside stops less than two blocks from the brush's edge, so this is enough to cover the rest.
pub const square_side = 2 * block_side

// `inside` is in blocks. From any pixel of a block, the brush covers all of each block at those
// offsets. The `squares` and `points` are in the brush, and cover whatever the inside may miss. A
// square is given by its top left corner.
pub data Split { inside: Shape, squares: List<Point>, points: List<Point> }

pub spec fn block_of(p: Spot) -> Spot { spot(p.x.floor_div(block_side), p.y.floor_div(block_side)) }

// How many blocks away the offset p leads, from this pixel.
pub spec fn blocks_away(pixel: Spot, p: Spot) -> Spot {
  block_of(pixel.plus(p.x, p.y)).minus(block_of(pixel).x, block_of(pixel).y)
}

pub spec fn in_squares(corners: [Point], side: Int, p: Spot) -> Bool {
  any corner in corners { 0 <= p.x - corner.x < side and 0 <= p.y - corner.y < side }
}

// From this pixel of the mask, the split covers the offset p.
pub spec fn Split.has(self, pixel: Spot, p: Spot) -> Bool {
  @inside.has(blocks_away(pixel, p))
    or in_squares(@squares, square_side, p)
    or in_points(@points, p)
}

spec fn are_in(points: [Point], shape: Shape) -> Bool {
  every point in points { shape.has(spot(point.x, point.y)) }
}

// Returns none if the brush has no inside, or if its rim takes more than `max_pieces`.
pub fn split(shape: Shape, max_pieces: Int) -> Split? {
  claim if result is some(parts) {
    every pixel: Spot {
      every p: Spot { parts.has(pixel, p) == shape.has(p) }
    }
  }

  inside = inner_blocks(shape)
  if inside.runs.is_empty() { return none }

  // Only one square can reach a corner, so those come first. They cover most of a round rim.
  fits = shape.fitting(square_side)
  corners = fits.corners()
  var squares = List<Point>(), points = List<Point>(), lowest = Map<Int, Point>(), next_corner = 0
  rest = shape.without(always_covered(inside))
  for at, run in rest.runs {
    invariant every column, square in lowest {
      is_placed(corners, squares, square, column) and at > 0 and square.y <= rest.runs[at - 1].y
    }

    while corners.get(next_corner) is some(corner) and corner.y <= run.y {
      note_square(edit lowest, corner)
      next_corner += 1
    }

    var x = run.left
    while x < run.right {
      invariant x >= run.left, are_in(squares, fits), are_in(points, shape)
      invariant every column, square in lowest {
        is_placed(corners, squares, square, column) and square.y <= run.y
      }

      invariant every p: Spot {
        if in_runs(rest.runs[..at], p) or run.has(p) and p.x < x {
          in_rim(corners, squares, points, p)
        }
      }

      if lowest.get(x) is some(square) and run.y < square.y + square_side {
        x = square.x + square_side
      } else if square_over(fits, x, run.y) is some(square) {
        note_square(edit lowest, square)
        squares.push(square)
      } else {
        points.push(Point { x, y: run.y })
        x += 1
      }

      if corners.size + squares.size + points.size > max_pieces { return none }
    }
  }

  Split { inside, squares: corners + squares, points }
}

// `lowest` has the lowest square so far in each column.
fn note_square(edit lowest: Map<Int, Point>, square: Point) {
  claim every column, noted in lowest {
    (old lowest).get(column) == noted or noted == square and 0 <= column - square.x < square_side
  }

  for column in square.x..square.x + square_side {
    edit noted = lowest.get_or_insert(column, square)
    if noted.y < square.y { noted = square }
  }
}

// The square is one of the rim's, and it's over this column.
spec fn is_placed(corners: [Point], squares: [Point], square: Point, column: Int) -> Bool {
  (corners.has(square) or squares.has(square)) and 0 <= column - square.x < square_side
}

spec fn in_rim(corners: [Point], squares: [Point], points: [Point], p: Spot) -> Bool {
  in_squares(corners, square_side, p) or in_squares(squares, square_side, p) or in_points(points, p)
}

// A pixel of one block is less than a block's side from the same pixel of another.
fn inner_blocks(shape: Shape) -> Shape {
  claim every pixel: Spot {
    every p: Spot {
      if result.has(blocks_away(pixel, p)) { shape.has(p) }
    }
  }

  centers = shape.fitting(2 * block_side - 1).shifted(block_side - 1, block_side - 1)
  blocks = Shape.new(centers.runs.filter(run => run.y % block_side == 0).map(run => Run {
    y: run.y / block_side,
    left: run.left.ceil_div(block_side),
    right: run.right.ceil_div(block_side),
  }))

  prove every block: Spot {
    if blocks.has(block) {
      centers.has(spot(block.x * block_side, block.y * block_side))
    }
  }

  blocks
}

// Depending on where a pixel is in its block, an offset leads to one of two blocks each way.
fn always_covered(inside: Shape) -> Shape {
  claim every pixel: Spot {
    every p: Spot {
      if result.has(p) { inside.has(blocks_away(pixel, p)) }
    }
  }

  pairs = inside.fitting(2)
  runs = pairs.runs.flat_map(run => List.filled_by(block_side + 1, row => Run {
    y: run.y * block_side + row,
    left: run.left * block_side,
    right: run.right * block_side + 1,
  }))

  prove every pixel: Spot {
    every p: Spot {
      if in_runs(runs, p) { inside.has(blocks_away(pixel, p)) }
    }
  } by {
    prove every run in pairs.runs {
      if 0 <= p.y - run.y * block_side <= block_side
          and run.left * block_side <= p.x <= run.right * block_side {
        inside.has(blocks_away(pixel, p))
      }
    } by {
      prove pairs.has(spot(min(p.x.floor_div(block_side), run.right - 1), run.y))
    }
  }

  Shape.new(runs)
}

// Of the squares that fit and cover a point, returns the lowest, and then the farthest right.
fn square_over(fits: Shape, x: Int, y: Int) -> Point? {
  claim if result is some(corner) {
    are_in([corner], fits) and in_squares([corner], square_side, spot(x, y))
  }

  for top in reverse y - square_side + 1..y + 1 {
    if fits.last_up_to(x, top) is some(left) and left + square_side > x {
      return Point { x: left, y: top }
    }
  }

  none
}
