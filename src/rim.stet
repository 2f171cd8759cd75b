// Splits a large, solid brush into an inside that can be applied to whole blocks of pixels, and a
// rim of squares and leftover points.

import ./shape { Point, Run, Shape }

// The mask is cut into square blocks of this side.
pub const block_side = 8

// The inside stops less than two blocks from the brush's edge, so this is enough to cover the rest.
pub const square_side = 2 * block_side

// `inside` is in blocks. From any pixel of a block, the brush covers all of each block at those
// offsets. The `squares` and `points` are in the brush, and cover whatever the inside may miss. A
// square is given by its top left corner.
pub data Split { inside: Shape, squares: List<Point>, points: List<Point> }

// Returns none if the brush has no inside, or if its rim takes more than `max_pieces`.
pub fn split(shape: Shape, max_pieces: Int) -> Split? {
  inside = inner_blocks(shape)
  if inside.runs.is_empty() { return none }

  // Only one square can reach a corner, so those come first. They cover most of a round rim.
  fits = shape.fitting(square_side)
  corners = fits.corners()
  var squares = List<Point>(), points = List<Point>(), near = List<Point>(), next_corner = 0
  for run in shape.without(always_covered(inside)).runs {
    while corners.get(next_corner) is some(corner) and corner.y <= run.y {
      near.push(corner)
      next_corner += 1
    }

    near.retain(square => square.y + square_side > run.y)
    var x = run.left
    while x < run.right {
      if near.first_where(square => square.x <= x < square.x + square_side) is some(square) {
        x = square.x + square_side
      } else if square_over(fits, x, run.y) is some(square) {
        near.push(square)
        squares.push(square)
      } else {
        points.push(Point { x, y: run.y })
        x += 1
      }

      if corners.size + squares.size + points.size > max_pieces { return none }
    }
  }

  Split { inside, squares: corners + squares, points }
}

// A pixel of one block is less than a block's side from the same pixel of another.
fn inner_blocks(shape: Shape) -> Shape {
  centers = shape.fitting(2 * block_side - 1).shifted(block_side - 1, block_side - 1)
  Shape.new(centers.runs.filter(run => run.y % block_side == 0).map(run => Run {
    y: run.y / block_side,
    left: run.left.ceil_div(block_side),
    right: run.right.ceil_div(block_side),
  }))
}

// Depending on where a pixel is in its block, an offset leads to one of two blocks each way.
fn always_covered(inside: Shape) -> Shape {
  Shape.new(inside.fitting(2).runs.flat_map(run => List.filled_by(block_side + 1, row => Run {
    y: run.y * block_side + row,
    left: run.left * block_side,
    right: run.right * block_side + 1,
  })))
}

// Of the squares that fit and cover a point, returns the lowest, and then the farthest right.
fn square_over(fits: Shape, x: Int, y: Int) -> Point? {
  for top in reverse y - square_side + 1..y + 1 {
    if fits.last_up_to(x, top) is some(left) and left + square_side > x {
      return Point { x: left, y: top }
    }
  }

  none
}
