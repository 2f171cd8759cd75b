// Tests the public calls, by topic. Each module in src/ has the tests of its own work beside it.

import ./src/engine
import ./src/operation { Operation }
import ./src/plain { Within, brush_of, speckled }

type Side = Int where 0 <= it <= 12
type Near = Within<7>

// A wide brush seldom fits anywhere, so the tests of cleaning and of cut-outs use small ones.
type Close = Within<2>

fn drawn(rows: Str) -> Mask { Mask.parse(rows.replace(" ", "\n")) }

fn is_within(part: Mask, whole: Mask) -> Bool {
  for i, level in part.pixels {
    if level > whole.pixels[i] { return false }
  }

  true
}

// ---- Every operation gives what stamping does

fn expect_stamping(mask: Mask, brush: Brush) {
  expect grow(mask, brush) == plain.grow(mask, brush.points())
  expect shrink(mask, brush) == plain.shrink(mask, brush.points())
  expect grow(mask, brush, :unselected) == plain.grow(mask, brush.points())
  expect shrink(mask, brush, :unselected) == plain.shrink(mask, brush.points(), :unselected)
}

test "any brush gives what stamping does" (
  width: Side,
  height: Side,
  seed: Int,
  points: List<(Near, Near)>,
) {
  expect_stamping(speckled(width, height, seed), brush_of(points))
}

test "with the outside unselected, each operation gives what stamping does" (
  width: Side,
  height: Side,
  seed: Int,
  points: List<(Close, Close)>,
) {
  (mask, brush) = (speckled(width, height, seed), brush_of(points))
  for operation in Operation.all {
    expect applying.apply(operation, mask, brush, :unselected)
      == plain.apply(operation, mask, brush.points(), :unselected)
  }

  opened = open(mask, brush, :unselected)
  expect is_within(opened, mask) and open(opened, brush, :unselected) == opened
}

// The proofs can't see a slip in the definition that the code shares, so it's tested too.
test "the definition of each operation agrees with the plain version" (
  operation: Operation,
  width: Side,
  height: Side,
  seed: Int,
  points: List<(Near, Near)>,
  outside: Outside,
) {
  (mask, brush) = (speckled(width, height, seed), points.map(((x, y)) => Point { x, y }))
  expected = plain.apply(operation, mask, brush, outside)
  claim stamped(operation, mask, brush, outside) == expected
}

test "rows that end around the edge of a vector block" {
  width = each(1, 31, 125, 126, 127, 128, 129, 255, 256, 257)
  brush = each(Brush.disc(2), Brush.of_points([(-130, 0), (1, 1), (127, -1)]))
  mask = speckled(width, 4, width)
  expect_stamping(mask, brush)
  expect engine.apply(:close, brush.plan, mask) == plain.apply(:close, mask, brush.points())
}

// ---- Growing, shrinking and the outlines

test "growing one pixel draws a lopsided brush as it was drawn, and shrinking finds it again" {
  brush = Brush.of_mask(drawn("### #.. #.."), 0, 0)
  dot = drawn("..... .#... ..... ..... .....")
  stamp = drawn("..... .###. .#... .#... .....")
  expect grow(dot, brush) == stamp
  expect shrink(stamp, brush) == dot
}

test "the border neither grows in nor eats in" {
  expect grow(drawn("... ..."), Brush.disc(1)) == drawn("... ...")
  expect shrink(drawn("### ###"), Brush.disc(1)) == drawn("### ###")
}

test "an empty brush stamps nothing, and fits everywhere" {
  expect grow(drawn("#."), Brush.of_points([])) == drawn("..")
  expect shrink(drawn("#."), Brush.of_points([])) == drawn("##")
}

test "outlines lie inside the edge, outside it, or both" {
  (mask, cross) = (drawn("..... .###. .###. .###. ....."), Brush.diamond(1))
  expect inner_outline(mask, cross) == drawn("..... .###. .#.#. .###. .....")
  expect outer_outline(mask, cross) == drawn(".###. #...# #...# #...# .###.")
  expect outline(mask, cross) == drawn(".###. ##### ##.## ##### .###.")
}

test "an outline is a difference of levels, which stops at 0 if the brush lacks its origin" {
  (mask, beside) = (Mask.new(3, 1, [10, 200, 50]), Brush.of_points([(1, 0)]))
  expect inner_outline(mask, beside).pixels == [0, 150, 0]
  expect outer_outline(mask, beside).pixels == [0, 0, 150]
  expect outline(mask, Brush.rectangle(3, 1)).pixels == [190, 190, 150]
}

// ---- Opening and closing, and their laws

test "opening only removes, closing only adds, and neither does more the second time" (
  width: Side,
  height: Side,
  seed: Int,
  points: List<(Near, Near)>,
) {
  (mask, brush) = (speckled(width, height, seed), brush_of(points))
  (opened, closed) = (open(mask, brush), close(mask, brush))
  expect is_within(opened, mask) and is_within(mask, closed)
  expect open(opened, brush) == opened
  expect close(closed, brush) == closed
}

test "opening removes a speck, and closing fills a crack" {
  square = Brush.rectangle(3, 3)
  expect open(drawn("....... .###... .###.#. .###... ......."), square)
    == drawn("....... .###... .###... .###... .......")
  expect close(drawn("##.##... ##.##... #.###..."), square) == drawn("#####... #####... #####...")
}

test "opening keeps a lopsided brush's shape, and removes its mirror images" {
  brush = Brush.of_mask(drawn("## #."), each(0, 1), 0)
  mask = drawn(".............. ..##.##.#...#. ..#...#.##.##. ..............")
  expect open(mask, brush) == drawn(".............. ..##.......... ..#........... ..............")
}

test "an even brush doesn't shift what it opens or closes" {
  mask = drawn("...... ...... ..##.. ..##.. ...... ......")
  expect open(mask, Brush.rectangle(2, 2)) == mask
  expect close(mask, Brush.rectangle(2, 2)) == mask
}

// ---- Shrinking and the outlines, with the outside unselected

test "with the outside unselected, shrinking eats in from the border" {
  (mask, square) = (drawn("##### ##### ##### #####"), Brush.rectangle(3, 3))
  blank = drawn("..... ..... ..... .....")
  expect shrink(mask, square, :unselected) == drawn("..... .###. .###. .....")
  expect inner_outline(mask, square, :unselected) == drawn("##### #...# #...# #####")
  expect outline(mask, square, :unselected) == drawn("##### #...# #...# #####")
  expect outer_outline(mask, square, :unselected) == blank
  expect shrink(mask, square) == mask
  expect inner_outline(mask, square) == blank and outer_outline(mask, square) == blank
  expect outline(mask, square) == blank
}

test "an unselected outside is at level 0 beside a soft mask" {
  (mask, brush) = (Mask.new(5, 1, [200, 255, 255, 90, 255]), Brush.rectangle(3, 1))
  expect shrink(mask, brush, :unselected).pixels == [0, 200, 90, 90, 0]
  expect inner_outline(mask, brush, :unselected).pixels == [200, 55, 165, 0, 255]
  expect shrink(mask, brush).pixels == [200, 200, 90, 90, 90]
}

test "a lopsided brush only hangs over the side that it was drawn toward" {
  brush = Brush.of_points([(0, 0), (1, 0), (2, 0)])
  expect shrink(drawn("#####"), brush, :unselected) == drawn("###..")
  expect grow(drawn("..#.."), brush, :unselected) == drawn("..###")
}

test "a lone point beside the origin eats in from one side of a cut-out, but opens nothing" {
  (mask, brush) = (drawn("#####"), Brush.of_points([(-2, 0)]))
  expect shrink(mask, brush, :unselected) == drawn("..###")
  expect inner_outline(mask, brush, :unselected) == drawn("##...")
  expect outline(mask, brush, :unselected) == drawn("##...")
  expect open(mask, brush, :unselected) == mask
}

test "a point that can never land on the mask is still outside it" {
  (mask, blank) = (drawn("### ###"), drawn("... ..."))
  brush = each(
    Brush.rectangle(1001, 1001),
    Brush.of_points([(0, 0), (3, 0)]),
    Brush.of_points([(0, 0), (0, -(1 << 30))]),
  )

  expect shrink(mask, brush, :unselected) == blank and open(mask, brush, :unselected) == blank
  expect drop_specks(mask, brush, :sides, :unselected) == blank
  expect inner_outline(mask, brush, :unselected) == mask
    and outline(mask, brush, :unselected) == mask
}

test "an empty brush has no point to fall outside" {
  expect shrink(drawn("#.# ..."), Brush.of_points([]), :unselected) == drawn("### ###")
}

// ---- Opening, closing and cleaning, with the outside unselected

test "a cut-out opens and closes as on a blank canvas, wherever the brush's origin is" (
  width: Side,
  height: Side,
  seed: Int,
  points: List<(Close, Close)>,
  x: Offset,
  y: Offset,
) {
  (mask, brush) = (plain.noise(width, height, seed), brush_of(points))
  moved = Brush.of_mask(
    Mask.filled_by(5, 5, (column, row) => u8(Int(points.any(p => p == (column - 2, row - 2))))),
    x,
    y,
  )

  (opened, closed) = (open(mask, moved, :unselected), close(mask, moved, :unselected))
  expect opened == plain.apply(:open, mask, brush.points(), :unselected)
  expect closed == plain.apply(:close, mask, brush.points(), :unselected)
  expect is_within(mask, closed) and close(closed, moved, :unselected) == closed
}

test "with the outside unselected, a speck in a corner doesn't survive" {
  (mask, square) = (drawn("##..###.. ##..##### ....###.."), Brush.rectangle(3, 3))
  expect open(mask, square, :unselected) == drawn("....###.. ....###.. ....###..")
  expect open(mask, square) == drawn("##..###.. ##..###.. ....###..")

  touch = each(Touch.all)
  expect drop_specks(mask, square, touch, :unselected) == drawn("....###.. ....##### ....###..")
  expect drop_specks(mask, square, touch) == mask
}

test "a brush that's drawn away from its origin keeps a copy of itself in a cut-out" {
  (mask, blank) = (drawn("###....."), drawn("........"))
  brush = Brush.of_points([(2, 0), (3, 0), (4, 0)])
  expect open(mask, brush, :unselected) == mask
  expect drop_specks(mask, brush, :sides, :unselected) == mask
  expect open(mask, brush) == blank and drop_specks(mask, brush, :sides) == blank
  expect close(blank, brush, :unselected) == blank
}

test "a brush that never lands on the mask still opens and closes a cut-out" {
  (mask, brush) = (Mask.new(5, 1, [200, 90, 255, 255, 40]), Brush.of_points([(5, 0), (6, 0)]))
  expect open(mask, brush, :unselected).pixels == [90, 90, 255, 255, 40]
  expect close(mask, brush, :unselected).pixels == [200, 200, 255, 255, 40]
  expect open(mask, brush) == drawn(".....") and close(mask, brush) == drawn("#####")
}

test "an empty brush closes all of a cut-out, and opens none of it" {
  (mask, brush) = (drawn("#. .."), Brush.of_points([]))
  expect close(mask, brush, :unselected) == drawn("## ##")
  expect open(mask, brush, :unselected) == drawn(".. ..")
}

test "with the outside unselected, closing doesn't pull a selection out to the border" {
  (mask, brush) = (drawn(".#.#...."), Brush.rectangle(3, 1))
  expect close(mask, brush, :unselected) == drawn(".###....")
  expect close(mask, brush) == drawn("####....")
}

test "closing a cut-out keeps the pixels on its border, though shrinking wouldn't" {
  brush = Brush.rectangle(3, 1)
  expect close(drawn("#####"), brush, :unselected) == drawn("#####")
  expect close(Mask.new(4, 1, [90, 0, 200, 40]), brush, :unselected).pixels == [90, 90, 200, 40]
  expect close(drawn("#.# .#."), Brush.rectangle(1001, 1001), :unselected) == drawn("### .#.")
}

test "with the outside unselected, closing mends right up to the border" {
  expect close(drawn("###.### ###.### ###.### ###.###"), Brush.rectangle(3, 3), :unselected)
    == drawn("####### ####### ####### #######")
  expect close(Mask.new(6, 1, [200, 40, 90, 0, 120, 0]), Brush.rectangle(5, 1), :unselected).pixels
    == [200, 120, 120, 120, 120, 0]
  expect close(drawn("###.#"), Brush.of_points([(0, 0), (1, 0), (2, 0)]), :unselected)
    == drawn("#####")
}

test "a pinhole near the border is filled by a square of any size" {
  side = each(3, 5, 7, 21)
  square = Brush.rectangle(side, side)
  mask = Mask.filled_by(9, 9, (x, y) => u8(255 * Int((x, y) != (2, 2))))
  full = Mask.filled_by(9, 9, (_, _) => 255)
  expect close(mask, square, :unselected) == full
  expect fill_small_holes(mask, square, each(Touch.all), :unselected) == full
}

test "a hole is filled even if the brush hangs over the border from it" {
  (mask, brush) = (drawn("####### #.#.### #######"), Brush.rectangle(5, 1))
  expect fill_small_holes(mask, brush, :sides, each(Outside.all))
    == drawn("####### ####### #######")
}

test "a cut-out is closed by a brush that's far larger than it" {
  (mask, side) = (drawn("#.# ..."), each(11, 1001))
  expect close(mask, Brush.rectangle(side, side), :unselected) == drawn("### ...")
  expect close(mask, Brush.of_points([(0, 0), (1 << 30, 0)]), :unselected) == mask
}

test "a sparse brush closes a cut-out at once, however large a canvas it spans" {
  far = 24_000_000
  pairs = Brush.of_points([(0, 0), (0, 1), (0, far - 1), (0, far)])
  expect close(drawn("# . # . ."), pairs, :unselected) == drawn("# # # . .")
  expect close(drawn("#... .... ..#."), Brush.line((0, 0), (5000, 5000)), :unselected)
    == drawn("#... .#.. ..#.")
}

test "past the limit on closing, no hole of a cut-out is small" {
  (ring, full) = (drawn("### #.# ###"), drawn("### ### ###"))
  tall = Brush.of_points([(0, 0), (1, 0), (0, 1000), (1, 1000)])
  too_tall = Brush.of_points([(0, 0), (1, 0), (0, 1 << 30), (1, 1 << 30)])
  expect fill_small_holes(ring, tall, :sides, :unselected) == full
  expect fill_small_holes(ring, too_tall, :sides, :unselected) == ring
  expect fill_small_holes(ring, too_tall, :sides) == full
}

// ---- Spreading

test "spreading gives what growing again and again inside the limit does" (
  width: Side,
  height: Side,
  seed: Int,
  points: List<(Near, Near)>,
) {
  (start, limit) = (speckled(width, height, seed), plain.noise(width, height, seed / 2))
  brush = brush_of(points)
  expect spread(start, limit, brush) == plain.spread(start, limit, brush.points())
}

test "the definition of spreading agrees with the plain version" (
  width: Side,
  height: Side,
  seed: Int,
  points: List<(Near, Near)>,
) {
  (start, limit) = (speckled(width, height, seed), plain.noise(width, height, seed / 2))
  brush = points.map(((x, y)) => Point { x, y })
  expected = plain.spread(start, limit, brush)
  claim spread_by(start, limit, brush) == expected
}

test "one pixel spreads rightly by every brush of 3 by 3" {
  for bits in 0..512 {
    brush = Brush.of_mask(Mask.filled_by(3, 3, (x, y) => u8((bits >> (3 * y + x)) & 1)), 1, 1)
    dot = Mask.filled_by(7, 5, (x, y) => u8(255 * Int(7 * y + x == bits % 35)))
    limit = plain.noise(7, 5, bits)
    expect spread(dot, limit, brush) == plain.spread(dot, limit, brush.points())
  }
}

test "a dense brush spreads as growing does" (width: Side, height: Side, seed: Int, origin: Near) {
  brush = Brush.of_mask(plain.noise(11, 11, seed / 3), origin, 5)
  (start, limit) = (speckled(width + 20, height, seed), plain.noise(width + 20, height, seed / 2))
  expect spread(start, limit, brush) == plain.spread(start, limit, brush.points())
}

test "spreading jumps gaps, and only goes the way that the brush was drawn" {
  (seed, limit) = (drawn("...#....#.."), drawn("######.#.##"))
  expect spread(seed, limit, Brush.of_points([(1, 0)])) == drawn("...###.....")
  expect spread(seed, limit, Brush.of_points([(-1, 0), (1, 0)])) == drawn("######.....")
  expect spread(seed, limit, Brush.of_points([(1, 0), (2, 0)])) == drawn("...###.#.##")
  expect spread(seed, limit, Brush.of_points([])) == drawn("...#.......")
}

test "a brush of nine points and one of ten each jump just the gaps that they span" {
  (seed, limit) = (drawn("#..................."), drawn("#........#.........#"))
  expect spread(seed, limit, Brush.line((1, 0), (9, 0))) == drawn("#........#..........")
  expect spread(seed, limit, Brush.line((1, 0), (10, 0))) == limit
}

test "a large brush spreads along a short path or a long one, up to a gap" {
  length = each(20, 400)
  brush = Brush.of_mask(Mask.filled_by(8, 9, (_, _) => 1), 2, 4)
  seed = Mask.filled_by(410, 5, (x, y) => u8(if x == 0 { 60 * y } else { 0 }))

  // The brush reaches five to the right, which is just too little for the gap.
  limit = Mask.filled_by(410, 5, (x, _) => u8(if 0 <= x - length < 5 { 0 } else { 250 - x / 10 }))
  expect spread(seed, limit, brush)
    == Mask.filled_by(410, 5, (x, _) => u8(if x < length { min(240, 250 - x / 10) } else { 0 }))
}

test "a soft seed spreads as high as the lowest limit on its way" {
  seed = Mask.new(6, 1, [0, 200, 0, 0, 0, 0])
  limit = Mask.new(6, 1, [255, 255, 90, 255, 0, 255])
  expect spread(seed, limit, Brush.rectangle(3, 3)).pixels == [200, 200, 90, 90, 0, 0]
}

test "spreading doesn't wrap from one row to the next" {
  sideways = Brush.of_points([(-1, 0), (1, 0)])
  expect spread(drawn("... .#. ..."), drawn("### ### ###"), sideways) == drawn("... ### ...")
}

// ---- Dropping specks and filling holes

test "specks are dropped whole at every level, and no more the second time" (
  width: Side,
  height: Side,
  seed: Int,
  points: List<(Close, Close)>,
  touch: Touch,
) {
  (mask, brush) = (plain.noise(width, height, seed), brush_of(points))
  for outside in Outside.all {
    dropped = drop_specks(mask, brush, touch, outside)
    expect dropped == plain.drop_specks(mask, brush.points(), touch, outside)
    expect is_within(dropped, mask) and drop_specks(dropped, brush, touch, outside) == dropped
  }
}

test "holes are filled whole at every level, and no more the second time" (
  width: Side,
  height: Side,
  seed: Int,
  points: List<(Close, Close)>,
  touch: Touch,
) {
  (mask, brush) = (plain.noise(width, height, seed), brush_of(points))
  all_filled = fill_holes(mask, touch)
  expect all_filled == plain.fill_holes(mask, touch)
  expect fill_holes(all_filled, touch) == all_filled
  for outside in Outside.all {
    small_filled = fill_small_holes(mask, brush, touch, outside)
    expect small_filled == plain.fill_small_holes(mask, brush.points(), touch, outside)
    expect is_within(mask, small_filled) and is_within(small_filled, all_filled)
    expect fill_small_holes(small_filled, brush, touch, outside) == small_filled
  }
}

test "the definitions of dropping and filling agree with the plain versions" (
  width: Side,
  height: Side,
  seed: Int,
  points: List<(Close, Close)>,
  touch: Touch,
  outside: Outside,
) {
  (mask, brush) = (plain.noise(width, height, seed), brush_of(points).points())
  (dropped, filled) =
    (plain.drop_specks(mask, brush, touch, outside), plain.fill_holes(mask, touch))
  small_filled = plain.fill_small_holes(mask, brush, touch, outside)
  claim without_specks(mask, brush, touch, outside) == dropped
  claim without_holes(mask, touch) == filled
  claim without_small_holes(mask, brush, touch, outside) == small_filled
}

test "dropping specks keeps the thin parts of a piece, and what touches them" {
  mask = drawn(".......... .###....#. .#####.... .###..#... ..........")
  expect drop_specks(mask, Brush.rectangle(3, 3), :sides_and_corners)
    == drawn(".......... .###...... .#####.... .###..#... ..........")
  expect drop_specks(mask, Brush.rectangle(3, 3), :sides)
    == drawn(".......... .###...... .#####.... .###...... ..........")
}

test "a kept piece keeps its soft edge, and a bright speck on a dim piece is dropped" {
  mask = Mask.new(15, 1, [0, 60, 255, 255, 255, 60, 0, 255, 0, 40, 40, 40, 200, 40, 0])
  expect drop_specks(mask, Brush.rectangle(3, 1), each(Touch.all)).pixels
    == [0, 60, 255, 255, 255, 60, 0, 0, 0, 40, 40, 40, 40, 40, 0]
}

test "a diagonal ring only encloses its inside if corners touch" {
  mask = drawn(".#..#.# #.#.#.# .#..###")
  expect fill_holes(mask, :sides_and_corners) == drawn(".#..#.# ###.#.# .#..###")
  expect fill_holes(mask, :sides) == mask
}

test "a soft hole is filled up to the lowest level on its rim" {
  mask = Mask.new(3, 3, [255, 255, 255, 255, 10, 120, 255, 255, 255])
  expect fill_holes(mask, each(Touch.all)).pixels == [255, 255, 255, 255, 120, 120, 255, 255, 255]
}

test "a large hole keeps its notch, and a notch in the border isn't a hole" {
  mask = drawn("#########.# #...####### #....##.### #...####### ###########")
  expect fill_small_holes(mask, Brush.rectangle(3, 3), :sides_and_corners)
    == drawn("#########.# #...####### #....###### #...####### ###########")
  expect fill_holes(mask, :sides_and_corners)
    == drawn("#########.# ########### ########### ########### ###########")
}

test "an empty brush drops every piece, and fills every hole" {
  (mask, brush) = (drawn("####. #..#. ####."), Brush.of_points([]))
  expect drop_specks(mask, brush, :sides) == drawn("..... ..... .....")
  expect fill_small_holes(mask, brush, :sides) == drawn("####. ####. ####.")
}

// ---- Empty, thin and oversized masks and brushes

test "a mask with no pixels keeps its size" {
  (width, height) = each((0, 0), (0, 5), (0, 1 << 56), (1 << 56, 0))
  mask = Mask.new(width, height, [])
  expect open(mask, Brush.disc(2)) == mask and outline(mask, Brush.disc(2)) == mask
  expect spread(mask, mask, Brush.disc(2)) == mask
  expect drop_specks(mask, Brush.disc(2), :sides) == mask
  expect fill_holes(mask, :sides) == mask and fill_small_holes(mask, Brush.disc(2), :sides) == mask

  calls: List<fn(Mask, Brush, Outside) -> Mask> = [
    grow,
    shrink,
    open,
    close,
    inner_outline,
    outer_outline,
    outline,
    drop_specks(_, _, :sides, _),
    fill_small_holes(_, _, :sides, _),
  ]

  for call in calls { expect call(mask, Brush.disc(2), :unselected) == mask }
}

test "a brush that's far larger than the mask" {
  (mask, brush) = (Mask.new(2, 2, [9, 7, 5, 8]), Brush.octagon(3000))
  expect brushes.trimmed_for(brush, mask)?.plan == Brush.rectangle(3, 3).plan
  expect grow(mask, brush).pixels == [9, 9, 9, 9]
  expect shrink(mask, brush).pixels == [5, 5, 5, 5]
}

test "points as far out as they can be" {
  far = 1 << 30
  brush = Brush.of_points([(-far, -far), (far, far), (far, -far), (0, far), (2, -1)])
  expect_stamping(Mask.new(3, 2, [1, 2, 3, 4, 5, 6]), brush)
  expect grow(drawn("#.. ..."), Brush.rectangle(far, 1)) == drawn("### ...")
  expect grow(drawn("##"), Brush.of_mask(drawn("## ##"), -far, -far)) == drawn("..")
}

const thin_sizes = [(1, 1), (1, 33_000), (33_000, 1), (17, 2000), (2000, 17), (183, 181)]

// The proofs only cover calls that return, so this is about not panicking. It leaves opening a
// cut-out to its callers.
fn expect_operations_to_agree(mask: Mask, brush: Brush) {
  (grown, shrunk) = (grow(mask, brush), shrink(mask, brush))
  expect open(mask, brush) == grow(shrunk, brush) and close(mask, brush) == shrink(grown, brush)
  expect inner_outline(mask, brush) == plain.subtract(mask, shrunk)
  expect outer_outline(mask, brush) == plain.subtract(grown, mask)
  expect outline(mask, brush) == plain.subtract(grown, shrunk)

  eaten = shrink(mask, brush, :unselected)
  expect inner_outline(mask, brush, :unselected) == plain.subtract(mask, eaten)
  expect outline(mask, brush, :unselected) == plain.subtract(grown, eaten)

  // The long line's canvas takes minutes in a test's build, so checks/cut_outs.stet closes by it.
  if brush.plan.cost() < 1000 { expect is_within(mask, close(mask, brush, :unselected)) }
}

test "thin masks and awkward brushes go through every operation" {
  set_time_limit(120s)
  (width, height) = each(thin_sizes)
  brush = each(
    Brush.of_points([]),
    Brush.of_points([(1 - width, 1 - height), (0, 0), (width - 1, 0)]),
    Brush.rectangle(1 << 30, 1),
    Brush.rectangle(1, 5000),
    Brush.line((0, 0), (3000, -2000)),
    Brush.disc(130),
  )

  mask = plain.hard_above(height / 2, width, height, width)
  expect_operations_to_agree(mask, brush)

  // None of these has points but lacks its origin, so nothing is shrunk to beyond the border.
  expect open(mask, brush, :unselected) == grow(shrink(mask, brush, :unselected), brush)
}

test "thin masks and a lone point far from the origin go through every operation" {
  (width, height) = each(thin_sizes)
  brush = each(Brush.of_points([(1 << 30, -(1 << 30))]), Brush.of_points([(width - 1, height - 1)]))
  mask = plain.hard_above(height / 2, width, height, width)
  expect_operations_to_agree(mask, brush)
  expect open(mask, brush, :unselected) == mask
}

test "thin masks and awkward brushes are spread and cleaned" {
  far = 1 << 30
  (width, height) = each((1, 1), (1, 40), (40, 1), (2, 20), (20, 2), (9, 8))
  brush = each(
    Brush.of_points([]),
    Brush.of_points([(far, -far)]),
    Brush.of_points([(1 - width, 1 - height), (width - 1, 0), (0, height - 1)]),
    Brush.rectangle(far, 1),
    Brush.rectangle(1, 5000),
    Brush.line((0, 0), (3000, -2000)),
    Brush.disc(130),
  )

  // The plain version can't list a billion points, and only these can land.
  points = (brushes.trimmed_for(brush, speckled(width, height, 0)) else brush).points()
  (seed, mask) = (speckled(width, height, 1), plain.hard_above(height / 2, width, height, 3))
  expect spread(seed, mask, brush) == plain.spread(seed, mask, points)
  touch = each(Touch.all)
  expect drop_specks(mask, brush, touch) == plain.drop_specks(mask, points, touch, :ignored)
  expect fill_holes(mask, touch) == plain.fill_holes(mask, touch)
  expect fill_small_holes(mask, brush, touch)
    == plain.fill_small_holes(mask, points, touch, :ignored)
}

// ---- Failures

test "a seed and a limit of different sizes are refused" {
  (seed, limit) = each(
    (drawn("### ###"), drawn("## ## ##")),
    (drawn("##"), drawn("## ##")),
    (drawn("##"), drawn("#")),
    (Mask.new(0, 5, []), Mask.new(0, 4, [])),
  )

  expect spread(seed, limit, Brush.disc(1)) fails DifferentSizes {}
}

fn failure_of<E: Shown>(make: fn() -> Mask fails E) -> Text? {
  _ = make() catch e { return "{e}" }
  none
}

test "each failure is printed in its own words" {
  expect failure_of(() => drawn("## #")) == "row 1 of the drawing isn't as long as row 0"
  expect failure_of(() => drawn("#x")) == "the drawing has 'x', which is neither '#' nor '.'"
  expect failure_of(() => Mask.new(2, 2, [0, 0, 0]))
    == "the number of pixels isn't the width times the height"
  expect failure_of(() => spread(drawn("#####"), drawn("### ### ###"), Brush.disc(1)))
    == "the seed and the limit differ in width or height"
}

// ---- Storing a call

test "a call that leaves the choice out can still be passed and stored as a function" {
  (mask, brush) = (drawn("###"), Brush.disc(1))
  tools: List<fn(Mask, Brush) -> Mask> = [grow, shrink, open, close]
  for tool in tools { expect tool(mask, brush) == mask }
}

test "every call that takes the choice can be stored without it in that way" {
  (mask, brush) = (drawn("##.#... ##.#..."), Brush.rectangle(3, 1))
  for (call, operation) in [
    (grow(_, _), Operation.grow),
    (shrink(_, _), Operation.shrink),
    (open(_, _), Operation.open),
    (close(_, _), Operation.close),
    (inner_outline(_, _), Operation.inner_outline),
    (outer_outline(_, _), Operation.outer_outline),
    (outline(_, _), Operation.outline),
  ] {
    expect call(mask, brush) == plain.apply(operation, mask, brush.points(), :ignored)
  }

  (drop, fill) = (drop_specks(_, _, _), fill_small_holes(_, _, _))
  expect drop(mask, brush, :sides) == plain.drop_specks(mask, brush.points(), :sides, :ignored)
  expect fill(mask, brush, :sides) == plain.fill_small_holes(mask, brush.points(), :sides, :ignored)
}

// ---- The examples in README.md

test "the README's example" {
  square = Brush.rectangle(3, 3)
  mended = close(drawn("###.###...... ###.###...#.. ###.###......"), square)

  // Closing also fills the gaps between the speck and the borders above and below it.
  expect mended == drawn("#######...#.. #######...#.. #######...#..")
  expect open(mended, square) == drawn("#######...... #######...... #######......")
}

test "the README's example of cleaning" {
  mask = drawn("#####.......# #####........ #####.....#.. ###.######... #####........")
  square = Brush.rectangle(3, 3)
  kept = drop_specks(mask, square, :sides_and_corners)
  expect kept == drawn("#####........ #####........ #####.....#.. ###.######... #####........")
  expect fill_small_holes(kept, square, :sides_and_corners)
    == drawn("#####........ #####........ #####.....#.. ##########... #####........")
}

test "the README's loop over calls, whose type isn't written out" {
  (mask, brush) = (drawn("..###.."), Brush.rectangle(3, 1))
  var printed = List<Text>()
  for call in [grow(_, _), shrink(_, _)] { printed.push("{call(mask, brush)}") }
  expect printed == [".#####.", "...#..."]
}
