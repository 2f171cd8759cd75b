test "pixels are in rows from the top" {
  mask = Mask.new(3, 2, [1, 2, 3, 4, 5, 6])
  expect mask.get(2, 0) == 3 and mask.get(0, 1) == 4
  expect mask == Mask.filled_by(3, 2, (x, y) => u8(1 + x + 3 * y))
  expect mask.into_pixels() == [1, 2, 3, 4, 5, 6]
}

test "there's no pixel outside the mask" {
  (x, y) = each((-1, 1), (2, 0), (0, -1), (0, 2))
  expect Mask.parse("##\n##").get(x, y) is none
}

test "the pixels have to fill the grid exactly" {
  expect Mask.new(2, 2, [0, 0, 0]) fails :wrong_pixel_count
  expect Mask.new(1, 2, [0, 0, 0]) fails :wrong_pixel_count
  expect Mask.new(1 << 32, 1 << 32, []) fails :wrong_pixel_count
  expect Mask.new(0, 5, []).height == 5
}

test "a drawing is read and shown" {
  drawing = "#..\n.##"
  mask = Mask.parse(drawing)
  expect mask == Mask.new(3, 2, [255, 0, 0, 0, 255, 255])
  expect "{mask}" == drawing
  expect "{Mask.new(3, 1, [0, 9, 255])}" == ".+#"
  expect Mask.parse("") == Mask.new(0, 0, [])
}

type Side = Int where 1 <= it <= 9

test "any hard mask is read back as it was shown, whatever ends its lines" (
  width: Side,
  height: Side,
  bits: [Bool; 81],
) {
  mask =
    Mask.filled_by(width, height, (x, y) => if bits[9 * y + x] { selected } else { unselected })
  expect mask.get(width - 1, 0) == if bits[width - 1] { selected } else { unselected }
  ending = each("\n", "\r\n")
  expect Mask.parse("{mask}".replace("\n", ending) + each("", ending)) == mask
}

test "a bad drawing is refused" {
  expect Mask.parse("##\n#") fails :ragged_row(1)
  expect Mask.parse("#x") fails :unknown_symbol('x')
}

test "a window is blank beyond the border, and cropping it gives the mask back" {
  mask = Mask.new(2, 2, [1, 2, 3, 4])
  padded = mask.window(Rect { left: -1, top: 0, right: 3, bottom: 3 })
  expect padded == Mask.new(4, 3, [0, 1, 2, 0, 0, 3, 4, 0, 0, 0, 0, 0])
  expect padded.cropped(Rect { left: 1, top: 0, right: 3, bottom: 2 }) == mask
  expect mask.window(Rect { left: 1, top: 1, right: 3, bottom: 2 }).pixels == [4, 0]
}
