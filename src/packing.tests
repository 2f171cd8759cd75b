import random

fn hard_row(width: Size) -> List<u8> {
  var rng = random.new(width)
  List.filled_by(width, _ => u8(255 * rng.below(2)))
}

test "a hard row comes back from bits as it was, or inverted" {
  (width, flip) = (each(1, 7, 8, 9, 504, 512, 513, 1100), each(u8(0), 255))
  (row, part) = (hard_row(width), width.ceil_div(parts))
  var packed = List.filled(part, u8(9)), out = List.filled(width, u8(9))
  expect Packing.bits(part).pack(row, 0, flip, edit packed)
  Packing.bits(part).unpack(packed, 0, edit out)
  expect out == row.map(level => level ^ flip)
}

test "one soft pixel anywhere keeps a row from being packed in bits" {
  (width, level) = (each(20, 530), each(u8(1), 128, 254))
  part = width.ceil_div(parts)
  for x in [0, part - 1, part, width / 2, width - 1] {
    var row = hard_row(width), packed = List.filled(part, u8(0))
    row[x] = level
    expect not Packing.bits(part).pack(row, 0, 0, edit packed)
  }
}

test "bits for pixels beyond the border are 0, even when they're inverted" {
  var packed = List.filled(4, u8(9))
  expect Packing.bits(2).pack([0, 0, 0, 0, 0], -1, 255, edit packed)
  expect packed == [0b110, 0b111, 0b011, 0b011]
  expect Packing.bits(2).bits_inside(-1, 3, 5) == packed
}
