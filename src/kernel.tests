import random

test "each pixel is the extreme of the shifted rows" (
  seed: u8,
  shifts: List<u8>,
  extreme: Extreme,
) {
  var rng = random.new(seed)
  var out = rng.bytes(2 * block_size)
  from = rng.bytes(out.size + 255)
  combine_rows(extreme, from, shifts.map(shift => Size(shift)), edit out)
  for x, level in out {
    column = shifts.map(shift => from[x + shift])
    expect level == if extreme is :lowest { column.min() else 255 } else { column.max() else 0 }
  }
}
