import random

type Vectors = Int where 0 <= it <= 16

test "each pixel is the highest of the shifted rows" (
  seed: u8,
  shifts: List<u8>,
  vectors: Vectors,
) {
  var rng = random.new(seed)
  var out = rng.bytes(vectors * lanes)
  from = rng.bytes(out.size + 255)
  combine_rows(from, shifts.map(shift => Size(shift)), edit out, :highest_level)
  for x, level in out {
    expect level == (shifts.map(shift => from[x + shift]).max() else 0)
  }
}

test "rows are zipped up to their last pixel" {
  var rng = random.new(1)
  size = each(0, 1, 15, 16, 31, 32, 63, 64, 65, 128, 130)
  (a, b) = (rng.bytes(size), rng.bytes(size))
  var out = rng.bytes(size)
  zip_rows(a, b, edit out, (x, y) => x ^ y)
  expect out == List.filled_by(size, x => a[x] ^ b[x])
}
