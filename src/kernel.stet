// The inner loops, which work on rows of pixels with SIMD. Their callers are `simd` functions.

// Rows are handled in whole vectors, so that there's no scalar tail.
pub const lanes = 64

// More than this many wouldn't stay in the registers of AVX2.
const max_vectors = 8

// Sets each `out[x]` to the highest `from[start + x]` over all the starts. `pick` returns the
// higher of two.
pub inline fn combine_rows(from: [u8], starts: [Size], edit out: [u8], pick: fn(u8, u8) -> u8) {
  require out.size % lanes == 0

  var at: Size = 0
  while out.size - at > max_vectors * lanes {
    combine_block<6>(from, starts, at, edit out, pick)
    at += 6 * lanes
  }

  match (out.size - at) / lanes {
    0 => {}
    1 => combine_block<1>(from, starts, at, edit out, pick)
    2 => combine_block<2>(from, starts, at, edit out, pick)
    3 => combine_block<3>(from, starts, at, edit out, pick)
    4 => combine_block<4>(from, starts, at, edit out, pick)
    5 => combine_block<5>(from, starts, at, edit out, pick)
    6 => combine_block<6>(from, starts, at, edit out, pick)
    7 => combine_block<7>(from, starts, at, edit out, pick)
    else => combine_block<8>(from, starts, at, edit out, pick)
  }
}

// A block stays in registers while every row is folded into it, so it's only stored once.
inline fn combine_block<vectors>(
  from: [u8],
  starts: [Size],
  at: Size,
  edit out: [u8],
  pick: fn(u8, u8) -> u8,
) {
  var best = [[u8(0); lanes]; vectors]
  for start in starts {
    block = from[start + at..start + at + vectors * lanes]
    for v in 0..vectors {
      for k in 0..lanes { best[v][k] = pick(best[v][k], block[v * lanes + k]) }
    }
  }

  edit to = out[at..at + vectors * lanes]
  for v in 0..vectors {
    for k in 0..lanes { to[v * lanes + k] = best[v][k] }
  }
}

// Sets each `out[x]` to `f(a[x], b[x])`.
pub inline fn zip_rows(a: [u8], b: [u8], edit out: [u8], f: fn(u8, u8) -> u8) {
  require a.size == out.size, b.size == out.size

  if out.size >= lanes {
    each_vector(out.size, at => zip_vector<lanes>(a, b, at, edit out, f))
  } else if out.size >= 32 {
    zip_vector<32>(a, b, 0, edit out, f)
    zip_vector<32>(a, b, out.size - 32, edit out, f)
  } else if out.size >= 16 {
    zip_vector<16>(a, b, 0, edit out, f)
    zip_vector<16>(a, b, out.size - 16, edit out, f)
  } else {
    for x in 0..out.size { out[x] = f(a[x], b[x]) }
  }
}

inline fn zip_vector<size>(a: [u8], b: [u8], at: Size, edit out: [u8], f: fn(u8, u8) -> u8) {
  require a.size == out.size, b.size == out.size, at + size <= out.size

  var row = [u8(0); size]
  for k in 0..size { row[k] = f(a[at + k], b[at + k]) }
  for k in 0..size { out[at + k] = row[k] }
}

// Visits the start of each vector in a row. The last one may overlap the one before it.
pub inline fn each_vector(size: Size, visit: fn(Size)) {
  require size >= lanes

  var at: Size = 0
  while at + lanes < size {
    visit(at)
    at += lanes
  }

  visit(size - lanes)
}

// The hardware doesn't see a strip's next row coming.
pub inline fn prefetch(pixels: [u8], start: Int, size: Size) {
  for at in start..start + size by lanes { pixels.prefetch(at) }
}
