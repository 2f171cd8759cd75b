// The inner loops, which work on rows of pixels with SIMD. Their callers are `simd` functions.

// Rows are handled in whole vectors, so that there's no scalar tail.
pub const lanes = 64

// More than this many wouldn't stay in the registers of AVX2.
const max_vectors = 8

// A byte is either one level, or eight pixels of a bit each.
pub type Pick = highest_level | highest_bits

inline fn Pick.of(self, a: u8, b: u8) -> u8 {
  if self is :highest_level { max(a, b) } else { a | b }
}

// Claims read bytes with this, so that they needn't prove each index. Outside the slice it's 0.
pub spec fn byte_at(bytes: [u8], at: Int) -> u8 {
  if 0 <= at < bytes.size { bytes[at] } else { 0 }
}

pub spec fn is_set(byte: u8, bit: Int) -> Bool { 0 <= bit < 8 and ((byte >> bit) & 1) == 1 }

// The highest `from[start + x]` over all the starts.
pub spec fn Pick.over(self, from: [u8], starts: [Size], x: Int) -> u8 {
  claim if self is :highest_level {
    (every start in starts { byte_at(from, start + x) <= result })
      and (result == 0 or any start in starts { byte_at(from, start + x) == result })
  }

  claim if every start in starts { byte_at(from, start + x) == 0 } { result == 0 }

  start = starts.last() else return 0
  (rest, byte) = (@over(from, starts[..starts.size - 1], x), byte_at(from, start + x))
  if self is :highest_level { max(rest, byte) } else { rest | byte }
}

pub proof fn each_bit_is_highest(from: [u8], starts: [Size], x: Int, bit: Int) {
  claim is_set(Pick.highest_bits.over(from, starts, x), bit)
    == any start in starts { is_set(byte_at(from, start + x), bit) }

  if starts.last() is some(start) {
    each_bit_is_highest(from, starts[..starts.size - 1], x, bit)
    bitwise(
      Pick.highest_bits.over(from, starts[..starts.size - 1], x),
      byte_at(from, start + x),
      bit,
    )
  }
}

pub proof fn bitwise(a: u8, b: u8, bit: Int) {
  claim is_set(a | b, bit) == (is_set(a, bit) or is_set(b, bit))
  claim is_set(a & b, bit) == (is_set(a, bit) and is_set(b, bit))
  claim is_set(a ^ b, bit) == (is_set(a, bit) != is_set(b, bit))
  claim is_set(~a, bit) == (0 <= bit < 8 and not is_set(a, bit))
  claim not is_set(0, bit), is_set(255, bit) == (0 <= bit < 8)
}

pub inline fn combine_rows(from: [u8], starts: [Size], edit out: [u8], pick: Pick) {
  require out.size % lanes == 0
  claim every x in 0..out.size { out[x] == pick.over(from, starts, x) }

  var at: Size = 0
  while out.size - at > max_vectors * lanes {
    invariant at % lanes == 0, at <= out.size
    invariant every x in 0..at { out[x] == pick.over(from, starts, x) }

    combine_block<6>(from, starts, at, edit out, pick)
    at += 6 * lanes
  }

  match (out.size - at) / lanes {
    0 => {}
    1 => combine_block<1>(from, starts, at, edit out, pick)
    2 => combine_block<2>(from, starts, at, edit out, pick)
    3 => combine_block<3>(from, starts, at, edit out, pick)
    4 => combine_block<4>(from, starts, at, edit out, pick)
    5 => combine_block<5>(from, starts, at, edit out, pick)
    6 => combine_block<6>(from, starts, at, edit out, pick)
    7 => combine_block<7>(from, starts, at, edit out, pick)
    else => combine_block<8>(from, starts, at, edit out, pick)
  }
}

// A block stays in registers while every row is folded into it, so it's only stored once.
inline fn combine_block<vectors>(from: [u8], starts: [Size], at: Size, edit out: [u8], pick: Pick) {
  claim every x in 0..out.size {
    out[x] == if at <= x < at + vectors * lanes { pick.over(from, starts, x) } else { (old out)[x] }
  }

  var best = [[u8(0); lanes]; vectors]
  for done, start in starts {
    block = from[start + at..start + at + vectors * lanes]
    for v in 0..vectors {
      invariant every w in 0..vectors {
        every j in 0..lanes {
          best[w][j]
            == pick.over(from, starts[..if w < v { done + 1 } else { done }], at + w * lanes + j)
        }
      }

      for k in 0..lanes { best[v][k] = pick.of(best[v][k], block[v * lanes + k]) }
      prove every j in 0..lanes {
        best[v][j] == pick.over(from, starts[..done + 1], at + v * lanes + j)
      }
    }
  }

  edit to = out[at..at + vectors * lanes]
  for v in 0..vectors {
    for k in 0..lanes { to[v * lanes + k] = best[v][k] }
  }
}

// Raises each of `best` to the level that's in the row, from `at` on.
pub inline fn raise_vector(edit best: [u8; lanes], row: [u8], at: Int) {
  claim every k in 0..lanes { best[k] == max((old best)[k], byte_at(row, at + k)) }

  for k in 0..lanes { best[k] = max(best[k], row[at + k]) }
}

pub inline fn zip_rows(a: [u8], b: [u8], edit out: [u8], f: fn(u8, u8) -> u8) {
  require a.size == out.size, b.size == out.size
  claim every x in 0..out.size { out[x] == f(a[x], b[x]) }

  if out.size >= lanes {
    each_vector(out.size, at => zip_vector<lanes>(a, b, at, edit out, f))
  } else if out.size >= 32 {
    zip_vector<32>(a, b, 0, edit out, f)
    zip_vector<32>(a, b, out.size - 32, edit out, f)
  } else if out.size >= 16 {
    zip_vector<16>(a, b, 0, edit out, f)
    zip_vector<16>(a, b, out.size - 16, edit out, f)
  } else {
    for x in 0..out.size { out[x] = f(a[x], b[x]) }
  }
}

inline fn zip_vector<size>(a: [u8], b: [u8], at: Size, edit out: [u8], f: fn(u8, u8) -> u8) {
  require a.size == out.size, b.size == out.size, at + size <= out.size
  claim every x in 0..out.size {
    out[x] == if at <= x < at + size { f(a[x], b[x]) } else { (old out)[x] }
  }

  var row = [u8(0); size]
  for k in 0..size { row[k] = f(a[at + k], b[at + k]) }
  for k in 0..size { out[at + k] = row[k] }
}

// Visits the start of each vector in a row. The last one may overlap the one before it.
pub inline fn each_vector(size: Size, visit: fn(Int)) {
  require size >= lanes

  var at: Size = 0
  while at + lanes < size {
    visit(at)
    at += lanes
  }

  visit(size - lanes)
}

// The hardware doesn't see a strip's next row coming.
pub inline fn prefetch(pixels: [u8], start: Int, size: Size) {
  for at in start..start + size by lanes { pixels.prefetch(at) }
}
