// The inner loop: the minimum or maximum of shifted rows, with SIMD.

// The neutral level is the one that never changes the result.
pub table Extreme | neutral: u8 {
  lowest          | 255
  highest         | 0
}

const lanes = 32
const vectors = 4

// Rows are handled in whole blocks, so that there's no scalar tail.
pub const block_size = lanes * vectors

// Sets each `out[x]` to the extreme of `from[start + x]` over all the starts.
pub simd fn combine_rows(extreme: Extreme, from: [u8], starts: [Size], edit out: [u8]) {
  require out.size % block_size == 0

  match extreme {
    :lowest => fold_rows(from, starts, edit out, Extreme.lowest.neutral, (a, b) => min(a, b))
    :highest => fold_rows(from, starts, edit out, Extreme.highest.neutral, (a, b) => max(a, b))
  }
}

// A block stays in registers while every row is folded into it, so it's only stored once.
inline fn fold_rows(
  from: [u8],
  starts: [Size],
  edit out: [u8],
  neutral: u8,
  pick: fn(u8, u8) -> u8,
) {
  var at: Size = 0
  while at + block_size <= out.size {
    var best = [[neutral; lanes]; vectors]
    for start in starts {
      block = from[start + at..start + at + block_size]
      for v in 0..vectors {
        for k in 0..lanes { best[v][k] = pick(best[v][k], block[v * lanes + k]) }
      }
    }

    for v in 0..vectors {
      for k in 0..lanes { out[at + v * lanes + k] = best[v][k] }
    }

    at += block_size
  }
}
