// Keeps track of the pixels that spreading has raised, and hasn't stamped the brush on yet. It
// hands them out a tile at a time, those of the highest level first.
//
// This only decides the order of the work. A pixel that it lost would cost time, and no more.

import masks { bitmask_x64, first_set_bit }
import ./kernel { lanes }
import ./mask { Grid }
import ./rect { Rect }
import ./shape { Run }

// A tile is as large as the brush, but growing one that's smaller than this is mostly setting up.
const min_tile_side = 64

// No pixel has this level, so until work starts, none joins a tile.
const above_all = 256

// A *cell* is a vector's worth of the mask's list of pixels.

// For each cell, `waiting` has a bit for each pixel, and `peaks` a level that none of those passes.
// A tile lists its cells whose peak is at `level`, and it's in the queue if there are any.
pub type Front {
  width: Size,
  tile_width: Size,
  tile_height: Size,
  waiting: List<u64>,
  peaks: List<u8>,
  level: Int = above_all,
  tiles: List<List<Size>>,
  queue: Deque<Size> = Deque(),
  pub readonly added: Int = 0,  // How many pixels have been added since it was cleared.
}

// What a stretch of pixels may rise to: one level for all, or a level for each. The list can go on
// past the stretch, which lets its last pixels be read as a whole vector too.
pub type Offer = level(u8) | levels([u8])

inline fn Offer.at(self, x: Int) -> u8 {
  match self {
    :level(level) => level
    :levels(levels) => levels[x]
  }
}

inline fn Offer.has_vector_at(self, x: Int) -> Bool {
  match self {
    :level(_) => true
    :levels(levels) => x + lanes <= levels.size
  }
}

// `reach` is a rectangle around the brush.
pub fn Front.new(mask: Grid, reach: Rect) -> Front {
  (tile_width, tile_height) =
    (max(reach.width(), min_tile_side), max(reach.height(), min_tile_side))
  cells = mask.pixels.size / lanes + 2
  Front {
    width: mask.width,
    tile_width,
    tile_height,
    waiting: List.filled(cells, u64(0)),
    peaks: List.filled(cells, u8(0)),
    tiles: List.filled(mask.width.ceil_div(tile_width) * mask.height.ceil_div(tile_height), []),
  }
}

pub fn Front.clear(edit self) {
  @waiting.fill(0)
  @peaks.fill(0)
  (@level, @added) = (above_all, 0)
  while @queue.pop_front() is some(tile) { @tiles[tile].clear() }
}

// Adds the pixels of `start..end` that will rise to what they're offered, inside the limit. Returns
// false if there are none. `offer` counts from `start`.
pub inline fn Front.add_rising(
  edit self,
  start: Size,
  end: Size,
  pixels: [u8],
  limits: [u8],
  offer: Offer,
) -> Bool {
  var has_any = false
  for at in start..end by lanes {
    count = min(end - at, lanes)
    var risen = [u8(0); lanes]
    if at + lanes <= pixels.size and offer.has_vector_at(at - start) {
      (now, caps) = (pixels[at..][..lanes], limits[at..][..lanes])
      for k in 0..lanes {
        new = min(offer.at(at - start + k), caps[k])
        risen[k] = if (new > now[k]) & (u8(k) < u8(count)) { new } else { 0 }
      }
    } else {
      for k in 0..count {
        new = min(offer.at(at - start + k), limits[at + k])
        risen[k] = if new > pixels[at + k] { new } else { 0 }
      }
    }

    bits = bitmask_x64(k => risen[k] > 0)
    if bits == 0 { continue }

    var peak: u8 = 0
    for k in 0..lanes { peak = max(peak, risen[k]) }
    @add(at / lanes, bits <<% (at % lanes), peak)
    @add(at / lanes + 1, bits >> 1 >> (lanes - 1 - at % lanes), peak)
    @added += bits.count_ones()
    has_any = true
  }

  has_any
}

inline fn Front.add(edit self, cell: Size, bits: u64, peak: u8) {
  if bits == 0 { return }

  @waiting[cell] |= bits
  if @peaks[cell] < @level <= peak { @enlist(cell) }
  @peaks[cell] = max(@peaks[cell], peak)
}

fn Front.enlist(edit self, cell: Size) {
  (y, x) = (cell * lanes / @width, cell * lanes % @width)
  tile = y / @tile_height * @width.ceil_div(@tile_width) + x / @tile_width
  if @tiles[tile].is_empty() { @queue.push_back(tile) }
  @tiles[tile].push(cell)
}

// Takes out one tile's pixels of the highest level that's waiting, and returns that level. It's 0
// if nothing is waiting.
pub simd fn Front.take_runs(edit self, mask: Grid, edit runs: List<Run>) -> u8 {
  runs.clear()
  if @queue.is_empty() { @start_level() }
  tile = @queue.pop_front() else return 0
  (level, width) = (u8(@level), mask.width)
  var cells = replace(edit @tiles[tile], [])
  for cell in cells {
    var bits = @take_level(cell, mask.pixels)
    while bits != 0 {
      first = first_set_bit(bits)
      (y, left) = ((cell * lanes + first) / width, (cell * lanes + first) % width)
      count = min(Int((~(bits >> first)).trailing_zeros()), width - left)
      if edit runs.last() is some(last) and last.y == y and last.right == left {
        last.right += count
      } else {
        runs.push(Run { y, left, right: left + count })
      }

      bits &= ~u64(0) <<% (first + count - 1) <<% 1
    }
  }

  cells.clear()
  @tiles[tile] = cells
  level
}

simd fn Front.start_level(edit self) {
  @level = @peaks.max() else 0
  if @level == 0 { return }

  var cell: Size = 0
  while @peaks[cell..].find(u8(@level)) is some(skipped) {
    @enlist(cell + skipped)
    cell += skipped + 1
  }
}

// Returns the bits of a cell's pixels that were waiting at the level.
inline fn Front.take_level(edit self, cell: Size, pixels: [u8]) -> u64 {
  var levels = [u8(0); lanes]
  own = pixels.chunk_up_to(cell, lanes)
  if own.size == lanes {
    for k in 0..lanes { levels[k] = own[k] }
  } else {
    levels[..own.size].copy_from(own)
  }

  level = u8(@level)
  taken = @waiting[cell] & bitmask_x64(k => levels[k] >= level)
  left = @waiting[cell] & ~taken
  var peak: u8 = 0
  if left != 0 {
    for k in 0..lanes {
      peak = max(peak, if ((left >> k) & 1) == 1 { levels[k] } else { 0 })
    }
  }

  (@waiting[cell], @peaks[cell]) = (left, peak)
  taken
}
