// Builds many rectangles from a few that they share.

import ./builder { Builder, tile_starts }
import ./plan { Tap }
import ./rect { Rect }

// A layer that stands for a rectangle with its top left corner at the origin. Its sides are powers
// of two, so that rectangles of about the same size can share it.
data Tile { layer: Size, width: Int, height: Int }

// A rectangle that would take more than `max_taps` of any tile gets a larger one.
pub type TileSet { tiles: List<Tile>, max_taps: Int }

// `base` is the layer that counts as one point.
pub fn TileSet.new(base: Size, max_taps: Int) -> TileSet {
  TileSet { tiles: [Tile { layer: base, width: 1, height: 1 }], max_taps }
}

// Returns a stamp for the rectangle, and adds the passes for any new tiles that it needs.
pub fn TileSet.cover(edit self, edit passes: Builder, rect: Rect) -> List<Tap> {
  var tile = @tiles[0]
  for other in @tiles {
    if other.fits(rect) and other.count(rect) <= tile.count(rect) { tile = other }
  }

  while tile.count(rect) > @max_taps {
    tile = tile.enlarged(edit passes, rect) else break
    @tiles.push(tile)
  }

  tile.stamp(rect)
}

fn Tile.stamp(self, rect: Rect) -> List<Tap> {
  var stamp = List<Tap>()
  for y in tile_starts(rect.height(), @height) {
    for x in tile_starts(rect.width(), @width) {
      stamp.push(Tap { layer: @layer, x: rect.left + x, y: rect.top + y })
    }
  }

  stamp
}

fn Tile.fits(self, rect: Rect) -> Bool { @width <= rect.width() and @height <= rect.height() }

fn Tile.count(self, rect: Rect) -> Int {
  rect.width().ceil_div(@width) * rect.height().ceil_div(@height)
}

// Makes a tile that's 2 or 4 times as long, on the side with more room. Returns none if no such
// tile fits in the rectangle.
fn Tile.enlarged(self, edit passes: Builder, rect: Rect) -> Tile? {
  (room_across, room_down) = (rect.width() / @width, rect.height() / @height)
  room = max(room_across, room_down)
  if room < 2 { return none }

  copies = if room >= 4 { 4 } else { 2 }
  larger = if room_across >= room_down {
    Rect { left: 0, top: 0, right: @width * copies, bottom: @height }
  } else {
    Rect { left: 0, top: 0, right: @width, bottom: @height * copies }
  }

  Tile { layer: passes.store(@stamp(larger)), width: larger.width(), height: larger.height() }
}
