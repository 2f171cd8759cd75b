// Builds many rectangles from a few that they share.

import ./builder { Builder, tile_starts }
import ./plan { Tap, layer_has }
import ./rect { Rect }
import ./spot { Spot }

// A layer that stands for a rectangle with its top left corner at the origin. Its sides are powers
// of two, so that rectangles of about the same size can share it.
data Tile { layer: Size, width: Int, height: Int }

spec fn Tile.is_in(self, passes: Builder) -> Bool {
  @width >= 1 and @height >= 1 and @layer <= passes.passes.size and every p: Spot {
    layer_has(passes.passes, @layer, p) == (0 <= p.x < @width and 0 <= p.y < @height)
  }
}

// A rectangle that would take more than `max_taps` of any tile gets a larger one.
pub type TileSet { tiles: List<Tile>, max_taps: Int }

// Each tile's layer stands for its rectangle, and the first is a single point.
pub spec fn TileSet.is_in(self, passes: Builder) -> Bool {
  @tiles.size > 0
    and @tiles[0].width == 1
    and @tiles[0].height == 1
    and every tile in @tiles { tile.is_in(passes) }
}

pub fn TileSet.new(max_taps: Int) -> TileSet {
  TileSet { tiles: [Tile { layer: 0, width: 1, height: 1 }], max_taps }
}

// Returns a stamp for the rectangle, and adds the passes for any new tiles that it needs.
pub fn TileSet.cover(edit self, edit passes: Builder, rect: Rect) -> List<Tap> {
  proved require @is_in(passes), not rect.is_empty()
  claim @is_in(passes), passes.extends(old passes), passes.can_read(result)
  claim every p: Spot { passes.has(result, p) == rect.has(p) }

  var tile = @tiles[0]
  for other in @tiles {
    if other.fits(rect) and other.count(rect) <= tile.count(rect) { tile = other }
  }

  while tile.count(rect) > @max_taps {
    tile = tile.enlarged(edit passes, rect) else break
    @tiles.push(tile)
  }

  tile.stamp(rect)
}

// One of the stamp's copies of the tile has this point.
spec fn Tile.lands_on(self, stamp: [Tap], p: Spot) -> Bool {
  any tap in stamp { 0 <= p.x - tap.x < @width and 0 <= p.y - tap.y < @height }
}

fn Tile.stamp(self, rect: Rect) -> List<Tap> {
  claim every tap in result { tap.layer == @layer }
  claim every p: Spot { @lands_on(result, p) == rect.has(p) }

  var stamp = List<Tap>()
  (tops, lefts) = (tile_starts(rect.height(), @height), tile_starts(rect.width(), @width))
  for row, y in tops {
    invariant every p: Spot {
      @lands_on(stamp, p)
        == (rect.has(p) and any top in tops[..row] { 0 <= p.y - rect.top - top < @height })
    }

    spec above = stamp
    for column, x in lefts {
      invariant every p: Spot {
        @lands_on(stamp, p)
          == (@lands_on(above, p)
            or 0 <= p.y - rect.top - y < @height
              and any left in lefts[..column] { 0 <= p.x - rect.left - left < @width })
      }

      stamp.push(Tap { layer: @layer, x: rect.left + x, y: rect.top + y })
    }
  }

  stamp
}

fn Tile.fits(self, rect: Rect) -> Bool { @width <= rect.width() and @height <= rect.height() }

fn Tile.count(self, rect: Rect) -> Int {
  rect.width().ceil_div(@width) * rect.height().ceil_div(@height)
}

// Makes a tile that's 2 or 4 times as long, on the side with more room. Returns none if no such
// tile fits in the rectangle.
fn Tile.enlarged(self, edit passes: Builder, rect: Rect) -> Tile? {
  proved require @is_in(passes), @fits(rect)
  claim passes.extends(old passes)
  claim if result is some(tile) { tile.is_in(passes) and tile.fits(rect) }

  (room_across, room_down) = (rect.width() / @width, rect.height() / @height)
  room = max(room_across, room_down)
  if room < 2 { return none }

  copies = if room >= 4 { 4 } else { 2 }
  larger = if room_across >= room_down {
    Rect { left: 0, top: 0, right: @width * copies, bottom: @height }
  } else {
    Rect { left: 0, top: 0, right: @width, bottom: @height * copies }
  }

  Tile { layer: passes.store(@stamp(larger)), width: larger.width(), height: larger.height() }
}
