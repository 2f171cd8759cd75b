// Rectangles of pixels.

import ./spot { Spot }

// `right` and `bottom` are just past the last column and row.
pub data Rect { left: Int, top: Int, right: Int, bottom: Int }

pub const nowhere = Rect { left: 0, top: 0, right: 0, bottom: 0 }
pub const origin = Rect { left: 0, top: 0, right: 1, bottom: 1 }

pub spec fn Rect.has(self, p: Spot) -> Bool { @left <= p.x < @right and @top <= p.y < @bottom }

pub spec fn Rect.has_area(self) -> Bool { @left < @right and @top < @bottom }

pub spec fn Rect.area(self) -> Int { (@right - @left) * (@bottom - @top) }

// It has all of the other rectangle, once that's shifted by x and y.
pub spec fn Rect.holds(self, other: Rect, x: Int, y: Int) -> Bool {
  @left <= other.left + x
    and other.right + x <= @right
    and @top <= other.top + y
    and other.bottom + y <= @bottom
}

// Where a pixel is in a list of the rectangle's rows.
pub spec fn Rect.index(self, p: Spot) -> Int { (p.y - @top) * (@right - @left) + (p.x - @left) }

pub fn Rect.width(self) -> Int { @right - @left }
pub fn Rect.height(self) -> Int { @bottom - @top }
pub fn Rect.is_empty(self) -> Bool { @left >= @right or @top >= @bottom }

pub fn Rect.shifted(self, x: Int, y: Int) -> Rect {
  Rect { left: @left + x, top: @top + y, right: @right + x, bottom: @bottom + y }
}

pub fn Rect.intersection(self, other: Rect) -> Rect {
  common = Rect {
    left: max(@left, other.left),
    top: max(@top, other.top),
    right: min(@right, other.right),
    bottom: min(@bottom, other.bottom),
  }

  if common.is_empty() { nowhere } else { common }
}

// Returns the smallest rectangle that holds both.
pub fn Rect.hull(self, other: Rect) -> Rect {
  if @is_empty() { return other }
  if other.is_empty() { return self }
  Rect {
    left: min(@left, other.left),
    top: min(@top, other.top),
    right: max(@right, other.right),
    bottom: max(@bottom, other.bottom),
  }
}
