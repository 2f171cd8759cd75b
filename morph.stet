// Grows, shrinks, opens and closes masks with any brush shape, and cleans them without reshaping.
//
// Each operation is proved to return what its plain definition gives. Those are in
// src/stamping.stet, src/spreading.stet and src/cleaned.stet.

pub module

import ./src/applying
import ./src/brush as brushes
import ./src/cleaned { without_holes, without_small_holes, without_specks }
import ./src/cleaning
import ./src/mask as masks
import ./src/operation
import ./src/plan
import ./src/shape
import ./src/spreader
import ./src/spreading { spread_by }
import ./src/stamping { stamped }

pub type Tap = plan.Tap

pub type Pass = plan.Pass

pub type Plan = plan.Plan

pub type Mask = masks.Mask
pub type MaskError = masks.MaskError
pub type Brush = brushes.Brush
pub type Offset = brushes.Offset
pub type Length = brushes.Length
pub type Point = shape.Point
pub type Touch = cleaning.Touch

// What's beyond the mask's border. If it's `:ignored`, so is the part of a brush that hangs over,
// which suits a tile of a larger picture. If it's `:unselected`, it's at level 0, which suits a
// cut-out whose border is its real edge.
pub type Outside = operation.Outside

// The seed and the limit that were given to `spread` differ in width or height.
pub data DifferentSizes {}

pub DifferentSizes is Shown {
  fn text(self) -> Text { "the seed and the limit differ in width or height" }
}

// Stamps the brush on every selected pixel, as it was drawn. The outside has nothing to add, so
// `outside` makes no difference. This is also called dilation.
pub fn grow(mask: Mask, brush: Brush, outside: Outside = :ignored) -> Mask {
  claim result == stamped(:grow, mask, brush.points(), outside)

  applying.apply(:grow, mask, brush, outside)
}

// Keeps the pixels where the brush fits inside the selection. If the outside is unselected, it
// doesn't fit where any of it is over the border. This is also called erosion.
pub fn shrink(mask: Mask, brush: Brush, outside: Outside = :ignored) -> Mask {
  claim result == stamped(:shrink, mask, brush.points(), outside)

  applying.apply(:shrink, mask, brush, outside)
}

// Shrinks and then grows, which removes the specks and spurs that the brush doesn't fit in. If the
// outside is unselected, that's done on an endless blank canvas.
pub fn open(mask: Mask, brush: Brush, outside: Outside = :ignored) -> Mask {
  claim result == stamped(:open, mask, brush.points(), outside)

  applying.apply(:open, mask, brush, outside)
}

// Grows and then shrinks, which fills cracks and holes that are smaller than the brush. If the
// outside is unselected, that's done on an endless blank canvas. But then nothing changes if the
// mask, enlarged by the brush's width and height, passes both 100 million pixels and four times its
// own area.
pub fn close(mask: Mask, brush: Brush, outside: Outside = :ignored) -> Mask {
  claim result == stamped(:close, mask, brush.points(), outside)

  applying.apply(:close, mask, brush, outside)
}

// Returns what shrinking would remove.
pub fn inner_outline(mask: Mask, brush: Brush, outside: Outside = :ignored) -> Mask {
  claim result == stamped(:inner_outline, mask, brush.points(), outside)

  applying.apply(:inner_outline, mask, brush, outside)
}

// Returns what growing would add, to which `outside` makes no difference.
pub fn outer_outline(mask: Mask, brush: Brush, outside: Outside = :ignored) -> Mask {
  claim result == stamped(:outer_outline, mask, brush.points(), outside)

  applying.apply(:outer_outline, mask, brush, outside)
}

// Returns a band on both sides of the selection's edge: the grown mask without the shrunk one.
pub fn outline(mask: Mask, brush: Brush, outside: Outside = :ignored) -> Mask {
  claim result == stamped(:outline, mask, brush.points(), outside)

  applying.apply(:outline, mask, brush, outside)
}

// Starts from the pixels that are selected in both masks, and grows them again and again inside the
// limit, until nothing changes. A pixel stays once it's reached, even if the brush lacks its
// origin. This is also called reconstruction.
pub fn spread(seed: Mask, limit: Mask, brush: Brush) -> Mask fails DifferentSizes {
  claim fails == (seed.width != limit.width or seed.height != limit.height)
  claim if succeeds { result == spread_by(seed, limit, brush.points()) }

  if seed.width != limit.width or seed.height != limit.height { fail DifferentSizes {} }
  spreader.spread(seed, limit, brush)
}

// Keeps, whole, each selected piece of which opening would leave any pixel, and drops the others.
pub fn drop_specks(mask: Mask, brush: Brush, touch: Touch, outside: Outside = :ignored) -> Mask {
  claim result == without_specks(mask, brush.points(), touch, outside)

  cleaning.drop_specks(mask, brush, touch, outside)
}

// Fills every hole, which is an unselected piece with no pixel in the first or last row or column.
pub fn fill_holes(mask: Mask, touch: Touch) -> Mask {
  claim result == without_holes(mask, touch)

  cleaning.fill_holes(mask, touch)
}

// Fills each hole that closing would fill completely, and leaves the others as they were.
pub fn fill_small_holes(
  mask: Mask,
  brush: Brush,
  touch: Touch,
  outside: Outside = :ignored,
) -> Mask {
  claim result == without_small_holes(mask, brush.points(), touch, outside)

  cleaning.fill_small_holes(mask, brush, touch, outside)
}
