// Grows, shrinks, opens and closes masks with any brush shape.

pub module

import ./src/brush as brushes
import ./src/engine
import ./src/mask as masks
import ./src/shape
import ./src/plan

pub type Tap = plan.Tap

pub type Pass = plan.Pass

pub type Plan = plan.Plan

pub type Mask = masks.Mask
pub type MaskError = masks.MaskError
pub type Brush = brushes.Brush
pub type Offset = brushes.Offset
pub type Length = brushes.Length
pub type Point = shape.Point

// Stamps the brush on every selected pixel, as it was drawn. This is also called dilation.
pub fn grow(mask: Mask, brush: Brush) -> Mask {
  // The engine gathers pixels. A stamp lands on p + offset, so a pixel gathers from p - offset.
  engine.run(brushes.plan_for(brush, mask).mirrored(), :highest, mask)
}

// Keeps the pixels where the brush fits inside the selection. The part of the brush that's over the
// border is ignored. This is also called erosion.
pub fn shrink(mask: Mask, brush: Brush) -> Mask {
  engine.run(brushes.plan_for(brush, mask), :lowest, mask)
}

// Shrinks and then grows, which removes the specks and spurs that the brush doesn't fit in.
pub fn open(mask: Mask, brush: Brush) -> Mask { grow(shrink(mask, brush), brush) }

// Grows and then shrinks, which fills cracks and holes that are smaller than the brush.
pub fn close(mask: Mask, brush: Brush) -> Mask { shrink(grow(mask, brush), brush) }

// Returns what shrinking would remove.
pub fn inner_outline(mask: Mask, brush: Brush) -> Mask { masks.subtract(mask, shrink(mask, brush)) }

// Returns what growing would add.
pub fn outer_outline(mask: Mask, brush: Brush) -> Mask { masks.subtract(grow(mask, brush), mask) }

// Returns a band on both sides of the selection's edge: the grown mask without the shrunk one.
pub fn outline(mask: Mask, brush: Brush) -> Mask {
  masks.subtract(grow(mask, brush), shrink(mask, brush))
}
