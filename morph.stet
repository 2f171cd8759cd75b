// Grows, shrinks, opens and closes masks with any brush shape.

pub module

import ./src/brush as brushes
import ./src/mask as masks
import ./src/shape

pub type Mask = masks.Mask
pub type MaskError = masks.MaskError
pub type Brush = brushes.Brush
pub type Offset = brushes.Offset
pub type Length = brushes.Length
pub type Point = shape.Point
