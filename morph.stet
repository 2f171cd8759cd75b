// Grows, shrinks, opens and closes masks with any brush shape.

pub module

import ./src/mask as masks

pub type Mask = masks.Mask
pub type MaskError = masks.MaskError
