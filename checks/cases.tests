// Which shortcuts a case takes depends on tuning constants. These claims watch the calls that the
// package really makes, so a shortcut can't drop out of the comparisons unnoticed. If one fails
// after tuning, add a case that reaches it again.

import ../src/brush
import ../src/bulky
import ../src/engine
import ../src/flats
import ../src/patches
import ../src/small
import ../src/strip

fn open_every_case() {
  // The three ways to apply a brush, and a brush that had to be trimmed.
  tested claim small.apply called
  tested claim engine.apply called
  tested claim bulky.apply called
  tested claim brush.trimmed_for returned some(_)

  // The engine runs both halves at once, and one after the other.
  tested claim engine.apply_at_once(:open) called
  tested claim engine.apply_at_once(:shrink) called

  // Bands meet, while both halves run at once.
  tested claim any engine.run_band(recipe, _, band) returned _ {
    band.top > 0 and any step in recipe.steps { step.action is :invert(_) }
  }

  // Strips meet, in bits and in bytes.
  tested claim any strip.run_strip(_, packing, _, area) returned row {
    packing is :bits(_) and area.left > 0 and row == area.bottom
  }

  tested claim any strip.run_strip(_, packing, _, area) returned _ {
    packing is :bytes and area.left > 0
  }

  // Packed rows give way to soft ones partway down.
  tested claim any strip.run_strip(_, packing, _, area) returned row {
    packing is :bits(_) and area.top < row < area.bottom
  }

  // Empty and full stretches are skipped, and the vectors between them are worked out.
  tested claim any flats.fill_vectors(vectors, level) returned _ { vectors != 0 and level == 0 }
  tested claim any flats.fill_vectors(vectors, level) returned _ { vectors != 0 and level == 255 }
  tested claim flats.combine_batch called

  // A rim's squares and points are both stamped, and some patches are skipped.
  tested claim any patches.make_patch(_, _, side) returned _ { side > 1 }
  tested claim any patches.make_patch(_, _, side) returned _ { side == 1 }
  tested claim patches.is_needed returned false

  for case in lifelike() + List.filled_by(default_count, seed => generated(seed)) {
    _ = morph.open(case.mask, case.brush)
  }
}

test "the cases reach every shortcut" {
  set_time_limit(120s)
  open_every_case()
}
