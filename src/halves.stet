// Does an operation by growing and shrinking in turn, for the ways of working that can't run a
// whole recipe at once.

import ./kernel { zip_rows }
import ./recipe { Operation }

// Both halves take the highest level at some offsets. Shrinking inverts what goes in and comes out,
// by an exclusive or with `flip`. Growing gathers from p - offset, since a stamp lands on p +
// offset.
pub table Half | flip: u8 | direction: Int {
  grow         | 0        | -1
  shrink       | 255      | 1
}

// How a half's levels are put together with those that the result already has.
pub type Blend = replace | old_without_new | new_without_old

// `prepare` has to keep all that `write` needs of its pixels, which may be the ones to write over.
pub inline fn run_halves<Prepared: Owned>(
  operation: Operation,
  pixels: [u8],
  edit out: [u8],
  prepare: fn(Half, [u8]) -> Prepared,
  write: fn(Prepared, Blend, edit [u8]),
) {
  is_one_sided = operation is :inner_outline | :outer_outline
  if is_one_sided { out.copy_from(pixels) }

  first: Half = if operation is :shrink | :open | :inner_outline { :shrink } else { :grow }
  blend: Blend = if not is_one_sided {
    :replace
  } else if first is :shrink {
    :old_without_new
  } else {
    :new_without_old
  }

  write(prepare(first, pixels), blend, edit out)
  match operation {
    :open => write(prepare(:grow, out), :replace, edit out)
    :close => write(prepare(:shrink, out), :replace, edit out)
    :outline => write(prepare(:shrink, pixels), :old_without_new, edit out)
    :grow | :shrink | :inner_outline | :outer_outline => {}
  }
}

pub inline fn Blend.write_row(self, row: [u8], flip: u8, edit out: [u8]) {
  require row.size == out.size

  match self {
    :replace => zip_rows(row, row, edit out, (level, _) => level ^ flip)
    :old_without_new => {
      for x, edit level in out { level = level.saturating_sub(row[x] ^ flip) }
    }
    :new_without_old => {
      for x, edit level in out { level = (row[x] ^ flip).saturating_sub(level) }
    }
  }
}
