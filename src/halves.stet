// Does an operation by growing and shrinking in turn, for the ways of working that can't run a
// whole recipe at once.

import ./kernel { zip_rows }
import ./recipe { Operation }

// Both halves take the highest level at some offsets. Shrinking inverts what goes in and comes out,
// by an exclusive or with `flip`. Growing gathers from p - offset, since a stamp lands on p +
// offset.
pub table Half | flip: u8 | direction: Int {
  grow         | 0        | -1
  shrink       | 255      | 1
}

// How a half's levels are put together with those that the result already has.
pub type Blend = replace | old_without_new | new_without_old

// Grows or shrinks either the mask or the result so far, and blends that into the result.
pub data Stage { half: Half, reads_result: Bool = false, blend: Blend = :replace }

const growing = Stage { half: :grow }
const shrinking = Stage { half: :shrink }
const cutting_out = Stage { half: :shrink, blend: :old_without_new }

// If the first stage doesn't replace the result, that has to start as a copy of the mask.
pub table stages(operation: Operation) -> (Stage, Stage?) {
  :grow          => (growing, none)
  :shrink        => (shrinking, none)
  :open          => (shrinking, Stage { half: :grow, reads_result: true })
  :close         => (growing, Stage { half: :shrink, reads_result: true })
  :inner_outline => (cutting_out, none)
  :outer_outline => (Stage { half: :grow, blend: :new_without_old }, none)
  :outline       => (growing, cutting_out)
}

// Calls `run` for each of the operation's stages.
pub inline fn run_stages(
  operation: Operation,
  pixels: [u8],
  edit out: [u8],
  run: fn(Stage, edit [u8]),
) {
  (first, second) = stages(operation)
  if first.blend is not :replace { out.copy_from(pixels) }
  run(first, edit out)
  if second is some(stage) { run(stage, edit out) }
}

pub inline fn Blend.write_row(self, row: [u8], flip: u8, edit out: [u8]) {
  require row.size == out.size

  match self {
    :replace => zip_rows(row, row, edit out, (level, _) => level ^ flip)
    :old_without_new => {
      for x, edit level in out { level = level.saturating_sub(row[x] ^ flip) }
    }
    :new_without_old => {
      for x, edit level in out { level = (row[x] ^ flip).saturating_sub(level) }
    }
  }
}
