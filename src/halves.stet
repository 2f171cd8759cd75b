// Does an operation by growing and shrinking in turn, for the ways of working that can't run a
// whole recipe at once.

import ./gathering { flipped, gathering_is_stamping, grid_in, half_done, is_gathered }
import ./kernel { byte_at, zip_rows }
import ./margin { Margin }
import ./mask { Mask, with_pixels }
import ./operation { Operation }
import ./shape { Point }
import ./spot { Spot, spot }
import ./stamping { difference, is_same_size, level, rows_fill, same_levels_are_equal }

// Both halves take the highest level at some offsets. Shrinking inverts what goes in and comes out,
// by an exclusive or with `flip`. Growing gathers from p - offset, since a stamp lands on p +
// offset.
pub table Half | flip: u8 | direction: Int | operation: Operation {
  grow         | 0        | -1             | :grow
  shrink       | 255      | 1              | :shrink
}

// How a half's levels are put together with those that the result already has.
pub type Blend = replace | old_without_new | new_without_old

// Grows or shrinks either the mask or the result so far, and blends that into the result.
pub data Stage { half: Half, reads_result: Bool = false, blend: Blend = :replace }

const growing = Stage { half: :grow }
const shrinking = Stage { half: :shrink }
const growing_around = Stage { half: :grow, blend: :new_without_old }

// If the first stage doesn't replace the result, that has to start as a copy of the mask.
pub table stages(operation: Operation) -> (Stage, Stage?) {
  :grow          => (growing, none)
  :shrink        => (shrinking, none)
  :open          => (shrinking, Stage { half: :grow, reads_result: true })
  :close         => (growing, Stage { half: :shrink, reads_result: true })
  :inner_outline => (Stage { half: :shrink, blend: :old_without_new }, none)
  :outer_outline => (growing_around, none)
  :outline       => (shrinking, growing_around)
}

pub fn last_stage(operation: Operation) -> Stage {
  (first, second) = stages(operation)
  second else first
}

pub spec fn Blend.of(self, before: Int, new: Int) -> Int {
  match self {
    :replace => new
    :old_without_new => max(before - new, 0)
    :new_without_old => max(new - before, 0)
  }
}

pub spec fn Stage.source(self, mask: Mask, so_far: [u8]) -> Mask {
  require so_far.size == mask.pixels.size

  if @reads_result { with_pixels(mask, so_far) } else { mask }
}

// What the result is after this stage.
pub spec fn Stage.applied(self, mask: Mask, so_far: [u8], brush: [Point]) -> Mask {
  require so_far.size == mask.pixels.size

  new = half_done(@half, @source(mask, so_far), brush)
  match @blend {
    :replace => new
    :old_without_new => difference(with_pixels(mask, so_far), new)
    :new_without_old => difference(new, with_pixels(mask, so_far))
  }
}

// The pixel p of `after` is that of `before`, blended with what p gathers.
pub spec fn Stage.is_done_at(
  self,
  mask: Mask,
  before: [u8],
  after: [u8],
  brush: [Point],
  p: Spot,
) -> Bool {
  require before.size == mask.pixels.size

  at = p.y * mask.width + p.x
  any value in 0..256 {
    is_gathered(value, grid_in(@source(mask, before)), @half, brush, p)
      and byte_at(after, at) == @blend.of(byte_at(before, at), flipped(value, @half.flip))
  }
}

pub proof fn stage_is_done(stage: Stage, mask: Mask, before: [u8], after: [u8], brush: [Point]) {
  require before.size == mask.pixels.size, after.size == mask.pixels.size
  require every y in 0..mask.height {
    every x in 0..mask.width { stage.is_done_at(mask, before, after, brush, spot(x, y)) }
  }

  claim with_pixels(mask, after) == stage.applied(mask, before, brush)

  source = stage.source(mask, before)
  prove every y in 0..mask.height {
    every x in 0..mask.width {
      level(with_pixels(mask, after), x, y) == level(stage.applied(mask, before, brush), x, y)
    }
  } by {
    prove stage.is_done_at(mask, before, after, brush, spot(x, y))
    prove every value in 0..256 {
      if is_gathered(value, grid_in(source), stage.half, brush, spot(x, y)) {
        flipped(value, stage.half.flip) == level(half_done(stage.half, source, brush), x, y)
      }
    } by {
      gathering_is_stamping(value, source, stage.half, brush, spot(x, y))
    }
  }

  same_levels_are_equal(with_pixels(mask, after), stage.applied(mask, before, brush))
}

// What a stage's result is, once its margin is as if shrinking had given 0 there.
pub spec fn Stage.with_margin(self, margin: Margin, mask: Mask, done: Mask) -> Mask {
  require is_same_size(done, mask)

  if @half is :grow { return done }
  if @blend is :old_without_new { margin.restored(mask, done) } else { margin.cleared(done) }
}

// Corrects what the stage has just written, as if shrinking had given 0 in the margin. If that was
// taken away from the mask, it leaves the mask's own levels.
pub fn Stage.correct_margin(self, margin: Margin, mask: Mask, edit out: [u8]) {
  proved require out.size == mask.pixels.size
  claim with_pixels(mask, out) == @with_margin(margin, mask, with_pixels(mask, old out))

  if @half is :grow { return }
  if @blend is :old_without_new {
    margin.restore(mask, edit out)
  } else {
    margin.clear(mask, edit out)
  }
}

// Calls `run` for each of the operation's stages, and corrects the margin after each.
pub inline fn run_stages(
  operation: Operation,
  mask: Mask,
  margin: Margin,
  edit out: [u8],
  run: fn(Stage, edit [u8]),
) {
  (first, second) = stages(operation)
  if first.blend is not :replace { out.copy_from(mask.pixels) }
  run(first, edit out)
  first.correct_margin(margin, mask, edit out)
  if second is some(stage) {
    run(stage, edit out)
    stage.correct_margin(margin, mask, edit out)
  }
}

pub inline fn Blend.write_row(self, row: [u8], flip: u8, edit out: [u8]) {
  require row.size == out.size
  proved require flip is 0 | 255
  claim every x in 0..out.size { out[x] == @of((old out)[x], flipped(row[x], flip)) }

  match self {
    :replace => zip_rows(row, row, edit out, (level, _) => level ^ flip)
    :old_without_new => {
      for x, edit level in out { level = level.saturating_sub(row[x] ^ flip) }
    }
    :new_without_old => {
      for x, edit level in out { level = (row[x] ^ flip).saturating_sub(level) }
    }
  }
}
