// Spells out an operation as steps that the engine can run together.
//
// No step takes a minimum. The lowest level under a brush is found by inverting the mask, taking
// the highest, and inverting that. So whatever is beyond the border is always 0.

part lemmas/recipe

import ./gathering { flipped, grid_in, half_done, is_on, is_plan_of, level_at }
import ./halves { Half, last_stage }
import ./margin { Inset, Margin, no_margin }
import ./mask { Grid, Mask }
import ./operation { Operation }
import ./plan { Plan, Tap, pass_cost, reads_up_to }
import ./rect { Rect, nowhere, origin }
import ./shape { Point }
import ./spot { Spot }
import ./stamping { closed_level, level }

pub type Flip = u8 where it is 0 | 255

pub type Action =
  | load  // The mask.
  | load_inverted
  | highest         // The highest of the taps.
  | invert(Inset)   // The one tap inverted, and cut off there.
  | subtract(Flip)  // The first tap without the second, once that's flipped.

// Each step makes a layer from earlier ones.
pub data Step { action: Action, taps: List<Tap> = [] }

// The result is the last layer, or its inverse.
pub data Recipe { steps: List<Step> = [], is_inverted: Bool = false }

// The level that a layer has at any place, on the mask or beyond its border.
pub spec fn Recipe.level_in(self, grid: Grid, layer: Int, p: Spot) -> Int {
  opaque

  decreases (layer, 1, 0)
  claim 0 <= result <= 255

  if not (0 <= layer < @steps.size) { return 0 }

  step = @steps[layer]
  levels = @tap_levels(grid, layer, step.taps, p)
  match step.action {
    :load => level_at(grid, 0, p)
    :load_inverted => level_at(grid, 255, p)
    :highest => highest_of(levels)
    :invert(inset) => if inset.surrounds(grid.width, grid.height, p) and levels.size > 0 {
      255 - levels[0]
    } else {
      0
    }
    :subtract(flip) => if levels.size > 1 {
      max(levels[0] - flipped(levels[1], flip), 0)
    } else {
      0
    }
  }
}

// A tap on a layer that isn't earlier than its reader finds nothing.
spec fn Recipe.tap_levels(self, grid: Grid, reader: Int, taps: [Tap], p: Spot) -> [Int] {
  require reader >= 0
  decreases (reader, 0, taps.size)
  claim result.size == taps.size, every each in result { 0 <= each <= 255 }
  claim every k, tap in taps {
    result[k]
      == if tap.layer < reader { @level_in(grid, tap.layer, p.plus(tap.x, tap.y)) } else { 0 }
  }

  last = taps.last() else return []
  one = if last.layer < reader { @level_in(grid, last.layer, p.plus(last.x, last.y)) } else { 0 }
  @tap_levels(grid, reader, taps[..taps.size - 1], p) + [one]
}

spec fn highest_of(levels: [Int]) -> Int {
  claim result >= 0, every each in levels { each <= result }
  claim result == 0 or any each in levels { each == result }

  last = levels.last() else return 0
  max(highest_of(levels[..levels.size - 1]), last)
}

pub spec fn Recipe.result_at(self, grid: Grid, p: Spot) -> Int {
  flipped(@level_in(grid, @steps.size - 1, p), if @is_inverted { 255 } else { 0 })
}

// This is what the engine takes for granted. Only the last layer is made beyond the mask's reach,
// and only one layer is cut off.
pub spec fn Recipe.can_run(self) -> Bool {
  @steps.size > 0
    and @steps[@steps.size - 1].action is :highest | :subtract(_)
    and every i, step in @steps {
      reads_up_to(step.taps, i - 1)
        and (step.action is not :subtract(_) or step.taps.size == 2 and i == @steps.size - 1)
        and (step.action is not :invert(_)
          or step.taps.size == 1 and every j in 0..i { @steps[j].action is not :invert(_) })
    }
}

// If an operation ends by shrinking, a step to clear the margin would be another pass over the
// whole mask. So its recipe leaves the margin out, and the engine corrects just those pixels
// afterward.
pub spec fn margin_in_recipe(operation: Operation, margin: Margin) -> Margin {
  if last_stage(operation).half is :shrink { no_margin } else { margin }
}

pub fn Recipe.of(operation: Operation, plan: Plan, margin: Margin = no_margin) -> Recipe {
  proved require plan.can_run()
  claim result.can_run()
  claim every mask: Mask {
    every brush: [Point] {
      every p: Spot {
        if is_plan_of(plan, brush) and is_on(grid_in(mask), p) {
          result.result_at(grid_in(mask), p)
            == level(margin_in_recipe(operation, margin).applied(operation, mask, brush), p.x, p.y)
        }
      }
    }
  }

  var recipe = Recipe { is_inverted: operation is :shrink | :close }
  match operation {
    :grow => _ = recipe.grown(plan)
    :shrink => _ = recipe.shrunk(plan)
    :open => _ = recipe.apply_half(:grow, plan, recipe.invert(recipe.shrunk(plan), margin))
    :close => _ = recipe.apply_half(:shrink, plan, recipe.invert(recipe.grown(plan), no_margin))
    :inner_outline => _ = recipe.subtract(recipe.load(0), recipe.shrunk(plan), 255)
    :outer_outline => _ = recipe.subtract(recipe.grown(plan), recipe.load(255), 255)
    :outline if margin == no_margin =>
      _ = recipe.subtract(recipe.grown(plan), recipe.shrunk(plan), 255)
    :outline =>
      _ = recipe.subtract(recipe.grown(plan), recipe.invert(recipe.shrunk(plan), margin), 0)
  }

  recipe
}

// Closes the mask on a blank canvas. What's grown goes on past the border, as far as shrinking
// reads it. `reach` is a rectangle around the plan's points.
pub fn Recipe.closing_on_canvas(plan: Plan, reach: Rect) -> Recipe {
  proved require plan.can_run()
  proved require every p: Spot {
    if plan.has(p) { reach.has(p) }
  }

  claim result.can_run()
  claim every mask: Mask {
    every brush: [Point] {
      every p: Spot {
        if is_plan_of(plan, brush) and is_on(grid_in(mask), p) {
          result.result_at(grid_in(mask), p) == closed_level(mask, brush, brush, p.x, p.y)
        }
      }
    }
  }

  var recipe = Recipe { is_inverted: true }
  beyond = Inset {
    left: reach.left,
    top: reach.top,
    right: 1 - reach.right,
    bottom: 1 - reach.bottom,
  }

  (source, offsets) = (recipe.load(0), plan.mirrored())
  grown = recipe.apply(offsets, source)
  prove every mask: Mask {
    every brush: [Point] {
      if is_plan_of(plan, brush) { recipe.grows_everywhere(grown, mask, brush) }
    }
  } by {
    passes_grow_everywhere(recipe, source, offsets, mask, brush)
  }

  inverted = recipe.add(:invert(beyond), [grown])
  _ = recipe.apply(plan, inverted)
  prove every mask: Mask {
    every brush: [Point] {
      every p: Spot {
        if is_plan_of(plan, brush) and is_on(grid_in(mask), p) {
          recipe.result_at(grid_in(mask), p) == closed_level(mask, brush, brush, p.x, p.y)
        }
      }
    }
  } by {
    passes_close(recipe, grown, beyond, plan, mask, brush, p)
  }

  recipe
}

// Takes the highest level at a plan's offsets.
pub fn Recipe.gathering(plan: Plan) -> Recipe {
  proved require plan.can_run()
  claim result.can_run()
  claim every grid: Grid {
    every p: Spot { is_highest_at(result.result_at(grid, p), grid, plan, p) }
  }

  var recipe = Recipe {}
  _ = recipe.apply(plan, recipe.load(0))
  recipe
}

pub spec fn is_highest_at(value: Int, grid: Grid, plan: Plan, p: Spot) -> Bool {
  (every q: Spot {
    if plan.has(q) { level_at(grid, 0, p.plus(q.x, q.y)) <= value }
  })
    and (value == 0 or any q: Spot { plan.has(q) and level_at(grid, 0, p.plus(q.x, q.y)) == value })
}

fn Recipe.grown(edit self, plan: Plan) -> Size {
  proved require plan.can_run()
  claim @adds_half(old self, :grow, plan), result == @steps.size - 1

  @apply_half(:grow, plan, @load(0))
}

// The layer that this returns is inverted.
fn Recipe.shrunk(edit self, plan: Plan) -> Size {
  proved require plan.can_run()
  claim @adds_half(old self, :shrink, plan), result == @steps.size - 1

  @apply_half(:shrink, plan, @load(255))
}

// The steps gather pixels. A stamp lands on p + offset, so to grow, a pixel gathers from p -
// offset.
fn Recipe.apply_half(edit self, half: Half, plan: Plan, source: Size) -> Size {
  proved require plan.can_run()
  claim @adds_passes(old self), result == @steps.size - 1
  claim every mask: Mask {
    every input: Mask {
      every brush: [Point] {
        if is_plan_of(plan, brush) and (old self).shows(source, mask, input, half.flip) {
          @makes(result, mask, half_done(half, input, brush), half.flip)
        }
      }
    }
  }

  offsets = if half is :grow { plan.mirrored() } else { plan }
  last = @apply(offsets, source)
  prove every mask: Mask {
    every input: Mask {
      every brush: [Point] {
        if is_plan_of(plan, brush) and (old self).shows(source, mask, input, half.flip) {
          @makes(last, mask, half_done(half, input, brush), half.flip)
        }
      }
    }
  } by {
    passes_do_half(self, source, offsets, half, mask, input, brush)
  }

  last
}

// Adds a plan's passes, with `source` as its layer 0. That has to be the latest layer.
fn Recipe.apply(edit self, plan: Plan, source: Size) -> Size {
  require source == @steps.size - 1
  proved require plan.can_run()
  claim @adds_passes(old self), result == @steps.size - 1
  claim every grid: Grid {
    every p: Spot { @spreads(grid, source, plan, plan.passes.size, p) }
  }

  claim result == source + plan.passes.size

  for pass in plan.passes {
    taps = pass.taps.map(tap => Tap { ..tap, layer: source + tap.layer })
    @steps.push(Step { action: :highest, taps })
  }

  proof layers_are_kept(old self, self)
  prove every grid: Grid {
    every p: Spot { @spreads(grid, source, plan, plan.passes.size, p) }
  } by {
    passes_spread(self, grid, source, plan, plan.passes.size, p)
  }

  @steps.size - 1
}

fn Recipe.load(edit self, flip: u8) -> Size {
  claim @adds_step(old self, if flip == 0 { :load } else { :load_inverted }, 0),
    result == @steps.size - 1
  claim every grid: Grid {
    every p: Spot { @level_in(grid, result, p) == level_at(grid, flip, p) }
  }

  @add(if flip == 0 { :load } else { :load_inverted }, [])
}

fn Recipe.invert(edit self, layer: Size, margin: Margin) -> Size {
  proved require layer < @steps.size
  claim @adds_step(old self, :invert(margin), 1), result == @steps.size - 1
  claim every mask: Mask {
    every made: Mask {
      (if (old self).makes(layer, mask, made, 0) and margin == no_margin {
        @shows(result, mask, made, 255)
      })
        and (if (old self).makes(layer, mask, made, 255) {
          @shows(result, mask, margin.cleared(made), 0)
        })
    }
  }

  @add(:invert(margin), [layer])
}

fn Recipe.subtract(edit self, kept: Size, other: Size, flip: Flip) -> Size {
  proved require kept < @steps.size, other < @steps.size
  claim @adds_step(old self, :subtract(flip), 2), result == @steps.size - 1
  claim every grid: Grid {
    every p: Spot {
      @level_in(grid, result, p)
        == max(@level_in(grid, kept, p) - flipped(@level_in(grid, other, p), flip), 0)
    }
  }

  rest = @add(:subtract(flip), [kept, other])

  rest
}

fn Recipe.add(edit self, action: Action, layers: [Size]) -> Size {
  proved require every layer in layers { layer < @steps.size }
  claim @adds_step(old self, action, layers.size), result == @steps.size - 1
  claim every k, layer in layers { @steps[result].taps[k] == Tap { layer, x: 0, y: 0 } }

  @steps.push(Step { action, taps: layers.map(layer => Tap { layer, x: 0, y: 0 }) })
  proof layers_are_kept(old self, self)
  @steps.size - 1
}

// Returns a rectangle around the offsets from which a pixel of the result gathers.
pub fn Recipe.reach(self) -> Rect {
  var reaches = List<Rect>()
  for step in @steps {
    var reach = if step.action is :load | :load_inverted { origin } else { nowhere }
    for tap in step.taps { reach = reach.hull(reaches[tap.layer].shifted(tap.x, tap.y)) }
    reaches.push(reach)
  }

  reaches[reaches.size - 1]
}

pub fn Recipe.cost(self) -> Int { @steps.sum(step => pass_cost + step.taps.size) }
