// Spells out an operation as steps that the engine can run together.
//
// No step takes a minimum. The lowest level under a brush is found by inverting the mask, taking
// the highest, and inverting that. So whatever is beyond the border is always 0.

import ./plan { Plan, Tap, pass_cost }
import ./rect { Rect, nowhere, origin }

pub type Operation = grow | shrink | open | close | inner_outline | outer_outline | outline

// Returns the two operations that opening or closing does in turn.
pub fn Operation.halves(self) -> (Operation, Operation)? {
  match self {
    :open => (:shrink, :grow)
    :close => (:grow, :shrink)
    :grow | :shrink | :inner_outline | :outer_outline | :outline => none
  }
}

pub type Action =
  | load  // The mask.
  | load_inverted
  | highest   // The highest of the taps.
  | invert    // The one tap inverted, and cut off at the mask's border.
  | subtract  // The first tap without the inverse of the second.

// Each step makes a layer from earlier ones.
pub data Step { action: Action, taps: List<Tap> = [] }

// The result is the last layer, or its inverse.
pub data Recipe { steps: List<Step> = [], is_inverted: Bool = false }

pub fn Recipe.of(operation: Operation, plan: Plan) -> Recipe {
  var recipe = Recipe { is_inverted: operation is :shrink | :close }
  match operation {
    :grow => _ = recipe.grown(plan)
    :shrink => _ = recipe.shrunk(plan)
    :open => _ = recipe.apply(plan.mirrored(), recipe.add(:invert, [recipe.shrunk(plan)]))
    :close => _ = recipe.apply(plan, recipe.add(:invert, [recipe.grown(plan)]))
    :inner_outline => _ = recipe.add(:subtract, [recipe.add(:load, []), recipe.shrunk(plan)])
    :outer_outline =>
      _ = recipe.add(:subtract, [recipe.grown(plan), recipe.add(:load_inverted, [])])
    :outline => _ = recipe.add(:subtract, [recipe.grown(plan), recipe.shrunk(plan)])
  }

  recipe
}

// Takes the highest level at a plan's offsets, after an exclusive or with `flip`.
pub fn Recipe.gathering(plan: Plan, flip: u8) -> Recipe {
  require flip is 0 | 255

  var recipe = Recipe {}
  _ = recipe.apply(plan, recipe.add(if flip == 0 { :load } else { :load_inverted }, []))
  recipe
}

// The steps gather pixels. A stamp lands on p + offset, so a pixel gathers from p - offset.
fn Recipe.grown(edit self, plan: Plan) -> Size { @apply(plan.mirrored(), @add(:load, [])) }

// The layer that this returns is inverted.
fn Recipe.shrunk(edit self, plan: Plan) -> Size { @apply(plan, @add(:load_inverted, [])) }

// Adds a plan's passes, with `source` as its layer 0. That has to be the latest layer.
fn Recipe.apply(edit self, plan: Plan, source: Size) -> Size {
  require source == @steps.size - 1

  for pass in plan.passes {
    taps = pass.taps.map(tap => Tap { ..tap, layer: source + tap.layer })
    @steps.push(Step { action: :highest, taps })
  }

  @steps.size - 1
}

fn Recipe.add(edit self, action: Action, layers: [Size]) -> Size {
  @steps.push(Step { action, taps: layers.map(layer => Tap { layer, x: 0, y: 0 }) })
  @steps.size - 1
}

// Returns a rectangle around the offsets from which a pixel of the result gathers.
pub fn Recipe.reach(self) -> Rect {
  var reaches = List<Rect>()
  for step in @steps {
    var reach = if step.action is :load | :load_inverted { origin } else { nowhere }
    for tap in step.taps { reach = reach.hull(reaches[tap.layer].shifted(tap.x, tap.y)) }
    reaches.push(reach)
  }

  reaches[reaches.size - 1]
}

pub fn Recipe.cost(self) -> Int { @steps.sum(step => pass_cost + step.taps.size) }
