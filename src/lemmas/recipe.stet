// Why a recipe's last layer is what stamping gives.

part of recipe

import ../gathering { found, gathering_is_stamping, is_gathered }
import ../plan { layer_has }
import ../shape { in_points }
import ../spot { spot }
import ../stamping { extremes_are_reached, highest_stamp, is_same_size }

// Each of the earlier recipe's layers is as it was.
spec fn Recipe.extends(self, earlier: Recipe) -> Bool {
  earlier.steps.is_prefix_of(@steps)
    and @is_inverted == earlier.is_inverted
    and every layer in 0..earlier.steps.size {
      every grid: Grid {
        every p: Spot {
          @level_in(grid, layer, p) == earlier.level_in(grid, layer, p)
        }
      }
    }
}

spec fn Recipe.adds_step(self, earlier: Recipe, action: Action, taps: Int) -> Bool {
  at = earlier.steps.size
  @extends(earlier)
    and @steps.size == at + 1
    and @steps[at].action == action
    and @steps[at].taps.size == taps
    and reads_up_to(@steps[at].taps, at - 1)
}

spec fn Recipe.adds_passes(self, earlier: Recipe) -> Bool {
  @extends(earlier)
    and @steps.size > earlier.steps.size
    and every i in earlier.steps.size..@steps.size {
      @steps[i].action is :highest and reads_up_to(@steps[i].taps, i - 1)
    }
}

// It loads the mask, and then grows or shrinks it.
spec fn Recipe.adds_half(self, earlier: Recipe, half: Half, plan: Plan) -> Bool {
  @extends(earlier)
    and @steps.size > earlier.steps.size
    and @steps[@steps.size - 1].action is :highest
    and (every i in earlier.steps.size..@steps.size {
      @steps[i].action is :load | :load_inverted | :highest and reads_up_to(@steps[i].taps, i - 1)
    })
    and every mask: Mask {
      every brush: [Point] {
        if is_plan_of(plan, brush) {
          @makes(@steps.size - 1, mask, half_done(half, mask, brush), half.flip)
        }
      }
    }
}

// When the recipe is run on `mask`, the layer has the flipped levels of `made`.
spec fn Recipe.makes(self, layer: Int, mask: Mask, made: Mask, flip: Int) -> Bool {
  is_same_size(made, mask) and every p: Spot {
    if is_on(grid_in(mask), p) {
      @level_in(grid_in(mask), layer, p) == flipped(level(made, p.x, p.y), flip)
    }
  }
}

// The same, and the layer is 0 beyond the border.
spec fn Recipe.shows(self, layer: Int, mask: Mask, made: Mask, flip: Int) -> Bool {
  is_same_size(made, mask) and every p: Spot {
    @level_in(grid_in(mask), layer, p) == level_at(grid_in(made), flip, p)
  }
}

// The steps after `source` are the plan's first `count` passes.
spec fn Recipe.has_passes(self, source: Int, plan: Plan, count: Int) -> Bool {
  0 <= source < @steps.size - count
    and count <= plan.passes.size
    and every i in source + 1..source + 1 + count {
      (taps, given) = (@steps[i].taps, plan.passes[i - source - 1].taps)
      @steps[i].action is :highest and taps.size == given.size and every k in 0..taps.size {
        taps[k].layer == source + given[k].layer
          and taps[k].x == given[k].x
          and taps[k].y == given[k].y
      }
    }
}

// At p, the plan's layer has the highest level that `source` has at any of that layer's points.
spec fn Recipe.spreads(self, grid: Grid, source: Int, plan: Plan, layer: Int, p: Spot) -> Bool {
  value = @level_in(grid, source + layer, p)
  (every q: Spot {
    if layer_has(plan.passes, layer, q) { @level_in(grid, source, p.plus(q.x, q.y)) <= value }
  })
    and (value == 0 or any q: Spot {
      layer_has(plan.passes, layer, q) and @level_in(grid, source, p.plus(q.x, q.y)) == value
    })
}

pub spec fn Recipe.tapped(self, grid: Grid, tap: Tap, p: Spot) -> Int {
  @level_in(grid, tap.layer, p.plus(tap.x, tap.y))
}

// What `level_in` says of one step, in terms of its taps.
pub proof fn step_levels(recipe: Recipe, grid: Grid, layer: Int, p: Spot) {
  require 0 <= layer < recipe.steps.size, reads_up_to(recipe.steps[layer].taps, layer - 1)

  spec taps = recipe.steps[layer].taps
  spec value = recipe.level_in(grid, layer, p)
  claim match recipe.steps[layer].action {
    :load => value == level_at(grid, 0, p)
    :load_inverted => value == level_at(grid, 255, p)
    :highest => (every tap in taps { recipe.tapped(grid, tap, p) <= value })
      and (value == 0 or any tap in taps { recipe.tapped(grid, tap, p) == value })
    :invert(inset) => taps.size == 0
      or value
        == if inset.surrounds(grid.width, grid.height, p) {
          255 - recipe.tapped(grid, taps[0], p)
        } else {
          0
        }
    :subtract(flip) => taps.size < 2
      or value
        == max(recipe.tapped(grid, taps[0], p) - flipped(recipe.tapped(grid, taps[1], p), flip), 0)
  }
}

proof fn layers_are_kept(before: Recipe, after: Recipe) {
  require before.steps.is_prefix_of(after.steps), before.is_inverted == after.is_inverted
  claim after.extends(before)

  prove every layer in 0..before.steps.size {
    every grid: Grid {
      every p: Spot {
        after.level_in(grid, layer, p) == before.level_in(grid, layer, p)
      }
    }
  } by {
    layer_is_kept(before, after, grid, layer, p)
  }
}

proof fn layer_is_kept(before: Recipe, after: Recipe, grid: Grid, layer: Int, p: Spot) {
  require before.steps.is_prefix_of(after.steps), 0 <= layer < before.steps.size
  decreases layer
  claim after.level_in(grid, layer, p) == before.level_in(grid, layer, p)

  prove every tap in before.steps[layer].taps {
    if tap.layer < layer { after.tapped(grid, tap, p) == before.tapped(grid, tap, p) }
  } by {
    layer_is_kept(before, after, grid, tap.layer, p.plus(tap.x, tap.y))
  }
}

proof fn passes_spread(recipe: Recipe, grid: Grid, source: Int, plan: Plan, layer: Int, p: Spot) {
  require plan.can_run(),
    recipe.has_passes(source, plan, plan.passes.size),
    0 <= layer <= plan.passes.size
  decreases layer
  claim recipe.spreads(grid, source, plan, layer, p)

  if layer > 0 {
    taps = plan.passes[layer - 1].taps
    value = recipe.level_in(grid, source + layer, p)

    prove every tap in taps {
      recipe.spreads(grid, source, plan, tap.layer, p.plus(tap.x, tap.y))
    } by {
      passes_spread(recipe, grid, source, plan, tap.layer, p.plus(tap.x, tap.y))
    }

    prove every tap in taps {
      every q: Spot {
        if layer_has(plan.passes, tap.layer, q) {
          layer_has(plan.passes, layer, q.plus(tap.x, tap.y))
        }
      }
    }
  }
}

// Growing needs the plan's offsets turned round, and shrinking needs them as they are.
proof fn passes_do_half(
  recipe: Recipe,
  source: Int,
  offsets: Plan,
  half: Half,
  mask: Mask,
  input: Mask,
  brush: [Point],
) {
  require recipe.shows(source, mask, input, half.flip)
  require every q: Spot {
    offsets.has(q) == in_points(brush, if half is :grow { q.opposite() } else { q })
  }

  require every p: Spot {
    recipe.spreads(grid_in(mask), source, offsets, offsets.passes.size, p)
  }

  claim recipe.makes(source + offsets.passes.size, mask, half_done(half, input, brush), half.flip)

  last = source + offsets.passes.size
  prove every p: Spot {
    if is_on(grid_in(mask), p) {
      recipe.level_in(grid_in(mask), last, p)
        == flipped(level(half_done(half, input, brush), p.x, p.y), half.flip)
    }
  } by {
    prove every q: Spot {
      offset = if half is :grow { q.opposite() } else { q }
      in_points(brush, q) == offsets.has(offset)
        and found(grid_in(input), half, p, q)
          == recipe.level_in(grid_in(mask), source, p.plus(offset.x, offset.y))
    }

    gathering_is_stamping(recipe.level_in(grid_in(mask), last, p), input, half, brush, p)
  }
}

// The layer has the grown mask's levels, beyond its border too.
spec fn Recipe.grows_everywhere(self, layer: Int, mask: Mask, brush: [Point]) -> Bool {
  every p: Spot {
    @level_in(grid_in(mask), layer, p) == highest_stamp(mask, brush, p.x, p.y)
  }
}

proof fn passes_grow_everywhere(
  recipe: Recipe,
  source: Int,
  offsets: Plan,
  mask: Mask,
  brush: [Point],
) {
  spec grid = grid_in(mask)

  require every p: Spot { recipe.level_in(grid, source, p) == level_at(grid, 0, p) }
  require every q: Spot { offsets.has(q) == in_points(brush, q.opposite()) }
  require every p: Spot {
    recipe.spreads(grid, source, offsets, offsets.passes.size, p)
  }

  claim recipe.grows_everywhere(source + offsets.passes.size, mask, brush)

  prove every p: Spot {
    recipe.level_in(grid, source + offsets.passes.size, p) == highest_stamp(mask, brush, p.x, p.y)
  } by {
    extremes_are_reached(mask, brush, p.x, p.y)
    prove recipe.spreads(grid, source, offsets, offsets.passes.size, p)
    prove every point in brush {
      offsets.has(spot(-point.x, -point.y))
        and level_at(grid, 0, p.plus(-point.x, -point.y))
          <= recipe.level_in(grid, source + offsets.passes.size, p)
    }
  }
}

// The inverted layer isn't cut off anywhere that the brush reaches from p.
proof fn passes_close(
  recipe: Recipe,
  grown: Int,
  beyond: Inset,
  plan: Plan,
  mask: Mask,
  brush: [Point],
  p: Spot,
) {
  spec grid = grid_in(mask)

  require 0 <= grown < recipe.steps.size - 1, recipe.grows_everywhere(grown, mask, brush)
  require recipe.steps[grown + 1].action == :invert(beyond)
  require recipe.steps[grown + 1].taps is [tap] and tap.layer == grown and tap.x == 0 and tap.y == 0
  require is_plan_of(plan, brush), recipe.spreads(grid, grown + 1, plan, plan.passes.size, p)
  require every q: Spot {
    if plan.has(q) { beyond.surrounds(mask.width, mask.height, p.plus(q.x, q.y)) }
  }

  claim 255 - recipe.level_in(grid, grown + 1 + plan.passes.size, p)
    == closed_level(mask, brush, brush, p.x, p.y)

  prove every q: Spot {
    if plan.has(q) {
      recipe.level_in(grid, grown + 1, p.plus(q.x, q.y))
        == 255 - highest_stamp(mask, brush, p.x + q.x, p.y + q.y)
    }
  }

  prove every point in brush { plan.has(spot(point.x, point.y)) }
}
