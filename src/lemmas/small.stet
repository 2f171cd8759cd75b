// Why working on one long row gives what stamping does.

part of small

// A mask's flipped rows, laid end to end with gaps of 0 between them.
spec data Line { grid: Grid, stride: Int, half: Half } where stride > 0

spec fn Line.place(self, at: Int) -> Spot { spot(at.floor_mod(@stride), at.floor_div(@stride)) }
spec fn Line.has_pixel(self, at: Int) -> Bool { is_on(@grid, @place(at)) }
spec fn Line.length(self) -> Int { (@grid.height - 1) * @stride + @grid.width }

spec fn Line.level(self, at: Int) -> Int {
  claim 0 <= result <= 255

  level_at(@grid, @half.flip, @place(at))
}

// Where `at` looks for the brush's point q.
spec fn Line.toward(self, at: Int, q: Spot) -> Int {
  if @half is :grow { at - (q.y * @stride + q.x) } else { at + (q.y * @stride + q.x) }
}

// `value` is the highest that `at` finds at any of the layer's points.
spec fn Line.gives(self, value: Int, plan: Plan, layer: Int, at: Int) -> Bool {
  opaque

  (every q: Spot {
    if layer_has(plan.passes, layer, q) { @level(@toward(at, q)) <= value }
  })
    and (value == 0 or any q: Spot {
      layer_has(plan.passes, layer, q) and @level(@toward(at, q)) == value
    })
}

spec fn Line.lead_in(self, span: Span) -> Int {
  if @half is :shrink { span.before } else { span.after }
}

// All of the layer that later passes read is in its span.
spec fn Line.is_in(self, levels: [u8], span: Span, plan: Plan, layer: Int) -> Bool {
  every at in span.start..span.start + span.before + @length() + span.after {
    @gives(byte_at(levels, at), plan, layer, at - span.start - @lead_in(span))
  }
}

spec fn Line.start_of(self, spans: [Span], reader: Span, tap: Tap) -> Int {
  span = spans.get(tap.layer) else return 0
  @toward(span.start + @lead_in(span) - @lead_in(reader), spot(tap.x, tap.y))
}

spec fn has_room(spans: [Span], reader: Span, tap: Tap, stride: Int) -> Bool {
  tap.layer < spans.size
    and spans[tap.layer].before >= reader.before - (tap.y * stride + tap.x)
    and spans[tap.layer].after >= reader.after + (tap.y * stride + tap.x)
}

// The spans have room for all that's read by the passes from `first` on.
spec fn have_room(spans: [Span], plan: Plan, stride: Int, first: Int) -> Bool {
  spans.size == plan.passes.size + 1
    and spans[plan.passes.size].before == 0
    and spans[plan.passes.size].after == 0
    and (every span in spans { span.before >= 0 and span.after >= 0 })
    and every i in max(first, 0)..plan.passes.size {
      every tap in plan.passes[i].taps { has_room(spans, spans[i + 1], tap, stride) }
    }
}

// The first `count` spans are in order, and each is long enough.
spec fn are_apart(spans: [Span], count: Int, length: Int) -> Bool {
  count <= spans.size and every j in 0..count {
    (j > 0 or spans[j].start == 0)
      and spans[j].before + length + spans[j].after <= spans[j].size
      and every i in 0..j { spans[i].start + spans[i].size <= spans[j].start }
  }
}

// If both halves put the rows in the same place, the gaps aren't cleared, so they have to stay 0.
spec fn Sheet.is_ready(self, plan: Plan) -> Bool {
  plan.can_run()
    and 0 < @width <= @stride
    and @height > 0
    and have_room(@spans, plan, @stride, 0)
    and are_apart(@spans, @spans.size, (@height - 1) * @stride + @width)
    and (@spans[0].before != @spans[0].after or every at in 0..@spans[0].size {
      along = at - @spans[0].before
      along.floor_mod(@stride) < @width and 0 <= along.floor_div(@stride) < @height
        or byte_at(@levels, at) == 0
    })
}

spec fn Sheet.is_for(self, plan: Plan, mask: Mask) -> Bool {
  @is_ready(plan) and @width == mask.width and @height == mask.height
}

spec fn Sheet.has_gaps_for(self, plan: Plan) -> Bool {
  every q: Spot {
    if plan.has(q) { @width - @stride <= q.x <= @stride - @width }
  }
}

proof fn row_on_line(line: Line, y: Int) {
  claim every at in y * line.stride..y * line.stride + line.stride {
    line.place(at) == spot(at - y * line.stride, y)
  }
}

proof fn pass_makes_layer(
  line: Line,
  plan: Plan,
  i: Int,
  spans: [Span],
  starts: [Size],
  before: [u8],
  after: [u8],
) {
  require plan.can_run(), 0 <= i < plan.passes.size
  require have_room(spans, plan, line.stride, 0), are_apart(spans, spans.size, line.length())
  require every layer in 0..i + 1 { line.is_in(before, spans[layer], plan, layer) }
  require starts.size == plan.passes[i].taps.size, spans[i + 1].start <= before.size
  require every k, tap in plan.passes[i].taps {
    starts[k] == line.start_of(spans, spans[i + 1], tap)
  }

  require every x in 0..spans[i + 1].size {
    byte_at(after, spans[i + 1].start + x)
      == Pick.highest_level.over(before[..spans[i + 1].start], starts, x)
  }

  claim line.is_in(after, spans[i + 1], plan, i + 1)

  span = spans[i + 1]
  from = before[..span.start]
  prove every at in span.start..span.start + span.before + line.length() + span.after {
    line.gives(byte_at(after, at), plan, i + 1, at - span.start - line.lead_in(span))
  } by {
    x = at - span.start

    highest_of_taps(line, plan, i, from, starts, x, x - line.lead_in(span))
  }
}

proof fn highest_of_taps(
  line: Line,
  plan: Plan,
  i: Int,
  from: [u8],
  starts: [Size],
  x: Int,
  at: Int,
) {
  require plan.can_run(), 0 <= i < plan.passes.size, starts.size == plan.passes[i].taps.size
  require every k, tap in plan.passes[i].taps {
    line.gives(byte_at(from, starts[k] + x), plan, tap.layer, line.toward(at, spot(tap.x, tap.y)))
  }

  claim line.gives(Pick.highest_level.over(from, starts, x), plan, i + 1, at)

  value = Pick.highest_level.over(from, starts, x)
  prove every tap in plan.passes[i].taps {
    every q: Spot {
      if layer_has(plan.passes, tap.layer, q.minus(tap.x, tap.y)) {
        line.level(line.toward(at, q)) <= value
      }
    }
  } by {
    prove line.toward(line.toward(at, spot(tap.x, tap.y)), q.minus(tap.x, tap.y))
      == line.toward(at, q)
  }

  prove every tap in plan.passes[i].taps {
    every q: Spot {
      if layer_has(plan.passes, tap.layer, q) {
        layer_has(plan.passes, i + 1, q.plus(tap.x, tap.y))
          and line.toward(line.toward(at, spot(tap.x, tap.y)), q)
            == line.toward(at, q.plus(tap.x, tap.y))
      }
    }
  }
}

// A point that's beside the mask lands in a gap, and not on the next row.
proof fn gaps_keep_rows_apart(line: Line, plan: Plan, brush: [Point], value: Int, p: Spot) {
  require is_plan_of(plan, brush), is_on(line.grid, p)
  require every q: Spot {
    if plan.has(q) {
      line.grid.width - line.stride <= q.x <= line.stride - line.grid.width
    }
  }

  require line.gives(value, plan, plan.passes.size, p.y * line.stride + p.x)
  claim is_gathered(value, line.grid, line.half, brush, p)

  prove every q: Spot {
    if plan.has(q) {
      line.level(line.toward(p.y * line.stride + p.x, q)) == found(line.grid, line.half, p, q)
    }
  }
}
