// Applies a plan to a small mask, for which the engine's setting up would take most of the time.
//
// The rows are laid end to end, with a gap after each that's as wide as the brush reaches. A tap is
// then one distance along that line, and a pass is one long loop.

part lemmas/small

import cpu/simd512
import ./gathering { flipped, found, grid_in, is_gathered, is_on, is_plan_of, level_at }
import ./halves { Half, Stage, run_stages, stage_is_done }
import ./kernel { Pick, byte_at, combine_rows, lanes, zip_rows }
import ./margin { Margin }
import ./mask { Grid, Mask, with_pixels, with_size_of }
import ./operation { Operation }
import ./plan { Plan, Tap, layer_has }
import ./rect { Rect }
import ./shape { Point }
import ./spot { Spot, spot }

// Past this many pixels, counting the brush's reach, the layers would crowd the cache.
pub const max_pixels = 1 << 15

// Later passes read a layer from `before` the mask's first pixel until `after` its last.
data Span { before: Int = 0, after: Int = 0, start: Size = 0, size: Size = 0 }

// All the layers are in `levels`. `starts` is room for a pass's taps.
type Sheet {
  width: Size,
  height: Size,
  stride: Size,
  spans: List<Span>,
  levels: List<u8>,
  starts: List<Size> = [],
}

// `reach` is a rectangle around the brush and its origin.
pub fn suits(mask: Mask, reach: Rect) -> Bool {
  0 < mask.pixels.size <= max_pixels
    and (mask.width + gap_for(reach)) * (mask.height + reach.height()) <= max_pixels
}

fn gap_for(reach: Rect) -> Size { Size(max(-reach.left, reach.right - 1)) }

pub fn apply(operation: Operation, plan: Plan, reach: Rect, mask: Mask, margin: Margin) -> Mask {
  proved require plan.can_run(), mask.pixels.size > 0
  proved require every p: Spot {
    if plan.has(p) { reach.has(p) }
  }

  claim every brush: [Point] {
    if is_plan_of(plan, brush) { result == margin.applied(operation, mask, brush) }
  }

  var sheet = Sheet.new(plan, mask, mask.width + gap_for(reach))
  with_size_of(mask, (edit result) => {
    run_stages(operation, mask, margin, edit result, (stage, edit out) => {
      sheet.run_stage(stage, plan, mask, edit out)
    })
  })
}

fn Sheet.run_stage(edit self, stage: Stage, plan: Plan, mask: Mask, edit out: [u8]) {
  proved require @is_for(plan, mask), @has_gaps_for(plan), out.size == mask.pixels.size
  claim @is_for(plan, mask), @has_gaps_for(plan)
  claim every brush: [Point] {
    if is_plan_of(plan, brush) {
      with_pixels(mask, out) == stage.applied(mask, old out, brush)
    }
  }

  @run_passes(plan, stage.half, if stage.reads_result { out } else { mask.pixels[..] })
  @write(stage, edit out)
  prove every brush: [Point] {
    if is_plan_of(plan, brush) {
      with_pixels(mask, out) == stage.applied(mask, old out, brush)
    }
  } by {
    prove every y in 0..mask.height {
      every x in 0..mask.width { stage.is_done_at(mask, old out, out, brush, spot(x, y)) }
    } by {
      value = byte_at(@levels, @spans[@spans.size - 1].start + y * @stride + x)
      line = Line { grid: grid_in(stage.source(mask, old out)), stride: @stride, half: stage.half }
      gaps_keep_rows_apart(line, plan, brush, value, spot(x, y))
    }

    stage_is_done(stage, mask, old out, out, brush)
  }
}

fn Sheet.new(plan: Plan, mask: Mask, stride: Size) -> Sheet {
  proved require plan.can_run(), 0 < mask.width <= stride, mask.height > 0
  claim result.is_for(plan, mask), result.stride == stride

  var spans = List.filled(plan.passes.size + 1, Span {})
  for i, pass in reverse plan.passes {
    reader = spans[i + 1]
    for k, tap in pass.taps {
      invariant have_room(spans, plan, stride, i + 1), spans[i + 1] == reader
      invariant every j in 0..k { has_room(spans, reader, pass.taps[j], stride) }

      edit span = spans[tap.layer]
      span.before = max(span.before, reader.before - (tap.y * stride + tap.x))
      span.after = max(span.after, reader.after + (tap.y * stride + tap.x))
    }
  }

  // A pass's last vector may read past its source. What it makes of that never reaches the result.
  length = (mask.height - 1) * stride + mask.width
  var end: Size = 0
  for i, edit span in spans {
    invariant are_apart(spans, i, length), i > 0 or end == 0
    invariant every j in 0..i { spans[j].start + spans[j].size <= end }

    (span.start, span.size) = (end, (span.before + length + span.after).round_up(lanes))
    end += span.size + lanes
  }

  Sheet { width: mask.width, height: mask.height, stride, spans, levels: List.filled(end, u8(0)) }
}

// Returns where the mask's first pixel is in the layer. Growing reads it the other way round.
fn Span.origin(self, half: Half) -> Size {
  @start + if half is :shrink { @before } else { @after }
}

simd fn Sheet.run_passes(edit self, plan: Plan, half: Half, pixels: [u8]) {
  spec line = Line {
    grid: Grid { width: old @width, height: old @height, pixels },
    stride: old @stride,
    half,
  }

  proved require @is_ready(plan)
  claim @is_ready(plan), self == Sheet { ..old self, levels: @levels, starts: @starts }
  claim line.is_in(@levels, @spans[plan.passes.size], plan, plan.passes.size)

  simd512.enable()
  (width, stride, first, flip) = (@width, @stride, @spans[0].origin(half), half.flip)
  edit levels = @levels[..]

  // The other half may have had the rows elsewhere.
  if @spans[0].before != @spans[0].after { levels[..@spans[0].size].fill(0) }
  for y in 0..@height {
    invariant every at in 0..@spans[0].size {
      if at - first < y * stride or not line.has_pixel(at - first) {
        byte_at(levels, at) == line.level(at - first)
      }
    }

    (row, to) = (pixels.chunk(y, width), first + y * stride)
    zip_rows(row, row, edit levels[to..to + width], (level, _) => level ^ flip)
    proof row_on_line(line, y)
  }

  prove line.is_in(levels, @spans[0], plan, 0)
  for i, pass in plan.passes {
    span = @spans[i + 1]
    lead_in = span.origin(half) - span.start
    @starts.clear()
    @starts.reserve(pass.taps.size)
    for k, tap in pass.taps {
      invariant @starts.size == k

      distance = half.direction * (tap.y * stride + tap.x)
      @starts.push(@spans[tap.layer].origin(half) + distance - lead_in)
    }

    to = span.start
    spec before = levels
    combine_rows(levels[..to], @starts, edit levels[to..to + span.size], :highest_level)
    proof pass_makes_layer(line, plan, i, @spans, @starts, before, levels)
  }
}

simd fn Sheet.write(self, stage: Stage, edit out: [u8]) {
  spec start = @spans[@spans.size - 1].start
  proved require @spans.size > 0
  claim every y in 0..@height {
    every x in 0..@width {
      new = flipped(byte_at(@levels, start + y * @stride + x), stage.half.flip)
      byte_at(out, y * @width + x) == stage.blend.of(byte_at(old out, y * @width + x), new)
    }
  }

  simd512.enable()
  (width, stride, flip) = (@width, @stride, stage.half.flip)
  levels = @levels[@spans[@spans.size - 1].start..]
  for y in 0..@height {
    stage.blend.write_row(levels[y * stride..y * stride + width], flip, edit out.chunk(y, width))
  }
}
