// Applies a plan to a small mask, for which the engine's setting up would take most of the time.
//
// The rows are laid end to end, with a gap after each that's as wide as the brush reaches. A tap is
// then one distance along that line, and a pass is one long loop.

import cpu/simd512
import ./halves { Half, Stage, run_stages }
import ./kernel { combine_rows, lanes, zip_rows }
import ./mask { Mask, with_size_of }
import ./plan { Plan }
import ./recipe { Operation }
import ./rect { Rect }

// Past this many pixels, counting the brush's margins, the layers would crowd the cache.
const max_pixels = 1 << 15

// Later passes read a layer from `before` the mask's first pixel until `after` its last.
data Span { before: Int = 0, after: Int = 0, start: Size = 0, size: Size = 0 }

// All the layers are in `levels`. `starts` is room for a pass's taps.
type Sheet {
  width: Size,
  height: Size,
  stride: Size,
  spans: List<Span>,
  levels: List<u8>,
  starts: List<Size> = [],
}

// `reach` is a rectangle around the brush and its origin.
pub fn suits(mask: Mask, reach: Rect) -> Bool {
  0 < mask.pixels.size <= max_pixels
    and (mask.width + gap_for(reach)) * (mask.height + reach.height()) <= max_pixels
}

fn gap_for(reach: Rect) -> Size { Size(max(-reach.left, reach.right - 1)) }

pub fn apply(operation: Operation, plan: Plan, reach: Rect, mask: Mask) -> Mask {
  var sheet = Sheet.new(plan, mask, mask.width + gap_for(reach))
  with_size_of(mask, (edit result) => {
    run_stages(operation, mask.pixels, edit result, (stage, edit out) => {
      sheet.run_passes(plan, stage.half, if stage.reads_result { out } else { mask.pixels[..] })
      sheet.write(stage, edit out)
    })
  })
}

fn Sheet.new(plan: Plan, mask: Mask, stride: Size) -> Sheet {
  var spans = List.filled(plan.passes.size + 1, Span {})
  for i, pass in reverse plan.passes {
    reader = spans[i + 1]
    for tap in pass.taps {
      edit span = spans[tap.layer]
      span.before = max(span.before, reader.before - (tap.y * stride + tap.x))
      span.after = max(span.after, reader.after + (tap.y * stride + tap.x))
    }
  }

  // A pass's last vector may read past its source. What it makes of that never reaches the result.
  length = (mask.height - 1) * stride + mask.width
  var end: Size = 0
  for edit span in spans {
    (span.start, span.size) = (end, (span.before + length + span.after).round_up(lanes))
    end += span.size + lanes
  }

  Sheet { width: mask.width, height: mask.height, stride, spans, levels: List.filled(end, u8(0)) }
}

// Returns where the mask's first pixel is in the layer. Growing reads it the other way round.
fn Span.origin(self, half: Half) -> Size {
  @start + if half is :shrink { @before } else { @after }
}

simd fn Sheet.run_passes(edit self, plan: Plan, half: Half, pixels: [u8]) {
  simd512.enable()
  (width, stride, first, flip) = (@width, @stride, @spans[0].origin(half), half.flip)
  edit levels = @levels[..]

  // The other half may have had the rows elsewhere.
  if @spans[0].before != @spans[0].after { levels[..@spans[0].size].fill(0) }
  for y in 0..@height {
    (row, to) = (pixels.chunk(y, width), first + y * stride)
    zip_rows(row, row, edit levels[to..to + width], (level, _) => level ^ flip)
  }

  for i, pass in plan.passes {
    span = @spans[i + 1]
    margin = span.origin(half) - span.start
    @starts.clear()
    @starts.reserve(pass.taps.size)
    for tap in pass.taps {
      distance = half.direction * (tap.y * stride + tap.x)
      @starts.push(@spans[tap.layer].origin(half) + distance - margin)
    }

    to = span.start
    combine_rows(levels[..to], @starts, edit levels[to..to + span.size], :highest_level)
  }
}

simd fn Sheet.write(self, stage: Stage, edit out: [u8]) {
  simd512.enable()
  (width, stride, flip) = (@width, @stride, stage.half.flip)
  levels = @levels[@spans[@spans.size - 1].start..]
  for y in 0..@height {
    stage.blend.write_row(levels[y * stride..y * stride + width], flip, edit out.chunk(y, width))
  }
}
