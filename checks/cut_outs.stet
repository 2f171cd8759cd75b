// Closes cut-outs whose canvases are too large for a test's build.

import morph { Brush, Mask }
import ../samples/selections

fn main() {
  check_largest_canvas()
  check_thin_cut_outs()
}

// A cut-out is closed unless its canvas passes both 100 million pixels and four times its own area.
fn check_largest_canvas() {
  for (width, height, across, down, is_closed) in [
    (3, 1, 49_999_997, 1, true),
    (3, 1, 49_999_998, 1, false),
    (3, 1, 9997, 9999, true),
    (3, 1, 9997, 10_000, false),
    (6000, 5000, 6000, 5000, true),
    (6000, 5000, 6000, 5001, false),
  ] {
    mask = Mask.filled_by(width, height, (x, y) => u8(255 * Int(y == 0 and x is 0 | 2)))
    pairs = Brush.of_points([(0, 0), (1, 0), (across - 2, down - 1), (across - 1, down - 1)])
    mended = Mask.filled_by(width, height, (x, y) => u8(255 * Int(y == 0 and x <= 2)))
    if morph.close(mask, pairs, :unselected) != if is_closed { mended } else { mask } {
      panic("closing {width} by {height} with a brush of {across} by {down} is wrong")
    }
  }

  Console.print("the largest canvases: ok")
}

fn check_thin_cut_outs() {
  line = Brush.line((0, 0), (3000, -2000))
  for (width, height) in [(1, 1), (1, 33_000), (33_000, 1), (17, 2000), (2000, 17), (183, 181)] {
    mask = selections.noise(width, height)
    for at, level in morph.close(mask, line, :unselected).pixels {
      if level < mask.pixels[at] { panic("closing {width} by {height} removed a pixel") }
    }
  }

  Console.print("thin cut-outs: ok")
}
