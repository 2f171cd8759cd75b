// Times the masks that an image program tidies in heavy use. The arguments name the parts to run,
// and with none it runs them all. With `unselected` too, that's how the outside is treated. Each
// part has a checksum of its results, so that two builds can be compared.

import morph { Brush, Mask, Outside }
import random
import ../samples/selections
import ./timer { timed }

type Operation = grow | shrink | open | close | outline

const brush_names: List<Text> = [
  "disc 2", "disc 10", "disc 50", "disc 300", "3 by 3", "101 by 31", "octagon 25", "line 61",
  "hand-drawn",
]

// Only the package's calls are timed, and not the work of making masks or checking results.
type Tally { time: Duration = 0s, checksum: u64 = 0 }

fn main() {
  outside: Outside = if Env.args().any(arg => arg == "unselected") { :unselected } else { :ignored }
  parts = Env.args().filter(arg => arg != "unselected")
  var total = 0s
  for part in ["hard", "soft", "frames", "cut-outs"] {
    if not parts.is_empty() and not parts.any(arg => arg == part) { continue }

    var tally = Tally {}
    match part {
      "hard" => tidy_large(selections.blobs(6000, 4000), outside, edit tally)
      "soft" => tidy_large(selections.softened(selections.blobs(6000, 4000)), outside, edit tally)
      "frames" => tidy_frames(outside, edit tally)
      else => tidy_cut_outs(outside, edit tally)
    }

    Console.print("{part}: {tally.time.ms()} ms, checksum {tally.checksum}")
    total += tally.time
  }

  Console.print("in all: {total.ms()} ms")
}

fn tidy_large(mask: Mask, outside: Outside, edit tally: Tally) {
  for name in brush_names {
    (brush, planning) = timed(() => brush_named(name))
    tally.time += planning
    var line = "{name.pad_end(11)} planning {in_ms(planning)}"
    for operation in Operation.all {
      before = tally.time
      tally.add(() => match operation {
        :grow => morph.grow(mask, brush, outside)
        :shrink => morph.shrink(mask, brush, outside)
        :open => morph.open(mask, brush, outside)
        :close => morph.close(mask, brush, outside)
        :outline => morph.outline(mask, brush, outside)
      })

      line.add("  {operation.name} {in_ms(tally.time - before)}")
    }

    Console.print(line)
  }
}

fn tidy_frames(outside: Outside, edit tally: Tally) {
  disc = Brush.disc(3)
  each_window(
    300,
    _ => (1920, 1080),
    frame => {
      tally.add(() => morph.close(morph.open(frame, disc, outside), disc, outside))
    },
  )
}

fn tidy_cut_outs(outside: Outside, edit tally: Tally) {
  disc = Brush.disc(3)
  each_window(
    50_000,
    i => (56 + i % 17, 56 + i / 17 % 17),
    cut_out => { tally.add(() => morph.open(cut_out, disc, outside)) },
  )
}

// Half of the windows are on a hard selection, and half on a soft one.
fn each_window(count: Int, size_of: fn(Int) -> (Int, Int), visit: fn(Mask)) {
  hard = selections.blobs(2400, 1600)
  scenes = [selections.softened(hard), hard]
  var rng = random.new(3)
  for i in 0..count {
    (width, height) = size_of(i)
    (left, top) = (rng.below(hard.width - width), rng.below(hard.height - height))
    visit(selections.window(scenes[i % 2], left, top, width, height))
  }
}

fn brush_named(name: Str) -> Brush {
  match name {
    "disc 2" => Brush.disc(2)
    "disc 10" => Brush.disc(10)
    "disc 50" => Brush.disc(50)
    "disc 300" => Brush.disc(300)
    "3 by 3" => Brush.rectangle(3, 3)
    "101 by 31" => Brush.rectangle(101, 31)
    "octagon 25" => Brush.octagon(25)
    "line 61" => Brush.line((-30, -11), (30, 12))
    else => Brush.of_mask(selections.hand_drawn(), 12, 17)
  }
}

fn Tally.add(edit self, work: fn() -> Mask) {
  (mask, time) = timed(work)
  @time += time
  for at in 0..mask.pixels.size / 8 {
    @checksum = (@checksum.rotate_left(5) ^ mask.pixels.load_le64(8 * at)) *% 0x9e37_79b9_7f4a_7c15
  }
}

fn in_ms(time: Duration) -> Text { (time.float_seconds() * 1000.0).to_fixed(1).pad_start(5) }
