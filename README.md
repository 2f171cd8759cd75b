# morph
A Stet package that grows, shrinks, opens, closes and outlines masks with any brush shape. It breaks a large brush into a few cheap passes, which give the same result as stamping the whole brush at every pixel. It also drops specks and fills holes without reshaping the rest.

Add it with `stet add DIR local/morph`, where DIR is this folder.

```stet
import local/morph { Brush, Mask }

fn main() {
  // For your own pixels, write Mask.new(width, height, bytes).
  mask = Mask.parse("###.###......\n###.###...#..\n###.###......")
  brush = Brush.rectangle(3, 3)

  mended = morph.close(mask, brush)  // Fills the crack.
  tidy = morph.open(mended, brush)  // Removes the speck.
  Console.print("{tidy}")  // Prints three rows of #######......
}
```

`stet run demo/main.stet` shows a longer example, a step at a time.

## Masks
A mask has a byte for each pixel, in rows from the top. 0 is unselected, 255 is selected, and the levels between make a soft selection. Make one with `Mask.new`, `Mask.filled_by` or `Mask.parse`, and read it with `pixels`, `get(x, y)` or `into_pixels()`.

Each of these takes a mask and a brush, and returns a new mask of the same size.

| Call | What it does |
|-|-|
| `grow` | Stamps the brush on every selected pixel (dilation). |
| `shrink` | Keeps the pixels where the brush fits in the selection (erosion). |
| `open` | Shrinks and then grows, which removes specks. |
| `close` | Grows and then shrinks, which fills cracks. |
| `inner_outline`, `outer_outline` | Returns what shrinking would remove, or what growing would add. |
| `outline` | Returns the grown mask without the shrunk one. |

## Beyond the border
By default, the part of a brush that hangs over the border is ignored. So shrinking doesn't eat in from the border, no outline runs along it, and closing fills a narrow gap between the selection and the border. That suits a tile of a larger picture, where the selection may go on.

For a cut-out, whose border is its real edge, pass `:unselected` as the last argument. Everything beyond the border then counts as level 0.

```stet
import local/morph { Brush, Mask }

fn main() {
  all = Mask.parse("#####\n#####\n#####\n#####")
  edge = morph.outline(all, Brush.rectangle(3, 3), :unselected)  // Without it, this is blank.
  Console.print("{edge}")
  // #####
  // #...#
  // #...#
  // #####
}
```

The argument is a `morph.Outside`, which is `:ignored` or `:unselected`. Every call that takes a mask and a brush accepts it, except `spread`.

| Call | With `:unselected` |
|-|-|
| `shrink` | Gives 0 wherever any point of the brush is outside the mask. An empty brush still gives 255. |
| `open`, `drop_specks` | The brush has to fit inside the mask too, so a speck in a corner goes. Its origin needn't be on the mask. |
| `close`, `fill_small_holes` | Mend right up to the border, but don't pull a selection out to it. |
| `inner_outline`, `outline` | Run along the border where the selection meets it. |
| `grow`, `outer_outline` | Come out the same. |

Opening and closing then give what you'd get by laying the mask on an endless blank canvas, opening or closing there, and cropping back. So closing isn't quite `grow` and then `shrink`, which would crop in between and clear the pixels along the border. With the outside ignored, opening keeps a copy of the brush only if its origin is on the mask.

There's one limit. If the mask, enlarged by the brush's width and height, would pass both 100 million pixels and four times its own area, **closing returns the mask as it is,** and so `fill_small_holes` fills nothing. That takes a brush that's wider or taller than the mask.

### Storing a call
A call that's stored by its name alone, as in `[morph.grow, morph.shrink]` or `f = morph.open`, takes all of its arguments, including the choice. To leave the choice out, write a `_` for each of the others. Writing out the type, as in `List<fn(Mask, Brush) -> Mask>`, works too. A program from before there was a choice needs one of these changes if it stores a call in that way.

```stet
import local/morph { Brush, Mask }

fn main() {
  (mask, brush) = (Mask.parse("..###.."), Brush.rectangle(3, 1))
  for call in [morph.grow(_, _), morph.shrink(_, _)] { Console.print("{call(mask, brush)}") }
  // .#####.
  // ...#...
}
```

## Cleaning without reshaping
Opening removes every thin part along with the specks, and closing blunts corners. These calls keep or change only whole pieces. Each returns a new mask of the same size.

| Call | What it does |
|-|-|
| `drop_specks(mask, brush, touch)` | Keeps each selected piece of which opening would leave any pixel, and drops the others. |
| `fill_holes(mask, touch)` | Fills every hole, whatever its size. |
| `fill_small_holes(mask, brush, touch)` | Fills each hole that closing would fill completely, and leaves the others. |
| `spread(seed, limit, brush)` | Starts from what both masks select, and grows it again and again inside the limit, until nothing changes. It fails with `DifferentSizes` if their widths or heights differ. |

```stet
import local/morph { Brush, Mask }

fn main() {
  mask = Mask.parse("#####.......#\n#####........\n#####.....#..\n###.######...\n#####........")
  brush = Brush.rectangle(3, 3)

  kept = morph.drop_specks(mask, brush, :sides_and_corners)  // Drops the top right pixel.
  clean = morph.fill_small_holes(kept, brush, :sides_and_corners)  // Fills the pinhole.
  Console.print("{clean}")
  // #####........
  // #####........
  // #####.....#..
  // ##########...
  // #####........
}
```

`touch` says whether selected pixels touch by their `:sides`, or by their `:sides_and_corners`. Unselected pixels touch in the other way, so a thin diagonal ring that holds together also encloses its inside. A piece is all the pixels that are joined by touching, and a hole is an unselected piece with no pixel in the first or last row or column.

In spreading, a pixel stays once it's reached, even if the brush lacks its origin. A wide brush can jump a gap in the limit, and a lopsided one spreads only the way that it was drawn.

Soft masks are treated level by level: the result's pixels at or above a level are what the call gives for the inputs' pixels at or above it. So a kept shape keeps its soft edge.

## Brushes
A brush is a set of points around an origin, with x to the right and y down. It's planned as it's made, so keep it if you'll use it again.

| Call | Shape |
|-|-|
| `Brush.rectangle(width, height)` | Centered. An even side has its extra point to the left or above. |
| `Brush.disc(radius)`, `Brush.diamond(radius)`, `Brush.octagon(radius)` | Centered, and `2 * radius + 1` across. Up to radius 2, all three are the same. |
| `Brush.line((0, 0), (9, -4))` | A thin line, including both ends. |
| `Brush.of_points([(0, 0), (2, 1)])` | Any points. |
| `Brush.of_mask(mask, origin_x, origin_y)` | The pixels of a mask that aren't 0. |

## How it works
The planner first sees whether the brush is a smaller shape swept along straight or diagonal lines. It covers what's left with rectangles, slanted lines and leftover points, or peels it into two copies of a smaller shape, again and again. It tries several such splits, and keeps the one that reads and writes the fewest rows. Print `brush.plan` to see it.

Each pass takes the maximum of some shifted rows with SIMD, and shrinking does that to the inverted mask. The passes move down the mask together, so each keeps only the rows that are still needed, and a large mask is shared among the cores. Four shortcuts give the same result sooner:
- Rows with only the levels 0 and 255 are packed eight pixels to a byte.
- In soft rows, stretches that are all 0 or all 255 are skipped.
- A large, solid brush that has a costly plan, such as a disc of radius 120, is applied to blocks of 8 by 8 pixels. Its rim is stamped only where it could change the result.
- A small mask is worked on as one long row, which takes less setting up.

An unselected outside only changes shrinking in a margin, as wide as the brush reaches on each side. So the same passes run, and that margin is cleared. Closing instead keeps the grown rows past the border until shrinking has read them. It only pads and crops a small mask, or one that goes by blocks.

With a brush of up to nine points, spreading floods the mask a level at a time, from the highest, and stamps the brush on runs of pixels. Each pixel is raised straight to its final level, so the time doesn't depend on how far a path winds.

With a larger brush, it grows the whole mask in rounds, as your own loop would, and gives two shortcuts a turn between them. One works on just the pixels that have risen, the highest first, by stamping the brush on them or growing a small window around them. That's what follows a winding path. The other floods by a few of the brush's shortest points, which fills open ground.

Dropping spreads the opened mask inside the original, and filling spreads from the border through what's unselected.

## Speed and memory
These are rough times for a 6000 by 4000 selection of blobs with specks and cracks, on four cores of a Xeon with AVX-512. With only AVX2 they're about a quarter longer, and on one core about three times as long. For your own, run `stet build bench/load.stet -o tmp/load && tmp/load`.

| Brush | Planning | Grow, hard edges | Open, hard edges | Grow, soft edges | Open, soft edges |
|-|-:|-:|-:|-:|-:|
| Rectangle, 3 by 3 | 0.01 ms | 3 ms | 3 ms | 4 ms | 4 ms |
| Rectangle, 101 by 31 | 0.1 ms | 3 ms | 4 ms | 6 ms | 9 ms |
| Slanted line, 61 long | 0.2 ms | 3 ms | 4 ms | 5 ms | 8 ms |
| Octagon of radius 25 | 0.3 ms | 4 ms | 5 ms | 7 ms | 11 ms |
| Hand-drawn, 31 by 31 | 0.7 ms | 5 ms | 7 ms | 13 ms | 18 ms |
| Disc of radius 50 | 3 ms | 5 ms | 9 ms | 16 ms | 36 ms |
| Disc of radius 300 | 4 ms | 8 ms | 13 ms | 16 ms | 27 ms |

With a disc of radius 3, opening a frame of 1920 by 1080 takes under 1 ms, and a cut-out of 64 by 64 about 4 µs. In all these cases a call needs a few MB besides the mask and its result, except that the largest disc needs about one more mask's worth on soft edges.

Treating the outside as unselected adds up to about a fifth to the time, or about a third with a brush that's hundreds of pixels across, and no memory to speak of. To time it, run `tmp/load unselected`. Closing can cost more in two cases:
- A brush that goes by blocks, such as a disc of radius 120 or more, adds about 10 ms at that size, which can double the time. It takes up to one more mask's worth of memory.
- A brush that's larger than the mask can't be trimmed, so the time and memory go by the enlarged mask. At the limit of 100 million pixels, a solid brush takes under half a second and 100 to 750 MB. Closing 500 by 500 by a line 9000 long at an odd angle takes 20 seconds.

The time depends on the mask too. On a smooth slope of levels, a large disc can take three times as long. bench/unusual.stet times such masks, and bench/main.stet times more brushes on noise. An octagon's passes grow only with the logarithm of its radius, so use one where it's round enough.

A large brush that's thin or textured takes far longer. On a soft mask of that size, growing by a checkered brush of 500 by 500 takes about a second and 100 MB, and by a line 5000 long at an odd angle, 4 seconds. The slowest are large textured brushes on smooth masks. With a starburst of 1000 by 1000, growing hard blobs takes 2 or 3 seconds, but growing a ramp of levels takes 15 to 35, and opening a curved slope 30 to 80. bench/slowest.stet times those.

Each core keeps rows of the mask, usually fewer than 32 for each row of the brush. A brush with slanted lines of a hundred different slopes and thicknesses can need more than twice that.

Making a brush takes time and memory for each unbroken run of points in its rows, whatever mask it's used on. A million runs take some seconds and up to 800 MB, so the tallest brushes that the types allow won't fit in memory.

### Spreading and cleaning
These are rough times for masks of 6000 by 4000 and a square of 3 by 3. A flood runs on one core. For your own, run `stet build bench/cleaning.stet -o tmp/cleaning && tmp/cleaning`.

| Mask | `spread` | `drop_specks` | `fill_holes`, `fill_small_holes` |
|-|-:|-:|-:|
| Blobs, hard edges | 0.1 s | 0.1 s | 0.1 s |
| Blobs, soft edges | 0.4 s | 0.5 s | 0.5 s |
| A spiral, a pixel wide | 0.4 s | 0.01 s, as all is dropped | 0.3 s |
| A maze, a pixel wide | 0.7 s | 0.01 s, as all is dropped | 0.6 s |
| Soft noise | 2.5 s | 2.5 s | 2.5 s |

A brush of 3 by 3 that lacks some points can take half a second to spread over a hard selection, and eight widely scattered points 5 seconds on noise. For dropping and filling, a larger brush only adds the time to open or close. These are the times to spread by one, from bench/slowest.stet. In open ground, the seed is a row of random levels.

| Brush | Open ground | Blobs, soft edges | Noise | A maze | A winding line on grain |
|-|-:|-:|-:|-:|-:|
| Disc of radius 12 | 0.2 s | 0.2 s | 0.8 s | 0.9 s | 0.1 s |
| Disc of radius 50 | 0.5 s | 0.6 s | 0.5 s | 1 s | 0.1 s |
| Rectangle, 1 by 31 | 2 s | 0.5 s | 5 s | 0.03 s | 0.03 s |
| Rectangle, 1 by 501 | 0.6 s | 0.3 s | 1 s | 0.03 s | 0.03 s |
| Checkered, 101 by 101 | 1 s | 2 s | 3 s | 3 s | 5 s |
| Checkered, 301 by 301 | 1 s | 8 s | 11 s | 2 s | 15 s |
| Line at an odd angle, 401 long | 1.5 s | 2 s | 2.5 s | 11 s | 17 s |

The slowest are the last two kinds, at up to about 20 seconds for the sizes that were tried. A thin line at an odd angle only creeps sideways, so it's slow where the limit is too broken to flood. Spreading takes at least one round of growing, so a textured brush that's slow to grow by is slow here too, and can take minutes on a smooth mask.

Besides its result, filling needs one more mask's worth of memory. Spreading by more than nine points needs a little over one, besides what growing takes. A flood also keeps 24 bytes for each run of pixels that's waiting. That's under 2 MB in the first table's cases, but about 100 MB on a checkerboard of single pixels, and 200 MB with scattered points.

## What's proved, and what's only tested
src/stamping.stet defines growing, shrinking, opening, closing and the three outlines by stamping the whole brush at every pixel. src/spreading.stet defines spreading as rounds of growing, and src/cleaned.stet defines dropping and filling by that. These are **proved for every mask and brush, borders included, and with the outside ignored or unselected:**
- Each of the eleven operations returns exactly what its definition gives for `brush.points()`, whichever plan and shortcuts it takes. `spread` refuses just the masks whose widths or heights differ (morph.stet).
- Opening never adds a pixel, and closing never removes one. Doing either twice equals doing it once (proved.stet).
- A brush is never mirrored. Growing a lone pixel draws the brush as it was drawn. Shrinking leaves a pixel fully selected just where the brush, placed there as it was drawn, fits in the selection. Opening leaves fully selected just the pixels that those placings cover. With the outside ignored, the origin has to be on the mask, so a brush that lacks its origin can erase a copy of itself near the border (proved.stet).
- With the outside unselected, shrinking leaves a pixel fully selected just where the whole brush is inside both the mask and the selection. Wherever any of the brush is outside the mask, shrinking gives 0. Opening and closing give what they would on an endless blank canvas, except that past the limit above, closing changes nothing. A brush that's no wider and no taller than the mask is never past that limit. A call that leaves the choice out ignores the outside (proved.stet).
- Spreading keeps what it starts from, never passes the limit, and leaves nothing inside the limit for another round to add. At each level, it selects just the pixels that the brush can step to from the seed, inside the limit (proved.stet).
- At each level, `drop_specks` keeps just the pieces of which opening would leave a pixel. `fill_holes` fills just the holes, and `fill_small_holes` just those that closing would fill completely. A piece or a hole is never split. Dropping never adds a pixel, filling never removes one, and doing either twice equals doing it once (proved.stet).
- However a brush is made, it has exactly the points that it was asked for, and `points()` lists those. A line has the point nearest to the true line in each column, or in each row if it's steep. An octagon has the points within a regular one. Every brush's `plan` stands for exactly its points (src/brush.stet).
- A mask has width times height pixels. `Mask.new` keeps the pixels that it's given, and refuses just the lists of any other length. `get` reads the same levels that these rules speak of.

**Where the proofs stop.**
- They're about calls that return. That a call doesn't panic or run forever is only tested. Indexes, overflow and the ranges of arguments are checked at run time wherever they aren't proved, so a slip there would be a panic and not a wrong mask. So is the level of each run that spreading stamps.
- They take the compiler and its standard library on trust, including that vector instructions and several cores give a plain loop's result.
- They speak of `brush.points()`, so they leave out a brush with more points than a list can hold, which is 2^48.
- They say nothing about time or memory, or that the chosen plan is the cheapest.
- They cover the answers of a program that leaves out the choice of outside, but not that it builds as it did before there was one. One that stores a call by its name alone doesn't.

**These are only tested.**
- The first example above can be released from a project of its own, and so can a program that makes every call (slow/release.sh). That takes over a minute, so `stet test --scripts` leaves it out. Run it from this folder after any change to the code or its proofs.
- Empty, thin and oversized masks and brushes go through every operation without a panic.
- Textured brushes grow a mask within a limit on memory. Wide and ragged ones are made within limits on memory and time (test/budgets.sh).
- With either outside, the seven stamping operations need less than half a mask besides their result, for a few brushes at 6000 by 4000. Closing a cut-out by a disc of radius 300 needs less than one (test/budgets.sh). The time that the choice adds is only measured, by bench/load.stet.
- Spreading and cleaning stay within limits on time and memory at 6000 by 4000, on blobs, a spiral, a maze and noise, and so does spreading by two large discs (test/cleaning.sh). So does spreading by discs along a winding line on grain, and by three thin or gapped brushes. At 3000 by 2000, so do generated winding paths, and cases that a plain loop of growing soon ends (test/spreading.sh).
- `points()` lists each point once, in reading order.
- What `Mask.parse` and `Mask.filled_by` return, how masks and plans are printed, and what some plans cost.
- The definitions agree with plain versions that are written separately, and the operations with drawn examples.
- An optimized build, with real vectors and threads, agrees with stamping. test/generated.sh compares the seven stamping operations and tries the laws, with either outside, on selections and generated cases. checks/cases.tests watches those cases being opened, and fails if a change of tuning stops them reaching a shortcut. test/large.sh compares growing and shrinking at up to 24 megapixels. test/cleaning.sh compares spreading and cleaning with a plain search, at three levels of generated masks and one level of the large ones. With the outside unselected, it compares one level of the generated masks and of the large blobs.

### Finding your way in the proofs
Each module's claims are at the top of its functions, and its longer lemmas are in src/lemmas/. The costs and thresholds that choose a plan or a shortcut can be tuned without touching a proof. `stet doc FILE --code` prints a module without its proofs.

| What's shown | Where, in src/ |
|-|-|
| Each brush has the points that were asked for | brush, thin_line, shape |
| Each plan has exactly the brush's points | shape, sweeps, pieces, builder, tiles, peeling, planner |
| So does a split into blocks and a rim, and trimming only drops points that can't land | rim, brush, stamping |
| Taking the highest level at those points gives what stamping does | gathering, recipe, halves |
| A pass takes the maximum of its shifted rows, even if they're packed or skipped | kernel, packing, flats |
| Rings keep each row until it's read, and strips and bands cover the mask | layout, strip, engine |
| The small path and the blocks give the same | small, view, patches, bulky |
| The margin is just where the brush hangs over, and setting it right gives what stamping does | margin, shape |
| Moving the origin, padding the mask or going a point at a time gives what the canvas does | canvas, plan, recipe |
| The laws follow from the definition | laws |
| Rounds of growing end at the least mask that they can't add to, and so does a flood | spreading, flood |
| Windows, stamps and floods by fewer points don't change where the rounds end | rounds, steps |
| Spreading follows paths, and so keeps pieces and holes whole | joining, cleaning_laws |
