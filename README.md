# morph
morph is a Stet package for tidying masks, which are the grids that mark the selected pixels of an image. It grows, shrinks, opens, closes and outlines a mask with a brush of any shape, and it drops specks and fills holes. It breaks a large brush into a few cheap passes, which give the same result as stamping the whole brush at every pixel.

Add it to your project with `stet add DIR local/morph`, where DIR is this folder. This program mends a crack and removes a speck.

```stet
import local/morph { Brush, Mask }

fn main() {
  // For your own pixels, write Mask.new(width, height, bytes).
  mask = Mask.parse("###.###......\n###.###...#..\n###.###......")
  brush = Brush.rectangle(3, 3)

  mended = morph.close(mask, brush)  // Fills the crack.
  tidy = morph.open(mended, brush)  // Removes the speck.
  Console.print("{tidy}")  // Prints three rows of #######......
}
```

For a longer example, run `stet run demo/main.stet` in this folder.

## Masks
A mask has a byte for each pixel, in rows from the top. 0 is unselected, 255 is selected, and the levels between make a soft selection. Make one with `Mask.new`, `Mask.filled_by` or `Mask.parse`, and read it with `pixels`, `get(x, y)` or `into_pixels()`.

Each of these takes a mask and a brush, and returns a new mask of the same size.

| Call | What it does |
|-|-|
| `grow` | Stamps the brush on every selected pixel (dilation). |
| `shrink` | Keeps the pixels where the brush fits in the selection (erosion). |
| `open` | Shrinks and then grows, which removes specks. |
| `close` | Grows and then shrinks, which fills cracks. |
| `inner_outline`, `outer_outline` | Returns what shrinking would remove, or what growing would add. |
| `outline` | Returns the grown mask without the shrunk one. |

## Brushes
A brush is a set of points around an origin, with x to the right and y down. Its passes are planned as it's made, so keep it if you'll use it again. You can print `brush.plan` to see them.

| Call | Shape |
|-|-|
| `Brush.rectangle(width, height)` | Centered. An even side has its extra point to the left or above. |
| `Brush.disc(radius)`, `Brush.diamond(radius)`, `Brush.octagon(radius)` | Centered, and `2 * radius + 1` across. Up to radius 2, all three are the same. |
| `Brush.line((0, 0), (9, -4))` | A thin line, including both ends. |
| `Brush.of_points([(0, 0), (2, 1)])` | Any points. |
| `Brush.of_mask(mask, origin_x, origin_y)` | The pixels of a mask that aren't 0. |

## Beyond the border
By default, the part of a brush that hangs over the border is ignored. So shrinking doesn't eat in from the border, no outline runs along it, and closing fills a narrow gap between the selection and the border. That suits a tile of a larger picture.

For a cut-out, whose border is its real edge, pass `:unselected` as the last argument. This is a `morph.Outside`, and every call that takes a brush accepts it, except `spread`.

```stet
import local/morph { Brush, Mask }

fn main() {
  all = Mask.parse("#####\n#####\n#####\n#####")
  edge = morph.outline(all, Brush.rectangle(3, 3), :unselected)  // Without it, this is blank.
  Console.print("{edge}")
  // #####
  // #...#
  // #...#
  // #####
}
```

Everything beyond the border then counts as level 0. Shrinking gives 0 wherever any point of the brush is outside the mask, so `inner_outline` and `outline` run along the border where the selection meets it. `grow` and `outer_outline` come out the same. Opening and closing give what they would on an endless blank canvas, so a speck in a corner goes, and a crack is mended right up to the border. Calling `grow` and then `shrink` yourself isn't the same, since that crops the mask in between. `drop_specks` and `fill_small_holes` follow the same choice.

### The limit on closing
If a cut-out, enlarged by the brush's width and height, would pass both 100 million pixels and four times its own area, **closing returns it as it is,** and so `fill_small_holes` fills nothing. That takes a brush that's wider or taller than the mask.

## Cleaning without reshaping
Opening removes every thin part along with the specks, and closing blunts corners. These calls keep or change only whole pieces. Each returns a new mask of the same size.

| Call | What it does |
|-|-|
| `drop_specks(mask, brush, touch)` | Keeps each selected piece of which opening would leave any pixel, and drops the others. |
| `fill_holes(mask, touch)` | Fills every hole, whatever its size. |
| `fill_small_holes(mask, brush, touch)` | Fills each hole that closing would fill completely, and leaves the others. |
| `spread(seed, limit, brush)` | Starts from what both masks select, and grows it again and again inside the limit, until nothing changes. It fails with `DifferentSizes` if their widths or heights differ. |

```stet
import local/morph { Brush, Mask }

fn main() {
  mask = Mask.parse("#####.......#\n#####........\n#####.....#..\n###.######...\n#####........")
  brush = Brush.rectangle(3, 3)

  kept = morph.drop_specks(mask, brush, :sides_and_corners)  // Drops the top right pixel.
  clean = morph.fill_small_holes(kept, brush, :sides_and_corners)  // Fills the pinhole.
  Console.print("{clean}")
  // #####........
  // #####........
  // #####.....#..
  // ##########...
  // #####........
}
```

`touch` says whether selected pixels touch by their `:sides`, or by their `:sides_and_corners`. Unselected pixels touch in the other way, so a thin diagonal ring that holds together also encloses its inside. A piece is all the pixels that are joined by touching, and a hole is an unselected piece with no pixel in the first or last row or column.

In spreading, a pixel stays once it's reached, even if the brush lacks its origin. A wide brush can jump a gap in the limit, and a lopsided one spreads only the way that it was drawn.

Soft masks are treated level by level: the result's pixels at or above a level are what the call gives for the inputs' pixels at or above it. So a kept shape keeps its soft edge.

## Storing a call
A call that's stored by its name alone, as in `f = morph.open`, takes all of its arguments, including the choice of outside. To leave the choice out, write a `_` for each of the others, or write out a type such as `fn(Mask, Brush) -> Mask`.

```stet
import local/morph { Brush, Mask }

fn main() {
  (mask, brush) = (Mask.parse("..###.."), Brush.rectangle(3, 1))
  for call in [morph.grow(_, _), morph.shrink(_, _)] { Console.print("{call(mask, brush)}") }
  // .#####.
  // ...#...
}
```

## Speed and memory
These times are for a mask of 6000 by 4000 on four cores. [bench/README.md](bench/README.md) has more, and says how to measure your own.

Growing or opening an ordinary selection by a solid brush takes 3 to 40 ms. It needs a few MB besides the result, or one more mask's worth for a very large disc. With a brush that's small beside the mask, an unselected outside costs little more time or memory. Spreading, dropping or filling by a brush of 3 by 3 takes 0.1 s on hard blobs, and 2.5 s on noise. It needs up to a mask's worth of memory besides the result, and as much as 200 MB more in unusual cases.

These are the slowest calls that are known.
- A large, textured brush is slow on a smooth mask. With a starburst of 1000 by 1000, growing a ramp of levels takes 15 to 35 seconds, opening a curved slope takes 30 to 80, and spreading can take minutes.
- Spreading by a checkered brush of 301 by 301, or by a long line at an odd angle, takes up to about 20 seconds on noise, a maze or grain.
- Growing a soft mask by a line 5000 long at an odd angle takes 4 seconds.
- Closing a cut-out by a brush that's larger than it takes time and memory for the whole enlarged mask. At the limit, a solid brush takes up to 750 MB, and closing 500 by 500 by a line 9000 long takes 20 seconds.
- Making a brush with a million unbroken runs of points takes some seconds and up to 800 MB.

## What's proved, and what's only tested
These rules are **proved** for every mask and brush, at the borders too, and with either choice of outside.
- Growing, shrinking, opening, closing and the outlines give exactly what stamping the whole brush at every pixel would, whichever plan and shortcuts they take. They treat the outside as described above, with the one limit on closing, and ignore it if you make no choice.
- Opening and dropping never add a pixel, and closing and filling never remove one. Doing any of them twice equals doing it once.
- A brush is never mirrored. Growing a lone pixel draws the brush as you drew it, and opening leaves fully selected just the copies of the brush that fit in the selection. With the outside ignored, a copy only counts if its origin is on the mask.
- Spreading gives exactly what growing again and again inside the limit would, so it never passes the limit and never stops short. It refuses just the masks whose widths or heights differ.
- At each level, dropping and filling change just the pieces and holes that are described above, and never split one.
- A brush has exactly the points that you asked for, and `points()` lists those. `Mask.new` keeps the pixels that you give it, and refuses just the lists of the wrong length.

The proofs are about calls that return, and they take the compiler and its standard library on trust. An index or a sum that isn't proved safe is checked as it runs, so a slip there would be a panic and not a wrong mask. They leave out a brush of more than 2^48 points, which no list can hold.

These things are **only tested.**
- Calls return without a panic, even if the mask or the brush is empty, thin or far larger than the other.
- On a range of hard cases, the calls stay within budgets of memory. Making a brush, spreading and cleaning also stay within budgets of time. The times above are only measured, and nothing shows that a plan is the cheapest there is.
- An optimized build, with real vectors and threads, gives the same masks as slow, plain versions of the calls. So do the definitions that the proofs use.
- `Mask.parse` and `Mask.filled_by` make the right masks, `points()` lists each point once in reading order, and masks, plans and failures are printed rightly.
- A program that imports the package can be released.

If you're going to change the package, start with [MAINTAINING.md](MAINTAINING.md).
