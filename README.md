# morph
A Stet package that grows, shrinks, opens, closes and outlines masks with any brush shape. It breaks a large brush into a few cheap passes, which give the same result as stamping the whole brush at every pixel.

Add it with `stet add DIR local/morph`, where DIR is this folder.

```stet
import local/morph { Brush, Mask }

fn main() {
  // For your own pixels, write Mask.new(width, height, bytes).
  mask = Mask.parse("###.###......\n###.###...#..\n###.###......")
  brush = Brush.rectangle(3, 3)

  mended = morph.close(mask, brush)  // Fills the crack.
  tidy = morph.open(mended, brush)  // Removes the speck.
  Console.print("{tidy}")  // Prints three rows of #######......
}
```

`stet run demo/main.stet` shows a longer example, a step at a time.

## Masks
A mask has a byte for each pixel, in rows from the top. 0 is unselected, 255 is selected, and the levels between make a soft selection. Make one with `Mask.new`, `Mask.filled_by` or `Mask.parse`, and read it with `pixels`, `get(x, y)` or `into_pixels()`.

Each of these takes a mask and a brush, and returns a new mask of the same size.

| Call | What it does |
|-|-|
| `grow` | Stamps the brush on every selected pixel (dilation). |
| `shrink` | Keeps the pixels where the brush fits in the selection (erosion). |
| `open` | Shrinks and then grows, which removes specks. |
| `close` | Grows and then shrinks, which fills cracks. |
| `inner_outline`, `outer_outline` | Returns what shrinking would remove, or what growing would add. |
| `outline` | Returns the grown mask without the shrunk one. |

The part of a brush that hangs over the border is ignored. So shrinking doesn't eat in from the border, and closing fills a narrow gap between the selection and the border.

## Brushes
A brush is a set of points around an origin, with x to the right and y down. It's planned as it's made, so keep it if you'll use it again.

| Call | Shape |
|-|-|
| `Brush.rectangle(width, height)` | Centered. An even side has its extra point to the left or above. |
| `Brush.disc(radius)`, `Brush.diamond(radius)`, `Brush.octagon(radius)` | Centered, and `2 * radius + 1` across. |
| `Brush.line((0, 0), (9, -4))` | A thin line, including both ends. |
| `Brush.of_points([(0, 0), (2, 1)])` | Any points. |
| `Brush.of_mask(mask, origin_x, origin_y)` | The pixels of a mask that aren't 0. |

## How it works
The planner first sees whether the brush is a smaller shape swept along straight or diagonal lines. It covers what's left with rectangles, slanted lines and leftover points, or peels it into two copies of a smaller shape, again and again. It tries several such splits, and keeps the one that reads and writes the fewest rows. Print `brush.plan` to see it.

Each pass takes the maximum of some shifted rows with SIMD, and shrinking does that to the inverted mask. The passes move down the mask together, so each keeps only the rows that are still needed, and a large mask is shared among the cores. Four shortcuts give the same result sooner:
- Rows with only the levels 0 and 255 are packed eight pixels to a byte.
- In soft rows, stretches that are all 0 or all 255 are skipped.
- A large, solid brush that has a costly plan, such as a disc of radius 120, is applied to blocks of 8 by 8 pixels. Its rim is stamped only where it could change the result.
- A small mask is worked on as one long row, which takes less setting up.

## Speed and memory
These are rough times for a 6000 by 4000 selection of blobs with specks and cracks, on four cores of a Xeon with AVX-512. With only AVX2 they're about a quarter longer, and on one core about three times as long. For your own, run `stet build bench/load.stet -o tmp/load && tmp/load`.

| Brush | Planning | Grow, hard edges | Open, hard edges | Grow, soft edges | Open, soft edges |
|-|-:|-:|-:|-:|-:|
| Rectangle, 3 by 3 | 0.01 ms | 3 ms | 3 ms | 4 ms | 4 ms |
| Rectangle, 101 by 31 | 0.1 ms | 3 ms | 4 ms | 6 ms | 9 ms |
| Slanted line, 61 long | 0.2 ms | 3 ms | 4 ms | 5 ms | 8 ms |
| Octagon of radius 25 | 0.3 ms | 4 ms | 5 ms | 7 ms | 11 ms |
| Hand-drawn, 31 by 31 | 0.7 ms | 5 ms | 7 ms | 13 ms | 18 ms |
| Disc of radius 50 | 3 ms | 5 ms | 9 ms | 16 ms | 36 ms |
| Disc of radius 300 | 4 ms | 8 ms | 13 ms | 16 ms | 27 ms |

With a disc of radius 3, opening a frame of 1920 by 1080 takes under 1 ms, and a cut-out of 64 by 64 about 4 µs. In all these cases a call needs a few MB besides the mask and its result, except that the largest disc needs about one more mask's worth on soft edges.

The time depends on the mask too. On a smooth slope of levels, a large disc can take three times as long. bench/unusual.stet times such masks, and bench/main.stet times more brushes on noise. An octagon's time grows only with the logarithm of its radius, so use one where it's round enough.

Making a brush takes time and memory for each of its rows, whatever mask it's used on. A million rows take some seconds and up to 700 MB, so the tallest brushes that the types allow won't fit in memory.

## What's proved, and what's only tested
src/stamping.stet defines growing and shrinking as stamping the whole brush at every pixel. **Of that definition,** proved.stet proves for every mask and brush, borders included:
- Opening never adds a pixel, and closing never removes one.
- Opening twice equals opening once, and closing twice equals closing once.

It's also proved that a mask has width times height pixels, and that `Mask.new` refuses just the lists of any other length.

**That the planner, the fast passes and the shortcuts meet the definition is only tested.**
- Each kind of plan, and a large brush's split into blocks and a rim, is compared with its brush point by point on generated shapes. Plans of lines and rectangles are also tried on every shape that fits in 3 by 3.
- Results are compared with the definition and with a plain version on generated masks and brushes, and the laws above are tried on them. test/generated.sh compares all seven operations of an optimized build with stamping, on selections and generated cases that are large enough for the shortcuts. test/large.sh does that for growing and shrinking, at up to 24 megapixels.
- Examples show that lopsided brushes aren't mirrored. They also cover outlines, the ready-made shapes, and empty, thin and oversized masks and brushes.

Indexes, overflow and the ranges of arguments are checked at run time wherever they aren't proved.
