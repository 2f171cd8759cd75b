# morph
A Stet package that grows, shrinks, opens, closes and outlines masks with any brush shape. It breaks a large brush into a few cheap passes, which give the same result as stamping the whole brush at every pixel.

Add it with `stet add DIR local/morph`, where DIR is this folder.

```stet
import local/morph { Brush, Mask }

fn main() {
  // For your own pixels, write Mask.new(width, height, bytes).
  mask = Mask.parse("###.###......\n###.###...#..\n###.###......")
  brush = Brush.rectangle(3, 3)

  mended = morph.close(mask, brush)  // Fills the crack.
  tidy = morph.open(mended, brush)  // Removes the speck.
  Console.print("{tidy}")  // Prints three rows of #######......
}
```

`stet run demo/main.stet` shows a longer example, a step at a time.

## Masks
A mask has a byte for each pixel, in rows from the top. 0 is unselected, 255 is selected, and the levels between make a soft selection. Make one with `Mask.new`, `Mask.filled_by` or `Mask.parse`, and read it with `pixels`, `get(x, y)` or `into_pixels()`.

Each of these takes a mask and a brush, and returns a new mask of the same size.

| Call | What it does |
|-|-|
| `grow` | Stamps the brush on every selected pixel (dilation). |
| `shrink` | Keeps the pixels where the brush fits in the selection (erosion). |
| `open` | Shrinks and then grows, which removes specks. |
| `close` | Grows and then shrinks, which fills cracks. |
| `inner_outline`, `outer_outline` | Returns what shrinking would remove, or what growing would add. |
| `outline` | Returns the grown mask without the shrunk one. |

The part of a brush that hangs over the border is ignored. So shrinking doesn't eat in from the border, and closing fills a narrow gap between the selection and the border.

## Brushes
A brush is a set of points around an origin, with x to the right and y down. It's planned as it's made, so keep it if you'll use it again.

| Call | Shape |
|-|-|
| `Brush.rectangle(width, height)` | Centered. An even side has its extra point to the left or above. |
| `Brush.disc(radius)`, `Brush.diamond(radius)`, `Brush.octagon(radius)` | Centered, and `2 * radius + 1` across. |
| `Brush.line((0, 0), (9, -4))` | A thin line, including both ends. |
| `Brush.of_points([(0, 0), (2, 1)])` | Any points. |
| `Brush.of_mask(mask, origin_x, origin_y)` | The pixels of a mask that aren't 0. |

## How it works
The planner first sees whether the brush is a smaller shape swept along straight or diagonal lines. It covers what's left with rectangles, slanted lines and leftover points. It tries several such splits, and keeps the one that reads and writes the fewest rows. Print `brush.plan` to see it.

Each pass takes the minimum or maximum of some shifted rows with SIMD. The passes move down the mask together, so each keeps only the rows that are still needed, and a large mask is shared among the cores.

These are rough times to grow a 6000 by 4000 mask on a Xeon with AVX2. Another Xeon took up to three times as long. For your own, run `stet build bench/main.stet -o tmp/bench && tmp/bench 6000 4000`.

| Brush | Points | Passes | Planning | One core | Four cores |
|-|-:|-:|-:|-:|-:|
| Square of side 3 | 9 | 2 | 0.01 ms | 6 ms | 2 ms |
| Square of side 1001 | 1,002,001 | 10 | 2 ms | 30 ms | 15 ms |
| Octagon of radius 50 | 8,341 | 10 | 0.3 ms | 35 ms | 11 ms |
| Disc of radius 50 | 7,845 | 21 | 0.2 ms | 70 ms | 27 ms |
| Disc of radius 500 | 785,349 | 28 | 3 ms | 1,100 ms | 510 ms |
| Noise, 31 by 31 | 451 | 3 | 0.4 ms | 130 ms | 43 ms |

A disc's time grows with its radius, and an octagon's only with the logarithm, so use an octagon where it's round enough. A disc as large as that mask takes tens of seconds.

Making a brush takes time and memory for each of its rows, whatever mask it's used on. A million rows take some seconds and up to 700 MB, so the tallest brushes that the types allow won't fit in memory.

## What's proved, and what's only tested
src/stamping.stet defines growing and shrinking as stamping the whole brush at every pixel. **Of that definition,** proved.stet proves for every mask and brush, borders included:
- Opening never adds a pixel, and closing never removes one.
- Opening twice equals opening once, and closing twice equals closing once.

It's also proved that a mask has width times height pixels, and that `Mask.new` refuses just the lists of any other length.

**That the planner and the fast passes meet the definition is only tested.**
- Each plan that the planner considers is compared with its brush point by point, on generated shapes and on every shape that fits in 3 by 3.
- Results are compared with the definition and with a plain version on generated masks and brushes, and the laws above are tried on them. test/large.sh compares an optimized build with stamping, at up to 24 megapixels.
- Examples show that lopsided brushes aren't mirrored. They also cover outlines, the ready-made shapes, and empty, thin and oversized masks and brushes.

Indexes, overflow and the ranges of arguments are checked at run time wherever they aren't proved.
