# Measured times and memory
Run the commands here from the package's folder. The benchmarks take their masks from samples/.

## Growing, shrinking, opening and closing
These are rough times for a 6000 by 4000 selection of blobs with specks and cracks, on four cores of a Xeon with AVX-512. With only AVX2 they're about a quarter longer, and on one core about three times as long. For your own, run `stet build bench/load.stet -o tmp/load && tmp/load`.

| Brush | Planning | Grow, hard edges | Open, hard edges | Grow, soft edges | Open, soft edges |
|-|-:|-:|-:|-:|-:|
| Rectangle, 3 by 3 | 0.01 ms | 3 ms | 3 ms | 4 ms | 4 ms |
| Rectangle, 101 by 31 | 0.1 ms | 3 ms | 4 ms | 6 ms | 9 ms |
| Slanted line, 61 long | 0.2 ms | 3 ms | 4 ms | 5 ms | 8 ms |
| Octagon of radius 25 | 0.3 ms | 4 ms | 5 ms | 7 ms | 11 ms |
| Hand-drawn, 31 by 31 | 0.7 ms | 5 ms | 7 ms | 13 ms | 18 ms |
| Disc of radius 50 | 3 ms | 5 ms | 9 ms | 16 ms | 36 ms |
| Disc of radius 300 | 4 ms | 8 ms | 13 ms | 16 ms | 27 ms |

With a disc of radius 3, opening a frame of 1920 by 1080 takes under 1 ms, and a cut-out of 64 by 64 about 4 µs. In all these cases a call needs a few MB besides the mask and its result, except that the largest disc needs about one more mask's worth on soft edges.

Treating the outside as unselected adds up to about a fifth to the time, or about a third with a brush that's hundreds of pixels across, and no memory to speak of. To time it, run `tmp/load unselected`. Closing can cost more in two cases:
- A brush that goes by blocks, such as a disc of radius 120 or more, adds about 10 ms at that size, which can double the time. It takes up to one more mask's worth of memory.
- A brush that's larger than the mask can't be trimmed, so the time and memory go by the enlarged mask. At the limit of 100 million pixels, a solid brush takes under half a second and 100 to 750 MB. Closing 500 by 500 by a line 9000 long at an odd angle takes 20 seconds.

The time depends on the mask too. On a smooth slope of levels, a large disc can take three times as long. bench/unusual.stet times such masks, and bench/main.stet times more brushes on noise. An octagon's passes grow only with the logarithm of its radius, so use one where it's round enough.

A large brush that's thin or textured takes far longer. On a soft mask of that size, growing by a checkered brush of 500 by 500 takes about a second and 100 MB, and by a line 5000 long at an odd angle, 4 seconds. The slowest are large textured brushes on smooth masks. With a starburst of 1000 by 1000, growing hard blobs takes 2 or 3 seconds, but growing a ramp of levels takes 15 to 35, and opening a curved slope 30 to 80. bench/slowest.stet times those.

Each core keeps rows of the mask, usually fewer than 32 for each row of the brush. A brush with slanted lines of a hundred different slopes and thicknesses can need more than twice that.

Making a brush takes time and memory for each unbroken run of points in its rows, whatever mask it's used on. A million runs take some seconds and up to 800 MB, so the tallest brushes that the types allow won't fit in memory.

## Spreading and cleaning
These are rough times for masks of 6000 by 4000 and a square of 3 by 3. A flood runs on one core. For your own, run `stet build bench/cleaning.stet -o tmp/cleaning && tmp/cleaning`.

| Mask | `spread` | `drop_specks` | `fill_holes`, `fill_small_holes` |
|-|-:|-:|-:|
| Blobs, hard edges | 0.1 s | 0.1 s | 0.1 s |
| Blobs, soft edges | 0.4 s | 0.5 s | 0.5 s |
| A spiral, a pixel wide | 0.4 s | 0.01 s, as all is dropped | 0.3 s |
| A maze, a pixel wide | 0.7 s | 0.01 s, as all is dropped | 0.6 s |
| Soft noise | 2.5 s | 2.5 s | 2.5 s |

A brush of 3 by 3 that lacks some points can take half a second to spread over a hard selection, and eight widely scattered points 5 seconds on noise. For dropping and filling, a larger brush only adds the time to open or close. These are the times to spread by one, from bench/slowest.stet. In open ground, the seed is a row of random levels.

| Brush | Open ground | Blobs, soft edges | Noise | A maze | A winding line on grain |
|-|-:|-:|-:|-:|-:|
| Disc of radius 12 | 0.2 s | 0.2 s | 0.8 s | 0.9 s | 0.1 s |
| Disc of radius 50 | 0.5 s | 0.6 s | 0.5 s | 1 s | 0.1 s |
| Rectangle, 1 by 31 | 2 s | 0.5 s | 5 s | 0.03 s | 0.03 s |
| Rectangle, 1 by 501 | 0.6 s | 0.3 s | 1 s | 0.03 s | 0.03 s |
| Checkered, 101 by 101 | 1 s | 2 s | 3 s | 3 s | 5 s |
| Checkered, 301 by 301 | 1 s | 8 s | 11 s | 2 s | 15 s |
| Line at an odd angle, 401 long | 1.5 s | 2 s | 2.5 s | 11 s | 17 s |

The slowest are the last two kinds, at up to about 20 seconds for the sizes that were tried. A thin line at an odd angle only creeps sideways, so it's slow where the limit is too broken to flood. Spreading takes at least one round of growing, so a textured brush that's slow to grow by is slow here too, and can take minutes on a smooth mask.

Besides its result, filling needs one more mask's worth of memory. Spreading by more than nine points needs a little over one, besides what growing takes. A flood also keeps 24 bytes for each run of pixels that's waiting. That's under 2 MB in the first table's cases, but about 100 MB on a checkerboard of single pixels, and 200 MB with scattered points.
