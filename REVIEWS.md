# Reviews

## 2027-01-07, at baab014
I found two bugs. Neither gives a wrong mask.

**What I tried.** About 31,000 generated cases went through the nine calls that take the choice, with
either outside, in an optimized build. The masks were empty, thin, or as wide as the engine's
thresholds, and the brushes had points and origins up to 2^30 away. None panicked, and sampled pixels
of the seven stamping calls agreed with plain stamping. I also tried the largest brushes, empty masks
with a side of 2^56, odd drawings, and callers written before the ticket. At 6000 by 4000, I timed
cleaning on ramps, rings and checks, spreading by many brushes, and the choice. The choice mostly adds
what README.md says, and at worst about 65%, with a very large disc.

### Bug 1: spreading by a thin or gapped brush takes minutes
The masks are 6000 by 4000, and the limit is all 255. The seed is 0 except as given. "By hand" is a
caller's loop of `grow`, kept inside the limit, until nothing changes. Both gave the same mask.

| Brush | Seed | `spread` | By hand |
|-|-|-:|-:|
| Checkered, 101 by 101 | 255 at (0, 0) | 546 s | 2.8 s |
| `Brush.rectangle(1, 501)` | 255 at each even x of row 0 | 65 to 80 s | 0.3 s |
| Checkered, 31 by 31 | 255 at (3000, 2000) | 56 s | 3 s |
| `Brush.line((-200, -200), (200, 200))` | Random levels in row 0 | 56 s | 0.4 s |
| `Brush.rectangle(1, 501)` | 255 in all of row 0 | 17 s | 0.3 s |

A checkered brush of side n is
`Brush.of_mask(Mask.filled_by(n, n, (x, y) => u8(Int((x + y) % 2 == 0))), n / 2, n / 2)`.

Each should take a few seconds at most, since the plain definition does, and no path here winds.
With the second row's seed, `Brush.rectangle(1, 3)` takes 0.5 s and `Brush.rectangle(1, 1001)` 0.2 s.
The worst that README.md warns of is 30 seconds, on noise.

### Bug 2: some programs that don't make the choice no longer build
```stet
import local/morph { Brush, Mask }

fn main() {
  (mask, brush) = (Mask.parse("..###.."), Brush.rectangle(3, 1))
  for f in [morph.grow, morph.shrink] { Console.print("{f(mask, brush)}") }
}
```
It should print `.#####.` and `...#...`, as it does at 607b444. The ticket's rule 2 and rule 11 of
NOTES.md say that such a program builds unchanged. Now it's refused with `error: arg-count`, "but this
call passes 2 arguments". So are `f = if c { morph.open } else { morph.close }` and
`g = morph.drop_specks`, once they're called. Where the function's type is written out, as in a
parameter or a field, the program still builds.

### For the owner to decide
These follow from the definitions or are documented, but could hurt a user.
1. **With `:unselected`, a larger brush fills fewer holes.** Take 9 by 9, all selected but (2, 2).
   `close` and `fill_small_holes` fill that pinhole with a square of 3 or 5, and leave it with one of 7
   or 21. Closing also leaves both ends of a crack that runs from border to border. This is open
   question 2 in NOTES.md.
2. **With `:unselected`, closing isn't growing and then shrinking,** though the ticket says so.
   `#####` by 3 by 1 stays `#####`, where the ticket's words give `.###.`. This is open question 1.
3. **A brush whose origin is off to one side misbehaves near the border.** By
   `Brush.line((2, 0), (4, 0))`, opening and dropping specks keep `..###...` but erase `###.....`, with
   either outside. That's an exact copy of the brush, which rule 4 of NOTES.md says opening keeps, but
   its origin would be off the mask. By default, closing the blank `........` gives `......##`.
4. **A brush that the types allow can end the program.** `Brush.disc(1 << 30)` ran out of the 2 GB that
   I gave it, and a caller gets no failure. That matters if a user types the radius.
5. **Some documented calls are slow.** At 6000 by 4000, spreading over noise by a disc of radius 12
   took 37 s, and growing a soft mask by a slanted line 5000 long took 4 s.

## 2027-01-07, second review, at 249f402
I found two more bugs, and neither gives a wrong mask. The code is the same as in the first review, so
its two bugs are still open.

**What I tried.** I used the package from a separate project: building, proving and releasing it,
making brushes and masks as constants, and calling it from tasks and parallel loops. The answers were
the same on one, three and four cores, under valgrind and in a JavaScript build. In 20,000 generated
cases, `spread` and `fill_holes` agreed with a plain search, with empty and thin masks and points up to
2^30 away. I timed masks from 1 by 24,000,000 to 24,000,000 by 1, cleaning on dithered masks, discs,
octagons and diamonds larger than the mask, ten kinds of drawn brush, and spreading by discs along
winding paths. The plans of octagons and diamonds stay cheap at every radius below 1500.

### Bug 3: a program that uses a brush can't be released
1. Make a project with `stet new . tool`, and remove its src/rules.stet, src/main.tests and test/.
2. Run `stet add DIR local/morph`, as README.md says.
3. Put README.md's first example in src/main.stet, and run `stet release`.

It should write out/main. SPEC.md asks for a package that other programs import, and a release is the
only build that's meant for shipping. With stet 20270105-b000e3838, it writes nothing, and ends with:
```
release: FAILED: 2 claims aren't proved (deps/local.morph/src/builder.stet:58, deps/local.morph/src/bulky.stet:208).
```
The caller has no claim or `must` line of its own. Adding `--thorough` doesn't help, and the caller's
`stet prove` fails in the same way. So does releasing a program that only calls `fill_holes`. One that
only prints `Brush.rectangle(3, 3).plan` fails at the first of those lines, and one that only parses
and prints a mask is released. The example fails at 607b444 too, so the ticket didn't cause this.

The gate doesn't see it. In the package's own folder, `stet prove --thorough` passes, and so does
`stet release --no-tests`, of the package or of demo/main.stet. In the caller's, `stet prove deps`
passes, and `stet build` makes a program that prints the right mask. I didn't settle whether the
package or the toolchain is at fault.

### Bug 4: spreading by a disc along a winding path takes minutes if the background has faint grain
The limit is a line that snakes down the mask, on a background of levels 0 to 3, as a scan might have.
```stet
var rng = random.new(1)
limit = Mask.filled_by(6000, 4000, (x, y) => {
  side = if y / 60 % 2 == 0 { 5999 } else { 0 }
  if y % 60 == 0 or x == side { 255 } else { u8(rng.below(4)) }
})
seed = Mask.filled_by(6000, 4000, (x, y) => u8(255 * Int(x == 0 and y == 0)))
reached = morph.spread(seed, limit, Brush.disc(50))
```
It gives the right mask, which is all of the limit, but takes six minutes. The last column below has
40 in place of 60.

| Limit | Disc of radius 50 | Disc of radius 30 |
|-|-:|-:|
| As above | 349 to 360 s | 107 s |
| The same rows, all joined at the left (`side = 0`) | 4 to 5 s | 7 to 8 s |
| The same snake, on a background of 0 | 2.2 s | 0.9 s |
| As above, in two calls | 2.5 s | 1.2 s |

The two calls spread inside the snake without its grain, and then from there inside the real limit.
They give the same mask, so seconds would do. README.md says that "the time doesn't depend on how far
a path winds", and that on noise a disc of radius 50 takes a few seconds. Here winding makes it over 70
times as long. Unlike in bug 1, the brush is solid and round, so README.md's warning about thin or
gapped brushes doesn't cover it.

### For the owner to decide
1. **A large, textured brush can take over a minute on a smooth mask.** README.md says "far longer",
   but its worst figure is 4 seconds. Take a starburst of 1000 by 1000, with the points where
   `sin(40 * atan2(y, x)) > 0`. At 6000 by 4000, growing a left-to-right ramp by it took 34 s, against
   3 s for hard blobs, and opening a curved slope of levels took 77 s.
