# Reviews

## 2027-01-07, at baab014
I found two bugs. Neither gives a wrong mask.

**What I tried.** About 31,000 generated cases went through the nine calls that take the choice, with
either outside, in an optimized build. The masks were empty, thin, or as wide as the engine's
thresholds, and the brushes had points and origins up to 2^30 away. None panicked, and sampled pixels
of the seven stamping calls agreed with plain stamping. I also tried the largest brushes, empty masks
with a side of 2^56, odd drawings, and callers written before the ticket. At 6000 by 4000, I timed
cleaning on ramps, rings and checks, spreading by many brushes, and the choice. The choice mostly adds
what README.md says, and at worst about 65%, with a very large disc.

### Bug 1: spreading by a thin or gapped brush takes minutes
The masks are 6000 by 4000, and the limit is all 255. The seed is 0 except as given. "By hand" is a
caller's loop of `grow`, kept inside the limit, until nothing changes. Both gave the same mask.

| Brush | Seed | `spread` | By hand |
|-|-|-:|-:|
| Checkered, 101 by 101 | 255 at (0, 0) | 546 s | 2.8 s |
| `Brush.rectangle(1, 501)` | 255 at each even x of row 0 | 65 to 80 s | 0.3 s |
| Checkered, 31 by 31 | 255 at (3000, 2000) | 56 s | 3 s |
| `Brush.line((-200, -200), (200, 200))` | Random levels in row 0 | 56 s | 0.4 s |
| `Brush.rectangle(1, 501)` | 255 in all of row 0 | 17 s | 0.3 s |

A checkered brush of side n is
`Brush.of_mask(Mask.filled_by(n, n, (x, y) => u8(Int((x + y) % 2 == 0))), n / 2, n / 2)`.

Each should take a few seconds at most, since the plain definition does, and no path here winds.
With the second row's seed, `Brush.rectangle(1, 3)` takes 0.5 s and `Brush.rectangle(1, 1001)` 0.2 s.
The worst that README.md warns of is 30 seconds, on noise.

### Bug 2: some programs that don't make the choice no longer build
```stet
import local/morph { Brush, Mask }

fn main() {
  (mask, brush) = (Mask.parse("..###.."), Brush.rectangle(3, 1))
  for f in [morph.grow, morph.shrink] { Console.print("{f(mask, brush)}") }
}
```
It should print `.#####.` and `...#...`, as it does at 607b444. The ticket's rule 2 and rule 11 of
NOTES.md say that such a program builds unchanged. Now it's refused with `error: arg-count`, "but this
call passes 2 arguments". So are `f = if c { morph.open } else { morph.close }` and
`g = morph.drop_specks`, once they're called. Where the function's type is written out, as in a
parameter or a field, the program still builds.

### For the owner to decide
These follow from the definitions or are documented, but could hurt a user.
1. **With `:unselected`, a larger brush fills fewer holes.** Take 9 by 9, all selected but (2, 2).
   `close` and `fill_small_holes` fill that pinhole with a square of 3 or 5, and leave it with one of 7
   or 21. Closing also leaves both ends of a crack that runs from border to border. This is open
   question 2 in NOTES.md.
2. **With `:unselected`, closing isn't growing and then shrinking,** though the ticket says so.
   `#####` by 3 by 1 stays `#####`, where the ticket's words give `.###.`. This is open question 1.
3. **A brush whose origin is off to one side misbehaves near the border.** By
   `Brush.line((2, 0), (4, 0))`, opening and dropping specks keep `..###...` but erase `###.....`, with
   either outside. That's an exact copy of the brush, which rule 4 of NOTES.md says opening keeps, but
   its origin would be off the mask. By default, closing the blank `........` gives `......##`.
4. **A brush that the types allow can end the program.** `Brush.disc(1 << 30)` ran out of the 2 GB that
   I gave it, and a caller gets no failure. That matters if a user types the radius.
5. **Some documented calls are slow.** At 6000 by 4000, spreading over noise by a disc of radius 12
   took 37 s, and growing a soft mask by a slanted line 5000 long took 4 s.
