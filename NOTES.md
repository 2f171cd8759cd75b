# Notes

## Open questions
None.

## Rules that must always hold
1. Whichever plan is chosen, I get what stamping the whole brush at every pixel would give, even at
   the borders.
2. Opening never adds a pixel, and closing never removes one.
3. Opening twice equals opening once, and the same goes for closing.
4. My lopsided brush is never mirrored: growing one pixel draws the brush as I drew it, and opening
   keeps a shape that looks like it. With the outside ignored, opening keeps such a copy only if its
   origin is on the mask.
5. No mask or brush crashes my program by being empty, thin or far larger than the other.
6. Making a brush takes time and memory in proportion to its runs of points, and not to its width.
   `of_mask` and `of_points` also have to read all that they're given.
7. Spreading gives exactly what growing again and again inside the limit would give, so it never
   passes the limit and never stops short.
8. A piece is kept whole or dropped whole, and a hole is filled whole or left alone, at every level.
   Dropping never adds a pixel, and filling never removes one.
9. Dropping or filling twice equals doing it once.
10. With the outside unselected, shrinking leaves a pixel fully selected just where the whole brush,
    as I drew it, lies inside both the mask and the selection. The rules above hold with that choice
    too.
11. A program that doesn't make that choice builds unchanged, and gets the same answers at the same
    speed as before there was one. The one limit is a call that's stored by its name alone, with no
    type written out, as in `[morph.grow, morph.shrink]`. That takes the choice too, so it has to be
    written as `morph.grow(_, _)`.
12. A program that imports the package as README.md shows can be released.
13. With the outside unselected, opening and closing give what they would on an endless blank canvas.
    The one limit, to this rule and to rule 1, is where the mask, enlarged by the brush's width and
    height, would pass both 100 million pixels and four times its own area. There closing changes
    nothing.
14. Spreading never takes minutes because a path winds, or where my own loop of growing takes seconds.

## Other rules
- The part of a brush that hangs over the border is ignored, unless the caller chooses that the
  outside is unselected. Then shrinking gives 0 wherever any point of the brush is outside, even one
  that's too far out ever to land on the mask.
- Opening, closing, the outlines, dropping specks and filling small holes follow that choice. Growing
  and the outer outline accept it, and come out the same. With a brush that's small beside the mask,
  it costs little more time and memory.
- In the limit on closing, a brush's width and height are those of the smallest rectangle around its
  points, wherever its origin is.
- A pixel is a byte. A mask of just 0 and 255 stays that way.
- Only memory limits a brush's height. Rule 5 is about using a brush: making one with tens of
  millions of rows, such as `Brush.disc(1 << 30)`, runs out of memory and ends the program.
- Plans are chosen for time alone, however much memory they take.
- The offsets, sides and radii that make a brush go up to 2^30, so that its points can be counted in
  an Int. A number outside its range is the caller's mistake, and panics.
- A brush needn't include its origin, and then growing can drop a pixel, and shrinking can add one.
- Where no point of the brush lands on the mask, as with an empty brush, growing gives 0 and
  shrinking gives 255. With the outside unselected, only an empty brush gives that 255.
- An outline is a difference of levels, which stops at 0.
- A brush that reaches farther than the mask is wide or tall is trimmed and planned again for that
  call, so `brush.plan` isn't the plan that runs. The result is the same. Closing a cut-out needs all
  of the brush, so there a large one takes time even on a small mask.
- A large, solid brush with a costly plan is usually applied by blocks, and then `brush.plan` doesn't
  run either.
- Spreading refuses a seed and a limit of different widths or heights, even if neither has a pixel.
- Specks and small holes are judged by opening and closing just as they are. So with the outside
  ignored, a piece on the border can be smaller than the brush and stay. A brush with gaps can keep
  two specks that it spans. An empty brush drops every piece, and fills every hole.
- With a brush of 3 by 3 on a mask of 6000 by 4000, the time to spread, drop or fill is well under a
  second for an ordinary hard selection, and some seconds at most for a spiral, a maze or soft noise.
- At that size, spreading by a disc along a winding line on grain, or by a thin or gapped brush in
  open ground, takes about ten seconds at most on four cores.
