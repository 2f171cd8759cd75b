# Notes

## Open questions
None.

## Rules that must always hold
1. The outside is ignored unless I choose that it's unselected. These rules hold with either choice.
2. Whichever plan is chosen, I get what stamping the whole brush at every pixel would give, even at
   the borders. With the outside unselected, that's stamping on an endless blank canvas, for both
   halves of opening and closing. So shrinking leaves a pixel fully selected just where the whole
   brush, as I drew it, lies inside both the mask and the selection. The one limit is where the mask,
   enlarged by the brush's width and height, would pass both 100 million pixels and four times its
   own area. There closing with the outside unselected changes nothing.
3. Opening and dropping never add a pixel, and closing and filling never remove one. Doing any of
   them twice equals doing it once. At every level, a piece is kept whole or dropped whole, and a
   hole is filled whole or left alone.
4. My lopsided brush is never mirrored: growing one pixel draws the brush as I drew it, and opening
   keeps a shape that looks like it. With the outside ignored, opening keeps such a copy only if its
   origin is on the mask.
5. No mask or brush crashes my program by being empty, thin or far larger than the other.
6. Making a brush takes time and memory in proportion to its runs of points, and not to its width.
   `of_mask` and `of_points` also have to read all that they're given.
7. Spreading gives exactly what growing again and again inside the limit would give, so it never
   passes the limit and never stops short.
8. Spreading never takes minutes because a path winds, or where my own loop of growing takes seconds.
   On a mask of 6000 by 4000:
   - By a brush of 3 by 3, spreading, dropping or filling takes well under a second for an ordinary
     hard selection, and some seconds at most for a spiral, a maze or soft noise.
   - By a disc along a winding line on grain, or by a thin or gapped brush in open ground, spreading
     takes about ten seconds at most on four cores.
9. A program that imports the package as README.md shows can be released.

## Other rules
- In the limit on closing, a brush's width and height are those of the smallest rectangle around its
  points, wherever its origin is.
- A mask of just 0 and 255 stays that way.
- Only memory limits a brush's height. Rule 5 is about using a brush: making one with tens of
  millions of rows, such as `Brush.disc(1 << 30)`, runs out of memory and ends the program.
- Plans are chosen for time alone, however much memory they take.
- The offsets, sides and radii that make a brush go up to 2^30, so that its points can be counted in
  an Int. A number outside its range is the caller's mistake, and panics.
- A brush needn't include its origin, and then growing can drop a pixel, and shrinking can add one.
- Where no point of the brush lands on the mask, as with an empty brush, growing gives 0 and
  shrinking gives 255. With the outside unselected, only an empty brush gives that 255.
- An outline is a difference of levels, which stops at 0.
- `brush.plan` isn't always the plan that runs, though the result is the same. A brush that reaches
  farther than the mask is wide or tall is trimmed and planned again for that call, except to close a
  cut-out. A large, solid brush with a costly plan is usually applied by blocks.
- Spreading refuses a seed and a limit of different widths or heights even if neither has a pixel.
- Specks and small holes are judged by opening and closing just as they are. So with the outside
  ignored, a piece on the border can be smaller than the brush and stay. A brush with gaps can keep
  two specks that it spans. An empty brush drops every piece, and fills every hole.
