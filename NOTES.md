# Notes

## Open questions
- **What lies beyond the border?** SPEC.md doesn't say. Here the part of a brush that hangs over
  the border is ignored, so growing brings nothing in, and shrinking doesn't eat in from the edge.
  Rules 2 to 4 then hold for every brush. It also means that a selection has no outline along the
  border. A caller who wants one has to pad the mask with unselected pixels.
- **Is a pixel a bit or a level?** SPEC.md speaks of minimums and maximums, so it's a byte, and soft
  selections work too. A mask of just 0 and 255 stays that way.
- **How large may a brush be?** SPEC.md sets no limit, so memory does. Rule 5 is about using a
  brush. Making one with tens of millions of rows, such as `Brush.disc(1 << 30)`, runs out of memory
  and ends the program. The alternative is a limit on a brush's height, which the owner would have to
  choose.
- **Should a plan be chosen for its memory too?** The planner only compares time. Slanted lines of a
  hundred kinds, scattered over a brush of 2000 by 2000, take 2.3 GB to outline a soft mask of 6000
  by 4000. A plan with more taps would keep fewer rows, and be slower.

## Rules that must always hold
1. Whichever plan is chosen, I get what stamping the whole brush at every pixel would give, even at
   the borders.
2. Opening never adds a pixel, and closing never removes one.
3. Opening twice equals opening once, and the same goes for closing.
4. My lopsided brush is never mirrored: growing one pixel draws the brush as I drew it, and opening
   keeps a shape that looks like it.
5. No mask or brush crashes my program by being empty, thin or far larger than the other.
6. Making a brush takes time and memory in proportion to its runs of points, and not to its width.
   `of_mask` and `of_points` also have to read all that they're given.

## Other rules
- The offsets, sides and radii that make a brush go up to 2^30, so that its points can be counted in
  an Int. A number outside its range is the caller's mistake, and panics.
- A brush needn't include its origin, and then growing can drop a pixel, and shrinking can add one.
- Where no point of the brush lands on the mask, as with an empty brush, growing gives 0 and
  shrinking gives 255.
- An outline is a difference of levels, which stops at 0.
- A brush that reaches farther than the mask is wide or tall is trimmed and planned again for that
  call, so `brush.plan` isn't the plan that runs. The result is the same.
- A large, solid brush with a costly plan is usually applied by blocks, and then `brush.plan` doesn't
  run either.
