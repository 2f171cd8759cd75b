# Maintaining morph
README.md says what the package does, and what's proved and tested. NOTES.md has the rules that a change has to keep. This page says where things are.

## Before a change lands
Run `stet prove --thorough`, and then `stet test --thorough --scripts`. After any change to the code or its proofs, also run `sh slow/release.sh` from this folder. It takes over a minute, so those commands leave it out, and some claims that are proved here have failed in a caller's release.

## Following a call
The public calls are in morph.stet, and each hands its work to one of the first three modules here.

| Module, in src/ | Its job |
|-|-|
| applying | Carries out growing, shrinking, opening, closing and the outlines. It's the one place that acts on the choice of outside. |
| spreader | Carries out spreading, by a flood or in rounds. |
| cleaning | Drops specks and fills holes, by calling those two. |
| canvas | Opens and closes a cut-out. |
| ways | Trims the brush, and chooses a way of working: small, bulky or engine. |
| halves, margin | Say which stages make each operation, and correct the margin after each. |
| flood, rounds | Spread by a small brush and by a large one. Both raise pixels with a stamper. |
| front, steps, estimates | Choose what the rounds' shortcuts do next. |
| brush, planner | Make a brush, and plan its passes. |

## How it works
The planner first sees whether the brush is a smaller shape swept along straight or diagonal lines. It covers what's left with rectangles, slanted lines and leftover points, or peels it into two copies of a smaller shape, again and again. It tries several such splits, and keeps the one that reads and writes the fewest rows. Print `brush.plan` to see it.

Each pass takes the maximum of some shifted rows with SIMD, and shrinking does that to the inverted mask. The passes move down the mask together, so each keeps only the rows that are still needed, and a large mask is shared among the cores. Four shortcuts give the same result sooner:
- Rows with only the levels 0 and 255 are packed eight pixels to a byte.
- In soft rows, stretches that are all 0 or all 255 are skipped.
- A large, solid brush that has a costly plan, such as a disc of radius 120, is applied to blocks of 8 by 8 pixels. Its rim is stamped only where it could change the result.
- A small mask is worked on as one long row, which takes less setting up.

An unselected outside only changes shrinking in a margin, as wide as the brush reaches on each side. So the same passes run, and that margin is corrected after each stage that shrinks. Opening first moves the brush's origin onto one of its points. Closing instead keeps the grown rows past the border until shrinking has read them. It only pads and crops a small mask, or one that goes by blocks.

With a brush of up to nine points, spreading floods the mask a level at a time, from the highest, and stamps the brush on runs of pixels. Each pixel is raised straight to its final level, so the time doesn't depend on how far a path winds.

With a larger brush, it grows the whole mask in rounds, as your own loop would, and gives two shortcuts a turn between them. One works on just the pixels that have risen, the highest first, by stamping the brush on them or growing a small window around them. That's what follows a winding path. The other floods by a few of the brush's shortest points, which fills open ground.

Dropping spreads the opened mask inside the original, and filling spreads from the border through what's unselected.

## Finding your way in the proofs
src/stamping.stet defines growing, shrinking, opening, closing and the outlines. src/spreading.stet defines spreading, and src/cleaned.stet defines dropping and filling. The claims in morph.stet hold the public calls to those definitions, and proved.stet proves their laws.

Each module's claims are at the top of its functions, and its longer lemmas are in src/lemmas/. The costs and thresholds that choose a plan or a shortcut can be tuned without touching a proof. `stet doc FILE --code` prints a module without its proofs.

| What's shown | Where, in src/ |
|-|-|
| Each brush has the points that were asked for | brush, thin_line, shape |
| Each plan has exactly the brush's points | shape, sweeps, pieces, builder, tiles, peeling, planner |
| So does a split into blocks and a rim, and trimming only drops points that can't land | rim, brush, ways, stamping |
| Taking the highest level at those points gives what stamping does | gathering, recipe, halves |
| A pass takes the maximum of its shifted rows, even if they're packed or skipped | kernel, packing, flats |
| Rings keep each row until it's read, and strips and bands cover the mask | layout, strip, engine |
| The small path and the blocks give the same | small, view, patches, bulky |
| The margin is just where the brush hangs over, and correcting it gives what stamping does | margin, shape, halves, applying |
| Moving the origin, padding the mask or going a point at a time gives what the canvas does | canvas, plan, recipe |
| The laws follow from the definition | laws |
| Rounds of growing end at the least mask that they can't add to, and so does a flood | spreading, stamper, flood, spreader |
| Windows, stamps and floods by fewer points don't change where the rounds end | rounds, steps |
| Spreading follows paths, and so keeps pieces and holes whole | joining, cleaning_laws |

## Finding your way in the tests
morph.tests has the tests of the public calls, by topic, and a module's own tests are beside it. src/plain.tests has the slow versions that they compare with, and the helpers that they share. Keep those versions and the definitions apart from the code that they check.

Each script in test/ builds and runs the program of the same name in checks/, which is optimized and has real vectors and threads. Those programs and the benchmarks take their masks from samples/.

| Program, in checks/ | Look there for |
|-|-|
| generated | The seven stamping operations and their laws, on the cases in cases.stet. checks/cases.tests fails if a change of tuning stops those from reaching a shortcut. |
| large | Growing and shrinking at up to 24 megapixels. |
| cut_outs | The limit on closing, and closing thin masks by a long line. |
| budgets | The cost of making and using awkward brushes, and of an unselected outside. |
| cleaning | Spreading and cleaning beside a plain search, and their budgets with a brush of 3 by 3. |
| spreading | The budgets for spreading by large brushes. |

checks/caller.stet makes every call, for slow/release.sh. bench/README.md has the measured times, and says which benchmark gives each.
