# Reviews

## 2027-01-09, at 3fb3ce5
I found two bugs, both against rule 13 of NOTES.md, which is only tested. I found no panic, and nothing against a proved rule.

**What I tried,** from a separate program that imports the package:
- README.md's three examples, and what it says about a stale region and about callers that mustn't panic. All were right.
- About 8,800 random maps with edits, overhanging rectangles, totals up to the largest Int's order, and pictures from the map's size to 1,000,000. I checked each cell's count, snapping, repeating, mapping back, blending and merging.
- The dots' spacing beside a warped lattice's, and the light cells' share, each over a range of counts. The maps were flat ones, hills, noise, stripes, checkerboards, villages, streets and diagonal roads.
- Bad pictures, a `Scale` at both ends of the floats' range, and 2^26 dots on a strip of 2^26 cells, which took 7 s.
- Two merges past what's proved, of 16384 by 8200 cells and of 100,000 layers. Both had the right density and room for edits.

### Bug 1: dots along a narrow street bunch into pairs, at worst more than random points do
"Crowded" is as README.md has it, with the measure in tests/dot_spacing.tests. The lattice is the demo's, with as many points as there are dots.
- **A** is a 1024 by 1024 map of 100s, kept to `Rect { left: 0, top: 511, right: 1024, bottom: 513 }`.
- **B** is a whole 512 by 512 map of streets. A cell has 100 if `(column + 1) % 32 < 2 or (row + 1) % 32 < 2`, and else 0.

| Input | Dots | Dots crowded | Lattice crowded | Random points crowded |
|-|-|-|-|-|
| A, `dots_by_worth(790)` | 259 | **49%** | 0% | 41% |
| A, `dots_by_worth(700)` | 293 | **27%** | 0% | 41% |
| B, `dots_by_worth(750)` | 4,233 | **26%** | 0% | 45% |

**The right answer** is a few percent. Rule 13 says that dots are about as evenly spread as a warped lattice, and the worst that README.md admits is 14%, for a strip. The same shapes get 0% at these worths if they're moved by one cell: A to rows 510 and 511, and B without its two `+ 1`s. Wider bands do it too, as with 35% of 265 dots by count in rows 28 to 35 of a 4096 by 64 map.

### Bug 2: light cells beside a diagonal road get half their dots on one side, and half as many again on the other
The map is 8192 by 8192. A cell has 9 if `column == row`, 1 if `column == row + 1`, and else 0. Its mirror image has the 1s where `row == column + 1`. Ask the whole map for its dots, and count those in the cells of weight 1.

| Request | Dots | Due to the 1s | They got | In the mirror image |
|-|-|-|-|-|
| `dots_by_worth(20)` | 4,096 | 410 | **208** | **601** |
| `dots_by_worth(25)` | 3,277 | 328 | **183** | **482** |

**The right answer** is about a tenth of the dots on either side, and not 5% and 15%. Rule 13 says that the rounding favors neither heavy cells nor light ones, and the ticket for dot maps allowed 7% to 13% for a tenth of 3,277 dots. README.md says that it evens out after some hundreds of dots, but this doesn't: at 2048 by 2048 and a worth of 20, they got 56 and 156 for a due of 102.

### For the owner to decide
These are as README.md or NOTES.md says, so I don't count them as bugs.
1. **Many snapped dots don't take the pixel that they're in,** unless there's a whole number of pixels to a cell. This is the open question in NOTES.md, and it happens even where every cell has weight. Of 500,000 dots on a flat 360 by 180 map, 9% took another pixel on a picture of 1920 by 1080, and 17% on 1000 by 500. None that I measured moved by more than one pixel on an axis, though README.md allows one and a half.
2. **A dot on the line between two pixels sometimes takes the left one,** by the floats' rounding. A cell's first dot is at its middle, which is on a line whenever there's an even number of pixels to a cell. On a 360 by 1 map of 1s, at a worth of 1 and on 720 by 2, 21 of the 360 dots go left. Column 6's takes pixel 12 and not 13, and so touches column 5's. That agrees with `cell_at`, but a regular field of dots prints with seams.
3. **A snapped dot can be exactly on the edge of an empty cell to its right.** Take a 22 by 1 map with 20 in its even columns and 0 in the odd ones, at a worth of 1 and on 33 by 1. Column 14 has dots on pixel 22, whose middle is exactly 15/22. `cell_at` rounds that into column 14, but a caller who works out the cell from the pixel in whole numbers gets the empty column 15.
4. **A merge takes time for every layer in every cell,** however small the layers' rectangles are. Merging 1,024 tiles that cover one 4096 by 2048 map took 36 s, and 16 tiles took 0.6 s.
5. **A `Scale` evens out very faint values with no warning.** With the values 1e18, 1 and 9, a rectangle of the last two gives each 50 of 100 dots.

## 2027-01-09, a second review, at 9d3960d
I found one more bug, where merging meets dots. I found no panic, and nothing against a proved rule. The code hasn't changed since the review above, so its two bugs are still open.

**What I tried,** from a separate program that imports the package, looking where that review didn't:
- The spacing of a merged blend's dots, and how they move when a layer is edited and merged again.
- The warped lattice's own spacing (rule 7), on about 130 maps of noise, suns, rings, waves and slanting bands, with 250 to 60,000 points.
- Dots, snapping, warps, mapping back, scales and merges on 300 random maps, built as native code, JavaScript and WebAssembly. Their checksums were the same.
- Mapping back from 282,281 cells with shares from 1e-14 to 1e-12, which is only tested. All came back to their cells. On those 3,000 maps, a rectangle that covers the map gave the same dots and samples as the whole map.
- 20,000 fitted scales, the time for blends of up to 10,000 layers, and README.md's figures for memory at the limits of a merge and of snapped dots, which were right.

### Bug 3: a merged blend's dots fall into lines, or crowd like random points, if its sides grow unequally
Merge each blend of two whole maps, and ask the whole merged map for its dots by count. A worth of `merged.total() / count` crowds them just as much. "Crowded" is as README.md has it, measured on the ground that the blend covers, where the first layer's cells are squares.
- **C** is the 32 by 32 hill, 600 − (column − 16)² − (row − 16)², with a share of 5, and a shipping lane like the demo's, the 1 by 7 map [0, 0, 0, 0, 0, 0, 1], with a share of 1.
- **D** is two world grids of 1s, 360 by 180 and 360 by 181, with a share of 1 each.

| Input | Merged size | Dots | Dots crowded | Lattice crowded | Random points crowded |
|-|-|-|-|-|-|
| C | 32 by 224 | 3,000 | **67%** | 1% | 53% |
| C, with a lane of 1 by 9 | 32 by 288 | 5,000 | **83%** | 0% | 54% |
| D | 360 by 32,580 | 5,000 | **42%** | 0% | 55% |

Drawn as the demo draws, C's dots make 32 upright dotted lines with bare ground between them.

**The right answer** is about 0%, which is what C gets with a lane of 1 by 8, and D with both grids 360 by 180. README.md says to merge if "the spacing matters, as it does in a dot map", and gives no warning. Rule 13 can be read as allowing this, since the dots are even if the *merged* cells are taken as squares. I count it because the ticket for dot maps said "as squares, as they are on the ground", and here they aren't. D's layers both have cells within 1% of square, but the merge chose cells that are 181 times as wide as they're high, and a caller can't tell it otherwise.

### More on bug 2
It isn't only at 45 degrees. On a 4096 by 4096 map, give a cell 9 if `column == row * 5 / 18`, and 1 if it's just left of that. The 1s got 947 dots for a due of 818 at a worth of 5, and 268 for 341 at a worth of 12.

### For the owner to decide
Nothing rules these out, so I don't count them as bugs.
1. **A merged map may need a far larger picture than any of its layers.** D's snapped dots are refused on a picture of 7200 by 3600, since it has to be 32,580 pixels high.
2. **A blend's dots don't stay put if you edit a layer and merge again.** Blend a 256 by 256 map of 1s to 9s with a nearly flat 8 by 8 one, at shares of 3 and 1, and use a worth of `merged.total() / 4000`. After one cell was set to 5,000, all but 17 of the 4,000 dots had moved, and about 250 by more than a cell. With the layers' totals as their shares, and the worth worked out from those, only 2 moved visibly.
3. **A `Scale` can't be saved,** though README.md says to keep it for later editions. A caller can't encode, print or compare one. Fitting it to the same constant in each run, as in `Scale.fit([1e6])`, avoids the need.
4. **A blend's `warp` takes time for every layer at every point,** however small their rectangles are. 100,000 points on one 4096 by 2048 map took 0.1 s with 16 tiles as the layers, 1.4 s with 1,024 and 14 s with 10,000.
5. **Seams can crowd a lattice more than the 11% that README.md gives.** On a 1024 by 1024 map with the weights `max(8 - (column - row).abs(), 0)`, they crowd 29% of 300 points and 20% of 1,000.
6. **A worth that's thousands of times a scale's total is refused, and doesn't come to no dots.** `Scale.fit([0.02, 0.01]).weight(100.0)` says that "the weights add up to more than 9223372036854775807".
