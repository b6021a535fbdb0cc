# Reviews

## 2027-01-09, at 3fb3ce5
I found two bugs, both against rule 13 of NOTES.md, which is only tested. I found no panic, and nothing against a proved rule.

**What I tried,** from a separate program that imports the package:
- README.md's three examples, and what it says about a stale region and about callers that mustn't panic. All were right.
- About 8,800 random maps with edits, overhanging rectangles, totals up to the largest Int's order, and pictures from the map's size to 1,000,000. I checked each cell's count, snapping, repeating, mapping back, blending and merging.
- The dots' spacing beside a warped lattice's, and the light cells' share, each over a range of counts. The maps were flat ones, hills, noise, stripes, checkerboards, villages, streets and diagonal roads.
- Bad pictures, a `Scale` at both ends of the floats' range, and 2^26 dots on a strip of 2^26 cells, which took 7 s.
- Two merges past what's proved, of 16384 by 8200 cells and of 100,000 layers. Both had the right density and room for edits.

### Bug 1: dots along a narrow street bunch into pairs, at worst more than random points do
"Crowded" is as README.md has it, with the measure in tests/dot_spacing.tests. The lattice is the demo's, with as many points as there are dots.
- **A** is a 1024 by 1024 map of 100s, kept to `Rect { left: 0, top: 511, right: 1024, bottom: 513 }`.
- **B** is a whole 512 by 512 map of streets. A cell has 100 if `(column + 1) % 32 < 2 or (row + 1) % 32 < 2`, and else 0.

| Input | Dots | Dots crowded | Lattice crowded | Random points crowded |
|-|-|-|-|-|
| A, `dots_by_worth(790)` | 259 | **49%** | 0% | 41% |
| A, `dots_by_worth(700)` | 293 | **27%** | 0% | 41% |
| B, `dots_by_worth(750)` | 4,233 | **26%** | 0% | 45% |

**The right answer** is a few percent. Rule 13 says that dots are about as evenly spread as a warped lattice, and the worst that README.md admits is 14%, for a strip. The same shapes get 0% at these worths if they're moved by one cell: A to rows 510 and 511, and B without its two `+ 1`s. Wider bands do it too, as with 35% of 265 dots by count in rows 28 to 35 of a 4096 by 64 map.

### Bug 2: light cells beside a diagonal road get half their dots on one side, and half as many again on the other
The map is 8192 by 8192. A cell has 9 if `column == row`, 1 if `column == row + 1`, and else 0. Its mirror image has the 1s where `row == column + 1`. Ask the whole map for its dots, and count those in the cells of weight 1.

| Request | Dots | Due to the 1s | They got | In the mirror image |
|-|-|-|-|-|
| `dots_by_worth(20)` | 4,096 | 410 | **208** | **601** |
| `dots_by_worth(25)` | 3,277 | 328 | **183** | **482** |

**The right answer** is about a tenth of the dots on either side, and not 5% and 15%. Rule 13 says that the rounding favors neither heavy cells nor light ones, and the ticket for dot maps allowed 7% to 13% for a tenth of 3,277 dots. README.md says that it evens out after some hundreds of dots, but this doesn't: at 2048 by 2048 and a worth of 20, they got 56 and 156 for a due of 102.

### For the owner to decide
These are as README.md or NOTES.md says, so I don't count them as bugs.
1. **Many snapped dots don't take the pixel that they're in,** unless there's a whole number of pixels to a cell. This is the open question in NOTES.md, and it happens even where every cell has weight. Of 500,000 dots on a flat 360 by 180 map, 9% took another pixel on a picture of 1920 by 1080, and 17% on 1000 by 500. None that I measured moved by more than one pixel on an axis, though README.md allows one and a half.
2. **A dot on the line between two pixels sometimes takes the left one,** by the floats' rounding. A cell's first dot is at its middle, which is on a line whenever there's an even number of pixels to a cell. On a 360 by 1 map of 1s, at a worth of 1 and on 720 by 2, 21 of the 360 dots go left. Column 6's takes pixel 12 and not 13, and so touches column 5's. That agrees with `cell_at`, but a regular field of dots prints with seams.
3. **A snapped dot can be exactly on the edge of an empty cell to its right.** Take a 22 by 1 map with 20 in its even columns and 0 in the odd ones, at a worth of 1 and on 33 by 1. Column 14 has dots on pixel 22, whose middle is exactly 15/22. `cell_at` rounds that into column 14, but a caller who works out the cell from the pixel in whole numbers gets the empty column 15.
4. **A merge takes time for every layer in every cell,** however small the layers' rectangles are. Merging 1,024 tiles that cover one 4096 by 2048 map took 36 s, and 16 tiles took 0.6 s.
5. **A `Scale` evens out very faint values with no warning.** With the values 1e18, 1 and 9, a rectangle of the last two gives each 50 of 100 dots.
