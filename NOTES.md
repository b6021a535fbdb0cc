# Notes

## Open questions about the spec
None.

## Rules that must always hold
The rules about dots hold for snapped dots too, on the same picture.

1. No point or dot lands in a cell of zero weight, or outside the rectangle that I asked for.
2. After any edit, each subtotal is the exact sum of its cells, and an edit that's refused changes nothing.
3. Mapping a point back gives me its input, within the tolerance, which is 1e-14 times the map's longer side on each axis. Warping what I get by mapping any position back takes me to the same place, in the same cell and layer.
4. A region with no weight is refused, and a region with any weight at all is accepted.
5. The density that I'm told is the density that the points really have, in a blend too.
6. A merged cell has weight exactly when some layer with a share has weight there, inside its rectangle. If it holds a billionth of the blend's weight or more, its density is the blend's to within one part in a million, and a fainter cell may be rounded up. No weights or shares can make a merge fail.
7. A golden-ratio lattice stays evenly spread: in a region, within each layer of a blend, and across all the layers of a merged blend. That isn't promised for a square grid. Dots are about as even as that lattice on the map's ground, along a street too, wherever it lies. Snapped dots need only be as even as the pixels allow.
8. Every cell and every block gets its fair count of dots, rounded down or up, counting only its cells inside the rectangle. The rounding favors neither heavy cells nor light ones, on either side of a road of any slope. The dots add up to the count that I asked for, or to the region's total over the worth, with a half rounded up.
9. With the same worth and rectangle, an edit to one cell leaves the dots elsewhere exactly where they were, but for three a level at most. An edit outside the rectangle changes no dot.
10. The same size, ground, weights, rectangle and request give the same dots in the same order, whatever edits led there.
11. Snapping adds no dot, drops none and keeps their order. It puts each at the middle of the pixel that it names, which is in the picture. Both `cell_at` of that position and the pixel's middle in whole numbers give the dot's own cell.

## Other rules that a user would notice
- A side has from 1 to 2^32 cells, and needn't be a power of two. A map's weights, or a blend's shares, may add up to the largest Int and no more.
- A map may have no weight at all, so that edits can fill it.
- A rectangle may overhang the map. One that's empty, inside out or wholly off the map is refused as weightless.
- A coordinate of exactly 1 is accepted. As an input it stands for the float just below, and as a position it's in the last cell. Anything outside the unit square, or a NaN, is refused, and one bad input refuses a whole batch.
- A position in a cell of zero weight, or outside the rectangle, has a density of 0.
- An input has 53 bits on each axis, so a cell with less than about 2e-16 of the weight may never get a point. It still reports its density.
- A blend needs one layer with a share. Shares alone decide how many points each layer gets, however heavy its map is. Each layer has its own rectangle, in its own map's cells.
- A fitted `Scale` leaves room for edits to make the total 2,000 times larger.
- If a picture's size is refused, and the worth or count is bad too, the picture is the reason that's given.
- A dot on the line between two pixels is in the right or lower one. On an axis where it's at its cell's middle, it counts as exactly there. Anywhere else it goes by `cell_at` on a map of the picture's size, with the floats' rounding.
- A pixel's middle on the line between two cells is in the right or lower one. If `cell_at` rounds it into the other, neither cell's dots take that pixel. A dot that can't take its pixel moves to the next one on that axis alone, even if the neighboring cell has weight.
