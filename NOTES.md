# Notes

## Open questions about the spec
None.

## Rules that must always hold
1. No point or dot lands in a cell of zero weight.
2. No point or dot lands outside the rectangle that I asked for.
3. After any edit, each subtotal is the exact sum of its cells, and an edit that's refused changes nothing.
4. Mapping a point back gives me its input, within the tolerance, which is 1e-14 times the map's longer side on each axis. Warping what I get by mapping any position back takes me to the same place, in the same cell and layer.
5. A region with no weight is refused, and a region with any weight at all is accepted.
6. The density that I'm told is the density that the points really have, in a blend too.
7. Evenly spread inputs stay evenly spread: in a region, within each layer of a blend, and across all the layers of a merged blend, as on any one map. That's promised for a golden-ratio lattice, and not for a square grid.
8. A cell of a merged map has weight exactly when some layer with a share has weight there, inside its rectangle.
9. A merged map's density is the blend's to within one part in a million, in every cell that holds a billionth of the blend's weight or more. A fainter cell may be rounded up, but never to zero.
10. Every cell and every block gets its fair count of dots, rounded down or up, counting only its cells inside the rectangle. The dots add up to the count that I asked for, or to the region's total over the worth, with a half rounded up.
11. With the same worth and rectangle, an edit to one cell leaves the dots elsewhere exactly where they were, but for three a level at most. An edit outside the rectangle changes no dot.
12. The same size, ground, weights, rectangle and request give the same dots in the same order, whatever edits led there.
13. Dots are about as evenly spread as a warped lattice on the map's ground, along a street too, wherever it lies. Their rounding favors neither heavy cells nor light ones, on either side of a road of any slope. Snapped dots need only be as even as the pixels allow.
14. A snapped dot's position is the middle of the pixel that it names, and that pixel is in the picture. Both `cell_at` of that position and the pixel's middle in whole numbers give the dot's own cell.
15. Snapping adds no dot, drops none, keeps their order and leaves each in its cell. So rules 1, 2 and 10 to 12 hold for snapped dots too, with the same picture.

## Other rules that a user would notice
- A weight is a whole number, so that sums are exact. A `Scale` converts floats on the way in.
- A side has from 1 to 2^32 cells, and needn't be a power of two. A map's weights, or a blend's shares, may add up to the largest Int and no more.
- A map may have no weight at all, so that edits can fill it. It's the region that's refused.
- A rectangle is made of whole cells, and may overhang the map. One that's empty, inside out or wholly off the map is refused as weightless.
- A coordinate of exactly 1 is accepted. As an input it stands for the float just below, and as a position it's in the last cell. Anything outside the unit square, or a NaN, is refused.
- A position in a cell of zero weight, or outside the rectangle, has a density of 0, and can't be mapped back.
- One bad input refuses a whole batch.
- An input has 53 bits on each axis, so a cell with less than about 2e-16 of the weight may never get a point. It still reports its density, but if no input leads there, its positions can't be mapped back.
- A blend needs one layer with a share. Shares alone decide how many points each layer gets, however heavy its map is.
- Each layer of a blend has its own rectangle, in its own map's cells.
- A blend's point says which layer it came from, and mapping it back takes that layer too. A merged map needs no layer.
- A `Scale` rounds up, even a value that's below one step, and leaves room for edits to make the total 2,000 times larger. A merged map has the same room, up to 2^32 cells. Past that its density matters more, and the room shrinks.
- A merged map's width is the least common multiple of the widths of the layers' maps, and likewise its height. Only layers with a share count, and their whole maps do, whatever their rectangles.
- A merged map covers the ground of its first layer that has a share: that layer's whole map, whatever its rectangle, with its cells as squares. If that map was merged, its ground carries over. An edit keeps the ground, and only dots go by it. Any other map's cells are squares.
- A merge is refused if its map would have more cells than both 2^26 and the largest of those maps, before that memory is taken. No weights or shares can make it fail.
- A merged map is an ordinary map. It doesn't borrow the layers' maps, and an edit to either leaves the other alone.
- A worth below 1, a negative count, or a request that comes to more than 2^26 dots is refused before the memory is taken, each with its own reason. A request that comes to no dots isn't refused.
- A region with no weight is still refused, so it can't be asked for dots.
- A dot's position is a point of the unit square, as a sample's is.
- Dots are listed block by block, so the first part of the list covers only part of the map.
- A picture covers the whole map, whatever the rectangle. Each side has from as many pixels as the map has cells there, up to 1,000,000, so a map with a longer side than that has no picture.
- A picture of any other size is refused with the sizes allowed, even if the request comes to no dots. If the worth or count is bad too, the picture is the reason that's given.
- A snapped dot takes the pixel that it's in, unless `cell_at` or whole numbers put that pixel's middle in another cell, even one with weight. Then it takes the next pixel toward its own cell, on that axis alone. Dots that land on one pixel are all kept.
- A pixel's middle on the line between two cells is in the right or lower one. If `cell_at` rounds it into the other, neither cell's dots take that pixel.
- A dot on the line between two pixels is in the right or lower one. On an axis where it's at its cell's middle, it counts as exactly there. Anywhere else it goes by `cell_at` on a map of the picture's size, with the floats' rounding.
