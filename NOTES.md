# Notes

## Open questions about the spec
- **May a rectangle cut through a cell?** I assumed not. A rectangle is made of whole cells, which keeps its total exact.
- **What is a weight?** An exact sum rules out floats, so a weight is a whole number, and floats are converted on the way in.
- **May a float that's too faint for its scale be rounded up?** I assumed so, though all such values then weigh the same, and a rectangle that holds only those is filled evenly. Refusing them would refuse the tails of an ordinary bell curve, and wider weights would double a map's memory and only move the limit.
- **What is the tolerance?** The spec gives none. It's 1e-14 times the map's longer side, on each axis, since a position has fewer bits left for its place in a cell when there are more cells.
- **How does a point of a blend map back?** Where maps overlap, a position has one input for each of them. So a point says which layer it came from, and mapping it back takes that layer too.
- **Must a blend keep the points of different layers apart?** I assumed not. Each layer steers its own points, so where layers overlap, their points can be more crowded than random ones, even from a golden-ratio lattice. Keeping them apart would take one pyramid for the whole blend, built again after each edit, and a point would no longer come from one layer.
- **Does a square grid count as evenly spread?** Only while the warp stretches it less than about four times more one way than the other. A narrow bright band, or a layer with a small share, turns it into lines of close points. I assumed that callers who need the spacing pass a golden-ratio lattice.

## Rules that must always hold
1. No point lands in a cell of zero weight.
2. No point lands outside the rectangle that I asked for.
3. After any edit, each subtotal is the exact sum of its cells, and an edit that's refused changes nothing.
4. Mapping a point back gives me its input, within the tolerance. Warping what I get by mapping any position back takes me to the same place, in the same cell and layer.
5. A region with no weight is refused, and a region with any weight at all is accepted.
6. The density that I'm told is the density that the points really have, in a blend too.
7. Evenly spread inputs stay evenly spread, in a region and within each layer of a blend.

## Other rules that a user would notice
- A side has from 1 to 2^32 cells, and needn't be a power of two. A map's weights, or a blend's shares, may add up to the largest Int and no more.
- A map may have no weight at all, so that edits can fill it. It's the region that's refused.
- A rectangle may overhang the map. One that's empty, inside out or wholly off the map is refused as weightless.
- A coordinate of exactly 1 is accepted. As an input it stands for the float just below, and as a position it's in the last cell. Anything outside the unit square, or a NaN, is refused.
- A position in a cell of zero weight, or outside the rectangle, has a density of 0, and can't be mapped back.
- One bad input refuses a whole batch.
- An input has 53 bits on each axis, so a cell with less than about 2e-16 of the weight may never get a point. It still reports its density, but if no input leads there, its positions can't be mapped back.
- A blend needs one layer with a share. Shares alone decide how many points each layer gets, however heavy its map is.
- Each layer of a blend has its own rectangle, in its own map's cells.
- A `Scale` rounds up, and leaves room for edits to make the total 2,000 times larger.
