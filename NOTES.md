# Notes

## Open questions about the spec
- **May a rectangle cut through a cell?** I assumed not. A rectangle is made of whole cells, which keeps its total exact.
- **What is a weight?** An exact sum rules out floats, so a weight is a whole number, and floats are converted on the way in.
- **What is the tolerance?** The spec gives none. It's 1e-14 times the map's longer side, on each axis, since a position has fewer bits left for its place in a cell when there are more cells.
- **How does a point of a blend map back?** Where maps overlap, a position has one input for each of them. So a point says which layer it came from, and mapping it back takes that layer too.

## Rules that must always hold
1. No point lands in a cell of zero weight.
2. No point lands outside the rectangle that I asked for.
3. After any edit, each subtotal is the exact sum of its cells, and an edit that's refused changes nothing.
4. Mapping a point back gives me its input, within the tolerance.
5. A region with no weight is refused, and a region with any weight at all is accepted.
6. The density that I'm told is the density that the points really have, in a blend too.
7. Evenly spread inputs stay evenly spread.
