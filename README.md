# pointwarp
Warps evenly spread points onto an editable grid of weights, keeping their even spacing. Use it to aim rays at the bright parts of a sky, or to scatter dots where people live. It reports each point's density, maps points back to their inputs, and can keep to a rectangle, blend several maps or merge them into one. It also makes dot maps whose dots can be counted, and snaps them to a picture's pixels.

Add it to your project with `stet add PATH/TO/THIS/FOLDER local/pointwarp`, and then:

```stet
import local/pointwarp { Blend, Cell, DensityMap, Layer, Point, Rect, Region, Scale }

fn main() {
  // Weights are whole numbers, row by row from the top left.
  var towns = DensityMap(3, 2, [1, 0, 3, 0, 2, 0])
  towns.set(Cell { column: 0, row: 0 }, 3)

  // Inputs and positions are both points of the unit square.
  everywhere = Region.whole(towns)
  sample = everywhere.warp(Point { x: 0.7, y: 0.2 })
  Console.print("column {sample.cell.column}, density {sample.density}")  // column 2, density 2.25
  Console.print(everywhere.unwarp(sample.position).x.to_fixed(9))  // 0.700000000

  // A Scale turns floats into weights.
  brightness = [0.5, 1.5]
  sky = DensityMap(2, 1, Scale.fit(brightness).weights(brightness))

  // Send half of the points to the towns' top row, and half to the sky.
  north = Region.within(towns, Rect { left: 0, top: 0, right: 3, bottom: 1 })
  blend = Blend([Layer { region: north, share: 1 }, Layer { region: Region.whole(sky), share: 1 }])
  Console.print("{blend.warp(Point { x: 0.1, y: 0.5 }).density}")  // 1.75

  // Merge the blend into one map, to keep the two layers' points apart.
  merged = blend.merged()
  Console.print("{merged.width()} by {merged.height()}")  // 6 by 2
  Console.print(Region.whole(merged).warp(Point { x: 0.1, y: 0.2 }).density.to_fixed(2))  // 1.75
}
```

You supply the inputs, such as a lattice or a Sobol sequence. demo/main.stet makes a lattice in four lines and warps it, and draws an island's dot map before and after an edit: `stet build demo/main.stet -o tmp/demo && tmp/demo > tmp/dots.svg`.

## A dot map and its legend
A region makes its own dots, with no inputs from you. Each has a `position` in the unit square, and its `cell`.

```stet
import local/pointwarp { DensityMap, Region }

fn main() {
  people = DensityMap(4, 2, [300, 0, 100, 100, 0, 200, 500, 0])
  dots = Region.whole(people).dots_by_worth(100)

  // Draw each cell's dots side by side. A real map would draw each at its position.
  for row in 0..2 {
    counts = List.filled_by(4, column => {
      dots.count(dot => dot.cell.column == column and dot.cell.row == row)
    })

    Console.print(counts.map(count => "[{"o".repeat(count).pad_end(5)}]").join(""))
  }

  Console.print("o = 100 people, {dots.size} dots in all")
}
```
```text
[ooo  ][     ][o    ][o    ]
[     ][oo   ][ooooo][     ]
o = 100 people, 12 dots in all
```

- **By worth,** the number of dots is the region's total over the worth, to the nearest whole number, with a half rounded up. That may be none.
- **By count,** with `dots_by_count(n)`, you get exactly n, and the legend's worth is `region.total` over n.
- **The counts are fair.** Each cell, and each block of the pyramid, gets its weight over the worth, rounded down or up. Only its cells inside the rectangle count. Any other area, such as a county, adds up the rounding of the blocks that it's made of.
- **Dots by worth stay put.** After an edit to one cell, at most three dots for each level of the pyramid appear or vanish outside it, and the rest are exactly where they were. By count, the worth changes with the total, so any dot may move.
- **The limit** is 2^26 dots, at 32 bytes each. More is refused at once with `:too_many_dots`, a worth below 1 with `:bad_worth`, and a negative count with `:negative_count`.

### Snapping dots to pixels
**To print a raster picture, give its size in pixels,** to `snapped_dots_by_worth` or `snapped_dots_by_count`. You get the same dots in the same order, each with its `pixel`, its `cell`, and a `position` that's the middle of that pixel.

```stet
import local/pointwarp { DensityMap, Picture, Region }

fn main() {
  people = DensityMap(3, 2, [300, 0, 100, 0, 200, 0])
  dots = Region.whole(people).snapped_dots_by_worth(100, Picture { width: 15, height: 10 })
  Console.print(dots.map(dot => "({dot.pixel.column}, {dot.pixel.row})").join(" "))
}
```
```text
(2, 2) (1, 0) (0, 3) (7, 7) (6, 5) (14, 4)
```

- **The picture covers the whole map,** even if the region is a rectangle. Its pixels are numbered from 0 at the top left, and needn't be square.
- **Each side needs at least as many pixels as the map has cells there, and at most 1,000,000.** Any other size is refused with `:bad_picture`, which gives the sizes allowed, even if the request comes to no dots.
- **A dot takes the pixel that it's in,** or the right or lower one if it's on a line. A dot at its cell's middle counts as exactly there, even if its position's rounding says a hair less, so a regular field of dots has no seams.
- **But a dot never leaves its cell.** A pixel that straddles a cell's edge may have its middle in the next cell, which could be empty or outside the rectangle. A dot there takes the next pixel toward its own cell, so it moves by up to one and a half pixels on that axis, and not half of one. With a whole number of pixels to a cell, no pixel straddles an edge.
- **You get the dot's own cell either way,** from `cell_at` or from the pixel in whole numbers, as `(2 * pixel.column + 1) * map.width() / (2 * picture.width)`. A pixel whose middle is on a line belongs to the right or lower cell, and gets no dots if `cell_at` rounds it into the other.
- **Dots that land on one pixel are all kept,** so a coarse picture shows fewer than the legend counts.
- **The cost** doesn't depend on the picture's size. A snapped dot takes 48 bytes, and 32 more while the call runs.

### Dots or a warp?
**Ask for dots if readers will count them, or compare two editions.** A warped lattice is only right on average, so a cell that's worth a dot may get none, and any edit moves every point.

**Warp if you need a density with each point,** or to map back, to use your own inputs, or to add points a few at a time. Dots are listed block by block, so the first half of the list isn't a thinner map. A warp also looks less like a grid: at about one dot to a square cell, dots sit at the cells' middles. An unmerged blend can only warp, so merge it to get dots.

### Choosing the worth for floats
**Put the legend's number through the same scale as the values,** as the demo does: `region.dots_by_worth(scale.weight(100.0))`. A plain 100 would be a hundred of the scale's tiny steps, and be refused as too many dots.
- Keep that scale for edits and for later editions. One that's fitted again may give other weights and another worth, and then the dots aren't promised to stay put.
- A scale rounds up, so a fair count that's whole in your floats may be a hair off in the weights. If your values are whole numbers, use them as the weights, with no scale.
- A merged map has no scale, and its total is about 2^52. If it stands for a million people, a dot of 100 is worth `merged.total() / 10_000`.

### How even the dots are
These are the fractions that were crowded, as the next section defines it. They're measured on the ground, where the cells are squares unless the map was merged.

| Map | Dots | Dots crowded | Warped lattice crowded |
|-|-|-|-|
| One cell | 3,000 | 0% | 0% |
| A hill, 32 by 32 | 300, 3,009 or 29,286 | 0% | under 1% |
| Flat, 256 by 256 | 328, 1,311 or 6,554 | 0% | 0% |
| A ring, 200 by 200 | 2,000 | 2% | 5% |
| A thin slanting line, 200 by 200 | 2,000 | 3% | 11% |
| Noise, 200 by 200 | 2,000 | 5% | 3% |
| A town's grid of streets, 512 by 512 | 4,233 | 2% | 0% |
| The hill, merged with a lane of 1 by 7 | 3,000 | under 1% | under 1% |
| Flat grids of 360 by 180 and 360 by 181, merged | 5,000 | 1% | 0% |

These are the worst that a search found, at counts from 200 up in steps of 5%. Streets were 1,024 cells long, across and upright, at every place across a line between blocks. Each merge was tried with 28 other layers, which stretch its cells up to 181 times.

| Map | Mean | Worst | Where | Warped lattice there |
|-|-|-|-|-|
| The noise | 6% | 11% | 9,948 dots | 5% |
| The thin slanting line | 6% | 19% | 220 dots | 18% |
| The town's streets | 3% | 11% | 2,199 dots | 0% |
| A street two cells wide | 0% | 0% | | |
| A strip up to 16 wide, on one side of a line | 2% | 14% | 11 wide, 353 dots | 0% |
| A street up to 16 wide, across a line | 5% | 22% | 11 cells on one side and 3 on the other, 448 dots | 0% |
| The hill, merged | under 1% | 8% | With 181 by 2, 689 dots | 0% |
| Flat, 12 by 6, merged | under 1% | 13% | With 181 by 2, 388 dots | 0% |
| Noise, 32 by 32, merged | 7% | 22% | With 181 by 2, 210 dots | 15% |

A street is at its worst when a line between blocks cuts it unevenly. Neither side's dots may depend on the other's weights, or they wouldn't stay put after an edit.

### How many dots light cells get
The rounding favors neither heavy cells nor light ones, but it takes some hundreds of dots to even out. In each of these maps, cells of weight 1 hold a tenth of the weight, and cells of weight 9 the rest. The roads had 981 slopes, with the light cells on either side, and these are the worst of them.

| Map | Dots | In the light cells |
|-|-|-|
| A checkerboard, 256 by 256 | 3,277 | 10.3%, or 9.7% with the colors swapped |
| A board of 8 squares by 8, each of 4 cells by 4 | 155 | 5%, or 15% with the colors swapped |
| A road 4,096 cells long | 3,413 | From 8.2% to 11.8% |
| The same | 1,024 | From 7% to 13% |
| The same | 315 | From 5% to 17% |

## How even the points stay
The warp stretches its inputs, so it can only keep a spacing that survives stretching. Here a point is *crowded* if another is within half of the local spacing, as about half of all random points are.
- **Use a golden-ratio lattice, as the demo does, and not a square grid.** The lattice keeps its spacing between the seams, and in each layer of a blend, whatever its share. A square grid falls into lines of close points once it's stretched about four times more one way than the other, as it is by a narrow bright band, or in a layer with a quarter of the shares or less. A layer that's narrower than one of the grid's columns may get no points at all.
- **Merge a blend to keep one layer's points away from another's.** With the blend's own `warp`, the points of layers that overlap can be as close as random ones, or closer, and a lattice doesn't help. Two equal layers of one map crowd 12% of a lattice of 2,000 points, and 98% of one of 3,000. Given a 56 by 56 grid, they put every point on top of another. A merged blend is as even as any one map: two layers of a smooth hill crowd under 1% of either lattice.
- **There are seams between blocks,** where neighbors end up closer or further apart. Of 2,000 lattice points, they crowd under 2% on a smooth hill, under 5% on a ring or a noisy map, and 11% on a thin slanting line.

## When to merge a blend
**Merge it if its layers overlap and the spacing matters,** as it does in a dot map. `blend.merged()` returns an ordinary map, which you can warp in a batch, keep to a rectangle, map back with no layer, edit or blend again. It's a copy, so merge again to follow an edit to a layer's map.

**Use the blend's own calls if its maps change often, or their sizes don't fit together,** or if you need to know which layer a point came from. Making a blend reads none of the cells.

- **Ground.** A merged map covers the ground of its first layer that has a share: that layer's whole map, with its cells as squares. If that map was itself merged, its ground carries over. Dots are evenly spread on that ground, in a rectangle and after edits too. **So put first the layer that has the shape that you'll draw,** such as your base map, and not a lane of 1 by 7. Nothing but dots depends on the ground, and the cells of a map that wasn't merged are squares.
- **Size.** The merged map's width is the least common multiple of the widths of the layers' maps, and likewise its height. Only layers with a share count. A layer's whole map does, however small its rectangle is.
- **Limit.** A merge is refused at once, with `:too_large`, if its map would have more cells than both 2^26 (8192 by 8192) and the largest of those maps. So 4096 by 2048 merges with 64 by 32, but 1920 by 1080 doesn't with 1024 by 1024.
- **Density.** It's the blend's to within one part in a million, in every cell that holds a billionth of the weight or more. A fainter cell may be rounded up, and never to zero.
- **Edits.** The merged weights add up to about 2^52, whatever the layers' did, so choose an edit's weight as a fraction of `merged.total()`. There's room to make the total 2,000 times larger. Past 2^32 cells, the total grows to keep the density right, and leaves less room.
- **Cost.** A merge takes about 20 ns for each merged cell, and 10 ns more for each layer, or about 3 seconds for two layers at the limit. While it runs, it needs 8 bytes a cell on top of the new map.

## How exact a Scale is
A `Scale` rounds each value up to a whole number of steps, and a step is about 2e-16 to 4e-16 of the total that it was fitted to.
- **Values below one step all get the same weight, with no warning.** That matters once they're all that's left, in a rectangle or after an edit. Beside 1e18, the values 1 and 9 get as many points as each other. The density that you're told is still the points' real one. To follow such values, give them a map and a scale of their own.
- **To blend maps by their weight, fit one scale to all of their values,** and pass each region's total as its share. If each map has its own scale, their totals are within a factor of two, however bright they are.
- **If a map starts empty, fit its scale to the total that you expect,** as in `Scale.fit([1e6])`. One that's fitted to zeros assumes a total near 1, and refuses a value of 2,048.

## The calls
| Call | What it does |
|-|-|
| `DensityMap(width, height, weights)` | Builds the pyramid of subtotals. |
| `map.set(cell, weight)` | Edits a cell, and one subtotal in each level. |
| `map.weight(cell)`, `map.subtotal(level, block)`, `map.total()` | Read the pyramid. A block of level n covers 2^n cells by 2^n. |
| `map.cell_at(position)` | Returns the cell that a position is in. |
| `Region.whole(map)`, `Region.within(map, rect)` | Choose the cells that points may land in. A rectangle leaves out its `right` and `bottom`. |
| `region.warp(input)`, `region.warp_all(inputs)` | Return each point's position, cell and density. |
| `region.density(position)` | Returns the density per unit of area, which is 1 all over a map of equal weights. |
| `region.unwarp(position)` | Returns the input, to within `map.tolerance()`, which is 1e-14 times the map's longer side. It refuses a position in a cell that no input leads to. |
| `region.dots_by_worth(worth)`, `region.dots_by_count(count)` | Return a dot map, as each dot's position and cell. |
| `region.snapped_dots_by_worth(worth, picture)`, `region.snapped_dots_by_count(count, picture)` | Return the same dots at the middles of a picture's pixels, as each one's pixel, position and cell. |
| `Blend(layers)` | Mixes regions by their shares. Their maps may have different sizes. It has `warp`, `density` and `unwarp(layer, position)`. |
| `blend.merged()` | Returns one map that has the blend's density. |
| `Scale.fit(values)` | Chooses a scale for floats. It has `weights(values)`, and `weight(value)` for an edit. |

A call that's refused fails with a `Problem`. A region borrows its map, so the compiler won't let you use one that's older than an edit. A position can be very near its cell's edge, so if you round it, as to an F32, go by `sample.cell`.

On a map of 4096 by 2048, bench/main.stet measured about 0.2 µs for an edit, 0.9 µs for `warp`, 0.2 µs a point for `warp_all`, 0.2 µs a dot for a million dots, snapped or not, and 80 µs to make a large rectangle's region, which is worth keeping. A square map takes about 11 bytes a cell.

## What's proved
These hold for every map and input, with the floats' rounding counted. A cell's *share* is its weight over its region's total. In a blend, that's multiplied by its layer's fraction of the shares.

**Where points land**
- No point lands in a cell of zero weight or outside its region's rectangle, and none comes from a layer with no share. Every input in the unit square is accepted.
- A region is refused exactly when its cells have no weight, and its total is their exact sum.
- `warp_all` gives each input, in order, the very sample that `warp` does. So all that's said here of `warp` is true of it too.

**Subtotals**
- Every block on the map has a subtotal, at every level. After any edit, each is the exact sum of its cells.
- An edit changes just its own cell, and one that's refused changes nothing.

**Densities**
- A region's density is the cell's share over the cell's area, with a relative error of at most 1e-14. A blend's is the sum of its layers' densities, each times its fraction of the shares, with a further 1e-14 for each layer.
- A sample's density is what `density` gives for its position. It's finite and more than zero, in a blend too, so you can divide by it.
- Points land as often as that says. The inputs that lead to a cell make one rectangle, which is stretched evenly over the cell, and whose area is the cell's share to within 5e-13. In a blend, add 2e-14 for each earlier layer. That error is absolute, so this says little about a cell whose share is near 1e-12 or less. It leaves out inputs with a coordinate of exactly 1.

**Mapping back**
- A point from a region's or a blend's `warp` maps back to its input, to within 1e-14 times its map's longer side. In a blend, map it back through the layer that it came from.
- A position that's mapped back and warped again is in the same cell, and in a blend comes through the same layer.
- A position can always be mapped back if its cell's share is at least 1e-12. In a blend, that's for the first layer: the second's cells need 2e-12, the third's 3e-12, and so on.
- Warping such a position's input brings it back to where it was. On each axis, it's off by at most 1e-14, plus the cell's side times 1e-14 / share.

**Merging**
- A merged map's sides are the least common multiples, and it's within the size limit.
- It has the ground of its first layer that has a share, and an edit keeps a map's ground. That its dots are even there is only tested.
- A merged cell has weight exactly when a layer with a share has weight there, inside its rectangle.
- The next three are proved for a merged map of up to 2^27 cells and a blend of up to 65,536 layers, if cells times layers is at most 2^36. That allows 1,024 layers at 8192 by 8192.
  - A merge that's within the size limit succeeds, whatever the weights and shares.
  - At the middle of each cell, the merged map's density is the blend's to within one part in a million. A cell with less than a billionth of the weight may be rounded up, but no further than to a billionth, within the same error.
  - There's room for edits to make the total 2,000 times larger.

**Dots, without a picture**
- There are exactly as many as were asked for, or as the worth comes to. A request is refused exactly when its worth is below 1, its count is negative or it comes to more than 2^26 dots.
- Every cell and every block gets its fair count, rounded down or up, and exactly that if it's whole. Which way each is rounded isn't proved, so many light cells may together get far more or fewer dots than they're due.
- Each dot is inside the cell that it names, which has weight and is inside the rectangle. How far it is from the other dots isn't proved.
- With the same worth and rectangle, an edit to one cell makes at most three dots appear or vanish outside it for each level above the cells. The others keep their exact positions. An edit outside the rectangle leaves the same dots by worth, in the same order.

**Snapped dots**
- A request is refused exactly when its picture's size isn't allowed, or it would be refused without a picture.
- There's one for each dot that you'd get without a picture, in the same order and with the same cell. So the counts are just as fair.
- Each position is the middle of the pixel that it names, and that pixel is in the picture.
- `cell_at` puts that position in the dot's cell, which has weight and is inside the rectangle. So does working out the pixel's middle in whole numbers.
- On each axis, a dot at its cell's middle takes the pixel that has that exact middle, or the right or lower one if it's on a line.
- Any other dot takes the pixel that it was in, by the floats' rounding, unless `cell_at` or whole numbers put that pixel's middle in another cell. Then it takes the next one toward its own.
- A dot that an edit leaves where it was keeps its pixel in the same picture.

**The rest**
- A `Scale` turns only zero into zero.
- No call panics, so no index or sum goes out of range, and no rule is left to be checked at run time. Running out of memory isn't covered. To prove this in your own program, put `claim never panics` on the function that calls the package. Stet can't yet release a caller that says `must not panic`, though `must only panic explicitly` works.

The rules that take several calls to state are in core/laws/, and the others are at the top of their functions.

## What's only tested
- Evenly spread inputs stay evenly spread, in a region, within each layer of a blend and across the layers of a merged one, with the limits above. The proof only covers the even stretch inside one cell, and not the distance to the next cell's points.
- Dots are evenly spread on the ground, on streets and merged maps too, and light cells get their share of them, with the limits above.
- The same size, ground, weights, rectangle and request give the same dots in the same order, whatever edits led there.
- Dots keep their places from one version to the next, unless a change means to move them. Five dot maps are pinned by their checksums.
- A position can be mapped back, and returns close to where it was, for shares from 1e-12 down to 1e-14.
- A `Scale` keeps its values' proportions to within a step, accepts the values that it was fitted to, and leaves room for edits.
- Which `Problem` a refusal gives.

A merge that's larger than its proofs cover uses the same code, but its success, density and room for edits are neither proved nor tested.
