# pointwarp
This package makes points follow a grid of weights while they stay evenly spread. Use it to aim rays at the bright parts of a sky, or to scatter dots where people live. It can warp points that you supply, and it can make a dot map, in which each dot stands for so much weight.

Add it to your project with `stet add PATH/TO/THIS/FOLDER local/pointwarp`.

## Warping points
A *map* is a grid of cells whose weights are whole numbers. A *region* is the part of a map that points may land in, which is all of it or a rectangle of cells. A region warps an *input* to a *position* on the map, and both are points of the unit square.

```stet
import local/pointwarp { Cell, DensityMap, Point, Rect, Region }

fn main() {
  // The weights go row by row from the top left, and you can edit them.
  var towns = DensityMap(3, 2, [1, 0, 3, 0, 2, 0])
  towns.set(Cell { column: 0, row: 0 }, 3)

  everywhere = Region.whole(towns)
  sample = everywhere.warp(Point { x: 0.7, y: 0.2 })
  Console.print("column {sample.cell.column}, density {sample.density}")
  Console.print("it came from x = {everywhere.unwarp(sample.position).x.to_fixed(9)}")

  // These inputs make a golden-ratio lattice.
  lattice = List.filled_by(100, i => {
    Point { x: (F64(i) + 0.5) / 100.0, y: (F64(i) * 0.6180339887498949).floor_mod(1.0) }
  })

  north = Region.within(towns, Rect { left: 0, top: 0, right: 3, bottom: 1 })
  samples = north.warp_all(lattice)
  Console.print("{samples.count(each => each.cell.column == 0)} of 100 land in column 0")
}
```
```text
column 2, density 2.25
it came from x = 0.700000000
50 of 100 land in column 0
```

**Use a lattice like that one, and not a square grid.** A square grid falls into lines once it's stretched about four times more one way than the other, as it is by a narrow bright band.

A position can be very near its cell's edge, so if you round it, as to an F32, go by `sample.cell`.

## Making a dot map
A region makes its own dots, each with a `position` and a `cell`. Ask for them by the *worth* of one dot, or by their count. If you give a picture's size, you get the same dots in the same order, each *snapped* to the middle of a pixel.

```stet
import local/pointwarp { DensityMap, Picture, Region }

fn main() {
  people = DensityMap(3, 2, [300, 0, 100, 0, 200, 0])
  region = Region.whole(people)

  // One dot stands for 100 people.
  dots = region.dots_by_worth(100)
  Console.print(dots.map(dot => "({dot.cell.column}, {dot.cell.row})").join(" "))

  snapped = region.snapped_dots_by_worth(100, Picture { width: 15, height: 10 })
  Console.print(snapped.map(dot => "({dot.pixel.column}, {dot.pixel.row})").join(" "))
}
```
```text
(0, 0) (0, 0) (0, 0) (1, 1) (1, 1) (2, 0)
(2, 2) (1, 0) (0, 3) (7, 7) (6, 5) (14, 4)
```

**Choose dots if readers will count them, or compare two editions.** Each cell gets its *fair count*, which is its weight over the worth, rounded down or up. After an edit, nearly all the dots by worth in other cells stay put. A warp is only right on average, and any edit moves every point.

**Choose a warp if you need densities, or want to add points a few at a time.** The first half of a list of dots covers only part of the map. Dots can also look like a grid, since at about one to a square cell they sit at the cells' middles.

- By worth, you get the region's total over the worth, to the nearest whole number, with a half rounded up. That may be none. By count, the worth is `region.total` over the count, so an edit may move any dot.
- A worth below 1, a negative count and a request for more than 2^26 dots are each refused at once, with their own reason.
- A picture covers the whole map, even for a rectangle. Its pixels are numbered from 0 at the top left, and needn't be square.
- Each side of a picture needs at least as many pixels as the map has cells there, and at most 1,000,000. Any other size is refused with the sizes allowed, even for no dots.
- A snapped dot takes the pixel that it's in, unless that pixel's middle is in another cell. Then it takes the next pixel toward its own cell, and moves by up to one and a half pixels. That can't happen with a whole number of pixels to a cell.
- Dots that land on one pixel are all kept, so a coarse picture shows fewer than the legend counts.

The demo draws both dots and warped points. Run it with `stet build demo/main.stet -o tmp/demo && tmp/demo > tmp/dots.svg`.

## The calls
A map keeps a pyramid of subtotals. Level 0 is the cells, and a *block* of level n covers 2^n cells by 2^n.

| Call | What it does |
|-|-|
| `DensityMap(width, height, weights)` | Builds a map. |
| `map.set(cell, weight)` | Edits a cell, and one subtotal in each level. |
| `map.weight(cell)`, `map.subtotal(level, block)`, `map.total()` | Read the pyramid. |
| `map.cell_at(position)` | Returns the cell that a position is in. |
| `Region.whole(map)`, `Region.within(map, rect)` | Make a region. A rectangle leaves out its `right` and `bottom`. |
| `region.warp(input)`, `region.warp_all(inputs)` | Return each point's position, cell and density. |
| `region.density(position)` | Returns the density per unit of area, which is 1 all over a map of equal weights. |
| `region.unwarp(position)` | Returns the input, to within `map.tolerance()`. It refuses a position in a cell that no input leads to. |
| `region.dots_by_worth(worth)`, `region.dots_by_count(count)` | Return a dot map. |
| `region.snapped_dots_by_worth(worth, picture)`, `region.snapped_dots_by_count(count, picture)` | Return a dot map with each dot's `pixel`. |
| `Scale.fit(values)` | Chooses a scale for floats. It has `weights(values)` and `weight(value)`. |
| `Blend(layers)` | Mixes regions. It has `warp`, `density`, `unwarp(layer, position)` and `merged()`. |

A call that's refused fails with a `Problem`. A region borrows its map, so make a new one after an edit. NOTES.md has the rules for edge cases.

## Using floats as weights
A `Scale` rounds each float up to a whole number of steps, and a step is about 2e-16 to 4e-16 of the total that it was fitted to. If your values are whole numbers, you don't need one.

- Put edits and a dot's worth through the same scale as the values, as in `region.dots_by_worth(scale.weight(100.0))`. The rounding can leave a fair count a hair off a whole number.
- You can't save a `Scale`, and one that's fitted to other values may move the dots. For later editions, fit it to the same constant in each run, as in `Scale.fit([1e6])`.
- If a map starts empty, fit its scale to the total that you expect. One that's fitted to zeros assumes a total near 1, and refuses a value of 2,048.
- Values below one step all get the same weight, with no warning. Beside 1e18, the values 1 and 9 get as many points as each other. To follow such values, give them their own map and scale.

## Blending and merging maps
A *blend* sends points to several regions, called its *layers*, in proportion to their *shares*. Their maps may have different sizes. *Merging* a blend makes one ordinary map that has its density.

```stet
import local/pointwarp { Blend, DensityMap, Layer, Point, Region, Scale }

fn main() {
  towns = DensityMap(3, 2, [3, 0, 3, 0, 0, 0])
  brightness = [0.5, 1.5]
  sky = DensityMap(2, 1, Scale.fit(brightness).weights(brightness))

  blend = Blend([towns, sky].map(map => Layer { region: Region.whole(map), share: 1 }))
  sample = blend.warp(Point { x: 0.1, y: 0.5 })
  Console.print("layer {sample.layer}, density {sample.density}")

  merged = blend.merged()
  density = Region.whole(merged).density(sample.position)
  Console.print("{merged.width()} by {merged.height()}, density {density.to_fixed(2)}")
}
```
```text
layer 0, density 1.75
6 by 2, density 1.75
```

**Use the blend itself if its maps change often, or you need each point's layer.** Making a blend reads no cells, but its `warp` takes time for every layer at every point. To blend maps by their weight, fit one scale to all their values, and pass each region's total as its share.

**Merge it if you want dots, or if its layers overlap and the spacing matters.** A blend's own `warp` doesn't keep one layer's points away from another's.

- Put first the layer that has the shape that you'll draw. Dots are evenly spread on a map's *ground*, which is the shape that it covers, and nothing else depends on that. The cells of a map that wasn't merged are squares there. A merged map takes the ground of its first layer that has a share, whatever that layer's rectangle, and keeps it through edits and further merges.
- The merged width is the least common multiple of the widths of the layers' whole maps, and likewise the height. Only layers with a share count. So a merged map may need a far larger picture than its layers do: 360 by 180 with 360 by 181 needs 32,580 pixels down.
- A merge is refused at once if it would have more cells than both 2^26 and the largest of those maps. So 4096 by 2048 merges with 64 by 32, but 1920 by 1080 doesn't with 1024 by 1024.
- The merged weights add up to about 2^52, so choose an edit or a worth as a fraction of `merged.total()`. Edits can make that total 2,000 times larger, or less than that past 2^32 cells.
- A merged map is a copy, so an edit to it or to a layer leaves the other alone. Merging again after an edit to a layer, at fixed shares, can move nearly every dot.

## How even the results are
A point is *crowded* if another is within half of the local spacing, as about half of all random points are. Crowding comes from the seams between blocks. These figures are measurements and not bounds, and dots are measured on the ground.

| Map | Warped lattice crowded | Dots crowded | Worst found for dots |
|-|-|-|-|
| A smooth hill | under 1% | 0% | 8%, if a merge stretches its cells |
| A ring | 5% | 2% | |
| Noise | 3% | 5% | 11%, or 22% if a merge stretches its cells |
| A thin slanting line | 11% | 3% | 19% |
| A town's grid of streets | 0% | 2% | 11% |
| A street up to 16 cells wide | 0% where dots did worst | 2% to 5% on average | 14%, or 22% if a line between blocks cuts it unevenly |

The first five maps had 2,000 to 5,000 points, and the search for the worst tried counts from 200 up. Other maps can do worse. On a 1024 by 1024 map of max(8 − |column − row|, 0), over a quarter of 300 lattice points or dots are crowded.

In a blend that isn't merged, two equal layers of one map crowd 12% of a lattice of 2,000 points, and 98% of one of 3,000. A square grid is stretched into lines in a layer with a quarter of the shares or less, and may miss a small layer altogether.

The rounding of dots favors neither heavy cells nor light ones, but it takes many dots to even out. Light cells that held a tenth of the weight got 8% to 12% of about 3,400 dots, and 5% to 17% of 150 to 315 dots.

## Time and memory
On a map of 4096 by 2048, bench/main.stet measured about 0.9 µs for `warp`, and 0.2 µs for an edit, a point of `warp_all` or a dot, snapped or not. A large rectangle's region took 80 µs to make, so it's worth keeping. A merge takes about 20 ns for each merged cell, and 10 ns more for each layer.

A square map takes about 11 bytes a cell, and a merge needs 8 more while it runs. A dot takes 32 bytes. A snapped dot takes 48, and 32 more while the call runs, whatever the picture's size.

## What's proved
These hold for every map and input, with the floats' rounding counted. A cell's *portion* is its weight over its region's total, times its layer's fraction of the shares in a blend.

**Maps and regions**
- Every block has a subtotal, which is the exact sum of its cells after any edit. An edit changes just its own cell, and one that's refused changes nothing.
- A region is refused exactly when its cells have no weight, and its total is their exact sum.

**Warping**
- Every input in the unit square is accepted. No point lands in a cell of zero weight or outside its rectangle, and none comes from a layer with no share.
- `warp_all` gives each input, in order, the very sample that `warp` does.
- A region's density is the cell's portion over its area, with a relative error of at most 1e-14. A blend's density is the average of its layers' densities, weighted by their shares, with a further 1e-14 for each layer. A sample has its position's density, which is finite and more than zero.
- The inputs that lead to a cell make one rectangle, which is stretched evenly over the cell. Its area is the cell's portion to within 5e-13, plus 2e-14 for each earlier layer of a blend. That says little about a portion near 1e-12 or less, and leaves out inputs with a coordinate of exactly 1.

**Mapping back**
- A warped point maps back to its input, through its own layer in a blend, to within 1e-14 times its map's longer side.
- A position that's mapped back and warped again is in the same cell and layer.
- A position can be mapped back if its cell's portion is at least 1e-12, or n times that in a blend's nth layer. Warping it again misses by at most 1e-14, plus the cell's side times 1e-14 over its portion, on each axis.

**Merging**
- A merged map has the size and ground given above, within the limit on its cells, and an edit keeps its ground.
- A merged cell has weight exactly when a layer with a share has weight there, inside its rectangle.
- A merge within the limit succeeds, and leaves the room for edits given above. At each cell's middle, its density is the blend's to within one part in a million, except that a cell with under a billionth of the weight may be rounded up as far as that. These three are proved for up to 2^27 cells and 65,536 layers, if cells times layers is at most 2^36. For a larger merge they're neither proved nor tested.

**Dots**
- There are exactly as many as the request comes to, and it's refused in just the cases given above.
- Each dot is inside the cell that it names, which has weight and is inside the rectangle.
- Every cell and every block gets its fair count, for its cells inside the rectangle. Any other area, such as a county, adds up the rounding of its blocks.
- With the same worth and rectangle, an edit to one cell makes at most three dots appear or vanish outside it for each level above the cells. The others keep their exact positions. An edit outside the rectangle changes no dot by worth, nor their order.
- Snapping keeps the dots' number, order and cells. Each position is the middle of a pixel in the picture, chosen as this page and NOTES.md say. Both `cell_at` and whole numbers, as in `(2 * pixel.column + 1) * map.width() / (2 * picture.width)`, put that middle in the dot's cell. A dot that an edit leaves in place keeps its pixel.

**The rest**
- A `Scale` turns only zero into zero.
- No call panics, unless memory runs out. To prove that in your own program, put `claim never panics` on the function that calls the package. Stet can't yet release a caller that says `must not panic`, though `must only panic explicitly` works.

## What's only tested
- Warped points and dots are evenly spread, and light cells get their part of the dots.
- The same size, ground, weights, rectangle and request give the same dots in the same order, whatever edits led there.
- Dots keep their places from one version of the package to the next. Nine dot maps are pinned by their checksums.
- A position can be mapped back, and returns close to where it was, for portions from 1e-12 down to 1e-14.
- A `Scale` keeps its values' proportions to within a step, accepts the values that it was fitted to, and leaves room for edits.
- Each refusal gives the right `Problem`.

## Working on the package
The code is in core/, with each claim at the top of its function. The rules that take several calls to state are in core/laws/, and the steps of their proofs are in core/lemmas/. `stet prove` proves them all.

The folder tests/ has the tests that `stet test` runs, and tests/helpers/ has the slow model, generators, sample maps and measure of crowding that they share. The folder test/ has programs that check maps of a real size, up to the limits. `stet test --scripts` runs those too.
