part of blend

proof fn still_fits(
  blend: Blend,
  count: Size,
  width: Side,
  height: Side,
  wider: Side,
  taller: Side,
) {
  require count <= blend.layers.size, blend.fits(count, width, height)
  require wider % width == 0, taller % height == 0
  claim blend.fits(count, wider, taller) by {
    prove every i in 0..count {
      map = blend.layers[i].region.map
      if blend.layers[i].share != 0 { wider % map.width() == 0 and taller % map.height() == 0 }
    } by {
      if blend.layers[i].share != 0 {
        divides_a_multiple(blend.layers[i].region.map.width(), width, wider)
        divides_a_multiple(blend.layers[i].region.map.height(), height, taller)
      }
    }
  }
}
