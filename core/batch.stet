// Warps many points at once.
part of region

// Gives the same samples as warp. It's faster on a large map, because a batch of points goes down
// each level together, so their waits for memory overlap.
pub fn Region.warp_all(self, inputs: [Point]) -> List<Sample> fails Problem {
  claim terminates
  claim succeeds == inputs.all(input => input.is_in_square())
  claim if succeeds { result.size == inputs.size }

  // So all that warp claims is true of each sample, and of the input that has the same index.
  claim if succeeds {
    every i, input in inputs { identical(result[i], @warp(input)) }
  }

  var samples = List<Sample>()
  samples.reserve(inputs.size)
  while samples.size < inputs.size {
    decreases inputs.size - samples.size

    batch = inputs[samples.size..].first_items(batch_size)
    samples.append(@warp_batch(batch.map(input => checked_input(input))))
  }

  samples
}

const batch_size = 64

fn Region.warp_batch(self, points: [Point]) -> List<Sample> {
  proved require every point in points { Patch.full().has(point) }

  claim result.size == points.size
  claim every i, point in points {
    identical(result[i], @landing(@descent_to(0, Patch.full(), point)))
  }

  var descents = points.map(point => Descent(Patch.full(), point))
  for level in reverse 0..@map.top_level() {
    invariant descents.size == points.size

    // This keeps each block on the map, as quad requires.
    invariant every descent in descents { @is_on_course(descent, level) }
    invariant every i, point in points {
      identical(descents[i], @descent_to(level, Patch.full(), point))
    }

    quads = descents.map(descent => @quad(level, descent.block.column, descent.block.row))
    for i, quad in quads {
      invariant descents.size == quads.size
      invariant every j in 0..i {
        identical(descents[j], @descent_to(level, Patch.full(), points[j]))
      }

      invariant every j in i..quads.size {
        identical(descents[j], @descent_to(level + 1, Patch.full(), points[j]))
          and quads[j] == @quad(level, descents[j].block.column, descents[j].block.row)
      }

      descents[i] = descents[i].step(quad)
    }
  }

  descents.map(descent => @landing(descent))
}
