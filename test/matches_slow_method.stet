// Compares the built package with the slow method, on a specimen of sixteen million pixels and on
// twelve tiles of noise.

import flakes { Criteria, Picture, Specimen, Tree }
import random
import ../tests/slow_method

// These limits are low, so that many regions fall on each side of them.
fn check_against_slow_method(micrograph: Picture) {
  expected = slow_method.filter(micrograph.width, micrograph.pixels, shape => {
    shape.area >= 5 and shape.elongation >= 4.0
  })

  filtered = Tree(micrograph).filter(Criteria { min_area: 5, min_elongation: 4.0 })
  if filtered.pixels != expected { panic("the slow method gives another picture") }
}

fn main() {
  check_against_slow_method(Specimen.draw(4096, 4096, seed: 1).micrograph)

  var rng = random.new(1)
  check_against_slow_method(Picture.new(600, 800, rng.bytes(600 * 800)))
}
