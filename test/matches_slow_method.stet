// Compares the built package with the slow method, on a specimen of fifteen tiles and on twelve
// tiles of noise. A least area of 20 takes the path that leaves out the small regions.

import flakes { Criteria, Picture, Specimen, Tree }
import random
import ../tests/slow_method

// These limits are low, so that many regions fall on each side of them.
fn check_against_slow_method(micrograph: Picture, min_area: Int) {
  expected = slow_method.filter(micrograph.width, micrograph.pixels, shape => {
    shape.area >= min_area and shape.elongation >= 4.0
  })

  filtered = Tree(micrograph).filter(Criteria { min_area, min_elongation: 4.0 })
  if filtered.pixels != expected { panic("the slow method gives another picture") }
}

fn main() {
  specimen = Specimen.draw(1100, 700, seed: 2).micrograph
  for min_area in [5, 20] { check_against_slow_method(specimen, min_area) }

  var rng = random.new(1)
  noise = Picture.new(600, 800, rng.bytes(600 * 800))
  for min_area in [5, 20] { check_against_slow_method(noise, min_area) }
}
