// Compares the built package's filters and reports with the slow method, on a specimen of fifteen
// tiles and on twelve tiles of noise. A least area of 20 takes the path that leaves out the small
// regions.

import flakes { Background, Criteria, Picture, Scale, Specimen, Tree }
import random
import ../tests/slow_method
import ../tests/slow_report

// These limits are low, so that many regions fall on each side of them.
fn check_against_slow_method(micrograph: Picture, min_area: Int) {
  expected = slow_method.filter(micrograph.width, micrograph.pixels, shape => {
    shape.area >= min_area and shape.elongation >= 4.0
  })

  (tree, limits) = (Tree(micrograph), Criteria { min_area, min_elongation: 4.0 })
  if tree.filter(limits).pixels != expected { panic("the slow method gives another picture") }

  for level in [u8(0), 60] {
    flat = tree.filter_onto(limits, Background(level, graphite_level: 128))
    if flat.pixels != slow_method.onto(micrograph.pixels, expected, level, 128) {
      panic("the slow method gives another picture on a background of {level}")
    }
  }

  scale = Scale(500, 93)
  for level in [u8(128), 170] {
    report = tree.report(limits, level, scale)
    if slow_report.difference(report, micrograph, expected, level, scale) is some(difference) {
      panic("the slow method gives another report: {difference}")
    }
  }
}

fn main() {
  specimen = Specimen.draw(1100, 700, seed: 2).micrograph
  for min_area in [5, 20] { check_against_slow_method(specimen, min_area) }

  var rng = random.new(1)
  noise = Picture.new(600, 800, rng.bytes(600 * 800))
  for min_area in [5, 20] { check_against_slow_method(noise, min_area) }
}
