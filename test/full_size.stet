// Runs sixteen million pixels through the built package, as a made-up micrograph and as the shapes
// that are hardest on it. It prints the times, and fails if a result is wrong or slow.

import flakes { Criteria, Picture, Specimen, Tree }
import random

const side = 4096
const size = side * side
const long_flakes = Criteria { min_area: 60, min_elongation: 10.0 }

fn check(name: Str, micrograph: Picture) {
  start = Clock.monotonic()
  tree = Tree(micrograph)
  built = Clock.monotonic()
  filtered = tree.filter(long_flakes)
  times = "built in {(built - start).ms()} ms, filtered in {(Clock.monotonic() - built).ms()} ms"
  Console.print("{name}: {tree.region_count()} regions, {times}")
  if Clock.monotonic() - start > 30s { panic("that took more than seconds") }

  inverted = micrograph.inverted()
  if tree.region(tree.region_count() - 1).area != size { panic("a pixel wasn't counted once") }
  if tree.filter(Criteria {}) != inverted { panic("keeping everything changed the picture") }
  if tree.filter_by(region => region.area >= 60 and region.elongation >= 10.0) != filtered {
    panic("leaving out the small regions changed the picture")
  }

  check_no_new_light_or_edge(inverted, filtered)
}

fn check_no_new_light_or_edge(before: Picture, after: Picture) {
  for y in 0..before.height {
    for x in 0..before.width {
      if after.at(x, y) > before.at(x, y) { panic("a pixel was brightened") }
      for (near_x, near_y) in [(x + 1, y), (x - 1, y + 1), (x, y + 1), (x + 1, y + 1)] {
        is_inside = 0 <= near_x < before.width and near_y < before.height
        was_equal = is_inside and before.at(near_x, near_y) == before.at(x, y)
        if was_equal and after.at(near_x, near_y) != after.at(x, y) { panic("an edge appeared") }
      }
    }
  }
}

fn main() {
  check("specimen", Specimen.draw(side, side, seed: 1).micrograph)

  var rng = random.new(1)
  check("noise", Picture.new(side, side, rng.bytes(size)))
  check("one grey", Picture.new(side, side, List.filled(size, u8(90))))

  // Every fourth pixel is a peak of the full height.
  dots = List.filled_by(size, i => u8(255 * ((i | (i / side)) & 1)))
  check("dots", Picture.new(side, side, dots))

  // Nearly every pixel of these is a region.
  ramps = List.filled_by(size, i => u8(i % 256))
  check("a row of ramps", Picture.new(size, 1, ramps))
  check("a column of ramps", Picture.new(1, size, ramps))
}
