// Runs sixteen million pixels through the built package, as a made-up micrograph and as the shapes
// that are hardest on it. It prints the times, and fails if a result is wrong or slow.

import flakes { Criteria, Picture, Tree }
import ../tests/full_size { long_flakes, size }
import ../tests/harm { new_light_or_edge }

fn check(name: Str, micrograph: Picture) {
  start = Clock.monotonic()
  tree = Tree(micrograph)
  built = Clock.monotonic()
  filtered = tree.filter(long_flakes)
  times = "built in {(built - start).ms()} ms, filtered in {(Clock.monotonic() - built).ms()} ms"
  Console.print("{name}: {tree.region_count()} regions, {times}")
  if Clock.monotonic() - start > 30s { panic("that took more than seconds") }

  if tree.region(tree.region_count() - 1).area != size { panic("a pixel wasn't counted once") }
  if tree.filter(Criteria {}) != micrograph.inverted() {
    panic("keeping everything changed the picture")
  }

  if tree.filter_by(region => region.area >= 60 and region.elongation >= 10.0) != filtered {
    panic("leaving out the small regions changed the picture")
  }

  if new_light_or_edge(micrograph, filtered) is some(found) { panic("{found}") }
}

fn main() {
  check("specimen", full_size.specimen())
  check("noise", full_size.noise())
  check("one grey", full_size.one_grey())
  check("dots", full_size.dots())
  check("a row of ramps", full_size.row_of_ramps())
  check("a column of ramps", full_size.column_of_ramps())
}
