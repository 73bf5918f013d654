// Filters sixteen million pixels onto a background with the built package. It prints the times and
// the memory, and fails if a picture is wrong, or takes much more of either than a filter does.

import flakes { Background, Criteria, Picture, Scale, Tree }
import ../tests/full_size { long_flakes, peak, side, size }

fn check_memory(tree: Tree, backgrounds: [Background]) {
  // A process's peak never falls, so these lift it above that of building the tree.
  var held = List.filled_by(8, _ => tree.filter(long_flakes))
  _ = held.pop()

  before = peak()
  for background in backgrounds {
    if tree.filter_onto(long_flakes, background).width != held[0].width { panic("a wrong width") }
  }

  Console.print("{peak() - before} bytes more than a filter")
  if peak() - before > size { panic("that took over a byte a pixel more") }
}

fn keep_shortest(edit shortest: Duration, filter: fn() -> Picture) {
  start = Clock.monotonic()
  if filter().pixels.size != size { panic("a pixel was lost") }
  shortest = min(shortest, Clock.monotonic() - start)
}

// Other scripts run beside this one, so the two take turns, and each one's shortest time counts.
fn check_time(tree: Tree, background: Background, yardstick: Criteria) {
  var flat = 1h, plain = 1h
  for _ in 0..200 {
    keep_shortest(edit flat, () => tree.filter_onto(long_flakes, background))
    keep_shortest(edit plain, () => tree.filter(yardstick))
  }

  Console.print("onto {background.level} in {flat.micros()} µs, against {plain.micros()} µs")
  if flat > plain * 2 { panic("that took over twice as long as a filter") }
}

fn check_pixels(micrograph: Picture, tree: Tree, background: Background) {
  (filtered, flat) = (tree.filter(long_flakes), tree.filter_onto(long_flakes, background))
  report = tree.report(long_flakes, background.graphite_level, Scale(1, 1))
  for y in 0..side {
    for x in 0..side {
      rest = min(background.level, 255 - micrograph.at(x, y))
      expected = if report.flake_at(x, y) is none { rest } else { filtered.at(x, y) }
      if flat.at(x, y) != expected { panic("({x}, {y}) has the wrong level") }
    }
  }
}

fn main() {
  micrograph = full_size.specimen()
  tree = Tree(micrograph)
  (black, grey) = (Background(0, graphite_level: 128), Background(60, graphite_level: 128))
  check_memory(tree, [black, grey])
  for background in [black, grey] { check_pixels(micrograph, tree, background) }

  // Half of the iron is darker than the grey, so the small regions are read too, as they are by a
  // filter with a small least area.
  check_time(tree, black, yardstick: long_flakes)
  check_time(tree, grey, yardstick: Criteria { ..long_flakes, min_area: 5 })
}
