// Compares the built package with the slow method on a specimen of sixteen million pixels. It takes
// too long for the gate, so run it by hand after a change to how trees are built:
//
//     stet build slow/full_size_matches.stet -o tmp/matches && tmp/matches

import flakes { Criteria, Tree }
import ../tests/full_size
import ../tests/slow_method

fn main() {
  micrograph = full_size.specimen()
  expected = slow_method.filter(micrograph.width, micrograph.pixels, shape => {
    shape.area >= 5 and shape.elongation >= 4.0
  })

  filtered = Tree(micrograph).filter(Criteria { min_area: 5, min_elongation: 4.0 })
  if filtered.pixels != expected { panic("the slow method gives another picture") }
}
