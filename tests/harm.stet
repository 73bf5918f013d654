// Looks for the harm that no filter may do, in the tests and in the scripts.

import flakes { Picture }

// Says where a filtered picture is brighter than the inverted micrograph, or has an edge between
// neighbours that were equal.
pub fn new_light_or_edge(micrograph: Picture, filtered: Picture) -> Text? {
  before = micrograph.inverted()
  for y in 0..before.height {
    for x in 0..before.width {
      if filtered.at(x, y) > before.at(x, y) { return "({x}, {y}) was brightened" }
      for (near_x, near_y) in [(x + 1, y), (x - 1, y + 1), (x, y + 1), (x + 1, y + 1)] {
        is_inside = 0 <= near_x < before.width and near_y < before.height
        was_equal = is_inside and before.at(near_x, near_y) == before.at(x, y)
        if was_equal and filtered.at(near_x, near_y) != filtered.at(x, y) {
          return "an edge appeared between ({x}, {y}) and ({near_x}, {near_y})"
        }
      }
    }
  }

  none
}
