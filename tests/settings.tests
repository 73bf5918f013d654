// The settings that the tests draw at random, and what the slow method makes of them.

import flakes { Criteria, Picture }
import ./slow_method

// An elongation in quarters.
pub type Quarters = Int where 7 <= it <= 20

// From an area of 16 up, a filter leaves out the small regions without judging them.
pub type MiddlingArea = Int where 12 <= it <= 24

// Limits that small regions often fall on either side of, or exactly at.
pub data Setting {
  min_area: Int where 0 <= it <= 8,
  max_area: u8?,
  min_quarters: Quarters,
  max_quarters: Quarters?,
}

pub fn Setting.criteria(self) -> Criteria {
  Criteria {
    min_area: @min_area,
    max_area: @max_area else 1000,
    min_elongation: F64(@min_quarters) / 4.0,
    max_elongation: F64(@max_quarters else 1000) / 4.0,
  }
}

// Stands for any test that a caller might write, since a function can't be drawn at random but a
// number can. `key` is something about a region, such as its area, and picks one of the 64 bits of
// `choices`, which says whether to keep it.
pub fn is_chosen(choices: u64, key: Int) -> Bool { ((choices >> (key % 64)) & 1) == 1 }

pub fn slow_filter(micrograph: Picture, limits: Criteria) -> List<u8> {
  slow_method.filter(micrograph.width, micrograph.pixels, shape => {
    is_too_small = shape.area < limits.min_area or shape.elongation < limits.min_elongation
    is_too_large = shape.area > limits.max_area or shape.elongation > limits.max_elongation
    not is_too_small and not is_too_large
  })
}
