// The settings of a filter.

// Every comparison with NaN is false, so as a limit it would quietly remove everything.
pub type ElongationLimit = F64 where not it.is_nan()

// A region is kept if it's within all four limits, and one that's exactly at a limit is within it.
pub data Criteria {
  min_area: Int = 0,
  max_area: Int = Int.max_value(),
  min_elongation: ElongationLimit = 0.0,
  max_elongation: ElongationLimit = F64.infinity(),
}

pub fn Criteria.accepts(self, area: Int, elongation: F64) -> Bool {
  claim result
    == (@min_area <= area <= @max_area and @min_elongation <= elongation <= @max_elongation)

  // `&` takes no branch, and lets a loop over regions run on vectors.
  (@min_area <= area)
    & (area <= @max_area)
    & (@min_elongation <= elongation)
    & (elongation <= @max_elongation)
}

// A limit that's left out never removes a region.
pub proof fn no_limits_accept_all(area: Size, elongation: F64) {
  require elongation >= 0.0
  claim Criteria {}.accepts(area, elongation)
}

// Says which of many regions the criteria accept.
pub simd fn accepted(criteria: Criteria, areas: [u32], elongations: [F64]) -> List<Bool> {
  require areas.size == elongations.size
  claim result.size == areas.size
  claim every i, is_kept in result { is_kept == criteria.accepts(areas[i], elongations[i]) }

  var is_kept = List.filled(areas.size, false)
  for i, edit kept in is_kept { kept = criteria.accepts(areas[i], elongations[i]) }
  is_kept
}
