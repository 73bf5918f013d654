// The rules as a caller would test them, from a micrograph to its filtered picture, by the
// package's public calls alone. Each of these is proved to return true for every input.

import ./flakes { Background, Criteria, Picture, Report, Scale, Tree }

pub fn no_pixel_is_brightened(micrograph: Picture, criteria: Criteria, x: Int, y: Int) -> Bool {
  require 0 <= x < micrograph.width, 0 <= y < micrograph.height
  claim result

  Tree(micrograph).filter(criteria).at(x, y) <= 255 - micrograph.at(x, y)
}

pub fn equal_neighbours_stay_equal(
  micrograph: Picture,
  criteria: Criteria,
  x: Int,
  y: Int,
  near_x: Int,
  near_y: Int,
) -> Bool {
  require 0 <= x < micrograph.width, 0 <= y < micrograph.height
  require 0 <= near_x < micrograph.width, 0 <= near_y < micrograph.height
  require -1 <= near_x - x <= 1, -1 <= near_y - y <= 1
  claim result

  filtered = Tree(micrograph).filter(criteria)
  micrograph.at(x, y) != micrograph.at(near_x, near_y)
    or filtered.at(x, y) == filtered.at(near_x, near_y)
}

// A black picture would keep both rules above. This one rules it out.
pub fn just_rejected_regions_change(
  micrograph: Picture,
  criteria: Criteria,
  x: Int,
  y: Int,
) -> Bool {
  require 0 <= x < micrograph.width, 0 <= y < micrograph.height
  claim result

  tree = Tree(micrograph)
  region = tree.region(tree.region_at(x, y))
  is_within_limits = criteria.min_area <= region.area <= criteria.max_area
    and criteria.min_elongation <= region.elongation <= criteria.max_elongation
  is_untouched = tree.filter(criteria).at(x, y) == 255 - micrograph.at(x, y)
  is_untouched == (is_within_limits or region.parent is none)
}

pub fn flakes_hold_just_the_graphite(
  micrograph: Picture,
  criteria: Criteria,
  graphite_level: u8,
  scale: Scale,
  x: Int,
  y: Int,
) -> Bool {
  require 0 <= x < micrograph.width, 0 <= y < micrograph.height
  claim result

  tree = Tree(micrograph)
  report = tree.report(criteria, graphite_level, scale)
  is_listed = report.flake_at(x, y) is some(number) and 0 <= number < report.flake_count()
  is_listed == (tree.filter(criteria).at(x, y) >= graphite_level)
}

pub fn just_the_flakes_stand_out(
  micrograph: Picture,
  criteria: Criteria,
  background: Background,
  scale: Scale,
  x: Int,
  y: Int,
) -> Bool {
  require 0 <= x < micrograph.width, 0 <= y < micrograph.height
  claim result

  tree = Tree(micrograph)
  is_in_flake = tree.report(criteria, background.graphite_level, scale).flake_at(x, y) is not none
  is_in_flake == (tree.filter_onto(criteria, background).at(x, y) >= background.graphite_level)
}

// Whatever the limits take out of the grade, they never do it without a warning.
pub fn no_coarser_grade_goes_unwarned(
  micrograph: Picture,
  criteria: Criteria,
  graphite_level: u8,
  scale: Scale,
) -> Bool {
  claim result

  tree = Tree(micrograph)
  mine = tree.report(criteria, graphite_level, scale).summary()
  unlimited = tree.report_by(_ => true, graphite_level, scale).summary().grade else return true
  mine.may_be_too_fine or (mine.grade is some(grade) and grade.size_class <= unlimited.size_class)
}

// This goes by the micrograph's own pixels, so it holds whatever the filter makes of them.
pub fn just_dark_pictures_are_warned_of(
  micrograph: Picture,
  criteria: Criteria,
  graphite_level: u8,
  scale: Scale,
) -> Bool {
  claim result

  dark_count = micrograph.pixels.count(grey => 255 - grey >= graphite_level)
  summary = Tree(micrograph).report(criteria, graphite_level, scale).summary()
  summary.unfiltered_fraction == F64(dark_count) / F64(micrograph.pixels.size)
    and summary.may_be_too_dark == (5 * dark_count > micrograph.pixels.size)
}

pub fn longest_come_first(report: Report, earlier: Int, later: Int) -> Bool {
  require 0 <= earlier < later < report.flake_count()
  claim result

  (one, other) = (report.flake(earlier), report.flake(later))
  ((x, y), (other_x, other_y)) = (one.first_pixel, other.first_pixel)
  one.squared_length > other.squared_length
    or (one.squared_length == other.squared_length and (y, x) <= (other_y, other_x))
}
