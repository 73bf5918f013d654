// Reports on sixteen million pixels with the built package, as a made-up micrograph and as the
// shapes that are hardest on it. It prints the times, and fails if a report is wrong or slow.

import flakes { Criteria, Flake, Picture, Report, Scale, Total, Tree }
import ../tests/full_size { black_where, long_flakes, side, size }

fn timed(name: Str, micrograph: Picture, criteria: Criteria = Criteria {}) -> Report {
  tree = Tree(micrograph)
  start = Clock.monotonic()
  report = tree.report(criteria, 128, Scale(1, 1))
  summary = report.summary()
  time = Clock.monotonic() - start
  Console.print("{name}: {report.flake_count()} listed, {summary.cut_count} cut, in {time.ms()} ms")
  if time > 30s { panic("that took more than seconds") }

  check_pixels(report, tree.filter(criteria))
  report
}

// Each flake has as many pixels as its area, and no other flake touches it.
fn check_pixels(report: Report, filtered: Picture) {
  var areas = List.filled(report.flake_count(), 0)
  for y in 0..filtered.height {
    for x in 0..filtered.width {
      found = report.flake_at(x, y)
      if (found is none) != (filtered.at(x, y) < 128) { panic("a pixel is misplaced") }
      number = found else continue
      areas[number] += 1
      for (near_x, near_y) in [(x + 1, y), (x - 1, y + 1), (x, y + 1), (x + 1, y + 1)] {
        is_inside = 0 <= near_x < filtered.width and near_y < filtered.height
        if is_inside and report.flake_at(near_x, near_y) is some(near) and near != number {
          panic("two flakes touch")
        }
      }
    }
  }

  for number, area in areas {
    if report.flake(number).area != area { panic("an area is wrong") }
  }
}

fn check_one_bar() {
  report = timed("one bar", black_where(side, (x, y) => 0 < x < side - 1 and 0 < y < side - 1))
  is_right = report.flake_count() == 1
    and report.flake(0) is Flake { area: 16_760_836, size_class: 1, is_cut: false, .. }
    and report.flake(0).length == (2.0 * 4094.0 * 4094.0).sqrt()
  if not is_right { panic("the bar is wrong") }
}

fn check_dots() {
  report = timed("dots", full_size.dots())
  if report.flake_count() != 4_194_304 { panic("a dot is missing") }
  for number in 0..report.flake_count() {
    flake = report.flake(number)
    is_in_order = flake.first_pixel == (number % 2048 * 2, number / 2048 * 2)
    if not is_in_order or flake.length != 2.0.sqrt() { panic("a dot is wrong") }
  }

  summary = report.summary()
  is_right = summary.cut_count == 4095
    and summary.in_class(8) == Total { count: 4_190_209, area: 4_190_209 }
    and summary.graphite_fraction == 0.25
  if not is_right { panic("the dots' summary is wrong") }
}

// The warnings have to measure four million patches that the list doesn't have.
fn check_rejected_dots() {
  report = timed("rejected dots", full_size.dots(), long_flakes)
  summary = report.summary()
  is_right = report.flake_count() == 0
    and summary.grade is none
    and summary.unfiltered_class == 8
    and summary.unfiltered_fraction == 0.25
    and summary.may_be_too_fine
    and summary.may_be_too_dark
  if not is_right { panic("the rejected dots' summary is wrong") }
}

fn main() {
  check_one_bar()
  check_dots()
  check_rejected_dots()

  _ = timed("specimen", full_size.specimen(), Criteria { min_area: 60, min_elongation: 4.0 })

  // Without its largest patches, noise has over a million flakes to sort.
  _ = timed("noise", full_size.noise(), Criteria { max_area: 8 })

  // These flakes' boxes overlap, and rings have the most corners on their hulls.
  _ = timed("diagonals", black_where(side, (x, y) => (x + y) % 3 == 0))
  _ = timed(
    "rings",
    black_where(side, (x, y) => ((x - 2048).pow(2) + (y - 2048).pow(2)).isqrt() % 3 == 0),
  )

  // The most rows in one flake, and the most flakes.
  column = timed("a column", black_where(1, (_, y) => y > 0))
  if column.flake(0).squared_length != (size - 1).pow(2) + 1 { panic("the column is wrong") }
  _ = timed("a row of dots", full_size.row_of_dots())
}
