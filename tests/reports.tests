// Tests reports by the package's public calls.

import flakes { Criteria, Flake, Grade, Picture, Report, Scale, Specimen, Summary, Total, Tree }
import ./pictures { Bar, Hillside, Noise, drawn, numbered, with_bars }
import ./settings { MiddlingArea, Quarters, Setting, is_chosen, slow_filter }
import ./slow_method
import ./slow_report

fn listed(report: Report) -> List<Flake> {
  List.filled_by(report.flake_count(), number => report.flake(number))
}

// The class, count and area of each class that has something in it.
fn classes(summary: Summary) -> List<(Int, Int, Int)> {
  var found = List<(Int, Int, Int)>()
  for size_class in 1..=8 {
    total = summary.in_class(size_class)
    if total != Total {} { found.push((size_class, total.count, total.area)) }
  }

  found
}

fn unfiltered(micrograph: Picture, scale: Scale) -> Report {
  Tree(micrograph).report(Criteria {}, 128, scale)
}

test "a bar is measured in pixels and in micrometres" {
  tree = Tree(with_bars(20, 10, iron: 0, [Bar { width: 4, height: 3, at: (2, 2) }]))
  report = tree.report(Criteria {}, each(128, 200), Scale(3, 1))
  expect listed(report) == [
    Flake {
      first_pixel: (2, 2),
      first_column: 2,
      last_column: 5,
      first_row: 2,
      last_row: 4,
      area: 12,
      area_um2: 108.0,
      elongation: 25.0 / 12.0,
      length: 5.0,
      length_um: 15.0,
      squared_length: 25,
      size_class: 7,
      is_cut: false,
      is_fragment: false,
    },
  ]

  expect report.summary().graphite_fraction == 0.06
  expect report.summary().grade == Grade { size_class: 7, is_cut: false }
}

test "nothing below the graphite level is a flake" {
  tree = Tree(with_bars(20, 10, iron: 0, [Bar { width: 4, height: 3, at: (2, 2) }]))
  report = tree.report(Criteria {}, 201, Scale(3, 1))
  expect report.flake_count() == 0 and report.flake_at(2, 2) is none
  expect report.summary().graphite_fraction == 0.0 and report.summary().grade is none
}

test "a flake that's exactly on a bound is in the class that starts there" {
  micrograph = with_bars(20, 10, iron: 0, [Bar { width: 12, height: 5, at: (2, 2) }])
  expect unfiltered(micrograph, Scale(120, 13)).flake(0) is Flake { size_class: 4, .. }
  expect unfiltered(micrograph, Scale(119_999, 13_000)).flake(0) is Flake { size_class: 5, .. }
}

test "flakes are listed longest first, and then in reading order" {
  micrograph = with_bars(12, 10, iron: 0, [
    Bar { width: 1, height: 1, at: (10, 1) },
    Bar { width: 1, height: 1, at: (9, 2) },
    Bar { width: 1, height: 1, at: (8, 3) },
    Bar { width: 3, height: 3, at: (1, 2) },
    Bar { width: 1, height: 1, at: (2, 3), level: 0 },
    Bar { width: 6, height: 1, at: (1, 7) },
  ])

  report = unfiltered(micrograph, Scale(10, 1))
  expect listed(report).map(flake => (flake.first_pixel, flake.area, flake.size_class))
    == [((1, 7), 6, 5), ((10, 1), 3, 6), ((1, 2), 8, 6)]
  expect listed(report).map(flake => flake.length) == [37.0, 18.0, 18.0].map(n => n.sqrt())

  (diagonal, ring) = (report.flake(1), report.flake(2))
  expect diagonal.first_column == 8 and diagonal.last_column == 10
  expect diagonal.elongation == 6.0 and ring.elongation == 2.5
  expect report.flake_at(9, 2) == 1 and report.flake_at(2, 3) is none

  summary = report.summary()
  expect classes(summary) == [(5, 1, 6), (6, 2, 11)] and summary.graphite_fraction == 17.0 / 120.0
  expect summary.grade == Grade { size_class: 5, is_cut: false }
}

fn grain_in_a_pit() -> Tree {
  pit = Bar { width: 11, height: 11, at: (2, 2), level: 150 }
  Tree(with_bars(15, 15, iron: 0, [pit, Bar { width: 7, height: 1, at: (4, 7), level: 220 }]))
}

// The limit and the test that say the same give the same report.
fn of_elongated(tree: Tree, level: u8) -> Report {
  if each(true, false) {
    return tree.report(Criteria { min_elongation: 4.0 }, level, Scale(1, 1))
  }

  tree.report_by(region => region.elongation >= 4.0, level, Scale(1, 1))
}

test "grain in a kept pit is part of it" {
  report = grain_in_a_pit().report(Criteria {}, 128, Scale(1, 1))
  expect listed(report) is [Flake { area: 121, is_fragment: false, .. }]
}

test "grain in a rejected pit is a fragment" {
  report = of_elongated(grain_in_a_pit(), 128)
  expect listed(report) is [Flake { area: 7, is_fragment: true, .. }]

  summary = report.summary()
  expect summary.fragment_count == 1 and summary.graphite_fraction == 0.0
  expect classes(summary) == [] and summary.grade is none
}

test "grain in a rejected pit is no fragment if the pit is below the graphite level" {
  report = of_elongated(grain_in_a_pit(), 151)
  expect listed(report) is [Flake { area: 7, is_fragment: false, .. }]
  expect report.summary().graphite_fraction == 7.0 / 225.0
  expect report.summary().grade == Grade { size_class: 8, is_cut: false }
}

test "a fragment that's cut and longest is still only counted as a fragment" {
  tree = Tree(drawn(["99999000", "55555000", "55555090", "55555000"]))
  report = tree.report(Criteria { max_area: 5 }, 5, Scale(10, 1))
  expect report.flake(0) is Flake { area: 5, is_cut: true, is_fragment: true, .. }

  summary = report.summary()
  expect summary.fragment_count == 1 and summary.cut_count == 0
  expect classes(summary) == [(8, 1, 1)] and summary.graphite_fraction == 1.0 / 32.0
  expect summary.grade == Grade { size_class: 8, is_cut: false }
}

test "a flake at the edge is cut, and is measured by what's inside the picture" {
  bars = [Bar { width: 12, height: 5, at: (0, 1) }, Bar { width: 4, height: 3, at: (2, 8) }]
  report = unfiltered(with_bars(20, 15, iron: 0, bars), Scale(10, 1))
  expect listed(report).map(flake => (flake.is_cut, flake.length_um, flake.size_class))
    == [(true, 130.0, 4), (false, 50.0, 6)]

  summary = report.summary()
  expect summary.cut_count == 1 and classes(summary) == [(6, 1, 12)]
  expect summary.graphite_fraction == 0.24
  expect summary.grade == Grade { size_class: 4, is_cut: true }
}

test "a flake at any of the picture's four edges is cut" {
  at = (each(0..3), each(0..3))
  report = unfiltered(with_bars(3, 3, iron: 0, [Bar { width: 1, height: 1, at }]), Scale(1, 1))
  expect report.flake(0).is_cut == (at != (1, 1))
}

test "the whole picture is one cut flake if it reaches the level, whatever the limits" {
  tree = Tree(with_bars(4, 3, iron: 200, []))
  report = tree.report(Criteria { min_area: 1000 }, 128, Scale(1, 1))
  expect listed(report) is [Flake { area: 12, is_cut: true, is_fragment: false, .. }]
  expect report.flake(0).length == 5.0 and report.summary().graphite_fraction == 1.0
  expect report.summary().grade == Grade { size_class: 8, is_cut: true }
}

test "flakes that cross are one, and a flake in another's hole is its own" {
  cross = Tree(drawn(["050", "555", "050"])).report(Criteria {}, 5, Scale(1, 1))
  expect listed(cross).map(flake => flake.area) == [5]

  rings = drawn(["55555", "50005", "50505", "50005", "55555"])
  report = Tree(rings).report(Criteria {}, 5, Scale(1, 1))
  expect listed(report).map(flake => flake.area) == [16, 1] and report.flake_at(2, 2) == 1
}

test "a specimen has about 20 fragments, all in pits, beside about 50 flakes" {
  specimen = Specimen.draw(1200, 900, seed: 1)
  limits = Criteria { min_area: 60, min_elongation: 4.0 }
  report = Tree(specimen.micrograph).report(limits, 128, Scale(1, 1))
  expect report.summary().fragment_count == 20 and report.flake_count() == 20 + 54
  for pixel, feature in specimen.features {
    if feature is :pit | :flake and report.flake_at(pixel % 1200, pixel / 1200) is some(number) {
      expect report.flake(number).is_fragment == (feature == :pit)
    }
  }
}

fn expect_slow_report(micrograph: Picture, limits: Criteria, level: u8, scale: Scale) {
  report = Tree(micrograph).report(limits, level, scale)
  filtered = slow_filter(micrograph, limits)
  expect slow_report.difference(report, micrograph, filtered, level, scale) == none
}

type Reading = Int where 1 <= it <= 1_000_000

test "a report on noise is the slow one, at any scale" (
  noise: Noise,
  setting: Setting,
  level: u8,
  bar: (Reading, Reading),
) {
  expect_slow_report(noise.picture(), setting.criteria(), level, Scale(bar.0, bar.1))
  expect_slow_report(noise.picture(), setting.criteria(), 150, Scale(40, 1))
}

test "a report on a hillside is the slow one" (
  hillside: Hillside,
  min_area: MiddlingArea,
  min_quarters: Quarters,
) {
  micrograph = hillside.picture()
  limits = Criteria { min_area, min_elongation: F64(min_quarters) / 4.0 }
  middle = micrograph.at(micrograph.width / 2, micrograph.height / 2)
  expect_slow_report(micrograph, limits, 255 - middle, Scale(25, 2))
}

test "the report on every 3 by 2 picture of three greys is the slow one" {
  (limits, level) = (each(Criteria {}, Criteria { max_area: 2 }), each(253..=255))
  for number in 0..3.pow(6) {
    expect_slow_report(numbered(3, 2, 3, number), limits, u8(level), Scale(10, 1))
  }
}

test "a report by any test is the slow one" (noise: Noise, choices: u64, level: u8) {
  (micrograph, scale) = (noise.picture(), Scale(100, 3))
  report = Tree(micrograph).report_by(region => is_chosen(choices, region.area), level, scale)
  filtered = slow_method.filter(micrograph.width, micrograph.pixels, shape => {
    is_chosen(choices, shape.area)
  })

  expect slow_report.difference(report, micrograph, filtered, level, scale) == none
}

test "a report changes no later filter or report" (noise: Noise, two: [Setting; 2]) {
  (tree, limits) = (Tree(noise.picture()), two[0].criteria())
  before = tree.filter(limits)
  _ = tree.report(two[1].criteria(), 100, Scale(7, 2))
  report = tree.report(limits, 150, Scale(1, 1))
  expect tree.filter(limits) == before
  expect slow_report.difference(report, noise.picture(), before.pixels, 150, Scale(1, 1)) == none
}
