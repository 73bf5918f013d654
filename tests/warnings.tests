// Tests a summary's warnings by the package's public calls.

import flakes { Criteria, Flake, Grade, Picture, Scale, Specimen, Summary, Tree }
import ./pictures { Bar, Noise, plotted, row_of, with_bars }
import ./settings { Setting, is_chosen }

const long_flakes = Criteria { min_area: 60, min_elongation: 10.0 }

// The limits and the test that say the same give the same summary.
fn summary_of(micrograph: Picture, level: u8 = 128) -> Summary {
  (tree, scale) = (Tree(micrograph), Scale(1, 1))
  summary = tree.report(long_flakes, level, scale).summary()
  by_test = tree.report_by(region => region.area >= 60 and region.elongation >= 10.0, level, scale)
  expect by_test.summary() == summary
  summary
}

type Warning = too_fine | too_dark

fn warnings(summary: Summary) -> List<Warning> {
  var raised = List<Warning>()
  if summary.may_be_too_fine { raised.push(:too_fine) }
  if summary.may_be_too_dark { raised.push(:too_dark) }
  raised
}

fn percent(fraction: F64) -> Text { (100.0 * fraction).to_fixed(1) }

fn specimen(seed: Int) -> Picture { Specimen.draw(960, 640, seed).micrograph }

const short_flake = Bar { width: 40, height: 2, at: (10, 10) }
const long_flake = Bar { width: 130, height: 3, at: (10, 49) }

test "flakes that are all kept raise no warning" {
  summary = summary_of(with_bars(200, 100, iron: 40, [short_flake, long_flake]))
  expect summary.grade?.size_class == 4 and summary.unfiltered_class == 4
  expect summary.graphite_fraction == 0.0235 and summary.unfiltered_fraction == 0.0235
  expect warnings(summary) == []
}

test "a pit that takes a long flake out of the grade raises a warning" {
  flakes = with_bars(200, 100, iron: 40, [short_flake, long_flake])
  pit_level = each(u8(150), 200)
  pitted = plotted(200, 100, (x, y) => {
    is_pit = (x - 75).pow(2) + (y - 66).pow(2) <= 15 * 15
    if is_pit { min(flakes.at(x, y), 255 - pit_level) } else { flakes.at(x, y) }
  })

  summary = summary_of(pitted)
  expect summary.grade?.size_class == 6 and summary.graphite_fraction == 0.004
  expect summary.unfiltered_class == 4 and summary.unfiltered_fraction == 0.0589
  expect warnings(summary) == [:too_fine]
}

fn soft_edged() -> Picture {
  edge = Bar { width: 130, height: 14, at: (10, 42), level: 150 }
  with_bars(200, 100, iron: 40, [short_flake, edge, Bar { width: 130, height: 10, at: (10, 44) }])
}

test "a thick flake that's rejected with its soft edge raises a warning" {
  summary = summary_of(soft_edged())
  expect summary.grade?.size_class == 6 and summary.unfiltered_class == 4
  expect summary.unfiltered_fraction == 0.095
  expect warnings(summary) == [:too_fine]
}

test "a graphite level above a thick flake's soft edge brings the flake back" {
  summary = summary_of(soft_edged(), 151)
  expect summary.grade?.size_class == 4 and summary.unfiltered_class == 4
  expect summary.graphite_fraction == 0.069 and summary.unfiltered_fraction == 0.069
  expect warnings(summary) == []
}

// Four specimens laid over each other.
fn network() -> Picture {
  (a, b, c, d) = (specimen(1), specimen(2), specimen(3), specimen(4))
  plotted(960, 640, (x, y) => min(min(a.at(x, y), b.at(x, y)), min(c.at(x, y), d.at(x, y))))
}

test "a network of flakes that's rejected as one raises both warnings" {
  summary = summary_of(network())
  expect summary.grade?.size_class == 5 and summary.unfiltered_class == 1
  expect percent(summary.unfiltered_fraction) == "26.7"
  expect warnings(summary) == [:too_fine, :too_dark]
}

test "lost flakes that are no coarser than the grade raise no warning" {
  summary = summary_of(specimen(209))
  expect summary.grade?.size_class == 3 and summary.unfiltered_class == 3
  expect percent(summary.graphite_fraction) == "4.5"
  expect percent(summary.unfiltered_fraction) == "7.4"
  expect warnings(summary) == []
}

test "a rejected patch that's longer, but in the grade's class, raises no warning" {
  block = Bar { width: 47, height: 36, at: (100, 40) }
  summary = summary_of(with_bars(200, 100, iron: 40, [short_flake, block]))
  expect summary.grade?.size_class == 6 and summary.unfiltered_class == 6
  expect warnings(summary) == []
}

test "a rejected patch that's exactly on the next class's bound raises a warning, cut or not" {
  block = Bar { width: 48, height: 36, at: each((100, 40), (152, 64)) }
  summary = summary_of(with_bars(200, 100, iron: 40, [short_flake, block]))
  expect summary.grade?.size_class == 6 and summary.unfiltered_class == 5
  expect warnings(summary) == [:too_fine]
}

fn flake_and_block() -> Tree {
  block = Bar { width: 48, height: 36, at: (100, 40) }
  Tree(with_bars(200, 100, iron: 40, [short_flake, block]))
}

test "the scale decides whether a rejected patch is coarser than the grade" {
  same = flake_and_block().report(long_flakes, 128, Scale(3, 4)).summary()
  expect same.grade?.size_class == 6 and same.unfiltered_class == 6
  expect warnings(same) == []

  coarser = flake_and_block().report(long_flakes, 128, Scale(1, 2)).summary()
  expect coarser.grade?.size_class == 7 and coarser.unfiltered_class == 6
  expect warnings(coarser) == [:too_fine]
}

test "a greatest area that takes a long flake out of the grade raises a warning" {
  tree = Tree(with_bars(200, 100, iron: 40, [long_flake, short_flake]))
  kept = tree.report(Criteria { ..long_flakes, max_area: 390 }, 128, Scale(1, 1)).summary()
  expect kept.grade?.size_class == 4 and warnings(kept) == []

  lost = tree.report(Criteria { ..long_flakes, max_area: 389 }, 128, Scale(1, 1)).summary()
  expect lost.grade?.size_class == 6 and lost.unfiltered_class == 4
  expect warnings(lost) == [:too_fine]
}

test "the first of two equally long flakes says if the grade is cut, and neither raises a warning" {
  (upper, lower, is_cut) = each(((0, 2), (10, 10), true), ((10, 2), (0, 10), false))
  bars = [Bar { width: 12, height: 5, at: upper }, Bar { width: 12, height: 5, at: lower }]
  summary = Tree(with_bars(30, 20, iron: 40, bars)).report(Criteria {}, 128, Scale(10, 1)).summary()
  expect summary.grade == Grade { size_class: 4, is_cut }
  expect summary.cut_count == 1 and summary.graphite_fraction == 0.2
  expect warnings(summary) == []
}

fn lone_block() -> Picture {
  with_bars(200, 100, iron: 40, [Bar { width: 48, height: 36, at: (100, 40) }])
}

test "a rejected patch and no grade raise a warning" {
  summary = summary_of(lone_block())
  expect summary.grade is none and summary.fragment_count == 0 and summary.unfiltered_class == 5
  expect summary.unfiltered_fraction == 0.0864
  expect warnings(summary) == [:too_fine]
}

test "with nothing at the graphite level there's no class and no warning" {
  summary = summary_of(lone_block(), 201)
  expect summary.grade is none and summary.unfiltered_class is none
  expect summary.graphite_fraction == 0.0 and summary.unfiltered_fraction == 0.0
  expect warnings(summary) == []
}

test "the grade may be too fine just if no limits would give a coarser one, or the only one" (
  noise: Noise,
  setting: Setting,
  choices: u64,
  level: u8,
) {
  (tree, scale) = (Tree(noise.picture()), Scale(each(5, 20, 100), 1))
  unlimited = tree.report(Criteria {}, level, scale).summary().grade
  by_limits = tree.report(setting.criteria(), level, scale)
  by_test = tree.report_by(region => is_chosen(choices, region.area), level, scale)
  for summary in [by_limits.summary(), by_test.summary()] {
    is_lost = unlimited is some(coarsest)
      and not (summary.grade is some(grade) and grade.size_class <= coarsest.size_class)
    expect summary.may_be_too_fine == is_lost
  }
}

fn darkened(micrograph: Picture, percentage: Int) -> Picture {
  plotted(micrograph.width, micrograph.height, (x, y) => u8(micrograph.at(x, y) * percentage / 100))
}

test "a well exposed specimen raises no warning" {
  summary = summary_of(specimen(1))
  expect summary.grade?.size_class == 3 and summary.unfiltered_class == 3
  expect percent(summary.graphite_fraction) == "5.9"
  expect percent(summary.unfiltered_fraction) == "7.4"
  expect warnings(summary) == []
}

test "an exposure so dark that flakes become fragments of the iron raises both warnings" {
  summary = summary_of(darkened(specimen(1), 66))
  expect summary.grade?.size_class == 4 and summary.unfiltered_class == 2
  expect percent(summary.graphite_fraction) == "0.7"
  expect percent(summary.unfiltered_fraction) == "57.0"
  expect warnings(summary) == [:too_fine, :too_dark]
}

test "a graphite level that suits a dark exposure gives the right grade" {
  summary = summary_of(darkened(specimen(1), 66), 172)
  expect summary.grade?.size_class == 3 and warnings(summary) == []
}

test "an exposure so dark that the whole picture is a flake is only warned of as too dark" {
  summary = summary_of(darkened(specimen(1), 55))
  expect summary.grade?.size_class == 1 and summary.unfiltered_class == 1
  expect summary.graphite_fraction == 1.0 and summary.unfiltered_fraction == 1.0
  expect warnings(summary) == [:too_dark]
}

test "exactly a fifth at the graphite level raises no warning, and one more pixel does" {
  bar = Bar { width: 5, height: 4, at: (2, 2) }
  fifth = Tree(with_bars(10, 10, iron: 40, [bar])).report(Criteria {}, 128, Scale(1, 1)).summary()
  expect fifth.graphite_fraction == 0.2 and fifth.unfiltered_fraction == 0.2
  expect fifth.grade?.size_class == 8 and warnings(fifth) == []

  speck = Bar { width: 1, height: 1, at: (8, 8), level: 128 }
  specked = with_bars(10, 10, iron: 40, [bar, speck])
  more = Tree(specked).report(Criteria {}, 128, Scale(1, 1)).summary()
  expect more.graphite_fraction == 0.21 and more.unfiltered_fraction == 0.21
  expect warnings(more) == [:too_dark]
}

test "at a graphite level of 0 the whole picture is one cut flake, and may be too dark" {
  report = flake_and_block().report(long_flakes, 0, Scale(1, 1))
  expect report.flake_count() == 1 and report.flake(0) is Flake { area: 20_000, is_cut: true, .. }

  summary = report.summary()
  expect summary.grade?.size_class == 4 and summary.unfiltered_class == 4
  expect summary.graphite_fraction == 1.0 and summary.unfiltered_fraction == 1.0
  expect warnings(summary) == [:too_dark]
}

test "a picture of one pixel at the graphite level is a cut flake, and may be too dark" {
  report = Tree(row_of([200])).report(long_flakes, 128, Scale(1, 1))
  expect report.flake_count() == 1 and report.flake(0).elongation == 2.0
  expect report.flake(0) is Flake { area: 1, squared_length: 2, is_cut: true, .. }

  summary = report.summary()
  expect summary.grade?.size_class == 8 and summary.unfiltered_class == 8
  expect summary.graphite_fraction == 1.0 and summary.unfiltered_fraction == 1.0
  expect warnings(summary) == [:too_dark]
}

test "a picture of one pixel below the graphite level has no flake, no grade and no warning" {
  report = Tree(row_of([200])).report(long_flakes, 201, Scale(1, 1))
  summary = report.summary()
  expect report.flake_count() == 0 and summary.grade is none and summary.unfiltered_class is none
  expect warnings(summary) == []
}

type Percentage = Int where 0 <= it <= 100

test "iron that passes for graphite in a quarter of the picture is warned of, at any exposure" (
  seed: u32,
  exposure: Percentage,
  level: u8,
) {
  Specimen { micrograph, features, .. } = Specimen.draw(60, 40, seed)
  dark = darkened(micrograph, exposure)
  var mistaken = 0
  for pixel, feature in features {
    if feature == :iron and 255 - dark.pixels[pixel] >= level { mistaken += 1 }
  }

  if 4 * mistaken >= features.size { expect summary_of(dark, level).may_be_too_dark }
}

// No picture can settle these two, so README.md warns of them instead.

test "a black row along the top is graded as a flake, without a warning" {
  iron = specimen(1)
  summary = summary_of(plotted(960, 640, (x, y) => if y == 0 { 0 } else { iron.at(x, y) }))
  expect summary.grade?.size_class == 2 and warnings(summary) == []
}

test "a thin ring is graded as a flake, without a warning" {
  ring = plotted(100, 100, (x, y) => {
    is_on_ring = 13 * 13 <= (x - 50).pow(2) + (y - 50).pow(2) <= 15 * 15
    if is_on_ring { 255 - 200 } else { 255 - 40 }
  })

  summary = summary_of(ring)
  expect summary.grade?.size_class == 6 and warnings(summary) == []
}
