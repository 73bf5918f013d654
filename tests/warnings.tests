// Tests a summary's warnings by the package's public calls.

import flakes { Criteria, Picture, Scale, Specimen, Summary, Tree }
import ./pictures { Bar, plotted, with_bars }

// The limits and the test that say the same give the same summary.
fn summary_of(micrograph: Picture, level: u8 = 128) -> Summary {
  (tree, scale) = (Tree(micrograph), Scale(1, 1))
  summary = tree.report(Criteria { min_area: 60, min_elongation: 10.0 }, level, scale).summary()
  by_test = tree.report_by(region => region.area >= 60 and region.elongation >= 10.0, level, scale)
  expect by_test.summary() == summary
  summary
}

fn percent(fraction: F64) -> Text { (100.0 * fraction).to_fixed(1) }

fn on_iron(bars: [Bar]) -> Picture {
  with_bars(200, 100, [Bar { width: 200, height: 100, at: (0, 0), level: 40 }] + bars)
}

fn specimen(seed: Int) -> Picture { Specimen.draw(960, 640, seed).micrograph }

const short_flake = Bar { width: 40, height: 2, at: (10, 10) }
const long_flake = Bar { width: 130, height: 3, at: (10, 49) }

test "a pit that takes a long flake out of the grade raises a warning" {
  (flakes, pit_level) = (on_iron([short_flake, long_flake]), each(u8(150), 200))
  pitted = plotted(200, 100, (x, y) => {
    is_pit = (x - 75).pow(2) + (y - 66).pow(2) <= 15 * 15
    if is_pit { min(flakes.at(x, y), 255 - pit_level) } else { flakes.at(x, y) }
  })

  summary = summary_of(pitted)
  expect summary.grade?.size_class == 6 and summary.graphite_fraction == 0.004
  expect summary.may_be_too_fine
}

fn soft_edged() -> Picture {
  edge = Bar { width: 130, height: 14, at: (10, 42), level: 150 }
  on_iron([short_flake, edge, Bar { width: 130, height: 10, at: (10, 44) }])
}

test "so does a thick flake's soft edge" {
  summary = summary_of(soft_edged())
  expect summary.grade?.size_class == 6
  expect summary.may_be_too_fine
}

// Four specimens laid over each other.
fn network() -> Picture {
  (a, b, c, d) = (specimen(1), specimen(2), specimen(3), specimen(4))
  plotted(960, 640, (x, y) => min(min(a.at(x, y), b.at(x, y)), min(c.at(x, y), d.at(x, y))))
}

test "so does a network of flakes that's rejected as one" {
  summary = summary_of(network())
  expect summary.grade?.size_class == 5
  expect summary.may_be_too_fine
}
