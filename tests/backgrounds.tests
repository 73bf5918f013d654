// Tests filtering onto a flat background by the package's public calls.

import flakes { Background, Criteria, Picture, Scale, Tree }
import ./harm { new_light_or_edge }
import ./pictures { Bar, Hillside, Noise, faded, row_of, with_bars }
import ./settings { MiddlingArea, Setting, is_chosen, slow_filter }
import ./slow_method

// The limit and the test that say the same give the same picture.
fn elongated_onto(tree: Tree, background: Background) -> Picture {
  if each(true, false) {
    return tree.filter_onto(Criteria { min_elongation: 4.0 }, background)
  }

  tree.filter_onto_by(region => region.elongation >= 4.0, background)
}

test "whatever is below the graphite level goes to the background" {
  tree = Tree(row_of([40, 55, 40, 127, 128, 200, 90, 40]))
  expect tree.filter_onto(Criteria {}, Background(30, 128)).pixels
    == [30, 30, 30, 30, 128, 200, 30, 30]
  expect tree.filter_onto(Criteria {}, Background(0, 128)).pixels == [0, 0, 0, 0, 128, 200, 0, 0]
}

test "a smudge and a rejected pit go to the background, and a later filter is as it was" {
  flake = Bar { width: 10, height: 1, at: (2, 2), level: 200 }
  smudge = Bar { width: 10, height: 1, at: (2, 4), level: 70 }
  pit = Bar { width: 4, height: 4, at: (2, 8), level: 220 }
  tree = Tree(with_bars(20, 15, iron: 40, [flake, smudge, pit]))
  expect elongated_onto(tree, Background(25, 128)).inverted()
    == with_bars(20, 15, iron: 25, [flake])
  expect tree.filter(Criteria { min_elongation: 4.0 }).inverted()
    == with_bars(20, 15, iron: 40, [flake, smudge])
}

test "a fragment keeps its level on a background" {
  pit = Bar { width: 11, height: 11, at: (2, 2), level: 150 }
  grain = Bar { width: 7, height: 1, at: (4, 7), level: 220 }
  tree = Tree(with_bars(15, 15, iron: 40, [pit, grain]))
  expect tree.filter_onto(Criteria {}, Background(10, 128)).inverted()
    == with_bars(15, 15, iron: 10, [pit, grain])
  expect elongated_onto(tree, Background(10, 128)).inverted()
    == with_bars(15, 15, iron: 10, [grain])
}

test "a cut flake has its filtered levels, without the speck that was in it" {
  flake = Bar { width: 16, height: 3, at: (0, 2), level: 160 }
  speck = Bar { width: 1, height: 1, at: (5, 3), level: 250 }
  tree = Tree(with_bars(20, 7, iron: 40, [flake, speck]))
  expect tree.filter_onto(Criteria { min_area: 20 }, Background(20, 128)).inverted()
    == with_bars(20, 7, iron: 20, [flake])
}

test "the whole picture is graphite if it reaches the level, whatever the limits" {
  (tree, limits) = (Tree(with_bars(4, 3, iron: 200, [])), Criteria { min_area: 1000 })
  expect tree.filter_onto(limits, Background(127, 128)).inverted() == with_bars(4, 3, iron: 200, [])
  expect tree.filter_onto(limits, Background(127, 201)).inverted() == with_bars(4, 3, iron: 127, [])
}

test "a pixel that's darker than the background keeps its level" {
  tree = Tree(row_of([40, 55, 40, 127, 128, 200, 90, 40]))
  expect tree.filter_onto(Criteria {}, Background(40, 128)).pixels
    == [40, 40, 40, 40, 128, 200, 40, 40]
  expect tree.filter_onto(Criteria {}, Background(41, 128)).pixels
    == [40, 41, 40, 41, 128, 200, 41, 40]
  expect tree.filter_onto(Criteria {}, Background(100, 128)).pixels
    == [40, 55, 40, 100, 128, 200, 90, 40]
}

test "a pixel that only the filter made darker than the background still goes to it" {
  tree = Tree(row_of([40, 55, 40, 200, 40]))
  expect tree.filter_onto(Criteria { min_area: each(2, 60) }, Background(60, 128)).pixels
    == [40, 55, 40, 60, 40]
}

test "the brightest background leaves only the kept pixels of the top level above it" {
  (tree, background) = (Tree(row_of([40, 200, 40, 255, 255, 40])), Background(254, 255))
  expect tree.filter_onto(Criteria { min_area: 2 }, background).pixels
    == [40, 200, 40, 255, 255, 40]
  expect tree.filter_onto(Criteria { min_area: 3 }, background).pixels
    == [40, 200, 40, 254, 254, 40]
}

// Any two levels that a background can have.
data Levels { one: u8 where it < 255, other: u8 where it < 255 }

fn Levels.background(self) -> Background { Background(min(@one, @other), max(@one, @other) + 1) }

fn expect_slow_background(micrograph: Picture, limits: Criteria, background: Background) {
  filtered = slow_filter(micrograph, limits)
  expect Tree(micrograph).filter_onto(limits, background).pixels
    == slow_method.onto(micrograph.pixels, filtered, background.level, background.graphite_level)
}

test "noise on a background matches the slow method" (
  noise: Noise,
  setting: Setting,
  pair: Levels,
) {
  expect_slow_background(noise.picture(), setting.criteria(), pair.background())
}

test "a hillside matches the slow method on a background above or below its darkest pixel" (
  hillside: Hillside,
  min_area: MiddlingArea,
  pair: Levels,
) {
  (micrograph, limits) = (faded(hillside.picture()), Criteria { min_area })
  for background in [pair.background(), Background(64, 128), Background(65, 128)] {
    expect_slow_background(micrograph, limits, background)
  }
}

test "a background brightens no pixel, makes no edge, and leaves just a report's flakes" (
  noise: Noise,
  choices: u64,
  pair: Levels,
) {
  (tree, background) = (Tree(noise.picture()), pair.background())
  flat = tree.filter_onto_by(region => is_chosen(choices, region.area), background)
  expect new_light_or_edge(noise.picture(), flat) == none

  level = background.graphite_level
  report = tree.report_by(region => is_chosen(choices, region.area), level, Scale(1, 1))
  for pixel, found in flat.pixels {
    expect (found >= level) == (report.flake_at(pixel % flat.width, pixel / flat.width) is not none)
  }
}
