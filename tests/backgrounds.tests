// Tests filtering onto a flat background by the package's public calls.

import flakes { Background, Criteria, Picture, Tree }
import ./pictures { Bar, plotted, with_bars }

fn row_of(levels: [u8]) -> Tree { Tree(plotted(levels.size, 1, (x, _) => 255 - levels[x])) }

// The inverted picture that has these bars on one level.
fn bars_on(level: u8, width: Int, height: Int, bars: [Bar]) -> Picture {
  with_bars(width, height, [Bar { width, height, at: (0, 0), level }] + bars).inverted()
}

// The limit and the test that say the same give the same picture.
fn elongated_onto(tree: Tree, background: Background) -> Picture {
  if each(true, false) {
    return tree.filter_onto(Criteria { min_elongation: 4.0 }, background)
  }

  tree.filter_onto_by(region => region.elongation >= 4.0, background)
}

test "whatever is below the graphite level goes to the background" {
  tree = row_of([40, 55, 40, 127, 128, 200, 90, 40])
  expect tree.filter_onto(Criteria {}, Background(30, 128)).pixels
    == [30, 30, 30, 30, 128, 200, 30, 30]
  expect tree.filter_onto(Criteria {}, Background(0, 128)).pixels == [0, 0, 0, 0, 128, 200, 0, 0]
}

test "so do a smudge and a rejected pit, and a later filter is as it was" {
  flake = Bar { width: 10, height: 1, at: (2, 2), level: 200 }
  smudge = Bar { width: 10, height: 1, at: (2, 4), level: 70 }
  pit = Bar { width: 4, height: 4, at: (2, 8), level: 220 }
  tree = Tree(bars_on(40, 20, 15, [flake, smudge, pit]).inverted())
  expect elongated_onto(tree, Background(25, 128)) == bars_on(25, 20, 15, [flake])
  expect tree.filter(Criteria { min_elongation: 4.0 }) == bars_on(40, 20, 15, [flake, smudge])
}

test "a fragment keeps its level" {
  pit = Bar { width: 11, height: 11, at: (2, 2), level: 150 }
  grain = Bar { width: 7, height: 1, at: (4, 7), level: 220 }
  tree = Tree(bars_on(40, 15, 15, [pit, grain]).inverted())
  expect tree.filter_onto(Criteria {}, Background(10, 128)) == bars_on(10, 15, 15, [pit, grain])
  expect elongated_onto(tree, Background(10, 128)) == bars_on(10, 15, 15, [grain])
}

test "a cut flake has its filtered levels, without the speck that was in it" {
  flake = Bar { width: 16, height: 3, at: (0, 2), level: 160 }
  speck = Bar { width: 1, height: 1, at: (5, 3), level: 250 }
  tree = Tree(bars_on(40, 20, 7, [flake, speck]).inverted())
  expect tree.filter_onto(Criteria { min_area: 20 }, Background(20, 128))
    == bars_on(20, 20, 7, [flake])
}

test "the whole picture is graphite if it reaches the level, whatever the limits" {
  (tree, limits) = (Tree(bars_on(200, 4, 3, []).inverted()), Criteria { min_area: 1000 })
  expect tree.filter_onto(limits, Background(127, 128)) == bars_on(200, 4, 3, [])
  expect tree.filter_onto(limits, Background(127, 201)) == bars_on(127, 4, 3, [])
}

test "a pixel that's darker than the background keeps its level" {
  tree = row_of([40, 55, 40, 127, 128, 200, 90, 40])
  expect tree.filter_onto(Criteria {}, Background(40, 128)).pixels
    == [40, 40, 40, 40, 128, 200, 40, 40]
  expect tree.filter_onto(Criteria {}, Background(41, 128)).pixels
    == [40, 41, 40, 41, 128, 200, 41, 40]
  expect tree.filter_onto(Criteria {}, Background(100, 128)).pixels
    == [40, 55, 40, 100, 128, 200, 90, 40]
}

test "a pixel that only the filter made darker than the background still goes to it" {
  tree = row_of([40, 55, 40, 200, 40])
  expect tree.filter_onto(Criteria { min_area: each(2, 60) }, Background(60, 128)).pixels
    == [40, 55, 40, 60, 40]
}
