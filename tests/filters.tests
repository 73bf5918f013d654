// Tests filters by the package's public calls.

import flakes { Criteria, ElongationLimit, Picture, Specimen, Tree }
import ./harm { new_light_or_edge }
import ./pictures { Hillside, Noise, drawn, numbered, plotted, row_of }
import ./settings { MiddlingArea, Quarters, Setting, is_chosen, slow_filter }

// The rows are the filtered picture's levels.
fn levels(rows: [Str]) -> Picture { drawn(rows).inverted() }

// A flake, a pit and a speck.
const three_shapes: [Str] = [
  "11111111111",
  "17777777711",
  "11111111111",
  "18881111111",
  "18881111911",
  "18881111111",
]

test "elongation keeps the flake, and removes the pit and the speck" {
  expect Tree(drawn(three_shapes)).filter(Criteria { min_elongation: 4.0 }) == levels([
    "11111111111",
    "17777777711",
    "11111111111",
    "11111111111",
    "11111111111",
    "11111111111",
  ])
}

test "a least area and a greatest elongation keep only the pit" {
  expect Tree(drawn(three_shapes)).filter(Criteria { min_area: 2, max_elongation: 4.0 }) == levels([
    "11111111111",
    "11111111111",
    "11111111111",
    "18881111111",
    "18881111111",
    "18881111111",
  ])
}

test "a region that's exactly at a limit is kept" {
  tree = Tree(drawn(["05555555555"]))
  exact = Criteria { min_area: 10, max_area: 10, min_elongation: 10.1, max_elongation: 10.1 }
  expect tree.filter(exact) == levels(["05555555555"])
  expect tree.filter(Criteria { min_area: 11 }) == levels(["00000000000"])
  expect tree.filter(Criteria { max_area: 9 }) == levels(["00000000000"])
}

test "a large region that's exactly at a limit of elongation is kept" {
  (length, width, elongation) = each((698, 349, 2.5), (1570, 157, 10.1))
  bar = plotted(length + 1, width, (x, _) => if x == 0 { 255 } else { 0 })
  exact = Criteria { min_elongation: elongation, max_elongation: elongation }
  expect Tree(bar).filter(exact).at(1, 0) == 255
}

test "a rejected region drops to its nearest kept ancestor, past any rejected ones" {
  expect Tree(drawn(["1335795331"])).filter(Criteria { min_area: 5 }) == levels(["1333333331"])
}

test "a kept flake inside a rejected blot keeps its own level" {
  tree = Tree(drawn(["0444440", "0444440", "0999990", "0444440"]))
  expect tree.filter(Criteria { min_elongation: 4.0 })
    == levels(["0000000", "0000000", "0999990", "0000000"])
}

test "the whole picture is kept even if everything is rejected" {
  expect Tree(drawn(["395"])).filter_by(_ => false) == levels(["333"])
  expect Tree(drawn(["7"])).filter(Criteria { min_area: 2 }) == levels(["7"])
}

const stepped_peak: [u8] = [40, 100, 110, 200, 110, 100, 40]

test "a least limit that's above the greatest rejects every region" {
  limits = each(
    Criteria { min_area: 5, max_area: 3 },
    Criteria { min_elongation: 5.0, max_elongation: 3.0 },
  )

  expect Tree(row_of(stepped_peak)).filter(limits).pixels == [40, 40, 40, 40, 40, 40, 40]
}

test "a negative least area rejects nothing" {
  expect Tree(row_of(stepped_peak)).filter(Criteria { min_area: -1 }).pixels == stepped_peak
}

test "a caller's own test can read a region's parent from the tree that it filters" {
  tree = Tree(row_of(stepped_peak))
  filtered = tree.filter_by(region => {
    region.parent is some(parent) and Int(region.level) - tree.region(parent).level >= 50
  })

  expect filtered.pixels == [40, 100, 100, 200, 100, 100, 40]
}

test "with no limits, the result is the inverted picture" (noise: Noise) {
  expect Tree(noise.picture()).filter(Criteria {}) == noise.picture().inverted()
}

test "one tree matches the slow method for each of several settings" (
  noise: Noise,
  several: [Setting; 3],
) {
  micrograph = noise.picture()
  tree = Tree(micrograph)
  for setting in several {
    expect tree.filter(setting.criteria()).pixels == slow_filter(micrograph, setting.criteria())
  }
}

test "a hillside matches the slow method when its small regions are rejected" (
  hillside: Hillside,
  min_area: MiddlingArea,
  min_quarters: Quarters,
) {
  micrograph = hillside.picture()
  limits = Criteria { min_area, min_elongation: F64(min_quarters) / 4.0 }
  expect Tree(micrograph).filter(limits).pixels == slow_filter(micrograph, limits)
}

test "rows with hundreds of large regions match the slow method" {
  micrograph = plotted(200, 7, (x, y) => if y % 2 == 0 { u8(x + y) } else { 255 })
  tree = Tree(micrograph)
  for min_area in 15..=17 {
    limits = Criteria { min_area, max_area: 150 }
    expect tree.filter(limits).pixels == slow_filter(micrograph, limits)
  }
}

test "every 3 by 3 picture of two greys matches the slow method" {
  for number in 0..2.pow(9) {
    micrograph = numbered(3, 3, 2, number)
    limits = Criteria { min_area: 2, min_elongation: 3.0 }
    expect Tree(micrograph).filter(limits).pixels == slow_filter(micrograph, limits)
  }
}

test "no pixel is brightened and no edge appears, whatever is kept" (noise: Noise, choices: u64) {
  after = Tree(noise.picture()).filter_by(region => is_chosen(choices, region.area + region.level))
  expect new_light_or_edge(noise.picture(), after) == none
}

test "a specimen's flakes keep their outlines, and its pits and specks fade into the iron" {
  specimen = Specimen.draw(400, 300, seed: 3)
  before = specimen.micrograph.inverted()
  after = Tree(specimen.micrograph).filter(Criteria { min_area: 60, min_elongation: 10.0 })

  // The frame cuts one flake down to a stub of 33 pixels, which is too small to keep.
  var stub_area = 0
  for pixel, feature in specimen.features {
    is_stub = feature == :flake and 136 <= pixel % 400 <= 142 and pixel / 400 >= 287
    if is_stub { stub_area += 1 }

    if feature is :pit | :speck or is_stub {
      expect after.pixels[pixel] < 90
    } else if feature == :flake {
      expect (after.pixels[pixel] >= 128) == (before.pixels[pixel] >= 128)
    }
  }

  expect stub_area == 33
}

test "NaN can't be a limit" { expect ElongationLimit.of(0.0 / 0.0) is none }
