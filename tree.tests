import ./patches { Patches }
import ./sample
import ./tests/pictures { Hillside, Noise, drawn, numbered, plotted }
import ./tests/settings { is_chosen }
import ./tests/slow_method

// Expects the tree to have the slow method's regions and no others, nested in the same way.
fn expect_slow_regions(tree: Tree, micrograph: Picture) {
  var is_matched = List.filled(tree.region_count(), false)

  // Darker regions come first, so the last one that covered a pixel is the next one's parent.
  var covering = List<Int?>.filled(micrograph.pixels.size, none)
  slow_method.each_region(micrograph.width, micrograph.pixels, found => {
    own_pixel = found.pixels[0]
    number = tree.region_at(own_pixel % tree.width, own_pixel / tree.width)
    expect not is_matched[number]
    expect tree.region(number) == Region {
      level: found.level,
      area: found.shape.area,
      elongation: found.shape.elongation,
      parent: covering[own_pixel],
    }

    is_matched[number] = true
    for pixel in found.pixels { covering[pixel] = number }
  })

  expect is_matched.all(matched => matched)
  for pixel, number in covering {
    expect number == tree.region_at(pixel % tree.width, pixel / tree.width)
  }
}

test "regions nest, and each counts the ones inside it" {
  tree = Tree(drawn(["1111111", "1373351", "1111111"]))
  (peak, ridge, whole) = (tree.region_at(2, 1), tree.region_at(1, 1), tree.region_at(0, 0))
  expect tree.region_count() == 4
  expect tree.region(peak) == Region { level: 7, area: 1, elongation: 2.0, parent: ridge }
  expect tree.region(ridge) == Region { level: 3, area: 5, elongation: 5.2, parent: whole }
  expect tree.region(whole).area == 21 and tree.region(whole).parent is none
}

test "a flake that runs diagonally is one region" {
  tree = Tree(drawn(["500", "050", "005"]))
  expect tree.region(tree.region_at(0, 0)).area == 3
}

test "a ramp nests all 256 levels" {
  ramp = Picture.new(256, 1, List.filled_by(256, x => u8(x)))
  expect Tree(ramp).region_count() == 256
  expect_slow_regions(Tree(ramp), ramp)
}

test "the regions of every 3 by 2 picture of three greys are the slow method's" {
  for number in 0..3.pow(6) {
    micrograph = numbered(3, 2, 3, number)
    for tile_side in 1..=3 {
      expect_slow_regions(build(micrograph, tile_side), micrograph)
    }
  }
}

test "the regions of noise are the slow method's" (noise: Noise) {
  micrograph = noise.picture()
  expect_slow_regions(Tree(micrograph), micrograph)
}

type SmallSide = Int where 1 <= it <= 7

test "seams between tiles change no region" (noise: Noise, tile_side: SmallSide) {
  micrograph = noise.picture()
  expect_slow_regions(build(micrograph, tile_side), micrograph)
}

test "regions join across the corner where four tiles meet" {
  for micrograph in [
    drawn(["0000", "0700", "0070", "0000"]),
    drawn(["0000", "0070", "0700", "0000"]),
  ] {
    expect build(micrograph, 2).region_count() == 2
  }
}

test "noise that overflows a tile of the real size has the slow method's regions" {
  micrograph = pictures.noise(260, 257, 3, 1)
  expect_slow_regions(Tree(micrograph), micrograph)
}

test "the regions of a hillside are the slow method's" (hillside: Hillside) {
  micrograph = hillside.picture()
  expect_slow_regions(Tree(micrograph), micrograph)
}

test "a tile can have a peak in every fourth pixel" {
  micrograph = plotted(256, 256, (x, y) => if x % 2 == 0 and y % 2 == 0 { 0 } else { 255 })
  expect_slow_regions(Tree(micrograph), micrograph)
}

test "a large region isn't taken for small when its last tally has a few pixels far apart" {
  width = each(124..132)
  micrograph = plotted(width, 5, (x, y) => if y == 0 or x == 0 or x == width - 1 { 0 } else { 9 })
  expect_slow_regions(Tree(micrograph), micrograph)
}

test "a large bar has the slow method's elongation, which is exact" {
  micrograph = plotted(699, 349, (x, _) => if x == 0 { 255 } else { 0 })
  tree = Tree(micrograph)
  expect tree.region(tree.region_at(1, 0)).elongation == 2.5
  expect_slow_regions(tree, micrograph)
}

test "the regions of a specimen are the slow method's" {
  micrograph = sample.Specimen.draw(130, 60, seed: 2).micrograph
  expect_slow_regions(build(micrograph, 100), micrograph)
}

type Area = Int where 0 <= it <= 40

test "seams change no filtered picture" (hillside: Hillside, tile_side: SmallSide, min_area: Area) {
  micrograph = hillside.picture()
  filtered = build(micrograph, 3 * tile_side).filter(Criteria { min_area, min_elongation: 3.0 })
  expect filtered.pixels == slow_method.filter(micrograph.width, micrograph.pixels, shape => {
    shape.area >= min_area and shape.elongation >= 3.0
  })
}

test "stripes of several rows of tiles match the slow method" {
  (micrograph, min_area) = (pictures.noise(5, 271, 3, 1), each(3, 16))
  expect build(micrograph, 2).filter(Criteria { min_area }).pixels
    == slow_method.filter(5, micrograph.pixels, shape => shape.area >= min_area)
}

test "seams and stripes change no picture on a background" {
  (micrograph, min_area) = (pictures.noise(5, 271, 6, 1), each(3, 16))
  filtered = slow_method.filter(5, micrograph.pixels, shape => shape.area >= min_area)
  (tree, level) = (build(micrograph, each(1..=3)), each(u8(0), 60))
  expect tree.filter_onto(Criteria { min_area }, Background(level, 128)).pixels
    == slow_method.onto(micrograph.pixels, filtered, level, 128)
}

// Expects the patches to be those of the filtered picture, whatever `choices` keeps.
fn expect_slow_patches(tree: Tree, choices: u64, level: u8) {
  is_kept = List.filled_by(tree.region_count(), number => is_chosen(choices, number))
  filtered = tree.paint(is_kept).pixels
  patches = Patches(tree.full, is_kept, level)
  numbers = List.filled_by(filtered.size, i => patches.at(i % tree.width, i / tree.width))
  for pixel, number in numbers { expect (number is not none) == (filtered[pixel] >= level) }

  expected = slow_method.patches(tree.width, filtered, level)
  expect patches.count() == expected.size
  for pixels in expected {
    number = numbers[pixels[0]] else panic("it reaches the level")
    expect pixels.all(pixel => numbers[pixel] == number)
    expect numbers.count(other => other == number) == pixels.size
    expect tree.region(patches.regions[number]).area == pixels.size
  }
}

test "the patches of noise are those of its filtered picture" (
  noise: Noise,
  tile_side: SmallSide,
  choices: u64,
  level: u8,
) {
  tree = build(noise.picture(), tile_side)
  expect_slow_patches(tree, choices, level)
  expect_slow_patches(tree, ~choices, 255 - level)
}

test "every 5 by 1 picture of three greys has the slow method's patches, whatever is kept" {
  for number in 0..3.pow(5) {
    tree = Tree(numbered(5, 1, 3, number))
    for choices in 0..1 << tree.region_count() {
      for level in 253..=255 { expect_slow_patches(tree, u64(choices), u8(level)) }
    }
  }
}
