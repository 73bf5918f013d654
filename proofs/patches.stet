// Why the patches' area is a count of the micrograph's pixels.

part of patches

pub proof fn Patches.area_is_count(self, micrograph: Picture, level: u8) {
  require micrograph.width == @width, micrograph.height == @height
  require every y in 0..@height {
    every x in 0..@width { @holds(x, y) == (255 - micrograph.grey(x, y) >= level) }
  }

  claim @area() == area_reaching(micrograph, level)

  prove every i, grey in micrograph.pixels {
    (@numbers[i] != no_patch) == (255 - grey >= level)
  } by {
    prove @holds(i % @width, i / @width) == (255 - micrograph.grey(i % @width, i / @width) >= level)
  }
}
