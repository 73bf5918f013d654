// Checks that sixteen million pixels take a few words each. The peak counts the picture, its tree
// and a result from each of the two paths.

import flakes { Criteria, Picture, Specimen, Tree }
import random
import unix { Process }

const side = 4096
const size = side * side

fn check(name: Str, micrograph: Picture, max_words: Int) {
  tree = Tree(micrograph)
  for min_area in [60, 5] {
    if tree.filter(Criteria { min_area }).pixels.size != size { panic("a pixel was lost") }
  }

  :ok(_, _, peak) = Process.resource_usage() else panic("the peak can't be read")
  Console.print("{name}: at most {(F64(peak) / F64(size)).to_fixed(1)} bytes a pixel")
  if peak > 8 * max_words * size { panic("that took more than a few words for each pixel") }
}

// A process's peak never falls, so the picture with the higher limit goes last.
fn main() {
  check("one grey", Picture.new(side, side, List.filled(size, u8(90))), max_words: 2)
  check("specimen", Specimen.draw(side, side, seed: 1).micrograph, max_words: 2)

  dots = List.filled_by(size, i => u8(255 * ((i | (i / side)) & 1)))
  check("dots", Picture.new(side, side, dots), max_words: 2)

  var rng = random.new(1)
  check("noise", Picture.new(side, side, rng.bytes(size)), max_words: 2)

  // The worst square that was found: half of its pixels are regions, and those reach a seam.
  grating = List.filled_by(size, i => if i % 2 == 0 { u8(i / side % 255) } else { 255 })
  check("a grating of ramps", Picture.new(side, side, grating), max_words: 6)

  // The worst of any shape: nearly every pixel is a region, and every region reaches a seam.
  check(
    "a row of ramps",
    Picture.new(size, 1, List.filled_by(size, i => u8(i % 256))),
    max_words: 9,
  )
}
