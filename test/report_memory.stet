// Checks that a report on sixteen million pixels takes a few words for each pixel and each flake.
// The peak counts the picture and its tree too.

import flakes { Criteria, Picture, Scale, Specimen, Tree }
import unix { Process }

const side = 4096
const size = side * side
const words_per_flake = 9

fn check(name: Str, micrograph: Picture, words_per_pixel: Int) {
  report = Tree(micrograph).report(Criteria {}, 128, Scale(1, 1))
  :ok(_, _, peak) = Process.resource_usage() else panic("the peak can't be read")
  bytes = (F64(peak) / F64(size)).to_fixed(1)
  Console.print("{name}: {report.flake_count()} flakes, at most {bytes} bytes a pixel")
  if peak > 8 * (words_per_pixel * size + words_per_flake * report.flake_count()) {
    panic("that took more than a few words for each pixel and each flake")
  }
}

// A process's peak never falls, so the picture with the higher limit goes last.
fn main() {
  check("specimen", Specimen.draw(side, side, seed: 1).micrograph, words_per_pixel: 2)

  stripes = List.filled_by(size, i => u8(255 * (i & 1)))
  check("stripes", Picture.new(side, side, stripes), words_per_pixel: 2)

  dots = List.filled_by(size, i => u8(255 * ((i | (i / side)) & 1)))
  check("dots", Picture.new(side, side, dots), words_per_pixel: 2)
  check("a row of dots", Picture.new(size, 1, stripes), words_per_pixel: 3)

  ramps = List.filled_by(size, i => u8(i % 256))
  check("a column of ramps", Picture.new(1, size, ramps), words_per_pixel: 9)
}
