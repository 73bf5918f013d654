// Checks that a report on sixteen million pixels takes a few words for each pixel when the filter
// rejects everything. There's no flake then, but the warnings still measure every patch.

import flakes { Criteria, Picture, Scale, Specimen, Tree }
import unix { Process }

const side = 4096
const size = side * side

fn check(name: Str, micrograph: Picture, words_per_pixel: Int) {
  report = Tree(micrograph).report(Criteria { min_area: size }, 128, Scale(1, 1))
  if report.flake_count() != 0 { panic("a patch wasn't rejected") }

  :ok(_, _, peak) = Process.resource_usage() else panic("the peak can't be read")
  Console.print("{name}: at most {(F64(peak) / F64(size)).to_fixed(1)} bytes a pixel")
  if peak > 8 * words_per_pixel * size { panic("that took more than a few words for each pixel") }
}

// A process's peak never falls, so the picture with the higher limit goes last.
fn main() {
  check("specimen", Specimen.draw(side, side, seed: 1).micrograph, words_per_pixel: 2)

  dots = List.filled_by(size, i => u8(255 * ((i | (i / side)) & 1)))
  check("dots", Picture.new(side, side, dots), words_per_pixel: 3)

  stripes = List.filled_by(size, i => u8(255 * (i & 1)))
  check("a row of dots", Picture.new(size, 1, stripes), words_per_pixel: 4)

  ramps = List.filled_by(size, i => u8(i % 256))
  check("a column of ramps", Picture.new(1, size, ramps), words_per_pixel: 9)
}
