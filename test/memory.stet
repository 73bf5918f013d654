// Checks that filtering sixteen million pixels, or reporting on them, takes a few words for each
// pixel and each flake. The peak counts the picture and its tree too.

import flakes { Criteria, Picture, Scale, Tree }
import ../tests/full_size { black_where, peak, side, size }
import ../tests/pictures { plotted }

const words_per_flake = 9

fn check_peak(name: Str, words_per_pixel: Int, flake_count: Int = 0) {
  bytes = peak()
  Console.print("{name}: at most {(F64(bytes) / F64(size)).to_fixed(1)} bytes a pixel")
  if bytes > 8 * (words_per_pixel * size + words_per_flake * flake_count) {
    panic("that took more than a few words for each pixel and each flake")
  }
}

// The two least areas take the two paths.
fn check_filters(name: Str, micrograph: Picture, words_per_pixel: Int) {
  tree = Tree(micrograph)
  for min_area in [60, 5] {
    if tree.filter(Criteria { min_area }).pixels.size != size { panic("a pixel was lost") }
  }

  check_peak("filtering {name}", words_per_pixel)
}

fn check_report(name: Str, micrograph: Picture, words_per_pixel: Int) {
  count = Tree(micrograph).report(Criteria {}, 128, Scale(1, 1)).flake_count()
  check_peak("reporting {count} flakes in {name}", words_per_pixel, count)
}

// There's no flake when the filter rejects everything, but the warnings still measure every patch.
fn check_empty_report(name: Str, micrograph: Picture, words_per_pixel: Int) {
  report = Tree(micrograph).report(Criteria { min_area: size }, 128, Scale(1, 1))
  if report.flake_count() != 0 { panic("a patch wasn't rejected") }
  check_peak("rejecting all of {name}", words_per_pixel)
}

fn vertical_lines() -> Picture { black_where(side, (x, _) => x % 2 == 0) }

// The worst square that was found: half of its pixels are regions, and those reach a seam.
fn grating_of_ramps() -> Picture {
  plotted(side, side, (x, y) => if x % 2 == 0 { u8(y % 255) } else { 255 })
}

// A process's peak never falls, so these go from the lowest limit to the highest, counting what's
// allowed for the flakes. One that's out of order can fail wrongly, but can't pass wrongly.
fn main() {
  check_filters("one grey", full_size.one_grey(), words_per_pixel: 2)
  check_filters("a specimen", full_size.specimen(), words_per_pixel: 2)
  check_filters("dots", full_size.dots(), words_per_pixel: 2)
  check_filters("noise", full_size.noise(), words_per_pixel: 2)
  check_empty_report("a specimen", full_size.specimen(), words_per_pixel: 2)
  check_report("vertical lines", vertical_lines(), words_per_pixel: 2)
  check_report("a specimen", full_size.specimen(), words_per_pixel: 2)

  check_empty_report("dots", full_size.dots(), words_per_pixel: 3)
  check_empty_report("a row of dots", full_size.row_of_dots(), words_per_pixel: 4)
  check_report("dots", full_size.dots(), words_per_pixel: 2)  // 4.25 with the flakes.
  check_filters("a grating of ramps", grating_of_ramps(), words_per_pixel: 6)
  check_report("a row of dots", full_size.row_of_dots(), words_per_pixel: 3)  // 7.5 with them.

  check_filters("a row of ramps", full_size.row_of_ramps(), words_per_pixel: 9)
  check_empty_report("a column of ramps", full_size.column_of_ramps(), words_per_pixel: 9)
  check_report("a column of ramps", full_size.column_of_ramps(), words_per_pixel: 9)
}
