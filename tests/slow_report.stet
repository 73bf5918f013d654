// A report made the slow way, which the package is tested against: threshold the filtered picture,
// and measure each patch from a list of its pixels. It shares only its types with the package.

import flakes { Flake, Grade, Picture, Report, Scale, SizeClass, Summary, Total }
import ./slow_method

data FoundFlake { flake: Flake, pixels: List<Int> }

// Says how a report differs from the slow one, given the filtered picture's levels.
pub fn difference(
  report: Report,
  micrograph: Picture,
  filtered: [u8],
  level: u8,
  scale: Scale,
) -> Text? {
  expected = find_flakes(micrograph, filtered, level, scale)
  if report.flake_count() != expected.size {
    return "there are {report.flake_count()} flakes, and not {expected.size}"
  }

  var numbers = List<Int?>.filled(filtered.size, none)
  for number, FoundFlake { flake, pixels } in expected {
    if report.flake(number) != flake { return "{report.flake(number)} isn't {flake}" }
    for pixel in pixels { numbers[pixel] = number }
  }

  for pixel, number in numbers {
    (x, y) = (pixel % micrograph.width, pixel / micrograph.width)
    if report.flake_at(x, y) != number { return "({x}, {y}) is in the wrong flake" }
  }

  summary = report.summary()
  if not sums_up(summary, expected.map(each => each.flake), filtered.size) {
    return "the summary is wrong"
  }

  if not warns_rightly(summary, micrograph, level, scale) {
    return "an unfiltered figure or a warning is wrong"
  }

  none
}

fn warns_rightly(summary: Summary, micrograph: Picture, level: u8, scale: Scale) -> Bool {
  inverted = micrograph.pixels.map(pixel => 255 - pixel)
  classes = slow_method.patches(micrograph.width, inverted, level).map(pixels => {
    class_of(slow_method.squared_length(pixels, micrograph.width), scale)
  })

  may_be_too_fine = match summary.grade {
    some(grade) => classes.any(size_class => size_class < grade.size_class)
    none => not classes.is_empty()
  }

  reaching = inverted.count(pixel => pixel >= level)
  summary.unfiltered_fraction == F64(reaching) / F64(inverted.size)
    and summary.unfiltered_class == classes.min()
    and summary.may_be_too_fine == may_be_too_fine
    and summary.may_be_too_dark == (reaching > inverted.size / 5)
}

fn sums_up(summary: Summary, listed: [Flake], picture_area: Int) -> Bool {
  real = listed.filter(flake => not flake.is_fragment)
  for size_class in 1..=8 {
    uncut = real.filter(flake => flake.size_class == size_class and not flake.is_cut)
    total = Total { count: uncut.size, area: uncut.sum(flake => flake.area) }
    if summary.in_class(size_class) != total { return false }
  }

  grade = real.first().map(flake => Grade { size_class: flake.size_class, is_cut: flake.is_cut })
  summary.fragment_count == listed.size - real.size
    and summary.graphite_fraction == F64(real.sum(flake => flake.area)) / F64(picture_area)
    and summary.cut_count == real.count(flake => flake.is_cut)
    and summary.grade == grade
}

fn find_flakes(micrograph: Picture, filtered: [u8], level: u8, scale: Scale) -> List<FoundFlake> {
  var unfiltered_areas = List.filled(filtered.size, 0)
  inverted = micrograph.pixels.map(pixel => 255 - pixel)
  for pixels in slow_method.patches(micrograph.width, inverted, level) {
    for pixel in pixels { unfiltered_areas[pixel] = pixels.size }
  }

  found = slow_method.patches(micrograph.width, filtered, level).map(pixels => {
    is_fragment = unfiltered_areas[pixels[0]] > pixels.size
    FoundFlake { flake: flake_of(pixels, micrograph, scale, is_fragment), pixels }
  })

  found.sorted_by(each => (-each.flake.squared_length, each.pixels[0]))
}

fn flake_of(pixels: [Int], micrograph: Picture, scale: Scale, is_fragment: Bool) -> Flake {
  (width, height) = (micrograph.width, micrograph.height)
  columns = pixels.map(pixel => pixel % width).sorted()
  rows = pixels.map(pixel => pixel / width).sorted()
  squared_length = slow_method.squared_length(pixels, width)
  Flake {
    first_pixel: (pixels[0] % width, pixels[0] / width),
    first_column: columns[0],
    last_column: columns[pixels.size - 1],
    first_row: rows[0],
    last_row: rows[pixels.size - 1],
    area: pixels.size,
    area_um2: F64(pixels.size * scale.micrometres.pow(2)) / F64(scale.pixels.pow(2)),
    elongation: slow_method.shape_of(pixels, width).elongation,
    length: F64(squared_length).sqrt(),
    length_um: F64(squared_length).sqrt() * F64(scale.micrometres) / F64(scale.pixels),
    squared_length,
    size_class: class_of(squared_length, scale),
    is_cut: columns.has(0) or columns.has(width - 1) or rows.has(0) or rows.has(height - 1),
    is_fragment,
  }
}

// The bounds are whole numbers, so rounding a length down doesn't change its class.
fn class_of(squared_length: Int, scale: Scale) -> SizeClass {
  match (squared_length * scale.micrometres.pow(2)).isqrt() / scale.pixels {
    0..=14 => 8
    15..=29 => 7
    30..=59 => 6
    60..=119 => 5
    120..=249 => 4
    250..=499 => 3
    500..=999 => 2
    else => 1
  }
}
