// Draws a micrograph, filters its one tree in four ways, and saves the pictures in the working
// folder. Then it prints a report on the flakes.

import flakes { Background, Criteria, Flake, Picture, Report, Scale, Specimen, Summary, Tree }
import io
import unicode

const flake_limits = Criteria { min_area: 60, min_elongation: 10.0 }
const graphite_level: u8 = 128

// Saves a picture as a PGM file, which most picture viewers open.
fn save(name: Str, picture: Picture) {
  header = "P5\n{picture.width} {picture.height}\n255\n"
  io.save("./{name}.pgm", concat([header, picture.pixels]))
  Console.print("saved {name}.pgm")
}

fn percent(fraction: F64) -> Text { "{(100.0 * fraction).to_fixed(2)}%" }

// A line for each warning that applies.
fn warnings_text(summary: Summary) -> Text {
  var text = ""
  if summary.may_be_too_fine { text.add("Warning: the grade may be too fine\n") }
  if summary.may_be_too_dark {
    text.add("Warning: the picture may be too dark for the graphite level\n")
  }

  text
}

fn summary_text(summary: Summary) -> Text {
  grade = match summary.grade {
    none => "none, since there's no flake"
    some(found) if found.is_cut =>
      "{found.size_class}, from a cut flake, so the iron may be coarser"
    some(found) => "{found.size_class}"
  }

  var rows: List<List<Text>> = [["Class", "Uncut flakes", "Area (pixels)"]]
  for size_class in 1..=8 {
    total = summary.in_class(size_class)
    rows.push(["{size_class}", "{total.count}", "{total.area}"])
  }

  """
    Grade: {grade}
    Graphite: {percent(summary.graphite_fraction)} of the picture
    Unfiltered: {percent(summary.unfiltered_fraction)} of the picture
    Cut flakes: {summary.cut_count}
    Fragments, which are left out: {summary.fragment_count}
    {warnings_text(summary)}
    {unicode.format_table(rows, [:right, :right, :right])}
    """
}

fn longest_text(report: Report) -> Text {
  var rows: List<List<Text>> = [["Length (µm)", "Class", "Area (µm²)", "Elongation", "First pixel"]]
  for number in 0..min(10, report.flake_count()) { rows.push(cells(report.flake(number))) }
  "The longest flakes:\n{unicode.format_table(rows, [:right, :right, :right, :right])}"
}

fn cells(flake: Flake) -> List<Text> {
  var row: List<Text> = [
    flake.length_um.to_fixed(1),
    "{flake.size_class}",
    flake.area_um2.to_fixed(0),
    flake.elongation.to_fixed(1),
    "{flake.first_pixel}",
  ]

  if flake.is_cut { row.push("cut") }
  if flake.is_fragment { row.push("fragment") }
  row
}

fn main() {
  micrograph = Specimen.draw(960, 640, seed: 1).micrograph
  save("micrograph", micrograph)

  tree = Tree(micrograph)
  no_specks = tree.filter(Criteria { min_area: 60 })
  long_flakes = tree.filter(flake_limits)
  flat_flakes = tree.filter_onto(flake_limits, Background(0, graphite_level))
  pits = tree.filter(Criteria { min_area: 60, max_area: 1000, max_elongation: 2.5 })

  // A filter's graphite is bright, so inverting it again makes it look like the micrograph.
  save("no-specks", no_specks.inverted())
  save("flakes", long_flakes.inverted())
  save("flakes-flat", flat_flakes.inverted())
  save("pits", pits.inverted())

  scale = Scale(micrometres: 100, pixels: 80)
  report = tree.report(flake_limits, graphite_level, scale)
  Console.print("\nThe flakes of flakes.pgm, at {scale.micrometres} µm to {scale.pixels} pixels")
  Console.print(summary_text(report.summary()))
  Console.print(longest_text(report))
}
