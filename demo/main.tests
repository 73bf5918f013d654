import system { FakeDisk }
import ../tests/pictures { drawn, plotted }

with Fs, Disk, FileInfo, FileControl = FakeDisk.new()

test "a picture is saved as a binary PGM file" {
  save("tiny", Picture.new(2, 1, ['a', 'b']))
  expect io.read("tiny.pgm") == "P5\n2 1\n255\nab".bytes
}

// A cut fragment of 5 by 1, and a flake of one pixel.
fn small_report(level: u8) -> Report {
  tree = Tree(drawn(["99999000", "55555000", "55555090", "55555000"]))
  tree.report(Criteria { max_area: 5 }, level, Scale(10, 1))
}

test "a summary is printed with a row for each class" {
  expect summary_text(small_report(5).summary()) == """
    Grade: 8
    Graphite: 3.13% of the picture
    Unfiltered: 65.63% of the picture
    Cut flakes: 0
    Fragments, which are left out: 1
    Warning: the grade may be too fine
    Warning: the picture may be too dark for the graphite level

    Class  Uncut flakes  Area (pixels)
        1             0              0
        2             0              0
        3             0              0
        4             0              0
        5             0              0
        6             0              0
        7             0              0
        8             1              1

    """
}

test "a grade says if it's from a cut flake, or from none" {
  expect summary_text(small_report(6).summary()).starts_with("Grade: 6, from a cut flake")
  expect summary_text(small_report(10).summary()).starts_with("Grade: none")
}

test "each warning is printed just if it applies" {
  expect not summary_text(small_report(6).summary()).contains("Warning")

  tree = Tree(drawn(["0000000000", "0550000000"]))
  expect warnings_text(tree.report(Criteria { min_area: 3 }, 5, Scale(1, 1)).summary())
    == "Warning: the grade may be too fine\n"
  expect warnings_text(tree.report(Criteria {}, 0, Scale(1, 1)).summary())
    == "Warning: the picture may be too dark for the graphite level\n"
}

test "cut flakes and fragments are marked in the list" {
  expect longest_text(small_report(5)) == """
    The longest flakes:
    Length (µm)  Class  Area (µm²)  Elongation  First pixel
           51.0      6         500         5.2  (0, 0)       cut  fragment
           14.1      8         100         2.0  (6, 2)

    """
}

test "only ten flakes are printed, under two lines of headings" {
  dots = plotted(30, 1, (x, _) => u8(x % 2 * 255))
  expect longest_text(Tree(dots).report(Criteria {}, 128, Scale(1, 1))).count("\n") == 12
}
