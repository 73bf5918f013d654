#!/bin/sh
# Adds the package to a new program, which has to prove and run.
#
# A `must` line, or a `proved require` on a `pub` function, would make every caller prove the whole
# package again, and some of its proofs fail there. So such functions are `internal`.
set -e

package=$PWD
folder=$(mktemp -d)
trap 'rm -rf "$folder"' EXIT
cd "$folder"

stet new caller tool empty
cd caller
stet add "$package" lab/flakes
cat > src/main.stet <<'END'
import lab/flakes { Background, Criteria, Scale, Specimen, Tree }

fn is_refused(level: u8, graphite_level: u8) -> Bool {
  _ = Background(level, graphite_level) catch _ { return true }
  false
}

fn main() {
  tree = Tree(Specimen.draw(300, 300, seed: 1).micrograph)
  if tree.filter(Criteria { min_area: 60 }) != tree.filter_by(region => region.area >= 60) {
    panic("the two paths differ")
  }

  black = Background(0, graphite_level: 128)
  flat = tree.filter_onto(Criteria { min_area: 60 }, black)
  if tree.filter_onto_by(region => region.area >= 60, black) != flat {
    panic("the two flat pictures differ")
  }

  if not is_refused(128, graphite_level: 128) { panic("a background of 128 wasn't refused") }

  summary = tree.report(Criteria { min_area: 60 }, 128, Scale(100, 80)).summary()
  if tree.report_by(region => region.area >= 60, 128, Scale(100, 80)).summary() != summary {
    panic("the two reports differ")
  }

  if summary.grade is none { panic("there's no grade") }
  if summary.may_be_too_fine or summary.may_be_too_dark { panic("there's a needless warning") }

  lost = tree.report_by(_ => false, 128, Scale(100, 80)).summary()
  if not lost.may_be_too_fine or lost.unfiltered_class is none { panic("there's no warning") }
  if lost.unfiltered_fraction != summary.unfiltered_fraction { panic("the fractions differ") }

  _ = Scale.new(0, 1) catch _ { return }
  panic("a scale of 0 wasn't refused")
}
END

stet prove
stet run src/main.stet
