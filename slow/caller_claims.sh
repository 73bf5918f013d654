#!/bin/sh
# Adds the package to a new program whose own claims rest on the package's. That program has to
# prove the package's claims again, without proofs/found/, and a proof that only just passes here
# can fail there. It takes too long for the gate, so run it by hand after a change to a proof:
#
#     sh slow/caller_claims.sh
set -e

package=$PWD
folder=$(mktemp -d)
trap 'rm -rf "$folder"' EXIT
cd "$folder"

stet new caller tool empty
cd caller
stet add "$package" lab/flakes

# Each rule that proved.stet states by the public calls has to be provable from outside too.
sed 's#^import ./flakes#import lab/flakes#' "$package/proved.stet" > src/rules.stet

cat > src/main.stet <<'END'
import lab/flakes { Background, Criteria, Picture, Report, Scale, Specimen, Tree }

fn graphite(micrograph: Picture) -> Picture {
  claim result.width == micrograph.width

  Tree(micrograph).filter(Criteria { min_area: 60 })
}

fn always_filters(tree: Tree, criteria: Criteria) -> Picture {
  claim never panics
  claim terminates

  tree.filter(criteria)
}

fn own_test_brightens_nothing(micrograph: Picture) -> Bool {
  claim result

  Tree(micrograph).filter_by(region => region.level > 9).at(0, 0) <= 255 - micrograph.at(0, 0)
}

fn own_test_on_a_background_brightens_nothing(micrograph: Picture, background: Background) -> Bool {
  claim result

  flat = Tree(micrograph).filter_onto_by(region => region.level > 9, background)
  flat.at(0, 0) <= 255 - micrograph.at(0, 0)
}

fn own_pixels_stay_equal(tree: Tree, x: Int, y: Int, far_x: Int, far_y: Int) -> Bool {
  require 0 <= x < tree.width, 0 <= y < tree.height
  require 0 <= far_x < tree.width, 0 <= far_y < tree.height
  claim result

  filtered = tree.filter_by(region => region.area > 3)
  tree.region_at(x, y) != tree.region_at(far_x, far_y)
    or filtered.at(x, y) == filtered.at(far_x, far_y)
}

fn is_no_brighter_than_its_region(tree: Tree, pixel: Int) -> Bool {
  require 0 <= pixel < tree.width * tree.height
  claim result

  region = tree.region(tree.region_at(pixel % tree.width, pixel / tree.width))
  tree.filter_by(other => other.area > 3).pixels[pixel] <= region.level
}

fn cut_count(report: Report) -> Int {
  claim result == report.flakes().count(flake => flake.is_cut and not flake.is_fragment)

  report.summary().cut_count
}

fn main() {
  micrograph = Specimen.draw(300, 300, seed: 1).micrograph
  Console.print("{graphite(micrograph) == always_filters(Tree(micrograph), Criteria {})}")
  Console.print("{own_test_brightens_nothing(micrograph)}")
  Console.print("{own_test_on_a_background_brightens_nothing(micrograph, Background(0, 128))}")

  tree = Tree(micrograph)
  Console.print("{own_pixels_stay_equal(tree, 1, 2, 3, 4)}")
  Console.print("{is_no_brighter_than_its_region(tree, 5)}")
  Console.print("{cut_count(tree.report(Criteria {}, 128, Scale(1, 1)))}")
}
END

stet prove
