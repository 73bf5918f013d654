#!/bin/sh
# Adds the package to a new program, which has to prove and run.
#
# A `must` line, or a `proved require` on a `pub` function, would make every caller prove the whole
# package again, and some of its proofs fail there. So such functions are `internal`.
set -e

package=$PWD
folder=$(mktemp -d)
trap 'rm -rf "$folder"' EXIT
cd "$folder"

stet new caller tool empty
cd caller
stet add "$package" lab/flakes
cat > src/main.stet <<'END'
import lab/flakes { Criteria, Specimen, Tree }

fn main() {
  tree = Tree(Specimen.draw(300, 300, seed: 1).micrograph)
  if tree.filter(Criteria { min_area: 60 }) != tree.filter_by(region => region.area >= 60) {
    panic("the two paths differ")
  }
}
END

stet prove
stet run src/main.stet
