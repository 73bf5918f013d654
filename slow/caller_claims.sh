#!/bin/sh
# Adds the package to a new program whose own claims rest on the package's. That program has to
# prove the package's claims again, without proofs/found/, and a proof that only just passes here
# can fail there. It takes too long for the gate, so run it by hand after a change to a proof:
#
#     sh slow/caller_claims.sh
set -e

package=$PWD
folder=$(mktemp -d)
trap 'rm -rf "$folder"' EXIT
cd "$folder"

stet new caller tool empty
cd caller
stet add "$package" lab/flakes

# Each rule that proved.stet states by the public calls has to be provable from outside too.
sed 's#^import ./flakes#import lab/flakes#' "$package/proved.stet" > src/rules.stet

cat > src/main.stet <<'END'
import lab/flakes { Criteria, Picture, Specimen, Tree }

fn graphite(micrograph: Picture) -> Picture {
  claim result.width == micrograph.width

  Tree(micrograph).filter(Criteria { min_area: 60 })
}

fn always_filters(tree: Tree, criteria: Criteria) -> Picture {
  claim never panics
  claim terminates

  tree.filter(criteria)
}

fn own_test_brightens_nothing(micrograph: Picture) -> Bool {
  claim result

  Tree(micrograph).filter_by(region => region.level > 9).at(0, 0) <= 255 - micrograph.at(0, 0)
}

fn main() {
  micrograph = Specimen.draw(300, 300, seed: 1).micrograph
  Console.print("{graphite(micrograph) == always_filters(Tree(micrograph), Criteria {})}")
  Console.print("{own_test_brightens_nothing(micrograph)}")
}
END

stet prove
