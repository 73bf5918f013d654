#!/bin/sh
# Adds the package to a new program whose own claims rest on the package's. That program has to
# prove the package's claims again, without proofs/found/, and a proof that only just passes here
# can fail there. It takes too long for the gate, so run it by hand after a change to a proof:
#
#     sh slow/caller_claims.sh
set -e

package=$PWD
folder=$(mktemp -d)
trap 'rm -rf "$folder"' EXIT
cd "$folder"

stet new caller tool empty
cd caller
stet add "$package" lab/flakes
cat > src/main.stet <<'END'
import lab/flakes { Criteria, Picture, Specimen, Tree }

fn graphite(micrograph: Picture) -> Picture {
  claim result.width == micrograph.width

  Tree(micrograph).filter(Criteria { min_area: 60 })
}

fn main() {
  Console.print("{graphite(Specimen.draw(300, 300, seed: 1).micrograph).width}")
}
END

stet prove
