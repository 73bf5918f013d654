// Nothing proves how a tile's regions are found, so these check each tile as it's built. They're
// proved to pass just what they should, and the proofs about filtering start from them.

import cpu/simd
import cpu/simd512
import ./scan { gather }

// The last region is its own parent, and each other one has a later and darker parent.
pub spec fn is_nested(parents: [u16], levels: [u8]) -> Bool {
  levels.size == parents.size > 0
    and parents[parents.size - 1] == parents.size - 1
    and every child in 0..parents.size - 1 {
      child < parents[child] < parents.size and levels[parents[child]] < levels[child]
    }
}

pub fn nests(parents: [u16], levels: [u8]) -> Bool {
  claim result == is_nested(parents, levels)

  if parents.is_empty() or levels.size != parents.size { return false }
  for child, parent in parents[..parents.size - 1] {
    if not (child < parent < levels.size and levels[parent] < levels[child]) { return false }
  }

  parents[parents.size - 1] == parents.size - 1
}

pub simd fn all_below(regions: [u16], count: Size) -> Bool {
  claim result == (count > 0 and every region in regions { region < count })

  var highest: u16 = 0
  for region in regions { highest = max(highest, region) }
  highest < count
}

// Whether each pixel's region has that pixel's level once it's inverted.
internal simd fn have_levels(greys: [u8], regions: [u16], levels: [u32]) -> Bool {
  require regions.size == greys.size
  proved require every region in regions { region < levels.size }
  claim result == every x, grey in greys { levels[regions[x]] == 255 - grey }

  simd.enable_gathers()
  simd512.enable()
  var at: Size = 0, wrong = [u32(0); 16]
  while at + 16 <= greys.size {
    invariant at <= greys.size
    invariant (every k in 0..16 { wrong[k] == 0 })
      == every x in 0..at { levels[regions[x]] == 255 - greys[x] }

    var wide = [u32(0); 16]
    for k in 0..16 { wide[k] = regions[at + k] }
    found = gather(levels, wide)
    for k in 0..16 { wrong[k] |= found[k] ^ u32(255 - greys[at + k]) }
    at += 16
  }

  (every k in 0..16 { wrong[k] == 0 })
    and every x in at..greys.size { levels[regions[x]] == 255 - greys[x] }
}

// Compares two runs of pixels, and says whether each pair of the same grey has the same region.
pub inline fn equals_agree(
  greys: [u8],
  regions: [u16],
  near_greys: [u8],
  near_regions: [u16],
) -> Bool {
  require regions.size == greys.size, near_greys.size == greys.size, near_regions.size == greys.size
  claim result == every x, grey in greys {
    if grey == near_greys[x] { regions[x] == near_regions[x] }
  }

  var wrong: u16 = 0
  for x, grey in greys {
    difference = regions[x] ^ near_regions[x]
    wrong |= if grey == near_greys[x] { difference } else { 0 }
  }

  wrong == 0
}
