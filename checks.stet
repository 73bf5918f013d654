// Nothing proves how a tile's regions are found, so these check each tile as it's built. They're
// proved to pass just what they should, and the proofs about filtering start from them.

must only panic explicitly

// The last region is its own parent, and each other one has a later and darker parent.
pub spec fn is_nested(parents: [u16], levels: [u8]) -> Bool {
  levels.size == parents.size > 0
    and parents[parents.size - 1] == parents.size - 1
    and every child in 0..parents.size - 1 {
      child < parents[child] < parents.size and levels[parents[child]] < levels[child]
    }
}

pub fn nests(parents: [u16], levels: [u8]) -> Bool {
  claim result == is_nested(parents, levels)

  if parents.is_empty() or levels.size != parents.size { return false }
  for child, parent in parents[..parents.size - 1] {
    if not (child < parent < levels.size and levels[parent] < levels[child]) { return false }
  }

  parents[parents.size - 1] == parents.size - 1
}

pub simd fn all_below(regions: [u16], count: Size) -> Bool {
  claim result == (count > 0 and every region in regions { region < count })

  var highest: u16 = 0
  for region in regions { highest = max(highest, region) }
  highest < count
}
