// The flat arrays of a tree: of the regions that reach a seam between tiles, or of a stripe.

import ./picture { max_pixels }

// A picture has no more regions than pixels.
pub type RegionCount = Int where 0 <= it <= max_pixels

// Each list has an item for each region.
pub data Regions { parents: List<u32>, levels: List<u8>, areas: List<u32>, elongations: List<F64> }

pub fn Regions.with_room_for(count: Size) -> Regions {
  claim result.parents == []
    and result.levels == []
    and result.areas == []
    and result.elongations == []

  var regions = Regions { parents: [], levels: [], areas: [], elongations: [] }
  regions.parents.reserve_exact(count)
  regions.levels.reserve_exact(count)
  regions.areas.reserve_exact(count)
  regions.elongations.reserve_exact(count)
  regions
}

pub fn Regions.count(self) -> Size { @parents.size }

// Whether the last region is the root, and each other one has a later and darker parent.
pub fn Regions.is_tree(self) -> Bool {
  count = @count()
  count > 0
    and @levels.size == count
    and @areas.size == count
    and @elongations.size == count
    and @parents[count - 1] == count - 1
    and every child in 0..count - 1 {
      child < @parents[child] < count and @levels[@parents[child]] < @levels[child]
    }
}

// The first of a region and its ancestors that's kept, or else the root.
pub spec fn Regions.nearest_kept(self, is_kept: [Bool], number: Int) -> Int {
  require @is_tree(), is_kept.size == @count(), 0 <= number < @count()
  decreases @count() - number
  claim number <= result < @count()

  if is_kept[number] or number == @count() - 1 { return number }
  @nearest_kept(is_kept, @parents[number])
}

// Returns the level that a filter gives to each region's own pixels.
internal fn Regions.lowered_levels(self, is_kept: [Bool]) -> List<u8> {
  require is_kept.size == @count(), @levels.size == @count()
  proved require @is_tree()
  claim result.size == @count()
  claim every number, level in result { level == @levels[@nearest_kept(is_kept, number)] }
  claim every number, level in result { level <= @levels[number] }

  var lowered = @levels
  for number in reverse 0..@count() - 1 {
    // Parents come later, so a region's parent already has its final level.
    invariant every i in number..@count() {
      lowered[i] == @levels[@nearest_kept(is_kept, i)] and lowered[i] <= @levels[i]
    }

    // Reading both first saves a branch that would often be mispredicted.
    (own, around) = (lowered[number], lowered[@parents[number]])
    lowered[number] = if is_kept[number] { own } else { around }
  }

  lowered
}
