// The flat arrays of a tree, or of a part of one.

import ./moments { Moments }

// Each list has an item for each region.
pub data Regions {
  parents: List<u32> = [],
  levels: List<u8> = [],
  areas: List<u32> = [],
  elongations: List<F64> = [],
}

pub fn Regions.with_room_for(count: Size) -> Regions {
  var regions = Regions {}
  regions.parents.reserve_exact(count)
  regions.levels.reserve_exact(count)
  regions.areas.reserve_exact(count)
  regions.elongations.reserve_exact(count)
  regions
}

pub fn Regions.count(self) -> Size { @parents.size }

pub fn Regions.push(edit self, parent: u32, level: u8, moments: Moments) {
  @parents.push(parent)
  @levels.push(level)
  @areas.push(u32(moments.area))
  @elongations.push(moments.elongation())
}

// Adds more regions. `numbers` says what each of their parents is called here.
pub fn Regions.extend(edit self, more: Regions, numbers: [u32]) {
  for parent in more.parents { @parents.push(numbers[parent]) }
  @levels.extend(more.levels)
  @areas.extend(more.areas)
  @elongations.extend(more.elongations)
}
