// Finds the patches that a filtered picture has at a graphite level, without painting it.
//
// A pixel reaches the level just if some kept region around it does, and two regions never touch
// unless one holds the other. So the patches are the outermost kept regions that reach the level.

part proofs/patches

import parallel
import ./full_tree { FullTree }
import ./picture { Picture, Side, area_reaching }

// There are at most 2^31 regions, so no patch has this number.
const no_patch: u32 = 0xffff_ffff

pub type Patches {
  pub readonly width: Side,
  pub readonly height: Side,
  pub readonly regions: List<u32>,  // For each patch, the region that it is.
  numbers: List<u32>,               // For each pixel, its patch or `no_patch`.
} where numbers.size == width * height
  claim every number in @numbers { number == no_patch or number < @regions.size }

pub spec fn Patches.holds(self, x: Int, y: Int) -> Bool {
  require 0 <= x < @width, 0 <= y < @height

  @numbers[y * @width + x] != no_patch
}

pub fn Patches.new(full: FullTree, is_kept: [Bool], graphite_level: u8) -> Patches {
  require is_kept.size == full.count()
  claim result.width == full.grid.width and result.height == full.grid.height
  claim every y in 0..result.height {
    every x in 0..result.width {
      result.holds(x, y) == (full.lowered(is_kept, full.region_of(x, y)) >= graphite_level)
    }
  }

  var regions = List<u32>(), patch_of = List.filled(full.count(), no_patch)

  // Parents come later, so a region's parent already has its patch.
  for number in reverse 0..full.count() {
    invariant patch_of.size == full.count() and regions.size <= full.count() - number
    invariant every patch in patch_of { patch == no_patch or patch < regions.size }
    invariant every i, patch in patch_of {
      (patch != no_patch) == (i >= number and full.lowered(is_kept, i) >= graphite_level)
    }

    proof full.never_raised(is_kept, number)
    region = full.region(number)
    prove if region.parent is some(parent) {
      parent == full.parent_of(number) and full.level_of(parent) < region.level
    } by {
      full.parent_is_darker(number)
    }

    if region.parent is some(parent) and patch_of[parent] != no_patch {
      patch_of[number] = patch_of[parent]
    } else if region.level >= graphite_level and (is_kept[number] or region.parent is none) {
      patch_of[number] = u32(regions.size)
      regions.push(u32(number))
    }
  }

  (width, height) = (full.grid.width, full.grid.height)
  numbers = parallel.filled_by(width * height, i => patch_of[full.region_at(i % width, i / width)])
  Patches { width, height, regions, numbers }
}

pub fn Patches.count(self) -> Size { @regions.size }

// How many pixels the patches have in all.
pub fn Patches.area(self) -> Size { @numbers.count(number => number != no_patch) }

// Returns the number of a pixel's patch.
pub inline fn Patches.at(self, x: Int, y: Int) -> Size? {
  require 0 <= x < @width, 0 <= y < @height
  claim (result is not none) == @holds(x, y)
  claim if result is some(patch) { patch < @count() }

  number = @numbers[y * @width + x]
  if number == no_patch { none } else { number }
}

// Visits each pixel that's in a patch, in reading order, with the patch, the column and the row.
pub inline fn Patches.each_pixel(self, visit: fn(Size, u32, u32)) {
  for y in 0..@height {
    for x in 0..@width {
      if @at(x, y) is some(patch) { visit(patch, u32(x), u32(y)) }
    }
  }
}
