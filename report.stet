// Measures the flakes of a filtered picture, and lists them longest first.

part summary

import parallel
import ./full_tree { FullTree }
import ./outlines { Extent, Outlines }
import ./patches { Patches }
import ./picture { Side }
import ./scale { Scale, SizeClass }
import ./unfiltered { Unfiltered }

// A connected patch of the pixels that reach the graphite level in the filtered picture.
pub data Flake {
  first_pixel: (Int, Int),  // The column and row of its first pixel in reading order.
  first_column: Int,
  last_column: Int,
  first_row: Int,
  last_row: Int,
  area: Int,  // In pixels, without its holes.
  area_um2: F64,
  elongation: F64,
  length: F64,  // In pixels: the greatest distance between two corners of its pixels.
  length_um: F64,
  squared_length: Int,  // In pixels. It's exact, so the order and the class go by it.
  size_class: SizeClass,
  is_cut: Bool,       // It has a pixel in an outermost row or column of the picture.
  is_fragment: Bool,  // Before filtering, it was only part of a larger patch.
}

// What's stored of a flake, in under half the room. The rest is worked out as it's read.
// A `where` here or in Extent would make `parallel.filled_by` allocate their list twice.
data StoredFlake { extent: Extent, area: u32, elongation: F64, is_fragment: Bool }

// Flakes are numbered from 0, longest first, and equal lengths by first pixel in reading order.
pub type Report {
  pub readonly width: Side,
  pub readonly height: Side,
  pub readonly scale: Scale,
  patches: Patches,
  stored: List<StoredFlake>,  // For each patch.
  listed: List<u32>,          // For each flake, its patch.
  numbers: List<u32>,         // For each patch, its flake.
  internal readonly unfiltered: Unfiltered,
} where width == patches.width and height == patches.height
  claim @listed.size == @stored.size and @numbers.size == @stored.size
  claim every patch in @listed { patch < @stored.size }
  claim every number in @numbers { number < @listed.size }
  claim every later, patch in @listed {
    every earlier in 0..later {
      order_of(@stored[@listed[earlier]].extent) <= order_of(@stored[patch].extent)
    }
  }

// The length is widened so that negating it can't overflow, which the proof of the order needs.
inline fn order_of(extent: Extent) -> (i128, u32, u32) {
  (-i128(extent.squared_length), extent.first_row, extent.first_x)
}

internal fn Report.new(
  full: FullTree,
  is_kept: [Bool],
  graphite_level: u8,
  scale: Scale,
) -> Report {
  require is_kept.size == full.count()
  claim result.width == full.grid.width
    and result.height == full.grid.height
    and result.scale == scale
  claim every y in 0..result.height {
    every x in 0..result.width {
      result.holds(x, y) == (full.lowered(is_kept, full.region_of(x, y)) >= graphite_level)
    }
  }

  claim result.unfiltered == Unfiltered(full, graphite_level, scale)
  claim result.unfiltered.has_area_of(full, graphite_level)
  claim if is_kept.all(kept => kept) { result.is_within_unfiltered_class() }

  // This comes first, so that its memory is free again before the flakes take theirs.
  unfiltered = Unfiltered(full, graphite_level, scale)

  patches = Patches(full, is_kept, graphite_level)
  stored = stored_flakes(full, patches, graphite_level)
  prove if is_kept.all(kept => kept) {
    every patch in 0..stored.size {
      unfiltered.size_class is some(coarsest)
        and coarsest <= scale.class_of(stored[patch].extent.squared_length)
    }
  } by {
    prove is_kept == full.all_kept()
  }

  var listed = List.filled_by(stored.size, patch => u32(patch))
  parallel.sort_by(edit listed, patch => order_of(stored[patch].extent))

  var numbers = List.filled(listed.size, u32(0))
  for number, patch in listed { numbers[patch] = u32(number) }
  (width, height) = (patches.width, patches.height)
  Report { width, height, scale, patches, stored, listed, numbers, unfiltered }
}

// A patch is a region, so the tree has its area and elongation. If that region's parent reaches the
// graphite level too, then it was rejected, and the patch is a fragment of it.
fn stored_flakes(full: FullTree, patches: Patches, graphite_level: u8) -> List<StoredFlake> {
  claim result.size == patches.count()
  claim if Outlines(patches) returns all {
    every patch, flake in result { flake.extent == all.extent(patch) }
  }

  outlines = Outlines(patches)
  parallel.filled_by(patches.count(), patch => {
    region = full.region(patches.regions[patch])
    StoredFlake {
      extent: outlines.extent(patch),
      area: u32(region.area),
      elongation: region.elongation,
      is_fragment: region.parent is some(parent) and full.region(parent).level >= graphite_level,
    }
  })
}

// Whether a pixel is in a flake.
pub spec fn Report.holds(self, x: Int, y: Int) -> Bool {
  0 <= x < @width and 0 <= y < @height and @patches.holds(x, y)
}

// Whether no flake is coarser than the unfiltered class.
pub spec fn Report.is_within_unfiltered_class(self) -> Bool {
  every number in 0..@flake_count() {
    @unfiltered.size_class is some(coarsest) and coarsest <= @flake(number).size_class
  }
}

// Fragments are listed too.
pub fn Report.flake_count(self) -> Size { @listed.size }

pub fn Report.flake(self, number: Int) -> Flake {
  require 0 <= number < @flake_count()
  claim never panics
  claim result.size_class == @scale.class_of(result.squared_length)

  StoredFlake { extent, area, elongation, is_fragment } = @stored[@listed[number]]
  Extent { first_x, first_column, last_column, first_row, last_row, squared_length } = extent
  length = F64(squared_length).sqrt()
  Flake {
    first_pixel: (first_x, first_row),
    first_column,
    last_column,
    first_row,
    last_row,
    area,
    area_um2: @scale.area(area),
    elongation,
    length,
    length_um: @scale.length(length),
    squared_length,
    size_class: @scale.size_class(squared_length),
    is_cut: first_column == 0
      or first_row == 0
      or last_column == @width - 1
      or last_row == @height - 1,
    is_fragment,
  }
}

// Returns the number of the flake that a pixel belongs to.
pub fn Report.flake_at(self, x: Int, y: Int) -> Int? {
  require 0 <= x < @width, 0 <= y < @height
  claim (result is not none) == @holds(x, y)
  claim if result is some(number) { 0 <= number < @flake_count() }

  Int(@numbers[try @patches.at(x, y)])
}
