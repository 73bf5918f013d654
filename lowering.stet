// Says what a filter should give, and works that out when every region has been judged.

part of full_tree

// What the criteria say of each region.
pub spec fn FullTree.accepted_by(self, criteria: Criteria) -> [Bool] {
  opaque

  claim result.size == @count()
  claim every number, is_kept in result {
    is_kept == criteria.accepts(@area_of(number), @elongation_of(number))
  }

  range_list(0, @count()).map(number => criteria.accepts(@area_of(number), @elongation_of(number)))
}

// The choice that keeps every region, and so filters nothing out.
pub fn FullTree.all_kept(self) -> List<Bool> {
  claim result.size == @count() and every is_kept in result { is_kept }

  List.filled(@count(), true)
}

// The first of a region and its ancestors that's kept, or else the root.
pub spec fn FullTree.nearest_kept(self, is_kept: [Bool], number: Int) -> Int {
  require is_kept.size == @count(), 0 <= number < @count()
  decreases @count() - number
  claim number <= result < @count()

  if is_kept[number] or number == @count() - 1 { return number }
  @nearest_kept(is_kept, @parent_of(number))
}

// The level that a filter gives to a region's own pixels.
pub spec fn FullTree.lowered(self, is_kept: [Bool], number: Int) -> u8 {
  require is_kept.size == @count(), 0 <= number < @count()

  @level_of(@nearest_kept(is_kept, number))
}

// The same for a pixel, counting row by row.
pub spec fn FullTree.filtered(self, is_kept: [Bool], pixel: Int) -> u8 {
  opaque

  require is_kept.size == @count()

  @lowered(is_kept, @region_of(pixel % @grid.width, pixel / @grid.width))
}

pub spec fn FullTree.filtered_pixels(self, is_kept: [Bool]) -> [u8] {
  opaque

  require is_kept.size == @count()
  claim result.size == @grid.width * @grid.height
  claim every pixel, level in result { level == @filtered(is_kept, pixel) }

  range_list(0, @grid.width * @grid.height).map(pixel => @filtered(is_kept, pixel))
}

// Whether `levels` has `lowered` for each crossing region.
pub spec fn FullTree.is_lowered(self, is_kept: [Bool], levels: [u8]) -> Bool {
  is_kept.size == @count()
    and levels.size == @crossing.count()
    and every place, level in levels { level == @lowered(is_kept, @grid.whole_count() + place) }
}

pub fn FullTree.lower_crossing(self, is_kept: [Bool]) -> List<u8> {
  require is_kept.size == @count()
  claim @is_lowered(is_kept, result)

  kept = is_kept[@grid.whole_count()..]
  prove every place in 0..@crossing.count() {
    @crossing.levels[@crossing.nearest_kept(kept, place)]
      == @lowered(is_kept, @grid.whole_count() + place)
  } by {
    @crossing_lowers_alike(is_kept, place)
  }

  @crossing.lowered_levels(kept)
}

// Returns `lowered` for each of a tile's regions, given that of each crossing region.
fn FullTree.lower_tile(self, number: Int, is_kept: [Bool], crossing: [u8]) -> List<u8> {
  require 0 <= number < @grid.tiles.size,
    is_kept.size == @count(),
    crossing.size == @crossing.count()
  claim result.size == @grid.tiles[number].parents.size
  claim if @is_lowered(is_kept, crossing) {
    every region, level in result { level == @lowered(is_kept, @number_of(number, region)) }
  }

  tile = @grid.tiles[number]
  var levels = tile.levels
  for piece, place in @places_of_pieces(number) {
    levels[tile.whole_count + piece] = crossing[place]
  }

  kept = is_kept[@grid.whole_starts[number]..][..tile.whole_count]
  painting.lower(edit levels, tile.parents[..tile.whole_count], kept)
  prove every region in 0..levels.size {
    if @is_lowered(is_kept, crossing) {
      levels[region] == @lowered(is_kept, @number_of(number, region))
    }
  } by {
    @tile_lowers_alike(is_kept, number, levels, region)
  }

  levels
}

// Filters the stripe whose pixels begin at `start`.
pub fn FullTree.paint_stripe(
  self,
  is_kept: [Bool],
  crossing: [u8],
  start: Size,
  edit pixels: [u8],
) {
  require @grid.is_chunk(start, pixels.size)
  require is_kept.size == @count(), crossing.size == @crossing.count()
  claim if @is_lowered(is_kept, crossing) {
    every i, level in pixels { level == @filtered(is_kept, start + i) }
  }

  (first, end) = @grid.tiles_covering(start, pixels.size)
  for number in first..end {
    invariant every i, level in pixels {
      if @is_lowered(is_kept, crossing) and @grid.tile_of_pixel(start + i) < number {
        level == @filtered(is_kept, start + i)
      }
    }

    prove @grid.has_share(number, start, pixels.size)
    levels = @lower_tile(number, is_kept, crossing)
    painting.by_region(@grid.tiles[number], levels, @grid.width, start, edit pixels)
  }
}
