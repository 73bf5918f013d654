// Why a stripe filters as the full tree does.

part of stripes

proof fn tile_is_around_alike(full: FullTree, tile: Int, region: Int) {
  require 0 <= tile < full.grid.tiles.size, 0 <= region < full.grid.tiles[tile].parents.size
  decreases full.grid.tiles[tile].parents.size - region
  claim around(full, full.number_of(tile, region))
    == full.number_of(tile, full.shapes[tile].around(full.grid.tiles[tile], region))

  full.tile_agrees(tile, region)
  if full.shapes[tile].is_small(region) {
    tile_is_around_alike(full, tile, full.grid.tiles[tile].parents[region])
  }
}

// If the small regions are all rejected, leaving them out changes nothing.
proof fn small_regions_vanish(full: FullTree, criteria: Criteria, number: Int) {
  require criteria.min_area >= least_large_area, 0 <= number < full.count()
  decreases full.count() - number
  claim full.lowered(full.accepted_by(criteria), around(full, number))
    == full.lowered(full.accepted_by(criteria), number)

  if full.is_small(number) { small_regions_vanish(full, criteria, full.parent_of(number)) }
}

proof fn Stripe.lowers_alike(self, full: FullTree, criteria: Criteria, levels: [u8], place: Int) {
  require criteria.min_area >= least_large_area, @is_filtered(criteria, levels)
  require @sources.size == @regions.count(),
    are_copies(full, @sources, @regions),
    0 <= place < levels.size
  decreases levels.size - place
  claim 0 <= @sources[place] < full.count()
    and levels[place] == full.lowered(full.accepted_by(criteria), @sources[place])

  parent = @regions.parents[place]
  prove is_copy(
    full,
    @sources,
    place,
    parent,
    @regions.levels[place],
    @regions.areas[place],
    @regions.elongations[place],
  )
  small_regions_vanish(full, criteria, full.parent_of(@sources[place]))
  if parent != place { @lowers_alike(full, criteria, levels, parent) }
}

// A tile's pixels pick the levels that they'd have if every region were judged.
pub proof fn Stripe.gives_filtered(
  self,
  full: FullTree,
  picks: [Picks],
  first: Int,
  end: Int,
  criteria: Criteria,
  levels: [u8],
  tile: Int,
) {
  require @is_of(full, picks, first, end), first <= tile < end
  require criteria.min_area >= least_large_area, @is_filtered(criteria, levels)
  claim 0 <= tile < picks.size
    and picks.size == full.grid.tiles.size
    and @entry_regions.size == end - first
  claim picks[tile].gives(
    @entry_regions[tile - first],
    levels,
    full.filtered_pixels(full.accepted_by(criteria)),
    full.grid.width,
  )

  prove picks_sources(full, @sources, tile, picks[tile], @entry_regions[tile - first])

  (frame, regions, is_kept) =
    (picks[tile].frame, @entry_regions[tile - first], full.accepted_by(criteria))
  prove every y in frame.top..frame.top + frame.height {
    every x in frame.left..frame.left + frame.width {
      picks[tile].entry(x, y) < regions.size
        and full.filtered_pixels(is_kept).get(y * full.grid.width + x)
          == levels[regions[picks[tile].entry(x, y)]]
    }
  } by {
    full.grid.tile_owns(tile, x, y)
    @lowers_alike(full, criteria, levels, regions[picks[tile].entry(x, y)])
    small_regions_vanish(full, criteria, full.region_of(x, y))
  }
}
