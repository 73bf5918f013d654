// A stripe is one or more rows of tiles. Each has a tree of its own, of the regions that its pixels
// are in, apart from the small whole ones. So a filter that rejects all of those has a tenth as
// many regions to judge, and a core can filter a stripe without waiting for any other.

part proofs/stripes

import ./ancestors { Ancestors }
import ./criteria { Criteria, accepted }
import ./full_tree { FullTree }
import ./nesting { Nesting }
import ./palettes { Palettes, Picks }
import ./regions { RegionCount, Regions }
import ./shapes { Shapes, least_large_area }

// A tile without its small regions. The others go by their places in `Shapes`.
pub data CoarseTile { palettes: Palettes, parents: List<u32>, levels: List<u8> }

internal fn CoarseTile.new(tile: Nesting, shapes: Shapes) -> CoarseTile {
  proved require shapes.count() == tile.whole_count
  claim never panics
  claim terminates
  claim result.is_of(tile, shapes)

  place_of = shapes.places_around(tile)
  CoarseTile {
    palettes: Palettes(tile, place_of, shapes.large.size + tile.piece_count()),
    parents: shapes.large.map(region => place_of[tile.parents[region]]),
    levels: shapes.large.map(region => tile.levels[region]),
  }
}

pub spec fn CoarseTile.is_of(self, tile: Nesting, shapes: Shapes) -> Bool {
  opaque

  shapes.count() == tile.whole_count
    and @parents.size == shapes.large.size
    and @levels.size == shapes.large.size
    and (every place, region in shapes.large {
      @levels[place] == tile.levels[region]
        and @parents[place] == shapes.place(shapes.around(tile, tile.parents[region]))
    })
    and @palettes.picks.frame == tile.frame
    and (every place in @palettes.places { place < shapes.large.size + tile.piece_count() })
    and every y in tile.frame.top..tile.frame.top + tile.frame.height {
      every x in tile.frame.left..tile.frame.left + tile.frame.width {
        @palettes.picks.entry(x, y) < @palettes.places.size
          and @palettes.places[@palettes.picks.entry(x, y)]
            == shapes.place(shapes.around(tile, tile.region_at(x, y)))
      }
    }
}

pub type Stripe {
  regions: Regions,
  pub readonly entry_regions: List<List<u32>>,  // For each tile, what its palettes' entries are.
  sources: ProofOnly<List<Int>>,                // What each region is called in the full tree.
}
  // `is_tree` gives these sizes too. They're repeated to remove guards, as they are in FullTree.
  where regions.is_tree()
    and regions.levels.size == regions.parents.size
    and regions.areas.size == regions.parents.size
    and regions.elongations.size == regions.parents.size

// The first of a region and its ancestors that isn't small.
spec fn around(full: FullTree, number: Int) -> Int {
  require 0 <= number < full.count()
  decreases full.count() - number
  claim number <= result < full.count()

  if full.is_small(number) { around(full, full.parent_of(number)) } else { number }
}

// Whether these are the fields of a region of the full tree, whose parent is the nearest that's
// left.
spec fn is_copy(
  full: FullTree,
  sources: [Int],
  place: Int,
  parent: Int,
  level: u8,
  area: Int,
  elongation: F64,
) -> Bool {
  opaque

  0 <= place < sources.size
    and 0 <= parent < sources.size
    and 0 <= sources[place] < full.count()
    and sources[parent] == around(full, full.parent_of(sources[place]))
    and level == full.level_of(sources[place])
    and area == full.area_of(sources[place])
    and identical(elongation, full.elongation_of(sources[place]))
}

spec fn are_copies(full: FullTree, sources: [Int], regions: Regions) -> Bool {
  regions.levels.size == regions.parents.size
    and regions.areas.size == regions.parents.size
    and regions.elongations.size == regions.parents.size
    and every place, parent in regions.parents {
      is_copy(
        full,
        sources,
        place,
        parent,
        regions.levels[place],
        regions.areas[place],
        regions.elongations[place],
      )
    }
}

// Whether each of a tile's pixels picks its region, or the nearest around it that isn't small.
spec fn picks_sources(
  full: FullTree,
  sources: [Int],
  tile: Int,
  picks: Picks,
  entry_regions: [u32],
) -> Bool {
  opaque

  require 0 <= tile < full.grid.tiles.size

  picks.frame == full.grid.tiles[tile].frame
    and (every region in entry_regions { region < sources.size })
    and every y in picks.frame.top..picks.frame.top + picks.frame.height {
      every x in picks.frame.left..picks.frame.left + picks.frame.width {
        picks.entry(x, y) < entry_regions.size
          and sources[entry_regions[picks.entry(x, y)]] == around(full, full.region_of(x, y))
      }
    }
}

// Whether it's the coarse copy of the tiles from `first` to `end`. `picks` has every tile's.
pub spec fn Stripe.is_of(self, full: FullTree, picks: [Picks], first: Int, end: Int) -> Bool {
  opaque

  0 <= first <= end <= full.grid.tiles.size
    and picks.size == full.grid.tiles.size
    and @sources.size == @regions.count()
    and are_copies(full, @sources, @regions)
    and @entry_regions.size == end - first
    and every tile in first..end {
      picks_sources(full, @sources, tile, picks[tile], @entry_regions[tile - first])
    }
}

// The large whole regions of the tiles from `first` to `end`.
spec fn large_regions(full: FullTree, first: Int, end: Int) -> [Int] {
  require 0 <= first <= end <= full.grid.tiles.size
  decreases end - first
  claim every number in result { 0 <= number < full.count() }
  claim result.size <= full.grid.whole_starts[end] - full.grid.whole_starts[first]

  if first == end { return [] }
  proof full.shapes[first].places_are_few(full.shapes[first].large.size)
  full.shapes[first].large.map(region => full.number_of(first, region))
    + large_regions(full, first + 1, end)
}

fn count_large(full: FullTree, first: Size, end: Size) -> RegionCount {
  require first <= end <= full.grid.tiles.size
  claim result == large_regions(full, first, end).size

  var count: Size = 0
  for tile in first..end {
    invariant count + large_regions(full, tile, end).size == large_regions(full, first, end).size

    count += full.shapes[tile].large.size
  }

  count
}

// Makes the stripe of the tiles from `first` to `end`.
internal fn Stripe.new(full: FullTree, tiles: [CoarseTile], first: Size, end: Size) -> Stripe {
  require first <= end <= tiles.size, tiles.size == full.grid.tiles.size
  proved require every i, tile in tiles { tile.is_of(full.grid.tiles[i], full.shapes[i]) }
  claim never panics except [is_not_a_tree]
  claim terminates
  claim result.is_of(full, tiles.map(tile => tile.palettes.picks), first, end)

  pieces = List.filled_by(end - first, i => full.places_of_pieces(first + i))
  crossing = Ancestors(pieces, full.crossing)
  prove every i, tile in tiles { tile.parents.size == full.shapes[i].large.size }
  whole_count = count_large(full, first, end)

  spec last_sources = crossing.members.map(place => full.grid.whole_count() + place)
  sources: ProofOnly<List<Int>> = proof_only(large_regions(full, first, end) + last_sources)
  prove sources.size == whole_count + crossing.members.size < 1 << 32
  prove every rank, place in crossing.members {
    sources[whole_count + rank] == full.grid.whole_count() + place
  }

  var regions = Regions.with_room_for(whole_count + crossing.members.size)
  var entry_regions = List<List<u32>>()
  for number in first..end {
    invariant are_copies(full, sources, regions)
    invariant regions.count() + large_regions(full, number, end).size == whole_count
    invariant sources[regions.count()..whole_count] == large_regions(full, number, end)
    invariant entry_regions.size == number - first and regions.count() <= whole_count
    invariant every done in first..number {
      picks_sources(full, sources, done, tiles[done].palettes.picks, entry_regions[done - first])
    }

    tile = tiles[number]
    spec shapes = full.shapes[number]
    prove every place, region in shapes.large {
      sources[regions.count() + place] == full.number_of(number, region)
    } by {
      prove large_regions(full, number, end)[place] == full.number_of(number, region)
    }

    numbers = number_places(
      regions.count(),
      tile.parents.size,
      pieces[number - first],
      whole_count,
      crossing,
    )
    prove is_numbering(full, sources, number, numbers)
    entry_regions.push(regions_of_entries(full, sources, number, tile, numbers))
    add_tile(edit regions, full, sources, number, tile, numbers)
  }

  for rank, place in crossing.members {
    invariant are_copies(full, sources, regions) and regions.count() == whole_count + rank

    parent = crossing.number(full.crossing.parents[place], whole_count)
    proof full.crossing_agrees(place)
    prove is_copy(
      full,
      sources,
      whole_count + rank,
      parent,
      full.crossing.levels[place],
      full.crossing.areas[place],
      full.crossing.elongations[place],
    )
    regions.parents.push(parent)
    regions.levels.push(full.crossing.levels[place])
    regions.areas.push(full.crossing.areas[place])
    regions.elongations.push(full.crossing.elongations[place])
  }

  if not regions.is_tree() { is_not_a_tree() }
  Stripe { regions, entry_regions, sources }
}

// This is a function so that `Stripe.new` can claim that it has no other panic.
fn is_not_a_tree() -> never { panic("a stripe's regions don't form a tree") }

// Returns what the region in each of a tile's places is called in the stripe. Its large regions
// come after `first` others, and the crossing regions come after all `whole_count` of those.
fn number_places(
  first: Size,
  large_count: Size,
  pieces: [u32],
  whole_count: RegionCount,
  crossing: Ancestors,
) -> List<u32> {
  proved require first + large_count <= whole_count
  proved require every place in pieces { crossing.has(place) }
  claim result.size == large_count + pieces.size
  claim every place in 0..large_count { result[place] == first + place }
  claim every piece, place in pieces {
    crossing.is_number(result[large_count + piece], place, whole_count)
  }

  List.filled_by(large_count, place => u32(first + place))
    + pieces.map(place => crossing.number(place, whole_count))
}

// Whether `numbers` says what the region in each of a tile's places is called in the stripe.
spec fn is_numbering(full: FullTree, sources: [Int], tile: Int, numbers: [u32]) -> Bool {
  require 0 <= tile < full.grid.tiles.size

  numbers.size == full.shapes[tile].large.size + full.grid.tiles[tile].piece_count()
    and every place, number in numbers {
      number < sources.size
        and sources[number] == full.number_of(tile, full.shapes[tile].region_in(place))
    }
}

fn regions_of_entries(
  full: FullTree,
  sources: ProofOnly<List<Int>>,
  number: Int,
  tile: CoarseTile,
  numbers: [u32],
) -> List<u32> {
  proved require 0 <= number < full.grid.tiles.size, is_numbering(full, sources, number, numbers)
  proved require tile.is_of(full.grid.tiles[number], full.shapes[number])
  claim picks_sources(full, sources, number, tile.palettes.picks, result)

  entry_regions = tile.palettes.places.map(place => numbers[place])
  spec (frame, picks) = (full.grid.tiles[number].frame, tile.palettes.picks)
  prove every y in frame.top..frame.top + frame.height {
    every x in frame.left..frame.left + frame.width {
      picks.entry(x, y) < entry_regions.size
        and sources[entry_regions[picks.entry(x, y)]] == around(full, full.region_of(x, y))
    }
  } by {
    full.grid.tile_owns(number, x, y)
    region = full.grid.tiles[number].region_at(x, y)
    tile_is_around_alike(full, number, region)
    prove full.region_of(x, y) == full.number_of(number, region)
  }

  entry_regions
}

// Adds a tile's large regions.
fn add_tile(
  edit regions: Regions,
  full: FullTree,
  sources: ProofOnly<List<Int>>,
  number: Int,
  tile: CoarseTile,
  numbers: [u32],
) {
  proved require 0 <= number < full.grid.tiles.size, is_numbering(full, sources, number, numbers)
  proved require tile.is_of(full.grid.tiles[number], full.shapes[number]),
    are_copies(full, sources, regions)
  proved require every place in 0..full.shapes[number].large.size {
    numbers[place] == regions.count() + place
  }

  claim are_copies(full, sources, regions)
    and regions.count() == (old regions).count() + tile.parents.size

  shapes = full.shapes[number]
  spec count = regions.count()
  prove every place, region in shapes.large {
    tile.parents[place] < numbers.size
      and is_copy(
        full,
        sources,
        count + place,
        numbers[tile.parents[place]],
        tile.levels[place],
        shapes.large_areas[place],
        shapes.large_elongations[place],
      )
  } by {
    full.tile_agrees(number, region)
    tile_is_around_alike(full, number, full.grid.tiles[number].parents[region])
  }

  regions.parents.extend(tile.parents.map(parent => numbers[parent]))
  regions.levels.extend(tile.levels)
  regions.areas.extend(shapes.large_areas)
  regions.elongations.extend(shapes.large_elongations)
}

// Returns the level that a filter gives to each region's pixels.
pub fn Stripe.filtered_levels(self, criteria: Criteria) -> List<u8> {
  claim @is_filtered(criteria, result)

  @regions.lowered_levels(accepted(criteria, @regions.areas, @regions.elongations))
}

// Each region has its own level if it's kept or the root, and otherwise its parent's.
pub spec fn Stripe.is_filtered(self, criteria: Criteria, levels: [u8]) -> Bool {
  levels.size == @regions.count() and every place, parent in @regions.parents {
    is_kept =
      parent == place or criteria.accepts(@regions.areas[place], @regions.elongations[place])
    levels[place] == if is_kept { @regions.levels[place] } else { levels[parent] }
  }
}
