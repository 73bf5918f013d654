// A stripe is one or more rows of tiles. Each has a tree of its own, of the regions that its pixels
// are in, apart from the small whole ones. So a filter that rejects all of those has a tenth as
// many regions to judge, and a core can filter a stripe without waiting for any other.

import ./criteria { Criteria, accepted }
import ./nesting { Nesting }
import ./palettes { Palettes, Picks }
import ./regions { Regions }
import ./shapes { Shapes }

// A tile without its small regions. The others go by their places in `Shapes`.
pub data CoarseTile { palettes: Palettes, parents: List<u32>, levels: List<u8> }

pub fn CoarseTile.new(tile: Nesting, shapes: Shapes) -> CoarseTile {
  place_of = shapes.places_around(tile)
  CoarseTile {
    palettes: Palettes(tile, place_of, shapes.large.size + tile.piece_count()),
    parents: shapes.large.map(region => place_of[tile.parents[region]]),
    levels: shapes.large.map(region => tile.levels[region]),
  }
}

pub type Stripe {
  regions: Regions,
  pub readonly palettes: List<List<u32>>,  // For each tile.
} where regions.is_tree()

// `tiles`, `shapes` and `pieces` have an item for each of the stripe's tiles. `pieces` says which
// of the crossing regions each piece is in.
pub fn Stripe.new(
  tiles: [CoarseTile],
  shapes: [Shapes],
  pieces: [[u32]],
  crossing: Regions,
) -> Stripe {
  around = Ancestors(pieces, crossing)
  whole_count = tiles.sum(tile => tile.parents.size)
  var regions = Regions.with_room_for(whole_count + around.members.size)
  var palettes = List<List<u32>>()
  for i, tile in tiles {
    numbers = List.filled_by(tile.parents.size, place => u32(regions.count() + place))
      + pieces[i].map(region => u32(whole_count + around.rank(region)))
    palettes.push(tile.palettes.places.map(place => numbers[place]))
    for parent in tile.parents { regions.parents.push(numbers[parent]) }
    regions.levels.extend(tile.levels)
    regions.areas.extend(shapes[i].large_areas)
    regions.elongations.extend(shapes[i].large_elongations)
  }

  for region in around.members {
    regions.parents.push(u32(whole_count + around.rank(crossing.parents[region])))
    regions.levels.push(crossing.levels[region])
    regions.areas.push(crossing.areas[region])
    regions.elongations.push(crossing.elongations[region])
  }

  Stripe { regions, palettes }
}

// The crossing regions that hold some pieces, with a bit for each region.
type Ancestors { members: List<u32>, bits: List<u64>, counts_before: List<Int> }

fn Ancestors.new(pieces: [[u32]], crossing: Regions) -> Ancestors {
  var bits = List.filled(crossing.count().ceil_div(64), u64(0))
  for of_tile in pieces {
    for region in of_tile { bits[region / 64] |= u64(1) << (region % 64) }
  }

  // Parents come later, so one pass reaches them all.
  var members = List<u32>(), counts_before = List.filled(bits.size, 0)
  for word in 0..bits.size {
    counts_before[word] = members.size
    var done: u64 = 0
    while bits[word] != done {
      bit = (bits[word] ^ done).trailing_zeros()
      done |= u64(1) << bit
      members.push(u32(64 * word + bit))
      parent = crossing.parents[64 * word + bit]
      bits[parent / 64] |= u64(1) << (parent % 64)
    }
  }

  Ancestors { members, bits, counts_before }
}

// Returns a region's position in `members`.
inline fn Ancestors.rank(self, region: u32) -> Int {
  @counts_before[region / 64] + (@bits[region / 64] & ((u64(1) << (region % 64)) - 1)).count_ones()
}

// Returns the level that a filter gives to each region's pixels.
pub fn Stripe.filtered_levels(self, criteria: Criteria) -> List<u8> {
  @regions.lowered_levels(accepted(criteria, @regions.areas, @regions.elongations))
}
