// The max-tree of an inverted micrograph.

import parallel
import ./criteria { Criteria }
import ./moments { TileMoments }
import ./nesting { Nesting }
import ./painting
import ./palettes { Picks }
import ./picture { Picture, Side }
import ./regions { Regions }
import ./relief { TileSide, max_tile_side }
import ./seams
import ./shapes { Shapes, least_large_area }
import ./stripes { CoarseTile, Stripe }
import ./tiles { Grid }

// A connected set of pixels that are all at least as bright as `level` in the inverted picture, and
// whose other neighbours are all darker. Pixels that touch at a corner are neighbours.
pub data Region {
  level: u8,        // That of its darkest pixels, which are called its own.
  area: Int,        // In pixels, counting the regions inside it.
  elongation: F64,  // About length / width for a thin flake, 2 for a square and 1.91 for a disc.
  parent: Int?,     // The number of the smallest region around it. The whole picture has none.
}

// Regions are numbered so that a child comes before its parent. Each tile's whole regions come
// first, and then those that are made of pieces. The last is the whole picture.
pub type Tree {
  pub readonly width: Side,
  pub readonly height: Side,
  grid: Grid,
  shapes: List<Shapes>,  // For each tile.
  picks: List<Picks>,    // For each tile.
  stripes: List<Stripe>,
  crossing: Regions,
  crossing_of: List<u32>,  // For each piece, its place in `crossing`.
} where width == grid.width and height == grid.height and crossing.is_tree()

// Inverts a micrograph, so that its graphite is bright, and builds the tree of the bright regions.
pub fn Tree.new(micrograph: Picture) -> Tree { build(micrograph, max_tile_side) }

// The size of the tiles only changes how the regions are numbered.
fn build(micrograph: Picture, tile_side: TileSide) -> Tree {
  grid = Grid(micrograph, tile_side)
  contacts = seams.contacts(grid)

  // The work on the seams takes one core, so the others get on with the tiles meanwhile.
  (stitched, measured) = parallel.both_complete(
    () => seams.stitch(grid, contacts),
    () => parallel.map(grid.tiles, tile => shapes.measure(tile)),
  )

  var whole = List<Shapes>(), pieces = List<List<TileMoments>>()
  for tile in take measured {
    whole.push(take tile.whole)
    pieces.push(take tile.pieces)
  }

  ((areas, elongations), coarse) = parallel.both_complete(
    () => stitched.measure(grid, pieces),
    () => parallel.filled_by(whole.size, tile => CoarseTile(grid.tiles[tile], whole[tile])),
  )

  pieces.clear()  // To make room for the stripes.
  seams.Stitched { parents, levels, region_of: crossing_of } = take stitched
  crossing = Regions { parents, levels, areas, elongations }
  stripes = parallel.filled_by(grid.stripe_count(), stripe => {
    (first, end) = grid.tiles_of(stripe)
    starts = grid.piece_starts[first..]
    regions = List.filled_by(end - first, i => crossing_of[starts[i]..starts[i + 1]])
    Stripe(coarse[first..end], whole[first..end], regions, crossing)
  })

  var picks = List<Picks>()
  for tile in take coarse { picks.push(take tile.palettes.picks) }
  Tree {
    width: grid.width,
    height: grid.height,
    grid,
    shapes: whole,
    picks,
    stripes,
    crossing,
    crossing_of,
  }
}

// Regions are numbered from 0, with each one before its parent.
pub fn Tree.region_count(self) -> Size { @grid.whole_count() + @crossing.count() }

pub fn Tree.region(self, number: Int) -> Region {
  require 0 <= number < @region_count()

  if number >= @grid.whole_count() { return @crossing_region(number - @grid.whole_count()) }
  tile = @grid.tile_of(number)
  @whole_region(tile, number - @grid.whole_starts[tile])
}

inline fn Tree.crossing_region(self, place: Int) -> Region {
  parent = @crossing.parents[place]
  Region {
    level: @crossing.levels[place],
    area: @crossing.areas[place],
    elongation: @crossing.elongations[place],
    parent: if parent == place { none } else { @grid.whole_count() + parent },
  }
}

inline fn Tree.whole_region(self, tile: Int, region: Int) -> Region {
  (area, elongation) = @shapes[tile].of(region)
  parent = @number(tile, @grid.tiles[tile].parents[region])
  Region { level: @grid.tiles[tile].levels[region], area, elongation, parent }
}

// Returns what one of a tile's regions is called in the tree.
inline fn Tree.number(self, tile: Int, region: u16) -> Int {
  piece = region - @grid.tiles[tile].whole_count
  if piece < 0 { return @grid.whole_starts[tile] + region }
  @grid.whole_count() + @crossing_of[@grid.piece_starts[tile] + piece]
}

// Returns `number` for each of a tile's regions.
fn Tree.numbers(self, tile: Int) -> List<u32> {
  var numbers =
    List.filled_by(@grid.tiles[tile].whole_count, i => u32(@grid.whole_starts[tile] + i))
  for place in @places_of_pieces(tile) { numbers.push(u32(@grid.whole_count() + place)) }
  numbers
}

fn Tree.places_of_pieces(self, tile: Int) -> [u32] {
  @crossing_of[@grid.piece_starts[tile]..@grid.piece_starts[tile + 1]]
}

// Returns the number of the smallest region that holds a pixel.
pub fn Tree.region_at(self, x: Int, y: Int) -> Int {
  require 0 <= x < @width, 0 <= y < @height

  (tile, region) = @grid.find(x, y)
  @number(tile, region)
}

// Returns the inverted picture, with only the regions that meet the criteria.
pub fn Tree.filter(self, criteria: Criteria) -> Picture {
  tested claim result == @filter_by(region => criteria.accepts(region.area, region.elongation))

  if criteria.min_area < least_large_area {
    return @filter_by(region => criteria.accepts(region.area, region.elongation))
  }

  @grid.paint((number, edit pixels) => {
    stripe = @stripes[number]
    (first, end) = @grid.tiles_of(number)
    levels = stripe.filtered_levels(criteria)
    for tile in first..end by @grid.columns {
      regions = stripe.palettes[tile - first..][..@grid.columns]
      palettes.paint(
        @picks[tile..][..@grid.columns],
        regions,
        levels,
        edit pixels[@grid.corner(tile)..],
      )
    }
  })
}

// Returns the inverted picture, with each rejected region's own pixels lowered to the level of its
// nearest kept ancestor. The whole picture has no ancestor, so it's kept whatever `keeps` says.
pub fn Tree.filter_by(self, keeps: pure fn(Region) -> Bool) -> Picture {
  var is_kept = List.filled(@region_count(), false)
  parallel.parts(edit is_kept, @grid.whole_starts, (tile, edit part) => {
    (areas, elongations) = @shapes[tile].all()
    Nesting { parents, levels, .. } = @grid.tiles[tile]
    numbers = @numbers(tile)
    for i, edit kept in part {
      parent = Int(numbers[parents[i]])
      kept = keeps(Region { level: levels[i], area: areas[i], elongation: elongations[i], parent })
    }
  })

  is_kept[@grid.whole_count()..].parallel_chunks(1 << 14, (start, edit part) => {
    for i, edit kept in part { kept = keeps(@crossing_region(start + i)) }
  })

  @paint(is_kept)
}

spec fn Tree.region_of(self, pixel: Int) -> Int { @region_at(pixel % @width, pixel / @width) }

// The first of a region and its ancestors that's kept, or else the root.
spec fn Tree.nearest_kept(self, is_kept: [Bool], number: Int) -> Int {
  decreases is_kept.size - number

  parent = @region(number).parent else number
  if is_kept[number] or not number < parent < is_kept.size { return number }
  @nearest_kept(is_kept, parent)
}

fn Tree.paint(self, is_kept: [Bool]) -> Picture {
  require is_kept.size == @region_count()
  claim result.width == @width and result.height == @height
  tested claim every pixel, level in result.pixels {
    level == @region(@nearest_kept(is_kept, @region_of(pixel))).level
  }

  // No pixel is brightened, and no edge appears among a region's own pixels.
  tested claim every pixel, level in result.pixels { level <= @region(@region_of(pixel)).level }
  tested claim every a, level in result.pixels {
    every b, other in result.pixels {
      if @region_of(a) == @region_of(b) { level == other }
    }
  }

  crossing = @crossing.lowered_levels(is_kept[@grid.whole_count()..])
  @grid.paint((stripe, edit pixels) => {
    (first, end) = @grid.tiles_of(stripe)
    for number in first..end {
      tile = @grid.tiles[number]
      var levels = tile.levels
      for piece, place in @places_of_pieces(number) {
        levels[tile.whole_count + piece] = crossing[place]
      }

      kept = is_kept[@grid.whole_starts[number]..][..tile.whole_count]
      painting.lower(edit levels, tile.parents[..tile.whole_count], kept)
      painting.by_region(tile, levels, @width, edit pixels[@grid.corner(number)..])
    }
  })
}
