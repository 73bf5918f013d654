// The max-tree of an inverted micrograph.

import parallel
import ./criteria { Criteria }
import ./full_tree { FullTree, Region }
import ./moments { TileMoments }
import ./palettes { Picks }
import ./picture { Picture, Side }
import ./regions { Regions }
import ./relief { TileSide, max_tile_side }
import ./seams
import ./shapes { Shapes, least_large_area }
import ./stripes { CoarseTile, Stripe }
import ./tiles { Grid }

pub type Tree {
  pub readonly width: Side,
  pub readonly height: Side,
  full: FullTree,
  picks: List<Picks>,  // For each tile.
  stripes: List<Stripe>,
} where width == full.grid.width and height == full.grid.height
  // Each pixel has a region.
  claim every y in 0..@height {
    every x in 0..@width { 0 <= @full.region_of(x, y) < @full.count() }
  }

  // The regions form a tree: each but the last has a later and darker parent.
  claim every child in 0..@full.count() - 1 {
    child < @full.parent_of(child) < @full.count()
      and @full.level_of(@full.parent_of(child)) < @full.level_of(child)
  }

// Inverts a micrograph, so that its graphite is bright, and builds the tree of the bright regions.
pub fn Tree.new(micrograph: Picture) -> Tree { build(micrograph, max_tile_side) }

// The size of the tiles only changes how the regions are numbered.
fn build(micrograph: Picture, tile_side: TileSide) -> Tree {
  grid = Grid(micrograph, tile_side)
  contacts = seams.contacts(grid)

  // The work on the seams takes one core, so the others get on with the tiles meanwhile.
  (stitched, measured) = parallel.both_complete(
    () => seams.stitch(grid, contacts),
    () => parallel.map(grid.tiles, tile => shapes.measure(tile)),
  )

  var whole = List<Shapes>(), pieces = List<List<TileMoments>>()
  for i, tile in take measured {
    invariant whole.size == i
    invariant every j in 0..i { whole[j].count() == grid.tiles[j].whole_count }

    whole.push(take tile.whole)
    pieces.push(take tile.pieces)
  }

  ((areas, elongations), coarse) = parallel.both_complete(
    () => stitched.measure(grid, pieces),
    () => parallel.filled_by(whole.size, tile => CoarseTile(grid.tiles[tile], whole[tile])),
  )

  pieces.clear()  // To make room for the stripes.
  seams.Stitched { parents, levels, region_of: crossing_of } = take stitched
  full = FullTree(grid, whole, Regions { parents, levels, areas, elongations }, crossing_of)
  stripes = parallel.filled_by(full.grid.stripe_count(), stripe => {
    (first, end) = full.grid.tiles_of(stripe)
    starts = full.grid.piece_starts[first..]
    regions = List.filled_by(end - first, i => full.crossing_of[starts[i]..starts[i + 1]])
    Stripe(coarse[first..end], full.shapes[first..end], regions, full.crossing)
  })

  var picks = List<Picks>()
  for tile in take coarse { picks.push(take tile.palettes.picks) }

  prove every child in 0..full.count() - 1 {
    full.level_of(full.parent_of(child)) < full.level_of(child)
  } by {
    full.parent_is_darker(child)
  }

  Tree { width: micrograph.width, height: micrograph.height, full, picks, stripes }
}

// Regions are numbered from 0, with each one before its parent.
pub fn Tree.region_count(self) -> Size { @full.count() }

pub fn Tree.region(self, number: Int) -> Region {
  require 0 <= number < @region_count()
  claim @full.describes(number, result)

  @full.region(number)
}

// Returns the number of the smallest region that holds a pixel.
pub fn Tree.region_at(self, x: Int, y: Int) -> Int {
  require 0 <= x < @width, 0 <= y < @height
  claim result == @full.region_of(x, y)

  @full.region_at(x, y)
}

// Returns the inverted picture, with only the regions that meet the criteria.
pub fn Tree.filter(self, criteria: Criteria) -> Picture {
  tested claim result == @filter_by(region => criteria.accepts(region.area, region.elongation))

  if criteria.min_area < least_large_area {
    return @filter_by(region => criteria.accepts(region.area, region.elongation))
  }

  grid = @full.grid
  var pixels = List.filled(@width * @height, u8(0))
  pixels.parallel_chunks(grid.stripe_size(), (start, edit part) => {
    number = start / grid.stripe_size()
    stripe = @stripes[number]
    (first, end) = grid.tiles_of(number)
    levels = stripe.filtered_levels(criteria)
    for tile in first..end by grid.columns {
      regions = stripe.palettes[tile - first..][..grid.columns]
      at = grid.tiles[tile].frame.top * @width - start
      palettes.paint(@picks[tile..][..grid.columns], regions, levels, edit part[at..])
    }
  })

  grid.picture(pixels)
}

// Returns the inverted picture, with each rejected region's own pixels lowered to the level of its
// nearest kept ancestor. The whole picture has no ancestor, so it's kept whatever `keeps` says.
pub fn Tree.filter_by(self, keeps: pure fn(Region) -> Bool) -> Picture {
  @paint(@full.judge(keeps))
}

// The smallest region that holds a pixel, counting row by row.
spec fn Tree.region_of(self, pixel: Int) -> Int { @full.region_of(pixel % @width, pixel / @width) }

fn Tree.paint(self, is_kept: [Bool]) -> Picture {
  require is_kept.size == @region_count()
  claim result.width == @width and result.height == @height
  claim every pixel, level in result.pixels {
    level == @full.level_of(@full.nearest_kept(is_kept, @region_of(pixel)))
  }

  // No pixel is brightened, and no edge appears among a region's own pixels.
  claim every pixel, level in result.pixels { level <= @full.level_of(@region_of(pixel)) } by {
    @full.never_raised(is_kept, @region_of(pixel))
  }

  claim every a, level in result.pixels {
    every b, other in result.pixels {
      if @region_of(a) == @region_of(b) { level == other }
    }
  }

  crossing = @full.lower_crossing(is_kept)
  size = @full.grid.stripe_size()
  var pixels = List.filled(@width * @height, u8(0))
  pixels.parallel_chunks(size, (start, edit stripe) => {
    invariant every pixel in 0..min(start, pixels.size) {
      pixels[pixel] == @full.filtered(is_kept, pixel)
    }

    proof @full.grid.chunk_is_stripe(start, stripe.size)
    @full.paint_stripe(is_kept, crossing, start / size, start, edit stripe)
  })

  @full.grid.picture(pixels)
}
