// The max-tree of an inverted micrograph.

import parallel
import ./criteria { Criteria }
import ./relief { TileSide, max_tile_side }
import ./picture { Picture, Side, max_pixels }
import ./regions { Regions }
import ./seams
import ./tiles { Grid }

// A connected set of pixels that are all at least as bright as `level` in the inverted picture, and
// whose other neighbours are all darker. Pixels that touch at a corner are neighbours.
pub data Region {
  level: u8,        // That of its darkest pixels, which are called its own.
  area: Int,        // In pixels, counting the regions inside it.
  elongation: F64,  // About length / width for a thin flake, 2 for a square and 1.91 for a disc.
  parent: Int?,     // The number of the smallest region around it. The whole picture has none.
}

// Regions are numbered so that a child comes before its parent. The last is the whole picture,
// which is stored as its own parent.
pub type Tree {
  pub readonly width: Side,
  pub readonly height: Side,
  region_of: List<u32>,  // For each pixel, the region whose own pixel it is.
  regions: Regions,
}
  where region_of.size == width * height
    and region_of.size <= max_pixels
    and regions.is_tree()
    and every number in region_of { number < regions.count() }

// Inverts a micrograph, so that its graphite is bright, and builds the tree of the bright regions.
pub fn Tree.new(micrograph: Picture) -> Tree { build(micrograph, max_tile_side) }

// The size of the tiles only changes how the regions are numbered. Each tile's whole regions come
// first, and then those that cross seams.
fn build(micrograph: Picture, tile_side: TileSide) -> Tree {
  grid = Grid(micrograph, tile_side)
  seams.Stitched { regions: crossing, region_of: crossing_of, first_pieces } = seams.stitch(grid)
  whole_count = grid.tiles.sum(tile => tile.whole.count())
  piece_numbers = crossing_of.map(region => u32(whole_count + region))

  // For each tile, what its regions are called in the tree.
  var numbers = List<List<u32>>(), regions = Regions.with_room_for(whole_count + crossing.count())
  for i, tile in grid.tiles {
    numbers.push(
      List.filled_by(tile.whole.count(), region => u32(regions.count() + region))
        + piece_numbers[first_pieces[i]..][..tile.pieces.size]
    )

    regions.extend(tile.whole, numbers[i])
  }

  regions.extend(crossing, piece_numbers)
  Tree { width: grid.width, height: grid.height, regions, region_of: grid.label_pixels(numbers) }
}

// Regions are numbered from 0, with each one before its parent.
pub fn Tree.region_count(self) -> Size { @regions.parents.size }

pub fn Tree.region(self, number: Int) -> Region {
  require 0 <= number < @region_count()

  parent = Int(@regions.parents[number])
  Region {
    level: @regions.levels[number],
    area: @regions.areas[number],
    elongation: @regions.elongations[number],
    parent: if parent == number { none } else { parent },
  }
}

// Returns the number of the smallest region that holds a pixel.
pub fn Tree.region_at(self, x: Int, y: Int) -> Int {
  require 0 <= x < @width, 0 <= y < @height

  @region_of[y * @width + x]
}

// Returns the inverted picture, with only the regions that meet the criteria.
pub fn Tree.filter(self, criteria: Criteria) -> Picture {
  @filter_by(region => criteria.accepts(region.area, region.elongation))
}

// Returns the inverted picture, with each rejected region's own pixels lowered to the level of its
// nearest kept ancestor. The whole picture has no ancestor, so it's kept whatever `keeps` says.
pub fn Tree.filter_by(self, keeps: pure fn(Region) -> Bool) -> Picture {
  @paint(parallel.filled_by(@region_count(), number => keeps(@region(number))))
}

fn Tree.paint(self, is_kept: [Bool]) -> Picture {
  require is_kept.size == @region_count()
  claim result.width == @width and result.height == @height
  claim every pixel, number in @region_of {
    result.pixels[pixel] == @regions.levels[@regions.nearest_kept(is_kept, number)]
  }

  // No pixel is brightened, and no edge appears among a region's own pixels.
  claim every pixel, number in @region_of { result.pixels[pixel] <= @regions.levels[number] }
  claim every a, number in @region_of {
    every b, other in @region_of {
      if number == other { result.pixels[a] == result.pixels[b] }
    }
  }

  new_levels = @regions.lowered_levels(is_kept)
  Picture.new(@width, @height, parallel.map(@region_of, number => new_levels[number])) catch _ {
    panic("a tree has a region for each pixel")
  }
}
