// The max-tree of an inverted micrograph.

import ./criteria { Criteria }
import ./flood
import ./moments { Moments }
import ./picture { Picture, Side }

// A connected set of pixels that are all at least as bright as `level` in the inverted picture, and
// whose other neighbours are all darker. Pixels that touch at a corner are neighbours.
pub data Region {
  level: u8,        // That of its darkest pixels, which are called its own.
  area: Int,        // In pixels, counting the regions inside it.
  elongation: F64,  // About length / width for a thin flake, 2 for a square and 1.91 for a disc.
  parent: Int?,     // The number of the smallest region around it. The whole picture has none.
}

// Regions are numbered so that a child comes before its parent. The last is the whole picture,
// which is stored as its own parent.
pub type Tree {
  pub readonly width: Side,
  pub readonly height: Side,
  region_of: List<u32>,  // For each pixel, the region whose own pixel it is.
  parents: List<u32>,
  levels: List<u8>,
  areas: List<u32>,
  elongations: List<F64>,
}

// Inverts a micrograph, so that its graphite is bright, and builds the tree of the bright regions.
pub fn Tree.new(micrograph: Picture) -> Tree {
  (width, height) = (micrograph.width, micrograph.height)
  flood.Nesting { parents, levels, region_of } = flood.flood(micrograph.inverted())

  var moments = List.filled(parents.size, Moments())
  for y in 0..height {
    for x, region in region_of.chunk(y, width) { moments[region].add_pixel(x, y) }
  }

  for child in 0..parents.size - 1 {
    finished = moments[child]
    moments[parents[child]].add(finished)
  }

  areas = moments.map(region => u32(region.area))
  elongations = moments.map(region => region.elongation())
  Tree { width, height, region_of, parents, levels, areas, elongations }
}

// Regions are numbered from 0, with each one before its parent.
pub fn Tree.region_count(self) -> Size { @parents.size }

pub fn Tree.region(self, number: Int) -> Region {
  require 0 <= number < @region_count()

  parent = Int(@parents[number])
  Region {
    level: @levels[number],
    area: @areas[number],
    elongation: @elongations[number],
    parent: if parent == number { none } else { parent },
  }
}

// Returns the number of the smallest region that holds a pixel.
pub fn Tree.region_at(self, x: Int, y: Int) -> Int {
  require 0 <= x < @width, 0 <= y < @height

  @region_of[y * @width + x]
}

// Returns the inverted picture, with only the regions that meet the criteria.
pub fn Tree.filter(self, criteria: Criteria) -> Picture {
  @filter_by(region => criteria.accepts(region.area, region.elongation))
}

// Returns the inverted picture, with each rejected region's own pixels lowered to the level of its
// nearest kept ancestor. The whole picture has no ancestor, so it's kept without asking.
pub fn Tree.filter_by(self, keeps: pure fn(Region) -> Bool) -> Picture {
  var new_levels = @levels
  for number in reverse 0..@parents.size - 1 {
    if not keeps(@region(number)) { new_levels[number] = new_levels[@parents[number]] }
  }

  Picture.new(@width, @height, @region_of.map(region => new_levels[region])) catch _ {
    panic("a tree has a region for each pixel")
  }
}
