// The max-tree of an inverted micrograph, and its public calls. The parts do the work, and define
// the terms that the claims here use.

part building, filtering, reporting, proofs/tree

import parallel
import ./background { Background }
import ./criteria { Criteria }
import ./full_tree { FullTree, Region }
import ./judging { judge }
import ./moments { TileMoments }
import ./palettes { Picks }
import ./picture { Picture, Side, area_reaching }
import ./regions { Regions }
import ./relief { TileSide, max_tile_side }
import ./report { Report }
import ./scale { Scale }
import ./seams
import ./shapes { Shapes, TileShapes, least_large_area }
import ./stripes { CoarseTile, Stripe }
import ./tiles { Grid }
import ./unfiltered { Unfiltered }

pub type Tree {
  pub readonly width: Side,
  pub readonly height: Side,
  full: FullTree,
  picks: List<Picks>,  // For each tile.
  stripes: List<Stripe>,
  pub readonly micrograph: ProofOnly<Picture>,  // What it was built from. It takes no memory.
} where width == full.grid.width and height == full.grid.height
  // Each pixel has a region.
  claim every y in 0..@height {
    every x in 0..@width { 0 <= @full.region_of(x, y) < @full.count() }
  }

  // The regions form a tree: each but the last has a later and darker parent.
  claim every child in 0..@full.count() - 1 {
    child < @full.parent_of(child) < @full.count()
      and @full.level_of(@full.parent_of(child)) < @full.level_of(child)
  }

  // A pixel's region has its inverted level, and equal neighbours have the same region.
  claim @full.shows(@micrograph)

  // The stripes are copies of the same tree.
  claim @stripes.size == @full.grid.stripe_count() and @picks.size == @full.grid.tiles.size
  claim every i, tile in @picks { tile.frame == @full.grid.tiles[i].frame }
  claim every i, stripe in @stripes {
    stripe.is_of(@full, @picks, @full.grid.tiles_of(i).0, @full.grid.tiles_of(i).1)
  }

// Inverts a micrograph, so that its graphite is bright, and builds the tree of the bright regions.
pub fn Tree.new(micrograph: Picture) -> Tree {
  claim identical(result.micrograph, micrograph)

  build(micrograph, max_tile_side)
}

// Regions are numbered from 0, with each one before its parent.
pub fn Tree.region_count(self) -> Size { @full.count() }

pub fn Tree.region(self, number: Int) -> Region {
  require 0 <= number < @region_count()
  claim never panics
  claim terminates
  claim identical(result, @full.described(number))

  @full.region(number)
}

// Returns the number of the smallest region that holds a pixel.
pub fn Tree.region_at(self, x: Int, y: Int) -> Int {
  require 0 <= x < @width, 0 <= y < @height
  claim never panics
  claim terminates
  claim result == @full.region_of(x, y)

  @full.region_at(x, y)
}

// Returns the inverted picture, with only the regions that meet the criteria.
pub fn Tree.filter(self, criteria: Criteria) -> Picture {
  claim never panics
  claim terminates
  claim @is_filtered(@full.accepted_by(criteria), result)
  claim never_brighter(@micrograph, result) and no_new_edge(@micrograph, result) by {
    @does_no_harm(@full.accepted_by(criteria), result)
  }

  // A pixel is untouched just if its region is accepted, or is the whole picture.
  claim every y in 0..@height {
    every x in 0..@width {
      region = @full.described(@full.region_of(x, y))
      (result.grey(x, y) == 255 - @micrograph.grey(x, y))
        == (region.parent is none or criteria.accepts(region.area, region.elongation))
    }
  } by {
    @only_rejected_change(@full.accepted_by(criteria), result, x, y)
  }

  // The faster path gives the same picture.
  claim if @filter_every_region(criteria) returns other { result == other }

  if criteria.min_area < least_large_area { return @filter_every_region(criteria) }
  @filter_coarse_copy(criteria)
}

// Returns the inverted picture, with each rejected region's own pixels lowered to the level of its
// nearest kept ancestor. The whole picture has no ancestor, so it's kept whatever `keeps` says.
pub fn Tree.filter_by(self, keeps: pure fn(Region) -> Bool) -> Picture {
  claim @is_filtered(judge(@full, keeps), result)
  claim never_brighter(@micrograph, result) and no_new_edge(@micrograph, result)

  @paint(judge(@full, keeps))
}

// Returns the graphite of the picture that `filter` gives, on a flat background. A pixel that's
// darker than the background in the inverted micrograph keeps its own level.
pub fn Tree.filter_onto(self, criteria: Criteria, background: Background) -> Picture {
  claim never panics
  claim terminates
  claim is_flattened(@micrograph, @filter(criteria), background, result)
  claim never_brighter(@micrograph, result) and no_new_edge(@micrograph, result)

  @flatten(@filter(criteria), background)
}

// The same for the picture that `filter_by` gives.
pub fn Tree.filter_onto_by(
  self,
  keeps: pure fn(Region) -> Bool,
  background: Background,
) -> Picture {
  claim if @filter_by(keeps) returns filtered {
    is_flattened(@micrograph, filtered, background, result)
  }

  claim never_brighter(@micrograph, result) and no_new_edge(@micrograph, result)

  @flatten(@filter_by(keeps), background)
}

// Measures the patches that reach the graphite level in the picture that `filter` gives.
pub fn Tree.report(self, criteria: Criteria, graphite_level: u8, scale: Scale) -> Report {
  claim is_thresholded(@filter(criteria), graphite_level, result)
  claim result.unfiltered == Unfiltered(@full, graphite_level, scale)
  claim result.unfiltered.area == area_reaching(@micrograph, graphite_level)

  @report_by(region => criteria.accepts(region.area, region.elongation), graphite_level, scale)
}

// The same for the picture that `filter_by` gives.
pub fn Tree.report_by(
  self,
  keeps: pure fn(Region) -> Bool,
  graphite_level: u8,
  scale: Scale,
) -> Report {
  claim if @filter_by(keeps) returns filtered { is_thresholded(filtered, graphite_level, result) }
  claim result.unfiltered == Unfiltered(@full, graphite_level, scale)
  claim result.unfiltered.area == area_reaching(@micrograph, graphite_level)
  claim if every number in 0..@region_count() { keeps(@full.described(number)) } {
    result.is_within_unfiltered_class()
  }

  @report_on(judge(@full, keeps), graphite_level, scale)
}
