// The max-tree of an inverted micrograph.

part proofs/tree

import parallel
import ./background { Background }
import ./criteria { Criteria }
import ./full_tree { FullTree, Region }
import ./judging { judge }
import ./moments { TileMoments }
import ./palettes { Picks }
import ./picture { Picture, Side }
import ./regions { Regions }
import ./relief { TileSide, max_tile_side }
import ./report { Report }
import ./scale { Scale }
import ./seams
import ./shapes { Measured, Shapes, least_large_area }
import ./stripes { CoarseTile, Stripe }
import ./tiles { Grid }
import ./unfiltered { Unfiltered }

pub type Tree {
  pub readonly width: Side,
  pub readonly height: Side,
  full: FullTree,
  picks: List<Picks>,  // For each tile.
  stripes: List<Stripe>,
  pub readonly micrograph: ProofOnly<Picture>,  // What it was built from. It takes no memory.
} where width == full.grid.width and height == full.grid.height
  // Each pixel has a region.
  claim every y in 0..@height {
    every x in 0..@width { 0 <= @full.region_of(x, y) < @full.count() }
  }

  // The regions form a tree: each but the last has a later and darker parent.
  claim every child in 0..@full.count() - 1 {
    child < @full.parent_of(child) < @full.count()
      and @full.level_of(@full.parent_of(child)) < @full.level_of(child)
  }

  // A pixel's region has its inverted level, and equal neighbours have the same region.
  claim @full.shows(@micrograph)

  // The stripes are copies of the same tree.
  claim @stripes.size == @full.grid.stripe_count() and @picks.size == @full.grid.tiles.size
  claim every i, tile in @picks { tile.frame == @full.grid.tiles[i].frame }
  claim every i, stripe in @stripes {
    stripe.is_of(@full, @picks, @full.grid.tiles_of(i).0, @full.grid.tiles_of(i).1)
  }

// Inverts a micrograph, so that its graphite is bright, and builds the tree of the bright regions.
pub fn Tree.new(micrograph: Picture) -> Tree {
  claim identical(result.micrograph, micrograph)

  build(micrograph, max_tile_side)
}

// The size of the tiles only changes how the regions are numbered.
fn build(micrograph: Picture, tile_side: TileSide) -> Tree {
  claim identical(result.micrograph, micrograph)

  grid = Grid(micrograph, tile_side)
  contacts = seams.contacts(grid)

  // The work on the seams takes one core, so the others get on with the tiles meanwhile.
  (stitched, measured) = parallel.both_complete(
    () => seams.stitch(grid, contacts),
    () => parallel.filled_by(grid.tiles.size, tile => shapes.measure(grid.tiles[tile])),
  )

  var (whole, pieces) = unzip(grid, measured)
  ((areas, elongations), coarse) = parallel.both_complete(
    () => stitched.measure(grid, pieces),
    () => parallel.filled_by(whole.size, tile => CoarseTile(grid.tiles[tile], whole[tile])),
  )

  pieces.clear()  // To make room for the stripes.
  seams.Stitched { parents, levels, region_of: crossing_of } = take stitched
  full = FullTree(grid, whole, Regions { parents, levels, areas, elongations }, crossing_of)
  if not full.seams_fit(micrograph) { panic("equal neighbours across a seam weren't joined") }

  with_stripes(micrograph, full, coarse)
}

// This and `with_stripes` are kept out of `build`, whose proof is otherwise too long for a caller.
fn unzip(grid: Grid, take measured: List<Measured>) -> (List<Shapes>, List<List<TileMoments>>) {
  require measured.size == grid.tiles.size
  proved require every i, tile in measured { tile.whole.count() == grid.tiles[i].whole_count }
  claim result.0.size == grid.tiles.size
  claim every i, whole in result.0 { whole.count() == grid.tiles[i].whole_count }

  var whole = List<Shapes>(), pieces = List<List<TileMoments>>()
  for tile in take measured {
    whole.push(take tile.whole)
    pieces.push(take tile.pieces)
  }

  (whole, pieces)
}

// Adds the coarse copy that the faster path filters.
fn with_stripes(micrograph: Picture, take full: FullTree, take coarse: List<CoarseTile>) -> Tree {
  require coarse.size == full.grid.tiles.size
  proved require full.shows(micrograph)
  proved require every i, tile in coarse { tile.is_of(full.grid.tiles[i], full.shapes[i]) }
  claim identical(result.micrograph, micrograph)

  stripes = parallel.filled_by(full.grid.stripe_count(), stripe => {
    (first, end) = full.grid.tiles_of(stripe)
    Stripe(full, coarse, first, end)
  })

  spec all_picks = coarse.map(tile => tile.palettes.picks)
  prove every i, tile in all_picks { tile.frame == full.grid.tiles[i].frame } by {
    prove coarse[i].is_of(full.grid.tiles[i], full.shapes[i])
  }

  var picks = List<Picks>()
  for i, tile in take coarse {
    invariant identical(picks, all_picks[..i])

    picks.push(take tile.palettes.picks)
  }

  prove identical(picks, all_picks)

  prove every child in 0..full.count() - 1 {
    full.level_of(full.parent_of(child)) < full.level_of(child)
  } by {
    full.parent_is_darker(child)
  }

  Tree {
    width: micrograph.width,
    height: micrograph.height,
    full,
    picks,
    stripes,
    micrograph: proof_only(micrograph),
  }
}

// Regions are numbered from 0, with each one before its parent.
pub fn Tree.region_count(self) -> Size { @full.count() }

pub fn Tree.region(self, number: Int) -> Region {
  require 0 <= number < @region_count()
  claim never panics
  claim terminates
  claim identical(result, @full.described(number))

  @full.region(number)
}

// Returns the number of the smallest region that holds a pixel.
pub fn Tree.region_at(self, x: Int, y: Int) -> Int {
  require 0 <= x < @width, 0 <= y < @height
  claim never panics
  claim terminates
  claim result == @full.region_of(x, y)

  @full.region_at(x, y)
}

// The filtered picture has the micrograph's size, and is nowhere brighter than its negative.
pub spec fn never_brighter(micrograph: Picture, filtered: Picture) -> Bool {
  filtered.width == micrograph.width
    and filtered.height == micrograph.height
    and every y in 0..filtered.height {
      every x in 0..filtered.width { filtered.grey(x, y) <= 255 - micrograph.grey(x, y) }
    }
}

// Neighbours that were equal in the micrograph are equal in the filtered picture.
pub spec fn no_new_edge(micrograph: Picture, filtered: Picture) -> Bool {
  every y in 0..micrograph.height {
    every x in 0..micrograph.width {
      every near_y in y - 1..y + 2 {
        every near_x in x - 1..x + 2 {
          if micrograph.are_equal_neighbours(x, y, near_x, near_y) {
            filtered.grey(x, y) == filtered.grey(near_x, near_y)
          }
        }
      }
    }
  }
}

// Each pixel has the level of the nearest kept region that holds it, or else of the whole picture.
spec fn Tree.is_filtered(self, is_kept: [Bool], picture: Picture) -> Bool {
  opaque

  is_kept.size == @full.count()
    and picture.width == @width
    and picture.height == @height
    and every pixel, level in picture.pixels { level == @full.filtered(is_kept, pixel) }
}

// Returns the inverted picture, with only the regions that meet the criteria.
pub fn Tree.filter(self, criteria: Criteria) -> Picture {
  claim never panics
  claim terminates
  claim @is_filtered(@full.accepted_by(criteria), result)
  claim never_brighter(@micrograph, result) and no_new_edge(@micrograph, result) by {
    @does_no_harm(@full.accepted_by(criteria), result)
  }

  // A pixel is untouched just if its region is accepted, or is the whole picture.
  claim every y in 0..@height {
    every x in 0..@width {
      region = @full.described(@full.region_of(x, y))
      (result.grey(x, y) == 255 - @micrograph.grey(x, y))
        == (region.parent is none or criteria.accepts(region.area, region.elongation))
    }
  } by {
    @only_rejected_change(@full.accepted_by(criteria), result, x, y)
  }

  // The faster path gives the same picture.
  claim if @filter_every_region(criteria) returns other { result == other }

  if criteria.min_area < least_large_area { return @filter_every_region(criteria) }

  size = @full.grid.stripe_size()
  var pixels = List.filled(@width * @height, u8(0))
  pixels.parallel_chunks(size, (start, edit stripe) => {
    invariant every pixel in 0..min(start, pixels.size) {
      pixels[pixel] == @full.filtered(@full.accepted_by(criteria), pixel)
    }

    @filter_stripe(criteria, start, edit stripe)
  })

  @full.grid.picture(pixels)
}

fn Tree.filter_every_region(self, criteria: Criteria) -> Picture {
  claim @is_filtered(@full.accepted_by(criteria), result)

  @filter_by(region => criteria.accepts(region.area, region.elongation))
}

// Filters the stripe whose pixels begin at `start`, without judging its small regions.
fn Tree.filter_stripe(self, criteria: Criteria, start: Size, edit pixels: [u8]) {
  require criteria.min_area >= least_large_area, @full.grid.is_chunk(start, pixels.size)
  claim every i, level in pixels {
    level == @full.filtered(@full.accepted_by(criteria), start + i)
  }

  grid = @full.grid
  number = grid.stripe_at(start, pixels.size)
  stripe = @stripes[number]
  width: ProofOnly<Int> = proof_only(@width)
  wanted: ProofOnly<List<u8>> = proof_only(@full.filtered_pixels(@full.accepted_by(criteria)))
  levels = stripe.filtered_levels(criteria)
  (first, end) = grid.rows_of(number)
  first_tile = first * grid.columns
  spec end_tile = end * grid.columns
  prove stripe.is_of(@full, @picks, first_tile, end_tile)
    and stripe.palettes.size == end_tile - first_tile
  for row in first..end {
    invariant 0 <= grid.start_of(row) - start <= pixels.size
    invariant every i in 0..grid.start_of(row) - start { wanted.get(start + i) == pixels[i] }

    prove first_tile <= row * grid.columns and (row + 1) * grid.columns <= end_tile
    leftmost = row * grid.columns
    tiles = @picks[leftmost..leftmost + grid.columns]
    regions = stripe.palettes[leftmost - first_tile..][..grid.columns]
    prove every column, tile in tiles {
      tile.frame == grid.tiles[leftmost + column].frame
        and tile.frame.left == column * grid.side
        and tile.frame.left + tile.frame.width
          == if column + 1 < grid.columns { (column + 1) * grid.side } else { @width }
        and tile.frame.left + tile.frame.width <= @width
        and tile.frame.top == row * grid.side
        and tile.frame.top + tile.frame.height == min((row + 1) * grid.side, @height)
    } by {
      grid.frame_in_row(row, column)
    }

    prove every column, tile in tiles { tile.gives(regions[column], levels, wanted, width) } by {
      stripe.gives_filtered(
        @full,
        @picks,
        first_tile,
        end_tile,
        criteria,
        levels,
        leftmost + column,
      )
    }

    frame = tiles[0].frame
    prove grid.start_of(row) == frame.top * @width
    prove grid.start_of(row + 1) == frame.top * @width + frame.height * @width
    prove grid.start_of(row + 1) <= grid.start_of(end)
    at = frame.top * @width - start
    palettes.paint(
      tiles,
      regions,
      levels,
      width,
      wanted,
      edit pixels[at..at + frame.height * @width],
    )
  }
}

// Returns the inverted picture, with each rejected region's own pixels lowered to the level of its
// nearest kept ancestor. The whole picture has no ancestor, so it's kept whatever `keeps` says.
pub fn Tree.filter_by(self, keeps: pure fn(Region) -> Bool) -> Picture {
  claim @is_filtered(judge(@full, keeps), result)
  claim never_brighter(@micrograph, result) and no_new_edge(@micrograph, result)

  @paint(judge(@full, keeps))
}

// The graphite has its filtered levels, and the rest has the background's, unless it was darker.
pub spec fn is_flattened(
  micrograph: Picture,
  filtered: Picture,
  background: Background,
  flat: Picture,
) -> Bool {
  flat.width == filtered.width and flat.height == filtered.height and every y in 0..flat.height {
    every x in 0..flat.width {
      is_graphite = filtered.grey(x, y) >= background.graphite_level
      rest = min(background.level, 255 - micrograph.grey(x, y))
      flat.grey(x, y) == if is_graphite { filtered.grey(x, y) } else { rest }
    }
  }
}

// Returns the graphite of the picture that `filter` gives, on a flat background. A pixel that's
// darker than the background in the inverted micrograph keeps its own level.
pub fn Tree.filter_onto(self, criteria: Criteria, background: Background) -> Picture {
  claim never panics
  claim terminates
  claim is_flattened(@micrograph, @filter(criteria), background, result)
  claim never_brighter(@micrograph, result) and no_new_edge(@micrograph, result)

  @flatten(@filter(criteria), background)
}

// The same for the picture that `filter_by` gives.
pub fn Tree.filter_onto_by(
  self,
  keeps: pure fn(Region) -> Bool,
  background: Background,
) -> Picture {
  claim if @filter_by(keeps) returns filtered {
    is_flattened(@micrograph, filtered, background, result)
  }

  claim never_brighter(@micrograph, result) and no_new_edge(@micrograph, result)

  @flatten(@filter_by(keeps), background)
}

fn Tree.flatten(self, take filtered: Picture, background: Background) -> Picture {
  proved require never_brighter(@micrograph, filtered) and no_new_edge(@micrograph, filtered)
  claim is_flattened(@micrograph, old filtered, background, result)
  claim never_brighter(@micrograph, result) and no_new_edge(@micrograph, result)

  flat = @full.flatten(filtered, background)
  prove every y in 0..@height {
    every x in 0..@width {
      flat.grey(x, y)
        == background.flattened((old filtered).grey(x, y), 255 - @micrograph.grey(x, y))
    }
  }

  flat
}

// A pixel is in a flake just if it reaches the graphite level in the filtered picture.
pub spec fn is_thresholded(filtered: Picture, graphite_level: u8, report: Report) -> Bool {
  report.width == filtered.width
    and report.height == filtered.height
    and every y in 0..filtered.height {
      every x in 0..filtered.width {
        report.holds(x, y) == (filtered.grey(x, y) >= graphite_level)
      }
    }
}

// Measures the patches that reach the graphite level in the picture that `filter` gives.
pub fn Tree.report(self, criteria: Criteria, graphite_level: u8, scale: Scale) -> Report {
  claim is_thresholded(@filter(criteria), graphite_level, result)
  claim result.unfiltered == Unfiltered(@full, graphite_level, scale)
  claim result.unfiltered.area == @micrograph.pixels.count(grey => 255 - grey >= graphite_level)

  @report_by(region => criteria.accepts(region.area, region.elongation), graphite_level, scale)
}

// The same for the picture that `filter_by` gives.
pub fn Tree.report_by(
  self,
  keeps: pure fn(Region) -> Bool,
  graphite_level: u8,
  scale: Scale,
) -> Report {
  claim if @filter_by(keeps) returns filtered { is_thresholded(filtered, graphite_level, result) }
  claim result.unfiltered == Unfiltered(@full, graphite_level, scale)
  claim result.unfiltered.area == @micrograph.pixels.count(grey => 255 - grey >= graphite_level)
  claim if every number in 0..@region_count() { keeps(@full.described(number)) } {
    result.is_within_unfiltered_class()
  }

  @measure(judge(@full, keeps), graphite_level, scale)
}

fn Tree.measure(self, is_kept: [Bool], graphite_level: u8, scale: Scale) -> Report {
  require is_kept.size == @region_count()
  claim every filtered: Picture {
    if @is_filtered(is_kept, filtered) { is_thresholded(filtered, graphite_level, result) }
  } by {
    prove every y in 0..@height {
      every x in 0..@width {
        filtered.grey(x, y) == @full.lowered(is_kept, @full.region_of(x, y))
      }
    } by {
      @pixel_is_lowered(is_kept, filtered, x, y)
    }
  }

  claim result.unfiltered == Unfiltered(@full, graphite_level, scale)
  claim result.unfiltered.area == @micrograph.pixels.count(grey => 255 - grey >= graphite_level)
  claim if is_kept.all(kept => kept) { result.is_within_unfiltered_class() }

  Report(@full, is_kept, graphite_level, scale)
}

// The smallest region that holds a pixel, counting row by row.
spec fn Tree.region_of(self, pixel: Int) -> Int { @full.region_of(pixel % @width, pixel / @width) }

fn Tree.paint(self, is_kept: [Bool]) -> Picture {
  require is_kept.size == @region_count()
  claim never panics
  claim terminates
  claim @is_filtered(is_kept, result)
  claim never_brighter(@micrograph, result) and no_new_edge(@micrograph, result) by {
    @does_no_harm(is_kept, result)
  }

  claim every pixel, level in result.pixels {
    level == @full.level_of(@full.nearest_kept(is_kept, @region_of(pixel)))
  }

  // No pixel is brightened, and no edge appears among a region's own pixels.
  claim every pixel, level in result.pixels { level <= @full.level_of(@region_of(pixel)) } by {
    @full.never_raised(is_kept, @region_of(pixel))
  }

  claim every a, level in result.pixels {
    every b, other in result.pixels {
      if @region_of(a) == @region_of(b) { level == other }
    }
  }

  crossing = @full.lower_crossing(is_kept)
  size = @full.grid.stripe_size()
  var pixels = List.filled(@width * @height, u8(0))
  pixels.parallel_chunks(size, (start, edit stripe) => {
    invariant every pixel in 0..min(start, pixels.size) {
      pixels[pixel] == @full.filtered(is_kept, pixel)
    }

    @full.paint_stripe(is_kept, crossing, start, edit stripe)
  })

  @full.grid.picture(pixels)
}
