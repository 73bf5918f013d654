// Paints a tree's filtered picture, by either of two paths, and puts it on a background.

part of tree

// The filtered picture has the micrograph's size, and is nowhere brighter than its negative.
pub spec fn never_brighter(micrograph: Picture, filtered: Picture) -> Bool {
  filtered.width == micrograph.width
    and filtered.height == micrograph.height
    and every y in 0..filtered.height {
      every x in 0..filtered.width { filtered.grey(x, y) <= 255 - micrograph.grey(x, y) }
    }
}

// Neighbours that were equal in the micrograph are equal in the filtered picture.
pub spec fn no_new_edge(micrograph: Picture, filtered: Picture) -> Bool {
  every y in 0..micrograph.height {
    every x in 0..micrograph.width {
      every near_y in y - 1..y + 2 {
        every near_x in x - 1..x + 2 {
          if micrograph.are_equal_neighbours(x, y, near_x, near_y) {
            filtered.grey(x, y) == filtered.grey(near_x, near_y)
          }
        }
      }
    }
  }
}

// Each pixel has the level of the nearest kept region that holds it, or else of the whole picture.
spec fn Tree.is_filtered(self, is_kept: [Bool], picture: Picture) -> Bool {
  opaque

  is_kept.size == @full.count()
    and picture.width == @width
    and picture.height == @height
    and every pixel, level in picture.pixels { level == @full.filtered(is_kept, pixel) }
}

// The graphite has its filtered levels, and the rest has the background's, unless it was darker.
pub spec fn is_flattened(
  micrograph: Picture,
  filtered: Picture,
  background: Background,
  flat: Picture,
) -> Bool {
  flat.width == filtered.width and flat.height == filtered.height and every y in 0..flat.height {
    every x in 0..flat.width {
      is_graphite = filtered.grey(x, y) >= background.graphite_level
      rest = min(background.level, 255 - micrograph.grey(x, y))
      flat.grey(x, y) == if is_graphite { filtered.grey(x, y) } else { rest }
    }
  }
}

// The path that judges every region, as a caller's own test does.
fn Tree.filter_every_region(self, criteria: Criteria) -> Picture {
  claim @is_filtered(@full.accepted_by(criteria), result)

  @filter_by(region => criteria.accepts(region.area, region.elongation))
}

// Paints the picture for any choice of regions.
fn Tree.paint(self, is_kept: [Bool]) -> Picture {
  require is_kept.size == @region_count()
  claim never panics
  claim terminates
  claim @is_filtered(is_kept, result)
  claim never_brighter(@micrograph, result) and no_new_edge(@micrograph, result) by {
    @does_no_harm(is_kept, result)
  }

  crossing = @full.lower_crossing(is_kept)
  size = @full.grid.stripe_size()
  var pixels = List.filled(@width * @height, u8(0))
  pixels.parallel_chunks(size, (start, edit stripe) => {
    invariant every pixel in 0..min(start, pixels.size) {
      pixels[pixel] == @full.filtered(is_kept, pixel)
    }

    @full.paint_stripe(is_kept, crossing, start, edit stripe)
  })

  @full.grid.picture(pixels)
}

// The faster path, for limits that reject every small region.
fn Tree.filter_coarse_copy(self, criteria: Criteria) -> Picture {
  require criteria.min_area >= least_large_area
  claim @is_filtered(@full.accepted_by(criteria), result)

  size = @full.grid.stripe_size()
  var pixels = List.filled(@width * @height, u8(0))
  pixels.parallel_chunks(size, (start, edit stripe) => {
    invariant every pixel in 0..min(start, pixels.size) {
      pixels[pixel] == @full.filtered(@full.accepted_by(criteria), pixel)
    }

    @filter_stripe(criteria, start, edit stripe)
  })

  @full.grid.picture(pixels)
}

// Filters the stripe whose pixels begin at `start`, without judging its small regions.
fn Tree.filter_stripe(self, criteria: Criteria, start: Size, edit pixels: [u8]) {
  require criteria.min_area >= least_large_area, @full.grid.is_chunk(start, pixels.size)
  claim every i, level in pixels {
    level == @full.filtered(@full.accepted_by(criteria), start + i)
  }

  grid = @full.grid
  number = grid.stripe_at(start, pixels.size)
  stripe = @stripes[number]
  width: ProofOnly<Int> = proof_only(@width)
  wanted: ProofOnly<List<u8>> = proof_only(@full.filtered_pixels(@full.accepted_by(criteria)))
  levels = stripe.filtered_levels(criteria)
  (first, end) = grid.rows_of(number)
  for row in first..end {
    invariant 0 <= grid.start_of(row) - start <= pixels.size
    invariant every i in 0..grid.start_of(row) - start { wanted.get(start + i) == pixels[i] }

    proof @row_fills_its_pixels(row, end)
    proof @row_gives_filtered(number, row, criteria, levels)
    tiles = @picks_in(row)
    regions = stripe.entry_regions[(row - first) * grid.columns..][..grid.columns]
    frame = tiles[0].frame
    at = frame.top * @width - start
    edit painted = pixels[at..at + frame.height * @width]
    palettes.paint(tiles, regions, levels, width, wanted, edit painted)
  }
}

// The picks of one row of tiles.
fn Tree.picks_in(self, row: Int) -> [Picks] {
  require 0 <= row < @full.grid.rows

  leftmost = row * @full.grid.columns
  @picks[leftmost..leftmost + @full.grid.columns]
}

// Puts a filtered picture on a background, however its regions were chosen.
fn Tree.flatten(self, take filtered: Picture, background: Background) -> Picture {
  proved require never_brighter(@micrograph, filtered) and no_new_edge(@micrograph, filtered)
  claim is_flattened(@micrograph, old filtered, background, result)
  claim never_brighter(@micrograph, result) and no_new_edge(@micrograph, result)

  flat = @full.flatten(filtered, background)
  prove every y in 0..@height {
    every x in 0..@width {
      flat.grey(x, y)
        == background.flattened((old filtered).grey(x, y), 255 - @micrograph.grey(x, y))
    }
  }

  flat
}
