// Checks that a tree's seams fit the micrograph, which nothing proves of the stitching.

part of full_tree

// Each pixel's region has that pixel's inverted level, and equal neighbours have the same region.
pub spec fn FullTree.shows(self, micrograph: Picture) -> Bool {
  micrograph.width == @grid.width
    and micrograph.height == @grid.height
    and every y in 0..@grid.height {
      every x in 0..@grid.width {
        @level_of(@region_of(x, y)) == 255 - micrograph.grey(x, y)
          and every near_y in y - 1..y + 2 {
            every near_x in x - 1..x + 2 { @joins(micrograph, x, y, near_x, near_y) }
          }
      }
    }
}

pub spec fn FullTree.joins(
  self,
  micrograph: Picture,
  x: Int,
  y: Int,
  near_x: Int,
  near_y: Int,
) -> Bool {
  if micrograph.are_equal_neighbours(x, y, near_x, near_y) {
    @region_of(x, y) == @region_of(near_x, near_y)
  }
}

// Checks the part of `shows` that no tile could: that equal neighbours across a seam were joined.
internal fn FullTree.seams_fit(self, micrograph: Picture) -> Bool {
  require micrograph.width == @grid.width, micrograph.height == @grid.height
  proved require every tile in @grid.tiles { tile.shows(micrograph) }
  claim never panics
  claim terminates
  claim if result { @shows(micrograph) }

  vertical =
    parallel.filled_by(@grid.columns, column => @fits_left_of(micrograph, column * @grid.side))
  horizontal = parallel.filled_by(@grid.rows, row => @fits_above(micrograph, row * @grid.side))
  if vertical.has(false) or horizontal.has(false) { return false }

  prove every y in 0..@grid.height {
    every x in 0..@grid.width { @level_of(@region_of(x, y)) == 255 - micrograph.grey(x, y) }
  } by {
    @has_level(micrograph, x, y)
  }

  prove every y in 0..@grid.height {
    every x in 0..@grid.width {
      every near_y in y - 1..y + 2 {
        every near_x in x - 1..x + 2 { @joins(micrograph, x, y, near_x, near_y) }
      }
    }
  } by {
    @tiles_and_seams_join(micrograph, x, y, near_x, near_y)
  }

  true
}

spec fn FullTree.joins_left_of(self, micrograph: Picture, x: Int) -> Bool {
  every y in 0..@grid.height {
    every near_y in y - 1..y + 2 { @joins(micrograph, x, y, x - 1, near_y) }
  }
}

spec fn FullTree.joins_above(self, micrograph: Picture, y: Int) -> Bool {
  every x in 0..@grid.width {
    every near_x in x - 1..x + 2 { @joins(micrograph, x, y, near_x, y - 1) }
  }
}

fn FullTree.fits_left_of(self, micrograph: Picture, x: Int) -> Bool {
  require micrograph.width == @grid.width, micrograph.height == @grid.height, 0 <= x < @grid.width
  claim if result { @joins_left_of(micrograph, x) }

  x == 0 or every y in 0..@grid.height {
    every near_y in max(y - 1, 0)..min(y + 2, @grid.height) {
      micrograph.at(x, y) != micrograph.at(x - 1, near_y)
        or @region_at(x, y) == @region_at(x - 1, near_y)
    }
  }
}

fn FullTree.fits_above(self, micrograph: Picture, y: Int) -> Bool {
  require micrograph.width == @grid.width, micrograph.height == @grid.height, 0 <= y < @grid.height
  claim if result { @joins_above(micrograph, y) }

  y == 0 or every x in 0..@grid.width {
    every near_x in max(x - 1, 0)..min(x + 2, @grid.width) {
      micrograph.at(x, y) != micrograph.at(near_x, y - 1)
        or @region_at(x, y) == @region_at(near_x, y - 1)
    }
  }
}
