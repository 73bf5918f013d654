// Why a filtered picture keeps the rules.

part of tree

proof fn Tree.is_one_picture(self, is_kept: [Bool], one: Picture, other: Picture) {
  about @is_filtered(is_kept, one), @is_filtered(is_kept, other)

  require @is_filtered(is_kept, one), @is_filtered(is_kept, other)

  claim one == other
}

// The `about` lines let a caller's proof see inside `is_filtered`, for any pixel that it reads.
proof fn Tree.pixel_is_lowered(self, is_kept: [Bool], picture: Picture, x: Int, y: Int) {
  about @is_filtered(is_kept, picture), picture.grey(x, y)

  require @is_filtered(is_kept, picture)

  claim if picture.holds(x, y) {
    picture.grey(x, y) == @full.lowered(is_kept, @full.region_of(x, y))
  }

  if picture.holds(x, y) {
    index_splits(y, x, @width)
    prove picture.grey(x, y) == @full.filtered(is_kept, y * @width + x)
  }
}

// The same for a pixel that a caller reads from the list, counting row by row.
proof fn Tree.item_is_lowered(self, is_kept: [Bool], picture: Picture, pixel: Int) {
  about @is_filtered(is_kept, picture), picture.pixels[pixel]

  require @is_filtered(is_kept, picture), 0 <= pixel < picture.pixels.size

  spec number = @full.region_of(pixel % @width, pixel / @width)
  claim picture.pixels[pixel] == @full.lowered(is_kept, number) <= @full.level_of(number)

  @full.never_raised(is_kept, number)
}

// Whatever is kept, filtering does no harm.
proof fn Tree.does_no_harm(self, is_kept: [Bool], picture: Picture) {
  require @is_filtered(is_kept, picture)
  claim never_brighter(@micrograph, picture) and no_new_edge(@micrograph, picture)
}

proof fn Tree.only_rejected_change(self, is_kept: [Bool], picture: Picture, x: Int, y: Int) {
  require @is_filtered(is_kept, picture), 0 <= x < @width, 0 <= y < @height

  spec number = @full.region_of(x, y)
  claim (picture.grey(x, y) == 255 - @micrograph.grey(x, y))
    == (is_kept[number] or number == @full.count() - 1)

  @full.never_raised(is_kept, @full.parent_of(number))
}

// A row of tiles lies right across the picture, and has just the pixels before the next row's.
proof fn Tree.row_fills_its_pixels(self, row: Int, end: Int) {
  spec grid = @full.grid

  require 0 <= row < end <= grid.rows

  spec tiles = @picks_in(row)
  claim tiles.size == grid.columns and palettes.is_row(tiles, @width)
  claim grid.start_of(row) == tiles[0].frame.top * @width
  claim grid.start_of(row + 1) == tiles[0].frame.top * @width + tiles[0].frame.height * @width
  claim grid.start_of(row + 1) <= grid.start_of(end)

  prove every column, tile in tiles {
    tile.frame == grid.tiles[row * grid.columns + column].frame
      and tile.frame.left == column * grid.side
      and tile.frame.left + tile.frame.width
        == if column + 1 < grid.columns { (column + 1) * grid.side } else { @width }
      and tile.frame.left + tile.frame.width <= @width
      and tile.frame.top == row * grid.side
      and tile.frame.top + tile.frame.height == min((row + 1) * grid.side, @height)
  } by {
    grid.frame_in_row(row, column)
  }
}

// Each tile in one of a stripe's rows picks the levels that judging every region would give.
proof fn Tree.row_gives_filtered(self, number: Int, row: Int, criteria: Criteria, levels: [u8]) {
  spec grid = @full.grid

  require 0 <= number < grid.stripe_count(), criteria.min_area >= least_large_area

  spec (stripe, rows) = (@stripes[number], grid.rows_of(number))

  require rows.0 <= row < rows.1, stripe.is_filtered(criteria, levels)

  spec before = (row - rows.0) * grid.columns
  spec wanted = @full.filtered_pixels(@full.accepted_by(criteria))
  claim 0 <= before and before + grid.columns <= stripe.entry_regions.size
  claim every column, tile in @picks_in(row) {
    tile.gives(stripe.entry_regions[before + column], levels, wanted, @width)
  }

  (first, end) = (rows.0 * grid.columns, rows.1 * grid.columns)
  prove every column, tile in @picks_in(row) {
    tile.gives(stripe.entry_regions[before + column], levels, wanted, @width)
  } by {
    stripe.gives_filtered(@full, @picks, first, end, criteria, levels, row * grid.columns + column)
  }
}
