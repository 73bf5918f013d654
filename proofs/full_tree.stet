// Why the tiles and the crossing regions agree with the flat tree.

part of full_tree

// The flat tree agrees with a tile about each of its regions.
pub proof fn FullTree.tile_agrees(self, tile: Int, region: Int) {
  require 0 <= tile < @grid.tiles.size, 0 <= region < @grid.tiles[tile].parents.size

  spec number = @number_of(tile, region)
  claim @level_of(number) == @grid.tiles[tile].levels[region]
  claim @is_small(number) == @shapes[tile].is_small(region)
  claim if region < @grid.tiles[tile].whole_count {
    number == @grid.whole_starts[tile] + region
      and number < @grid.whole_count()
      and @parent_of(number) == @number_of(tile, @grid.tiles[tile].parents[region])
      and @area_of(number) == @shapes[tile].area_of(region)
      and identical(@elongation_of(number), @shapes[tile].elongation_of(region))
  } else {
    number == @grid.whole_count() + @crossing_of[@grid.piece_number(tile, region)]
  }
}

pub proof fn FullTree.crossing_agrees(self, place: Int) {
  require 0 <= place < @crossing.count()

  spec number = @grid.whole_count() + place
  claim @level_of(number) == @crossing.levels[place]
  claim @parent_of(number) == @grid.whole_count() + @crossing.parents[place]
  claim @area_of(number) == @crossing.areas[place]
  claim identical(@elongation_of(number), @crossing.elongations[place])
}

pub proof fn FullTree.parent_is_darker(self, number: Int) {
  require 0 <= number < @count() - 1
  claim @level_of(@parent_of(number)) < @level_of(number)
}

proof fn FullTree.root_is_darkest(self, number: Int) {
  require 0 <= number < @count()
  decreases @count() - number
  claim @level_of(@count() - 1) <= @level_of(number)

  if number < @count() - 1 { @root_is_darkest(@parent_of(number)) }
}

proof fn FullTree.has_level(self, micrograph: Picture, x: Int, y: Int) {
  require 0 <= x < @grid.width, 0 <= y < @grid.height
  require every tile in @grid.tiles { tile.shows(micrograph) }
  claim @level_of(@region_of(x, y)) == 255 - micrograph.grey(x, y)

  tile = @grid.tile_at(x, y)
  prove @grid.tiles[tile].shows_row(micrograph, y)
}

proof fn FullTree.tiles_and_seams_join(
  self,
  micrograph: Picture,
  x: Int,
  y: Int,
  near_x: Int,
  near_y: Int,
) {
  require micrograph.width == @grid.width, micrograph.height == @grid.height
  require every tile in @grid.tiles { tile.shows(micrograph) }
  require every column in 0..@grid.columns { @joins_left_of(micrograph, column * @grid.side) }
  require every row in 0..@grid.rows { @joins_above(micrograph, row * @grid.side) }
  claim @joins(micrograph, x, y, near_x, near_y)

  if not micrograph.are_equal_neighbours(x, y, near_x, near_y) { return }
  @grid.only_seams_part(x, y, near_x, near_y)
  if @grid.tile_at(x, y) == @grid.tile_at(near_x, near_y) { return }

  (column, row) = (max(x, near_x) / @grid.side, max(y, near_y) / @grid.side)
  if x != near_x and column < @grid.columns and max(x, near_x) == column * @grid.side {
    prove @joins_left_of(micrograph, column * @grid.side)
  } else {
    prove @joins_above(micrograph, row * @grid.side)
  }
}

pub proof fn FullTree.never_raised(self, is_kept: [Bool], number: Int) {
  require is_kept.size == @count(), 0 <= number < @count()
  decreases @count() - number
  claim @lowered(is_kept, number) <= @level_of(number)

  if number < @count() - 1 { @never_raised(is_kept, @parent_of(number)) }
}

proof fn FullTree.crossing_lowers_alike(self, is_kept: [Bool], place: Int) {
  require is_kept.size == @count(), 0 <= place < @crossing.count()
  decreases @crossing.count() - place
  claim @crossing.levels[@crossing.nearest_kept(is_kept[@grid.whole_count()..], place)]
    == @lowered(is_kept, @grid.whole_count() + place)

  if place < @crossing.count() - 1 { @crossing_lowers_alike(is_kept, @crossing.parents[place]) }
}

proof fn FullTree.tile_lowers_alike(self, is_kept: [Bool], number: Int, levels: [u8], region: Int) {
  require 0 <= number < @grid.tiles.size, is_kept.size == @count()

  spec tile = @grid.tiles[number]

  require levels.size == tile.parents.size, 0 <= region < levels.size
  require every piece in tile.whole_count..levels.size {
    levels[piece] == @lowered(is_kept, @number_of(number, piece))
  }

  require every whole in 0..tile.whole_count {
    levels[whole]
      == if is_kept[@grid.whole_starts[number] + whole] {
        tile.levels[whole]
      } else {
        levels[tile.parents[whole]]
      }
  }

  decreases levels.size - region

  claim levels[region] == @lowered(is_kept, @number_of(number, region))

  if region < tile.whole_count {
    @tile_agrees(number, region)
    @tile_lowers_alike(is_kept, number, levels, tile.parents[region])
  }
}
