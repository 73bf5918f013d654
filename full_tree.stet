// Numbers all of a picture's regions as one tree, though they're stored in their tiles.

import parallel
import ./criteria { Criteria }
import ./painting
import ./picture { Picture, max_pixels }
import ./regions { Regions }
import ./seams
import ./shapes { Shapes, least_large_area }
import ./tiles { Grid }

// A connected set of pixels that are all at least as bright as `level` in the inverted picture, and
// whose other neighbours are all darker. Pixels that touch at a corner are neighbours.
pub data Region {
  level: u8,        // That of its darkest pixels, which are called its own.
  area: Int,        // In pixels, counting the regions inside it.
  elongation: F64,  // About length / width for a thin flake, 2 for a square and 1.91 for a disc.
  parent: Int?,     // The number of the smallest region around it. The whole picture has none.
}

// Regions are numbered so that a child comes before its parent. Each tile's whole regions come
// first, and then those that are made of pieces. The last is the whole picture.
pub type FullTree {
  pub readonly grid: Grid,
  pub readonly shapes: List<Shapes>,  // For each tile.
  pub readonly crossing: Regions,
  pub readonly crossing_of: List<u32>,  // For each piece, its place in `crossing`.
}
  where crossing.is_tree()
    and shapes.size == grid.tiles.size
    and grid.whole_count() + crossing.count() <= max_pixels
  claim every i, tile in @grid.tiles { @shapes[i].count() == tile.whole_count }
  claim seams.keeps_levels(@grid, @crossing_of, @crossing.levels)

pub fn FullTree.new(
  take grid: Grid,
  take shapes: List<Shapes>,
  take crossing: Regions,
  take crossing_of: List<u32>,
) -> FullTree {
  require shapes.size == grid.tiles.size
  proved require every i, tile in grid.tiles { shapes[i].count() == tile.whole_count }
  proved require seams.keeps_levels(grid, crossing_of, crossing.levels)
  claim identical(result.grid, old grid) and identical(result.shapes, old shapes)
  claim result.crossing_of == old crossing_of

  if not crossing.is_tree() { panic("the crossing regions don't form a tree") }
  if grid.whole_count() + crossing.count() > max_pixels {
    panic("there are more regions than pixels")
  }

  FullTree { grid, shapes, crossing, crossing_of }
}

pub fn FullTree.count(self) -> Size { @grid.whole_count() + @crossing.count() }

// These spec functions are the flat tree that the claims speak of.

spec fn FullTree.tile_holding(self, number: Int) -> Int {
  opaque

  require 0 <= number < @grid.whole_count()
  claim tiles.is_in_tile(@grid.whole_starts, result, number)

  (@grid.whole_starts.find_where(start => start > number) else 0) - 1
}

// What one of a tile's regions is called in the tree.
pub spec fn FullTree.number_of(self, tile: Int, region: Int) -> Int {
  opaque

  require 0 <= tile < @grid.tiles.size, 0 <= region < @grid.tiles[tile].parents.size
  claim 0 <= result < @count()

  if region < @grid.tiles[tile].whole_count { return @grid.whole_starts[tile] + region }
  @grid.whole_count() + @crossing_of[@grid.piece_number(tile, region)]
}

pub spec fn FullTree.level_of(self, number: Int) -> u8 {
  opaque

  require 0 <= number < @count()

  if number >= @grid.whole_count() { return @crossing.levels[number - @grid.whole_count()] }
  tile = @tile_holding(number)
  @grid.tiles[tile].levels[number - @grid.whole_starts[tile]]
}

// The root is its own parent.
pub spec fn FullTree.parent_of(self, number: Int) -> Int {
  opaque

  require 0 <= number < @count()
  claim number <= result < @count() and (result == number) == (number == @count() - 1)

  wholes = @grid.whole_count()
  if number >= wholes { return wholes + @crossing.parents[number - wholes] }
  tile = @tile_holding(number)
  @number_of(tile, @grid.tiles[tile].parents[number - @grid.whole_starts[tile]])
}

pub spec fn FullTree.area_of(self, number: Int) -> Int {
  opaque

  require 0 <= number < @count()
  claim 0 <= result < 1 << 32

  if number >= @grid.whole_count() { return @crossing.areas[number - @grid.whole_count()] }
  tile = @tile_holding(number)
  @shapes[tile].area_of(number - @grid.whole_starts[tile])
}

pub spec fn FullTree.elongation_of(self, number: Int) -> F64 {
  opaque

  require 0 <= number < @count()

  if number >= @grid.whole_count() { return @crossing.elongations[number - @grid.whole_count()] }
  tile = @tile_holding(number)
  @shapes[tile].elongation_of(number - @grid.whole_starts[tile])
}

// Whether it's one of the whole regions that the stripes leave out.
pub spec fn FullTree.is_small(self, number: Int) -> Bool {
  opaque

  claim if result {
    0 <= number < @grid.whole_count() and @area_of(number) < least_large_area
  }

  if not 0 <= number < @grid.whole_count() { return false }
  tile = @tile_holding(number)
  @shapes[tile].is_small(number - @grid.whole_starts[tile])
}

// The smallest region that holds a pixel.
pub spec fn FullTree.region_of(self, x: Int, y: Int) -> Int {
  opaque

  claim 0 <= result < @count()

  @number_of(@grid.tile_at(x, y), @grid.tiles[@grid.tile_at(x, y)].region_at(x, y))
}

// A region as callers see it.
pub spec fn FullTree.described(self, number: Int) -> Region {
  opaque

  require 0 <= number < @count()
  claim result.level == @level_of(number) and result.area == @area_of(number)
  claim identical(result.elongation, @elongation_of(number))

  Region {
    level: @level_of(number),
    area: @area_of(number),
    elongation: @elongation_of(number),
    parent: if number == @count() - 1 { none } else { @parent_of(number) },
  }
}

// The flat tree agrees with a tile about each of its regions.
pub proof fn FullTree.tile_agrees(self, tile: Int, region: Int) {
  require 0 <= tile < @grid.tiles.size, 0 <= region < @grid.tiles[tile].parents.size

  spec number = @number_of(tile, region)
  claim @level_of(number) == @grid.tiles[tile].levels[region]
  claim @is_small(number) == @shapes[tile].is_small(region)
  claim if region < @grid.tiles[tile].whole_count {
    number == @grid.whole_starts[tile] + region
      and number < @grid.whole_count()
      and @parent_of(number) == @number_of(tile, @grid.tiles[tile].parents[region])
      and @area_of(number) == @shapes[tile].area_of(region)
      and identical(@elongation_of(number), @shapes[tile].elongation_of(region))
  } else {
    number == @grid.whole_count() + @crossing_of[@grid.piece_number(tile, region)]
  }

  if region < @grid.tiles[tile].whole_count {
    prove number == @grid.whole_starts[tile] + region and @tile_holding(number) == tile
  }
}

pub proof fn FullTree.crossing_agrees(self, place: Int) {
  require 0 <= place < @crossing.count()

  spec number = @grid.whole_count() + place
  claim @level_of(number) == @crossing.levels[place]
  claim @parent_of(number) == @grid.whole_count() + @crossing.parents[place]
  claim @area_of(number) == @crossing.areas[place]
  claim identical(@elongation_of(number), @crossing.elongations[place])
}

pub proof fn FullTree.parent_is_darker(self, number: Int) {
  require 0 <= number < @count() - 1
  claim @level_of(@parent_of(number)) < @level_of(number)

  if number >= @grid.whole_count() {
    @crossing_agrees(number - @grid.whole_count())
    @crossing_agrees(@crossing.parents[number - @grid.whole_count()])
  } else {
    tile = @tile_holding(number)
    @tile_agrees(tile, number - @grid.whole_starts[tile])
    @tile_agrees(tile, @grid.tiles[tile].parents[number - @grid.whole_starts[tile]])
  }
}

pub fn FullTree.region(self, number: Int) -> Region {
  require 0 <= number < @count()
  claim identical(result, @described(number))

  if number >= @grid.whole_count() { return @crossing_region(number - @grid.whole_count()) }
  tile = @grid.tile_of(number)
  proof @tile_agrees(tile, number - @grid.whole_starts[tile])
  @whole_region(tile, number - @grid.whole_starts[tile])
}

pub inline fn FullTree.crossing_region(self, place: Int) -> Region {
  require 0 <= place < @crossing.count()
  claim identical(result, @described(@grid.whole_count() + place))

  proof @crossing_agrees(place)
  parent = @crossing.parents[place]
  Region {
    level: @crossing.levels[place],
    area: @crossing.areas[place],
    elongation: @crossing.elongations[place],
    parent: if parent == place { none } else { @grid.whole_count() + parent },
  }
}

inline fn FullTree.whole_region(self, tile: Int, region: Int) -> Region {
  proved require 0 <= tile < @grid.tiles.size, 0 <= region < @grid.tiles[tile].whole_count
  claim identical(result, @described(@number_of(tile, region)))

  proof @tile_agrees(tile, region)
  (area, elongation) = @shapes[tile].of(region)
  parent = @number(tile, @grid.tiles[tile].parents[region])
  Region { level: @grid.tiles[tile].levels[region], area, elongation, parent }
}

inline fn FullTree.number(self, tile: Int, region: u16) -> Int {
  proved require 0 <= tile < @grid.tiles.size, region < @grid.tiles[tile].parents.size
  claim result == @number_of(tile, region)

  piece = region - @grid.tiles[tile].whole_count
  if piece < 0 { return @grid.whole_starts[tile] + region }
  @grid.whole_count() + @crossing_of[@grid.piece_starts[tile] + piece]
}

// Returns `number` for each of a tile's regions.
pub fn FullTree.numbers(self, tile: Int) -> List<u32> {
  require 0 <= tile < @grid.tiles.size
  claim result.size == @grid.tiles[tile].parents.size
  claim every region, number in result { number == @number_of(tile, region) }

  first = @grid.whole_starts[tile]
  var numbers = List.filled(@grid.tiles[tile].whole_count, u32(0))
  for i in 0..numbers.size {
    invariant 0 <= first and first + numbers.size <= @grid.whole_count() <= max_pixels
    invariant numbers.size == @grid.tiles[tile].whole_count
    invariant every done in 0..i { numbers[done] == first + done }

    numbers[i] = u32(first + i)
  }

  for piece, place in @places_of_pieces(tile) {
    invariant numbers.size == @grid.tiles[tile].whole_count + piece
    invariant every region, number in numbers { number == @number_of(tile, region) }

    numbers.push(u32(@grid.whole_count() + place))
  }

  numbers
}

pub fn FullTree.places_of_pieces(self, tile: Int) -> [u32] {
  proved require 0 <= tile < @grid.tiles.size
  claim result.size == @grid.tiles[tile].piece_count()
  claim every piece, place in result {
    place < @crossing.count()
      and @grid.whole_count() + place == @number_of(tile, @grid.tiles[tile].whole_count + piece)
  }

  @crossing_of[@grid.piece_starts[tile]..@grid.piece_starts[tile + 1]]
}

pub fn FullTree.region_at(self, x: Int, y: Int) -> Int {
  require 0 <= x < @grid.width, 0 <= y < @grid.height
  claim result == @region_of(x, y)

  (tile, region) = @grid.find(x, y)
  @number(tile, region)
}

// Each pixel's region has that pixel's inverted level, and equal neighbours have the same region.
pub spec fn FullTree.shows(self, micrograph: Picture) -> Bool {
  micrograph.width == @grid.width
    and micrograph.height == @grid.height
    and every y in 0..@grid.height {
      every x in 0..@grid.width {
        @level_of(@region_of(x, y)) == 255 - micrograph.grey(x, y)
          and every near_y in y - 1..y + 2 {
            every near_x in x - 1..x + 2 { @joins(micrograph, x, y, near_x, near_y) }
          }
      }
    }
}

pub spec fn FullTree.joins(
  self,
  micrograph: Picture,
  x: Int,
  y: Int,
  near_x: Int,
  near_y: Int,
) -> Bool {
  if micrograph.are_equal_neighbours(x, y, near_x, near_y) {
    @region_of(x, y) == @region_of(near_x, near_y)
  }
}

// Checks the part of `shows` that no tile could: that equal neighbours across a seam were joined.
pub fn FullTree.seams_fit(self, micrograph: Picture) -> Bool {
  require micrograph.width == @grid.width, micrograph.height == @grid.height
  proved require every tile in @grid.tiles { tile.shows(micrograph) }
  claim never panics
  claim terminates
  claim if result { @shows(micrograph) }

  upright =
    parallel.filled_by(@grid.columns, column => @fits_left_of(micrograph, column * @grid.side))
  level = parallel.filled_by(@grid.rows, row => @fits_above(micrograph, row * @grid.side))
  if upright.has(false) or level.has(false) { return false }

  prove every column in 0..@grid.columns {
    upright[column] and @joins_left_of(micrograph, column * @grid.side)
  }

  prove every row in 0..@grid.rows { level[row] and @joins_above(micrograph, row * @grid.side) }
  prove every y in 0..@grid.height {
    every x in 0..@grid.width { @level_of(@region_of(x, y)) == 255 - micrograph.grey(x, y) }
  } by {
    @has_level(micrograph, x, y)
  }

  prove every y in 0..@grid.height {
    every x in 0..@grid.width {
      every near_y in y - 1..y + 2 {
        every near_x in x - 1..x + 2 { @joins(micrograph, x, y, near_x, near_y) }
      }
    }
  } by {
    @tiles_and_seams_join(micrograph, x, y, near_x, near_y)
  }

  true
}

spec fn FullTree.joins_left_of(self, micrograph: Picture, x: Int) -> Bool {
  every y in 0..@grid.height {
    every near_y in y - 1..y + 2 { @joins(micrograph, x, y, x - 1, near_y) }
  }
}

spec fn FullTree.joins_above(self, micrograph: Picture, y: Int) -> Bool {
  every x in 0..@grid.width {
    every near_x in x - 1..x + 2 { @joins(micrograph, x, y, near_x, y - 1) }
  }
}

fn FullTree.fits_left_of(self, micrograph: Picture, x: Int) -> Bool {
  require micrograph.width == @grid.width, micrograph.height == @grid.height, 0 <= x < @grid.width
  claim if result { @joins_left_of(micrograph, x) }

  x == 0 or every y in 0..@grid.height {
    every near_y in max(y - 1, 0)..min(y + 2, @grid.height) {
      micrograph.at(x, y) != micrograph.at(x - 1, near_y)
        or @region_at(x, y) == @region_at(x - 1, near_y)
    }
  }
}

fn FullTree.fits_above(self, micrograph: Picture, y: Int) -> Bool {
  require micrograph.width == @grid.width, micrograph.height == @grid.height, 0 <= y < @grid.height
  claim if result { @joins_above(micrograph, y) }

  y == 0 or every x in 0..@grid.width {
    every near_x in max(x - 1, 0)..min(x + 2, @grid.width) {
      micrograph.at(x, y) != micrograph.at(near_x, y - 1)
        or @region_at(x, y) == @region_at(near_x, y - 1)
    }
  }
}

proof fn FullTree.has_level(self, micrograph: Picture, x: Int, y: Int) {
  require 0 <= x < @grid.width, 0 <= y < @grid.height
  require every tile in @grid.tiles { tile.shows(micrograph) }
  claim @level_of(@region_of(x, y)) == 255 - micrograph.grey(x, y)

  tile = @grid.tile_at(x, y)
  prove @grid.tiles[tile].shows_row(micrograph, y)
  @tile_agrees(tile, @grid.tiles[tile].region_at(x, y))
}

proof fn FullTree.tiles_and_seams_join(
  self,
  micrograph: Picture,
  x: Int,
  y: Int,
  near_x: Int,
  near_y: Int,
) {
  require micrograph.width == @grid.width, micrograph.height == @grid.height
  require every tile in @grid.tiles { tile.shows(micrograph) }
  require every column in 0..@grid.columns { @joins_left_of(micrograph, column * @grid.side) }
  require every row in 0..@grid.rows { @joins_above(micrograph, row * @grid.side) }
  claim @joins(micrograph, x, y, near_x, near_y)

  if not micrograph.are_equal_neighbours(x, y, near_x, near_y) { return }
  @grid.only_seams_part(x, y, near_x, near_y)
  (column, row) = (max(x, near_x) / @grid.side, max(y, near_y) / @grid.side)
  if @grid.tile_at(x, y) == @grid.tile_at(near_x, near_y) {
    tile = @grid.tiles[@grid.tile_at(x, y)]
    prove tile.shows_row(micrograph, y) and tile.shows_row(micrograph, near_y)
    prove tile.region_at(x, y) == tile.region_at(near_x, near_y)
  } else if x != near_x and column < @grid.columns and max(x, near_x) == column * @grid.side {
    prove @joins_left_of(micrograph, column * @grid.side)
  } else {
    prove @joins_above(micrograph, row * @grid.side)
  }
}

// What the criteria say of each region.
pub spec fn FullTree.accepted_by(self, criteria: Criteria) -> [Bool] {
  opaque

  claim result.size == @count()
  claim every number, is_kept in result {
    is_kept == criteria.accepts(@area_of(number), @elongation_of(number))
  }

  range_list(0, @count()).map(number => criteria.accepts(@area_of(number), @elongation_of(number)))
}

// The first of a region and its ancestors that's kept, or else the root.
pub spec fn FullTree.nearest_kept(self, is_kept: [Bool], number: Int) -> Int {
  require is_kept.size == @count(), 0 <= number < @count()
  decreases @count() - number
  claim number <= result < @count()

  if is_kept[number] or number == @count() - 1 { return number }
  @nearest_kept(is_kept, @parent_of(number))
}

// The level that a filter gives to a region's own pixels.
pub spec fn FullTree.lowered(self, is_kept: [Bool], number: Int) -> u8 {
  require is_kept.size == @count(), 0 <= number < @count()

  @level_of(@nearest_kept(is_kept, number))
}

// The same for a pixel, counting row by row.
pub spec fn FullTree.filtered(self, is_kept: [Bool], pixel: Int) -> u8 {
  opaque

  require is_kept.size == @count()

  @lowered(is_kept, @region_of(pixel % @grid.width, pixel / @grid.width))
}

pub spec fn FullTree.filtered_pixels(self, is_kept: [Bool]) -> [u8] {
  opaque

  require is_kept.size == @count()
  claim result.size == @grid.width * @grid.height
  claim every pixel, level in result { level == @filtered(is_kept, pixel) }

  range_list(0, @grid.width * @grid.height).map(pixel => @filtered(is_kept, pixel))
}

pub proof fn FullTree.never_raised(self, is_kept: [Bool], number: Int) {
  require is_kept.size == @count(), 0 <= number < @count()
  decreases @count() - number
  claim @lowered(is_kept, number) <= @level_of(number)

  if number < @count() - 1 {
    @parent_is_darker(number)
    @never_raised(is_kept, @parent_of(number))
  }
}

// Whether `levels` has `lowered` for each crossing region.
pub spec fn FullTree.is_lowered(self, is_kept: [Bool], levels: [u8]) -> Bool {
  is_kept.size == @count()
    and levels.size == @crossing.count()
    and every place, level in levels { level == @lowered(is_kept, @grid.whole_count() + place) }
}

pub fn FullTree.lower_crossing(self, is_kept: [Bool]) -> List<u8> {
  require is_kept.size == @count()
  claim @is_lowered(is_kept, result)

  kept = is_kept[@grid.whole_count()..]
  prove every place in 0..@crossing.count() {
    @crossing.levels[@crossing.nearest_kept(kept, place)]
      == @lowered(is_kept, @grid.whole_count() + place)
  } by {
    @crossing_lowers_alike(is_kept, place)
  }

  @crossing.lowered_levels(kept)
}

proof fn FullTree.crossing_lowers_alike(self, is_kept: [Bool], place: Int) {
  require is_kept.size == @count(), 0 <= place < @crossing.count()
  decreases @crossing.count() - place
  claim @crossing.levels[@crossing.nearest_kept(is_kept[@grid.whole_count()..], place)]
    == @lowered(is_kept, @grid.whole_count() + place)

  @crossing_agrees(place)
  if place < @crossing.count() - 1 { @crossing_lowers_alike(is_kept, @crossing.parents[place]) }
}

// Returns `lowered` for each of a tile's regions, given that of each crossing region.
fn FullTree.lower_tile(self, number: Int, is_kept: [Bool], crossing: [u8]) -> List<u8> {
  require 0 <= number < @grid.tiles.size,
    is_kept.size == @count(),
    crossing.size == @crossing.count()
  claim result.size == @grid.tiles[number].parents.size
  claim if @is_lowered(is_kept, crossing) {
    every region, level in result { level == @lowered(is_kept, @number_of(number, region)) }
  }

  tile = @grid.tiles[number]
  var levels = tile.levels
  for piece, place in @places_of_pieces(number) {
    invariant levels.size == tile.levels.size
    invariant every region in 0..tile.whole_count { levels[region] == tile.levels[region] }
    invariant every region in tile.whole_count..tile.whole_count + piece {
      if @is_lowered(is_kept, crossing) {
        levels[region] == @lowered(is_kept, @number_of(number, region))
      }
    }

    levels[tile.whole_count + piece] = crossing[place]
  }

  kept = is_kept[@grid.whole_starts[number]..][..tile.whole_count]
  painting.lower(edit levels, tile.parents[..tile.whole_count], kept)
  prove every region in 0..levels.size {
    if @is_lowered(is_kept, crossing) {
      levels[region] == @lowered(is_kept, @number_of(number, region))
    }
  } by {
    @tile_lowers_alike(is_kept, number, levels, region)
  }

  levels
}

proof fn FullTree.tile_lowers_alike(self, is_kept: [Bool], number: Int, levels: [u8], region: Int) {
  require 0 <= number < @grid.tiles.size, is_kept.size == @count()

  spec tile = @grid.tiles[number]

  require levels.size == tile.parents.size, 0 <= region < levels.size
  require every piece in tile.whole_count..levels.size {
    levels[piece] == @lowered(is_kept, @number_of(number, piece))
  }

  require every whole in 0..tile.whole_count {
    levels[whole]
      == if is_kept[@grid.whole_starts[number] + whole] {
        tile.levels[whole]
      } else {
        levels[tile.parents[whole]]
      }
  }

  decreases levels.size - region

  claim levels[region] == @lowered(is_kept, @number_of(number, region))

  if region < tile.whole_count {
    @tile_agrees(number, region)
    @tile_lowers_alike(is_kept, number, levels, tile.parents[region])
  }
}

// Filters the stripe whose pixels begin at `start`.
pub fn FullTree.paint_stripe(
  self,
  is_kept: [Bool],
  crossing: [u8],
  start: Size,
  edit pixels: [u8],
) {
  require @grid.is_chunk(start, pixels.size)
  require is_kept.size == @count(), crossing.size == @crossing.count()
  claim if @is_lowered(is_kept, crossing) {
    every i, level in pixels { level == @filtered(is_kept, start + i) }
  }

  stripe = @grid.stripe_at(start, pixels.size)
  (first, end) = @grid.tiles_of(stripe)
  spec rows = @grid.rows_of(stripe)
  width = @grid.width
  prove every i in 0..pixels.size {
    (start + i) / width < @grid.height
      and first <= @grid.tile_at((start + i) % width, (start + i) / width) < end
  } by {
    @grid.rows_hold(rows.0, rows.1, start + i)
  }

  for number in first..end {
    invariant every i, level in pixels {
      if @is_lowered(is_kept, crossing)
          and @grid.tile_at((start + i) % width, (start + i) / width) < number {
        level == @filtered(is_kept, start + i)
      }
    }

    tile = @grid.tiles[number]
    proof @grid.rows_surround(rows.0, rows.1, number)
    prove every i in 0..pixels.size {
      (x, y) = ((start + i) % width, (start + i) / width)
      tile.frame.holds(x, y) == (@grid.tile_at(x, y) == number)
    } by {
      (x, y) = ((start + i) % width, (start + i) / width)
      if tile.frame.holds(x, y) { @grid.tile_owns(number, x, y) }
    }

    painting.by_region(tile, @lower_tile(number, is_kept, crossing), width, start, edit pixels)
  }
}
