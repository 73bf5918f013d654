// Numbers all of a picture's regions as one tree, though they're stored in their tiles.

part flattening, lowering, seam_check, proofs/full_tree

import parallel
import ./background { Background }
import ./criteria { Criteria }
import ./painting
import ./picture { Picture, max_pixels }
import ./regions { Regions }
import ./seams
import ./shapes { Shapes, least_large_area }
import ./tiles { Grid }

// A connected set of pixels that are all at least as bright as `level` in the inverted picture, and
// whose other neighbours are all darker. Pixels that touch at a corner are neighbours.
pub data Region {
  level: u8,        // That of its darkest pixels, which are called its own.
  area: Int,        // In pixels, counting the regions inside it.
  elongation: F64,  // About length / width for a thin flake, 2 for a square and 1.91 for a disc.
  parent: Int?,     // The number of the smallest region around it. The whole picture has none.
}

// Regions are numbered so that a child comes before its parent. Each tile's whole regions come
// first, and then those that are made of pieces. The last is the whole picture.
pub type FullTree {
  pub readonly grid: Grid,
  pub readonly shapes: List<Shapes>,  // For each tile.
  pub readonly crossing: Regions,
  pub readonly crossing_of: List<u32>,  // For each piece, its place in `crossing`.
}
  // `is_tree` gives the three sizes too, but the compiler doesn't look inside it to remove a guard.
  // Without them, each read of a crossing region would test its index.
  where crossing.is_tree()
    and crossing.levels.size == crossing.parents.size
    and crossing.areas.size == crossing.parents.size
    and crossing.elongations.size == crossing.parents.size
    and shapes.size == grid.tiles.size
    and grid.whole_count() + crossing.count() <= max_pixels
  claim every i, tile in @grid.tiles { @shapes[i].count() == tile.whole_count }
  claim seams.keeps_levels(@grid, @crossing_of, @crossing.levels)

internal fn FullTree.new(
  take grid: Grid,
  take shapes: List<Shapes>,
  take crossing: Regions,
  take crossing_of: List<u32>,
) -> FullTree {
  require shapes.size == grid.tiles.size
  proved require every i, tile in grid.tiles { shapes[i].count() == tile.whole_count }
  proved require seams.keeps_levels(grid, crossing_of, crossing.levels)
  claim identical(result.grid, old grid) and identical(result.shapes, old shapes)
  claim result.crossing_of == old crossing_of

  if not crossing.is_tree() { panic("the crossing regions don't form a tree") }
  if grid.whole_count() + crossing.count() > max_pixels {
    panic("there are more regions than pixels")
  }

  FullTree { grid, shapes, crossing, crossing_of }
}

pub fn FullTree.count(self) -> Size { @grid.whole_count() + @crossing.count() }

// These spec functions are the flat tree that the claims speak of.

spec fn FullTree.tile_holding(self, number: Int) -> Int {
  opaque

  require 0 <= number < @grid.whole_count()
  claim tiles.is_in_tile(@grid.whole_starts, result, number)

  (@grid.whole_starts.find_where(start => start > number) else 0) - 1
}

// What one of a tile's regions is called in the tree.
pub spec fn FullTree.number_of(self, tile: Int, region: Int) -> Int {
  opaque

  require 0 <= tile < @grid.tiles.size, 0 <= region < @grid.tiles[tile].parents.size
  claim 0 <= result < @count()

  if region < @grid.tiles[tile].whole_count { return @grid.whole_starts[tile] + region }
  @grid.whole_count() + @crossing_of[@grid.piece_number(tile, region)]
}

pub spec fn FullTree.level_of(self, number: Int) -> u8 {
  opaque

  require 0 <= number < @count()

  if number >= @grid.whole_count() { return @crossing.levels[number - @grid.whole_count()] }
  tile = @tile_holding(number)
  @grid.tiles[tile].levels[number - @grid.whole_starts[tile]]
}

// The root is its own parent.
pub spec fn FullTree.parent_of(self, number: Int) -> Int {
  opaque

  require 0 <= number < @count()
  claim number <= result < @count() and (result == number) == (number == @count() - 1)

  wholes = @grid.whole_count()
  if number >= wholes { return wholes + @crossing.parents[number - wholes] }
  tile = @tile_holding(number)
  @number_of(tile, @grid.tiles[tile].parents[number - @grid.whole_starts[tile]])
}

pub spec fn FullTree.area_of(self, number: Int) -> Int {
  opaque

  require 0 <= number < @count()
  claim 0 <= result < 1 << 32

  if number >= @grid.whole_count() { return @crossing.areas[number - @grid.whole_count()] }
  tile = @tile_holding(number)
  @shapes[tile].area_of(number - @grid.whole_starts[tile])
}

pub spec fn FullTree.elongation_of(self, number: Int) -> F64 {
  opaque

  require 0 <= number < @count()

  if number >= @grid.whole_count() { return @crossing.elongations[number - @grid.whole_count()] }
  tile = @tile_holding(number)
  @shapes[tile].elongation_of(number - @grid.whole_starts[tile])
}

// Whether it's one of the whole regions that the stripes leave out.
pub spec fn FullTree.is_small(self, number: Int) -> Bool {
  opaque

  claim if result {
    0 <= number < @grid.whole_count() and @area_of(number) < least_large_area
  }

  if not 0 <= number < @grid.whole_count() { return false }
  tile = @tile_holding(number)
  @shapes[tile].is_small(number - @grid.whole_starts[tile])
}

// The smallest region that holds a pixel.
pub spec fn FullTree.region_of(self, x: Int, y: Int) -> Int {
  opaque

  claim 0 <= result < @count()

  @number_of(@grid.tile_at(x, y), @grid.tiles[@grid.tile_at(x, y)].region_at(x, y))
}

// A region as callers see it.
pub spec fn FullTree.described(self, number: Int) -> Region {
  opaque

  require 0 <= number < @count()
  claim result.level == @level_of(number) and result.area == @area_of(number)
  claim identical(result.elongation, @elongation_of(number))
  claim (result.parent is none) == (number == @count() - 1)

  Region {
    level: @level_of(number),
    area: @area_of(number),
    elongation: @elongation_of(number),
    parent: if number == @count() - 1 { none } else { @parent_of(number) },
  }
}

pub fn FullTree.region(self, number: Int) -> Region {
  require 0 <= number < @count()
  claim identical(result, @described(number))

  if number >= @grid.whole_count() { return @crossing_region(number - @grid.whole_count()) }
  tile = @grid.tile_of(number)
  @whole_region(tile, number - @grid.whole_starts[tile])
}

pub inline fn FullTree.crossing_region(self, place: Int) -> Region {
  require 0 <= place < @crossing.count()
  claim identical(result, @described(@grid.whole_count() + place))

  proof @crossing_agrees(place)
  parent = @crossing.parents[place]
  Region {
    level: @crossing.levels[place],
    area: @crossing.areas[place],
    elongation: @crossing.elongations[place],
    parent: if parent == place { none } else { @grid.whole_count() + parent },
  }
}

inline fn FullTree.whole_region(self, tile: Int, region: Int) -> Region {
  require 0 <= tile < @grid.tiles.size, 0 <= region < @grid.tiles[tile].whole_count
  claim identical(result, @described(@number_of(tile, region)))

  proof @tile_agrees(tile, region)
  (area, elongation) = @shapes[tile].of(region)
  parent = @number(tile, @grid.tiles[tile].parents[region])
  Region { level: @grid.tiles[tile].levels[region], area, elongation, parent }
}

inline fn FullTree.number(self, tile: Int, region: u16) -> Int {
  require 0 <= tile < @grid.tiles.size, region < @grid.tiles[tile].parents.size
  claim result == @number_of(tile, region)

  piece = region - @grid.tiles[tile].whole_count
  if piece < 0 { return @grid.whole_starts[tile] + region }
  @grid.whole_count() + @crossing_of[@grid.piece_starts[tile] + piece]
}

// Returns `number` for each of a tile's regions.
pub fn FullTree.numbers(self, tile: Int) -> List<u32> {
  require 0 <= tile < @grid.tiles.size
  claim result.size == @grid.tiles[tile].parents.size
  claim every region, number in result { number == @number_of(tile, region) }

  first = @grid.whole_starts[tile]
  var numbers = List.filled(@grid.tiles[tile].whole_count, u32(0))
  for i in 0..numbers.size {
    invariant 0 <= first and first + numbers.size <= @grid.whole_count() <= max_pixels

    numbers[i] = u32(first + i)
  }

  for piece, place in @places_of_pieces(tile) {
    invariant numbers.size == @grid.tiles[tile].whole_count + piece
    invariant every region, number in numbers { number == @number_of(tile, region) }

    numbers.push(u32(@grid.whole_count() + place))
  }

  numbers
}

pub fn FullTree.places_of_pieces(self, tile: Int) -> [u32] {
  require 0 <= tile < @grid.tiles.size
  claim result.size == @grid.tiles[tile].piece_count()
  claim every piece, place in result {
    place < @crossing.count()
      and @grid.whole_count() + place == @number_of(tile, @grid.tiles[tile].whole_count + piece)
  }

  @crossing_of[@grid.piece_starts[tile]..@grid.piece_starts[tile + 1]]
}

pub fn FullTree.region_at(self, x: Int, y: Int) -> Int {
  require 0 <= x < @grid.width, 0 <= y < @grid.height
  claim result == @region_of(x, y)

  (tile, region) = @grid.find(x, y)
  @number(tile, region)
}
