// The arithmetic of tiles and stripes.

part of tiles

// A tile lies inside the picture, and no other holds any of its pixels.
pub proof fn Grid.tile_owns(self, tile: Int, x: Int, y: Int) {
  require 0 <= tile < @tiles.size, @tiles[tile].frame.holds(x, y)
  claim 0 <= x < @width and 0 <= y < @height and @tile_at(x, y) == tile

  frame = @tiles[tile].frame
  prove is_placed(frame, tile, @columns, @side, @width, @height)
  division_is_unique(x, @side, tile % @columns, x - frame.left)
}

// Neighbours are in the same tile, unless there's a seam between them.
pub proof fn Grid.only_seams_part(self, x: Int, y: Int, near_x: Int, near_y: Int) {
  require 0 <= x < @width, 0 <= y < @height, 0 <= near_x < @width, 0 <= near_y < @height
  require x - 1 <= near_x <= x + 1, y - 1 <= near_y <= y + 1
  claim @tile_at(x, y) == @tile_at(near_x, near_y)
    or (x != near_x
      and max(x, near_x) / @side < @columns
      and max(x, near_x) == max(x, near_x) / @side * @side)
    or (y != near_y
      and max(y, near_y) / @side < @rows
      and max(y, near_y) == max(y, near_y) / @side * @side)

  prove y / @side == near_y / @side or max(y, near_y) == max(y, near_y) / @side * @side
}

// The pixels of some rows of tiles are in those tiles.
proof fn Grid.rows_hold(self, first: Int, end: Int, pixel: Int) {
  require 0 <= first <= end <= @rows, @start_of(first) <= pixel < @start_of(end)
  claim 0 <= pixel and pixel / @width < @height
  claim first * @columns <= @tile_at(pixel % @width, pixel / @width) < end * @columns

  y = pixel / @width
  prove min(first * @side, @height) <= y < min(end * @side, @height)
}

// A tile lies within the pixels of the rows of tiles that it's among.
proof fn Grid.rows_surround(self, first: Int, end: Int, tile: Int) {
  require 0 <= first <= end <= @rows, first * @columns <= tile < end * @columns
  claim 0 <= tile < @tiles.size
  claim @tiles[tile].frame.is_within(@width, @start_of(first), @start_of(end))

  frame = @tiles[tile].frame
  prove is_placed(frame, tile, @columns, @side, @width, @height)
  prove first <= tile / @columns < end
}

// Of some pixels of the picture, a tile's frame holds just those that are the tile's.
proof fn Grid.holds_its_own(self, tile: Int, start: Int, size: Int) {
  require 0 <= tile < @tiles.size, start >= 0
  require every i in 0..size { (start + i) / @width < @height }

  spec frame = @tiles[tile].frame
  claim every i in 0..size {
    (x, y) = ((start + i) % @width, (start + i) / @width)
    frame.holds(x, y) == (@tile_at(x, y) == tile)
  } by {
    (x, y) = ((start + i) % @width, (start + i) / @width)
    if frame.holds(x, y) { @tile_owns(tile, x, y) }
  }
}

pub proof fn Grid.frame_in_row(self, row: Int, column: Int) {
  require 0 <= row < @rows, 0 <= column < @columns
  claim 0 <= row * @columns + column < @tiles.size

  spec frame = @tiles[row * @columns + column].frame
  claim frame.left == column * @side and frame.left + frame.width <= @width
  claim frame.left + frame.width
    == if column + 1 < @columns { (column + 1) * @side } else { @width }
  claim frame.top == row * @side and frame.top + frame.height == min((row + 1) * @side, @height)

  prove is_placed(frame, row * @columns + column, @columns, @side, @width, @height)
}
