// Cuts a micrograph into tiles, and nests each one's regions, on all cores.

part proofs/tiles

import parallel
import ./nesting { Nesting }
import ./picture { Picture, Side, max_pixels }
import ./relief { Frame, TileSide }

pub type Grid {
  pub readonly width: Side,
  pub readonly height: Side,
  pub readonly side: TileSide,
  pub readonly columns: Side,
  pub readonly rows: Side,
  pub readonly tiles: List<Nesting>,  // Row by row.

  // How many whole regions and how many pieces come before each tile, and then how many in all.
  pub readonly whole_starts: List<Int>,
  pub readonly piece_starts: List<Int>,

  // The tile of every 256th whole region, and then the last tile.
  landmarks: List<u32>,
}
  where width * height <= max_pixels
    and tiles.size == columns * rows
    and 0 < tiles.size <= max_pixels
    and whole_starts.size == tiles.size + 1
    and piece_starts.size == tiles.size + 1
  // The tiles cover the picture, and don't overlap.
  claim (@columns - 1) * @side < @width <= @columns * @side
  claim (@rows - 1) * @side < @height <= @rows * @side
  claim every i, tile in @tiles { is_placed(tile.frame, i, @columns, @side, @width, @height) }

  claim is_running_total(@whole_starts) and is_running_total(@piece_starts)
  claim every i, tile in @tiles {
    @whole_starts[i + 1] == @whole_starts[i] + tile.whole_count
      and @piece_starts[i + 1] == @piece_starts[i] + tile.parents.size - tile.whole_count
  }

  claim @landmarks.size == (@whole_starts[@tiles.size] + 255) / 256 + 1
  claim @landmarks[@landmarks.size - 1] == @tiles.size - 1
  claim every i in 0..@landmarks.size - 1 { is_in_tile(@whole_starts, @landmarks[i], 256 * i) }

pub spec fn is_placed(
  frame: Frame,
  tile: Int,
  columns: Int,
  side: Int,
  width: Int,
  height: Int,
) -> Bool {
  opaque
  columns > 0
    and frame.left == tile % columns * side
    and frame.top == tile / columns * side
    and frame.width == min(side, width - frame.left)
    and frame.height == min(side, height - frame.top)
}

pub spec fn is_running_total(starts: [Int]) -> Bool {
  starts.size > 0 and starts[0] == 0 and every j in 0..starts.size {
    0 <= starts[j] <= j << 16 and every i in 0..j { starts[i] <= starts[j] }
  }
}

pub spec fn is_in_tile(starts: [Int], tile: Int, number: Int) -> Bool {
  0 <= tile < starts.size - 1 and starts[tile] <= number < starts[tile + 1]
}

pub fn Grid.new(micrograph: Picture, side: TileSide) -> Grid {
  claim result.width == micrograph.width and result.height == micrograph.height
  claim every tile in result.tiles { tile.shows(micrograph) }

  (width, height) = (micrograph.width, micrograph.height)
  (columns, rows) = (width.ceil_div(side), height.ceil_div(side))
  tiles = parallel.filled_by(columns * rows, i => {
    Nesting(micrograph, frame_of(i, columns, side, width, height))
  })

  var whole_starts: List<Int> = [0], piece_starts: List<Int> = [0], landmarks = List<u32>()
  for i, tile in tiles {
    invariant whole_starts.size == i + 1 and piece_starts.size == i + 1
    invariant is_running_total(whole_starts) and is_running_total(piece_starts)
    invariant every j in 0..i {
      whole_starts[j + 1] == whole_starts[j] + tiles[j].whole_count
        and piece_starts[j + 1] == piece_starts[j] + tiles[j].parents.size - tiles[j].whole_count
    }

    invariant landmarks.size == (whole_starts[i] + 255) / 256
    invariant every j, landmark in landmarks { is_in_tile(whole_starts, landmark, 256 * j) }

    whole_starts.push(whole_starts[i] + tile.whole_count)
    piece_starts.push(piece_starts[i] + tile.piece_count())
    landmarks.grow_to(whole_starts[i + 1].ceil_div(256), u32(i))
  }

  landmarks.push(u32(tiles.size - 1))
  Grid { width, height, side, columns, rows, tiles, whole_starts, piece_starts, landmarks }
}

fn frame_of(tile: Size, columns: Side, side: TileSide, width: Side, height: Side) -> Frame {
  require (columns - 1) * side < width, tile / columns * side < height
  claim is_placed(result, tile, columns, side, width, height)

  (left, top) = (tile % columns * side, tile / columns * side)
  Frame { left, top, width: min(side, width - left), height: min(side, height - top) }
}

pub fn Grid.whole_count(self) -> Size { @whole_starts[@tiles.size] }

// What one of a tile's pieces is called, when all the tiles' are numbered together.
pub spec fn Grid.piece_number(self, tile: Int, region: Int) -> Int {
  require 0 <= tile < @tiles.size

  @piece_starts[tile] + region - @tiles[tile].whole_count
}

// The number of a pixel's tile.
pub spec fn Grid.tile_at(self, x: Int, y: Int) -> Int {
  opaque

  claim 0 <= result < @tiles.size
  claim if 0 <= x < @width and 0 <= y < @height { @tiles[result].frame.holds(x, y) }

  if not (0 <= x < @width and 0 <= y < @height) { return 0 }
  proof index_splits(y / @side, x / @side, @columns)
  y / @side * @columns + x / @side
}

// The same for a pixel, counting row by row.
pub spec fn Grid.tile_of_pixel(self, pixel: Int) -> Int { @tile_at(pixel % @width, pixel / @width) }

// Returns the number of a pixel's tile, and of its region there.
pub fn Grid.find(self, x: Int, y: Int) -> (Int, u16) {
  require 0 <= x < @width, 0 <= y < @height
  claim result.0 == @tile_at(x, y) and result.1 == @tiles[@tile_at(x, y)].region_at(x, y)

  number = y / @side * @columns + x / @side
  prove number == @tile_at(x, y)
  tile = @tiles[number]
  (number, tile.region_of[(y - tile.frame.top) * tile.frame.width + x - tile.frame.left])
}

// Returns the tile of a whole region, when all the tiles' are numbered together.
pub inline fn Grid.tile_of(self, number: Size) -> Int {
  require number < @whole_count()
  claim is_in_tile(@whole_starts, result, number)

  (first, last) = (Int(@landmarks[number / 256]), Int(@landmarks[number / 256 + 1]))
  first + @whole_starts[first + 1..last + 1].partition_point(start => start <= number)
}

// Each stripe's tree takes a pass over all the crossing regions to make, so a tall picture gets
// taller stripes and not more of them.
const max_stripes = 64

fn Grid.rows_per_stripe(self) -> Side { @rows.ceil_div(max_stripes) }

pub fn Grid.stripe_count(self) -> Size { @rows.ceil_div(@rows_per_stripe()) }

// How many pixels each stripe has, apart from the last.
pub fn Grid.stripe_size(self) -> Size {
  claim result > 0

  @rows_per_stripe() * @side * @width
}

// Returns the number of a stripe's first row of tiles, and of the one after its last.
pub fn Grid.rows_of(self, stripe: Int) -> (Int, Int) {
  require 0 <= stripe < @stripe_count()
  claim 0 <= result.0 < result.1 <= @rows

  (stripe * @rows_per_stripe(), min((stripe + 1) * @rows_per_stripe(), @rows))
}

// The same for its tiles.
pub fn Grid.tiles_of(self, stripe: Int) -> (Int, Int) {
  require 0 <= stripe < @stripe_count()
  claim 0 <= result.0 < result.1 <= @tiles.size

  (first, end) = @rows_of(stripe)
  (first * @columns, end * @columns)
}

// The first pixel of a row of tiles, or for the row after the last, the number of pixels.
pub spec fn Grid.start_of(self, row: Int) -> Int { min(row * @side, @height) * @width }

// Whether the `size` pixels from `start` are those of a stripe.
pub spec fn Grid.is_stripe(self, stripe: Int, start: Int, size: Int) -> Bool {
  0 <= stripe < @stripe_count()
    and start == @start_of(@rows_of(stripe).0)
    and start + size == @start_of(@rows_of(stripe).1)
}

// Whether `parallel_chunks` could have cut these pixels from a picture, given `stripe_size`.
pub fn Grid.is_chunk(self, start: Size, size: Size) -> Bool {
  rest = @width * @height - start
  start % @stripe_size() == 0 and rest > 0 and size == min(@stripe_size(), rest)
}

// Returns the number of the stripe that has the `size` pixels from `start`.
pub fn Grid.stripe_at(self, start: Size, size: Size) -> Size {
  require @is_chunk(start, size)
  claim @is_stripe(result, start, size)

  stripe = start / @stripe_size()
  spec first = stripe * @rows_per_stripe()
  prove start == first * @side * @width
  prove first * @side < @height
  prove first < @rows
  prove start + @stripe_size() == (first + @rows_per_stripe()) * @side * @width
  stripe
}

// Returns the first tile of the stripe that has the `size` pixels from `start`, and the one after
// its last. So a loop that paints each of those tiles paints each of the pixels just once.
pub fn Grid.tiles_covering(self, start: Size, size: Size) -> (Int, Int) {
  require @is_chunk(start, size)
  claim 0 <= result.0 < result.1 <= @tiles.size
  claim every i in 0..size {
    (start + i) / @width < @height and result.0 <= @tile_of_pixel(start + i) < result.1
  }

  claim every tile in result.0..result.1 { @has_share(tile, start, size) }

  stripe = @stripe_at(start, size)
  spec (first, end) = @rows_of(stripe)
  prove every i in 0..size {
    (start + i) / @width < @height
      and first * @columns <= @tile_of_pixel(start + i) < end * @columns
  } by {
    @rows_hold(first, end, start + i)
  }

  prove every tile in first * @columns..end * @columns { @has_share(tile, start, size) } by {
    @rows_surround(first, end, tile)
    @holds_its_own(tile, start, size)
  }

  @tiles_of(stripe)
}

// Whether a tile lies among the `size` pixels from `start`, and holds just those that are its own.
pub spec fn Grid.has_share(self, tile: Int, start: Int, size: Int) -> Bool {
  0 <= tile < @tiles.size
    and @tiles[tile].frame.is_within(@width, start, start + size)
    and every i in 0..size {
      (x, y) = ((start + i) % @width, (start + i) / @width)
      @tiles[tile].frame.holds(x, y) == (@tile_at(x, y) == tile)
    }
}

// Makes a picture of the grid's size.
internal fn Grid.picture(self, take pixels: List<u8>) -> Picture {
  proved require pixels.size == @width * @height
  claim result.width == @width and result.height == @height and result.pixels == old pixels

  Picture.new(@width, @height, pixels) catch _ { panic("a grid is the size of a picture") }
}
