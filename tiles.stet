// Cuts a micrograph into tiles, and nests each one's regions, on all cores.

import parallel
import ./nesting { Nesting }
import ./picture { Picture, Side }
import ./relief { Frame, TileSide }

pub data Grid {
  width: Side,
  height: Side,
  side: TileSide,
  columns: Size,
  tiles: List<Nesting>,  // Row by row.

  // How many whole regions and how many pieces come before each tile, and then how many in all.
  whole_starts: List<Int>,
  piece_starts: List<Int>,

  // The tile of every 256th whole region, and then the last tile.
  landmarks: List<u32>,
}

pub fn Grid.new(micrograph: Picture, side: TileSide) -> Grid {
  columns = micrograph.width.ceil_div(side)
  tiles = parallel.filled_by(columns * micrograph.height.ceil_div(side), i => {
    (left, top) = (i % columns * side, i / columns * side)
    (width, height) = (min(side, micrograph.width - left), min(side, micrograph.height - top))
    Nesting(micrograph, Frame { left, top, width, height })
  })

  var whole_starts: List<Int> = [0], piece_starts: List<Int> = [0], landmarks = List<u32>()
  for i, tile in tiles {
    whole_starts.push(whole_starts[i] + tile.whole_count)
    piece_starts.push(piece_starts[i] + tile.piece_count())
    landmarks.grow_to(whole_starts[i + 1].ceil_div(256), u32(i))
  }

  landmarks.push(u32(tiles.size - 1))
  (width, height) = (micrograph.width, micrograph.height)
  Grid { width, height, side, columns, tiles, whole_starts, piece_starts, landmarks }
}

pub fn Grid.whole_count(self) -> Size { @whole_starts[@tiles.size] }

// Returns the number of a pixel's tile, and of its region there.
pub fn Grid.find(self, x: Int, y: Int) -> (Int, u16) {
  number = y / @side * @columns + x / @side
  tile = @tiles[number]
  (number, tile.region_of[(y - tile.frame.top) * tile.frame.width + x - tile.frame.left])
}

// Returns the tile of a whole region, when all the tiles' are numbered together.
pub inline fn Grid.tile_of(self, number: Size) -> Int {
  (first, last) = (Int(@landmarks[number / 256]), Int(@landmarks[number / 256 + 1]))
  first + @whole_starts[first + 1..last + 1].partition_point(start => start <= number)
}

// Each stripe's tree takes a pass over all the crossing regions to make, so a tall picture gets
// taller stripes and not more of them.
const max_stripes = 64

fn Grid.tiles_per_stripe(self) -> Size { (@tiles.size / @columns).ceil_div(max_stripes) * @columns }

pub fn Grid.stripe_count(self) -> Size { @tiles.size.ceil_div(@tiles_per_stripe()) }

// Returns the number of a stripe's first tile, and of the one after its last.
pub fn Grid.tiles_of(self, stripe: Int) -> (Int, Int) {
  (stripe * @tiles_per_stripe(), min((stripe + 1) * @tiles_per_stripe(), @tiles.size))
}

// Returns where a tile's first pixel is among those of its stripe.
pub fn Grid.corner(self, tile: Int) -> Int {
  (tile % @tiles_per_stripe() / @columns * @width + tile % @columns) * @side
}

// Makes a picture on all cores. `paint_stripe` is given each stripe's number and pixels.
pub inline fn Grid.paint(self, paint_stripe: pure fn(Int, edit [u8])) -> Picture {
  claim result.width == @width and result.height == @height

  size = @tiles_per_stripe() / @columns * @side * @width
  var pixels = List.filled(@width * @height, u8(0))
  pixels.parallel_chunks(size, (start, edit stripe) => paint_stripe(start / size, edit stripe))
  Picture.new(@width, @height, pixels) catch _ { panic("a grid is the size of a picture") }
}
