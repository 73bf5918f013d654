// Cuts a micrograph into tiles, and nests each one's regions, on all cores.

import parallel
import ./nesting { Nesting }
import ./picture { Picture, Side }
import ./relief { Frame, TileSide }

pub data Grid {
  width: Side,
  height: Side,
  side: TileSide,
  columns: Size,
  tiles: List<Nesting>,  // Row by row.

  // How many whole regions and how many pieces come before each tile, and then how many in all.
  whole_starts: List<Int>,
  piece_starts: List<Int>,
}

pub fn Grid.new(micrograph: Picture, side: TileSide) -> Grid {
  columns = micrograph.width.ceil_div(side)
  tiles = parallel.filled_by(columns * micrograph.height.ceil_div(side), i => {
    (left, top) = (i % columns * side, i / columns * side)
    (width, height) = (min(side, micrograph.width - left), min(side, micrograph.height - top))
    Nesting(micrograph, Frame { left, top, width, height })
  })

  var whole_starts: List<Int> = [0], piece_starts: List<Int> = [0]
  for i, tile in tiles {
    whole_starts.push(whole_starts[i] + tile.whole_count)
    piece_starts.push(piece_starts[i] + tile.piece_count())
  }

  (width, height) = (micrograph.width, micrograph.height)
  Grid { width, height, side, columns, tiles, whole_starts, piece_starts }
}

pub fn Grid.whole_count(self) -> Size { @whole_starts[@tiles.size] }

// Returns the number of a pixel's tile, and of its region there.
pub fn Grid.find(self, x: Int, y: Int) -> (Int, u16) {
  number = y / @side * @columns + x / @side
  tile = @tiles[number]
  (number, tile.region_of[(y - tile.frame.top) * tile.frame.width + x - tile.frame.left])
}

// Makes a picture a tile at a time, on all cores. `paint_tile` is given a tile's number, and the
// picture's pixels from that tile's corner on.
pub inline fn Grid.paint(self, paint_tile: pure fn(Int, edit [u8])) -> Picture {
  var pixels = List.filled(@width * @height, u8(0))
  pixels.parallel_chunks(@side * @width, (start, edit band) => {
    first = start / (@side * @width) * @columns
    for column in 0..@columns { paint_tile(first + column, edit band[column * @side..]) }
  })

  Picture.new(@width, @height, pixels) catch _ { panic("a grid is the size of a picture") }
}
