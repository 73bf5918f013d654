// Cuts a micrograph into tiles, and builds a tree for each one, on all cores.
//
// Most of a tile's regions touch no other tile. Those are whole, and can be measured at once. The
// rest are pieces, which seams.stet joins into regions.

import parallel
import ./nesting { Nesting }
import ./relief { Frame, TileSide }
import ./moments { TileMoments }
import ./picture { Picture, Side }
import ./regions { Regions }

// A piece's moments cover its own pixels and the whole regions inside it, but no other piece.
pub data Piece { parent: u16, level: u8, moments: TileMoments }

// A tile numbers its whole regions first and then its pieces, each before its parent. The last
// piece is all of the tile, and is its own parent.
pub data Tile { frame: Frame, whole: Regions, pieces: List<Piece>, region_of: List<u16> }

// The tiles go row by row.
pub data Grid { width: Side, height: Side, side: TileSide, columns: Size, tiles: List<Tile> }

pub fn Grid.new(micrograph: Picture, side: TileSide) -> Grid {
  columns = micrograph.width.ceil_div(side)
  tiles = parallel.filled_by(columns * micrograph.height.ceil_div(side), i => {
    (left, top) = (i % columns * side, i / columns * side)
    (width, height) = (min(side, micrograph.width - left), min(side, micrograph.height - top))
    Tile(micrograph, Frame { left, top, width, height })
  })

  Grid { width: micrograph.width, height: micrograph.height, side, columns, tiles }
}

// Returns each pixel's region, row by row. `numbers` says what each tile's regions are to be
// called.
pub fn Grid.label_pixels(self, numbers: [List<u32>]) -> List<u32> {
  var labels = List.filled(@width * @height, u32(0))
  labels.parallel_chunks(@side * @width, (start, edit band) => {
    first_tile = start / (@side * @width) * @columns
    for i in first_tile..first_tile + @columns {
      tile = @tiles[i]
      for y in 0..tile.frame.height {
        edit row = band[y * @width + tile.frame.left..]
        for x, region in tile.region_of.chunk(y, tile.frame.width) { row[x] = numbers[i][region] }
      }
    }
  })

  labels
}

fn Tile.new(micrograph: Picture, frame: Frame) -> Tile {
  nesting = Nesting(micrograph, frame)
  is_piece = find_pieces(nesting, frame, micrograph)
  moments = measure(nesting, frame, is_piece)

  piece_count = is_piece.count(piece => piece)
  whole_count = is_piece.size - piece_count
  numbers = number_pieces_last(is_piece, whole_count)

  var whole = Regions.with_room_for(whole_count), pieces = List<Piece>()
  pieces.reserve_exact(piece_count)
  for region, level in nesting.levels {
    parent = numbers[nesting.parents[region]]
    if is_piece[region] {
      pieces.push(Piece { parent, level, moments: moments[region] })
    } else {
      whole.push(parent, level, moments[region].placed(0, 0))
    }
  }

  Tile { frame, whole, pieces, region_of: nesting.region_of.map(region => numbers[region]) }
}

// Says which regions have a pixel beside another tile. The last always counts as a piece, so that
// the tree's root comes from the pieces even if there's only one tile.
fn find_pieces(nesting: Nesting, frame: Frame, picture: Picture) -> List<Bool> {
  var is_piece = List.filled(nesting.parents.size, false)
  for y in 0..frame.height {
    row = nesting.region_of.chunk(y, frame.width)
    if frame.left > 0 { is_piece[row[0]] = true }
    if frame.left + frame.width < picture.width { is_piece[row[frame.width - 1]] = true }

    is_below_seam = y == 0 and frame.top > 0
    is_above_seam = y == frame.height - 1 and frame.top + frame.height < picture.height
    if is_below_seam or is_above_seam {
      for region in row { is_piece[region] = true }
    }
  }

  for child, parent in nesting.parents {
    if is_piece[child] { is_piece[parent] = true }
  }

  is_piece[is_piece.size - 1] = true
  is_piece
}

// Adds each pixel to its region, and then each whole region to its parent.
fn measure(nesting: Nesting, frame: Frame, is_piece: [Bool]) -> List<TileMoments> {
  var moments = List.filled(nesting.parents.size, TileMoments {})
  for y in 0..frame.height {
    for x, region in nesting.region_of.chunk(y, frame.width) {
      moments[region].add_pixel(u8(x), u8(y))
    }
  }

  for child, parent in nesting.parents {
    finished = moments[child]
    if not is_piece[child] { moments[parent].add(finished) }
  }

  moments
}

// Returns each region's new number. Whole regions stay in order, and so do pieces. A piece's parent
// is a piece, so each child is still before its parent.
fn number_pieces_last(is_piece: [Bool], whole_count: Int) -> List<u16> {
  var next_whole = 0, next_piece = whole_count
  is_piece.map(piece => {
    edit next = if piece { next_piece } else { next_whole }
    next += 1
    u16(next - 1)
  })
}
