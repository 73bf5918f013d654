// Finds how the bright regions of one tile nest, by flooding it from a corner. The flood always
// carries on from the brightest pixel that it has reached, so it finishes each region before the
// one around it. This is Salembier's algorithm, with a stack of pixels for each level in place of
// its recursion, and it takes a constant time for each pixel.

import ./picture { Picture }

// With a margin around it, a tile of this size has 2^16 cells, and its flood stays in the cache.
pub const max_tile_side = 254

pub type TileSide = Int where 1 <= it <= max_tile_side

// Where a tile is in its picture.
pub data Frame { left: Size, top: Size, width: TileSide, height: TileSide }

// Regions are numbered so that a child comes before its parent. The last is the whole tile, which
// is its own parent.
pub data Nesting {
  parents: List<u16> = [],
  levels: List<u8> = [],
  region_of: List<u16> = [],  // For each pixel, the smallest region that holds it.
}

// The pixels that the flood has reached and not yet spread from, as a linked stack for each level.
// Cell 0 is in the margin, so it can stand for the end of a stack.
type Frontier {
  tops: [u16; 256] = [0; 256],
  below: List<u16>,
  unfinished: [u64; 4] = [0; 4],  // A bit for each level that has an unfinished region.
}

fn Frontier.push(edit self, cell: Int, level: u8) {
  @below[cell] = @tops[level]
  @tops[level] = u16(cell)
  @unfinished[level / 64] |= u64(1) << (level % 64)
}

fn Frontier.pop(edit self, level: u8) -> Int? {
  cell = @tops[level]
  if cell == 0 { return none }
  @tops[level] = @below[cell]
  Int(cell)
}

// Ends the brightest unfinished region, and returns the level of the one around it.
fn Frontier.finish(edit self, level: u8) -> u8? {
  @unfinished[level / 64] &= ~(u64(1) << (level % 64))
  for word in reverse 0..=level / 64 {
    if @unfinished[word] != 0 { return u8(word * 64 + @unfinished[word].bit_width() - 1) }
  }

  none
}

// Returns a byte for each neighbour, in the order of `steps`, which is 1 if that cell is dry.
// Testing the eight one by one would mispredict a branch at most of them. Each load takes a byte
// too many.
fn dry_neighbours(dry: [u8], cell: Int, stride: Int) -> u64 {
  above = u64(dry.load_le32(cell - stride - 1)) & 0xff_ffff
  below = u64(dry.load_le32(cell + stride - 1)) & 0xff_ffff
  u64(dry[cell - 1]) | (u64(dry[cell + 1]) << 8) | (above << 16) | (below << 40)
}

// Floods the negative of a part of the micrograph.
pub fn flood(micrograph: Picture, frame: Frame) -> Nesting {
  // A margin of cells that count as reached saves testing for the tile's edges.
  stride = frame.width + 2
  cell_count = stride * (frame.height + 2)
  var greys = List.filled(cell_count, u8(0)), dry = List.filled(cell_count + 1, u8(0))
  for y in 0..frame.height {
    start = (y + 1) * stride + 1
    row = micrograph.pixels.chunk(frame.top + y, micrograph.width)[frame.left..]
    for x, edit grey in greys[start..start + frame.width] { grey = 255 - row[x] }
    dry[start..start + frame.width].fill(1)
  }

  // A region only gets its number when it's finished, so until then it goes by a ticket. At most
  // one region of each level is unfinished, and the next one's ticket is always ready.
  var tickets = List.filled_by(256, level => u16(level)), numbers = List.filled(256, u16(0))
  var ticket_of = List.filled(cell_count, u16(0))
  var nesting = Nesting {}, frontier = Frontier { below: List.filled(cell_count, u16(0)) }

  steps = [-1, 1, -stride - 1, -stride, -stride + 1, stride - 1, stride, stride + 1]
  var level = greys[stride + 1]
  dry[stride + 1] = 0
  frontier.push(stride + 1, level)
  loop {
    while frontier.pop(level) is some(cell) {
      ticket_of[cell] = tickets[level]
      var dry_steps = dry_neighbours(dry, cell, stride)
      while dry_steps != 0 {
        near = cell + steps[dry_steps.trailing_zeros() / 8]
        dry_steps &= dry_steps - 1
        dry[near] = 0
        frontier.push(near, greys[near])

        // The other neighbours have to wait, or they'd be taken as part of the brighter region.
        if greys[near] > level {
          frontier.push(cell, level)
          level = greys[near]
          break
        }
      }
    }

    parent_level = frontier.finish(level) else level
    numbers[tickets[level]] = u16(nesting.levels.size)
    nesting.levels.push(level)
    nesting.parents.push(tickets[parent_level])
    if parent_level == level { break }

    tickets[level] = u16(numbers.size)
    numbers.push(0)
    level = parent_level
  }

  for edit parent in nesting.parents { parent = numbers[parent] }
  nesting.region_of.reserve_exact(frame.width * frame.height)
  for y in 0..frame.height {
    for ticket in ticket_of.chunk(y + 1, stride)[1..=frame.width] {
      nesting.region_of.push(numbers[ticket])
    }
  }

  nesting
}
