// Finds how a picture's bright regions nest, by flooding it from one corner. The flood always
// carries on from the brightest pixel that it has reached, so it finishes each region before the
// one around it. This is Salembier's algorithm, with a stack of pixels for each level in place of
// its recursion, and it takes a constant time for each pixel.

import ./picture { Picture }

// Regions are numbered so that a child comes before its parent. The last is the whole picture,
// which is its own parent.
pub data Nesting {
  parents: List<u32> = [],
  levels: List<u8> = [],
  region_of: List<u32> = [],  // For each pixel, the smallest region that holds it.
}

// The pixels that the flood has reached and not yet spread from, as a linked stack for each level.
// Cell 0 is in the margin, so it can stand for the end of a stack.
type Frontier { tops: [u32; 256] = [0; 256], below: List<u32> }

fn Frontier.push(edit self, cell: Int, level: u8) {
  @below[cell] = @tops[level]
  @tops[level] = u32(cell)
}

fn Frontier.pop(edit self, level: u8) -> Int? {
  cell = @tops[level]
  if cell == 0 { return none }
  @tops[level] = @below[cell]
  Int(cell)
}

fn Frontier.brightest_below(self, level: u8) -> u8? {
  u8(try @tops[..level].find_last_where(top => top != 0))
}

pub fn flood(picture: Picture) -> Nesting {
  // A margin of cells that count as reached saves testing for the picture's edges.
  stride = picture.width + 2
  cell_count = stride * (picture.height + 2)
  var greys = List.filled(cell_count, u8(0)), is_dry = List.filled(cell_count, false)
  for y in 0..picture.height {
    start = (y + 1) * stride + 1
    greys[start..start + picture.width].copy_from(picture.pixels.chunk(y, picture.width))
    is_dry[start..start + picture.width].fill(true)
  }

  // A region only gets its number when it's finished, so until then it goes by a ticket. At most
  // one region of each level is unfinished, and the next one's ticket is always ready.
  var tickets = List.filled_by(256, level => u32(level)), numbers = List.filled(256, u32(0))
  var ticket_of = List.filled(cell_count, u32(0))
  var nesting = Nesting {}, frontier = Frontier { below: List.filled(cell_count, u32(0)) }

  steps = [-1, 1, -stride - 1, -stride, -stride + 1, stride - 1, stride, stride + 1]
  var level = greys[stride + 1]
  is_dry[stride + 1] = false
  frontier.push(stride + 1, level)
  loop {
    while frontier.pop(level) is some(cell) {
      ticket_of[cell] = tickets[level]
      for step in steps {
        near = cell + step
        if not is_dry[near] { continue }
        is_dry[near] = false
        frontier.push(near, greys[near])

        // The other neighbours have to wait, or they'd be taken as part of the brighter region.
        if greys[near] > level {
          frontier.push(cell, level)
          level = greys[near]
          break
        }
      }
    }

    parent_level = frontier.brightest_below(level) else level
    numbers[tickets[level]] = u32(nesting.levels.size)
    nesting.levels.push(level)
    nesting.parents.push(tickets[parent_level])
    if parent_level == level { break }

    tickets[level] = u32(numbers.size)
    numbers.push(0)
    level = parent_level
  }

  for edit parent in nesting.parents { parent = numbers[parent] }
  for y in 0..picture.height {
    for x in 0..picture.width {
      nesting.region_of.push(numbers[ticket_of[(y + 1) * stride + x + 1]])
    }
  }

  nesting
}
