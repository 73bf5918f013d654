// Joins the pieces on either side of each seam between tiles, and measures the regions that they
// make up. The joining is Wilkinson's merge of two max-trees.
//
// Here all the tiles' pieces are numbered together, a tile at a time.

import parallel
import ./moments { Moments, TileMoments }
import ./relief { TileSide }
import ./scan
import ./tiles { Grid }

// Two pieces that touch across a seam.
pub data Contact { one: u32, other: u32 }

// Returns the contacts along each seam, on all cores. A seam runs right across the picture, so it
// covers the tiles that only meet at a corner too.
pub fn contacts(grid: Grid) -> List<List<Contact>> {
  vertical = grid.columns - 1
  parallel.filled_by(vertical + grid.tiles.size / grid.columns - 1, seam => {
    if seam < vertical { return contacts_after_column(grid, seam) }
    contacts_below_row(grid, seam - vertical)
  })
}

fn contacts_after_column(grid: Grid, column: Size) -> List<Contact> {
  var left = Line {}, right = Line {}
  for tile in column..grid.tiles.size by grid.columns {
    frame = grid.tiles[tile + 1].frame
    left.extend(grid, tile, grid.side - 1, grid.side, frame.height)
    right.extend(grid, tile + 1, 0, frame.width, frame.height)
  }

  contacts_between(left, right, grid.side)
}

fn contacts_below_row(grid: Grid, row: Size) -> List<Contact> {
  var above = Line {}, below = Line {}
  for tile in row * grid.columns..(row + 1) * grid.columns {
    frame = grid.tiles[tile].frame
    above.extend(grid, tile, frame.area() - frame.width, 1, frame.width)
    below.extend(grid, tile + grid.columns, 0, 1, frame.width)
  }

  contacts_between(above, below, grid.side)
}

// The pixels along one side of a seam.
type Line { pieces: List<u32> = [], levels: List<u8> = [] } where pieces.size == levels.size

// Adds `count` of a tile's pixels, which are `step` apart.
fn Line.extend(edit self, grid: Grid, number: Int, first: Int, step: Int, count: Int) {
  require 0 <= number < grid.tiles.size

  tile = grid.tiles[number]
  for i in 0..count { tile.region_of.prefetch(first + i * step) }
  for i in 0..count {
    region = tile.region_of[first + i * step]
    @pieces.push(u32(grid.piece_starts[number] + region - tile.whole_count))
    @levels.push(tile.levels[region])
  }
}

// Leaves out the contacts that others imply.
fn contacts_between(near: Line, far: Line, tile_side: TileSide) -> List<Contact> {
  require near.levels.size == far.levels.size

  // Facing pixels are joined by way of the next pair along, unless they're brighter than that is.
  // The pair has to be in the same two tiles, or crossing seams would each rely on the other.
  shared = List.filled_by(near.levels.size, i => min(near.levels[i], far.levels[i]))
  var found = List<Contact>()
  for start in 0..shared.size by tile_side {
    end = min(start + tile_side, shared.size)
    for i in start..end {
      if (i == start or shared[i] > shared[i - 1]) & (i + 1 == end or shared[i] >= shared[i + 1]) {
        found.push(Contact { one: near.pieces[i], other: far.pieces[i] })
      }
    }
  }

  // Opposite corners of a square are joined by way of the other two, unless both are darker.
  for i in 1..shared.size {
    for (a, b) in [(i - 1, i), (i, i - 1)] {
      if min(near.levels[a], far.levels[b]) > max(near.levels[b], far.levels[a]) {
        found.push(Contact { one: near.pieces[a], other: far.pieces[b] })
      }
    }
  }

  found
}

// The regions that the pieces make up, with each one before its parent.
pub data Stitched {
  parents: List<u32>,
  levels: List<u8>,
  region_of: List<u32>,  // For each piece.
}

pub fn stitch(grid: Grid, seams: [List<Contact>]) -> Stitched {
  claim terminates
  claim keeps_levels(grid, result.region_of, result.levels)

  var forest = Forest(grid)
  for seam in seams {
    for contact in seam { forest.join(contact.one, contact.other) }
  }

  stitched = forest.finish()
  if not stitched.has_levels_of(grid) { panic("a piece isn't in a region of its own level") }
  stitched
}

// Each piece is in a region of its own level.
pub spec fn keeps_levels(grid: Grid, region_of: [u32], levels: [u8]) -> Bool {
  region_of.size == grid.piece_starts[grid.tiles.size] and every number, tile in grid.tiles {
    every piece in tile.whole_count..tile.parents.size {
      levels.get(region_of[grid.piece_number(number, piece)]) == tile.levels[piece]
    }
  }
}

fn Stitched.has_levels_of(self, grid: Grid) -> Bool {
  claim result == keeps_levels(grid, @region_of, @levels)

  @region_of.size == grid.piece_starts[grid.tiles.size] and every number, tile in grid.tiles {
    every piece in tile.whole_count..tile.parents.size {
      @levels.get(@region_of[grid.piece_starts[number] + piece - tile.whole_count])
        == tile.levels[piece]
    }
  }
}

// A link to a piece of the same level says that both are in one region, and goes to the earlier.
// Following those leads to the region's leader, whose link is to a piece of the parent region, or
// to itself in a root.
type Forest { links: List<u32>, levels: List<u8> } where levels.size == links.size <= 1 << 31
  claim links_go_down(@links, @levels)

// Each link is to a darker piece, or else to one of the same level that's no later. So there are no
// cycles, apart from the roots' links.
spec fn links_go_down(links: [u32], levels: [u8]) -> Bool {
  levels.size == links.size and every piece, link in links {
    link < links.size
      and (levels[link] < levels[piece] or (levels[link] == levels[piece] and link <= piece))
  }
}

fn Forest.new(grid: Grid) -> Forest {
  var links = List<u32>(), levels = List<u8>()
  for tile in grid.tiles {
    first = links.size
    links.extend(
      tile.parents[tile.whole_count..].map(parent => u32(first + parent - tile.whole_count))
    )
    levels.extend(tile.levels[tile.whole_count..])
  }

  Forest { links, levels }
}

// Records that two pieces touch, by merging their chains of ancestors in order of level.
fn Forest.join(edit self, a: u32, b: u32) {
  require a < @links.size, b < @links.size

  var inner = @leader(a), outer = @leader(b)
  if @levels[inner] < @levels[outer] { swap(edit inner, edit outer) }
  while inner != outer {
    decreases @levels[inner] + @levels[outer]
    invariant @is_leader(inner) and @is_leader(outer) and @levels[inner] >= @levels[outer]

    if @levels[inner] == @levels[outer] { (inner, outer) = (max(inner, outer), min(inner, outer)) }
    spec link = @links[inner]
    parent = @leader(@links[inner])
    prove link == inner or @levels[parent] < @levels[inner]
    if parent == inner {
      @links[inner] = outer
      return
    }

    if @levels[parent] >= @levels[outer] {
      inner = parent
    } else {
      @links[inner] = outer
      (inner, outer) = (outer, parent)
    }
  }
}

fn Forest.is_leader(self, piece: u32) -> Bool {
  require piece < @links.size

  @links[piece] == piece or @levels[@links[piece]] != @levels[piece]
}

spec fn Forest.keeps_leaders_of(self, before: Forest) -> Bool {
  @levels == before.levels and every piece, link in before.links {
    if link == piece or @levels[link] != @levels[piece] { @links[piece] == link }
  }
}

// Finds the leader of a piece's region, and shortens the way there for the next search.
fn Forest.leader(edit self, piece: u32) -> u32 {
  require piece < @links.size
  claim result < @links.size and @is_leader(result) and @levels[result] == @levels[piece]
  claim if (old self).is_leader(piece) { result == piece }
  claim @keeps_leaders_of(old self)

  var at = piece
  while not @is_leader(at) {
    decreases at
    invariant @keeps_leaders_of(old self)

    next = @links[at]
    if not @is_leader(next) { @links[at] = @links[next] }
    at = next
  }

  at
}

// Numbers each region as soon as all its children have numbers, so that relatives stay close in
// memory.
fn Forest.finish(take self) -> Stitched {
  var leader_of = List.filled(@links.size, u32(0)), count = 0
  for piece, link in @links {
    invariant every done in 0..piece {
      leader_of[done] <= done and @levels[leader_of[done]] == @levels[done]
    }

    (is_follower, earlier) = (@levels[link] == @levels[piece], leader_of[link])
    leader_of[piece] = if is_follower & (link != piece) { earlier } else { u32(piece) }
    count += Int(leader_of[piece] == piece)
  }

  // How many things each leader is waiting for: its children, and its own turn in the loop below.
  var waits = List.filled(@links.size, u32(0))
  for piece, link in @links {
    is_leader = leader_of[piece] == piece
    waits[piece] += u32(Int(is_leader))
    waits[leader_of[link]] += u32(Int(is_leader & (link != piece)))
  }

  var leaders = List<u32>(), region_of = List.filled(@links.size, u32(0))
  leaders.reserve_exact(count)
  for leader in scan.positions(waits, waiting => waiting > 0) {
    var at = leader
    while waits[at] == 1 {
      decreases (@levels[at], at)

      region_of[at] = u32(leaders.size)
      leaders.push(at)
      if @links[at] == at { break }
      at = leader_of[@links[at]]
    }

    waits[at] -= 1
  }

  for piece, leader in leader_of { region_of[piece] = region_of[leader] }
  Stitched {
    parents: leaders.map(leader => region_of[@links[leader]]),
    levels: leaders.map(leader => @levels[leader]),
    region_of,
  }
}

// Measures each region. `pieces` has the moments of each tile's pieces.
pub fn Stitched.areas_and_elongations(
  self,
  grid: Grid,
  pieces: [List<TileMoments>],
) -> (List<u32>, List<F64>) {
  require pieces.size == grid.tiles.size

  moments.measure_tree(@parents, visit => {
    for number, tile in grid.tiles {
      regions = @region_of[grid.piece_starts[number]..]
      for i, piece in pieces[number] {
        visit(regions[i], piece.placed(tile.frame.left, tile.frame.top))
      }
    }
  })
}
