// Joins the pieces on either side of each seam between tiles, and measures the regions that they
// make up. The joining is Wilkinson's merge of two max-trees.
//
// Here all the tiles' pieces are numbered together, a tile at a time.

import ./moments { Moments, TileMoments }
import ./regions { Regions }
import ./tiles { Grid }

// The regions that the pieces make up, with each one before its parent.
pub data Stitched {
  regions: Regions,
  region_of: List<u32>,  // For each piece, its place in `regions`.
}

pub fn stitch(grid: Grid, moments: [List<TileMoments>]) -> Stitched {
  var forest = Forest(grid)
  forest.join_seams(grid)
  forest.measure(grid, moments)
}

// A link to a piece of the same level says that both are in one region. Following those leads to
// the region's leader, whose link is to a piece of the parent region, or to itself in a root.
type Forest { links: List<u32>, levels: List<u8> }

fn Forest.new(grid: Grid) -> Forest {
  var forest = Forest { links: [], levels: [] }
  for tile in grid.tiles {
    first = forest.links.size
    for parent in tile.parents[tile.whole_count..] {
      forest.links.push(u32(first + parent - tile.whole_count))
    }

    forest.levels.extend(tile.levels[tile.whole_count..])
  }

  forest
}

// Returns the piece that owns a pixel which is beside a seam.
fn piece_at(grid: Grid, x: Int, y: Int) -> u32 {
  (tile, region) = grid.find(x, y)
  u32(grid.piece_starts[tile] + region - grid.tiles[tile].whole_count)
}

// Each seam runs right across the picture, so it covers the tiles that only meet at a corner too.
fn Forest.join_seams(edit self, grid: Grid) {
  for x in grid.side..grid.width by grid.side {
    left = List.filled_by(grid.height, y => piece_at(grid, x - 1, y))
    right = List.filled_by(grid.height, y => piece_at(grid, x, y))
    @join_lines(left, right)
  }

  for y in grid.side..grid.height by grid.side {
    above = List.filled_by(grid.width, x => piece_at(grid, x, y - 1))
    below = List.filled_by(grid.width, x => piece_at(grid, x, y))
    @join_lines(above, below)
  }
}

// Joins the pieces of two lines of pixels that lie side by side.
fn Forest.join_lines(edit self, near: [u32], far: [u32]) {
  for i in 0..near.size { @join(near[i], far[i]) }
  for i in 1..near.size {
    @join_diagonal(near[i - 1], far[i], near[i], far[i - 1])
    @join_diagonal(near[i], far[i - 1], near[i - 1], far[i])
  }
}

// Joins a and b, which are opposite corners of a square of four pixels. That's seldom needed, since
// they're connected through either of the other corners unless both of those are darker.
fn Forest.join_diagonal(edit self, a: u32, b: u32, corner: u32, other_corner: u32) {
  if min(@levels[a], @levels[b]) > max(@levels[corner], @levels[other_corner]) { @join(a, b) }
}

// Records that two pieces touch, by merging their chains of ancestors in order of level.
fn Forest.join(edit self, a: u32, b: u32) {
  var inner = @leader(a), outer = @leader(b)
  if @levels[inner] < @levels[outer] { swap(edit inner, edit outer) }
  while inner != outer {
    parent = @leader(@links[inner])
    if parent == inner {
      @links[inner] = outer
      return
    }

    if @levels[parent] >= @levels[outer] {
      inner = parent
    } else {
      @links[inner] = outer
      (inner, outer) = (outer, parent)
    }
  }
}

fn Forest.is_leader(self, piece: u32) -> Bool {
  @links[piece] == piece or @levels[@links[piece]] != @levels[piece]
}

// Finds the leader of a piece's region, and shortens the way there for the next search.
fn Forest.leader(edit self, piece: u32) -> u32 {
  var at = piece
  while not @is_leader(at) {
    next = @links[at]
    if not @is_leader(next) { @links[at] = @links[next] }
    at = next
  }

  at
}

const no_piece = u32.max_value()

// Visits every piece after all those that link to it. The links lead back up, so the walk needs no
// stack, and since only one region of each level is unfinished at a time, it needs only 256 sums.
fn Forest.measure(take self, grid: Grid, moments: [List<TileMoments>]) -> Stitched {
  var first_child = List.filled(@links.size, no_piece), next_sibling = copy first_child
  var root: u32 = 0
  for piece, link in @links {
    if link == piece {
      root = link
    } else {
      next_sibling[piece] = replace(edit first_child[link], u32(piece))
    }
  }

  var regions = Regions {}, sums = [Moments(); 256], piece = root
  var region_of = List.filled(@links.size, no_piece)
  loop {
    while first_child[piece] != no_piece {
      child = first_child[piece]
      first_child[piece] = next_sibling[child]
      piece = child
    }

    (level, link) = (@levels[piece], @links[piece])
    sums[level].add(moments_of(grid, moments, piece))
    if @is_leader(piece) {
      finished = replace(edit sums[level], Moments())
      sums[@levels[link]].add(finished)
      region_of[piece] = u32(regions.count())
      regions.push(link, level, finished)
    }

    if piece == root { break }
    piece = link
  }

  for follower in 0..@links.size { region_of[follower] = region_of[@leader(u32(follower))] }
  for edit parent in regions.parents { parent = region_of[parent] }
  Stitched { regions, region_of }
}

fn moments_of(grid: Grid, moments: [List<TileMoments>], piece: u32) -> Moments {
  number = grid.piece_starts.partition_point(first => first <= piece) - 1
  frame = grid.tiles[number].frame
  moments[number][piece - grid.piece_starts[number]].placed(frame.left, frame.top)
}
