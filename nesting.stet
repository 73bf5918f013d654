// Finds how the bright regions of one tile nest.
//
// Most of a tile's regions touch no other tile. Those are whole. The rest are pieces, which
// seams.stet joins into regions.

import cpu/simd
import cpu/simd512
import ./basins { Basins }
import ./branches { Branches, Chain }
import ./checks
import ./picture { Picture }
import ./relief { Frame, Relief, margin }
import ./scan { gather }

// The whole regions are numbered first and then the pieces, each before its parent. The last piece
// is all of the tile, and is its own parent.
pub type Nesting {
  pub readonly frame: Frame,
  pub readonly whole_count: Size,
  pub readonly parents: List<u16>,
  pub readonly levels: List<u8>,
  pub readonly region_of: List<u16>,  // For each pixel, the smallest region that holds it.
}
  where whole_count < parents.size <= 1 << 16
    and levels.size == parents.size
    and region_of.size == frame.width * frame.height
  claim checks.is_nested(@parents, @levels)
  claim every region in @region_of { region < @parents.size }

pub fn Nesting.piece_count(self) -> Size { @parents.size - @whole_count }

// The smallest region that holds a pixel of the picture.
pub spec fn Nesting.region_at(self, x: Int, y: Int) -> Int {
  opaque

  claim 0 <= result < @parents.size

  @region_of.get((y - @frame.top) * @frame.width + x - @frame.left) else 0
}

// Returns the regions of a row's pixels. The tile's top row is 0.
pub inline fn Nesting.row(self, y: Int) -> [u16] {
  require 0 <= y < @frame.height
  claim result.size == @frame.width
  claim every x, region in result { region == @region_at(@frame.left + x, @frame.top + y) }

  @region_of.chunk(y, @frame.width)
}

// For a loop over the rows, which would otherwise wait for memory at the start of each page.
pub inline fn Nesting.prefetch_below(self, y: Int) {
  for x in 0..@frame.width by 32 { @region_of.prefetch((y + 4) * @frame.width + x) }
}

pub simd fn Nesting.new(micrograph: Picture, frame: Frame) -> Nesting {
  require frame.left + frame.width <= micrograph.width,
    frame.top + frame.height <= micrograph.height
  claim terminates
  claim result.frame == frame and result.shows(micrograph)

  land = Relief(micrograph, frame)
  basins = Basins(land)
  branches = Branches(basins.peaks, basins.saddles(land))
  start = margin(frame.width)
  pixels = land.levels[start..start + frame.area()]
  basin_of = basins.basin_of[start..start + frame.area()]
  rungs = branches.rungs(basin_of, pixels)

  // A rung has a region if some pixel is on it. Its mark is then replaced by the region's number.
  var on_rung = mark(rungs, pixels, branches.rung_count)

  // For each branch, the level above its highest piece, or 0 if it has none. All of the tile always
  // counts as a piece, so that the tree's root comes from the pieces even if there's only one tile.
  var whole_from = List.filled(basins.peaks.size, u16(0))
  whole_from[0] = u16(on_rung.last_where(mark => mark != 0) else panic("a tile has pixels"))
  each_pixel_beside_a_seam(frame, micrograph, pixel => {
    edit lowest = whole_from[branches.branch_at(basin_of[pixel], pixels[pixel])]
    lowest = max(lowest, u16(pixels[pixel]) + 1)
  })

  (whole, pieces) = split_chains(branches, edit whole_from)
  (used, whole_count) = used_rungs(branches, pieces, edit on_rung)
  var levels = List.filled(used.size, u8(0))
  for region, rung in used {
    levels[region] = u8(replace(edit on_rung[rung], u16(region)) - 1)
  }

  // A region's parent is the next on its chain, unless it's the last there.
  var parents = List.filled(used.size, u16(used.size - 1))
  for region, edit parent in parents[..u16(used.size - 1)] { parent = u16(region + 1) }
  link_chains(branches, whole, on_rung, edit parents[..whole_count])
  link_chains(branches, pieces, on_rung, edit parents)
  region_of = look_up(on_rung, rungs)
  if not checks.nests(parents, levels) or not checks.all_below(region_of, parents.size) {
    panic("a tile's regions don't form a tree")
  }

  tile = Nesting { frame, whole_count, parents, levels, region_of }
  if not tile.fits(micrograph) { panic("a tile's regions don't fit its pixels") }
  tile
}

// Each pixel's region has that pixel's inverted level, and equal neighbours have the same region.
pub spec fn Nesting.shows(self, micrograph: Picture) -> Bool {
  every y in @frame.top..@frame.top + @frame.height { @shows_row(micrograph, y) }
}

// The same for one row. Each of its pixels is compared with the neighbours in it and below it.
pub spec fn Nesting.shows_row(self, micrograph: Picture, y: Int) -> Bool {
  every x in @frame.left..@frame.left + @frame.width {
    @levels[@region_at(x, y)] == 255 - micrograph.grey(x, y)
      and @joins(micrograph, x, y, x + 1, y)
      and @joins(micrograph, x, y, x - 1, y + 1)
      and @joins(micrograph, x, y, x, y + 1)
      and @joins(micrograph, x, y, x + 1, y + 1)
  }
}

pub spec fn Nesting.joins(
  self,
  micrograph: Picture,
  x: Int,
  y: Int,
  near_x: Int,
  near_y: Int,
) -> Bool {
  if @frame.holds(near_x, near_y) and micrograph.grey(x, y) == micrograph.grey(near_x, near_y) {
    @region_at(x, y) == @region_at(near_x, near_y)
  }
}

// Checks `shows`.
simd fn Nesting.fits(self, micrograph: Picture) -> Bool {
  require @frame.left + @frame.width <= micrograph.width,
    @frame.top + @frame.height <= micrograph.height
  claim if result { @shows(micrograph) }

  simd512.enable()
  Frame { left, top, width, height } = @frame
  levels = @levels.map(level => u32(level))
  for y in 0..height {
    (greys, regions) = (micrograph.run(left, top + y, width), @row(y))
    last = width - 1
    if not checks.have_levels(greys, regions, levels) { return false }
    if not checks.equals_agree(greys[..last], regions[..last], greys[1..], regions[1..]) {
      return false
    }

    if y + 1 < height {
      (greys_below, below) = (micrograph.run(left, top + y + 1, width), @row(y + 1))
      agrees = checks.equals_agree(greys[1..], regions[1..], greys_below[..last], below[..last])
        and checks.equals_agree(greys, regions, greys_below, below)
        and checks.equals_agree(greys[..last], regions[..last], greys_below[1..], below[1..])
      if not agrees { return false }
    }
  }

  true
}

inline fn each_pixel_beside_a_seam(frame: Frame, picture: Picture, visit: fn(Int)) {
  for x in 0..frame.width {
    if frame.top > 0 { visit(x) }
    if frame.top + frame.height < picture.height { visit(frame.area() - frame.width + x) }
  }

  for y in 0..frame.height {
    if frame.left > 0 { visit(y * frame.width) }
    if frame.left + frame.width < picture.width { visit((y + 1) * frame.width - 1) }
  }
}

// Returns the chains of whole regions, and the chains of pieces. A piece's parent is a piece too.
fn split_chains(branches: Branches, edit whole_from: [u16]) -> (List<Chain>, List<Chain>) {
  var whole = List<Chain>(), pieces = List<Chain>()
  whole.reserve_exact(branches.chains.size)
  for chain in branches.chains {
    cut = whole_from[chain.branch]
    if cut == 0 {
      whole.push(chain)
      continue
    }

    if cut <= chain.top { whole.push(Chain { ..chain, floor: u8(cut) }) }
    pieces.push(Chain { ..chain, top: u8(cut - 1) })
    if chain.floor > 0 {
      edit lowest = whole_from[branches.below(chain)]
      lowest = max(lowest, chain.floor)
    }
  }

  (whole, pieces)
}

// Returns the marked rungs with the pieces' last, and how many come before those.
simd fn used_rungs(branches: Branches, pieces: [Chain], edit marks: [u32]) -> (List<u32>, Size) {
  claim result.1 <= result.0.size

  // The pieces' marks are lifted while the others are found.
  var lifted = List<(u32, u32)>()
  for chain in pieces {
    first = branches.rung_on(chain.branch, chain.top)
    for rung in first..=first + (chain.top - chain.floor) {
      if marks[rung] != 0 { lifted.push((u32(rung), replace(edit marks[rung], 0))) }
    }
  }

  var used = scan.positions(marks, mark => mark != 0)
  whole_count = used.size
  for (rung, mark) in lifted {
    used.push(rung)
    marks[rung] = mark
  }

  (used, whole_count)
}

// Sets the parent of each chain's last region. The last chain's is the last of `parents`.
fn link_chains(branches: Branches, chains: [Chain], on_rung: [u32], edit parents: [u16]) {
  var end = parents.size
  for chain in reverse chains {
    if chain.floor > 0 {
      parents[end - 1] = u16(on_rung[branches.rung_on(branches.below(chain), chain.floor - 1)])
    }

    end = on_rung[branches.rung_on(chain.branch, chain.top)]
  }
}

// Returns one more than the level of each rung that has a pixel on it, and 0 for the others.
fn mark(rungs: [u32], levels: [u8], rung_count: Size) -> List<u32> {
  require rungs.size == levels.size

  var marks = List.filled(rung_count, u32(0))
  for pixel, rung in rungs { marks[rung] = u16(levels[pixel]) + 1 }
  marks
}

// Returns the region on each pixel's rung.
simd fn look_up(on_rung: [u32], rungs: [u32]) -> List<u16> {
  claim result.size == rungs.size

  simd.enable_gathers()
  simd512.enable()
  var regions = List<u16>(), at: Size = 0
  regions.reserve_exact(rungs.size)
  while at + 16 <= rungs.size {
    var some_rungs = [u32(0); 16], narrow = [u16(0); 16]
    for k in 0..16 { some_rungs[k] = rungs[at + k] }
    found = gather(on_rung, some_rungs)
    for k in 0..16 { narrow[k] = u16(found[k]) }
    regions.prefetch(at + 512)
    regions.extend(narrow)
    at += 16
  }

  for rung in rungs[at..] { regions.push(u16(on_rung[rung])) }
  regions
}
