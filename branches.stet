// Joins a tile's basins at their saddles, from the highest down.
//
// A branch is the chain of regions whose highest peak is one basin's. It runs from that peak down
// to the level where it joins the branch of a higher peak, which is called its elder. Each level of
// each branch has a rung, which is where its region will be if it has one.

import masks
import cpu/simd
import cpu/simd512
import ./basins { Basin, Saddle, max_basins }
import ./scan { gather }

// The levels of a branch from `top` down to `floor`.
pub data Chain { branch: u16 = 0, top: u8 = 0, floor: u8 = 0 }

// Basins and their branches have the same numbers. A branch's rungs come before its elder's.
pub type Branches {
  pub readonly chains: List<Chain>,  // Each branch that has rungs, in the rungs' order.
  pub readonly rung_count: Size,
  ladders: List<Ladder>,

  // For each basin, the 16 branches that hold it at its floor, one level below that, and so on.
  lineages: List<u32>,
} where lineages.size == 16 * ladders.size
  // Following lineages leads to ever higher peaks, and the highest one's branch has every level.
  claim every at, branch in @lineages { leads_up(at, branch) }
  claim @ladders.is_empty() or floor(@ladders[0]) == 0

spec fn leads_up(at: Int, branch: Int) -> Bool {
  branch < at / 16 or branch == 0 or (branch == at / 16 and at % 16 == 0)
}

// Where a branch's rungs are: its floor, which is its lowest level, in 9 bits, and above that the
// rung that its level 0 would have. They share a word so that one gather reads both.
type Ladder = u32

inline fn floor(ladder: Ladder) -> u32 { ladder & 511 }
inline fn rung(ladder: Ladder, level: u32) -> u32 { (ladder >> 9) - level }

// Where to look for a level in a branch's lineage. If it's deeper, the search goes on from the end.
inline fn depth(ladder: Ladder, level: u32) -> u32 { min(max(floor(ladder), level) - level, 15) }

pub simd fn Branches.new(peaks: [u8], saddles: [Saddle]) -> Branches {
  require peaks.size <= max_basins

  simd512.enable()
  joins = join_basins(peaks.size, saddles)
  var ladders = List.filled(peaks.size, Ladder(0)), rung_count = 0
  var chains = List.filled(peaks.size, Chain {}), chain_count = 0
  for join in joins {
    top = peaks[join.branch]
    ladders[join.branch] = u32(((rung_count + top) << 9) | join.floor)
    rung_count += Int(top) + 1 - join.floor

    // A peak that joins another at its own level has no rungs, so the next chain overwrites it.
    chains[chain_count] = Chain { branch: join.branch, top, floor: u8(min(join.floor, top)) }
    chain_count += Int(join.floor <= top)
  }

  chains.truncate(chain_count)

  // Below its floor, a branch's lineage is its elder's.
  var lineages = List.filled(16 * peaks.size, u32(0))
  for join in reverse joins {
    invariant every at, branch in lineages { leads_up(at, branch) }

    (from, to) = (16 * Int(join.elder), 16 * Int(join.branch))
    drop = u32(join.floor) - floor(ladders[join.elder])
    var elders = [u32(0); 16], lineage = [u32(0); 16]
    for k in 0..16 { elders[k] = lineages[from + k] }
    for k in 0..16 {
      inherited = elders[(max(depths[k], drop) - drop) & 15]
      lineage[k] = if depths[k] == 0 { join.branch } else { inherited }
    }

    prove every k in 0..16 { elders[k] <= join.elder }
    prove every k in 0..16 { leads_up(to + k, lineage[k]) }
    for k in 0..16 { lineages[to + k] = lineage[k] }
  }

  Branches { chains, rung_count, ladders, lineages }
}

const depths: [u32; 16] = [0, 1, 2, 3, 4, 5, 6, 7, 8, 9, 10, 11, 12, 13, 14, 15]

data Join { branch: u16 = 0, elder: u16 = 0, floor: u16 = 0 }

spec fn Join.goes_up(self) -> Bool { @elder < @branch or self == Join {} }

// Each basin links to itself or to a higher one.
spec fn links_go_up(links: [Basin; max_basins]) -> Bool {
  every basin in 0..max_basins { links[basin] <= basin }
}

// Returns where each branch ends, highest first. The last goes down to 0, and is its own elder.
fn join_basins(basin_count: Size, saddles: [Saddle]) -> List<Join> {
  require basin_count <= max_basins
  claim result.size == basin_count and every join in result { join.goes_up() }

  var links = [Basin(0); max_basins]
  for basin in 0..basin_count { links[basin] = u16(basin) }

  var joins = List.filled(basin_count, Join {}), count = 0, open = [Saddle {}; 128]
  for batch in saddles.chunks(open.size) {
    // Each join has to wait for the one before, so the searching is mostly done first, where it can
    // overlap. Whether two basins are joined already can't be predicted, so both loops write their
    // item either way, and only count it if it's needed.
    var open_count = 0
    for saddle in batch {
      (one, other) = (links[links[links[saddle.one]]], links[links[links[saddle.other]]])
      links[saddle.one] = one
      links[saddle.other] = other
      open[open_count] = Saddle { one, other, level: saddle.level }
      open_count += Int(one != other)
    }

    for saddle in open[..open_count] {
      // The next join's slot may hold a join that wasn't needed.
      invariant every i, join in joins { i == count or join.goes_up() }

      (one, other) = (leader(edit links, saddle.one), leader(edit links, saddle.other))
      (elder, branch) = (min(one, other), max(one, other))
      links[branch] = elder
      joins[count] = Join { branch, elder, floor: u16(saddle.level) + 1 }
      count += Int(one != other)
    }
  }

  joins[count] = Join {}
  joins
}

inline fn leader(edit links: [Basin; max_basins], basin: Basin) -> Basin {
  proved require links_go_up(links)
  claim links_go_up(links)

  var at: Basin = links[links[basin]]
  while links[at] != at {
    decreases at

    next = links[links[at]]
    links[at] = next
    at = next
  }

  at
}

// Returns the branch that holds a basin's peak at some level.
pub inline fn Branches.branch_at(self, basin: u16, level: u8) -> u32 {
  var branch = u32(basin)
  loop {
    decreases branch

    branch = @lineages[16 * Int(branch) + depth(@ladders[branch], level)]
    if level >= floor(@ladders[branch]) { return branch }
  }
}

// Returns the branch that holds a chain just below its floor. That's its own, if it was cut short.
pub inline fn Branches.below(self, chain: Chain) -> u32 {
  @lineages[16 * Int(chain.branch) + Int(chain.floor == floor(@ladders[chain.branch]))]
}

inline fn Branches.rung_at(self, basin: u16, level: u8) -> u32 {
  @rung_on(@branch_at(basin, level), level)
}

pub inline fn Branches.rung_on(self, branch: u32, level: u8) -> u32 {
  rung(@ladders[branch], level)
}

// Returns `rung_at` for each pixel.
pub simd fn Branches.rungs(self, basin_of: [u16], levels: [u8]) -> List<u32> {
  require basin_of.size == levels.size <= 1 << 16
  claim result.size == levels.size

  simd.enable_gathers()
  simd512.enable()
  (ladders, lineages) = (@ladders[..], @lineages[..])
  var rungs = List<u32>(), unfinished = List.filled(levels.size / 64 + 1, u64(0)), at: Size = 0
  rungs.reserve_exact(levels.size)
  while at + 64 <= levels.size {
    var basin = [u32(0); 64], level = [u32(0); 64], slot = [u32(0); 64], found = [u32(0); 64]
    for k in 0..64 { (basin[k], level[k]) = (basin_of[at + k], levels[at + k]) }
    own = gather(ladders, basin)
    for k in 0..64 {
      slot[k] = 16 * u32(basin_of[at + k]) + depth(own[k], level[k])
    }

    branch = gather(lineages, slot)
    ladder = gather(ladders, branch)

    // A pixel that lies below the end of the lineage holds the branch there, for the loop below.
    for k in 0..64 {
      on_branch = rung(ladder[k], level[k])
      found[k] = if level[k] < floor(ladder[k]) { branch[k] } else { on_branch }
    }

    unfinished[at / 64] = masks.bitmask_x64(k => level[k] < floor(ladder[k]))
    rungs.extend(found)
    at += 64
  }

  for pixel in scan.set_bits(unfinished) {
    rungs[pixel] = @rung_at(u16(rungs[pixel]), levels[pixel])
  }

  for pixel in at..levels.size { rungs.push(@rung_at(basin_of[pixel], levels[pixel])) }
  rungs
}
