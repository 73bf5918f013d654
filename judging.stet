// Asks a caller's own test about each region.

import parallel
import ./full_tree { FullTree, Region }
import ./nesting { Nesting }

// Asks `keeps` about every region, on all cores.
pub fn judge(full: FullTree, keeps: pure fn(Region) -> Bool) -> List<Bool> {
  claim result.size == full.count()
  claim every number, is_kept in result { is_kept == keeps(full.described(number)) }

  var is_kept = List.filled(full.count(), false)
  parallel.parts(edit is_kept, full.grid.whole_starts, (tile, edit part) => {
    judge_tile(full, tile, keeps, edit part)
  })

  judge_crossing(full, keeps, edit is_kept[full.grid.whole_count()..])
  is_kept
}

fn judge_crossing(full: FullTree, keeps: pure fn(Region) -> Bool, edit is_kept: [Bool]) {
  require is_kept.size == full.crossing.count()
  claim every place, kept in is_kept {
    kept == keeps(full.described(full.grid.whole_count() + place))
  }

  is_kept.parallel_chunks(1 << 14, (start, edit part) => {
    judge_run(full, start, keeps, edit part)
  })
}

// Judges the crossing regions from `start`.
fn judge_run(full: FullTree, start: Size, keeps: pure fn(Region) -> Bool, edit is_kept: [Bool]) {
  require start + is_kept.size <= full.crossing.count()
  spec first = full.grid.whole_count() + start
  claim every i, kept in is_kept { kept == keeps(full.described(first + i)) }

  for i in 0..is_kept.size {
    region = full.crossing_region(start + i)
    is_kept[i] = keeps(region)
  }
}

fn judge_tile(full: FullTree, tile: Int, keeps: pure fn(Region) -> Bool, edit is_kept: [Bool]) {
  require 0 <= tile < full.grid.tiles.size, is_kept.size == full.grid.tiles[tile].whole_count
  claim every i, kept in is_kept {
    kept == keeps(full.described(full.grid.whole_starts[tile] + i))
  }

  (areas, elongations) = full.shapes[tile].all()
  Nesting { parents, levels, .. } = full.grid.tiles[tile]
  numbers = full.numbers(tile)
  for i in 0..is_kept.size {
    parent = Int(numbers[parents[i]])
    region = Region { level: levels[i], area: areas[i], elongation: elongations[i], parent }
    proof full.tile_agrees(tile, i)
    is_kept[i] = keeps(region)
  }
}
