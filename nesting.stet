// Finds how the bright regions of one tile nest.

import hint
import ./basins { Basins }
import ./branches { Branches }
import ./picture { Picture }
import ./relief { Frame, Relief, margin }
import ./scan

// Regions are numbered so that a child comes before its parent. The last is the whole tile, which
// is its own parent.
pub data Nesting {
  parents: List<u16>,
  levels: List<u8>,
  region_of: List<u16>,  // For each pixel, the smallest region that holds it.
}

pub simd fn Nesting.new(micrograph: Picture, frame: Frame) -> Nesting {
  land = Relief(micrograph, frame)
  basins = Basins(land)
  branches = Branches(basins.peaks, basins.saddles(land))
  start = margin(frame.width)
  pixels = land.levels[start..start + frame.area()]
  rungs = branches.rungs(basins.basin_of[start..start + frame.area()], pixels)

  // A rung has a region if some pixel is on it.
  var on_rung = mark(rungs, pixels, branches.rung_count)
  used = scan.positions(on_rung, mark => mark != 0)
  var levels = List.filled(used.size, u8(0))
  for region, rung in used {
    levels[region] = ~u8.wrap(replace(edit on_rung[rung], u16(region)))
  }

  // A region's parent is the next on its branch, unless it's the last there.
  var parents = List.filled_by(used.size, region => u16(min(region + 1, used.size - 1)))
  var end = used.size
  for branch in reverse branches.order {
    (peak, floor) = (basins.peaks[branch], branches.floor(branch))
    if peak < floor { continue }
    if floor > 0 {
      parents[end - 1] = on_rung[branches.rung_at(branch, u8(floor - 1))]
    }

    end = on_rung[branches.rung_at(branch, peak)]
  }

  Nesting { parents, levels, region_of: look_up(on_rung, rungs) }
}

fn mark(rungs: [u32], levels: [u8], rung_count: Size) -> List<u16> {
  require rungs.size == levels.size

  hint.no_inline()
  var marks = List.filled(rung_count, u16(0))
  for pixel, rung in rungs { marks[rung] = ~u16(levels[pixel]) }
  marks
}

simd fn look_up(items: [u16], indexes: [u32]) -> List<u16> {
  hint.no_inline()
  indexes.map(index => items[index])
}
