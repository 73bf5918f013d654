// Divides a tile into basins. A basin is a peak and all the pixels whose slopes lead up to it.

import ./relief { Relief, TileSide, margin, steps }
import ./relief { east, north, north_east, north_west, south, south_east, south_west, west }
import ./scan

// No two peaks touch, so a tile has at most 2^14.
pub const max_basins = 1 << 14

pub type Basin = u16 where it < max_basins

const unknown = u16.max_value()

// Basins are numbered from the highest peak down.
pub data Basins {
  peaks: List<u8>,      // The level of each basin's peak.
  basin_of: List<u16>,  // For each of the relief's cells.
}

pub simd fn Basins.new(land: Relief) -> Basins {
  claim result.basin_of.size == land.levels.size

  (area, start) = (land.frame.area(), margin(land.frame.width))
  levels = land.levels[start..]
  in_order = scan.positions(land.slopes[start..start + area], slope => slope == 0)
  peak_pixels = highest_first(in_order, 0, pixel => levels[pixel])
  var basin_of = List.filled(land.levels.size, unknown)
  for basin, pixel in peak_pixels { basin_of[start + pixel] = u16(basin) }

  // Most climbs are short, so a few sweeps leave little to follow a pixel at a time.
  sweep(land, edit basin_of, start, 32)
  sweep(land, edit basin_of, start + (area - 1) / 32 * 32, -32)
  sweep(land, edit basin_of, start, 32)
  for pixel in scan.positions(basin_of[start..start + area], basin => basin == unknown) {
    climb(land, edit basin_of, start + pixel)
  }

  Basins { peaks: peak_pixels.map(pixel => levels[pixel]), basin_of }
}

// Gives each pixel the basin of the neighbour that it slopes up to. Each 32 are stored only after
// the next 32 are read, since a load that overlapped a fresh store would stall.
simd fn sweep(land: Relief, edit basin_of: [u16], from: Size, step: Int) {
  require basin_of.size == land.slopes.size

  (slopes, width) = (land.slopes[..], land.frame.width)
  var at = from, basins = basins_uphill(slopes, basin_of, width, from)
  for _ in 0..land.frame.area().ceil_div(32) {
    next = basins_uphill(slopes, basin_of, width, at + step)
    edit row = basin_of[at..at + 32]
    for k in 0..32 { row[k] = basins[k] }
    (at, basins) = (at + step, next)
  }
}

// Returns the basins that the 32 cells from `at` slope up to.
inline fn basins_uphill(slopes: [u8], basin_of: [u16], width: TileSide, at: Size) -> [u16; 32] {
  require width < at, at + width + 33 <= slopes.size, basin_of.size == slopes.size

  var bits = [u16(0); 32], basins = [u16(0); 32]
  for k in 0..32 { bits[k] = slopes[at + k] }
  for k in 0..32 { basins[k] = basin_of[at + k] }
  follow(bits, east, basin_of, at + 1, edit basins)
  follow(bits, north_east, basin_of, at - width + 1, edit basins)
  follow(bits, north, basin_of, at - width, edit basins)
  follow(bits, north_west, basin_of, at - width - 1, edit basins)
  follow(bits, west, basin_of, at - 1, edit basins)
  follow(bits, south_west, basin_of, at + width - 1, edit basins)
  follow(bits, south, basin_of, at + width, edit basins)
  follow(bits, south_east, basin_of, at + width + 1, edit basins)
  basins
}

inline fn follow(slopes: [u16; 32], bit: u16, basin_of: [u16], at: Size, edit basins: [u16; 32]) {
  require at + 32 <= basin_of.size

  for k in 0..32 {
    near = basin_of[at + k]
    basins[k] = if slopes[k] == bit { near } else { basins[k] }
  }
}

// Follows the slopes from a cell to one whose basin is known, and gives that to all on the way.
inline fn climb(land: Relief, edit basin_of: [u16], from: Size) {
  require from < basin_of.size, basin_of.size == land.levels.size

  (slopes, offsets) = (land.slopes[..], steps(land.frame.width))
  var top = from
  while basin_of[top] == unknown {
    decreases (255 - land.levels[top], top)

    top += offsets[slopes[top].trailing_zeros()]
  }

  var at = from
  while at != top {
    decreases (255 - land.levels[at], at)

    basin_of[at] = basin_of[top]
    at += offsets[slopes[at].trailing_zeros()]
  }
}

// Two basins that are in one region at this level and below.
pub data Saddle { one: Basin = 0, other: Basin = 0, level: u8 = 0 }

// Returns enough saddles to make every join between basins, highest first.
pub simd fn Basins.saddles(self, land: Relief) -> List<Saddle> {
  (start, offsets) = (margin(land.frame.width), steps(land.frame.width))
  pixels = scan.positions(land.hills[start..start + land.frame.area()], hills => {
    (hills & (hills -% 1)) != 0
  })

  (levels, hills_of, basin_of) = (land.levels[start..], land.hills[start..], @basin_of[..])
  var counts = [0; 256]
  for pixel in pixels { counts[levels[pixel]] += hills_of[pixel].count_ones() - 1 }

  var saddles = List.filled(counts.sum(), Saddle {}), slots = starts_from_highest(counts)
  for pixel in pixels {
    level = levels[pixel]
    var hills = hills_of[pixel], slot = slots[level]
    one: Basin = basin_of[start + pixel + offsets[hills.trailing_zeros()]]
    hills &= hills - 1
    while hills != 0 {
      other = basin_of[start + pixel + offsets[hills.trailing_zeros()]]
      saddles[slot] = Saddle { one, other, level }
      slot += 1
      hills &= hills - 1
    }

    slots[level] = slot
  }

  saddles
}

// A counting sort. `blank` can be any item.
inline fn highest_first<T: Plain>(items: [T], blank: T, level_of: fn(T) -> u8) -> List<T> {
  var counts = [0; 256]
  for item in items { counts[level_of(item)] += 1 }

  var sorted = List.filled(items.size, blank), slots = starts_from_highest(counts)
  for item in items {
    level = level_of(item)
    slot = slots[level]
    slots[level] = slot + 1
    sorted[slot] = item
  }

  sorted
}

// Returns where each level's items start in such a sort, given how many it has.
fn starts_from_highest(counts: [Int; 256]) -> [Int; 256] {
  var starts = [0; 256], total = 0
  for level in reverse 0..256 {
    starts[level] = total
    total += counts[level]
  }

  starts
}
