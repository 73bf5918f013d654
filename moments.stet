// The sums over a region's pixels that give its area and elongation. They're exact integers, so the
// order in which pixels and children are added never changes a result.

import ./picture { Offset }

// The moments of some pixels of one tile, measured from its corner. A tile is at most 256 pixels
// on a side, so they fit in 32 bits.
pub data TileMoments { area: u32 = 0, sum_x: u32 = 0, sum_y: u32 = 0, sum_squares: u32 = 0 }

// The moments of up to 128 pixels of a tile, packed so that one addition adds all four. From the
// top, they're the area, and the sums of x, y and x² + y² in 15, 15 and 24 bits.
pub type Tally = Int where 0 <= it < 129 << 54

pub inline fn tally_of_column(x: u8) -> Int { (1 << 54) + (Int(x) << 39) + Int(x) * x }

// A pixel's tally is the sum of its column's and its row's.
pub inline fn tally_of_row(y: u8) -> Int { (Int(y) << 24) + Int(y) * y }

pub inline fn TileMoments.new(tally: Tally) -> TileMoments {
  TileMoments {
    area: u32(tally >> 54),
    sum_x: u32((tally >> 39) & 0x7fff),
    sum_y: u32((tally >> 24) & 0x7fff),
    sum_squares: u32(tally & 0xff_ffff),
  }
}

// Adds a region that shares no pixel with this one.
pub fn TileMoments.add(edit self, other: TileMoments) {
  @area += other.area
  @sum_x += other.sum_x
  @sum_y += other.sum_y
  @sum_squares += other.sum_squares
}

// The area times the inertia of the pixels' centres.
pub inline fn TileMoments.spread(self) -> Int {
  Int(@area) * @sum_squares - Int(@sum_x) * @sum_x - Int(@sum_y) * @sum_y
}

pub inline fn TileMoments.elongation(self) -> F64 { elongation_of(@area, @spread()) }

// Returns the same moments measured from the picture's corner, given where the tile's is.
pub inline fn TileMoments.placed(self, left: Offset, top: Offset) -> Moments {
  Moments {
    area: @area,
    sum_x: @sum_x + left * @area,
    sum_y: @sum_y + top * @area,
    sum_squares: i128(left * left + top * top) * @area
      + 2 * (left * @sum_x + top * @sum_y)
      + @sum_squares,
  }
}

pub data Moments {
  area: Int = 0,
  sum_x: Int = 0,
  sum_y: Int = 0,
  sum_squares: i128 = 0,  // Of x² + y², which passes 2^63 in a row of three million pixels.
}

// Returns the area and elongation of each region in a tree whose children come before their
// parents. `each_part` visits the parts of the picture, with the smallest region that holds each.
pub inline fn measure_tree(
  parents: [u32],
  each_part: fn(fn(u32, Moments)),
) -> (List<u32>, List<F64>) {
  // There can be a region for nearly every pixel, so this sums one moment at a time to save memory.
  areas = totals(parents, each_part, u32(0), part => u32(part.area))
  var spreads = totals(parents, each_part, i128(0), part => part.sum_squares)
  for i, sum in totals(parents, each_part, 0, part => part.sum_x) {
    spreads[i] = spreads[i] * areas[i] - i128(sum) * sum
  }

  for i, sum in totals(parents, each_part, 0, part => part.sum_y) { spreads[i] -= i128(sum) * sum }
  elongations = List.filled_by(areas.size, i => elongation_of(areas[i], spreads[i]))
  (areas, elongations)
}

inline fn totals<N: Addable>(
  parents: [u32],
  each_part: fn(fn(u32, Moments)),
  zero: N,
  moment: fn(Moments) -> N,
) -> List<N> {
  var sums = List.filled(parents.size, zero)
  each_part((region, part) => { sums[region] += moment(part) })
  for child, parent in parents[..sums.size - 1] { sums[parent] += sums[child] }
  sums
}

// Returns 12 I / area², where I is the moment of inertia about the region's centre, with each pixel
// taken as a unit square. For a rectangle that's length / width + width / length. Unlike the ratio
// of an ellipse's axes, it stays high for a flake that curls or branches.
//
// `spread` is the area times the inertia of the pixels' centres. Each square has another 1/6.
inline fn elongation_of(area: u32, spread: i128) -> F64 {
  squared = i128(area) * area
  to_float(12 * spread + 2 * squared) / to_float(squared * area)
}

// Both ways round to the nearest float, and the first is much faster.
inline fn to_float(number: i128) -> F64 {
  if Int.of(number) is some(narrow) { F64(narrow) } else { F64(number) }
}
