// The sums over a region's pixels that give its area and elongation. They're exact integers, so the
// order in which pixels and children are added never changes a result.

import ./picture { Offset }

// The moments of some pixels of one tile, measured from its corner. A tile is at most 256 pixels
// on a side, so they fit in 32 bits.
pub data TileMoments { area: u32 = 0, sum_x: u32 = 0, sum_y: u32 = 0, sum_squares: u32 = 0 }

// The moments of up to 128 pixels of a tile, packed so that one addition adds all four. From the
// top, they're the area, and the sums of x, y and x² + y² in 15, 15 and 24 bits.
pub type Tally { packed: Int } where 0 <= packed < 129 << 54
  // No sum is more than its pixels could give, so it can't run into the field above.
  claim sum_x_in(@packed) <= 255 * area_in(@packed)
  claim sum_y_in(@packed) <= 255 * area_in(@packed)
  claim sum_squares_in(@packed) <= 2 * 255 * 255 * area_in(@packed)

spec fn area_in(packed: Int) -> Int { packed / (1 << 54) }
spec fn sum_x_in(packed: Int) -> Int { packed / (1 << 39) % (1 << 15) }
spec fn sum_y_in(packed: Int) -> Int { packed / (1 << 24) % (1 << 15) }
spec fn sum_squares_in(packed: Int) -> Int { packed % (1 << 24) }

const of_columns: [Int; 256] = packed_columns()

fn packed_columns() -> [Int; 256] {
  var columns = [0; 256]
  for x in 0..256 { columns[x] = (1 << 54) + (x << 39) + x * x }
  columns
}

pub inline fn Tally.empty() -> Tally { Tally { packed: 0 } }

pub inline fn Tally.of_pixel(x: u8, y: u8) -> Tally {
  claim TileMoments(result).area == 1
  claim TileMoments(result).sum_x == x and TileMoments(result).sum_y == y
  claim TileMoments(result).sum_squares == x * x + y * y

  Tally { packed: of_columns[x] + ((Int(y) << 24) + Int(y) * y) }
}

// Returns none if the two have too many pixels for one tally.
pub inline fn Tally.plus(self, other: Tally) -> Tally? {
  claim (result is not none) == (TileMoments(self).area + TileMoments(other).area <= 128)
  claim if result is some(sum) {
    TileMoments(sum).is_sum(TileMoments(self), TileMoments(other))
  }

  packed = @packed + other.packed
  if packed < 129 << 54 { Tally { packed } } else { none }
}

pub inline fn TileMoments.new(tally: Tally) -> TileMoments {
  TileMoments {
    area: u32(tally.packed >> 54),
    sum_x: u32((tally.packed >> 39) & 0x7fff),
    sum_y: u32((tally.packed >> 24) & 0x7fff),
    sum_squares: u32(tally.packed & 0xff_ffff),
  }
}

pub spec fn TileMoments.is_sum(self, one: TileMoments, other: TileMoments) -> Bool {
  @area == one.area + other.area
    and @sum_x == one.sum_x + other.sum_x
    and @sum_y == one.sum_y + other.sum_y
    and @sum_squares == one.sum_squares + other.sum_squares
}

// Adds a region that shares no pixel with this one.
pub fn TileMoments.add(edit self, other: TileMoments) {
  claim @is_sum(old self, other)

  @area += other.area
  @sum_x += other.sum_x
  @sum_y += other.sum_y
  @sum_squares += other.sum_squares
}

// The area times the inertia of the pixels' centres.
pub inline fn TileMoments.spread(self) -> Int {
  claim result == @area * @sum_squares - @sum_x * @sum_x - @sum_y * @sum_y

  Int(@area) * @sum_squares - Int(@sum_x) * @sum_x - Int(@sum_y) * @sum_y
}

pub inline fn TileMoments.elongation(self) -> F64 { elongation_of(@area, @spread()) }

// Returns the same moments measured from the picture's corner, given where the tile's is.
pub inline fn TileMoments.placed(self, left: Offset, top: Offset) -> Moments {
  claim result.area == @area
  claim result.sum_x == @sum_x + left * @area and result.sum_y == @sum_y + top * @area

  // A shape is as elongated in one tile as in another.
  claim result.area * result.sum_squares - result.sum_x * result.sum_x - result.sum_y * result.sum_y
    == @area * @sum_squares - @sum_x * @sum_x - @sum_y * @sum_y

  Moments {
    area: @area,
    sum_x: @sum_x + left * @area,
    sum_y: @sum_y + top * @area,
    sum_squares: i128(left * left + top * top) * @area
      + 2 * (left * @sum_x + top * @sum_y)
      + @sum_squares,
  }
}

pub data Moments {
  area: Int = 0,
  sum_x: Int = 0,
  sum_y: Int = 0,
  sum_squares: i128 = 0,  // Of x² + y², which passes 2^63 in a row of three million pixels.
}

// Returns the area and elongation of each region in a tree whose children come before their
// parents. `each_part` visits the parts of the picture, with the smallest region that holds each.
pub inline fn measure_tree(
  parents: [u32],
  each_part: fn(fn(u32, Moments)),
) -> (List<u32>, List<F64>) {
  // There can be a region for nearly every pixel, so this sums one moment at a time to save memory.
  areas = totals(parents, each_part, u32(0), part => u32(part.area))
  var spreads = totals(parents, each_part, i128(0), part => part.sum_squares)
  for i, sum in totals(parents, each_part, 0, part => part.sum_x) {
    spreads[i] = spreads[i] * areas[i] - i128(sum) * sum
  }

  for i, sum in totals(parents, each_part, 0, part => part.sum_y) { spreads[i] -= i128(sum) * sum }
  elongations = List.filled_by(areas.size, i => elongation_of(areas[i], spreads[i]))
  (areas, elongations)
}

inline fn totals<N: Addable>(
  parents: [u32],
  each_part: fn(fn(u32, Moments)),
  zero: N,
  moment: fn(Moments) -> N,
) -> List<N> {
  var sums = List.filled(parents.size, zero)
  each_part((region, part) => { sums[region] += moment(part) })
  for child, parent in parents[..sums.size - 1] { sums[parent] += sums[child] }
  sums
}

// Returns 12 I / area², where I is the moment of inertia about the region's centre, with each pixel
// taken as a unit square. For a rectangle that's length / width + width / length. Unlike the ratio
// of an ellipse's axes, it stays high for a flake that curls or branches.
//
// `spread` is the area times the inertia of the pixels' centres. Each square has another 1/6.
inline fn elongation_of(area: u32, spread: i128) -> F64 {
  squared = i128(area) * area
  nearest_float(12 * spread + 2 * squared, squared * area)
}

// Returns the float that's nearest to a fraction. Rounding its two parts first could move a region
// that's exactly at a limit to the wrong side of it.
inline fn nearest_float(numerator: i128, denominator: i128) -> F64 {
  are_exact = 0 <= numerator <= 1 << 53 and 0 <= denominator <= 1 << 53
  if are_exact { return F64(Int(numerator)) / F64(Int(denominator)) }
  by_long_division(numerator, denominator)
}

// An elongation is more than 1, so 64 binary places are more than a float has. They're found 32 at
// a time, since an area's cube has up to 94 bits.
fn by_long_division(numerator: i128, denominator: i128) -> F64 {
  var quotient = numerator / denominator, rest = numerator % denominator
  for _ in 0..2 {
    quotient = quotient * (1 << 32) + rest * (1 << 32) / denominator
    rest = rest * (1 << 32) % denominator
  }

  // An odd last place stands for what's left over, so that this can't be taken for a tie.
  if rest != 0 and quotient % 2 == 0 { quotient += 1 }
  F64(quotient) / F64(1 << 32) / F64(1 << 32)
}
