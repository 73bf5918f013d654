// The sums over a region's pixels that give its area and elongation. They're exact integers, so the
// order in which pixels and children are added never changes a result.

// The moments of some pixels of one tile, measured from its corner. A tile is at most 256 pixels
// on a side, so they fit in 32 bits.
pub data TileMoments { area: u32 = 0, sum_x: u32 = 0, sum_y: u32 = 0, sum_squares: u32 = 0 }

pub fn TileMoments.add_pixel(edit self, x: u8, y: u8) {
  @add(TileMoments { area: 1, sum_x: x, sum_y: y, sum_squares: u32(x) * x + u32(y) * y })
}

// Adds a region that shares no pixel with this one.
pub fn TileMoments.add(edit self, other: TileMoments) {
  @area += other.area
  @sum_x += other.sum_x
  @sum_y += other.sum_y
  @sum_squares += other.sum_squares
}

// Returns the same moments measured from the picture's corner, given where the tile's is.
pub fn TileMoments.placed(self, left: Int, top: Int) -> Moments {
  Moments {
    area: @area,
    sum_x: @sum_x + left * @area,
    sum_y: @sum_y + top * @area,
    sum_squares: i128(left * left + top * top) * @area
      + 2 * (left * @sum_x + top * @sum_y)
      + @sum_squares,
  }
}

pub type Moments {
  pub readonly area: Int = 0,
  sum_x: Int = 0,
  sum_y: Int = 0,
  sum_squares: i128 = 0,  // Of x² + y², which passes 2^63 in a row of three million pixels.
}

pub fn Moments.new() -> Moments { Moments {} }

// Adds a region that shares no pixel with this one.
pub fn Moments.add(edit self, other: Moments) {
  @area += other.area
  @sum_x += other.sum_x
  @sum_y += other.sum_y
  @sum_squares += other.sum_squares
}

// Returns 12 I / area², where I is the moment of inertia about the region's centre, with each pixel
// taken as a unit square. For a rectangle that's length / width + width / length. Unlike the ratio
// of an ellipse's axes, it stays high for a flake that curls or branches.
pub fn Moments.elongation(self) -> F64 {
  require @area > 0

  area = i128(@area)

  // This is the area times the inertia of the pixels' centres. Each square has another 1/6.
  spread = area * @sum_squares - i128(@sum_x) * @sum_x - i128(@sum_y) * @sum_y
  F64(12 * spread + 2 * area * area) / F64(area * area * area)
}
