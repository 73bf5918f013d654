// The sums over a region's pixels that give its area and elongation. They're exact integers, so the
// order in which pixels and children are added never changes a result.

pub type Moments {
  pub readonly area: Int = 0,
  sum_x: Int = 0,
  sum_y: Int = 0,
  sum_squares: i128 = 0,  // Of x² + y², which passes 2^63 in a row of three million pixels.
}

pub fn Moments.new() -> Moments { Moments {} }

pub fn Moments.add_pixel(edit self, x: Int, y: Int) {
  @area += 1
  @sum_x += x
  @sum_y += y
  @sum_squares += x * x + y * y
}

// Adds a region that shares no pixel with this one.
pub fn Moments.add(edit self, other: Moments) {
  @area += other.area
  @sum_x += other.sum_x
  @sum_y += other.sum_y
  @sum_squares += other.sum_squares
}

// Returns 12 I / area², where I is the moment of inertia about the region's centre, with each pixel
// taken as a unit square. For a rectangle that's length / width + width / length. Unlike the ratio
// of an ellipse's axes, it stays high for a flake that curls or branches.
pub fn Moments.elongation(self) -> F64 {
  require @area > 0

  area = i128(@area)

  // This is the area times the inertia of the pixels' centres. Each square has another 1/6.
  spread = area * @sum_squares - i128(@sum_x) * @sum_x - i128(@sum_y) * @sum_y
  F64(12 * spread + 2 * area * area) / F64(area * area * area)
}
