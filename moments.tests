fn TileMoments.add_pixel(edit self, x: u8, y: u8) { @add(TileMoments(Tally.of_pixel(x, y))) }

// Measures a tree of one region.
fn shape_of(parts: [Moments]) -> (Int, F64) {
  (areas, elongations) = measure_tree([0], visit => {
    for part in parts { visit(0, part) }
  })

  (areas[0], elongations[0])
}

fn Moments.elongation(self) -> F64 { shape_of([self]).1 }

fn rectangle(left: Int, top: Int, width: Int, height: Int) -> Moments {
  var moments = TileMoments {}
  for y in 0..height {
    for x in 0..width { moments.add_pixel(u8(x), u8(y)) }
  }

  moments.placed(left, top)
}

test "a rectangle's elongation is length / width + width / length" {
  expect rectangle(0, 0, 1, 1).elongation() == 2.0
  expect rectangle(0, 0, 9, 9).elongation() == 2.0
  expect rectangle(0, 0, 2, 1).elongation() == 2.5
  expect rectangle(0, 0, 10, 1).elongation() == 10.1
  expect rectangle(5, 7, 3, 30).elongation() == 10.1
}

// The moments of a rectangle of any size, by the formulas for sums of numbers and of their squares.
fn large_rectangle(left: Int, top: Int, width: Int, height: Int) -> Moments {
  Moments {
    area: width * height,
    sum_x: height * (sum_below(left + width) - sum_below(left)),
    sum_y: width * (sum_below(top + height) - sum_below(top)),
    sum_squares: height * (squares_below(left + width) - squares_below(left))
      + width * (squares_below(top + height) - squares_below(top)),
  }
}

fn sum_below(n: Int) -> Int { n * (n - 1) / 2 }
fn squares_below(n: Int) -> i128 { i128(n - 1) * n * (2 * n - 1) / 6 }

// Up to these sizes, the expected value below is one division of two exact floats.
type Length = Int where 1 <= it <= 1 << 26
type Width = Int where 1 <= it <= 46_340

test "a bar of any size has the float that's nearest to its elongation" (
  longest: Length,
  width: Width,
) {
  length = min(longest, (1 << 31) / width)
  expect large_rectangle(0, 0, length, width).elongation()
    == F64(length * length + width * width) / F64(length * width)
}

// The shape has a square for each bit that's set, on a board of 8 by 8.
fn magnified(squares: u64, side: Int) -> F64 {
  places = List.filled_by(64, i => i).filter(i => ((squares >> i) & 1) == 1)
  shape_of(places.map(i => large_rectangle(i % 8 * side, i / 8 * side, side, side))).1
}

// At the most, the board nearly fills the largest picture.
type Magnification = Int where 1 <= it <= 5792

test "magnifying a shape never changes its elongation" (squares: u64, times: Magnification) {
  expect magnified(squares | 1, times) == magnified(squares | 1, 1)
}

test "the largest tile's moments fit" { expect rectangle(0, 0, 256, 256).elongation() == 2.0 }

test "a disc is a little less elongated than a square" {
  var disc = TileMoments {}
  for y in -30..=30 {
    for x in -30..=30 {
      if x * x + y * y <= 900 { disc.add_pixel(u8(x + 30), u8(y + 30)) }
    }
  }

  expect 1.9 < disc.placed(0, 0).elongation() < 1.92
}

test "a cross of two flakes is elongated, though it has no long axis" {
  cross = [rectangle(0, 20, 41, 1), rectangle(20, 0, 1, 20), rectangle(20, 21, 1, 20)]
  (area, elongation) = shape_of(cross)
  expect area == 81 and elongation > 20.0
}

test "no precision is lost at the far end of the longest row" {
  expect rectangle((1 << 31) - 10, 0, 10, 1).elongation() == 10.1
}

test "the longest row's moments don't overflow" {
  n = 1 << 31
  expect large_rectangle(0, 0, n, 1).elongation() == F64(n)
}

test "a fraction is rounded up if it's past halfway between two floats, by however little" {
  one = i128(1 << 46) * (1 << 47)
  halfway = one + one / (1 << 53)
  expect nearest_float(halfway, one) == 1.0
  expect nearest_float(halfway + 1, one) == 1.0 + F64.epsilon()
}

test "a full tally's sums don't run into each other" {
  corner = Tally.of_pixel(255, 255)
  var full = Tally.empty()
  for _ in 0..128 {
    full = full.plus(corner) else panic("a tally has room for 128 pixels")
  }

  expect full.plus(corner) is none
  expect TileMoments(full)
    == TileMoments { area: 128, sum_x: 128 * 255, sum_y: 128 * 255, sum_squares: 256 * 255 * 255 }
}
