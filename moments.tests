fn TileMoments.add_pixel(edit self, x: u8, y: u8) { @add(TileMoments(Tally.of_pixel(x, y))) }

// Measures a tree of one region.
fn shape_of(parts: [Moments]) -> (Int, F64) {
  (areas, elongations) = measure_tree([0], visit => {
    for part in parts { visit(0, part) }
  })

  (areas[0], elongations[0])
}

fn Moments.elongation(self) -> F64 { shape_of([self]).1 }

fn rectangle(left: Int, top: Int, width: Int, height: Int) -> Moments {
  var moments = TileMoments {}
  for y in 0..height {
    for x in 0..width { moments.add_pixel(u8(x), u8(y)) }
  }

  moments.placed(left, top)
}

test "a rectangle's elongation is length / width + width / length" {
  expect rectangle(0, 0, 1, 1).elongation() == 2.0
  expect rectangle(0, 0, 9, 9).elongation() == 2.0
  expect rectangle(0, 0, 2, 1).elongation() == 2.5
  expect rectangle(0, 0, 10, 1).elongation() == 10.1
  expect rectangle(5, 7, 3, 30).elongation() == 10.1
}

test "the largest tile's moments fit" { expect rectangle(0, 0, 256, 256).elongation() == 2.0 }

test "a disc is a little less elongated than a square" {
  var disc = TileMoments {}
  for y in -30..=30 {
    for x in -30..=30 {
      if x * x + y * y <= 900 { disc.add_pixel(u8(x + 30), u8(y + 30)) }
    }
  }

  expect 1.9 < disc.placed(0, 0).elongation() < 1.92
}

test "a cross of two flakes is elongated, though it has no long axis" {
  cross = [rectangle(0, 20, 41, 1), rectangle(20, 0, 1, 20), rectangle(20, 21, 1, 20)]
  (area, elongation) = shape_of(cross)
  expect area == 81 and elongation > 20.0
}

test "no precision is lost at the far end of the longest row" {
  expect rectangle((1 << 31) - 10, 0, 10, 1).elongation() == 10.1
}

test "the longest row doesn't overflow" {
  n = 1 << 31
  sum_squares = i128(n - 1) * n * (2 * n - 1) / 6
  expect Moments { area: n, sum_x: n * (n - 1) / 2, sum_squares }.elongation() == F64(n)
}

test "a full tally's sums don't run into each other" {
  corner = Tally.of_pixel(255, 255)
  var full = Tally.empty()
  for _ in 0..128 {
    full = full.plus(corner) else panic("a tally has room for 128 pixels")
  }

  expect full.plus(corner) is none
  expect TileMoments(full)
    == TileMoments { area: 128, sum_x: 128 * 255, sum_y: 128 * 255, sum_squares: 256 * 255 * 255 }
}
