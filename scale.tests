test "a scale's numbers are from 1 to a million" {
  expect Scale.new(each(1, 1_000_000), each(1, 1_000_000)) succeeds

  (micrometres, pixels) = each((0, 1), (1, 0), (-1, 1), (1_000_001, 1), (1, 1_000_001))
  expect Scale.new(micrometres, pixels) fails ScaleError { .. }
}

test "a refused scale's error says what's wrong" {
  expect "{ScaleError { micrometres: 0, pixels: 7 }}"
    == "a scale's numbers have to be from 1 to 1000000, but found 0 to 7"
}

test "lengths and areas are scaled" {
  expect Scale(3, 1).length(5.0) == 15.0 and Scale(3, 1).area(12) == 108.0
  expect Scale(120, 13).length(13.0) == 120.0 and Scale(120, 13).area(169) == 14_400.0
}

test "a length on a bound is in the class that starts there" (pixels: Reading) {
  bounds = [(1000, 1), (500, 2), (250, 3), (120, 4), (60, 5), (30, 6), (15, 7)]
  for (bound, size_class) in bounds {
    scale = Scale(bound, pixels)
    expect scale.length(F64(pixels)) == F64(bound)
    expect scale.size_class(pixels * pixels) == size_class

    // The next square down is of a slightly shorter length, unless it's 0.
    expect scale.size_class(pixels * pixels - 1) == if pixels > 1 { size_class + 1 } else { 8 }
  }
}

test "a length that's too near a bound for a float is still short of it" {
  squared_length = 1_000_000_000 * 1_000_000_000
  expect Scale(1, 1_000_000).size_class(squared_length) == 1
  expect Scale(1, 1_000_000).size_class(squared_length - 1) == 2
}

test "the longest row doesn't overflow at the coarsest scale" {
  expect Scale(1_000_000, 1).size_class((1 << 62) + 1) == 1
  expect Scale(1_000_000, 1).area(1 << 31) == F64(1 << 31) * 1e12
}
