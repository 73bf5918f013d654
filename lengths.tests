import ./tests/slow_method

fn slow_squared_length(spans: [Span]) -> Int {
  width = spans.map(span => Int(span.end)).max() else 1
  var pixels = List<Int>()
  for y, span in spans {
    pixels.extend([y * width + span.start, y * width + span.end - 1])
  }

  slow_method.squared_length(pixels, width)
}

test "a bar's length is its diagonal" {
  expect squared_length([Span { start: 7, end: 8 }]) == 2
  expect squared_length(List.filled(3, Span { start: 2, end: 6 })) == 25
}

test "the longest row's length doesn't overflow" {
  expect squared_length([Span { start: 0, end: 1 << 31 }]) == (1 << 62) + 1
}

type Column = u32 where it < 24
type Rows = List<(Column, Column)> where 1 <= it.size <= 24

test "any rows have the length that trying every two corners gives" (rows: Rows) {
  spans = rows.map(((one, other)) => Span { start: min(one, other), end: max(one, other) + 1 })
  expect squared_length(spans) == slow_squared_length(spans)
}

test "a leaning oval, whose hull has many corners, has the slow method's length" {
  lean = each(-2..=2)
  spans = List.filled_by(61, y => {
    (middle, half) = (100 + lean * (y - 30) / 3, (900 - (y - 30) * (y - 30)).isqrt())
    Span { start: u32(middle - half), end: u32(middle + half + 1) }
  })

  expect squared_length(spans) == slow_squared_length(spans)
}
