// Why no corner that the hull leaves out is an end of the longest line.

part of lengths

spec fn square(n: Int) -> Int { n * n }

// The squared distance from a corner to a point, counting columns only if the point is to its
// right. Moving a corner left never shortens it.
spec fn reach(corner: Corner, x: Int, y: Int) -> Int {
  opaque

  square(max(x - corner.x, 0)) + square(y - corner.y)
}

// `limit` is the square of its radius.
spec data Circle { x: Int, y: Int, limit: Int }

spec fn Circle.holds(self, corner: Corner) -> Bool { reach(corner, @x, @y) <= @limit }

spec fn Circle.holds_all(self, corners: [Corner]) -> Bool {
  every corner in corners { @holds(corner) }
}

// The circle around the mirror image of a corner.
spec fn opposite(corner: Corner, limit: Int) -> Circle {
  Circle { x: -corner.x, y: corner.y, limit }
}

// A circle that holds these corners holds the outermost of each line before `end`.
spec fn stands_for(corners: [Corner], spans: [Span], flank: Flank, end: Int) -> Bool {
  opaque

  spans.size > 0 and end <= spans.size + 1 and every circle: Circle {
    if circle.holds_all(corners) {
      every line in 0..end { circle.holds(outermost(spans, flank, line)) }
    }
  }
}

spec fn is_left_of_line(upper: Corner, middle: Corner, lower: Corner) -> Bool {
  (middle.x - upper.x) * (lower.y - upper.y) < (lower.x - upper.x) * (middle.y - upper.y)
}

proof fn reach_is_no_further(corner: Corner, x: Int, y: Int) {
  claim reach(corner, x, y) <= (x - corner.x) * (x - corner.x) + (y - corner.y) * (y - corner.y)
}

proof fn squares_rise(low: Int, high: Int) {
  require low == high or 0 <= low <= high
  claim square(low) <= square(high)
}

// The square of a weighted mean is at most the weighted mean of the squares.
proof fn squares_are_convex(a: Int, b: Int, first: Int, mean: Int, last: Int) {
  require a > 0, b > 0
  require (a + b) * mean == b * first + a * last or 0 <= (a + b) * mean <= b * first + a * last
  claim (a + b) * square(mean) <= b * square(first) + a * square(last)

  squares_rise((a + b) * mean, b * first + a * last)
  prove square(b * first + a * last) + a * b * square(first - last)
    == (a + b) * (b * square(first) + a * square(last))
  prove (a + b) * ((a + b) * square(mean)) <= (a + b) * (b * square(first) + a * square(last))
}

// A corner in a dent reaches no further than a weighted mean of the corners on either side of it.
proof fn dent_is_nearer(upper: Corner, middle: Corner, lower: Corner, x: Int, y: Int) {
  require upper.y < middle.y < lower.y, not is_left_of_line(upper, middle, lower)
  claim reach(middle, x, y) <= max(reach(upper, x, y), reach(lower, x, y))

  (a, b) = (middle.y - upper.y, lower.y - middle.y)
  squares_are_convex(a, b, max(x - upper.x, 0), max(x - middle.x, 0), max(x - lower.x, 0))
  squares_are_convex(a, b, y - upper.y, y - middle.y, y - lower.y)
}

proof fn dropping_stands(side: [Corner], next: Corner, spans: [Span], flank: Flank, end: Int) {
  require side.size >= 2, side[side.size - 2].y < side[side.size - 1].y < next.y
  require not is_left_of_line(side[side.size - 2], side[side.size - 1], next)
  require stands_for(side + [next], spans, flank, end)
  claim stands_for(side[..side.size - 1] + [next], spans, flank, end)

  shorter = side[..side.size - 1] + [next]
  prove every circle: Circle {
    if circle.holds_all(shorter) { circle.holds_all(side + [next]) }
  } by {
    dent_is_nearer(side[side.size - 2], side[side.size - 1], next, circle.x, circle.y)
  }
}

proof fn stands_at(side: [Corner], spans: [Span], flank: Flank, line: Int, circle: Circle) {
  require stands_for(side, spans, flank, spans.size + 1), 0 <= line <= spans.size
  require circle.holds_all(side)
  claim circle.holds(outermost(spans, flank, line))
}

proof fn hull_bounds_pair(
  spans: [Span],
  left: [Corner],
  right: [Corner],
  limit: Int,
  one: Corner,
  other: Corner,
) {
  require stands_for(left, spans, :left, spans.size + 1),
    stands_for(right, spans, :mirrored_right, spans.size + 1)
  require every corner in left { opposite(corner, limit).holds_all(right) }
  claim if is_along(spans, one.x, one.y) and is_along(spans, other.x, other.y) {
    squared_distance(one, other) <= limit
  }

  if not (is_along(spans, one.x, one.y) and is_along(spans, other.x, other.y)) { return }
  (near, far) = if one.x <= other.x { (one, other) } else { (other, one) }
  (start, end) = (outermost(spans, :left, near.y), outermost(spans, :mirrored_right, far.y))
  prove every corner in left { opposite(end, limit).holds(corner) } by {
    stands_at(right, spans, :mirrored_right, far.y, opposite(corner, limit))
  }

  stands_at(left, spans, :left, near.y, opposite(end, limit))
  squares_rise(far.x - near.x, -end.x - start.x)
}

proof fn hull_bounds_all(spans: [Span], left: [Corner], right: [Corner], limit: Int) {
  require stands_for(left, spans, :left, spans.size + 1)
  require stands_for(right, spans, :mirrored_right, spans.size + 1)
  require every corner in left { opposite(corner, limit).holds_all(right) }
  claim none_are_further(spans, limit)

  prove every one: Corner {
    every other: Corner {
      if is_along(spans, one.x, one.y) and is_along(spans, other.x, other.y) {
        squared_distance(one, other) <= limit
      }
    }
  } by {
    hull_bounds_pair(spans, left, right, limit, one, other)
  }
}
