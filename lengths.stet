// Measures the greatest distance between two corners of a patch's pixels.

part proofs/lengths

// The columns of a patch's first pixel in a row, and of the one after its last.
pub data Span { start: u32, end: u32 }

data Corner { x: Int, y: Int }

// The right side is mirrored, so that it can be treated as the left.
type Flank = left | mirrored_right

inline fn Span.edge(self, flank: Flank) -> Int {
  match flank {
    :left => @start
    :mirrored_right => -Int(@end)
  }
}

// Whether (x, y) is at one of the four corners of a row's span.
spec fn is_outer_corner(spans: [Span], x: Int, y: Int) -> Bool {
  (0 <= y < spans.size and (x == spans[y].start or x == spans[y].end))
    or (0 < y <= spans.size and (x == spans[y - 1].start or x == spans[y - 1].end))
}

// Whether (x, y) is anywhere along the top or the bottom of a row's span.
spec fn is_along(spans: [Span], x: Int, y: Int) -> Bool {
  (0 <= y < spans.size and spans[y].start <= x <= spans[y].end)
    or (0 < y <= spans.size and spans[y - 1].start <= x <= spans[y - 1].end)
}

spec fn squared_distance(one: Corner, other: Corner) -> Int {
  (other.x - one.x) * (other.x - one.x) + (other.y - one.y) * (other.y - one.y)
}

spec fn are_apart(spans: [Span], ends: (Corner, Corner), squared: Int) -> Bool {
  is_outer_corner(spans, ends.0.x, ends.0.y)
    and is_outer_corner(spans, ends.1.x, ends.1.y)
    and squared_distance(ends.0, ends.1) == squared
}

spec fn none_are_further(spans: [Span], squared: Int) -> Bool {
  every one: Corner {
    every other: Corner {
      if is_along(spans, one.x, one.y) and is_along(spans, other.x, other.y) {
        squared_distance(one, other) <= squared
      }
    }
  }
}

// Returns the square of the length of a patch, given its span in each row from the top down.
//
// One end is on the left side of the patch's convex hull, and the other on the right. A hull that's
// n pixels around has at most about n^(2/3) corners, so it's cheap to try every pair.
pub fn squared_length(spans: [Span]) -> Int {
  require spans.size > 0

  claim any ends: (Corner, Corner) { are_apart(spans, ends, result) }
  claim none_are_further(spans, result)

  left = hull_side(spans, :left)
  mirrored_right = hull_side(spans, :mirrored_right)
  var longest = 0
  spec var ends = (left[0], left[0])
  for i, one in left {
    invariant are_apart(spans, ends, longest)

    for j, other in mirrored_right {
      invariant every k in 0..i { opposite(left[k], longest).holds_all(mirrored_right) }
      invariant every k in 0..j { opposite(one, longest).holds(mirrored_right[k]) }

      (across, down) = (-other.x - one.x, other.y - one.y)
      spec ends = if across * across + down * down > longest {
        (one, Corner { x: -other.x, y: other.y })
      } else {
        ends
      }

      proof reach_is_no_further(other, -one.x, one.y)
      longest = max(longest, across * across + down * down)
    }
  }

  proof hull_bounds_all(spans, left, mirrored_right, longest)
  longest
}

// The outermost corner on the line at `y`, which has the corners of the rows above and below it.
inline fn outermost(spans: [Span], flank: Flank, y: Int) -> Corner {
  require spans.size > 0, 0 <= y <= spans.size

  (above, below) = (spans[max(y - 1, 0)], spans[min(y, spans.size - 1)])
  Corner { x: min(above.edge(flank), below.edge(flank)), y }
}

// Returns the corners of one side of the convex hull, from the top down.
fn hull_side(spans: [Span], flank: Flank) -> List<Corner> {
  require spans.size > 0
  claim result.size > 0
  claim every corner in result {
    0 <= corner.y <= spans.size and corner == outermost(spans, flank, corner.y)
  }

  claim stands_for(result, spans, flank, spans.size + 1)

  var side = List<Corner>()
  for y in 0..spans.size + 1 {
    invariant every corner in side {
      0 <= corner.y < y and corner == outermost(spans, flank, corner.y)
    }

    invariant every i in 1..side.size { side[i - 1].y < side[i].y }
    invariant stands_for(side, spans, flank, y)

    next = outermost(spans, flank, y)
    while side.size >= 2 and not sticks_out(side[side.size - 2], side[side.size - 1], next) {
      // A corner in a dent is never the only furthest one, so dropping it loses nothing.
      invariant stands_for(side + [next], spans, flank, y + 1)
      decreases side.size

      proof dropping_stands(side, next, spans, flank, y + 1)
      _ = side.pop()
    }

    side.push(next)
  }

  side
}

// Whether the middle corner is to the left of the line between the other two.
fn sticks_out(upper: Corner, middle: Corner, lower: Corner) -> Bool {
  claim result == is_left_of_line(upper, middle, lower)

  (middle.x - upper.x) * (lower.y - upper.y) < (lower.x - upper.x) * (middle.y - upper.y)
}
