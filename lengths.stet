// Measures the greatest distance between two corners of a patch's pixels.

// The columns of a patch's first pixel in a row, and of the one after its last.
pub data Span { start: u32, end: u32 }

data Corner { x: Int, y: Int }

// Returns the square of the length of a patch, given its span in each row from the top down.
//
// One end is on the left side of the patch's convex hull, and the other on the right. A hull that's
// n pixels around has at most about n^(2/3) corners, so it's cheap to try every pair.
pub fn squared_length(spans: [Span]) -> Int {
  require spans.size > 0

  left = hull_side(spans, span => span.start)
  mirrored_right = hull_side(spans, span => -Int(span.end))
  var longest = 0
  for one in left {
    for other in mirrored_right {
      (across, down) = (-other.x - one.x, other.y - one.y)
      longest = max(longest, across * across + down * down)
    }
  }

  longest
}

// Returns the corners of the left side of the convex hull, given where each row begins.
inline fn hull_side(spans: [Span], edge_of: fn(Span) -> Int) -> List<Corner> {
  var side = List<Corner>()
  for y in 0..=spans.size {
    // The line at `y` has the corners of the rows above and below it.
    (above, below) = (spans[max(y - 1, 0)], spans[min(y, spans.size - 1)])
    next = Corner { x: min(edge_of(above), edge_of(below)), y }
    while side.size >= 2 and not sticks_out(side[side.size - 2], side[side.size - 1], next) {
      _ = side.pop()
    }

    side.push(next)
  }

  side
}

// Whether the middle corner is to the left of the line between the other two.
fn sticks_out(upper: Corner, middle: Corner, lower: Corner) -> Bool {
  (middle.x - upper.x) * (lower.y - upper.y) < (lower.x - upper.x) * (middle.y - upper.y)
}
