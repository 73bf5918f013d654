// Finds where each patch starts and ends in each of its rows, and from that how far it reaches.

import ./lengths { Span, squared_length }
import ./patches { Patches }

// A patch is connected, so it has a span in every row from its first to its last. There are no more
// spans than pixels, however the patches wind around each other.
pub type Outlines {
  first_rows: List<u32>,
  starts: List<u32>,  // How many spans come before each patch's, and then how many in all.
  spans: List<Span>,
}

// These are 32 bits each, since every fourth pixel can be a patch.
pub data Extent {
  first_x: u32,  // The column of its first pixel, which is in its first row.
  first_column: u32,
  last_column: u32,
  first_row: u32,
  last_row: u32,
  squared_length: Int,
}

pub fn Outlines.new(patches: Patches) -> Outlines {
  var first_rows = List.filled(patches.count(), u32(0))
  var heights = List.filled(patches.count(), u32(0))
  patches.each_pixel((patch, _, y) => {
    if heights[patch] == 0 { first_rows[patch] = y }
    heights[patch] = y + 1 - first_rows[patch]
  })

  var starts = List.filled(patches.count() + 1, u32(0))
  for patch, height in heights { starts[patch + 1] = starts[patch] + height }

  var spans = List.filled(starts[patches.count()], Span { start: 0, end: 0 })
  patches.each_pixel((patch, x, y) => {
    edit span = spans[starts[patch] + (y - first_rows[patch])]
    if span.end == 0 { span.start = x }
    span.end = x + 1
  })

  Outlines { first_rows, starts, spans }
}

pub fn Outlines.extent(self, patch: Size) -> Extent {
  spans = @spans[@starts[patch]..@starts[patch + 1]]
  var start = spans[0].start, end = spans[0].end
  for span in spans { (start, end) = (min(start, span.start), max(end, span.end)) }

  Extent {
    first_x: spans[0].start,
    first_column: start,
    last_column: end - 1,
    first_row: @first_rows[patch],
    last_row: @first_rows[patch] + u32(spans.size - 1),
    squared_length: squared_length(spans),
  }
}
