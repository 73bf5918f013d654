// Pictures for the tests. This isn't a .tests file, since the scripts in test/ can't import one.

import flakes { Picture }
import random

// Makes a micrograph from rows of digits, each of which is a pixel's level once it's inverted.
pub fn drawn(rows: [Str]) -> Picture {
  pixels = rows.flat_map(row => row.bytes.map(digit => 255 - (digit - '0')))
  Picture.new(rows[0].size, rows.size, pixels) catch e { panic("{e}") }
}

// Makes a micrograph of one row, which has these levels once it's inverted.
pub fn row_of(levels: [u8]) -> Picture {
  require levels.size > 0

  plotted(levels.size, 1, (x, _) => 255 - levels[x])
}

// Noise with few greys has plateaus and ties, and noise with many nests deeply.
pub data Noise {
  width: Int where 1 <= it <= 14,
  height: Int where 1 <= it <= 14,
  greys: Int where 1 <= it <= 256,
  seed: u32,
}

pub fn Noise.picture(self) -> Picture { noise(@width, @height, @greys, @seed) }

// The greys are spread evenly from black to white.
pub fn noise(width: Int, height: Int, greys: Int, seed: Int) -> Picture {
  var rng = random.new(seed)
  pixels = List.filled_by(width * height, _ => u8(rng.below(greys) * 255 / max(greys - 1, 1)))
  Picture.new(width, height, pixels) catch e { panic("{e}") }
}

// Grain on a slope, with scattered holes. It's wide enough for whole vectors, and has long climbs
// and long chains of regions.
pub data Hillside {
  width: Int where 1 <= it <= 100,
  height: Int where 1 <= it <= 8,
  rise_x: Int where -9 <= it <= 9,
  rise_y: Int where -9 <= it <= 9,
  grain: Int where 1 <= it <= 12,
  seed: u32,
}

pub fn Hillside.picture(self) -> Picture {
  var rng = random.new(@seed)
  plotted(@width, @height, (x, y) => {
    grey = (x * @rise_x + y * @rise_y) / 4 + rng.below(@grain)
    if rng.below(30) == 0 { 255 } else { u8.wrap(grey) }
  })
}

pub fn plotted(width: Int, height: Int, grey_at: fn(Int, Int) -> u8) -> Picture {
  pixels = List.filled_by(width * height, i => grey_at(i % width, i / width))
  Picture.new(width, height, pixels) catch e { panic("{e}") }
}

// Halves a picture's contrast, so that no level is below 64 once it's inverted.
pub fn faded(picture: Picture) -> Picture {
  plotted(picture.width, picture.height, (x, y) => 64 + picture.at(x, y) / 2)
}

// A rectangle of one level of the inverted picture.
pub data Bar { width: Int, height: Int, at: (Int, Int), level: u8 = 200 }

// Makes a micrograph of bars on iron of one level. A later bar covers an earlier one.
pub fn with_bars(width: Int, height: Int, iron: u8, bars: [Bar]) -> Picture {
  plotted(width, height, (x, y) => {
    top = bars.last_where(bar => 0 <= x - bar.at.0 < bar.width and 0 <= y - bar.at.1 < bar.height)
    255 - (top?.level else iron)
  })
}

// Returns the picture whose pixels are the digits of `number` in base `greys`.
pub fn numbered(width: Int, height: Int, greys: Int, number: Int) -> Picture {
  pixels = List.filled_by(width * height, i => u8(number / greys.pow(i) % greys))
  Picture.new(width, height, pixels) catch e { panic("{e}") }
}
