// Reads a tile of the inverted picture as a landscape, in which brighter is higher. Of two pixels
// of one level, the earlier counts as higher, so there are no ties.
//
// Regions begin at peaks and meet at saddles, and a pixel's neighbours are enough to tell those
// from the slopes between them. So all of this runs on vectors.

import ./picture { Offset, Picture }

// A tile's pixels can be numbered in 16 bits, and its work stays in the cache.
pub const max_tile_side = 256

pub type TileSide = Int where 1 <= it <= max_tile_side

// Where a tile is in its picture.
pub data Frame { left: Offset, top: Offset, width: TileSide, height: TileSide }

pub fn Frame.area(self) -> Size { @width * @height }

// Whether a pixel of the picture is in the tile.
pub spec fn Frame.holds(self, x: Int, y: Int) -> Bool {
  @left <= x < @left + @width and @top <= y < @top + @height
}

// Whether the tile's rows are among the pixels from `start` to `end` of a picture this wide.
pub spec fn Frame.is_within(self, width: Int, start: Int, end: Int) -> Bool {
  @left + @width <= width and start <= @top * width and (@top + @height) * width <= end
}

// A pixel's ring has a bit for each neighbour that's higher. These go anticlockwise.
pub const east: u8 = 1
pub const north_east: u8 = 2
pub const north: u8 = 4
pub const north_west: u8 = 8
pub const west: u8 = 16
pub const south_west: u8 = 32
pub const south: u8 = 64
pub const south_east: u8 = 128

// How far each neighbour is from its pixel, in the order of a ring's bits.
pub fn steps(width: TileSide) -> [i16; 8] {
  down = i16(width)
  [1, 1 - down, -down, -1 - down, -1, down - 1, down, down + 1]
}

// The lists below have this many spare cells before and after the pixels, so that a vector can be
// read from two rows away without testing for the tile's edges.
pub fn margin(width: TileSide) -> Size { (2 * width + 2).round_up(64) + 64 }

pub type Relief {
  pub readonly frame: Frame,
  pub readonly levels: List<u8>,
  pub readonly slopes: List<u8>,  // The ring's bit for the highest neighbour, or 0 at a peak.
  // The ring's bit for one neighbour of each group of higher ones that touch.
  pub readonly hills: List<u8>,
}
  where levels.size == frame.area() + 2 * margin(frame.width)
    and slopes.size == levels.size
    and hills.size == levels.size
  claim every cell, slope in @slopes { goes_up(@levels, @frame.width, cell, slope) }

// Whether a slope leads to a higher cell, unless it's a peak's.
pub spec fn goes_up(levels: [u8], width: TileSide, cell: Int, slope: u8) -> Bool {
  slope == 0 or is_higher(levels, cell + steps(width)[slope.trailing_zeros()], cell)
}

pub spec fn is_higher(levels: [u8], near: Int, cell: Int) -> Bool {
  0 <= near < levels.size
    and 0 <= cell < levels.size
    and (levels[near] > levels[cell] or (levels[near] == levels[cell] and near < cell))
}

pub simd fn Relief.new(micrograph: Picture, frame: Frame) -> Relief {
  require frame.left + frame.width <= micrograph.width,
    frame.top + frame.height <= micrograph.height
  claim never panics
  claim result.frame == frame

  start = margin(frame.width)
  var levels = List.filled(frame.area() + 2 * start, u8(0))
  for y in 0..frame.height {
    for x in 0..=frame.width by 64 {
      micrograph.pixels.prefetch((frame.top + y + 6) * micrograph.width + frame.left + x)
    }

    row = micrograph.run(frame.left, frame.top + y, frame.width)
    for x, edit level in levels[start + y * frame.width..][..row.size] { level = 255 - row[x] }
  }

  var slopes = List.filled(levels.size, u8(0)), hills = List.filled(levels.size, u8(0))
  inside = neighbours_inside(frame)
  for at in start..start + frame.area() by 64 {
    survey(levels, inside, frame.width, at, edit slopes[at..at + 64], edit hills[at..at + 64])
  }

  Relief { frame, levels, slopes, hills }
}

// Returns a ring for each cell, of the neighbours that are in the tile.
fn neighbours_inside(frame: Frame) -> List<u8> {
  claim result.size == frame.area() + 2 * margin(frame.width)

  start = margin(frame.width)
  var inside = List.filled(frame.area() + 2 * start, u8(255))
  edit rings = inside[start..start + frame.area()]
  for edit ring in rings.first_items(frame.width) { ring &= ~(north_west | north | north_east) }
  for edit ring in rings.last_items(frame.width) { ring &= ~(south_west | south | south_east) }
  for y in 0..frame.height {
    rings[y * frame.width] &= ~(north_west | west | south_west)
    rings[(y + 1) * frame.width - 1] &= ~(north_east | east | south_east)
  }

  inside
}

inline fn bit_if(is_set: Bool, bit: u8) -> u8 {
  if is_set { bit } else { 0 }
}

// Finds the slopes and hills of the 64 cells from `at`.
inline fn survey(
  levels: [u8],
  inside: [u8],
  width: TileSide,
  at: Size,
  edit slopes: [u8],
  edit hills: [u8],
) {
  require 2 * width <= at, at + 2 * width + 64 <= levels.size, inside.size == levels.size
  require slopes.size == 64, hills.size == 64
  claim every k, slope in slopes { goes_up(levels, width, at + k, slope) }

  var rings = [u8(0); 64], highest = [u8(0); 64], steepest = [u8(0); 64]
  look(levels, inside, at, 1, east, edit rings, edit highest, edit steepest)
  look(levels, inside, at, -1, west, edit rings, edit highest, edit steepest)
  look(levels, inside, at, width + 1, south_east, edit rings, edit highest, edit steepest)
  look(levels, inside, at, width, south, edit rings, edit highest, edit steepest)
  look(levels, inside, at, width - 1, south_west, edit rings, edit highest, edit steepest)
  look(levels, inside, at, 1 - width, north_east, edit rings, edit highest, edit steepest)
  look(levels, inside, at, -width, north, edit rings, edit highest, edit steepest)
  look(levels, inside, at, -1 - width, north_west, edit rings, edit highest, edit steepest)
  for k in 0..64 { slopes[k] = steepest[k] }

  // Two higher corners also touch by way of a higher pixel beyond the side between them. Filling in
  // that side spares nearly half of the saddles.
  for k in 0..64 {
    level = levels[at + k]
    beyond = bit_if(levels[at + 2 + k] > level, east & inside[at + 1 + k])
      | bit_if(levels[at - 2 * width + k] >= level, north)
      | bit_if(levels[at - 2 + k] >= level, west & inside[at - 1 + k])
      | bit_if(levels[at + 2 * width + k] > level, south)
    rings[k] = one_of_each_hill(rings[k] | (beyond & turn(rings[k], 1) & turn(rings[k], 7)))
  }

  for k in 0..64 { hills[k] = rings[k] }
}

// Compares 64 cells with their neighbours in one direction. Among equally high neighbours the last
// one looked at wins, so a plateau slopes north, and one sweep carries its basin all the way down.
inline fn look(
  levels: [u8],
  inside: [u8],
  at: Size,
  step: Int,
  bit: u8,
  edit rings: [u8; 64],
  edit highest: [u8; 64],
  edit steepest: [u8; 64],
) {
  require 0 <= at + step <= levels.size - 64, at + 64 <= levels.size, inside.size == levels.size
  claim every k in 0..64 {
    steepest[k] == (old steepest)[k]
      or (steepest[k] == bit and is_higher(levels, at + step + k, at + k))
  }

  for k in 0..64 {
    (level, near) = (levels[at + k], levels[at + step + k])
    higher = bit_if(if step < 0 { near >= level } else { near > level }, bit & inside[at + k])
    is_highest = (higher != 0) & (near >= highest[k])
    rings[k] |= higher
    steepest[k] = if is_highest { bit } else { steepest[k] }
    highest[k] = if is_highest { near } else { highest[k] }
  }
}

// Turns a ring anticlockwise.
inline fn turn(ring: u8, eighths: Int) -> u8 { ring.rotate_left(eighths) }

// Only a lower side parts two higher neighbours, since the sides next to a corner touch. So this
// keeps the first higher neighbour after each lower side. With no lower side, it keeps none.
inline fn one_of_each_hill(ring: u8) -> u8 {
  corners = turn(~ring & (east | north | west | south), 1)
  ring & (corners | turn(corners & ~ring, 1))
}
