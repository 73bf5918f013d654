// A greyscale picture, with one byte for each pixel.

// Pixels and regions are numbered in 32 bits, and up to this size their moments fit in 128.
pub const max_pixels = 1 << 31

pub type Side = Int where 1 <= it <= max_pixels

// How far a pixel is from the left or the top.
pub type Offset = Int where 0 <= it < max_pixels

// The pixels go row by row from the top left. 0 is black and 255 is white.
pub type Picture {
  pub readonly width: Side,
  pub readonly height: Side,
  pub readonly pixels: List<u8>,
} where pixels.size == width * height and pixels.size <= max_pixels

Picture is Equal

pub type PictureError = empty | too_large | wrong_pixel_count(expected: Int, found: Int)

PictureError is Shown {
  fn text(self) -> Text {
    match self {
      :empty => "a picture's width and height have to be at least 1"
      :too_large => "a picture can have at most {max_pixels} pixels"
      :wrong_pixel_count(expected, found) => "expected {expected} pixels, but found {found}"
    }
  }
}

// Returns how many pixels a picture of this size has, or fails if there can be no such picture.
pub fn pixel_count(width: Int, height: Int) -> Size fails PictureError {
  claim succeeds == (width >= 1 and height >= 1 and width * height <= max_pixels)
  claim if succeeds { result == width * height }

  if width < 1 or height < 1 { fail :empty }
  if i128(width) * height > max_pixels { fail :too_large }
  width * height
}

pub fn Picture.new(width: Int, height: Int, take pixels: List<u8>) -> Picture fails PictureError {
  claim succeeds == (width >= 1 and height >= 1 and width * height == (old pixels).size <= 1 << 31)
  claim if succeeds {
    result.width == width and result.height == height and result.pixels == old pixels
  }

  expected = pixel_count(width, height)
  if pixels.size != expected { fail :wrong_pixel_count(expected, pixels.size) }
  Picture { width, height, pixels }
}

pub fn Picture.at(self, x: Int, y: Int) -> u8 {
  require 0 <= x < @width, 0 <= y < @height
  claim result == @grey(x, y)

  @pixels[y * @width + x]
}

// `at`, for claims. It's 0 outside the picture.
pub spec fn Picture.grey(self, x: Int, y: Int) -> u8 {
  opaque

  if @holds(x, y) { @pixels[y * @width + x] } else { 0 }
}

pub spec fn Picture.holds(self, x: Int, y: Int) -> Bool { 0 <= x < @width and 0 <= y < @height }

// Whether two pixels of the picture touch, even at a corner, and have the same grey.
pub spec fn Picture.are_equal_neighbours(self, x: Int, y: Int, near_x: Int, near_y: Int) -> Bool {
  @holds(x, y)
    and @holds(near_x, near_y)
    and x - 1 <= near_x <= x + 1
    and y - 1 <= near_y <= y + 1
    and @grey(x, y) == @grey(near_x, near_y)
}

// How many of a micrograph's pixels reach the graphite level once it's inverted.
pub spec fn area_reaching(micrograph: Picture, graphite_level: u8) -> Int {
  micrograph.pixels.count(grey => 255 - grey >= graphite_level)
}

// Returns `count` pixels of a row.
pub inline fn Picture.run(self, left: Size, y: Size, count: Size) -> [u8] {
  require left + count <= @width, y < @height
  claim result.size == count
  claim every x, grey in result { grey == @grey(left + x, y) }

  @pixels.chunk(y, @width)[left..][..count]
}

internal fn Picture.into_pixels(take self) -> List<u8> { take @pixels }

// Returns the negative, in which a micrograph's dark graphite is bright.
pub fn Picture.inverted(self) -> Picture {
  claim result.width == @width and result.height == @height
  claim every i, pixel in @pixels { result.pixels[i] == 255 - pixel }

  Picture { width: @width, height: @height, pixels: @pixels.map(pixel => 255 - pixel) }
}
