// The spec's slow method, which the package is tested against: threshold the inverted picture at
// every level, and judge each connected region separately. It shares no code with the package.

pub data Shape { area: Int, elongation: F64 }

// A region of the inverted picture. Its level is that of its darkest pixel.
pub data Found { level: u8, shape: Shape, pixels: List<Int> }

// Returns the inverted picture in which each pixel has the level of the brightest kept region that
// holds it. The whole picture is always kept.
pub fn filter(width: Int, micrograph: [u8], keeps: fn(Shape) -> Bool) -> List<u8> {
  var filtered = List.filled(micrograph.size, u8(0))
  each_region(width, micrograph, found => {
    if found.shape.area == micrograph.size or keeps(found.shape) {
      for pixel in found.pixels { filtered[pixel] = max(filtered[pixel], found.level) }
    }
  })

  filtered
}

// Fills a picture with the background, wherever that doesn't brighten the inverted micrograph, and
// then copies the filtered picture's graphite onto it.
pub fn onto(micrograph: [u8], filtered: [u8], background: u8, graphite_level: u8) -> List<u8> {
  require filtered.size == micrograph.size

  var flat =
    micrograph.map(pixel => if 255 - pixel < background { 255 - pixel } else { background })
  for pixel, level in filtered {
    if level >= graphite_level { flat[pixel] = level }
  }

  flat
}

// Visits each distinct region once. A region that's the same at several thresholds is visited at
// the highest of them, and darker regions come first.
pub fn each_region(width: Int, micrograph: [u8], visit: fn(Found)) {
  inverted = micrograph.map(pixel => 255 - pixel)
  for threshold in 0..256 {
    level = u8(threshold)
    if not inverted.has(level) { continue }

    var is_unvisited = inverted.map(pixel => pixel >= level)
    for start, pixel in inverted {
      if pixel == level and is_unvisited[start] {
        pixels = connected_to(start, width, edit is_unvisited)
        visit(Found { level, shape: shape_of(pixels, width), pixels })
      }
    }
  }
}

// Returns the pixels of each connected patch that has a level or more. The patches are in the order
// of their first pixels, and each one's first pixel comes first.
pub fn patches(width: Int, levels: [u8], least: u8) -> List<List<Int>> {
  var is_unvisited = levels.map(level => level >= least), found = List<List<Int>>()
  for start in 0..levels.size {
    if is_unvisited[start] { found.push(connected_to(start, width, edit is_unvisited)) }
  }

  found
}

fn connected_to(start: Int, width: Int, edit is_unvisited: [Bool]) -> List<Int> {
  height = is_unvisited.size / width
  var pixels: List<Int> = [start], done = 0
  is_unvisited[start] = false
  while done < pixels.size {
    (x, y) = (pixels[done] % width, pixels[done] / width)
    done += 1
    for near_y in max(y - 1, 0)..min(y + 2, height) {
      for near_x in max(x - 1, 0)..min(x + 2, width) {
        near = near_y * width + near_x
        if is_unvisited[near] {
          is_unvisited[near] = false
          pixels.push(near)
        }
      }
    }
  }

  pixels
}

// Finds the centre first, and then adds up each pixel's inertia about it. Distances are multiplied
// by the area to keep them whole, so that a tie with a threshold is still a tie.
pub fn shape_of(pixels: [Int], width: Int) -> Shape {
  area = i128(pixels.size)
  centre_x = pixels.sum(pixel => pixel % width)
  centre_y = pixels.sum(pixel => pixel / width)
  var squared_distances: i128 = 0
  for pixel in pixels {
    (dx, dy) = (area * (pixel % width) - centre_x, area * (pixel / width) - centre_y)
    squared_distances += dx * dx + dy * dy
  }

  // This is 12 × inertia × area. A unit square's inertia about its own centre is 1/6.
  scaled_inertia = 12 * (squared_distances / area) + 2 * area * area
  Shape { area: pixels.size, elongation: divide(scaled_inertia, area * area * area) }
}

// Tries every two corners of the pixels, apart from those that lie between two others in a column.
pub fn squared_length(pixels: [Int], width: Int) -> Int {
  var columns = Map<Int, (Int, Int)>()
  for pixel in pixels {
    (x, y) = (pixel % width, pixel / width)
    for column in [x, x + 1] {
      (top, bottom) = columns.get(column) else (y, y + 1)
      columns[column] = (min(top, y), max(bottom, y + 1))
    }
  }

  var corners = List<(Int, Int)>(), longest = 0
  for x, (top, bottom) in columns { corners.extend([(x, top), (x, bottom)]) }
  for (x, y) in corners {
    for (far_x, far_y) in corners {
      longest = max(longest, (far_x - x) * (far_x - x) + (far_y - y) * (far_y - y))
    }
  }

  longest
}

// Scales a fraction of 1 or more until its whole part has a float's 53 bits, and rounds it once.
fn divide(numerator: i128, denominator: i128) -> F64 {
  scale = 1 << (53 - Int(numerator / denominator).bit_width())
  scaled = numerator.mul_div(scale, denominator, :half_even) else panic("53 bits fit in an i128")
  F64(scaled) / F64(scale)
}
