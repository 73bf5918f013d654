// What the scripts that run sixteen million pixels through the built package have in common.

import flakes { Criteria, Picture, Specimen }
import random
import unix { Process }
import ./pictures { plotted }

pub const side = 4096
pub const size = side * side

pub const long_flakes = Criteria { min_area: 60, min_elongation: 10.0 }

// The most memory that this process has ever held, in bytes. It never falls.
pub fn peak() -> Int {
  :ok(_, _, bytes) = Process.resource_usage() else panic("the peak can't be read")
  bytes
}

pub fn specimen() -> Picture { Specimen.draw(side, side, seed: 1).micrograph }

pub fn one_grey() -> Picture { plotted(side, side, (_, _) => 90) }

pub fn noise() -> Picture {
  var rng = random.new(1)
  Picture.new(side, side, rng.bytes(size))
}

// Black graphite on white iron, in as many rows as it takes.
pub fn black_where(width: Int, is_graphite: fn(Int, Int) -> Bool) -> Picture {
  plotted(width, size / width, (x, y) => if is_graphite(x, y) { 0 } else { 255 })
}

// Every fourth pixel is a peak of the full height.
pub fn dots() -> Picture { black_where(side, (x, y) => x % 2 == 0 and y % 2 == 0) }

// No picture has more flakes.
pub fn row_of_dots() -> Picture { black_where(size, (x, _) => x % 2 == 0) }

// The worst of any shape: nearly every pixel is a region, and every region reaches a seam.
pub fn row_of_ramps() -> Picture { plotted(size, 1, (x, _) => u8(x % 256)) }
pub fn column_of_ramps() -> Picture { plotted(1, size, (_, y) => u8(y % 256)) }
