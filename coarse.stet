// A tile without its small regions, for the filters that reject all of those.
//
// Each pixel belongs here to the smallest large region or piece around it. A few rows have no more
// than 256 of those between them, so a pixel is a byte that picks one from the rows' palette, and a
// filter paints a vector of pixels at a time.

import hint
import ./nesting { Nesting }
import ./shapes { Shapes }

// Regions go by their `Shapes.place_of`.
pub type Coarse {
  pub readonly parents: List<u16>,  // For each large whole region.
  pub readonly levels: List<u8>,
  picks: List<u8>,      // For each pixel.
  palettes: List<u16>,  // 256 regions for each palette but the last, which may have fewer.
  ends: List<u16>,      // For each palette, the row after its last.
}

pub fn Coarse.new(tile: Nesting, shapes: Shapes) -> Coarse {
  place_of = shapes.places_around(tile)
  var picks = List.filled(tile.region_of.size, u8(0)), palettes = List<u16>(), ends = List<u16>()
  var pick_of = List.filled(shapes.large.size + tile.piece_count(), absent)
  var y = 0
  while y < tile.frame.height {
    // A row that doesn't fit starts again with the next palette, and one row always fits in that.
    var palette = Palette {}
    while y < tile.frame.height {
      tile.prefetch_below(y)
      regions = tile.region_of.chunk(y, tile.frame.width)
      if not palette.pick(regions, place_of, edit pick_of, edit picks.chunk(y, regions.size)) {
        break
      }

      y += 1
    }

    for place in palette.places[..palette.size] { pick_of[place] = absent }
    palettes.extend(palette.places[..palette.size])
    ends.push(u16(y))
  }

  palettes.shrink_to_fit()
  parents = shapes.large.map(region => place_of[tile.parents[region]])
  Coarse { parents, levels: shapes.large.map(region => tile.levels[region]), picks, palettes, ends }
}

data Palette { places: [u16; 256] = [0; 256], size: Int where 0 <= it <= 256 = 0 }

const absent = u16.max_value()

// Finds or adds the place of each pixel in a row. Returns false if there's no room for them all.
fn Palette.pick(
  edit self,
  regions: [u16],
  place_of: [u16],
  edit pick_of: [u16],
  edit picks: [u8],
) -> Bool {
  require picks.size == regions.size

  hint.no_inline()
  for x, region in regions {
    place = place_of[region]
    if u8.of(pick_of[place]) is some(pick) {
      picks[x] = pick
    } else {
      hint.cold_path()
      pick = u8.of(@size) else return false
      (picks[x], pick_of[place], @places[pick]) = (pick, pick, place)
      @size += 1
    }
  }

  true
}

// Gives each pixel its region's level. The tile's rows are `stride` apart in `pixels`.
pub simd fn Coarse.paint(self, levels: [u8], width: Size, stride: Size, edit pixels: [u8]) {
  var greys = [u8(0); 256], top = 0
  for i, end in @ends {
    for pick, place in @palettes.chunk_up_to(i, 256) { greys[pick] = levels[place] }
    var quarters = [[u8(0); 64]; 4]
    for q in 0..4 {
      for k in 0..64 { quarters[q][k] = greys[64 * q + k] }
    }

    for y in top..end {
      picks = @picks.chunk(y, width)
      edit row = pixels[y * stride..][..picks.size]
      var at: Size = 0
      while at + 64 <= picks.size {
        @picks.prefetch(y * width + at + 2048)
        for k in 0..64 {
          pick = picks[at + k]
          (a, b) = (quarters[0][pick & 63], quarters[1][pick & 63])
          (c, d) = (quarters[2][pick & 63], quarters[3][pick & 63])
          (low, high) = if (pick & 64) == 0 { (a, c) } else { (b, d) }
          row[at + k] = if pick < 128 { low } else { high }
        }

        at += 64
      }

      for x in at..picks.size { row[x] = greys[picks[x]] }
    }

    top = end
  }
}
