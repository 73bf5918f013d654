// Says which region each of a tile's pixels is in, once the small regions are left out.
//
// A few rows have no more than 256 regions between them then. So a pixel is a byte that picks one
// from its rows' palette, and a filter paints a vector of pixels at a time.

import masks
import cpu/simd
import cpu/simd512
import ./nesting { Nesting }
import ./relief { TileSide }
import ./scan { gather }

pub type Picks {
  width: TileSide,
  picks: List<u8>,       // For each pixel.
  palette_of: List<u8>,  // For each row.
}

// `places` has 256 for each palette but the last, which may have fewer.
pub data Palettes { picks: Picks, places: List<u16> }

// `place_of` says what the palettes are to have for each of the tile's regions.
pub fn Palettes.new(tile: Nesting, place_of: [u32], place_count: Size) -> Palettes {
  var picks = List.filled(tile.region_of.size, u8(0)), palette_of = List<u8>()
  var palette = Palette { pick_of: List.filled(place_count, absent) }, places = List<u16>()
  for y in 0..tile.frame.height {
    tile.prefetch_below(y)
    regions = tile.region_of.chunk(y, tile.frame.width)

    // A row that doesn't fit starts again with an empty palette, where it always does.
    while not palette.pick(regions, place_of, edit picks.chunk(y, regions.size)) {
      palette.empty_into(edit places)
    }

    palette_of.push(u8(places.size / 256))
  }

  palette.empty_into(edit places)
  Palettes { picks: Picks { width: tile.frame.width, picks, palette_of }, places }
}

type Palette {
  places: [u16; 512] = [0; 512],  // A row can run over the end.
  size: Size = 0,
  pick_of: List<u32>,
}

const absent = u32.max_value()

fn Palette.empty_into(edit self, edit places: List<u16>) {
  places.extend(@places[..min(@size, 256)])
  for place in @places[..@size] { @pick_of[place] = absent }
  @size = 0
}

// Finds or adds the place of each pixel in a row. Returns false if there's no room for them all.
simd fn Palette.pick(edit self, regions: [u16], place_of: [u32], edit picks: [u8]) -> Bool {
  require picks.size == regions.size <= 256

  simd.enable_gathers()
  simd512.enable()
  var at: Size = 0, missing = [u64(0); 4]
  while at + 64 <= regions.size {
    var wide = [u32(0); 64]
    for k in 0..64 { wide[k] = regions[at + k] }
    found = gather(@pick_of, gather(place_of, wide))
    for k in 0..64 {
      picks[at + k] = if found[k] < 256 { u8(found[k]) } else { 0 }
    }

    missing[at / 64] = masks.bitmask_x64(k => found[k] == absent)
    at += 64
  }

  for x in at..regions.size { missing[x / 64] |= u64(1) << (x % 64) }

  // A missing place may have been added earlier in the row, which can't be predicted.
  var size = @size
  for word, all in missing {
    var mask = all
    while mask != 0 {
      x = 64 * word + masks.first_set_bit(mask)
      mask = masks.clear_first_set_bit(mask)
      place = place_of[regions[x]]
      pick = min(@pick_of[place], u32(size))
      @places[size] = u16(place)
      @pick_of[place] = pick
      picks[x] = u8.wrap(pick)  // It only wraps in a row that starts again.
      size += Int(pick == size)
    }
  }

  @size = size
  size <= 256
}

// Paints a row of tiles, by giving each pixel the level of its region in its tile's `palettes`.
pub simd fn paint(tiles: [Picks], palettes: [List<u32>], levels: [u8], edit pixels: [u8]) {
  simd512.enable()
  greys = palettes.map(regions => greys_of(regions, levels))
  var at = 0
  for y in 0..tiles[0].palette_of.size {
    for i, tile in tiles {
      for line in 0..4 {
        tile.picks.prefetch((y + 1) * tile.width + 64 * line + 63)
        pixels.prefetch(at + 1024 + 64 * line)
      }

      palette = greys[i].chunk(tile.palette_of[y], 256)
      translate(tile.picks.chunk(y, tile.width), palette, edit pixels[at..at + tile.width])
      at += tile.width
    }
  }
}

// Returns each region's level, and pads the last palette to its full size.
fn greys_of(regions: [u32], levels: [u8]) -> List<u8> {
  var greys = List.filled(regions.size.round_up(256), u8(0))
  var at: Size = 0
  while at + 16 <= regions.size {
    regions.prefetch(at + 256)
    for k in 0..16 { greys[at + k] = levels[regions[at + k]] }
    at += 16
  }

  for i in at..regions.size { greys[i] = levels[regions[i]] }
  greys
}

inline fn translate(picks: [u8], greys: [u8], edit row: [u8]) {
  require greys.size == 256, row.size == picks.size

  // Only an array of up to 64 bytes is read by shuffles.
  var quarters = [[u8(0); 64]; 4]
  for q in 0..4 {
    for k in 0..64 { quarters[q][k] = greys[64 * q + k] }
  }

  var at: Size = 0
  while at + 64 <= picks.size {
    for k in 0..64 {
      pick = picks[at + k]
      (a, b) = (quarters[0][pick & 63], quarters[1][pick & 63])
      (c, d) = (quarters[2][pick & 63], quarters[3][pick & 63])
      (low, high) = if (pick & 64) == 0 { (a, c) } else { (b, d) }
      row[at + k] = if pick < 128 { low } else { high }
    }

    at += 64
  }

  for x in at..picks.size { row[x] = greys[picks[x]] }
}
