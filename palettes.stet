// Says which region each of a tile's pixels is in, once the small regions are left out.
//
// A few rows have no more than 256 regions between them then. So a pixel is a byte that picks one
// from its rows' palette, and a filter paints a vector of pixels at a time.

import masks
import cpu/simd
import cpu/simd512
import ./nesting { Nesting }
import ./relief { Frame }
import ./scan { gather, has_bit, is_set }

pub type Picks {
  pub readonly frame: Frame,
  picks: List<u8>,       // For each pixel.
  palette_of: List<u8>,  // For each row.
} where picks.size == frame.width * frame.height and palette_of.size == frame.height

// What a pixel of the picture picks, when the tile's palettes are laid end to end.
pub spec fn Picks.entry(self, x: Int, y: Int) -> Int {
  opaque

  claim result >= 0

  if not @frame.holds(x, y) { return 0 }
  256 * @palette_of[y - @frame.top] + @picks[(y - @frame.top) * @frame.width + x - @frame.left]
}

// `places` has 256 for each palette but the last, which may have fewer.
pub data Palettes { picks: Picks, places: List<u16> }

// `place_of` says what the palettes are to have for each of the tile's regions.
internal fn Palettes.new(tile: Nesting, place_of: [u32], place_count: Size) -> Palettes {
  proved require place_of.size == tile.parents.size, place_count <= 1 << 16
  proved require every place in place_of { place < place_count }
  claim result.picks.frame == tile.frame
  claim every place in result.places { place < place_count }
  claim every y in tile.frame.top..tile.frame.top + tile.frame.height {
    every x in tile.frame.left..tile.frame.left + tile.frame.width {
      result.picks.entry(x, y) < result.places.size
        and result.places[result.picks.entry(x, y)] == place_of[tile.region_at(x, y)]
    }
  }

  width = tile.frame.width
  var picks = List.filled(tile.region_of.size, u8(0)), palette_of = List<u8>()
  var palette = Palette { pick_of: List.filled(place_count, absent) }, places = List<u16>()
  for y in 0..tile.frame.height {
    // The palette that's being filled counts as coming after the full ones.
    invariant picks.size == tile.region_of.size and palette_of.size == y
    invariant places.size % 256 == 0 and places.size + palette.size <= 256 * y
    invariant picks_are_right(
      tile,
      place_of,
      picks,
      palette_of,
      places + palette.places[..palette.size],
    )

    tile.prefetch_below(y)
    regions = tile.region_of.chunk(y, width)

    // A row that doesn't fit starts again with an empty palette, where it always does.
    if not palette.pick(regions, place_of, edit picks.chunk(y, width)) {
      palette.empty_into(edit places)
      _ = palette.pick(regions, place_of, edit picks.chunk(y, width))
    }

    palette_of.push(u8(places.size / 256))
  }

  palette.empty_into(edit places)
  made = Picks { frame: tile.frame, picks, palette_of }

  Palettes { picks: made, places }
}

// Each pixel of the rows that have a palette picks its region's place.
spec fn picks_are_right(
  tile: Nesting,
  place_of: [u32],
  picks: [u8],
  palette_of: [u8],
  places: [u16],
) -> Bool {
  require picks.size == tile.region_of.size, place_of.size == tile.parents.size

  every pixel, pick in picks {
    if pixel / tile.frame.width < palette_of.size {
      entry = 256 * palette_of[pixel / tile.frame.width] + pick
      entry < places.size and places[entry] == place_of[tile.region_of[pixel]]
    }
  }
}

type PaletteSize = Int where 0 <= it <= 512

type Palette {
  places: [u16; 512] = [0; 512],  // A row can run over the end.
  size: PaletteSize = 0,
  pick_of: List<u32>,
}

const absent = u32.max_value()

spec fn Palette.is_sound(self, place_count: Int) -> Bool {
  @pick_of.size == place_count and indexes(@pick_of, @places, @size)
}

// `pick_of` finds nothing but the first `size` places, which it has room for.
spec fn indexes(pick_of: [u32], places: [u16; 512], size: Int) -> Bool {
  0 <= size <= 512
    and pick_of.size <= 1 << 16
    and (every pick in 0..size { places[pick] < pick_of.size })
    and every place, pick in pick_of { pick == absent or (pick < size and places[pick] == place) }
}

fn Palette.empty_into(edit self, edit places: List<u16>) {
  proved require @is_sound(@pick_of.size)
  claim @is_sound((old @pick_of).size) and @size == 0
  claim places == old places + (old @places)[..min(old @size, 256)]

  places.extend(@places[..min(@size, 256)])
  for place in @places[..@size] { @pick_of[place] = absent }

  @size = 0
}

// Finds or adds the place of each pixel in a row. Returns false if there's no room for them all.
simd fn Palette.pick(edit self, regions: [u16], place_of: [u32], edit picks: [u8]) -> Bool {
  require picks.size == regions.size <= 256
  proved require @is_sound(@pick_of.size), @size <= 256
  proved require every region in regions {
    region < place_of.size and place_of[region] < @pick_of.size
  }

  claim @is_sound((old @pick_of).size) and result == (@size <= 256)
  claim old @size <= @size <= old @size + regions.size
  claim every pick in 0..old @size { @places[pick] == (old @places)[pick] }
  claim if result {
    every x, pick in picks { pick < @size and @places[pick] == place_of[regions[x]] }
  }

  simd.enable_gathers()
  simd512.enable()
  var at: Size = 0, missing = [u64(0); 4]
  while at + 64 <= regions.size {
    invariant at <= regions.size and at % 64 == 0
    invariant every x in 0..at {
      is_set(missing, x) or (picks[x] < @size and @places[picks[x]] == place_of[regions[x]])
    }

    var wide = [u32(0); 64]
    for k in 0..64 { wide[k] = regions[at + k] }
    found = gather(@pick_of, gather(place_of, wide))
    for k in 0..64 {
      picks[at + k] = if found[k] < 256 { u8(found[k]) } else { 0 }
    }

    missing[at / 64] = masks.bitmask_x64(k => found[k] == absent)
    at += 64
  }

  // The pixels after the last whole vector all count as missing.
  if at < regions.size { missing[at / 64] = (u64(1) << (regions.size - at)) - 1 }
  prove every x in at..256 { is_set(missing, x) == (x < regions.size) }

  // A missing place may have been added earlier in the row, which can't be predicted.
  var size = @size
  spec var done = 0
  for word, all in missing {
    invariant done == 64 * word and @size <= size <= @size + min(done, regions.size)
    invariant @pick_of.size == (old @pick_of).size and indexes(@pick_of, @places, size)

    var mask = all
    while mask != 0 {
      invariant 64 * word <= done <= 64 * word + 64
        and @size <= size <= @size + min(done, regions.size)
      invariant every bit in 0..64 {
        has_bit(mask, bit) == (64 * word + bit >= done and has_bit(all, bit))
      }

      invariant every x, pick in picks {
        size > 256
          or (x >= done and is_set(missing, x))
          or (pick < size and @places[pick] == place_of[regions[x]])
      }

      x = 64 * word + masks.first_set_bit(mask)
      prove is_set(missing, x) and done <= x < regions.size

      spec done = x + 1
      mask = masks.clear_first_set_bit(mask)
      place = place_of[regions[x]]
      pick = min(@pick_of[place], u32(size))
      @places[size] = u16(place)
      @pick_of[place] = pick
      picks[x] = u8.wrap(pick)  // It only wraps in a row that starts again.
      size += Int(pick == size)
    }

    spec done = 64 * word + 64
  }

  @size = size
  size <= 256
}

// Whether the tiles lie side by side, right across a picture this wide.
pub spec fn is_row(tiles: [Picks], width: Int) -> Bool {
  tiles.size > 0 and tiles[0].frame.left == 0 and every i, tile in tiles {
    tile.frame.top == tiles[0].frame.top
      and tile.frame.height == tiles[0].frame.height
      and tile.frame.left + tile.frame.width <= width
      and tile.frame.left + tile.frame.width
        == if i + 1 < tiles.size { tiles[i + 1].frame.left } else { width }
  }
}

// Whether each pixel picks a region whose level is the one that it has in `wanted`.
pub spec fn Picks.gives(self, regions: [u32], levels: [u8], wanted: [u8], width: Int) -> Bool {
  (every region in regions { region < levels.size })
    and every y in @frame.top..@frame.top + @frame.height {
      every x in @frame.left..@frame.left + @frame.width {
        @entry(x, y) < regions.size and wanted.get(y * width + x) == levels[regions[@entry(x, y)]]
      }
    }
}

// Paints a row of tiles, by giving each pixel the level of the region that it picks from its tile's
// `entry_regions`. `wanted` is the whole filtered picture.
internal simd fn paint(
  tiles: [Picks],
  entry_regions: [List<u32>],
  levels: [u8],
  width: ProofOnly<Int>,
  wanted: ProofOnly<List<u8>>,
  edit pixels: [u8],
) {
  require entry_regions.size == tiles.size > 0
  proved require is_row(tiles, width)
  proved require pixels.size == tiles[0].frame.height * width
  proved require every i, tile in tiles { tile.gives(entry_regions[i], levels, wanted, width) }
  claim every i, level in pixels { wanted.get(tiles[0].frame.top * width + i) == level }

  simd512.enable()
  var tile_levels = List<List<u8>>()
  for i, regions in entry_regions {
    invariant tile_levels.size == i
    invariant every done, of_tile in tile_levels {
      are_entry_levels(of_tile, entry_regions[done], levels)
    }

    tile_levels.push(levels_of_entries(regions, levels))
  }

  spec top = tiles[0].frame.top
  var at = 0
  for y in 0..tiles[0].frame.height {
    for i, tile in tiles {
      invariant at == y * width + if i < tiles.size { tiles[i].frame.left } else { width }
      invariant every done in 0..at { wanted.get(top * width + done) == pixels[done] }

      tile_width = tile.frame.width
      for line in 0..4 {
        tile.picks.prefetch((y + 1) * tile_width + 64 * line + 63)
        pixels.prefetch(at + 1024 + 64 * line)
      }

      prove 256 * tile.palette_of[y] <= tile.entry(tile.frame.left, top + y) < entry_regions[i].size
      prove at + tile_width <= pixels.size
      (picks, palette) =
        (tile.picks.chunk(y, tile_width), tile_levels[i].chunk(tile.palette_of[y], 256))
      prove every x in 0..tile_width { wanted.get(top * width + at + x) == palette[picks[x]] } by {
        entry = tile.entry(tile.frame.left + x, top + y)
        prove entry == 256 * tile.palette_of[y] + picks[x]
      }

      translate(picks, palette, edit pixels[at..at + tile_width])
      at += tile_width
    }
  }
}

spec fn are_entry_levels(entry_levels: [u8], regions: [u32], levels: [u8]) -> Bool {
  entry_levels.size % 256 == 0
    and entry_levels.size >= regions.size
    and every i, region in regions { region < levels.size and entry_levels[i] == levels[region] }
}

// Returns the level of each entry's region, and pads the last palette to its full size.
fn levels_of_entries(regions: [u32], levels: [u8]) -> List<u8> {
  proved require every region in regions { region < levels.size }
  claim are_entry_levels(result, regions, levels)

  var entry_levels = List.filled(regions.size.round_up(256), u8(0))
  var at: Size = 0
  while at + 16 <= regions.size {
    regions.prefetch(at + 256)
    for k in 0..16 { entry_levels[at + k] = levels[regions[at + k]] }
    at += 16
  }

  for i in at..regions.size { entry_levels[i] = levels[regions[i]] }
  entry_levels
}

inline fn translate(picks: [u8], palette: [u8], edit row: [u8]) {
  require palette.size == 256, row.size == picks.size
  claim every x, level in row { level == palette[picks[x]] }

  // Only an array of up to 64 bytes is read by shuffles.
  var quarters = [[u8(0); 64]; 4]
  for q in 0..4 {
    invariant every done in 0..q {
      every k in 0..64 { quarters[done][k] == palette[64 * done + k] }
    }

    for k in 0..64 { quarters[q][k] = palette[64 * q + k] }
  }

  var at: Size = 0
  while at + 64 <= picks.size {
    invariant at <= picks.size and every x in 0..at { row[x] == palette[picks[x]] }

    for k in 0..64 {
      pick = picks[at + k]
      (a, b) = (quarters[0][pick & 63], quarters[1][pick & 63])
      (c, d) = (quarters[2][pick & 63], quarters[3][pick & 63])
      (low, high) = if (pick & 64) == 0 { (a, c) } else { (b, d) }
      row[at + k] = if pick < 128 { low } else { high }
    }

    at += 64
  }

  for x in at..picks.size { row[x] = palette[picks[x]] }
}
