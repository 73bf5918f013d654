// Works out a tile's filtered levels, and writes them into the picture.

import cpu/simd
import cpu/simd512
import ./background { Background }
import ./nesting { Nesting }
import ./picture { Side }
import ./scan { gather }

// Lowers each rejected region to the level of its nearest kept ancestor. `levels` goes on to the
// tile's pieces, which have been lowered already.
internal fn lower(edit levels: [u8], parents: [u16], is_kept: [Bool]) {
  require is_kept.size == parents.size <= levels.size
  proved require every region, parent in parents { region < parent < levels.size }
  claim every region, level in levels {
    is_lowered = region < parents.size and not is_kept[region]
    level == if is_lowered { levels[parents[region]] } else { (old levels)[region] }
  }

  // Parents come later, so a region's parent already has its final level. The choice is made by
  // arithmetic, since a branch would often be mispredicted.
  for region, parent in reverse parents {
    // The regions from this one on are done.
    invariant every i, level in levels {
      is_lowered = region <= i < parents.size and not is_kept[i]
      level == if is_lowered { levels[parents[i]] } else { (old levels)[i] }
    }

    levels[region] = levels[parent + (region - parent) * Int(is_kept[region])]
  }
}

// Gives each of a tile's pixels its region's level. `pixels` is as for `blend_tile`.
internal simd fn by_region(
  tile: Nesting,
  levels: [u8],
  width: Side,
  start: Size,
  edit pixels: [u8],
) {
  proved require levels.size == tile.parents.size
  proved require tile.frame.is_within(width, start, start + pixels.size)
  claim every i, level in pixels {
    (x, y) = ((start + i) % width, (start + i) / width)
    level == if tile.frame.holds(x, y) { levels[tile.region_at(x, y)] } else { (old pixels)[i] }
  }

  simd.enable_gathers()
  simd512.enable()
  blend_tile(tile, levels, width, start, edit pixels, (_, level) => level)
}

// Flattens filtered pixels, none of which is darker than the background in the inverted micrograph.
internal simd fn flatten(background: Background, edit pixels: [u8]) {
  claim every i, level in pixels {
    level == background.flattened((old pixels)[i], background.level)
  }

  simd512.enable()
  for edit level in pixels { level = background.flattened(level, own: background.level) }
}

// Flattens a tile's filtered pixels, whatever their own levels. `pixels` is as for `blend_tile`.
internal simd fn flatten_tile(
  tile: Nesting,
  background: Background,
  width: Side,
  start: Size,
  edit pixels: [u8],
) {
  proved require tile.frame.is_within(width, start, start + pixels.size)
  claim every i, level in pixels {
    (x, y) = ((start + i) % width, (start + i) / width)
    flat = background.flattened((old pixels)[i], tile.levels[tile.region_at(x, y)])
    level == if tile.frame.holds(x, y) { flat } else { (old pixels)[i] }
  }

  simd.enable_gathers()
  simd512.enable()
  blend_tile(tile, tile.levels, width, start, edit pixels, (filtered, own) => {
    background.flattened(filtered, own)
  })
}

// Replaces each of a tile's pixels by what `blend` makes of it and of its region's level. `pixels`
// is the part from `start` of a picture that's `width` wide.
inline fn blend_tile(
  tile: Nesting,
  levels: [u8],
  width: Side,
  start: Size,
  edit pixels: [u8],
  blend: pure fn(u8, u8) -> u8,
) {
  proved require levels.size == tile.parents.size
  proved require tile.frame.is_within(width, start, start + pixels.size)
  claim every i, level in pixels {
    (x, y) = ((start + i) % width, (start + i) / width)
    blended = blend((old pixels)[i], levels[tile.region_at(x, y)])
    level == if tile.frame.holds(x, y) { blended } else { (old pixels)[i] }
  }

  wide_levels = levels.map(level => u32(level))
  frame = tile.frame
  for row in 0..frame.height {
    // The tile's rows above this one are done, and nothing else has changed.
    invariant every i, level in pixels {
      (x, y) = ((start + i) % width, (start + i) / width)
      blended = blend((old pixels)[i], levels[tile.region_at(x, y)])
      is_done = frame.holds(x, y) and y < frame.top + row
      level == if is_done { blended } else { (old pixels)[i] }
    }

    tile.prefetch_below(row)
    at = (frame.top + row) * width + frame.left - start
    blend_row(tile.row(row), wide_levels, edit pixels[at..at + frame.width], blend)
  }
}

inline fn blend_row(regions: [u16], levels: [u32], edit row: [u8], blend: pure fn(u8, u8) -> u8) {
  require row.size == regions.size
  proved require every region in regions { region < levels.size and levels[region] < 256 }
  claim every x, level in row { level == blend((old row)[x], u8(levels[regions[x]])) }

  var at: Size = 0
  while at + 16 <= row.size {
    var wide = [u32(0); 16]
    for k in 0..16 { wide[k] = regions[at + k] }
    found = gather(levels, wide)
    for k in 0..16 { row[at + k] = blend(row[at + k], u8(found[k])) }
    at += 16
  }

  for x in at..row.size { row[x] = blend(row[x], u8(levels[regions[x]])) }
}
