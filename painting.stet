// Works out a tile's filtered levels, and writes them into the picture.

import cpu/simd
import cpu/simd512
import ./nesting { Nesting }
import ./scan { gather }

// Lowers each rejected region to the level of its nearest kept ancestor. `levels` goes on to the
// tile's pieces, which have been lowered already.
pub fn lower(edit levels: [u8], parents: [u16], is_kept: [Bool]) {
  require is_kept.size == parents.size <= levels.size

  // Parents come later, so a region's parent already has its final level. The choice is made by
  // arithmetic, since a branch would often be mispredicted.
  for region, parent in reverse parents {
    levels[region] = levels[parent + (region - parent) * Int(is_kept[region])]
  }
}

// Gives each pixel its region's level. The tile's rows are `stride` apart in `pixels`.
pub simd fn by_region(tile: Nesting, levels: [u8], stride: Size, edit pixels: [u8]) {
  simd.enable_gathers()
  simd512.enable()
  wide_levels = levels.map(level => u32(level))
  for y in 0..tile.frame.height {
    tile.prefetch_below(y)
    row = tile.region_of.chunk(y, tile.frame.width)
    edit painted = pixels[y * stride..][..row.size]
    var at: Size = 0
    while at + 16 <= row.size {
      var regions = [u32(0); 16]
      for k in 0..16 { regions[k] = row[at + k] }
      found = gather(wide_levels, regions)
      for k in 0..16 { painted[at + k] = u8(found[k]) }
      at += 16
    }

    for x in at..row.size { painted[x] = levels[row[x]] }
  }
}
