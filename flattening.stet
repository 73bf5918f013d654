// Puts a filtered picture's graphite on a flat background, in place.

part of full_tree

// A pixel's level in the inverted micrograph, counting row by row.
pub spec fn FullTree.own_level(self, pixel: Int) -> u8 {
  opaque

  @level_of(@region_of(pixel % @grid.width, pixel / @grid.width))
}

pub fn FullTree.flatten(self, take filtered: Picture, background: Background) -> Picture {
  require filtered.width == @grid.width, filtered.height == @grid.height
  claim result.width == @grid.width and result.height == @grid.height
  claim every pixel, level in result.pixels {
    level == background.flattened((old filtered).pixels[pixel], @own_level(pixel))
  }

  darkest = @region(@count() - 1).level
  prove every pixel in 0..filtered.pixels.size { darkest <= @own_level(pixel) } by {
    @root_is_darkest(@region_of(pixel % @grid.width, pixel / @grid.width))
  }

  var pixels = filtered.into_pixels()
  pixels.parallel_chunks(@grid.stripe_size(), (start, edit stripe) => {
    invariant every pixel, level in pixels {
      before = (old filtered).pixels[pixel]
      level == if pixel < start { background.flattened(before, @own_level(pixel)) } else { before }
    }

    // Looking up the pixels' own levels is slow, and only matters if one is below the background.
    if background.level <= darkest {
      painting.flatten(background, edit stripe)
    } else {
      @flatten_stripe(background, start, edit stripe)
    }
  })

  @grid.picture(pixels)
}

// Flattens the stripe whose pixels begin at `start`.
fn FullTree.flatten_stripe(self, background: Background, start: Size, edit pixels: [u8]) {
  require @grid.is_chunk(start, pixels.size)
  claim every i, level in pixels {
    level == background.flattened((old pixels)[i], @own_level(start + i))
  }

  (first, end) = @grid.tiles_covering(start, pixels.size)
  for number in first..end {
    invariant every i, level in pixels {
      flat = background.flattened((old pixels)[i], @own_level(start + i))
      level == if @grid.tile_of_pixel(start + i) < number { flat } else { (old pixels)[i] }
    }

    tile = @grid.tiles[number]
    prove @grid.has_share(number, start, pixels.size)
    prove every i in 0..pixels.size {
      (x, y) = ((start + i) % @grid.width, (start + i) / @grid.width)
      if tile.frame.holds(x, y) { tile.levels[tile.region_at(x, y)] == @own_level(start + i) }
    } by {
      @tile_agrees(number, tile.region_at((start + i) % @grid.width, (start + i) / @grid.width))
    }

    painting.flatten_tile(tile, background, @grid.width, start, edit pixels)
  }
}
