// Puts a filtered picture's graphite on a flat background, in place.

part of full_tree

// A pixel's level in the inverted micrograph, counting row by row.
pub spec fn FullTree.own_level(self, pixel: Int) -> u8 {
  opaque

  @level_of(@region_of(pixel % @grid.width, pixel / @grid.width))
}

pub fn FullTree.flatten(self, take filtered: Picture, background: Background) -> Picture {
  require filtered.width == @grid.width, filtered.height == @grid.height
  claim result.width == @grid.width and result.height == @grid.height
  claim every pixel, level in result.pixels {
    level == background.flattened((old filtered).pixels[pixel], @own_level(pixel))
  }

  darkest = @region(@count() - 1).level
  prove every pixel in 0..filtered.pixels.size { darkest <= @own_level(pixel) } by {
    @root_is_darkest(@region_of(pixel % @grid.width, pixel / @grid.width))
  }

  var pixels = filtered.into_pixels()
  pixels.parallel_chunks(@grid.stripe_size(), (start, edit stripe) => {
    invariant every pixel, level in pixels {
      before = (old filtered).pixels[pixel]
      level == if pixel < start { background.flattened(before, @own_level(pixel)) } else { before }
    }

    // Looking up the pixels' own levels is slow, and only matters if one is below the background.
    if background.level <= darkest {
      painting.flatten(background, edit stripe)
    } else {
      @flatten_stripe(background, start, edit stripe)
    }
  })

  @grid.picture(pixels)
}

// Flattens the stripe whose pixels begin at `start`.
fn FullTree.flatten_stripe(self, background: Background, start: Size, edit pixels: [u8]) {
  require @grid.is_chunk(start, pixels.size)
  claim every i, level in pixels {
    level == background.flattened((old pixels)[i], @own_level(start + i))
  }

  stripe = @grid.stripe_at(start, pixels.size)
  (first, end) = @grid.tiles_of(stripe)
  spec rows = @grid.rows_of(stripe)
  width = @grid.width
  prove every i in 0..pixels.size {
    (start + i) / width < @grid.height
      and first <= @grid.tile_at((start + i) % width, (start + i) / width) < end
  } by {
    @grid.rows_hold(rows.0, rows.1, start + i)
  }

  for number in first..end {
    invariant every i, level in pixels {
      flat = background.flattened((old pixels)[i], @own_level(start + i))
      is_done = @grid.tile_at((start + i) % width, (start + i) / width) < number
      level == if is_done { flat } else { (old pixels)[i] }
    }

    tile = @grid.tiles[number]
    proof @grid.rows_surround(rows.0, rows.1, number)
    prove every i in 0..pixels.size {
      (x, y) = ((start + i) % width, (start + i) / width)
      tile.frame.holds(x, y) == (@grid.tile_at(x, y) == number)
        and if tile.frame.holds(x, y) { tile.levels[tile.region_at(x, y)] == @own_level(start + i) }
    } by {
      (x, y) = ((start + i) % width, (start + i) / width)
      if tile.frame.holds(x, y) { @grid.tile_owns(number, x, y) }
      @tile_agrees(number, tile.region_at(x, y))
    }

    painting.flatten_tile(tile, background, width, start, edit pixels)
  }
}
