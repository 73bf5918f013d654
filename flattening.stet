// Puts a filtered picture's graphite on a flat background, in place.

part of full_tree

pub fn FullTree.flatten(self, take filtered: Picture, background: Background) -> Picture {
  require filtered.width == @grid.width, filtered.height == @grid.height

  darkest = @region(@count() - 1).level
  var pixels = filtered.into_pixels()
  pixels.parallel_chunks(@grid.stripe_size(), (start, edit stripe) => {
    // Looking up the pixels' own levels is slow, and only matters if one is below the background.
    if background.level <= darkest {
      painting.flatten(background, edit stripe)
    } else {
      @flatten_stripe(background, start, edit stripe)
    }
  })

  @grid.picture(pixels)
}

// Flattens the stripe whose pixels begin at `start`.
fn FullTree.flatten_stripe(self, background: Background, start: Size, edit pixels: [u8]) {
  require @grid.is_chunk(start, pixels.size)

  (first, end) = @grid.tiles_of(@grid.stripe_at(start, pixels.size))
  for number in first..end {
    painting.flatten_tile(@grid.tiles[number], background, @grid.width, start, edit pixels)
  }
}
