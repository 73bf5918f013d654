// Why a filtered picture keeps the rules.

part of tree

proof fn Tree.is_one_picture(self, is_kept: [Bool], one: Picture, other: Picture) {
  about @is_filtered(is_kept, one), @is_filtered(is_kept, other)

  require @is_filtered(is_kept, one), @is_filtered(is_kept, other)

  claim one == other
}

proof fn Tree.pixel_is_lowered(self, is_kept: [Bool], picture: Picture, x: Int, y: Int) {
  require @is_filtered(is_kept, picture)
  claim if picture.holds(x, y) {
    picture.grey(x, y) == @full.lowered(is_kept, @full.region_of(x, y))
  }

  if picture.holds(x, y) {
    index_splits(y, x, @width)
    prove picture.grey(x, y) == @full.filtered(is_kept, y * @width + x)
  }
}

// Whatever is kept, filtering does no harm.
proof fn Tree.does_no_harm(self, is_kept: [Bool], picture: Picture) {
  require @is_filtered(is_kept, picture)
  claim never_brighter(@micrograph, picture) and no_new_edge(@micrograph, picture)

  prove every y in 0..@height {
    every x in 0..@width {
      picture.grey(x, y) == @full.lowered(is_kept, @full.region_of(x, y))
        and picture.grey(x, y) <= @full.level_of(@full.region_of(x, y))
    }
  } by {
    @pixel_is_lowered(is_kept, picture, x, y)
    @full.never_raised(is_kept, @full.region_of(x, y))
  }
}

proof fn Tree.only_rejected_change(self, is_kept: [Bool], picture: Picture, x: Int, y: Int) {
  require @is_filtered(is_kept, picture), 0 <= x < @width, 0 <= y < @height

  spec number = @full.region_of(x, y)
  claim (picture.grey(x, y) == 255 - @micrograph.grey(x, y))
    == (is_kept[number] or number == @full.count() - 1)

  @pixel_is_lowered(is_kept, picture, x, y)
  @full.never_raised(is_kept, @full.parent_of(number))
}
