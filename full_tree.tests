import ./tests/pictures { drawn }

// The tree of a picture whose seams were never stitched, so that each piece is a region by itself.
fn unstitched(micrograph: Picture) -> FullTree {
  grid = Grid(micrograph, 2)
  var levels = List<u8>()
  for tile in grid.tiles { levels.extend(tile.levels[tile.whole_count..]) }

  // The pieces of level 0 all go in the root, and each other one is a child of it.
  root = u32(levels.size)
  crossing_of = List.filled_by(levels.size, i => if levels[i] == 0 { root } else { u32(i) })
  crossing = Regions {
    parents: List.filled(levels.size + 1, root),
    levels: levels.map(level => max(level, 1)) + [0],
    areas: List.filled(levels.size + 1, u32(1)),
    elongations: List.filled(levels.size + 1, 2.0),
  }

  FullTree(grid, grid.tiles.map(tile => shapes.TileShapes(tile).whole), crossing, crossing_of)
}

test "the check of the seams notices equal neighbours that weren't joined" {
  micrograph = drawn(
    each(
      ["0550", "0000", "0000", "0000"],
      ["0500", "0050", "0000", "0000"],
      ["0050", "0500", "0000", "0000"],
      ["0000", "5000", "5000", "0000"],
      ["0000", "5000", "0500", "0000"],
      ["0000", "0500", "5000", "0000"],
      ["0000", "0500", "0050", "0000"],
      ["0000", "0050", "0500", "0000"],
    )
  )

  expect not unstitched(micrograph).seams_fit(micrograph)
}

test "the check of the seams passes where there was nothing to join" {
  micrograph = drawn(["0500", "0000", "0000", "0050"])
  expect unstitched(micrograph).seams_fit(micrograph)
}
