// Builds a tree: nests each tile, stitches the seams, measures the regions, and adds the stripes.

part of tree

// The size of the tiles only changes how the regions are numbered.
fn build(micrograph: Picture, tile_side: TileSide) -> Tree {
  claim identical(result.micrograph, micrograph)

  grid = Grid(micrograph, tile_side)
  contacts = seams.contacts(grid)

  // The work on the seams takes one core, so the others get on with the tiles meanwhile.
  (stitched, tile_shapes) = parallel.both_complete(
    () => seams.stitch(grid, contacts),
    () => parallel.filled_by(grid.tiles.size, tile => TileShapes(grid.tiles[tile])),
  )

  var (whole, pieces) = unzip(grid, tile_shapes)
  ((areas, elongations), coarse) = parallel.both_complete(
    () => stitched.areas_and_elongations(grid, pieces),
    () => parallel.filled_by(whole.size, tile => CoarseTile(grid.tiles[tile], whole[tile])),
  )

  pieces.clear()  // To make room for the stripes.
  seams.Stitched { parents, levels, region_of: crossing_of } = take stitched
  full = FullTree(grid, whole, Regions { parents, levels, areas, elongations }, crossing_of)
  if not full.seams_fit(micrograph) { panic("equal neighbours across a seam weren't joined") }

  with_stripes(micrograph, full, coarse)
}

// Parts the tiles' whole regions from their pieces, so that the pieces can be freed first.
//
// This and `with_stripes` are kept out of `build`, whose proof is otherwise too long for a caller.
fn unzip(
  grid: Grid,
  take tile_shapes: List<TileShapes>,
) -> (List<Shapes>, List<List<TileMoments>>) {
  require tile_shapes.size == grid.tiles.size
  proved require every i, tile in tile_shapes { tile.whole.count() == grid.tiles[i].whole_count }
  claim result.0.size == grid.tiles.size
  claim every i, whole in result.0 { whole.count() == grid.tiles[i].whole_count }

  var whole = List<Shapes>(), pieces = List<List<TileMoments>>()
  for tile in take tile_shapes {
    whole.push(take tile.whole)
    pieces.push(take tile.pieces)
  }

  (whole, pieces)
}

// Adds the coarse copy that the faster path filters.
fn with_stripes(micrograph: Picture, take full: FullTree, take coarse: List<CoarseTile>) -> Tree {
  require coarse.size == full.grid.tiles.size
  proved require full.shows(micrograph)
  proved require every i, tile in coarse { tile.is_of(full.grid.tiles[i], full.shapes[i]) }
  claim identical(result.micrograph, micrograph)

  stripes = parallel.filled_by(full.grid.stripe_count(), stripe => {
    (first, end) = full.grid.tiles_of(stripe)
    Stripe(full, coarse, first, end)
  })

  spec all_picks = coarse.map(tile => tile.palettes.picks)
  prove every i, tile in all_picks { tile.frame == full.grid.tiles[i].frame } by {
    prove coarse[i].is_of(full.grid.tiles[i], full.shapes[i])
  }

  var picks = List<Picks>()
  for i, tile in take coarse {
    invariant identical(picks, all_picks[..i])

    picks.push(take tile.palettes.picks)
  }

  prove identical(picks, all_picks)

  prove every child in 0..full.count() - 1 {
    full.level_of(full.parent_of(child)) < full.level_of(child)
  } by {
    full.parent_is_darker(child)
  }

  Tree {
    width: micrograph.width,
    height: micrograph.height,
    full,
    picks,
    stripes,
    micrograph: proof_only(micrograph),
  }
}
