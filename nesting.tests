import ./tests/pictures { drawn, plotted }

fn all_of(micrograph: Picture) -> Nesting {
  Nesting(micrograph, Frame { left: 0, top: 0, width: micrograph.width, height: micrograph.height })
}

test "a tile doesn't fit a picture in which any one pixel has another grey" {
  tile = all_of(plotted(19, 2, (_, _) => 7))
  expect tile.fits(plotted(19, 2, (_, _) => 7))
  changed = (each(0..19), each(0..2))
  expect not tile.fits(plotted(19, 2, (x, y) => if (x, y) == changed { 8 } else { 7 }))
}

test "a tile doesn't fit if equal neighbours are in two regions, whichever way they touch" {
  (rows, region_of) = each(
    (["55", "00"], [0, 1, 2, 2]),
    (["05", "50"], [2, 0, 1, 2]),
    (["50", "50"], [0, 2, 1, 2]),
    (["50", "05"], [0, 2, 2, 1]),
  )

  micrograph = drawn(rows)
  tile = all_of(micrograph)
  split = Nesting {
    frame: tile.frame,
    whole_count: 2,
    parents: [2, 2, 2],
    levels: [5, 5, 0],
    region_of: region_of.map(region => u16(region)),
  }

  expect tile.fits(micrograph) and not split.fits(micrograph)
}
