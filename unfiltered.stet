// Measures what reaches the graphite level before anything is filtered out.
//
// A filter can reject real flakes, as when they touch a pit or each other, and they may then leave
// no trace in the list. So a summary's warnings go by these figures, which no limit can change.

import parallel
import ./full_tree { FullTree }
import ./outlines { Outlines }
import ./patches { Patches }
import ./scale { Scale, SizeClass }

pub data Unfiltered {
  area: Size,              // In pixels.
  size_class: SizeClass?,  // Of the longest patch, cut or not, if there's a patch.
}

pub fn Unfiltered.new(full: FullTree, graphite_level: u8, scale: Scale) -> Unfiltered {
  patches = Patches(full, List.filled(full.count(), true), graphite_level)
  outlines = Outlines(patches)

  // These are bytes, since every other pixel can be a patch even where there's no flake.
  classes = parallel.filled_by(patches.count(), patch => {
    u8(scale.size_class(outlines.extent(patch).squared_length))
  })

  Unfiltered {
    area: patches.area(),
    size_class: classes.min().map(coarsest => SizeClass(coarsest)),
  }
}
