// Measures what reaches the graphite level before anything is filtered out, and says when to warn.
//
// A filter can reject real flakes, as when they touch a pit or each other, and they may then leave
// no trace in the list. So a summary's warnings go by these figures, which no limit can change.

import parallel
import ./full_tree { FullTree }
import ./outlines { Outlines }
import ./patches { Patches }
import ./picture { Picture, area_reaching }
import ./scale { Scale, SizeClass }

pub data Unfiltered {
  area: Size,              // In pixels.
  size_class: SizeClass?,  // Of the longest patch, cut or not, if there's a patch.
}

// Whether the area is that of the pixels which reach the level, in the micrograph that a tree
// shows.
pub spec fn Unfiltered.has_area_of(self, full: FullTree, graphite_level: u8) -> Bool {
  every micrograph: Picture {
    if full.shows(micrograph) { @area == area_reaching(micrograph, graphite_level) }
  }
}

pub fn Unfiltered.new(full: FullTree, graphite_level: u8, scale: Scale) -> Unfiltered {
  claim result.has_area_of(full, graphite_level)

  // No patch is coarser than the class.
  claim if Patches(full, full.all_kept(), graphite_level) returns all {
    if Outlines(all) returns all_outlines {
      every patch in 0..all.count() {
        result.size_class is some(coarsest)
          and coarsest <= scale.class_of(all_outlines.extent(patch).squared_length)
      }
    }
  }

  patches = Patches(full, full.all_kept(), graphite_level)
  area = patches.area()
  prove every micrograph: Picture {
    if full.shows(micrograph) { area == area_reaching(micrograph, graphite_level) }
  } by {
    patches.area_is_count(micrograph, graphite_level)
  }

  outlines = Outlines(patches)

  // These are bytes, since every other pixel can be a patch even where there's no flake.
  classes = parallel.filled_by(patches.count(), patch => {
    u8(scale.size_class(outlines.extent(patch).squared_length))
  })

  Unfiltered { area, size_class: classes.min().map(coarsest => SizeClass(coarsest)) }
}

// Whether there's a patch that's coarser than the grade, or a patch and no grade.
pub fn Unfiltered.is_coarser_than(self, grade: SizeClass?) -> Bool {
  coarsest = @size_class else return false
  graded = grade else return true
  coarsest < graded
}

// Graphite seldom covers more than a fifth of a picture, so a greater share may take in some iron.
const max_graphite_percent = 20

pub fn Unfiltered.covers_too_much(self, picture_area: Size) -> Bool {
  100 * @area > max_graphite_percent * picture_area
}
