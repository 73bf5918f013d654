// Adds up a report's flakes, and grades the iron.

part of report

// Apart from their count, the fragments are left out of all of it.
pub type Summary {
  pub readonly fragment_count: Int,
  pub readonly graphite_fraction: F64,  // The share of the picture that's flakes, cut or not.
  pub readonly cut_count: Int,
  pub readonly grade: Grade?,  // There's none without a flake.
  classes: [Total; 8],
}

Summary is Equal

// A number of flakes, and their area in pixels.
pub data Total { count: Int = 0, area: Int = 0 }

// The class of the longest flake. If that one is cut, the iron may be coarser.
pub data Grade { size_class: SizeClass, is_cut: Bool }

// Returns the total of a class's uncut flakes.
pub fn Summary.in_class(self, size_class: SizeClass) -> Total { @classes[size_class - 1] }

pub fn Report.summary(self) -> Summary {
  var fragment_count = 0, graphite_area = 0, cut_count = 0
  var grade: Grade? = none, classes = [Total {}; 8]
  for number in 0..@flake_count() {
    Flake { area, size_class, is_cut, is_fragment, .. } = @flake(number)
    if is_fragment {
      fragment_count += 1
      continue
    }

    graphite_area += area
    if grade is none { grade = Grade { size_class, is_cut } }
    if is_cut {
      cut_count += 1
    } else {
      classes[size_class - 1].count += 1
      classes[size_class - 1].area += area
    }
  }

  graphite_fraction = F64(graphite_area) / F64(@width * @height)
  Summary { fragment_count, graphite_fraction, cut_count, grade, classes }
}
