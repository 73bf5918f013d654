// Adds up a report's flakes, grades the iron, and says when to look at the picture again.

part of report

// Apart from their count, the fragments are left out of the flakes' figures.
pub type Summary {
  pub readonly fragment_count: Int,
  pub readonly graphite_fraction: F64,  // The share of the picture that's flakes, cut or not.
  pub readonly cut_count: Int,
  pub readonly grade: Grade?,  // There's none without a flake.
  classes: [Total; 8],

  // The share of the picture that reaches the graphite level before filtering, and the class of the
  // longest patch of those pixels, cut or not.
  pub readonly unfiltered_fraction: F64,
  pub readonly unfiltered_class: SizeClass?,

  // The unfiltered class is coarser than the grade, or there's such a class and no grade.
  pub readonly may_be_too_fine: Bool,

  // The unfiltered fraction is more than a fifth, so the graphite level may take in some iron.
  pub readonly may_be_too_dark: Bool,
}

Summary is Equal

// A number of flakes, and their area in pixels.
pub data Total { count: Int = 0, area: Int = 0 }

// The class of the longest flake. If that one is cut, the iron may be coarser.
pub data Grade { size_class: SizeClass, is_cut: Bool }

// Returns the total of a class's uncut flakes.
pub fn Summary.in_class(self, size_class: SizeClass) -> Total { @classes[size_class - 1] }

// The whole list, for claims.
pub spec fn Report.flakes(self) -> [Flake] {
  range_list(0, @flake_count()).map(number => @flake(number))
}

spec fn counts_in(flake: Flake, size_class: Int) -> Bool {
  flake.size_class == size_class and not flake.is_cut and not flake.is_fragment
}

pub fn Report.summary(self) -> Summary {
  spec all = @flakes()
  claim result.fragment_count == all.count(flake => flake.is_fragment)
  claim result.cut_count == all.count(flake => flake.is_cut and not flake.is_fragment)
  claim every size_class in 1..9 {
    result.in_class(size_class).count == all.count(flake => counts_in(flake, size_class))
      and result.in_class(size_class).area
        == all.sum(flake => if counts_in(flake, size_class) { flake.area } else { 0 })
  }

  spec real_area = all.sum(flake => if flake.is_fragment { 0 } else { flake.area })
  claim identical(result.graphite_fraction, F64(real_area) / F64(@width * @height))

  claim match all.find_where(flake => not flake.is_fragment) {
    some(first) => result.grade
      == Grade { size_class: all[first].size_class, is_cut: all[first].is_cut }
    none => result.grade is none
  }

  // The iron is never graded finer than one of its flakes, nor left without a grade if it has one.
  claim every number in 0..@flake_count() {
    @flake(number).is_fragment
      or (result.grade is some(found) and found.size_class <= @flake(number).size_class)
  } by {
    if all.find_where(flake => not flake.is_fragment) is some(first) and first < number {
      @later_is_no_coarser(first, number)
    }
  }

  claim result.unfiltered_class == @unfiltered.size_class
  claim identical(result.unfiltered_fraction, F64(@unfiltered.area) / F64(@width * @height))
  claim result.may_be_too_dark == (5 * @unfiltered.area > @width * @height)
  claim result.may_be_too_fine == match (result.unfiltered_class, result.grade) {
    (some(size_class), some(found)) => size_class < found.size_class
    (some(_), none) => true
    (none, _) => false
  }

  var fragment_count = 0, graphite_area = 0, cut_count = 0
  var grade: Grade? = none, classes = [Total {}; 8]
  for number in 0..@flake_count() {
    invariant fragment_count == all[..number].count(flake => flake.is_fragment)
    invariant cut_count == all[..number].count(flake => flake.is_cut and not flake.is_fragment)
    invariant graphite_area
      == all[..number].sum(flake => if flake.is_fragment { 0 } else { flake.area })
    invariant every size_class in 1..9 {
      classes[size_class - 1].count == all[..number].count(flake => counts_in(flake, size_class))
        and classes[size_class - 1].area
          == all[..number].sum(flake => if counts_in(flake, size_class) { flake.area } else { 0 })
    }

    invariant match all.find_where(flake => not flake.is_fragment) {
      some(first) if first < number => grade
        == Grade { size_class: all[first].size_class, is_cut: all[first].is_cut }
      else => grade is none
    }

    Flake { area, size_class, is_cut, is_fragment, .. } = @flake(number)
    if is_fragment {
      fragment_count += 1
      continue
    }

    graphite_area += area
    if grade is none { grade = Grade { size_class, is_cut } }
    if is_cut {
      cut_count += 1
    } else {
      classes[size_class - 1].count += 1
      classes[size_class - 1].area += area
    }
  }

  graphite_fraction = F64(graphite_area) / F64(@width * @height)
  Summary {
    fragment_count,
    graphite_fraction,
    cut_count,
    grade,
    classes,
    unfiltered_fraction: F64(@unfiltered.area) / F64(@width * @height),
    unfiltered_class: @unfiltered.size_class,
    may_be_too_fine: is_coarser(@unfiltered.size_class, grade),
    may_be_too_dark: 5 * @unfiltered.area > @width * @height,
  }
}

fn is_coarser(size_class: SizeClass?, grade: Grade?) -> Bool {
  coarse = size_class else return false
  found = grade else return true
  coarse < found.size_class
}

proof fn Report.later_is_no_coarser(self, earlier: Int, later: Int) {
  require 0 <= earlier < later < @flake_count()
  claim @flake(earlier).size_class <= @flake(later).size_class
}
