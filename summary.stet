// Adds up a report's flakes and grades the iron. The warnings come from unfiltered.stet.

part of report

// Apart from their count, the fragments are left out of the flakes' figures.
pub type Summary {
  pub readonly fragment_count: Int,
  pub readonly graphite_fraction: F64,  // The share of the picture that's flakes, cut or not.
  pub readonly cut_count: Int,
  pub readonly grade: Grade?,  // There's none without a flake.
  classes: [Total; 8],

  // The share of the picture that reaches the graphite level before filtering, and the class of the
  // longest patch of those pixels, cut or not.
  pub readonly unfiltered_fraction: F64,
  pub readonly unfiltered_class: SizeClass?,

  // The unfiltered class is coarser than the grade, or there's such a class and no grade.
  pub readonly may_be_too_fine: Bool,

  // The unfiltered fraction is more than a fifth, so the graphite level may take in some iron.
  pub readonly may_be_too_dark: Bool,
}

Summary is Equal

// A number of flakes, and their area in pixels.
pub data Total { count: Int = 0, area: Int = 0 }

// The class of the longest flake. If that one is cut, the iron may be coarser.
pub data Grade { size_class: SizeClass, is_cut: Bool }

// Returns the total of a class's uncut flakes.
pub fn Summary.in_class(self, size_class: SizeClass) -> Total { @classes[size_class - 1] }

// The whole list, for claims.
pub spec fn Report.flakes(self) -> [Flake] {
  range_list(0, @flake_count()).map(number => @flake(number))
}

pub fn Report.summary(self) -> Summary {
  spec all = @flakes()
  claim result.fragment_count == fragment_count_of(all) and result.cut_count == cut_count_of(all)
  claim every size_class in 1..9 { is_total_of(result.in_class(size_class), all, size_class) }
  claim identical(result.graphite_fraction, F64(graphite_area_of(all)) / F64(@width * @height))
  claim is_grade_of(result.grade, all) and @is_never_finer(result.grade)

  claim result.unfiltered_class == @unfiltered.size_class
  claim identical(result.unfiltered_fraction, F64(@unfiltered.area) / F64(@width * @height))
  claim result.may_be_too_dark == is_over_a_fifth(@unfiltered.area, @width * @height)
  claim result.may_be_too_fine == match (result.unfiltered_class, result.grade) {
    (some(size_class), some(found)) => size_class < found.size_class
    (some(_), none) => true
    (none, _) => false
  }

  (sums, picture_area) = (@add_up(), @width * @height)
  grade = @grade_by(sums.longest)
  Summary {
    fragment_count: sums.fragment_count,
    graphite_fraction: F64(sums.graphite_area) / F64(picture_area),
    cut_count: sums.cut_count,
    grade,
    classes: sums.classes,
    unfiltered_fraction: F64(@unfiltered.area) / F64(picture_area),
    unfiltered_class: @unfiltered.size_class,
    may_be_too_fine: @unfiltered.is_coarser_than(grade?.size_class),
    may_be_too_dark: @unfiltered.covers_too_much(picture_area),
  }
}

spec fn is_over_a_fifth(part: Int, all: Int) -> Bool { 5 * part > all }

spec fn fragment_count_of(flakes: [Flake]) -> Int { flakes.count(flake => flake.is_fragment) }

spec fn cut_count_of(flakes: [Flake]) -> Int {
  flakes.count(flake => flake.is_cut and not flake.is_fragment)
}

spec fn graphite_area_of(flakes: [Flake]) -> Int {
  flakes.sum(flake => if flake.is_fragment { 0 } else { flake.area })
}

spec fn counts_in(flake: Flake, size_class: Int) -> Bool {
  flake.size_class == size_class and not flake.is_cut and not flake.is_fragment
}

spec fn is_total_of(total: Total, flakes: [Flake], size_class: Int) -> Bool {
  total.count == flakes.count(flake => counts_in(flake, size_class))
    and total.area == flakes.sum(flake => if counts_in(flake, size_class) { flake.area } else { 0 })
}

spec fn are_classes_of(classes: [Total; 8], flakes: [Flake]) -> Bool {
  every size_class in 1..9 { is_total_of(classes[size_class - 1], flakes, size_class) }
}

// The list is longest first, so this is the number of the longest flake that isn't a fragment.
spec fn longest_of(flakes: [Flake]) -> Int? { flakes.find_where(flake => not flake.is_fragment) }

data Sums {
  fragment_count: Int,
  cut_count: Int,
  graphite_area: Int,
  classes: [Total; 8],
  longest: Int?,  // It's found in the same pass, since millions of fragments can come before it.
}

fn Report.add_up(self) -> Sums {
  spec all = @flakes()
  claim result.fragment_count == fragment_count_of(all) and result.cut_count == cut_count_of(all)
  claim result.graphite_area == graphite_area_of(all) and are_classes_of(result.classes, all)
  claim result.longest == longest_of(all)

  var fragment_count = 0, cut_count = 0, graphite_area = 0, classes = [Total {}; 8]
  var longest: Int? = none
  for number in 0..@flake_count() {
    invariant fragment_count == fragment_count_of(all[..number])
    invariant cut_count == cut_count_of(all[..number])
    invariant graphite_area == graphite_area_of(all[..number])
    invariant are_classes_of(classes, all[..number])
    invariant longest
      == if longest_of(all) is some(first) and first < number { first } else { none }

    Flake { area, size_class, is_cut, is_fragment, .. } = @flake(number)
    if is_fragment {
      fragment_count += 1
      continue
    }

    graphite_area += area
    if longest is none { longest = number }
    if is_cut {
      cut_count += 1
    } else {
      classes[size_class - 1].count += 1
      classes[size_class - 1].area += area
    }
  }

  Sums { fragment_count, cut_count, graphite_area, classes, longest }
}

spec fn is_grade_of(grade: Grade?, flakes: [Flake]) -> Bool {
  match longest_of(flakes) {
    some(first) => grade
      == Grade { size_class: flakes[first].size_class, is_cut: flakes[first].is_cut }
    none => grade is none
  }
}

// The iron is never graded finer than one of its flakes, nor left without a grade if it has one.
spec fn Report.is_never_finer(self, grade: Grade?) -> Bool {
  every number in 0..@flake_count() {
    @flake(number).is_fragment
      or (grade is some(found) and found.size_class <= @flake(number).size_class)
  }
}

fn Report.grade_by(self, longest: Int?) -> Grade? {
  proved require longest == longest_of(@flakes())
  claim is_grade_of(result, @flakes()) and @is_never_finer(result)

  first = try longest
  Flake { size_class, is_cut, .. } = @flake(first)
  prove every later in first + 1..@flake_count() { size_class <= @flake(later).size_class } by {
    @later_is_no_coarser(first, later)
  }

  Grade { size_class, is_cut }
}

proof fn Report.later_is_no_coarser(self, earlier: Int, later: Int) {
  require 0 <= earlier < later < @flake_count()
  claim @flake(earlier).size_class <= @flake(later).size_class
}
