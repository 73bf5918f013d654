// Ties a tree's report to its micrograph and its filtered picture. report.stet does the measuring.

part of tree

// A pixel is in a flake just if it reaches the graphite level in the filtered picture.
pub spec fn is_thresholded(filtered: Picture, graphite_level: u8, report: Report) -> Bool {
  report.width == filtered.width
    and report.height == filtered.height
    and every y in 0..filtered.height {
      every x in 0..filtered.width {
        report.holds(x, y) == (filtered.grey(x, y) >= graphite_level)
      }
    }
}

// Makes the report for any choice of regions.
fn Tree.report_on(self, is_kept: [Bool], graphite_level: u8, scale: Scale) -> Report {
  require is_kept.size == @region_count()
  claim every filtered: Picture {
    if @is_filtered(is_kept, filtered) { is_thresholded(filtered, graphite_level, result) }
  }

  claim result.unfiltered == Unfiltered(@full, graphite_level, scale)
  claim result.unfiltered.area == area_reaching(@micrograph, graphite_level)
  claim if is_kept.all(kept => kept) { result.is_within_unfiltered_class() }

  Report(@full, is_kept, graphite_level, scale)
}
