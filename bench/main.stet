// Times a batch of 20 micrographs of 4096 by 4096 pixels. Each has its tree built once, and is then
// filtered with 20 settings. Drawing the micrographs is left out of the times.

import flakes { Criteria, Picture, Specimen, Tree }

data Times { building: Duration = 0s, filtering: Duration = 0s, reading: Duration = 0s }

fn graphite_area(filtered: Picture) -> Int { filtered.pixels.count(level => level >= 128) }

// Returns the area of graphite, summed over all the settings.
fn grade(micrograph: Picture, edit times: Times) -> Int {
  start = Clock.monotonic()
  tree = Tree(micrograph)
  times.building += Clock.monotonic() - start

  var area = 0
  for min_area in [20, 40, 60, 80, 100] {
    for min_elongation in [4.0, 7.0, 10.0, 13.0] {
      asked = Clock.monotonic()
      filtered = tree.filter(Criteria { min_area, min_elongation })
      answered = Clock.monotonic()
      area += graphite_area(filtered)
      times.filtering += answered - asked
      times.reading += Clock.monotonic() - answered
    }
  }

  area
}

fn main() {
  var times = Times {}, total = 0s, area = 0
  for seed in 1..=20 {
    micrograph = Specimen.draw(4096, 4096, seed).micrograph
    start = Clock.monotonic()
    area += grade(micrograph, edit times)
    total += Clock.monotonic() - start
  }

  Console.print("{area} pixels of graphite")
  Log.line("building {times.building.ms()} ms, filtering {times.filtering.ms()} ms")
  Log.line("reading {times.reading.ms()} ms, in all {total.ms()} ms")
}
