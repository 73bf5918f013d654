// Draws a micrograph, filters its one tree in three ways, and saves the pictures in the working
// folder.

import flakes { Criteria, Picture, Specimen, Tree }
import io

// Saves a picture as a PGM file, which most picture viewers open.
fn save(name: Str, picture: Picture) {
  header = "P5\n{picture.width} {picture.height}\n255\n"
  io.save("./{name}.pgm", concat([header, picture.pixels]))
  Console.print("saved {name}.pgm")
}

fn main() {
  micrograph = Specimen.draw(960, 640, seed: 1).micrograph
  save("micrograph", micrograph)

  tree = Tree(micrograph)
  no_specks = tree.filter(Criteria { min_area: 60 })
  long_flakes = tree.filter(Criteria { min_area: 60, min_elongation: 10.0 })
  pits = tree.filter(Criteria { min_area: 60, max_area: 1000, max_elongation: 2.5 })

  // A filter's graphite is bright, so inverting it again makes it look like the micrograph.
  save("no-specks", no_specks.inverted())
  save("flakes", long_flakes.inverted())
  save("pits", pits.inverted())
}
