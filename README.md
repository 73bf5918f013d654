# flakes
Separates the long graphite flakes in a micrograph of cast iron from specks and round pits, and leaves their outlines sharp for measuring. It inverts the picture so that graphite is bright, and builds a *max-tree*, which nests the connected bright regions of every grey level. One tree can then be filtered with any number of settings.

Add it to a program with `stet add DIR lab/flakes`, where DIR is this folder.

```stet
import lab/flakes { Criteria, Specimen, Tree }

fn main() {
  // For your own pixels, a byte each and row by row, write flakes.Picture.new(width, height, pixels).
  micrograph = Specimen.draw(960, 640, seed: 1).micrograph
  tree = Tree(micrograph)

  for min_elongation in [0.0, 10.0] {
    graphite = tree.filter(Criteria { min_area: 60, min_elongation })
    area = graphite.pixels.count(level => level >= 128)
    Console.print("{area} pixels of graphite have an elongation of {min_elongation} or more")
  }
}
```

| Call | What it does |
|-|-|
| `Picture.new(width, height, pixels)` | Makes a picture of 1 to 2^31 pixels, or fails with a `PictureError`. |
| `Tree(micrograph)` | Inverts the picture and builds its tree. |
| `tree.filter(Criteria { … })` | Keeps the regions within `min_area`, `max_area`, `min_elongation` and `max_elongation`. Each limit is optional and inclusive, and NaN panics. |
| `tree.filter_by(region => …)` | Keeps the regions that pass your own test of their level, area and elongation. |
| `tree.region_at(x, y)`, `region(number)`, `region_count()` | Read the tree: each region's level, area, elongation and parent. |
| `picture.inverted()` | A filter returns graphite bright. This makes it dark again. |
| `Specimen.draw(width, height, seed)` | Draws a made-up micrograph, and says what each pixel shows. |

- **A rejected region's own pixels drop to the level of its nearest kept ancestor.** The regions inside it are judged separately, and the whole picture is always kept.
- **Pixels that touch at a corner are neighbours,** so a thin diagonal flake is one region. A pit that touches a flake is one region with it too.
- **Elongation is 12 × moment of inertia / area².** That's 1.91 for a disc, 2 for a square, and length / width + width / length for a bar, so 10 means about ten times as long as wide. It stays high for flakes that curl or cross. It's also high for ragged patches of grain, which can leave faint smudges near the iron's own grey.

## The demo
demo/main.stet draws a micrograph, and saves it in the working folder with three filtered versions: micrograph.pgm, no-specks.pgm, flakes.pgm and pits.pgm.

    stet build demo/main.stet -o tmp/demo && cd tmp && ./demo

## Speed
Tiles of 254 by 254 pixels are flooded on all cores (flood.stet, tiles.stet), and their trees are stitched along the seams (seams.stet). Nothing recurses. A tree holds 4 bytes for each pixel and 17 for each region. These were measured on 16.8 million pixels, with a Xeon server:

| Picture | Regions | Building, on 4 cores | On 1 core | Each filter, on 4 | Peak bytes a pixel |
|-|-:|-:|-:|-:|-:|
| A made-up micrograph | 2.4 million | 0.15 s | 0.43 s | 8 ms | 16 |
| Pure noise | 6.0 million | 0.26 s | 0.63 s | 12 ms | 25 |
| One row of ramps, the worst that was found | 16.7 million | 1.05 s | 1.5 s | 25 ms | 60 |

## What's proved, and what's tested
**Proved,** for any tree and any choice of regions to keep:
- Each pixel gets the level of its region if that's kept, or else of the nearest kept ancestor, or else of the whole picture.
- No pixel ends up brighter than its region's level, and a region's own pixels all stay equal.

It's also proved that `Picture.new` accepts exactly the sizes above that match the pixels, and that `inverted` gives the negative.

**Checked as each tree is built:** every pixel has a region, and every region but the whole picture has a darker parent. The proofs rest on that. Indexes and sums that aren't proved safe are checked as they run.

**Only tested:** that the tree has the picture's real regions, with the right levels, areas and elongations, and that the criteria choose the right ones. So "never brighter than the inverted picture" and "equal neighbours stay equal" rest on tests of the tree, as well as on the proofs. The tests compare trees and filtered pictures with the slow method of thresholding at every level (tests/slow_method.stet), on all tiny pictures of a few sizes and on random ones cut into small tiles. The scripts in test/ compare a filtered micrograph of sixteen million pixels, and time five pictures of that size. Memory was measured by hand.
