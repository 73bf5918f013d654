# flakes
Separates the long graphite flakes in a micrograph of cast iron from specks and round pits, and leaves their outlines sharp for measuring. It inverts the picture so that graphite is bright, and builds a *max-tree*, which nests the connected bright regions of every grey level. One tree can then be filtered with any number of settings, and gives reports that measure the flakes and grade the iron.

Add it to a program with `stet add DIR lab/flakes`, where DIR is this folder.

```stet
import lab/flakes { Criteria, Specimen, Tree }

fn main() {
  // For your own pixels, a byte each and row by row, write flakes.Picture.new(width, height, pixels).
  micrograph = Specimen.draw(960, 640, seed: 1).micrograph
  tree = Tree(micrograph)

  for min_elongation in [0.0, 10.0] {
    graphite = tree.filter(Criteria { min_area: 60, min_elongation })
    area = graphite.pixels.count(level => level >= 128)
    Console.print("{area} pixels of graphite have an elongation of {min_elongation} or more")
  }
}
```

| Call | What it does |
|-|-|
| `Picture.new(width, height, pixels)` | Makes a picture of 1 to 2^31 pixels, or fails with a `PictureError`. |
| `Tree(micrograph)` | Inverts the picture and builds its tree. |
| `tree.filter(Criteria { … })` | Keeps the regions within `min_area`, `max_area`, `min_elongation` and `max_elongation`. Each limit is optional and inclusive, and NaN panics. |
| `tree.filter_by(region => …)` | Keeps the regions that pass your own test of their level, area and elongation. |
| `tree.region_at(x, y)`, `region(number)`, `region_count()` | Read the tree: each region's level, area, elongation and parent. |
| `picture.inverted()` | A filter returns graphite bright. This makes it dark again. |
| `Specimen.draw(width, height, seed)` | Draws a made-up micrograph, and says what each pixel shows. |

- **A rejected region's own pixels drop to the level of its nearest kept ancestor.** The regions inside it are judged separately, and the whole picture is always kept.
- **Pixels that touch at a corner are neighbours,** so a thin diagonal flake is one region. A pit that touches a flake is one region with it too.
- **Elongation is 12 × moment of inertia / area².** That's 1.91 for a disc, 2 for a square, and length / width + width / length for a bar, so 10 means about ten times as long as wide. It stays high for a flake that curls, but flakes that cross are one region, whose elongation falls as they cross more densely. So a dense network can be rejected as a whole.
- **A thin ring counts as elongated.** So a round pit with a bright floor can be kept, and graded as a flake, without a warning. A ring of the pixels from 13 to 15 away from its centre has an elongation of 12.
- **Ragged patches of grain are elongated too.** In the iron they leave faint smudges, which a flat background removes, but inside a rejected pit they keep the pit's full level. In a made-up micrograph with a `min_area` of 60, a quarter of the pits' area survives a `min_elongation` of 4, under 1% survives 7, and almost none 10.

## A flat background
For a picture to print, filter onto a background. A pixel that has the graphite level or more in the filtered picture keeps that level. The rest goes to the background level: the iron, its smudges and what the filter removed.

```stet
import lab/flakes { Background, Criteria, Specimen, Tree }

fn main() {
  tree = Tree(Specimen.draw(960, 640, seed: 1).micrograph)
  background = Background(0, graphite_level: 128)
  flat = tree.filter_onto(Criteria { min_area: 60, min_elongation: 10.0 }, background)

  // Inverted again, it has dark flakes on white.
  white = flat.inverted().pixels.count(grey => grey == 255)
  Console.print("{white} pixels are background")
}
```

| Call | What it does |
|-|-|
| `Background(level, graphite_level)` | Takes two levels of the inverted picture, from 0 to 255. It fails with a `BackgroundError` unless the first is below the second. |
| `tree.filter_onto(criteria, background)` | Puts the graphite of the picture that `filter` gives on the background. |
| `tree.filter_onto_by(region => …, background)` | The same for `filter_by`. |

- **What's left is just the flakes of a report** with the same settings, including cut flakes and fragments.
- **Filtering never brightens, so a pixel that's darker than the background in the inverted micrograph keeps its own level.** For flat iron, choose a background that's no brighter than the darkest pixel, which is about 36 in a made-up micrograph. 0 always works. On one that's brighter than the iron, the iron's grain shows, and so do the removed pits and specks, at the background level.

## Measuring and grading
A report needs a tree, the filter's limits or your own test, a graphite level from 0 to 255, and a scale. A *flake* is a connected patch of the pixels that have the graphite level or more in the filtered picture.

- **Read the scale from the scale bar, and crop the picture to the iron before you build its tree.** A scale bar, a frame or a black edge is dark, long and thin, so it's graded as a flake, and may raise no warning. One black row along the top turns the example's micrograph from grade 3 into 2, at 1 µm to a pixel.
- **Choose a graphite level about halfway between the iron's usual level and the flakes'.** These are levels of the inverted picture, so each is 255 minus a grey. A made-up micrograph has iron near 60 and flakes near 197, so 128 suits it. Another exposure needs another level: with each grey at 66% of that, they're near 128 and 217, and 172 suits it.

```stet
import lab/flakes { Criteria, Scale, Specimen, Tree }

fn main() {
  tree = Tree(Specimen.draw(960, 640, seed: 1).micrograph)
  scale = Scale(micrometres: 100, pixels: 80)
  report = tree.report(Criteria { min_area: 60, min_elongation: 4.0 }, graphite_level: 128, scale)

  summary = report.summary()
  if summary.grade is some(grade) {
    Console.print("Grade {grade.size_class}")
    if grade.is_cut { Console.print("That's from a cut flake, so the iron may be coarser") }
  }

  // These can apply even where there's no grade.
  if summary.may_be_too_fine { Console.print("The grade may be too fine") }
  if summary.may_be_too_dark { Console.print("The picture may be too dark for the graphite level") }

  for number in 0..report.flake_count() {
    flake = report.flake(number)
    if flake.is_fragment { continue }
    Console.print("{flake.length_um.to_fixed(1)} µm at {flake.first_pixel}")
  }
}
```

| Call | What it does |
|-|-|
| `Scale(micrometres, pixels)` | Takes a scale bar's two whole numbers, each from 1 to 1,000,000, or fails with a `ScaleError`. Crop the bar off the picture, or it's graded as a flake. |
| `tree.report(criteria, graphite_level, scale)` | Measures the flakes of the picture that `filter` gives. |
| `tree.report_by(region => …, graphite_level, scale)` | The same for `filter_by`. |
| `report.flake(number)`, `flake_count()` | Read the list, from 0. It's longest first, and equal lengths go by first pixel in reading order. |
| `report.flake_at(x, y)` | Gives the number of a pixel's flake, or none. A pixel outside the picture panics. |
| `report.summary()` | Gives `fragment_count`, `graphite_fraction`, `cut_count`, `grade`, and by `in_class(size_class)` the `count` and `area` in pixels of a class's uncut flakes. It also has the warnings below. |

| A flake's field | What it is |
|-|-|
| `first_pixel`, `first_column`, `last_column`, `first_row`, `last_row` | Where it is. A pixel is (column, row), counted from 0. |
| `area`, `area_um2`, `elongation` | Its area in pixels and square micrometres, and the filter's elongation. Holes aren't part of it. |
| `length`, `length_um`, `squared_length` | The greatest straight distance between two corners of its pixels, in pixels and micrometres. Its square in pixels is exact, so the order and the class go by that. |
| `size_class` | By length in micrometres: 1 from 1000 up, 2 from 500, 3 from 250, 4 from 120, 5 from 60, 6 from 30, 7 from 15, and 8 below 15. |
| `is_cut` | It has a pixel in an outermost row or column of the picture. |
| `is_fragment` | In the unfiltered inverted picture, at the same level, it's only part of a larger patch, as grain in a rejected pit is. |

- **Flakes that cross are measured as one,** and so are flakes that only touch at a corner.
- **Fragments are listed and counted,** but left out of the graphite fraction, the cut flakes, the classes and the grade. Cut flakes add to the graphite fraction, but not to the classes.
- **The grade is the class of the longest flake that isn't a fragment.** If that flake is cut, the iron may be coarser. Without such a flake there's no grade.

## When to look again
A picture can't always settle what's a flake, so a report doesn't guess. Its summary also measures what reaches the graphite level before filtering, and warns you. The two warnings are independent, and neither depends on whether a flake is cut.

| A summary's field | What it is |
|-|-|
| `unfiltered_fraction` | The share of the inverted micrograph's pixels that reach the graphite level. |
| `unfiltered_class` | The size class of the longest connected patch of those pixels, cut or not, measured as a flake is. Without such a pixel there's none. |
| `may_be_too_fine` | The unfiltered class is coarser than the grade, or there's an unfiltered class and no grade. |
| `may_be_too_dark` | The unfiltered fraction is more than a fifth. |

**If the picture may be too dark,** deal with that first, since it can cause the other warning. Iron that reaches the graphite level turns the flakes in it into fragments, or is graded as one huge flake. Choose the level again, halfway between the iron's and the flakes', or take a brighter picture. If the level is already right, over a fifth of the picture really is dark, as a dense network of flakes can be.

**If the grade may be too fine,** the limits rejected a patch that's coarser than the grade. To find it, make a report with no limits, `Criteria {}`, and look at its first flake in the micrograph.
- If it's a thick flake with a soft edge, or a flake that touches a paler pit, raise the graphite level above the edge's or the pit's.
- If it's flakes that cross densely, lower `min_elongation`.
- If it's a flake that touches a pit as dark as itself, no setting parts them. Measure that flake by hand, or grade another field.
- If it's only a pit, look at the next ones that are coarser than the grade. If they're all pits, the grade stands.

The warnings have limits:
- **A large pit can raise the first warning, `may_be_too_fine`, by itself.**
- **A lost flake that's no coarser than the grade raises none.** It shows only in the gap between `graphite_fraction` and `unfiltered_fraction`, which pits and specks widen too. The made-up micrograph of 960 by 640 with seed 1 has 5.9% and 7.4% at the demo's limits, and that of seed 209, which loses some flakes, has 4.5% and 7.4%.
- **An exposure that's only a little too dark may raise none,** and still move the graphite fraction. So choose the level for each exposure.

## The demo
demo/main.stet draws a micrograph, and saves it in the working folder with four filtered versions: micrograph.pgm, no-specks.pgm, flakes.pgm, flakes-flat.pgm and pits.pgm. They're inverted again to look like the micrograph, so the background of 0 in flakes-flat.pgm is white. Then it prints the micrograph's summary, with its unfiltered fraction and each warning that applies, and its ten longest flakes.

    stet build demo/main.stet -o tmp/demo && cd tmp && ./demo

## Speed
bench/main.stet builds the trees of 20 micrographs of 4096 by 4096 pixels, and filters each with 20 settings. On 4 cores of a Xeon server that takes 1.8 s: 50 ms for each tree, 1 ms for each filter, and nearly as long for the caller to read the result. Without AVX-512 it takes 2.4 s. The times in this section leave out the checks that are listed in the next, which add about a tenth to building.

    stet build bench/main.stet -o tmp/bench && tmp/bench

1. **Tiles of 256 by 256 pixels are nested on all cores.** Vectors find the peak that each pixel climbs to (relief.stet, basins.stet), and only the saddles between peaks go through a union-find (branches.stet, nesting.stet).
2. **The tiles are measured** (shapes.stet) while one core stitches their seams (seams.stet). Nothing recurses.
3. **A `min_area` of 16 or more takes a faster path,** with the same results. Nine in ten of a micrograph's regions are smaller than that, so a tree also keeps a coarse copy without them (stripes.stet), which is painted by byte shuffles (palettes.stet). Other filters judge every region (judging.stet, lowering.stet, painting.stet).

A tree holds 3 bytes for each pixel, 6 for each small region and about 40 for each other one. These are a program's first tree, of 16.8 million pixels. The peak includes the picture and a result, and times vary by half on this shared machine.

| Picture | Regions | Building, on 4 cores | On 1 core | A filter, `min_area` 60 | `min_area` 5 | Peak bytes a pixel |
|-|-:|-:|-:|-:|-:|-:|
| A made-up micrograph | 2.4 million | 0.07 s | 0.2 s | 1 ms | 5 ms | 7 |
| Pure noise | 6.0 million | 0.14 s | 0.5 s | 3 ms | 10 ms | 13 |
| A black dot in every fourth pixel | 4.2 million | 0.27 s | 0.8 s | 1 ms | 6 ms | 10 |
| One row of ramps, the worst that was found | 16.7 million | 1.3 s | 1.5 s | 70 ms | 60 ms | 67 |

A background is put into the filtered picture in place (flattening.stet), so there's no second picture. On 16.8 million pixels of a micrograph, that adds about 0.2 ms to a filter. If some pixel is darker than the background, each pixel's own level has to be looked up, which adds 2 to 3 ms.

A report takes its flakes from the tree, without painting a picture (patches.stet), and finds each one's length from its convex hull (outlines.stet, lengths.stet). It holds 4 bytes for each pixel and about 60 for each flake, and making it takes 8 more for each row of a flake. For the warnings, it first measures the unfiltered patches in the same way (unfiltered.stet), which takes about 12 bytes for each and 8 for each of its rows, and keeps just two figures. On 16.8 million pixels and 4 cores, a report and its summary take 0.5 s for a made-up micrograph, and up to about 1.5 s for noise or dots with millions of flakes.

## What's proved, and what's tested
Filtering is proved to follow the tree, and parts of a report are proved too. Finding and measuring the regions isn't, so it's partly checked as each tree is built, and otherwise tested.

**Proved** of `filter` and `filter_onto`, for any tree that was built and any settings:
- No pixel is brighter than in the inverted micrograph, and neighbours that were equal in the micrograph stay equal.
- With `filter`, a pixel keeps its level if its region is within the limits, or is the whole picture. Otherwise it drops to the level of the nearest such region around it. These are the regions, areas and elongations that `region_at` and `region` report.
- With `filter_onto`, a pixel that reaches the graphite level in `filter`'s picture has that same level. Any other has the background level, or its level in the inverted micrograph if that's darker.
- On a background, the pixels that reach the graphite level are just those that a report with the same settings puts in a flake.
- The faster path, for a `min_area` of 16 or more, gives the same picture as judging every region.
- Both calls always end and never panic, unless memory runs out.

**Proved** of any report that's returned:
- `flake_at` gives a flake for just the pixels that reach the graphite level in the filtered picture. That it's the right flake is only tested.
- The list is longest first by `squared_length`, and then in reading order by `first_pixel`.
- A flake's class is the one that its `squared_length` has at the report's scale, with nothing rounded.
- The summary's counts, areas, fraction and grade are those of the listed flakes. The grade is never finer than a flake that isn't a fragment.
- The unfiltered fraction is the share of the micrograph's own pixels that reach the graphite level once it's inverted, and the picture may be too dark just if that's more than a fifth.
- The grade may be too fine just if the unfiltered class is coarser than it, or there's such a class and no grade.
- If a report that keeps every region would give a coarser grade, or a grade where yours has none, you're warned.
- One step of measuring a length is right: given where a flake starts and ends in each row, it finds the greatest distance between those rows' corners. Finding the rows, and giving that length to the right flake, are only tested.

**With your own test in place of the limits,** less is proved. Once the regions are chosen, the rules about pixels are proved for any choice. That `filter_by`, `filter_onto_by` and `report_by` choose just the regions that pass is proved for the tests that this package's own code gives them, and not for yours. Nor are these three proved to end or never to panic.

It's also proved that:
- Each pixel has a region, and the regions form one tree, with each before its darker parent.
- `region` and `region_at` always end and never panic, given a number or a pixel in range.
- The loops that build a tree all end.
- Two steps that save memory lose nothing: adding up pixels' positions in one word, and storing a small region's area and elongation in three bytes.
- `Picture.new` and `Specimen.draw` accept exactly the sizes from 1 to 2^31 pixels, and `Picture.new` only with that many pixels. Drawing never panics, unless memory runs out, and `inverted` gives the negative.
- `Background` accepts a level just if it's below the graphite level, and `Scale` accepts two numbers just if both are from 1 to 1,000,000.

proved.stet states some of these rules by the public calls alone.

**Checked as each tree is built.** The proofs about trees, filters and reports rest on these checks, and `Tree(micrograph)` would panic if one failed (checks.stet, seam_check.stet).
- Each pixel has a region, of that pixel's inverted level.
- Equal neighbours have the same region.
- Each region but the whole picture has a later and darker parent.

**Only tested:**
- That the tree has the picture's real regions. The checks would pass a region that wasn't connected, a parent that was the wrong darker region, or a wrong area or elongation. So "the same as the slow method" is tested, and not proved.
- That two pixels are in the same flake just if they're connected, and that each flake is listed once.
- A flake's place, area and elongation, its `length`, `length_um` and `area_um2`, and whether it's cut or a fragment. The grade and the graphite fraction rest on these, so they're proved to match the list, and only tested to match the picture.
- That the unfiltered class is that of the picture's longest patch, so that no warning is raised without one. Also that `Criteria {}` keeps every region, which needs each elongation to be right.
- That building a tree and making a report never panic. Their indexes and sums that aren't proved safe are checked as they run.
- That an elongation is the float nearest to its exact value, so that a tie with a limit stays a tie at any size.
- That sixteen million pixels take seconds. A square micrograph, noise or dots take at most two words each, a square grating of ramps six, and the row of ramps nine.
- That a micrograph of that size goes onto a background in at most twice the time of a filter, with at most a byte a pixel more. If some pixel is darker than the background, that's compared with a filter that judges every region.
- That a report on as many takes seconds. With the picture and its tree, one with no limits takes at most nine words for each flake, plus two for each pixel of a square micrograph, stripes or dots. A row of dots takes three for each pixel, and a column of ramps nine. If everything is rejected, a micrograph takes at most two words a pixel, dots three, a row of dots four, and a column of ramps nine.
- What a made-up micrograph looks like.

The tests compare trees and filtered pictures, with and without a background, with the slow method of thresholding at every level (tests/slow_method.stet), on all tiny pictures of a few sizes and on random ones cut into small tiles. They compare reports with a slow one too, which thresholds the filtered and the unfiltered picture and measures each patch from its pixels (tests/slow_report.stet). The scripts in test/ compare larger ones, check the time and peak memory of trees, backgrounds and reports on sixteen million pixels, and add the package to a new program. Those in slow/ are run by hand: one compares a micrograph of that size, and the other proves a new program whose own claims rest on the package's.

`stet add` reports about 240 guards and 9 loops as unproved, because it doesn't use the claims. Those rule out the loops, and every guard that `filter` can reach. The guards that are left are nearly all in nesting, stitching, measuring and reporting.
