# flakes
This package grades cast iron from a micrograph. It separates the long graphite flakes from specks and round pits without blurring their outlines, measures them, and warns you when the grade may be wrong. It can also give you the filtered picture.

## Grade a micrograph
Make a program and add the package to it, where DIR is this folder.

    stet new grader tool empty
    cd grader
    stet add DIR lab/flakes

Put this in src/main.stet, and run it with `stet run`.

```stet
import lab/flakes { Criteria, Scale, Specimen, Tree }

fn main() {
  // This micrograph is made up. For your own, write flakes.Picture.new(width, height, pixels).
  micrograph = Specimen.draw(960, 640, seed: 1).micrograph

  limits = Criteria { min_area: 60, min_elongation: 10.0 }
  scale = Scale(micrometres: 100, pixels: 100)
  summary = Tree(micrograph).report(limits, graphite_level: 128, scale).summary()

  if summary.grade is some(grade) {
    Console.print("Grade: {grade.size_class}")
    if grade.is_cut { Console.print("That's from a cut flake, so the iron may be coarser") }
  } else {
    Console.print("There's no grade")
  }

  Console.print("Graphite: {(100.0 * summary.graphite_fraction).to_fixed(1)}%")
  Console.print("The grade may be too fine: {summary.may_be_too_fine}")
  Console.print("The picture may be too dark: {summary.may_be_too_dark}")
}
```

It prints this.

```text
Grade: 3
That's from a cut flake, so the iron may be coarser
Graphite: 5.9%
The grade may be too fine: false
The picture may be too dark: false
```

`Tree` inverts the picture so that graphite is bright, and builds a *max-tree*, which nests the connected bright *regions* of every level. A pixel's *level* is 255 minus its grey. The limits decide which regions are kept, and a *flake* is a connected patch of the pixels that then have the graphite level or more. One tree serves any number of settings.

The grade is the size class of the longest flake, so 1 is the coarsest. A flake is *cut* if it reaches the picture's edge, so it may really be longer.

| Class | 1 | 2 | 3 | 4 | 5 | 6 | 7 | 8 |
|-|-|-|-|-|-|-|-|-|
| Least length in µm | 1000 | 500 | 250 | 120 | 60 | 30 | 15 | 0 |

## Use your own picture
**Crop it to the iron first.** A scale bar, a frame or a black edge is dark, long and thin, so it's graded as a flake, and may raise no warning. One black row along the top turns the example's grade from 3 into 2. `Picture.new(width, height, pixels)` takes from 1 to 2^31 pixels, a byte each and row by row, or fails with a `PictureError`.

**Read the scale from the scale bar.** `Scale(micrometres, pixels)` takes two whole numbers from 1 to 1,000,000, or fails with a `ScaleError`.

**Choose a graphite level about halfway between the iron's usual level and the flakes'.** It can be from 0 to 255. A made-up micrograph has iron near 60 and flakes near 197, so 128 suits it. Each exposure needs its own level: with every grey at 66%, they're near 128 and 217, and 172 suits it.

**Choose the limits.** `Criteria` has `min_area` and `max_area`, in pixels, and `min_elongation` and `max_elongation`. Each is optional and inclusive, and NaN panics. Elongation is 12 × moment of inertia / area². That's 1.91 for a disc, 2 for a square, and length / width + width / length for a bar, so 10 means about ten times as long as wide. It stays high for a flake that curls.

Some shapes can mislead the limits:
- **Whatever touches is one region,** even at a corner. So a thin diagonal flake is one region, but so are flakes that cross or touch, which are measured as one, and so is a flake with a pit that touches it.
- **A dense network of flakes can be rejected as a whole,** because its elongation falls as they cross more densely.
- **A thin ring counts as elongated.** So a round pit with a bright floor can be graded as a flake, without a warning. A ring of the pixels from 13 to 15 away from its centre has an elongation of 12.
- **Ragged patches of grain are elongated too.** They leave faint smudges in the iron, and inside a rejected pit they keep the pit's full level. In a made-up micrograph with a `min_area` of 60, a quarter of the pits' area survives a `min_elongation` of 4, under 1% survives 7, and almost none survives 10.

## When there's a warning
A picture can't always settle what's a flake, so a summary also measures what reaches the graphite level before filtering. `unfiltered_fraction` is the share of the picture that does. `unfiltered_class` is the size class of the longest patch of those pixels, or none if there's no such pixel. Two warnings come from these figures. They're independent, can apply where there's no grade, and don't depend on whether the picture's edge cuts a patch.

**`may_be_too_dark` means that the unfiltered fraction is more than a fifth.** Deal with this first, since it can cause the other warning. Iron that reaches the graphite level takes the flakes in it out of the grade, or is graded as one huge flake. Choose the level again, or take a brighter picture. If the level is already right, over a fifth of the picture really is dark, as a dense network of flakes can be.

**`may_be_too_fine` means that the unfiltered class is coarser than the grade,** or that there's such a class and no grade. So the limits rejected a long patch. To find it, make a report with no limits, `Criteria {}`, and look at its first flake in the micrograph.
- If it's a thick flake with a soft edge, or a flake that touches a paler pit, raise the graphite level above the edge's or the pit's.
- If it's flakes that cross densely, lower `min_elongation`.
- If it's a flake that touches a pit as dark as itself, no setting parts them. Measure that flake by hand, or grade another field.
- If it's only a large pit, which can raise this warning by itself, look at the next ones that are coarser than the grade. If they're all pits, the grade stands.

Two faults can pass without a warning:
- **A lost flake that's no coarser than the grade** shows only in the gap between `graphite_fraction` and `unfiltered_fraction`, which pits and specks widen too. The example has 5.9% and 7.4%. With seed 209, which loses some flakes, it has 4.5% and 7.4%.
- **An exposure that's only a little too dark** can still move the graphite fraction.

## Read the rest of a report
`report.flake(number)` reads the list of flakes, from 0 to below `flake_count()`. It's longest first, and equal lengths go by first pixel in reading order. `report.flake_at(x, y)` gives the number of a pixel's flake, or none, and panics for a pixel outside the picture.

| A flake's field | What it is |
|-|-|
| `first_pixel`, `first_column`, `last_column`, `first_row`, `last_row` | These say where it is. A pixel is (column, row), counted from 0. |
| `area`, `area_um2`, `elongation` | Its area is given in pixels and in square micrometres. Holes aren't part of it. |
| `length`, `length_um`, `squared_length`, `size_class` | Its length is the greatest distance between two corners of its pixels. The square of that in pixels is exact, so the order and the class go by it. |
| `is_cut` | It has a pixel in an outermost row or column of the picture. |
| `is_fragment` | Before filtering, it was only part of a larger patch, as grain in a rejected pit is. |

A summary also has `fragment_count`, `cut_count` and `in_class(size_class)`, which gives the `count` of a class's flakes and their `area` in pixels.

- **Fragments are listed and counted, but add to nothing else.** So the grade comes from the longest flake that isn't a fragment, and without one there's no grade.
- **Cut flakes add to the graphite fraction, but not to the classes.** If one sets the grade, the iron may be coarser.

## Get the filtered picture
`tree.filter(limits)` returns the inverted picture, in which each rejected region's own pixels have dropped to the level of the nearest kept region around it. The regions inside it are judged separately, and the whole picture is always kept. `picture.inverted()` makes the graphite dark again.

For a picture to print, `tree.filter_onto(limits, background)` leaves just the flakes of a report with the same settings, including the cut ones and the fragments. They keep their filtered levels, and the iron, its smudges and what the filter removed go to the background level. `Background(level, graphite_level)` takes two levels from 0 to 255, and fails with a `BackgroundError` unless the first is below the second.

**Filtering never brightens, so a pixel whose level is below the background's keeps it.** For flat iron, choose a background no higher than the picture's lowest level, which is about 36 in a made-up micrograph. 0 always works, and is white once it's inverted again. On a background that's above the iron, the grain and the removed pits and specks all show.

`filter_by`, `filter_onto_by` and `report_by` take your own test in place of the limits, such as `region => region.area >= 60`. A region has a `level`, an `area`, an `elongation` and a `parent`. You can also read them by `tree.region_at(x, y)`, `region(number)` and `region_count()`. To judge a test, use `Specimen.draw(width, height, seed)`, whose `features` say what each pixel really shows.

The demo saves a made-up micrograph and four filtered versions in the working folder, as micrograph.pgm, no-specks.pgm, flakes.pgm, flakes-flat.pgm and pits.pgm. Then it prints the summary, any warnings and the ten longest flakes.

    stet build demo/main.stet -o tmp/demo && cd tmp && ./demo

## Time and memory
These figures are for 16.8 million pixels, with `stet build`, on 4 cores of a shared Xeon server whose times vary by half. They include the checks that run as a tree is built. The peak counts the picture, its tree and a filtered picture.

| Picture | Regions | First tree | On 1 core | A filter, `min_area` 60 | `min_area` 5 | Peak bytes a pixel |
|-|-:|-:|-:|-:|-:|-:|
| A made-up micrograph | 2.4 million | 0.10 s | 0.35 s | 1 ms | 6 ms | 7 |
| Pure noise | 6.0 million | 0.23 s | 0.85 s | 4 ms | 12 ms | 13 |
| A black dot in every fourth pixel | 4.2 million | 0.36 s | 1.2 s | 1 ms | 8 ms | 9 |
| One row of ramps, the worst that was found | 16.7 million | 1.7 s | 2.3 s | 90 ms | 90 ms | 67 |

A `min_area` of 16 or more takes a faster path. On a micrograph, a background adds about 0.3 ms to a filter, or 2 to 3 ms if some pixel is below it. A report and its summary take 0.4 s for a micrograph, and up to about 1.3 s for noise or dots with millions of flakes. A report holds 4 bytes for each pixel and about 60 for each flake.

The bench builds the trees of 20 such micrographs, and filters each with 20 settings. It takes 2.8 s: 90 ms for each tree, 1.4 ms for each filter, and 1 ms to read each result. Without AVX-512 it takes 4.1 s.

    stet build bench/main.stet -o tmp/bench && tmp/bench

## What's proved, and what's only tested
Filtering is proved to follow the tree, and a summary to follow its list of flakes. That the tree and the list match the picture is partly checked, and otherwise only tested. So a grade is not proved to be the picture's.

**These are proved of `filter` and `filter_onto`,** for any tree and any settings:
- No pixel is brighter than in the inverted micrograph, and neighbours that were equal in the micrograph stay equal.
- `filter` keeps a pixel's level if its region is within the limits or is the whole picture, and otherwise gives it the level of the nearest such region around it. These are the regions that `region_at` and `region` report, and the faster path gives the same picture.
- `filter_onto` keeps the level of a pixel that reaches the graphite level in `filter`'s picture. Any other gets the background level, or its level in the inverted micrograph if that's lower.
- Both always end and never panic, unless memory runs out.

**These are proved of any report that's returned:**
- `flake_at` gives a flake for just the pixels that reach the graphite level in the filtered picture, with or without a background. That it's the right flake is only tested.
- The list is in order by `squared_length` and `first_pixel`, and a flake's class is the one that its `squared_length` has at the scale, with nothing rounded.
- The summary's counts, areas, graphite fraction and grade are those of the listed flakes. The grade is never finer than a flake that isn't a fragment.
- The unfiltered fraction is that of the micrograph's own pixels, and each warning follows from its figure just as described above.
- If a report that keeps every region would give a coarser grade, or a grade where yours has none, you're warned.

**With your own test, less is proved.** The rules about pixels hold for any choice of regions. That the three `_by` calls choose just the regions that pass is proved for this package's own tests, and not for yours. Nor are they proved to end or never to panic.

It's also proved that the regions form one tree, and that `region` and `region_at` always end and never panic within range. `Picture.new`, `Scale` and `Background` accept exactly what this page says, and `inverted` gives the negative. `Specimen.draw` accepts the same sizes as `Picture.new`, and never panics unless memory runs out.

**Three things are checked each time a tree is built,** and the proofs rest on them. Each pixel's region has that pixel's level, equal neighbours have the same region, and each region but the whole picture has a later and darker parent. `Tree` would panic if a check failed.

**These are only tested,** mostly against a slow method that thresholds at every level and measures each patch from its pixels:
- The tree has the picture's real regions, with the right parents, areas and elongations. An elongation is the float nearest to its exact value, so a tie with a limit stays a tie.
- Two pixels are in the same flake just if they're connected, and each flake is listed once.
- A flake's position, area, elongation and length are right, and so is whether it's cut or a fragment.
- The unfiltered class is that of the picture's longest patch, so no warning is needless. `Criteria {}` keeps every region.
- Building a tree and making a report never panic.
- Sixteen million pixels take seconds, and a few 8-byte words each, as in the table below. A background takes at most twice the time of a filter, and a byte a pixel more. If some pixel is below it, that's compared with a filter whose `min_area` is 5.
- A made-up micrograph looks as described.

| Most words a pixel | Square micrograph | Square of dots | Row of dots | Others |
|-|-|-|-|-|
| Filtering | 2 | 2 | Not tested | 2 for noise, 6 for a square grating of ramps, 9 for a row of ramps |
| A report with no limits, plus 9 for each flake | 2 | 2 | 3 | 2 for thin lines, 9 for a column of ramps |
| A report that rejects everything | 2 | 3 | 4 | 9 for a column of ramps |

`stet add` reports about 240 guards and 9 loops as unproved, because it doesn't use the claims. Those rule out the loops, and every guard that `filter` can reach. The other guards are checked as they run.

## For programmers of the package
INTERNALS.md maps the source files and explains their words, and NOTES.md has the rules that must always hold.

Some inner steps are proved too. The loops that build a tree all end. Nothing is lost by adding up pixels' positions in one word, or by storing a small region's shape in three bytes. Given where a flake starts and ends in each row, its length is the greatest distance between those rows' corners. Finding the rows, and giving the length to the right flake, are only tested.

The tests try all tiny pictures of a few sizes, and random ones cut into small tiles. The scripts in test/ try larger ones, check time and memory, and run this page's example in a new program.
