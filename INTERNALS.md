# Inside the package
This page is for a programmer who changes the package. README.md says how to use it, and what's proved and tested. NOTES.md has the rules that must always hold.

## Words
| Word | What it means |
|-|-|
| grey, level | A grey is a pixel's value in the micrograph. A level is its value in the inverted picture, which is 255 minus its grey. |
| region | A connected set of the pixels that have some level or more. Its *own* pixels are the ones that have just that level. |
| tile, seam | A tile is up to 256 by 256 pixels of the picture. A seam is the line between two rows or columns of tiles. |
| whole | A whole region lies in one tile and reaches no seam, so that tile knows all of it. "The whole picture" is something else: it's the root of the tree, and counts as a crossing region. |
| piece | What one tile sees of a region that reaches a seam. All of a tile always counts as a piece. |
| crossing | A crossing region is made by stitching pieces together. Every region is either whole or crossing. This has nothing to do with flakes that cross. |
| small, large | A whole region of under 16 pixels is small, and any other whole region is large. A crossing region is neither. |
| number | A region's position in the full tree, or in its tile. A child always comes before its parent. |
| place | A region's position in a list that has only some of the regions. There are three such lists: a tile's large regions followed by its pieces, the crossing regions, and a stripe's regions. |
| stripe | One or more rows of tiles, which one core filters. It has a *coarse copy* of the tree, which leaves out the small regions. |
| palette, entry, pick | A palette has up to 256 entries, which are the regions of a few rows of a tile in the coarse copy. A pixel's pick is the byte that chooses one. |
| patch, span | A patch is a connected set of the pixels that reach the graphite level, before or after filtering. A span is where it starts and ends in one row. |

## The files
### What a caller sees
| File | What it has |
|-|-|
| flakes.stet | The public names. |
| tree.stet | `Tree` and its public calls. Its parts building.stet, filtering.stet and reporting.stet do the work. |
| report.stet | `Report` and `Flake`. Its part summary.stet adds up the flakes and grades the iron. |
| picture.stet, criteria.stet, background.stet, scale.stet | The picture and the settings. scale.stet has the size classes too. |
| sample.stet | The made-up micrographs. |
| proved.stet | The main rules, stated by the public calls alone. |

### Building a tree
building.stet takes these steps. Nothing recurses.

1. **tiles.stet cuts the picture into tiles, and nesting.stet nests each one's regions,** on all cores. Vectors find the peak that each pixel climbs to (relief.stet, basins.stet, scan.stet), and only the saddles between peaks go through a union-find (branches.stet). checks.stet checks each tile.
2. **shapes.stet measures the whole regions, while seams.stet stitches the pieces** on one core. moments.stet has the sums that give an area and an elongation.
3. **full_tree.stet numbers all of the regions as one tree,** and its part seam_check.stet checks the seams. regions.stet has the flat arrays of the crossing regions, and of a stripe.
4. **stripes.stet makes the coarse copy.** ancestors.stet finds the crossing regions that a stripe needs, and palettes.stet makes each tile's palettes.

A tree holds 3 bytes for each pixel, 6 for each small region and about 40 for each other one.

### Filtering
filtering.stet has two paths, which give the same picture.

- **A `min_area` of 16 or more filters the coarse copy.** Nine in ten of a micrograph's regions are small, so there's far less to judge (stripes.stet), and the pixels are painted by byte shuffles (palettes.stet).
- **Any other filter judges every region** (judging.stet). lowering.stet, which is a part of full_tree.stet, works out each region's level, and painting.stet writes the pixels.

flattening.stet, which is another part of full_tree.stet, then puts a background into the filtered picture in place, so there's no second picture. If some pixel is darker than the background, it has to look up each pixel's own level. It does that by painting's walks, `Grid.tiles_covering` and `blend_tile`. Each job still has its own short loop over a stripe's tiles, because the loop's invariant says what that job has done to the pixels so far.

### Reporting
1. **patches.stet takes the patches from the tree,** without painting a picture.
2. **outlines.stet finds each one's spans, and lengths.stet finds its length** from its convex hull.
3. **unfiltered.stet does both with every region kept,** keeps just two figures, and has the rules of the two warnings.

A report holds 4 bytes for each pixel and about 60 for each flake, and making it takes 8 more for each span. Before that, the unfiltered patches take about 12 bytes each, and 8 for each span.

### Proofs, tests and programs
| Where | What it has |
|-|-|
| proofs/ | The lemmas of the module of the same name. proofs/found/ has the proofs that `stet prove` saved. |
| NAME.tests | The tests of one module, which can see its private names. |
| tests/ | The tests of the public calls, in filters.tests, backgrounds.tests, reports.tests and warnings.tests. The other files are shared by the tests and the scripts. slow_method.stet and slow_report.stet are the slow models, which must share no code with the package. |
| test/ | The scripts that `stet test --scripts` runs on the built package. |
| slow/ | The scripts that are too slow for that. Each says when and how to run it by hand. |
| demo/, bench/ | The demo and the benchmark. |

A caller whose own claims rest on the package's has to prove those again, without proofs/found/. So run slow/caller_claims.sh after any change to a claim or a proof.
