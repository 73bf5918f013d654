# Notes

## Rules that must always hold
1. Without a background, I get the same picture as if I had thresholded at every level and judged each connected region by itself. So a kept region's own pixels are untouched, and a rejected region's drop to the level of its nearest kept ancestor.
2. Filtering never brightens a pixel of the inverted picture, even onto a background. A pixel that's darker than the background keeps its own level.
3. Neighbours that were equal stay equal, so I never measure an edge that the filter made.
4. One tree serves any number of settings, and no filter or report affects a later one.
5. A report's flakes are exactly the patches that I'd get by thresholding the filtered picture at the graphite level, with or without a background. Each such pixel is in one flake, and no other pixel is in any.
6. A length that's exactly on a bound is in the size class that starts there, at any scale.
7. A fragment is listed and counted, but never adds to the graphite fraction, the classes or the cut flakes, and never sets the grade.
8. If a report with no limits would give a coarser grade, or a grade where I have none, I'm warned.
9. If more than a fifth of the picture reaches the graphite level, I'm warned, whatever the filter keeps.
10. Sixteen million pixels take seconds and a few words each, and no picture can overflow the stack.
    - A micrograph stays under two words a pixel, and a picture that's all thin ramps may take nine.
    - A report takes seconds whatever the flakes' shapes, and a few words for each pixel and each flake however much the filter rejects.
    - Filtering onto a background takes about as long as a filter, and at most a byte a pixel more memory. If some pixel is darker than the background, it may take about as long as a filter that judges every region.

## Other rules
- A flake that runs out of the picture is judged and measured by the part that's inside it.
- If every pixel reaches the graphite level, the picture is one cut flake, whatever the limits. At a graphite level of 0 it always is.
- A made-up micrograph never has a pit or a speck that touches a flake.
