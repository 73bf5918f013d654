# Notes

## Open questions
- **Are 256 grey levels enough?** The spec doesn't give a depth, so a pixel is one byte. A 16-bit micrograph has to be reduced first.
- **What if the whole picture is rejected?** That region has no ancestor to be lowered to, so it's always kept, and the background stays at the inverted picture's darkest level instead of going to 0.
- **Is eight words a pixel still "a few"?** A micrograph takes about one, and pure noise under two. Pictures that are all thin ramps have a region for every pixel or two, and take about five if they're square, and up to eight and a half if they're only a few pixels thick. That's accepted, up to nine, since no micrograph is like them.
- **Should a rejected pit take the grain inside it along?** The spec judges each region separately, so a ragged patch inside a pit is kept if it meets the limits, and then counts as graphite. A `min_elongation` of 10 leaves almost none, but 4 leaves a quarter of the pits' area. The alternative is to remove all that's inside a rejected region, which departs from the slow method and would lose a flake that lies in a blot.

## Rules that must always hold
1. I get the same picture as if I had thresholded at every level and judged each connected region by itself.
2. Filtering never brightens a pixel of the inverted picture.
3. Neighbours that were equal stay equal, so I never measure an edge that the filter made.
4. A kept region's own pixels are untouched, and a rejected region's drop to the level of its nearest kept ancestor.
5. One tree serves any number of settings, and no filtering affects a later one.
6. Sixteen million pixels take seconds and a few words each, and no picture can overflow the stack.

## Other rules
- A flake that runs out of the picture is judged by the part that's inside it.
- A made-up micrograph never has a pit or a speck that touches a flake.
