# Reviews

## 2027-01-07, at 087dabc: no bug found

### What was tried
- **About 10,000 pictures, against a max-tree and a report written separately in C++.** They were noise, ramps, rings, dots, blocks and snakes, with many ties, sides around the tiles' edges, and limits, levels and scales at their edges. Every region, filtered picture, background, flake and summary agreed. Half ran on one core, 300 without AVX-512, and 30 had 16.8 million pixels.
- **Time and memory** on 91 pictures of 16.8 million pixels, from square to one pixel wide. No tree took over 1.5 s, no report over 1.3 s, and no peak over nine words a pixel.
- **The largest sizes:** a solid picture of 2^31 pixels, as 65536 by 32768 and (without a report) as one row, and a made-up micrograph of 2^30.
- Refused sizes, scales and backgrounds, infinite and reversed limits, 64 filters of one tree at once, the demo, and the README's three programs in a new project.

### For the owner to decide
Each of these follows a rule in README.md or NOTES.md, but could hurt a user. They're worst first. Levels are those of the inverted picture, and the settings are the demo's: a least area of 60, a least elongation of 10 and a graphite level of 128. The scale is 1 µm to a pixel.

1. **A pit that touches a flake can take it out of the grade.** A picture of 200 by 100 at level 40 has bars of 130 by 3 at (10, 49) and 40 by 2 at (10, 10), both at 200. Its grade is 4, with 2.35% graphite. Add a disc of radius 15 around (75, 66), at 150, which touches the long bar. The filter removes the disc and keeps the bar whole, but the report calls the bar a fragment, and gives grade 6 and 0.4%. With the disc at 200, the bar is removed too, and the same grade comes without even a fragment to warn of it. Made-up micrographs never have such a pit. Should a long flake count though it was joined to something that was rejected?
2. **Flakes that cross densely are rejected as one.** README.md says that elongation "stays high for flakes that curl or cross", but a network's falls as it gets denser.
   - `Specimen.draw(960, 640, seed: 209)` has 5.9% graphite with a least elongation of 4, and 4.5% with 10. Its longest cluster of flakes has an elongation of 9.3. Seed 536 goes from 6.5% to 4.8%. In seeds 1 to 1000 the grade never changed, at the demo's scale.
   - Seeds 1 to 4 of that size, laid over each other by keeping each pixel's darkest grey, have grade 1 and 24% graphite with a least elongation of 4. With 10 they have grade 5 and 0.14%, because all that's left of the network is a fragment.
   - Should a report say how much graphite the filter rejected, or warn when its longest entry is a fragment?
3. **A background that's brighter than the darkest pixel isn't flat,** though the ticket sends all that isn't graphite to it. This is the open question in NOTES.md.
   - The ticket's case 1 on a background of 100 gives 40, 55, 40, 100, 128, 200, 90, 40. The ticket's rule gives 100, 100, 100, 100, 128, 200, 100, 100.
   - The demo's micrograph on a background of 60 has 35% of its iron at other levels. On 100 it has 98%, and the pits and specks that the filter removed are plain to see again. The call gives no sign of it.
   - Such a background takes 3.2 ms on 16.8 million pixels, where the filter takes 1.2 ms and rule 12 says "about as long".

Also, rule 6 says that a micrograph stays under two words a pixel. A made-up one that's a single row or column takes 17 or 18 bytes. No real one has that shape.
