# Reviews
The owner has since decided items 1 to 7 below. README.md and NOTES.md give the rules as they stand.

## 2027-01-07, at 087dabc: no bug found

### What was tried
- **About 10,000 pictures, against a max-tree and a report written separately in C++.** They were noise, ramps, rings, dots, blocks and snakes, with many ties, sides around the tiles' edges, and limits, levels and scales at their edges. Every region, filtered picture, background, flake and summary agreed. Half ran on one core, 300 without AVX-512, and 30 had 16.8 million pixels.
- **Time and memory** on 91 pictures of 16.8 million pixels, from square to one pixel wide. No tree took over 1.5 s, no report over 1.3 s, and no peak over nine words a pixel.
- **The largest sizes:** a solid picture of 2^31 pixels, as 65536 by 32768 and (without a report) as one row, and a made-up micrograph of 2^30.
- Refused sizes, scales and backgrounds, infinite and reversed limits, 64 filters of one tree at once, the demo, and the README's three programs in a new project.

### For the owner to decide
Each of these follows a rule in README.md or NOTES.md, but could hurt a user. They're worst first. Levels are those of the inverted picture, and the settings are the demo's: a least area of 60, a least elongation of 10 and a graphite level of 128. The scale is 1 µm to a pixel.

1. **A pit that touches a flake can take it out of the grade.** A picture of 200 by 100 at level 40 has bars of 130 by 3 at (10, 49) and 40 by 2 at (10, 10), both at 200. Its grade is 4, with 2.35% graphite. Add a disc of radius 15 around (75, 66), at 150, which touches the long bar. The filter removes the disc and keeps the bar whole, but the report calls the bar a fragment, and gives grade 6 and 0.4%. With the disc at 200, the bar is removed too, and the same grade comes without even a fragment to warn of it. Made-up micrographs never have such a pit. Should a long flake count though it was joined to something that was rejected?
2. **Flakes that cross densely are rejected as one.** README.md says that elongation "stays high for flakes that curl or cross", but a network's falls as it gets denser.
   - `Specimen.draw(960, 640, seed: 209)` has 5.9% graphite with a least elongation of 4, and 4.5% with 10. Its longest cluster of flakes has an elongation of 9.3. Seed 536 goes from 6.5% to 4.8%. In seeds 1 to 1000 the grade never changed, at the demo's scale.
   - Seeds 1 to 4 of that size, laid over each other by keeping each pixel's darkest grey, have grade 1 and 24% graphite with a least elongation of 4. With 10 they have grade 5 and 0.14%, because all that's left of the network is a fragment.
   - Should a report say how much graphite the filter rejected, or warn when its longest entry is a fragment?
3. **A background that's brighter than the darkest pixel isn't flat,** though the ticket sends all that isn't graphite to it. This is the open question in NOTES.md.
   - The ticket's case 1 on a background of 100 gives 40, 55, 40, 100, 128, 200, 90, 40. The ticket's rule gives 100, 100, 100, 100, 128, 200, 100, 100.
   - The demo's micrograph on a background of 60 has 35% of its iron at other levels. On 100 it has 98%, and the pits and specks that the filter removed are plain to see again. The call gives no sign of it.
   - Such a background takes 3.2 ms on 16.8 million pixels, where the filter takes 1.2 ms and rule 12 says "about as long".

Also, rule 6 says that a micrograph stays under two words a pixel. A made-up one that's a single row or column takes 17 or 18 bytes. No real one has that shape.

## 2027-01-07, at e2f90bd: no bug found
This review looked where the one above didn't.

### What was tried
- **A caller's own tests,** by level, by contrast with the parent, by growth in area and by a hash. Six of them went through `filter_by`, `filter_onto_by` and `report_by` on 1,010 pictures, and all agreed with tests/slow_method.stet and tests/slow_report.stet. The pictures were made-up micrographs, plain or blurred, clipped, posterized, dithered, enlarged, vignetted, framed, noisy or mirrored at the seams. On 16.8 million pixels of each kind, at 12 graphite levels, no tree or report took over 0.8 s.
- **The largest sizes, with known flakes in them:** five shapes of about 2^31 pixels, from square to 257 wide, a row of 2^30 and a column of 2^28. Their pictures on a background and their reports were right.
- **Inside a long-running program:** 1,500 pictures in a row (the peak levelled off near 80 MB), 40 at once, 281 jobs stopped by a limit on time or memory, a test that panics, and a test that filters another tree. No later answer changed.
- **Other builds:** `--dev`, `--debug`, `--min`, JavaScript and WASI gave the same answers on ten pictures. Node 22 crashed on the WASI build until it was given `--no-turbo-fast-api-calls`, which points to node. ARM, Mac and Windows couldn't be built here. A caller's `stet release`, `stet prove deps` and slow/caller_claims.sh pass.
- Extreme seeds, README.md's figures for surviving pits on six seeds, and the demo run twice at once, and with a folder or a link in a picture's place.

### For the owner to decide
These follow the documented rules too, and are worst first. Levels, settings and scale are as in the list above. "The specimen" is `Specimen.draw(960, 640, seed: 1)`, which has grade 3 and 5.9% graphite.

4. **A darker exposure gives a believable but wrong report.** Once some of the iron reaches the graphite level, the flakes in it become fragments.
   - With the specimen's greys multiplied by 0.66 and rounded down, it has grade 4 and 0.7% graphite, and 22 of its 28 entries are fragments. At 0.62 there's no grade.
   - At 0.55 the whole picture is one cut flake, with grade 1 and 100% graphite, and no fragment to warn of it.
   - Graphite levels of 172, 177 and 186 give the right answers again, but nothing tells the user to change it. Should README.md say how to choose the level, or should a report warn when most of its entries are fragments?
5. **A frame, a scale bar or a black edge is graded as a flake.** README.md has the user read a scale bar, and doesn't say to crop it off.
   - With its outermost pixels black, the specimen has grade 1, and its 13 cut flakes become one. With only its top row black, it has grade 2.
   - A black bar of 500 by 6 at (430, 610) gives grade 2 and 6.4%.
   - Should README.md say to crop the picture to the iron first?
6. **A thick flake with a soft edge can be a fragment of itself,** without any pit or crossing. A picture of 200 by 100 at level 40 has a bar of 40 by 2 at (10, 10) and one of 130 by 10 at (10, 44), both at 200. With the long bar lying on one of 130 by 12 at (10, 43), at 150, the grade is 4. On one of 130 by 14 at (10, 42), whose elongation is 9.4, the filtered picture still shows the long bar, but it's a fragment and the grade is 6. This is the question of item 1 again.
7. **A round pit with a bright floor is kept as a flake.** On a picture of 100 by 100 at level 40, a ring at 200 of the pixels from 13 to 15 away from (50, 50) has an elongation of 12.2. It's listed as a flake, and gives grade 6. A ring from 12 to 15 is removed. Made-up pits are always solid. Should README.md warn of this?
