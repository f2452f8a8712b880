# Reviews

## 2027-01-06, of 0ed480c

**No bug found in the code.** One sentence of README.md promised too much: see the first item for the owner.

### What I tried
I added the package to a new project with `stet add`, and called it from there.
- README.md's four example tests, which pass.
- 182,000 generated pairs, up to 1600 pixels a side, against a separate version in C of README.md's
  rules. They mixed thresholds, areas, tolerances and panels with thin images, repeating patterns and
  sizes at the seams of bands and strips. Boxes, their order and `excused_count` were exactly the same,
  and scores were within 0.0000003. Thresholds were kept clear of ties, which I tried by hand.
- The same pairs on one core without AVX-512, which gave identical answers, and 3,000 more on plain
  AVX2. I didn't try SSE, Wasm, JavaScript or arm64.
- Thresholds of NaN, infinity and just over 1, rectangles at 2^56, empty images, and areas that cover
  a panel or leave just one pixel.
- Noise at 16000x16000, 20,000,000x1 and 1x20,000,000, with and without all the settings; 250,000
  regions; 62,500 that join into one; and 100,000 ignored areas. Each call took under a second.

### For the owner to decide
Each of these follows the rules as they're written, but could hurt a user. Images are 200x100 and all
255, with the default settings, unless an item says otherwise.

1. **A tolerance can hide a sharp edge that moves a whole pixel.** Row 30 is 0 in both images, and a
   bar of 200 grows from 30x48 at (50, 32) to 30x49 at (50, 31). At a tolerance of 50 that's "0 regions,
   240 windows excused", where at 0 it's boxed. It's the same when a bar of 200, 30x1 at (50, 79),
   vanishes from a black axis on row 80. Bars of 184 and 230 pass too, and one of 183 fails. README.md
   said that such an edge "still fails", as the tolerance's ticket asked, but that ticket's rule and its
   case 5 require this answer. So I've put the exception in README.md. Should the rule be stricter?
2. **A busy pattern hides a plain change.** One pixel of a black and white checkerboard may go from 0
   to 192. A new line of 200, right across the image behind black hatching (every fourth diagonal),
   gives 0 regions.
3. **A thin panel fails over one faint pixel.** The pixel at (120, 50) turns to 251. The whole image
   passes, but the panel 100x1 at (50, 50) fails.
4. **A score that's exactly the threshold may be flagged.** All 255 to all 235 scores 3600 / 4000 by
   the formula. At a threshold of 0.9 it fails, with "score 0.899999". The ties at 0.8 (225) and 0.5
   (195) pass.
5. **An area past the left or top edge panics, and isn't refused.** Widening a box at (0, 0) with
   `Rect { ..box, left: box.left - 2 }` stops the caller's test with "not a valid Size", before `compare`
   is called. One past the right or bottom edge gets a refusal that can be caught.

Two more are known already. A background that drifts by just 3 levels fails around an ignored area,
which the owner has accepted. An unchanged panel scores 0.999999 if the images differ outside it, which
is an open question in NOTES.md.
