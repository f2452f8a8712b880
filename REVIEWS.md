# Reviews

## 2027-01-06, of 0ed480c

**No bug found in the code.** One sentence of README.md promised too much: see the first item for the owner.

### What I tried
I added the package to a new project with `stet add`, and called it from there.
- README.md's four example tests, which pass.
- 182,000 generated pairs, up to 1600 pixels a side, against a separate version in C of README.md's
  rules. They mixed thresholds, areas, tolerances and panels with thin images, repeating patterns and
  sizes at the seams of bands and strips. Boxes, their order and `excused_count` were exactly the same,
  and scores were within 0.0000003. Thresholds were kept clear of ties, which I tried by hand.
- The same pairs on one core without AVX-512, which gave identical answers, and 3,000 more on plain
  AVX2. I didn't try SSE, Wasm, JavaScript or arm64.
- Thresholds of NaN, infinity and just over 1, rectangles at 2^56, empty images, and areas that cover
  a panel or leave just one pixel.
- Noise at 16000x16000, 20,000,000x1 and 1x20,000,000, with and without all the settings; 250,000
  regions; 62,500 that join into one; and 100,000 ignored areas. Each call took under a second.

### For the owner to decide
Each of these follows the rules as they're written, but could hurt a user. Images are 200x100 and all
255, with the default settings, unless an item says otherwise.

1. **A tolerance can hide a sharp edge that moves a whole pixel.** Row 30 is 0 in both images, and a
   bar of 200 grows from 30x48 at (50, 32) to 30x49 at (50, 31). At a tolerance of 50 that's "0 regions,
   240 windows excused", where at 0 it's boxed. It's the same when a bar of 200, 30x1 at (50, 79),
   vanishes from a black axis on row 80. Bars of 184 and 230 pass too, and one of 183 fails. README.md
   said that such an edge "still fails", as the tolerance's ticket asked, but that ticket's rule and its
   case 5 require this answer. So I've put the exception in README.md. Should the rule be stricter?
2. **A busy pattern hides a plain change.** One pixel of a black and white checkerboard may go from 0
   to 192. A new line of 200, right across the image behind black hatching (every fourth diagonal),
   gives 0 regions.
3. **A thin panel fails over one faint pixel.** The pixel at (120, 50) turns to 251. The whole image
   passes, but the panel 100x1 at (50, 50) fails.
4. **A score that's exactly the threshold may be flagged.** All 255 to all 235 scores 3600 / 4000 by
   the formula. At a threshold of 0.9 it fails, with "score 0.899999". The ties at 0.8 (225) and 0.5
   (195) pass.
5. **An area past the left or top edge panics, and isn't refused.** Widening a box at (0, 0) with
   `Rect { ..box, left: box.left - 2 }` stops the caller's test with "not a valid Size", before `compare`
   is called. One past the right or bottom edge gets a refusal that can be caught.

Two more are known already. A background that drifts by just 3 levels fails around an ignored area,
which the owner has accepted. An unchanged panel scores 0.999999 if the images differ outside it, which
is an open question in NOTES.md.

## 2027-01-07, of 161f49b

**No bug found in the code.** This review looked where the last one didn't. Items 1 to 4 below are
cases that README.md doesn't prepare a user for. I haven't changed it.

### What I tried
Everything was called from a new project that added the package.
- SSE (forced in a debugger), JavaScript, a release and a `--min` build on 10,000 generated pairs with
  all the settings, and Wasm on 2,000 of them. Each gave exactly the AVX-512 build's answers, which
  matched a new version in C of README.md's rules. arm64 won't build here, and is still untried.
- The report on each of those pairs, against its numbers rounded down exactly. 507 had a negative score.
- The spec's hundred pairs under `stet test`, where README.md tells users to call the package.
- Shapes and text drawn by Cairo, moved by 0.01 to 0.4 of a pixel and by a whole one. And 16,128 wrong
  labels: each pair of digits, a lost point and a lost or wrong sign, in two fonts at 7 to 14 pixels
  and three shades. With no tolerance, every wrong label was boxed.
- Changes in a narrow margin, large areas that overlap, 1,600 panels of one figure, 64 calls inside a
  parallel loop, a report on 62,500 regions, and the last pixel of a 66000x66000 image, which is past
  2^32.

### For the owner to decide
As before, each follows the rules as they're written. Images are 200x100 and all 255, with the default
settings, unless an item says otherwise.

1. **A tolerance of 50 can hide a wrong digit.** These are a 0 and an 8 in black DejaVu Serif, 9 pixels
   high. Put at (100, 50), they give "score 0.998907, 0 regions, 172 windows excused". At 49 or less
   they're boxed. It's rare: 5 of the 16,128 wrong labels passed at 50, and 13 at 60. But README.md
   says that a wrong digit doesn't pass, and warns only of commas, thin lines and edges.

       before                        after
       255 255 241 231 255 255       255 255 231 221 255 255
       255 172 114 146 124 255       255 124 129 161  80 253
       254  45 251 255  66 227       255  31 254 255  58 227
       233  49 255 255 103 179       255 129 149 177  92 253
       224  54 255 255 110 168       255 113 157 176  91 245
       248  39 255 255  87 199       231  46 255 255 101 172
       255  93 209 239  61 253       249  39 239 252  62 211
       255 246 144 139 226 255       255 214 133 137 188 255

2. **A plain change hides in a margin of under 8 pixels,** if something dark is beside it.
   - Rows 94 and 95 are a black axis, and a tick of 180, 1x4 at (100, 96), vanishes: 0 regions. With
     the axis on rows 50 and 51, the same tick is boxed, with a lowest score of 0.149, unless a panel
     ends at the tick's foot.
   - An ignored stamp does this too. The area 40x10 at (150, 5) is ignored, and the pixel at (170, 2)
     turns to 80. That's boxed if the area was white before, but passes if it was black, though
     README.md says that "a change just outside is still found".
3. **In a plain `stet test`, `compare` is about a hundred times slower than README.md's figures,** which
   are for a built program. bench/suite.stet's hundred pairs take 3 s, and a hundred moved charts with
   both settings 8 to 13 s. A test of a hundred 1000x1000 pairs with faint noise (255 against 253 to
   255) is stopped at "the limit of 60 billion steps", with no verdict. With `set_time_limit` it takes
   10 s, and with `stet test --optimized` under 2 s. stet's message names both, but README.md doesn't.
4. **A tolerance of 50 fails some moves of under a quarter of a pixel,** which README.md suggests it for.
   A black bar, 30x50 at (50, 30), that moves by 0.15 both right and down gets a box at its corner.
   So does a black line half a pixel wide that moves by 0.2, along its whole length: columns 99 and
   100 go from 191 and 191 to 242 and 140. Both fail at 60 too.
5. **With an ignored area, each panel costs as much as the whole figure,** as README.md says. The 1,600
   panels of 400x400 in a 16000x16000 figure take 0.3 s in all, but 157 s with one area of 40x10. The
   100 in a 4000x4000 figure take 0.4 s, so I don't count this as a bug.
