# chartdiff

chartdiff is a Stet package for testing code that draws charts. It compares two grayscale renderings
of a chart by structural similarity (SSIM), and tells your test whether the picture changed noticeably,
and where. By default, one faintly different pixel passes, while a moved bar, a bar in the wrong shade
or a wrong digit in a label fails.

## Comparing two images

Add the package to your project with `stet add PATH/TO/THIS/FOLDER charts/chartdiff`. That can take a
minute or two, since it proves that `compare` can't panic. Then put this in a test file, and run
`stet test`. The later examples go on in the same file.

```stet
import charts/chartdiff { Image, Rect }

// Your own renderer goes here: one gray byte for each pixel, row by row from the top.
fn render(dot_level: u8) -> Image {
  var pixels = List.filled(200 * 100, u8(255))
  pixels[50 * 200 + 120] = dot_level
  Image.new(200, 100, pixels)  // This fails unless there are 200 * 100 pixels.
}

test "a faint dot goes unnoticed" {
  expect chartdiff.compare(render(255), render(250)).regions == []
}

test "a black dot is found" {
  comparison = chartdiff.compare(render(255), render(0))
  expect comparison.has_changed()
  expect "{comparison}" == "score 0.996630, 1 region\n  15x15 at (113, 43), lowest score 0.055"
}
```

`compare` scores each 8x8 window of the images, and boxes those that score too low. It returns a
`Comparison`:

| Name | What it is |
|-|-|
| `has_changed()` | Whether there are any regions. Test this, since a small change hardly moves the score. |
| `score` | The mean of the windows' scores, from -1 to 1. Only identical images score 1. |
| `regions` | Each has a `box` (`left`, `top`, `width`, `height`) and its windows' `lowest_score`. |
| `excused_count` | How many windows the edge tolerance excused. |
| `"{comparison}"` | A report, with scores rounded down, and a count of any excused windows. |

To see the reports on a few edits to a bar chart, run `stet run demo/main.stet` in this folder.

## Settings

There are four, and they can be combined:

    compare(before, after, threshold = 0.98, ignored = [], edge_tolerance = 0, panel = none)

```stet
test "a time stamp and slightly moved edges are allowed" {
  stamp = Rect { left: 150, top: 5, width: 40, height: 10 }
  comparison = chartdiff.compare(render(255), render(250), ignored: [stamp], edge_tolerance: 50)
  expect not comparison.has_changed()
}

test "only the right-hand chart has changed" {
  left = Rect { left: 0, top: 0, width: 100, height: 100 }
  expect not chartdiff.compare(render(255), render(0), panel: left).has_changed()

  right = Rect { left: 100, top: 0, width: 100, height: 100 }
  comparison = chartdiff.compare(render(255), render(0), panel: right)
  expect "{comparison}" == "score 0.993007, 1 region\n  15x15 at (113, 43), lowest score 0.055"
}
```

**`threshold`** is the lowest score that a window may have. A threshold of 1 flags every difference,
and a lower one, down to 0.1, allows more.

**`ignored`** lists areas whose pixels are taken to have their before levels in both images. Areas may
overlap, and a region's box can serve as one. A change just outside an area is judged beside what the
area showed before, and its box may reach in.

**`edge_tolerance`** allows for antialiased edges that have moved a little. Use 50 for straight edges,
and lines at least a pixel wide, that move by up to about a quarter of a pixel, but see Limits first.
Above 0, it excuses a window if its mean moved by less than 9 gray levels, and each of its pixels by at
most 2 levels plus that percentage of its contrast. A pixel's contrast is the highest level minus the
lowest among it and its neighbors, before or after, whichever is less. An excused window plays no part
in any region, but still counts in the score.

**`panel`** picks one chart out of a figure. It's judged as though it had been cut out of both images,
so the windows, the score and each pixel's contrast use only its pixels. Boxes and ignored areas keep
the whole image's positions, and an area may lie outside the panel, so one list serves a whole figure.

Images that differ only in ignored areas or outside the panel pass, but score just below 1.

`compare` refuses these calls, in this order, even for identical or empty images:
1. A threshold that isn't from 0.1 to 1.
2. Images of different sizes.
3. A tolerance that isn't from 0 to 60.
4. A tolerance above 0 with a threshold of 1, which promises to flag every difference.
5. An ignored area that's empty, or isn't wholly inside the image.
6. Ignored areas that together cover every pixel, since that test could never fail.
7. A panel that's empty.
8. A panel that isn't wholly inside the image.
9. A panel whose every pixel is ignored.

## How it decides

There is an unweighted 8x8 window at every position where one fits. If the image or the panel is
narrower or shorter than that, the window shrinks to fit. A window's **similarity** is a factor for
brightness times one for contrast and structure, where d is how far its mean moved, unrounded:

        3600               2 * covariance + 58.5225
    ------------  *  ------------------------------------------
    3600 + d * d     variance before + variance after + 58.5225

Its **score** is the lesser of that and the ceiling `3600 / (3600 + e)`, where e is the mean of the
squares of how far its pixels moved, unrounded. The textbook's SSIM has no ceiling, and judges
brightness by a ratio, so these scores won't match another tool's. Here, by default, a flat area may
move by 8 levels but not by 9, whether it's dark or light.

A window is **flagged** if its score is below the threshold and it isn't excused. Flagged windows that
overlap or touch, even at a corner, make one **region**. Its box is the smallest around them, so it
reaches up to 7 pixels past the change. Regions are listed from the top, and their boxes may overlap.

## Limits

At the default threshold:
- **A strong contrast hides more.** A lone pixel in a full-size window may always move by 8 levels,
  but beside a black axis or behind hatching it may move by as much as 68.
- **A faint edge is flagged sooner.** A bar on white may go from 110 to 118, but not from 230 to 238,
  and a new bar of 252 is flagged. If the background drifts around an ignored area, the area's border
  becomes such an edge.
- **One pixel weighs more in a window that has shrunk.** A window has `min(width, 8) * min(height, 8)`
  pixels, so the limit is 3 levels at 100x1:

  | Pixels in the window | 1 | 2-6 | 7-13 | 14-20 | 21-29 | 30-41 | 42-55 | 56-64 |
  |-|-|-|-|-|-|-|-|-|
  | Levels that one pixel may always move | 8 | 2 | 3 | 4 | 5 | 6 | 7 | 8 |

With a tolerance of 50:
- **A wrong digit can pass.** A 0 that's nine pixels high can become an 8 unnoticed. That digit is found
  with no tolerance, so use none where the labels matter.
- **Other small changes can pass,** such as a period turning into a comma, or a thin line changing
  shade. A sharp edge that moves a whole pixel still fails, unless it's right beside a much stronger
  one. So a pale bar may grow by a pixel to meet a black line, or vanish from a black axis if it was
  one pixel tall.
- **Some smaller moves still fail.** A black bar's corner that moves by 0.15 of a pixel both ways does,
  and so does a hairline, half a pixel wide, that moves by 0.2. So may an edge on a panel's border, if
  its contrast comes from outside the panel.

With any settings:
- A window within 0.000001 of the threshold, or exactly on it, may fall on either side.
- A `Rect` can't hold a negative number. If you work one out, your own code panics before `compare`
  can refuse it.
- If nothing in a panel has changed, the call also reads both whole images as far as their first
  difference, to tell whether they're identical. That can be slow for many panels of a huge figure.

## What's proved, and what's only tested

### Proved

These hold for images of any size. The claims are in proved.stet, on `compare` and in core/.

These changes always get a box, whatever else has changed, if the pixel or window is inside any panel
and clear of any ignored areas:
- Any changed pixel, at a threshold of 1.
- A pixel that moves by 69 levels or more, at the default threshold and with no tolerance.
- A pixel that flips between black and white, or a window whose mean moves by 9 levels or more, at the
  default threshold and any tolerance.

These changes always pass with the default settings:
- Just one pixel moves, by no more than the table under Limits allows.
- Every pixel moves up by the same amount, or every pixel down, and that's 8 levels or fewer.

When one call is compared with another:
- The regions are the same whatever the after image shows in the ignored areas, and whatever either
  image shows outside the panel.
- A panel that's the whole of a nonempty image gives the same answer as no panel, or both are refused.
- Raising the tolerance never flags another window, and never gives regions to a call that had none.
- With no areas, tolerance or panel, turning both images into their negatives changes neither a
  window's score nor `has_changed()`.

In every call:
- Each flagged window is inside a box. Each box has a flagged window against each of its four sides,
  and lies inside the image and any panel.
- No window scores higher than its similarity, worked out in F32. So one whose similarity is below the
  threshold is boxed, unless it's excused. Nothing is excused at a tolerance of 0.
- Identical images get a score of exactly 1 and no regions. No others get 1, because every call checks
  for that, and holds their score just below.
- The vector code's window sums are exactly those of a plain version that visits one window at a time
  (tests/plain.stet). A window's score is within 0.000001 of the formula worked out in F64.
- `compare` refuses just when one of the refusals above applies, and `Image.new` just when the pixel
  count is wrong. `compare` always ends, and never panics unless memory runs out.

The proofs trust Stet's compiler, which picks the vector instructions, and its standard library, which
shares the work among the cores. They take the meaning of a window, a score, an excuse, an ignored area
and a panel from core/model.stet. That it matches this page is only tested, but a slip in its formulas
for a score or an excuse couldn't undo the rules on what always gets a box or always passes.

### Only tested

These are compared with the plain version, on generated images and at a million pixels:
- How windows are grouped into regions, the regions' order, and `excused_count`. They're exactly the
  same, unless a window's score is within 0.000001 of the threshold.
- The overall score of images that differ, and each `lowest_score`. They're within 0.000001.

Other tests cover the texts of reports and refusals, the order of the refusals, this page's examples,
that negatives get the same boxes and overall score, that calls which run at once get the same answers,
and that a few ignored areas don't make a large figure's panels take over three times as long.

## Running a large suite

A plain `stet test` doesn't optimize, and stops a test after 60 billion steps, which a hundred large
pairs can reach. So run a large suite with this command:

    stet test --optimized

Begin a long test with `set_time_limit` too. That lifts the limit on steps, so that a plain run also
gets a verdict. This test takes under a second optimized, after a build of a few seconds, and 10 to 20
seconds in a plain run:

```stet
test "a hundred noisy charts pass" {
  set_time_limit(120s)

  before = Image.new(1000, 1000, List.filled(1_000_000, u8(255)))
  after = Image.new(1000, 1000, List.filled_by(1_000_000, i => u8(253 + (i % 1000 + i / 1000) % 3)))
  for _ in 0..100 { expect chartdiff.compare(before, after).regions == [] }
}
```

## Speed

`compare` skips unchanged areas, scores repeated rows and columns once, and scores the rest 16 windows
at a time with vector instructions. It uses all the cores unless you set `STET_CORES=1`, and the answers
are the same on any number.

In a built program on four cores of an Intel Xeon, a pair of charts of a million pixels takes from
0.05 ms, if little has changed, to about 0.4 ms with noise on every pixel. One core takes about three
times as long. With an ignored area and a tolerance, a pair takes under 2 ms, or up to 30 ms if it's
just one pixel wide or tall. To time a hundred pairs on your machine, run this command. The other
programs in bench/ time the settings and unusual images.

    stet build bench/main.stet -o tmp/bench && tmp/bench

## Versions that are tested

`stet test --scripts` compares these versions of the code with the plain version: the one with no vector
instructions, the processor's best, such as AVX-512, and its best without AVX-512, which is AVX-VNNI or
AVX2. If valgrind is installed, it also runs the million-pixel comparisons on AVX2 without VNNI. The
versions for SSE, arm64, Wasm and JavaScript aren't tested.
