# chartdiff

A Stet package that compares two renderings of a chart by structural similarity (SSIM), and tells a
test whether the picture changed noticeably, and where. By default, one faintly different pixel
passes. A moved bar, a bar in the wrong shade or a wrong digit in an axis label doesn't.

## Using it

Add it to your project with `stet add PATH/TO/THIS/FOLDER charts/chartdiff`. That can take a minute,
since it proves that `compare` can't panic. Then, in a test file:

```stet
import charts/chartdiff { Image, Rect }

// Your own renderer goes here: one gray byte for each pixel, row by row from the top.
fn render(dot_level: u8) -> Image {
  var pixels = List.filled(200 * 100, u8(255))
  pixels[50 * 200 + 120] = dot_level
  Image.new(200, 100, pixels)
}

test "a faint dot goes unnoticed" {
  expect chartdiff.compare(render(255), render(250)).regions == []
}

test "a black dot is found" {
  comparison = chartdiff.compare(render(255), render(0))
  expect comparison.has_changed()
  expect "{comparison}" == "score 0.996630, 1 region\n  15x15 at (113, 43), lowest score 0.055"
}
```

A plain `stet test` doesn't optimize, and stops a test after 60 billion steps, which a hundred large
pairs can reach. So run a large suite with this command, and it gets its verdict in seconds:

    stet test --optimized

Begin a long test with `set_time_limit` too. That lifts the limit on steps, so that a plain run also
gets a verdict, if a slower one:

```stet
test "a hundred noisy charts pass" {
  set_time_limit(120s)

  before = Image.new(1000, 1000, List.filled(1_000_000, u8(255)))
  after = Image.new(1000, 1000, List.filled_by(1_000_000, i => u8(253 + (i % 1000 + i / 1000) % 3)))
  for _ in 0..100 { expect chartdiff.compare(before, after).regions == [] }
}
```

The times under Speed are for a built program. These are for that test, on the same machine:

| How it's run | Time |
|-|-|
| `stet test`, without `set_time_limit` | Stopped after 13 s, with no verdict |
| `stet test` | 15 to 20 s |
| `stet test --optimized` | 0.4 s, or 4 s the first time, when it builds the package |
| The same comparisons in a built program | 0.04 s |

Two optional settings excuse harmless differences, alone or together. This test ignores a time stamp,
and allows for antialiased edges that have moved a little:

```stet
test "the chart looks as it did" {
  stamp = Rect { left: 150, top: 5, width: 40, height: 10 }
  comparison = chartdiff.compare(render(255), render(250), ignored: [stamp], edge_tolerance: 50)
  expect not comparison.has_changed()
}
```

Use a tolerance of 50 for straight edges, and lines at least a pixel wide, that move by up to about a
quarter of a pixel. It has these limits:
- **It can hide a wrong digit.** A 0 that's nine pixels high can become an 8 unnoticed. That digit is
  found with no tolerance, so use none where the labels matter.
- **It can hide other small changes,** such as a period turning into a comma, or a thin line changing
  shade. A sharp edge that moves a whole pixel still fails, unless it's right beside a much stronger
  one. So a pale bar may grow by a pixel to meet a black line, or vanish from a black axis if it was
  one pixel tall.
- **Some smaller moves still fail.** A black bar's corner that moves by 0.15 of a pixel both ways does,
  and so does a hairline, half a pixel wide, that moves by 0.2. So may an edge on a panel's border,
  if its contrast comes from outside the panel.

To test one chart of a figure that holds several, name its panel. Boxes and ignored areas keep the
whole image's positions, so one list of areas serves all of a figure's tests:

```stet
test "only the right-hand chart has changed" {
  left = Rect { left: 0, top: 0, width: 100, height: 100 }
  expect not chartdiff.compare(render(255), render(0), panel: left).has_changed()

  right = Rect { left: 100, top: 0, width: 100, height: 100 }
  comparison = chartdiff.compare(render(255), render(0), panel: right)
  expect "{comparison}" == "score 0.993007, 1 region\n  15x15 at (113, 43), lowest score 0.055"
}
```

| Name | What it is |
|-|-|
| `Image.new(width, height, pixels)` | Makes an image. It fails unless there are `width * height` pixels. |
| `compare(before, after, threshold = 0.98, ignored = [], edge_tolerance = 0, panel = none)` | Returns a `Comparison`, or fails with one of the refusals below. |
| `comparison.has_changed()` | Whether there are any regions. Test this, since a small change hardly moves the score. |
| `comparison.score` | The mean score of all the windows, or of the panel's, from -1 to 1. Only identical images score 1. |
| `comparison.regions` | Each has a `box` (`left`, `top`, `width`, `height`, in pixels) and its windows' `lowest_score`. |
| `comparison.excused_count` | How many windows the edge tolerance excused. The report says so too, if there were any. |
| `"{comparison}"` | A report. Its scores are rounded down, so only identical images show 1. |

`compare` refuses these, in this order, even for identical or empty images:
1. A threshold that isn't from 0.1 to 1.
2. Images of different sizes.
3. A tolerance that isn't from 0 to 60.
4. A tolerance above 0 with a threshold of 1, which promises to flag every difference.
5. An ignored area that's empty, or isn't wholly inside the image.
6. Ignored areas that together cover every pixel, since that test could never fail.
7. A panel that's empty.
8. A panel that isn't wholly inside the image.
9. A panel whose every pixel is ignored, since that test could never fail either.

demo/main.stet edits a made-up bar chart in a few ways, and prints the report on each:

    stet build demo/main.stet -o tmp/demo && tmp/demo

## How it decides

- **Windows** are 8x8 and unweighted, and there is one at every position where it fits, up to the very
  edges. In an image narrower or shorter than 8 pixels, the window shrinks to fit.
- **A window's similarity** is a factor for brightness times one for contrast and structure, where d is
  the difference between its mean before and its mean after, in gray levels, unrounded:

          3600               2 * covariance + 58.5225
      ------------  *  ------------------------------------------
      3600 + d * d     variance before + variance after + 58.5225

- **A window's score** is the lesser of its similarity and this ceiling, where e is the mean, over its
  pixels, of the square of how far each moved, unrounded. Ignored pixels haven't moved.

        3600
      --------
      3600 + e

- **A window is flagged** if its score is below the threshold, and it isn't excused. At the default of
  0.98, a lone pixel in a full-size window may move by 8 gray levels, and one that flips between black
  and white is always flagged. A threshold of 1 flags every difference. Go lower to allow more. It
  isn't a tolerance, so one below 0.1 is refused: 0 or 0.01 would make a test that can hardly fail.
- **A strong contrast hides more,** as beside a black axis or behind hatching. By default, a lone pixel
  there may still move by 68 levels. One that moves by 69 or more is boxed whatever surrounds it,
  unless a tolerance excuses it.
- **A pixel in an ignored area** is taken to have its before level in both images. Areas may overlap,
  and a region's box can serve as one. A change just outside is judged beside what the area showed
  before, and its box may reach in. Images that differ only in ignored areas score just below 1. If
  the background around an area drifts, its border becomes a faint edge, which may be flagged.
- **An edge tolerance above 0 excuses a window** if its mean moved by less than 9 levels, and each of
  its pixels by at most 2 levels plus that percentage of its contrast. That's the highest level minus
  the lowest among the pixel and its neighbors, before or after, whichever is less. An excused window
  plays no part in any region, but counts in the overall score as ever.
- **A panel is judged as though it had been cut out** of both images. Its windows lie wholly inside it,
  and shrink if it's narrower or shorter than 8 pixels. A pixel's contrast uses only its neighbors in
  the panel. An ignored area may lie partly or wholly outside it. Images that differ only outside the
  panel pass, but score just below 1, since they aren't identical.
- **Flagged windows that overlap or touch,** even at a corner, make one region. Its box is the smallest
  around them, so it reaches up to 7 pixels past the change. Regions are listed from the top, and the
  boxes of two separate changes may overlap.
- **Brightness is judged by difference.** That and the ceiling are the two departures from the
  textbook's SSIM. Its factor for means a and b is `(2ab + 6.5025) / (a^2 + b^2 + 6.5025)`, which goes
  by their ratio. That lets a white background turn gray (255 to 215), which is plain to see, and
  flags a black one that goes from 0 to 1, which is invisible. Here, by default, a flat area may move
  by 8 levels but not by 9, whether it's dark or light. So the scores won't match another SSIM tool's.
- **A faint edge can be flagged sooner,** since its contrast changes too. By default, a bar on white
  may go from 110 to 118, but not from 230 to 238, and a new bar of 252 is flagged.
- **One pixel weighs more in a window that has shrunk,** since a small image isn't padded. By default,
  it may always move by 2 levels. The exact limit goes by how many pixels the window has, which is
  `min(width, 8) * min(height, 8)`. So it's 3 levels at 100x1, and 7 at 100x6:

  | Pixels in the window | 1 | 2-6 | 7-13 | 14-20 | 21-29 | 30-41 | 42-55 | 56-64 |
  |-|-|-|-|-|-|-|-|-|
  | Levels that one pixel may always move | 8 | 2 | 3 | 4 | 5 | 6 | 7 | 8 |

## Speed

These times are all for a built program. Those for a test are under Using it.

`compare` cuts the images into bands, and shares those among the cores. Set `STET_CORES=1` to keep it
on one. The answers are the same on any number.

Areas where no pixel changed are skipped, and rows or columns that repeat, as along a grid line or
inside a bar, are scored once. In the rest, running integer sums give the means, variances and
covariances of 16 neighboring windows at a time, with vector instructions.

bench/main.stet compares a hundred pairs of bar, line and scatter charts, of a million pixels each, 50
times over. These are its median times for one pair on a shared Intel Xeon. They vary with how busy
that machine is.

| The change | Four cores | One core | Four cores, without AVX-512 |
|-|-:|-:|-:|
| None | 0.05 ms | 0.13 ms | 0.04 ms |
| One bar or a few labels | 0.05 ms | 0.14 ms | 0.05 ms |
| Redrawn from other data | 0.19 ms | 0.50 ms | 0.23 ms |
| Everything moved by a fraction of a pixel | 0.23 ms | 0.60 ms | 0.28 ms |
| Faint noise on every pixel | 0.42 ms | 1.3 ms | 0.57 ms |
| All 5,000 comparisons | 0.69 s | 1.9 s | 0.82 s |

    stet build bench/main.stet -o tmp/bench && tmp/bench

That program peaks at 200 MB, of which 195 MB is its images. bench/unusual.stet times heavier changes,
and tiny and very thin images.

bench/excusing.stet times a hundred pairs of a million pixels with an ignored area and a tolerance,
when every edge has moved. On four cores, charts take 0.1 s in all, and images with an edge at every
pixel 0.2 s, or 3 s if they're just one pixel wide or tall.

bench/panels.stet times the four quarters of a hundred such charts, each as a panel. That takes about
0.1 s in all, with or without an ignored area and a tolerance.

A panel's pixels are copied, and ignored areas are applied just to those. bench/figure.stet times the
1,600 panels of a 16000x16000 figure, which take about 0.1 s in all, with a few areas or with none.
But if nothing in a panel has changed, the call also reads both images as far as their first
difference, to tell whether they're identical. That's all of them if they are.

## What's proved, and what's tested

### Proved

These hold for images of any size, with all the skipping and sharing that Speed describes.

These changes always get a box, and so fail the test, whatever else has changed (proved.stet). The
pixel or window has to be clear of any ignored areas, and inside the panel if there is one.
- At a threshold of 1, any changed pixel.
- At the default threshold and with no tolerance, a pixel that moves by 69 gray levels or more.
- At the default threshold and any tolerance, a pixel that flips between black and white.
- At the default threshold and any tolerance, a window whose mean moves by 9 gray levels or more.

These changes always pass at the default threshold, with no areas, tolerance or panel (proved.stet):
- Just one pixel moves, by up to 8 levels. In an image narrower or shorter than 8 pixels, the limit is
  in the table under How it decides.
- Every pixel moves up by the same amount, or every pixel down, and that's 8 levels or fewer.

How one call compares with another (proved.stet):
- Whatever either image shows outside the panel, the regions are the same.
- A panel that's the whole of a nonempty image gives exactly the same `Comparison` as no panel. If
  either call is refused, both are.
- The regions are the same whatever the after image shows inside the ignored areas.
- Raising the tolerance never flags another window, and never gives regions to a
  comparison that had none.
- With no areas, tolerance or panel, turning both images into their negatives changes neither a
  window's score nor `has_changed()`. That the boxes and the overall score stay the same is only tested.

What `compare` does, with any settings (chartdiff.stet). Windows are scored with the changes in ignored
areas taken out, and with a panel, they're just the panel's.
- Every window that scores below the threshold and isn't excused is inside a box.
- No window scores higher than its similarity, worked out in F32. So one whose similarity is below the
  threshold is inside a box too, unless it's excused (proved.stet).
- Each box has a flagged window against each of its four sides, and lies inside the image and any panel.
- Identical images get a score of exactly 1 and no regions. No others get 1, because every call checks
  for that, and holds their score just below.
- It refuses a call exactly when one of the refusals above applies.
- It always ends, and never panics unless memory runs out.

The images and the arithmetic (core/):
- `Image.new` fails exactly when the pixel count is wrong.
- The vector code's window sums are exactly those of a plain version that visits one window at a
  time (tests/plain.stet).
- A window's score, which is an F32, is within 0.000001 of the formula worked out from those sums in
  F64. So a window that's this close to the threshold, or exactly on it, may fall on either side.

### Where the proofs stop

- The proofs take the meaning of a window, its mean and its score, an excuse, an ignored area and a
  panel from core/model.stet. That it matches How it decides is only tested. But a slip in its
  formulas for a score or an excuse couldn't undo the rules on what always gets a box or always passes.
- The proofs are about the source. They trust Stet's compiler, which picks the vector instructions,
  and its standard library, which shares the bands among the cores.
- They don't say how windows are grouped, or in what order regions come. One box around two separate
  changes would meet them, and so would the same box listed twice.
- For images that differ, they don't say what `score`, a `lowest_score` or `excused_count` is, except
  that `score` isn't 1, and that `excused_count` is 0 at a tolerance of 0.
- Positions and sizes can't be negative. If you work out a negative one for a `Rect`, your own code
  panics before `compare` can refuse it.

### Only tested

Against the plain version, with and without a panel, on generated images and on the built code at a
million pixels:
- The overall score, and each region's `lowest_score`, are within 0.000001 of the formula's.
- The boxes are exactly the same, and in the same order, unless a window's score is within that much
  of the threshold. So windows share a region just when they touch.
- `excused_count` is exactly the same, with the same exception.

Also tested are the text of a report and of a refusal, the order of the refusals, that a report's
scores are rounded down, that negatives get the same answers with ignored areas or a tolerance, the
examples under Using it and How it decides, that comparisons which run at once get the same answers,
and that a few ignored areas don't make a large figure's panels take over three times as long.

`stet test --scripts` runs the comparisons with the plain version on these versions of the code:

| Version | Run by | When |
|-|-|-|
| A lane at a time, with no vector instructions | Every test and Stet script | Always |
| The processor's best, such as AVX-512 | test/vector_code.sh | Always |
| Its best without AVX-512, which is AVX-VNNI or AVX2 | test/vector_code.sh | Always |
| AVX2 without VNNI, on test/full_size.stet alone | test/avx2_only.sh | If valgrind is there |

No script runs the SSE version, which is for a processor that has no AVX2, or those for Wasm and
JavaScript. Each gave the same answers as the best version when it was tried by hand, which was
before scores had a ceiling. arm64's hasn't been tried.
