# Notes

## Open questions
- Should a faint wash over pure black count as a change? Standard structural similarity judges
  brightness by ratio, so it flags a whole area that goes from 0 to 1, and lets a blank area go from
  255 to 215. SPEC.md asks for structural similarity, so the formula is the standard one. The
  alternative is to also flag a window whose mean moves by some number of levels, and to excuse one
  whose pixels all move by less.
- Should a bar in the wrong shade fail by default? For the same reason, bars of level 110 on white
  pass as anything from 90 to 130, so two series with close shades could swap unnoticed. The
  alternative is that limit on the mean, or a higher default, which would pass fewer faint pixels.
- Should one faint pixel pass in an image that's narrower or shorter than 8 pixels, such as a
  sparkline? The window shrinks, so by default a pixel on a flat background may move by 7 levels at
  100x6, by 2 at 100x1, and not always by 1 at 1x1. The alternative is to pad such an image to 8x8.
- Should a threshold of 0 or less be refused? It's accepted, since a window can score that low. But
  someone who means "no tolerance" by 0 gets a test that lets white turn black, and at -1 nothing is
  ever flagged.

## Rules that must always hold
1. Identical images get a perfect score and no regions, and no others get that score.
2. Every pixel belongs to some window, even at an edge or in an image that is smaller than a window.
3. The vector code's window sums are exactly those of a plain version that visits one window at a
   time, and the scores differ only by rounding.
4. Every window that falls below my threshold is inside a box, and no box is larger than its windows
   or reaches outside the image. A threshold of 1 flags every difference.
5. By default, one faintly different pixel in a chart of at least 8x8 never fails my test, and one
   that flips between black and white always does.
6. A comparison that makes no sense, such as one of different sizes, is refused and never passes.

## Other rules
- Two empty images of the same width and height are identical. A 0x2 and a 0x3 differ in size.
- In an image narrower or shorter than 8 pixels, one faint pixel weighs more, and may be flagged by
  default. A 1x1 image that goes from 0 to 1 is.
- Regions whose boxes have the same top are listed by their leftmost window on that row.
