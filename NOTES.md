# Notes

## Open questions
- Should a faint wash over pure black count as a change? Standard structural similarity judges
  brightness by ratio, so it flags a whole area that goes from 0 to 1, and lets a blank area go from
  255 to 215. SPEC.md asks for structural similarity, so the formula is the standard one.

## Rules that must always hold
1. Identical images get a perfect score and no regions, and no others get that score.
2. Every pixel belongs to some window, even at an edge or in an image that is smaller than a window.
3. The vector code's window sums are exactly those of a plain version that visits one window at a
   time, and the scores differ only by rounding.
4. Every window that falls below my threshold is inside a box, and no box is larger than its windows
   or reaches outside the image. A threshold of 1 flags every difference.
5. By default, one faintly different pixel in a chart never fails my test, and one that flips between
   black and white always does.
6. A comparison that makes no sense, such as one of different sizes, is refused and never passes.

## Other rules
- Two empty images of the same width and height are identical. A 0x2 and a 0x3 differ in size.
- In an image narrower or shorter than 8 pixels, one faint pixel weighs more, and may be flagged by
  default. A 1x1 image that goes from 0 to 1 is.
- Regions whose boxes have the same top are listed by their leftmost window on that row.
