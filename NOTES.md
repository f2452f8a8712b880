# Notes

## Open questions
None.

## Rules that must always hold
"By default" means at the default threshold, with no ignored areas, edge tolerance or panel. With a
panel, rules 2, 4 and 12 are about the pixels and windows inside it. Rule 1 is about the whole images.

1. Identical images get a perfect score and no regions, and no others get that score. So images that
   differ only outside my panel score just below 1.
2. Every pixel belongs to some window, even at an edge or in an image that is smaller than a window.
3. The vector code's window sums are exactly those of a plain version that visits one window at a
   time, and the scores differ only by rounding.
4. Every window that falls below my threshold is inside a box, unless my edge tolerance excuses it.
   No box is larger than its flagged windows or reaches outside the image. A threshold of 1 flags
   every difference outside my ignored areas.
5. By default, one faintly different pixel in a chart of at least 8x8 never fails my test, and one
   that flips between black and white always does.
6. A comparison that makes no sense, such as one of different sizes, is refused and never passes. So
   is a panel that's wholly ignored, after all the other refusals.
7. By default, a window whose mean moves by 9 gray levels or more is always inside a box, whatever
   else has changed.
8. By default, when every pixel moves up by the same amount, or every pixel down, and that's 8 levels
   or fewer, my test passes.
9. A dark theme is judged as a light one is: turning both images into their negatives changes neither
   the boxes nor the scores, rounding aside.
10. Whatever the after image shows inside my ignored areas, I get the same regions.
11. Raising the edge tolerance never flags a window that wasn't flagged before.
12. At the default threshold and any tolerance, a pixel outside my ignored areas that flips between
    black and white is always boxed. So is a window clear of them whose mean moves by 9 levels or more.
13. Whatever either image shows outside my panel, I get the same regions, and no box reaches outside it.
14. A panel that's the whole of a nonempty image gives the same answer as no panel.
15. At the default threshold and with no tolerance, a pixel that moves by 69 levels or more is always
    boxed, whatever surrounds it, if it's in my panel, if any, and outside my ignored areas.
16. No window scores higher than its similarity (its factor for brightness times that for contrast and
    structure), rounding aside. So no change that its similarity alone would box goes unboxed.

## Other rules
- A window's brightness factor is 3600 / (3600 + d * d), where d is how far its mean moved, unrounded.
- A threshold that isn't from 0.1 to 1 is refused, even for identical or empty images.
- Two empty images of the same width and height are identical. A 0x2 and a 0x3 differ in size.
- An image or a panel narrower or shorter than 8 pixels isn't padded, so one faint pixel weighs more,
  and may be flagged at the default threshold. In a 100x1 image, one that moves by 4 levels is.
- Regions whose boxes have the same top are listed by their leftmost window on that row.
- A bad threshold is refused before different sizes are.
- An ignored area or a panel that's both empty and outside the image is refused as empty.
- A report writes its count of excused windows with commas, like its count of regions: "17,949".
