# Notes

## Open questions
None.

## Rules that must always hold
A pixel or a window is *judged* if it's inside my panel, if I name one, and clear of my ignored areas.
"By default" means at the default threshold, with no ignored areas, edge tolerance or panel.

1. Identical images get a perfect score and no regions, and no others get that score, even if they
   differ only in my ignored areas or outside my panel.
2. Every pixel of my panel, or else of the image, belongs to one of its windows, even at an edge or if
   it's smaller than a window.
3. The vector code's window sums are exactly those of a plain version that visits one window at a
   time, and the scores differ only by rounding.
4. Every window of my panel, or else of the image, that falls below my threshold is inside a box,
   unless my edge tolerance excuses it. No box is larger than its flagged windows, or reaches outside
   the image or my panel.
5. No window scores higher than its similarity, rounding aside. So no change that its similarity alone
   would box goes unboxed.
6. A judged pixel is always boxed, whatever surrounds it, if it:
   - changes at all, at a threshold of 1.
   - moves by 69 gray levels or more, at the default threshold and with no tolerance.
   - flips between black and white, at the default threshold and any tolerance.
7. A judged window whose mean moves by 9 levels or more is always inside a box, at the default
   threshold and any tolerance, whatever else has changed.
8. By default, my test passes if just one pixel is faintly different in a chart of at least 8x8. It
   also passes if every pixel moves up by the same amount, or every pixel down, and that's 8 levels or
   fewer.
9. A dark theme is judged as a light one is: turning both images into their negatives changes neither
   the boxes nor the scores, rounding aside.
10. I get the same regions whatever the after image shows inside my ignored areas, and whatever either
    image shows outside my panel.
11. A panel that's the whole of a nonempty image gives the same answer as no panel.
12. Raising the edge tolerance never flags a window that wasn't flagged before.
13. A comparison that makes no sense, such as one of different sizes, is refused and never passes. So
    is a panel that's wholly ignored, after all the other refusals.

## Other rules
- Two empty images of the same width and height are identical. A 0x2 and a 0x3 differ in size.
- Regions whose boxes have the same top are listed by their leftmost window on that row.
- An ignored area that's both empty and outside the image is refused as empty.
- A report writes its counts of regions and of excused windows with commas: "17,949".
