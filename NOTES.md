# Notes

## Open questions
- **Must the yarns take turns?** The spec says only that each row uses one yarn. Here they alternate,
  as in ordinary mosaic knitting, and "no legal chart is nearer" is about such charts. If each row
  could take either yarn, the heart in examples/ would need 8 changes and not 15, but the resting
  yarn would be carried further up the side.
- **What is beneath the bottom row?** Here it's a plain foundation in the other yarn, which isn't part
  of the picture. So the bottom row may slip stitches. If it couldn't, the heart would need 16
  changes.
- **Does the picture repeat upward too?** Here it only repeats sideways. Working the bottom row
  straight after the top one may slip a stitch over the other color, as with the rows `#...`, `####`,
  `....` and `.###`, and the printout doesn't warn of that.
- **Should the instructions say how to finish?** Here they stop after the top row, which may slip
  stitches. They could end with a plain row and a bind-off.

## Rules that must always hold
1. Every stitch that I slip sits above a stitch of its own color.
2. I never slip more stitches together than the limit, even where one repeat meets the next.
3. A stitch that I locked never changes.
4. No legal chart differs from my picture in fewer stitches.
5. I'm only told that my locks can't be knitted if no legal chart keeps them.
6. If I follow the written instructions, I get the chart, and the marks show just where it differs
   from my picture.

## Other rules
- The bottom row takes whichever yarn needs fewer changes, and dark in a tie.
- Equally near charts with the same yarns are compared from the top row down, and from left to right.
  At the first stitch where they differ, the one that changes it is chosen. So changes keep to the
  top and the left, and a symmetrical picture may not give a symmetrical chart.
- A row can never be all slipped, whatever the limit, since its run would have no end.
- The two edge stitches in the instructions aren't part of the chart, and don't shorten a run across
  the repeat.
- In a picture, blank lines, spaces, tabs and a byte-order mark at the start are skipped, and `x` and
  `o` lock too. A line ends with LF or CR LF, and a CR by itself is refused.
- Reading stops at the picture's first mistake, which is reported without waiting for the rest.
- Messages count rows and stitches from the picture's top left. The chart and the instructions count
  knitted rows from the bottom, two to each chart row.
