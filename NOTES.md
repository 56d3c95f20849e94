# Notes

## Open questions
None.

## Rules that must always hold
1. Every stitch that I slip sits above a stitch of its own color.
2. I never slip more stitches together than the limit, even where one repeat meets the next.
3. A stitch that I locked never changes.
4. No legal chart differs from my picture in fewer stitches.
5. I'm only told that my locks can't be knitted if no legal chart keeps them.
6. If I follow the written instructions, I get the chart, and the marks show just where it differs
   from my picture.

With `--repeat-up`, these take the place of 4 and 5:

7. However many times I repeat the rows, the yarns take turns, every stitch that I slip sits above
   its own color, no run is over the limit, and no locked stitch changes.
8. No chart that repeats upward differs from my picture in fewer stitches.
9. I'm only told that my locks can't be knitted if no repeating chart keeps them.

With `--cast-on`, these hold as well:

10. I cast on with the yarn that I named.
11. The chart, its marks and its count of changes are the same whichever yarn I cast on with.

With any options:

12. A refusal of my locks says that the picture was doubled exactly when it was.
13. A picture that's drawn only in dark stitches and spaces or tabs is never charted.

## Other rules
- The yarns must take turns, a chart row each.
- The bottom row may slip stitches. It sits on a plain foundation, which isn't part of the picture,
  and is in the other yarn unless `--cast-on` names the bottom row's own.
- The instructions are a stitch pattern, so they give no bind-off.
- The bottom row takes whichever yarn needs fewer changes, and dark in a tie.
- Equally near charts with the same yarns are compared from the top row down, and from left to right.
  At the first stitch where they differ, the one that changes it is chosen. So changes keep to the
  top and the left, and a symmetrical picture may not give a symmetrical chart.
- A row can never be all slipped, whatever the limit, since its run would have no end.
- The two edge stitches in the instructions aren't part of the chart, and don't shorten a run across
  the repeat.
- In a picture, blank lines and a byte-order mark at the start are skipped, and `x` and `o` lock
  too. A line ends with LF or CR LF, and a CR by itself is refused.
- Spaces and tabs with no light stitch are only reported if the picture has no other mistake.
- Reading stops at the picture's first mistake, which is reported without waiting for the rest.
- Messages count rows and stitches from the picture's top left. The chart and the instructions count
  knitted rows from the bottom, two to each chart row.

## Other rules of `--repeat-up`
- Only with this option is the bottom row also worked straight after the top row. Any row may change
  to make that join, and ties go as above.
- A picture with an odd number of rows, even one, is charted twice, one copy above the other. The
  copies may be changed differently, and the locks hold in both. The size, the count of changes, the
  marks, the ties and the row numbers are the doubled chart's, and the second line printed says why.
- The instructions end with "Repeat rows 1 to N for the pattern.", with no commas in N.
- A refusal counts rows in the picture as it was typed. A clash across a join names the picture's
  last row and then its first.
- For each yarn, a refusal names the chart's lowest clash, and one between its top and bottom rows
  only if there's no other. "The bottom row" is the chart's, so in a doubled chart the clash may be
  in the upper copy, whose yarns are swapped.
- No picture is refused for its height or for being slow, and the answer is never an approximation.
  A picture 16 stitches wide, with or without locks, takes under a second at 300 rows and a few
  seconds at 1,000. README.md has to name any kind that's slower.

## Other rules of `--cast-on`
- COLOR is just `dark` or `light`. Anything else, or nothing, is a bad option, whose message names
  `--cast-on`. If it's given twice, only the last is read, as with `--max-run`.
- Naming the yarn that would have been chosen anyway changes nothing that's printed.
- Naming the bottom row's own yarn changes the color in the cast-on line. Only if that row slips a
  stitch does one more line follow it, for the two plain rows in the other yarn. It's never refused.
- Those two rows have no numbers and aren't in the chart. With `--repeat-up` they're knitted once.
- A refusal of the locks is the same with the option as without it.
