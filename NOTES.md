# Notes

## Open questions
None.

## Rules that must always hold
1. My chart is legal. The yarns take turns, every stitch that I slip sits above its own color, no
   run is over the limit, even where one repeat meets the next, and no stitch that I locked changes.
   With `--repeat-up`, a chart is only legal if that holds however many times I repeat its rows.
2. No legal chart differs from my picture in fewer stitches.
3. I'm only told that my locks can't be knitted if no legal chart keeps them. That refusal says that
   the picture was doubled exactly when it was.
4. If I follow the written instructions, I get the chart, and the marks show just where it differs
   from my picture.
5. I cast on with the yarn that I named. The chart, its marks, its count of changes and any refusal
   are the same whichever yarn that is.
6. A picture that's drawn only in dark stitches and spaces or tabs is never charted.

## Other rules

### Reading
- Blank lines and a byte-order mark at the start are skipped, and `x` and `o` lock too. A line ends
  with LF or CR LF, and a CR by itself is refused.
- Reading stops at the picture's first mistake, which is reported without waiting for the rest.
  Spaces and tabs with no light stitch are only reported if there's no other mistake.
- If `--max-run` or `--cast-on` is given twice, only the last is read.
- Any color but `dark` or `light`, or none, is a bad option, whose message names `--cast-on`.

### Choosing the chart
- The bottom row takes whichever yarn needs fewer changes, and dark in a tie.
- Equally near charts with the same yarns are compared from the top row down, and from left to right.
  At the first stitch where they differ, the one that changes it is chosen. So changes keep to the
  top and the left, and a symmetrical picture may not give a symmetrical chart.
- A row can never be all slipped, whatever the limit, since its run would have no end.
- With `--repeat-up`, any row may change to make the join.
- No picture is refused for its height or for being slow. With `--repeat-up`, a picture 16 stitches
  wide, with or without locks, takes under a second at 300 rows and a few seconds at 1,000.
  README.md has to name any kind that's slower.

### Printing
- The chart and the instructions count knitted rows from the bottom, two to each chart row.
- For a doubled picture, the size, the count of changes, the marks, the ties and the row numbers are
  the doubled chart's, and the second line printed says why.
- The instructions are a stitch pattern, so they give no bind-off. With `--repeat-up` they end with
  "Repeat rows 1 to N for the pattern.", with no commas in N.
- The two edge stitches aren't part of the chart, and don't shorten a run across the repeat.
- The plain rows before row 1 have no numbers and aren't in the chart. With `--repeat-up` they're
  knitted once.

### Messages
- A message counts rows and stitches from the top left of the picture as it was typed. A clash
  across a join names the picture's last row and then its first.
- For each yarn, a refusal names the chart's lowest clash, and one between its top and bottom rows
  only if there's no other. "The bottom row" is the chart's, so in a doubled chart the clash may be
  in the upper copy, whose yarns are swapped.
