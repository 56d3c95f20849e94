# Reviews

## 2027-01-08, at 8c7e832 (after `--cast-on`)

One bug, in speed. I found no wrong chart, instruction, refusal or exit code.

### Bug: `--repeat-up` takes minutes on dotted stripes with two locks

The input is one-row stripes, with two dots that move three stitches to the left every 14 rows. The
first stitch of the top two rows is locked against its stripe. Save this as dots.py:

```python
import sys
for r in range(int(sys.argv[1])):
    row = list('.#'[r % 2] * 16)
    if r % 14 in (7, 12): row[-3 * (r // 14) % 16] = '#.'[r % 2]
    if r < 2: row[0] = 'XO'[r]
    print(''.join(row))
```

    python3 dots.py 1000 | tmp/main --repeat-up --max-run 4

**The right answer** is a chart within seconds. NOTES.md gives under a second for 300 rows of motifs.
README.md makes an exception of locked, dotted stripes, but gives those up to about 9 s for 300 rows
and 36 s for 2,000, and says that they're slowest at a limit of 2.

**What it did** was to print nothing for this long, and then a chart:

| Rows | Limit | Time |
|-|-|-|
| 300 | 3, the default | 14 s |
| 300 | 4 | 18 s |
| 600 | 4 | 79 s |
| 1,000 | 4 | 188 s |
| 2,000 | 4 | 284 s |

The last three ran side by side, on four cores. The machine isn't the reason: README.md's own slowest
picture of 300 rows (locked.txt in test/tall.sh) takes 6 to 8 s on it. Without `--repeat-up`, or
with the two locks drawn as plain stripe, the 300 rows take under 0.3 s.

Few knitters will meet this, since it took such locks every time that I saw it. But of 9,457 pictures
of 300 rows with those locks and a repeated motif of dots, 112 took over a second. And locked.txt,
drawn out to 500,000 rows, hadn't finished at the default limit when I stopped it after 400 s.

### For the owner to decide
Each of these follows NOTES.md or the ticket, so I don't count it as a bug.
- **The added ridge** (the open question in NOTES.md). `--cast-on dark examples/heart.txt` adds two
  light rows above the dark edge. So a square that needs them is one ridge taller than a square that
  doesn't, which matters when they're sewn together.
- **A dark line along the bottom can still be broken.** With `--cast-on dark`, the picture
  `....`/`.##.`/`####`/`....`/`####`/`####` gets a light stitch in its bottom row. It's marked, and
  locking the line with `X` prevents it.
- **Spaces that are drawn for light stitches are skipped without a warning,** if every row has as many
  dark ones. `#  #`/` ## `/` ## `/`#  #` is read as a dark block two stitches wide.
- **A bad color passes if a good one follows.** `--cast-on red --cast-on light` exits with 0, though
  the ticket calls any other color a bad option.

### What I tried
- About 66,000 pictures, of every width and limit and up to 5,001 rows, with and without locks,
  `--repeat-up` and each cast-on. My own knitter followed the instructions, and I checked the marks,
  the count, the place that each refusal names, and that `--cast-on` changes only the lines before
  row 1. For about 55,000 of them, a search of every mask gave the same count and yarn, or refusal.
- The cast-on lines at the end of an output page, and a doubled chart of 120,002 rows.
- 20,000 texts with stray bytes, line ends, spaces and byte-order marks, against my own parser.
- Some 45 odd command lines, a terminal, a link, a file cut short, UTF-16, closed input and output, a
  full disk, and the program's output as its input.
- For speed with `--repeat-up`, over 200,000 striped and checked pictures of about 300 rows. None
  without locks took as much as a second.
