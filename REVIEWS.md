# Reviews

## 2027-01-08, at 8c7e832 (after `--cast-on`)

One bug, in speed. I found no wrong chart, instruction, refusal or exit code.

### Bug: `--repeat-up` takes minutes on dotted stripes with two locks

The input is one-row stripes, with two dots that move three stitches to the left every 14 rows. The
first stitch of the top two rows is locked against its stripe. Save this as dots.py:

```python
import sys
for r in range(int(sys.argv[1])):
    row = list('.#'[r % 2] * 16)
    if r % 14 in (7, 12): row[-3 * (r // 14) % 16] = '#.'[r % 2]
    if r < 2: row[0] = 'XO'[r]
    print(''.join(row))
```

    python3 dots.py 1000 | tmp/main --repeat-up --max-run 4

**The right answer** is a chart within seconds. NOTES.md gives under a second for 300 rows of motifs.
README.md makes an exception of locked, dotted stripes, but gives those up to about 9 s for 300 rows
and 36 s for 2,000, and says that they're slowest at a limit of 2.

**What it did** was to print nothing for this long, and then a chart:

| Rows | Limit | Time |
|-|-|-|
| 300 | 3, the default | 14 s |
| 300 | 4 | 18 s |
| 600 | 4 | 79 s |
| 1,000 | 4 | 188 s |
| 2,000 | 4 | 284 s |

The last three ran side by side, on four cores. The machine isn't the reason: README.md's own slowest
picture of 300 rows (locked.txt in test/tall.sh) takes 6 to 8 s on it. Without `--repeat-up`, or
with the two locks drawn as plain stripe, the 300 rows take under 0.3 s.

Few knitters will meet this, since it took such locks every time that I saw it. But of 9,457 pictures
of 300 rows with those locks and a repeated motif of dots, 112 took over a second. And locked.txt,
drawn out to 500,000 rows, hadn't finished at the default limit when I stopped it after 400 s.

### For the owner to decide
Each of these follows NOTES.md or the ticket, so I don't count it as a bug.
- **The added ridge** (the open question in NOTES.md). `--cast-on dark examples/heart.txt` adds two
  light rows above the dark edge. So a square that needs them is one ridge taller than a square that
  doesn't, which matters when they're sewn together.
- **A dark line along the bottom can still be broken.** With `--cast-on dark`, the picture
  `....`/`.##.`/`####`/`....`/`####`/`####` gets a light stitch in its bottom row. It's marked, and
  locking the line with `X` prevents it.
- **Spaces that are drawn for light stitches are skipped without a warning,** if every row has as many
  dark ones. `#  #`/` ## `/` ## `/`#  #` is read as a dark block two stitches wide.
- **A bad color passes if a good one follows.** `--cast-on red --cast-on light` exits with 0, though
  the ticket calls any other color a bad option.

### What I tried
- About 66,000 pictures, of every width and limit and up to 5,001 rows, with and without locks,
  `--repeat-up` and each cast-on. My own knitter followed the instructions, and I checked the marks,
  the count, the place that each refusal names, and that `--cast-on` changes only the lines before
  row 1. For about 55,000 of them, a search of every mask gave the same count and yarn, or refusal.
- The cast-on lines at the end of an output page, and a doubled chart of 120,002 rows.
- 20,000 texts with stray bytes, line ends, spaces and byte-order marks, against my own parser.
- Some 45 odd command lines, a terminal, a link, a file cut short, UTF-16, closed input and output, a
  full disk, and the program's output as its input.
- For speed with `--repeat-up`, over 200,000 striped and checked pictures of about 300 rows. None
  without locks took as much as a second.

## 2027-01-08, at 1f0e105 (a second look at the same code)

No new kind of bug, and no wrong chart, instruction, refusal or exit code. But the bug above is still
there, and is both slower and easier to meet than that review found.

### Bug: `--repeat-up` takes over a minute on under 300 rows, just for locking the motif

The input is one-row stripes with a slanting line of dashes, each two rows tall. The dashes are
locked and nothing else is, as a knitter might do to keep a motif. Save this as dashes.py:

```python
import sys
for r in range(int(sys.argv[1])):
    row = list('.#'[r % 2] * 16)
    if r % 6 in (1, 2): row[r // 6 % 16] = 'XO'[r % 2]
    print(''.join(row))
```

    python3 dashes.py 290 | tmp/main --repeat-up

**The right answer** is a chart within seconds. NOTES.md gives under a second for 300 rows of motifs,
and README.md up to about 9 s for its slowest kind.

**What it did,** at the default limit, was to print nothing for this long, and then a chart:

| Rows | Time |
|-|-|
| 98 | 6 s |
| 128 | 16 s |
| 288 | 0.08 s |
| 290 | 96 s |
| 300 | 0.1 s |
| 302 | 68 s |

The 98 and the 290 ran alone, and the rest beside other runs. Of the even heights from 290 to 312, the
four that end halfway through a dash took over a minute, and the others about 0.1 s. Without
`--repeat-up`, or with the dashes unlocked, the 290 rows take 0.01 s. Of 672 such pictures of 128 or
300 rows, with other spacings and slants and with one dash or all of them locked, 106 took over a
second.

### For the owner to decide
Both follow NOTES.md, so I don't count them as bugs.
- **A refusal doesn't say that the picture was doubled, and can then read as false.** With
  `--repeat-up`, `.##.`/`....`/`XXXX` gets "With dark yarn in the bottom row, row 3 would slip too many
  stitches together". But row 3 is the bottom row, and all dark. The clash is in an upper copy that
  the message never mentions. Adding a row of `....` on top gives a chart with no changes, but the
  advice to add or drop a row is only printed when there's a chart. Any odd number of rows with a
  locked solid line is refused, and such a line is what the review above suggests for blanket squares.
- **A small lock can cost the whole design, and only the count and the marks show it.** 288 rows of
  dashes.py get 48 changes with the dashes unlocked, and 2,256 with them locked. That's about half of
  the stitches, and the stripes come out running upward. Nothing says that the locks ruled out the
  better yarn for the bottom row.

### What I tried
- About 12,000 pictures of up to 4,098 rows, with locks at the join and near row 512, through a
  release build and `stet build`'s, which agreed. So did 278 runs under valgrind.
  - Each of the 4,300 refusals named the lowest clash, and the join only if there was no other.
  - My own knitter followed the other 8,000. Each chart, given back as a picture, needed no change.
  - For 6,000, the count stayed the same with the picture mirrored, upside down, shifted around the
    repeat and in swapped colors.
- A doubled chart of 10,000,002 rows, for its row numbers and columns.
- Output of 20 pages to slow and nonblocking pipes, sockets and terminals, stopped and continued
  meanwhile. Also appended to its own input, past a limit on file size, on one core, on a small stack,
  and 300 times over.
- Input from a named pipe, a nonblocking pipe and a file that was partly read, and a dozen odd file
  names.
- For speed, a search that kept altering the slowest picture so far, over about 470,000 runs of up to
  about 300 rows, odd heights included. It found nothing over 0.05 s without locks, nor with two locks
  and no `--repeat-up`.
