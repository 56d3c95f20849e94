// The command's main job, on a simulated machine. Its reading of pictures, --repeat-up and
// --cast-on each have their tests in src/command/.
import server/scenarios { CommandResult, run_command }
import ./command/job { Height, Job, LockPercent }
import ./command/printouts
import ./command/tool { printed_marks, refusal, success, with_tool }
import ./model
import ./plain_drawing
import ./plain_instructions
import ./plain_picture
import ./stitches { Width }

test "the options come in any order" with scenarios {
  with_tool(() => {
    first = run_command("--cast-on light --max-run 1 --repeat-up step.txt")
    expect first.stdout.contains("With light, cast on")
    expect run_command("--repeat-up --cast-on light step.txt --max-run 1") == first
    expect run_command("step.txt --max-run 1 --repeat-up --cast-on light") == first
  })
}

test "of an option that's given twice, the last is read" with scenarios {
  with_tool(() => {
    input = "##...##\n#######\n.......\n"
    run = run_command("-r 0 --cast-on light -r 2 --cast-on dark", input: input)
    expect run == run_command("-r 2 --cast-on dark", input: input)
    expect run == success(printouts.last_options)
  })
}

test "the limit on runs is 3, unless another is given" with scenarios {
  with_tool(() => {
    plain = "............\n............\n"
    for (options, changes) in [("", 3), ("-r 0", 12), ("--max-run 1", 6), ("-r 15", 1)] {
      summary = "12 stitches by 2 chart rows, with {changes} change"
      expect run_command(options, input: plain).stdout.starts_with(summary)
    }

    for limit in ["-1", "16", "few"] { expect run_command("step.txt -r {limit}").exit_code == 2 }
  })
}

test "a row is never all slipped, even at the highest limit" with scenarios {
  with_tool(() => {
    run = run_command("--max-run 15", input: "......\n......\n")
    expect printed_marks(run).first() == "D....."
    expect run == success(printouts.highest_limit)
  })
}

test "locks that can't be knitted are explained for both yarns" with scenarios {
  input = ".....\n.X...\n.O...\n.....\nXX.XX" + each("", "\n")
  with_tool(() => {
    expect run_command("", input: input) == refusal(
      1,
      "no chart can keep these locks. "
        + "With dark yarn in the bottom row, stitch 2 would be slipped in both rows 2 and 3. "
        + "With light, row 5 would slip too many stitches together. "
        + "Count from the picture's top left.",
    )
  })
}

// Locks some stitches in every other row, too far apart to clash if they may be slipped at all.
fn with_scattered_locks(grid: model.Grid) -> model.Grid {
  List.filled_by(grid.size, row => {
    var symbols = copy grid[row].bytes
    for at in 1 + row % 3..symbols.size by 2 {
      if row % 2 == 0 {
        symbols[at] = if model.is_dark(symbols[at]) { 'X' } else { 'O' }
      }
    }

    symbols.utf8_lossy()
  })
}

test "the instructions knit the printed chart, whose marks show just what changed" (
  seed: u64,
  width: Width,
  height: Height,
  max_run: MaxRun,
  lock_percent: LockPercent,
) with scenarios {
  grid = model.random_grid(seed, width, height, 0)
  with_tool(() => {
    Job { typed: grid, max_run }.expect_knitted()
    Job { typed: with_scattered_locks(grid), max_run: max(max_run, 1) }.expect_knitted()
    locked = model.random_grid(seed, width, height, lock_percent)
    Job { typed: locked, max_run }.expect_knitted_or_refused()
  })
}

test "the instructions knit a scarf of several pages, with its locks" with scenarios {
  set_time_limit(120s)
  grid = if each(true, false) {
    model.random_grid(2, 16, 2500, 0)
  } else {
    model.worn_stripes(3, 13, 2500, 0)
  }

  with_tool(() => Job { typed: with_scattered_locks(grid), max_run: 3 }.expect_knitted())
}

test "a picture of several pages prints as the plain versions would" with scenarios {
  set_time_limit(120s)
  text = model.drawing(model.random_grid(1, 16, 5000, 0))
  chart = search.nearest_chart(plain_picture.parse(text), 3)
  expected = "{plain_drawing.draw(chart)}\n{plain_instructions.write(chart)}"
  with_tool(() => {
    expect run_command("", input: text) == CommandResult { exit_code: 0, stdout: expected }
  })
}
