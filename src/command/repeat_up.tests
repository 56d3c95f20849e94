// The command with --repeat-up.
import server/scenarios { run_command }
import ../model
import ../stitches { MaxRun, Width }
import ./job { Height, Job, LockPercent }
import ./printouts
import ./tool { printed_marks, refusal, success, with_tool }

test "the help shows --repeat-up, which takes no value" with scenarios {
  with_tool(() => {
    expect run_command("--help").stdout.contains("--repeat-up")
    expect run_command("--repeat-up=2 step.txt").exit_code == 2
    expect run_command("--repeat-up step.txt").exit_code == 0
  })
}

test "a top row gives way to the bottom one" with scenarios {
  with_tool(() => {
    run = run_command("--repeat-up", input: "#...\n####\n....\n.###\n")
    expect printed_marks(run).last() == "L..."
    expect run == success(printouts.top_gives_way)
  })
}

test "a lock in the top row makes the bottom one give way" with scenarios {
  with_tool(() => {
    run = run_command("--repeat-up", input: "X...\n####\n....\n.###\n")
    expect printed_marks(run).first() == "D###"
    expect run == success(printouts.bottom_gives_way)
  })
}

test "the join can change which yarn starts" with scenarios {
  with_tool(() => {
    run = run_command("--repeat-up", input: "###.\n#.#.\n.#..\n.#..\n")
    expect run.stdout.contains("Row 1 (RS, light)")
    expect run == success(printouts.light_starts)
  })
}

test "the limit on runs holds in a chart that repeats" with scenarios {
  with_tool(() => {
    run = run_command("--repeat-up --max-run 2", input: ".#####\n.##..#\n.....#\n.#.##.\n")
    expect not run.stdout.contains("sl3")
    expect run == success(printouts.repeat_of_short_runs)
  })
}

test "a tile of the full width, from a file" with scenarios {
  tile = """
    ##..##..##..##..
    .##..##..##..###
    ..##..X#..##..##
    #..##..##..##..#
    ####....####.O..
    ..####....####..
    """

  with_tool(files: [("tile.txt", tile)], () => {
    run = run_command("--repeat-up --max-run 2 tile.txt")
    expect run.stdout.starts_with("16 stitches by 6 chart rows")
    expect run == success(printouts.full_tile)
  })
}

test "an odd number of rows is charted twice" with scenarios {
  with_tool(() => {
    run = run_command("--repeat-up", input: "#...#...\n.#.#.#.#\n..#...#.\n")
    expect run.stdout.starts_with("8 stitches by 6 chart rows")
    expect run == success(printouts.doubled)
  })
}

test "even one row is charted twice, and its copies may differ" with scenarios {
  with_tool(() => {
    lines = run_command("--repeat-up", input: "#.").stdout.lines()
    expect lines[0] == "2 stitches by 2 chart rows, with 0 changes."
    expect lines[1].starts_with("The picture has an odd number of rows")
    expect printed_marks(run_command("--repeat-up", input: "##")) == ["##", "L#"]
  })
}

test "the instructions of a chart that repeats can be knitted again and again" (
  seed: u64,
  width: Width,
  height: Height,
  max_run: MaxRun,
  lock_percent: LockPercent,
) with scenarios {
  with_tool(() => {
    unlocked = model.random_grid(seed, width, height, 0)
    Job { typed: unlocked, max_run, repeats: true }.expect_knitted()
    locked = model.random_grid(seed, width, height, lock_percent)
    Job { typed: locked, max_run, repeats: true }.expect_knitted_or_refused()
  })
}

test "locks that can't be repeated are explained in the rows that were typed" with scenarios {
  (input, dark, light) = each(
    (
      "X...\n..X.\n..O.\nO...\n",
      "1 would be slipped in both rows 4 and 1",
      "3 would be slipped in both rows 2 and 3",
    ),
    (
      "....\n.X..\n.O..\n",
      "2 would be slipped in both rows 2 and 3",
      "2 would be slipped in both rows 2 and 3",
    ),
    (
      "X..\n...\nO..\n",
      "1 would be slipped in both rows 3 and 1",
      "1 would be slipped in both rows 3 and 1",
    ),
  )

  note = if input.lines().size == 3 { model.doubled_refusal_note } else { "" }
  with_tool(() => {
    expect run_command("", input: input).exit_code == 0
    expect run_command("--repeat-up", input: input) == refusal(
      1,
      "no chart can keep these locks. With dark yarn in the bottom row, stitch {dark}. "
        + "With light, stitch {light}. Count from the picture's top left.{note}",
    )
  })
}

test "a refusal says so if the picture was doubled" with scenarios {
  with_tool(() => {
    expect run_command("--repeat-up", input: ".##.\n....\nXXXX\n") == refusal(
      1,
      "no chart can keep these locks. "
        + "With dark yarn in the bottom row, row 3 would slip too many stitches together. "
        + "With light, row 3 would slip too many stitches together. "
        + "Count from the picture's top left.{model.doubled_refusal_note}",
    )

    one_more = run_command("--repeat-up", input: "....\n.##.\n....\nXXXX\n")
    expect one_more.stdout.starts_with("4 stitches by 4 chart rows, with 0 changes.")
  })
}

test "a refusal speaks of doubling just when the chart would have had twice the rows" (
  seed: u64,
  width: Width,
  height: Height,
  max_run: MaxRun,
) with scenarios {
  with_tool(() => {
    for options in ["", "--cast-on dark", "--repeat-up", "--repeat-up --cast-on light"] {
      input = model.drawing(model.random_grid(seed, width, height, 60))
      locked = run_command("-r {max_run} {options}", input: input)
      if locked.exit_code == 0 { continue }

      unlocked =
        run_command("-r {max_run} {options}", input: input.replace("X", "#").replace("O", "."))
      note = if unlocked.stdout.contains(" by {2 * height} chart rows") {
        model.doubled_refusal_note
      } else {
        ""
      }

      expect locked.exit_code == 1 and locked.stdout == ""
      expect locked.stderr.ends_with("Count from the picture's top left.{note}\n")
      expect locked.stderr.count("odd number") == note.count("odd number")
    }
  })
}
