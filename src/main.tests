// These tests run the real main on a simulated machine.
import server/scenarios { CommandResult, run_command, start_command }
import ./command/job { Job }
import ./command/printouts
import ./command/tool { printed_marks, refusal, success, with_tool }
import ./model
import ./plain_drawing
import ./plain_instructions
import ./plain_picture
import ./stitches { Width }

test "the picture comes from a file or from standard input" with scenarios {
  with_tool(() => {
    from_file = run_command("step.txt")
    expect from_file.exit_code == 0
    expect run_command("", input: "##..\n#...\n") == from_file
    expect run_command("-", input: "##..\n#...\n") == from_file
  })
}

test "a picture that can't be read is refused" with scenarios {
  with_tool(() => {
    expect run_command("x") == refusal(2, "\"x\": no such file or folder")
    expect run_command("", input: "") == refusal(2, "the picture has no stitches")
    expect run_command("", input: "#".repeat(17)) == refusal(2, "line 1 has more than 16 stitches")
    expect run_command("", input: "##\n#")
      == refusal(2, "line 2 has 1 stitch, but the lines above have 2")
    expect run_command("", input: "#?") == refusal(
      2,
      "line 1, column 2: a stitch is # (dark), . (light), X (locked dark) or O (locked light)",
    )
  })
}

test "a picture of dark stitches and spaces or tabs is refused" with scenarios {
  refused = refusal(
    2,
    "the picture has spaces or tabs but no light stitches: draw each light stitch as a dot",
  )

  with_tool(files: [("bands.txt", "XXXX\n\t\t\t\n####\n")], () => {
    expect run_command("", input: "#  #\n ## \n ## \n#  #\n") == refused
    expect run_command("--repeat-up bands.txt") == refused
    expect run_command("", input: "#  #\n ###\n")
      == refusal(2, "line 2 has 3 stitches, but the lines above have 2")
  })
}

test "a mistake that's typed at a terminal is reported at once" with scenarios {
  with_tool(() => {
    tool = start_command("", has_terminal: true)
    tool.type_text("##\r#\r")
    expect tool.wait_for_exit(10s) == 2
  })
}

test "a line with no end is refused, and not kept" with scenarios {
  symbol = each("\u{0}", "#")
  with_tool(() => {
    tool = start_command("")
    tool.type_text(symbol.repeat(1000))
    expect tool.wait_for_exit(10s) == 2
  })
}

test "the limit on runs is 3, unless another is given" with scenarios {
  with_tool(() => {
    plain = "............\n............\n"
    for (options, changes) in [("", 3), ("-r 0", 12), ("--max-run 1", 6), ("-r 15", 1)] {
      summary = "12 stitches by 2 chart rows, with {changes} change"
      expect run_command(options, input: plain).stdout.starts_with(summary)
    }

    for limit in ["-1", "16", "few"] { expect run_command("step.txt -r {limit}").exit_code == 2 }
  })
}

test "locks that can't be knitted are explained for both yarns" with scenarios {
  with_tool(() => {
    expect run_command("", input: ".....\n.X...\n.O...\n.....\nXX.XX") == refusal(
      1,
      "no chart can keep these locks. "
        + "With dark yarn in the bottom row, stitch 2 would be slipped in both rows 2 and 3. "
        + "With light, row 5 would slip too many stitches together. "
        + "Count from the picture's top left.",
    )
  })
}

type Height = Int where 1 <= it <= 12

const mistakes: List<Text> = ["?", "é", "\r ", "#", "#".repeat(16)]

test "a bad picture is refused without waiting for the rest of it" (
  seed: u64,
  width: Width,
  height: Height,
  place: u8,
  which: u8,
) with scenarios {
  tidy = model.drawing(model.random_grid(seed, width, height + 1, 20))
  at = place % (tidy.size + 1)
  text = "{tidy[..at]}{mistakes[which % mistakes.size]}{tidy[at..]}\n"
  with_tool(() => {
    tool = start_command("")
    tool.type_text(text)
    expect tool.wait_for_exit(10s) == 2
    expect tool.stdout() == "" and tool.stderr() == run_command("", input: text).stderr
  })
}

// Locks some stitches in every other row, too far apart to clash if they may be slipped at all.
fn with_scattered_locks(grid: model.Grid) -> model.Grid {
  List.filled_by(grid.size, row => {
    var symbols = copy grid[row].bytes
    for at in 1 + row % 3..symbols.size by 2 {
      if row % 2 == 0 {
        symbols[at] = if model.is_dark(symbols[at]) { 'X' } else { 'O' }
      }
    }

    symbols.utf8_lossy()
  })
}

type LockPercent = Int where 0 <= it <= 30

test "the instructions knit the printed chart, whose marks show just what changed" (
  seed: u64,
  width: Width,
  height: Height,
  max_run: MaxRun,
  lock_percent: LockPercent,
) with scenarios {
  grid = model.random_grid(seed, width, height, 0)
  with_tool(() => {
    Job { typed: grid, max_run }.expect_knitted()
    Job { typed: with_scattered_locks(grid), max_run: max(max_run, 1) }.expect_knitted()
    locked = model.random_grid(seed, width, height, lock_percent)
    Job { typed: locked, max_run }.expect_knitted_or_refused()
  })
}

test "the instructions of a chart that repeats can be knitted again and again" (
  seed: u64,
  width: Width,
  height: Height,
  max_run: MaxRun,
  lock_percent: LockPercent,
) with scenarios {
  with_tool(() => {
    unlocked = model.random_grid(seed, width, height, 0)
    Job { typed: unlocked, max_run, repeats: true }.expect_knitted()
    locked = model.random_grid(seed, width, height, lock_percent)
    Job { typed: locked, max_run, repeats: true }.expect_knitted_or_refused()
  })
}

test "the instructions knit the chart from a cast-on in either yarn" (
  seed: u64,
  width: Width,
  height: Height,
  max_run: MaxRun,
  repeats: Bool,
) with scenarios {
  grid = model.random_grid(seed, width, height, 0)
  with_tool(() => {
    for cast_on in Color.all {
      Job { typed: grid, max_run, repeats, cast_on }.expect_knitted()
    }
  })
}

test "--cast-on changes nothing but the rows before row 1" (
  seed: u64,
  width: Width,
  height: Height,
  max_run: MaxRun,
  lock_percent: LockPercent,
  repeats: Bool,
) with scenarios {
  job = Job { typed: model.random_grid(seed, width, height, lock_percent), max_run, repeats }
  with_tool(() => {
    usual = job.run()
    for yarn in Color.all {
      named = Job { ..job, cast_on: yarn }.run()
      if usual.exit_code != 0 or usual.stdout.contains("With {yarn.name}, cast on") {
        expect named == usual
        continue
      }

      other = yarn.other().name
      var expected = usual.stdout.replace("With {other}, cast on", "With {yarn.name}, cast on")
      if not usual.stdout.contains("Row 1 (RS, {yarn.name}): knit.") {
        ridge =
          "With {other}, knit two rows (RS, then WS), so that row 1 has {other} stitches to slip."
        expected = expected.replace("Knit one row (WS).", "Knit one row (WS).\n{ridge}")
      }

      expect named == CommandResult { exit_code: 0, stdout: expected }
    }
  })
}

test "the instructions knit a scarf of several pages, with its locks" with scenarios {
  set_time_limit(120s)
  grid = if each(true, false) {
    model.random_grid(2, 16, 2500, 0)
  } else {
    model.worn_stripes(3, 13, 2500, 0)
  }

  with_tool(() => Job { typed: with_scattered_locks(grid), max_run: 3 }.expect_knitted())
}

test "a picture of several pages prints as the plain versions would" with scenarios {
  set_time_limit(120s)
  text = model.drawing(model.random_grid(1, 16, 5000, 0))
  chart = search.nearest_chart(plain_picture.parse(text), 3)
  expected = "{plain_drawing.draw(chart)}\n{plain_instructions.write(chart)}"
  with_tool(() => {
    expect run_command("", input: text) == CommandResult { exit_code: 0, stdout: expected }
  })
}

test "the help shows --repeat-up, which takes no value" with scenarios {
  with_tool(() => {
    expect run_command("--help").stdout.contains("--repeat-up")
    expect run_command("--repeat-up=2 step.txt").exit_code == 2
    expect run_command("--repeat-up step.txt").exit_code == 0
  })
}

test "the help shows --cast-on, which takes dark or light" with scenarios {
  with_tool(() => {
    expect run_command("--help").stdout.contains("--cast-on COLOR")
    for rest in ["", " red", " Dark", "=", " --repeat-up", " step.txt"] {
      run = run_command("--cast-on{rest}", input: "#.\n")
      expect run.exit_code == 2 and run.stdout == "" and run.stderr.contains("--cast-on")
    }
  })
}

test "the options come in any order" with scenarios {
  with_tool(() => {
    first = run_command("--cast-on light --max-run 1 --repeat-up step.txt")
    expect first.stdout.contains("With light, cast on")
    expect run_command("--repeat-up --cast-on light step.txt --max-run 1") == first
    expect run_command("step.txt --max-run 1 --repeat-up --cast-on light") == first
  })
}

test "even one row is charted twice, and its copies may differ" with scenarios {
  with_tool(() => {
    lines = run_command("--repeat-up", input: "#.").stdout.lines()
    expect lines[0] == "2 stitches by 2 chart rows, with 0 changes."
    expect lines[1].starts_with("The picture has an odd number of rows")
    expect printed_marks(run_command("--repeat-up", input: "##")) == ["##", "L#"]
  })
}

test "locks that can't be repeated are explained in the rows that were typed" with scenarios {
  (input, dark, light) = each(
    (
      "X...\n..X.\n..O.\nO...\n",
      "1 would be slipped in both rows 4 and 1",
      "3 would be slipped in both rows 2 and 3",
    ),
    (
      "....\n.X..\n.O..\n",
      "2 would be slipped in both rows 2 and 3",
      "2 would be slipped in both rows 2 and 3",
    ),
    (
      "X..\n...\nO..\n",
      "1 would be slipped in both rows 3 and 1",
      "1 would be slipped in both rows 3 and 1",
    ),
  )

  note = if input.lines().size == 3 { model.doubling_note } else { "" }
  with_tool(() => {
    expect run_command("", input: input).exit_code == 0
    expect run_command("--repeat-up", input: input) == refusal(
      1,
      "no chart can keep these locks. With dark yarn in the bottom row, stitch {dark}. "
        + "With light, stitch {light}. Count from the picture's top left.{note}",
    )
  })
}

test "a refusal says so if the picture was doubled" with scenarios {
  with_tool(() => {
    expect run_command("--repeat-up", input: ".##.\n....\nXXXX\n") == refusal(
      1,
      "no chart can keep these locks. "
        + "With dark yarn in the bottom row, row 3 would slip too many stitches together. "
        + "With light, row 3 would slip too many stitches together. "
        + "Count from the picture's top left.{model.doubling_note}",
    )

    one_more = run_command("--repeat-up", input: "....\n.##.\n....\nXXXX\n")
    expect one_more.stdout.starts_with("4 stitches by 4 chart rows, with 0 changes.")
  })
}

test "a refusal speaks of doubling just when the chart would have had twice the rows" (
  seed: u64,
  width: Width,
  height: Height,
  max_run: MaxRun,
) with scenarios {
  with_tool(() => {
    for options in ["", "--cast-on dark", "--repeat-up", "--repeat-up --cast-on light"] {
      input = model.drawing(model.random_grid(seed, width, height, 60))
      locked = run_command("-r {max_run} {options}", input: input)
      if locked.exit_code == 0 { continue }

      unlocked =
        run_command("-r {max_run} {options}", input: input.replace("X", "#").replace("O", "."))
      note = if unlocked.stdout.contains(" by {2 * height} chart rows") {
        model.doubling_note
      } else {
        ""
      }

      expect locked.exit_code == 1 and locked.stdout == ""
      expect locked.stderr.ends_with("Count from the picture's top left.{note}\n")
      expect locked.stderr.count("odd number") == note.count("odd number")
    }
  })
}

test "a top row gives way to the bottom one" with scenarios {
  with_tool(() => {
    run = run_command("--repeat-up", input: "#...\n####\n....\n.###\n")
    expect printed_marks(run).last() == "L..."
    expect run == success(printouts.top_gives_way)
  })
}

test "a lock in the top row makes the bottom one give way" with scenarios {
  with_tool(() => {
    run = run_command("--repeat-up", input: "X...\n####\n....\n.###\n")
    expect printed_marks(run).first() == "D###"
    expect run == success(printouts.bottom_gives_way)
  })
}

test "the join can change which yarn starts" with scenarios {
  with_tool(() => {
    run = run_command("--repeat-up", input: "###.\n#.#.\n.#..\n.#..\n")
    expect run.stdout.contains("Row 1 (RS, light)")
    expect run == success(printouts.light_starts)
  })
}

test "the limit on runs holds in a chart that repeats" with scenarios {
  with_tool(() => {
    run = run_command("--repeat-up --max-run 2", input: ".#####\n.##..#\n.....#\n.#.##.\n")
    expect not run.stdout.contains("sl3")
    expect run == success(printouts.repeat_of_short_runs)
  })
}

test "an odd number of rows is charted twice" with scenarios {
  with_tool(() => {
    run = run_command("--repeat-up", input: "#...#...\n.#.#.#.#\n..#...#.\n")
    expect run.stdout.starts_with("8 stitches by 6 chart rows")
    expect run == success(printouts.doubled)
  })
}

test "a tile of the full width, from a file" with scenarios {
  tile = """
    ##..##..##..##..
    .##..##..##..###
    ..##..X#..##..##
    #..##..##..##..#
    ####....####.O..
    ..####....####..
    """

  with_tool(files: [("tile.txt", tile)], () => {
    run = run_command("--repeat-up --max-run 2 tile.txt")
    expect run.stdout.starts_with("16 stitches by 6 chart rows")
    expect run == success(printouts.full_tile)
  })
}

test "a square with a dark line along the bottom is cast on with either yarn" with scenarios {
  yarn = each("dark", "light")
  with_tool(() => {
    run = run_command("--cast-on {yarn}", input: "######\n#..#..\n##.###\n#.....\n######\n")
    expect run.stdout.contains("With {yarn}, cast on")
    expect run == success(printouts.square_on_dark_line(yarn))
  })
}

test "a locked light line is cast on with light, from a file" with scenarios {
  square = "#..#..\n###.##\n......\n.#####\nOOOOOO\n"
  with_tool(files: [("square.txt", square)], () => {
    run = run_command("-r 2 --cast-on light square.txt")
    expect run.stdout.contains("With light, cast on")
    expect run == success(printouts.square_on_light_line)
  })
}

test "a chart that repeats is cast on with its bottom row's yarn" with scenarios {
  with_tool(() => {
    run = run_command("--cast-on dark --repeat-up", input: "..#.\n####\n#...\n####\n")
    expect run.stdout.contains("With dark, cast on")
    expect run == success(printouts.repeat_on_dark_edge)
  })
}

test "a bottom row that slips needs no ridge if the other yarn is named" with scenarios {
  with_tool(() => {
    run = run_command("--repeat-up --cast-on light", input: "#.#.\n###.\n....\n##.#\n")
    expect not run.stdout.contains("knit two rows")
    expect run == success(printouts.repeat_on_light_edge)
  })
}

test "locks are refused as usual, whichever yarn is named" with scenarios {
  with_tool(() => {
    usual = run_command("-r 0", input: "XO\n")
    expect usual.exit_code == 1 and usual.stdout == ""
    expect usual.stderr.contains("no chart can keep these locks")
    for yarn in Color.all {
      expect run_command("--cast-on {yarn.name} -r 0", input: "XO\n") == usual
    }
  })
}

test "spaces and tabs are skipped if there's even one light stitch" with scenarios {
  with_tool(() => {
    run = run_command("", input: "# # # #\n# #\t# o\n")
    expect printed_marks(run) == ["###O", "####"]
    expect run == success(printouts.spaces_skipped)
  })
}

test "a dark picture with no spaces or tabs is charted" with scenarios {
  with_tool(() => {
    run = run_command("", input: "####\r\n\r\n####\r\n")
    expect printed_marks(run) == ["####", "L###"]
    expect run == success(printouts.all_dark)
  })
}
