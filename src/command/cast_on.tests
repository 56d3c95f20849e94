// The command with --cast-on.
import server/scenarios { CommandResult, run_command }
import ../model
import ../picture { Color }
import ../stitches { MaxRun, Width }
import ./job { Height, Job, LockPercent }
import ./printouts
import ./tool { success, with_tool }

test "the help shows --cast-on, which takes dark or light" with scenarios {
  with_tool(() => {
    expect run_command("--help").stdout.contains("--cast-on COLOR")
    for rest in ["", " red", " Dark", "=", " --repeat-up", " step.txt"] {
      run = run_command("--cast-on{rest}", input: "#.\n")
      expect run.exit_code == 2 and run.stdout == "" and run.stderr.contains("--cast-on")
    }
  })
}

test "a square with a dark line along the bottom is cast on with either yarn" with scenarios {
  yarn = each("dark", "light")
  with_tool(() => {
    run = run_command("--cast-on {yarn}", input: "######\n#..#..\n##.###\n#.....\n######\n")
    expect run.stdout.contains("With {yarn}, cast on")
    expect run == success(printouts.square_on_dark_line(yarn))
  })
}

test "a locked light line is cast on with light, from a file" with scenarios {
  square = "#..#..\n###.##\n......\n.#####\nOOOOOO\n"
  with_tool(files: [("square.txt", square)], () => {
    run = run_command("-r 2 --cast-on light square.txt")
    expect run.stdout.contains("With light, cast on")
    expect run == success(printouts.square_on_light_line)
  })
}

test "a chart that repeats is cast on with its bottom row's yarn" with scenarios {
  with_tool(() => {
    run = run_command("--cast-on dark --repeat-up", input: "..#.\n####\n#...\n####\n")
    expect run.stdout.contains("With dark, cast on")
    expect run == success(printouts.repeat_on_dark_edge)
  })
}

test "a bottom row that slips needs no ridge if the other yarn is named" with scenarios {
  with_tool(() => {
    run = run_command("--repeat-up --cast-on light", input: "#.#.\n###.\n....\n##.#\n")
    expect not run.stdout.contains("knit two rows")
    expect run == success(printouts.repeat_on_light_edge)
  })
}

test "a bottom row that slips gets a ridge if its own yarn is named" with scenarios {
  diamond = "........\n...##...\n..####..\n.######.\n..####..\n...##...\n"
  with_tool(files: [("diamond.txt", diamond)], () => {
    run = run_command("--cast-on dark diamond.txt")
    expect run.stdout.contains("With light, knit two rows")
    expect run == success(printouts.diamond_on_ridge)
  })
}

test "a doubled chart gets a ridge too, which isn't among the rows to repeat" with scenarios {
  with_tool(() => {
    run = run_command("--repeat-up --cast-on dark", input: "#..#..\n......\n.##.##\n")
    expect run.stdout.contains("With light, knit two rows")
    expect run.stdout.ends_with("Repeat rows 1 to 12 for the pattern.\n")
    expect run == success(printouts.doubled_on_ridge)
  })
}

test "the instructions knit the chart from a cast-on in either yarn" (
  seed: u64,
  width: Width,
  height: Height,
  max_run: MaxRun,
  repeats: Bool,
) with scenarios {
  grid = model.random_grid(seed, width, height, 0)
  with_tool(() => {
    for cast_on in Color.all {
      Job { typed: grid, max_run, repeats, cast_on }.expect_knitted()
    }
  })
}

test "--cast-on changes nothing but the rows before row 1" (
  seed: u64,
  width: Width,
  height: Height,
  max_run: MaxRun,
  lock_percent: LockPercent,
  repeats: Bool,
) with scenarios {
  job = Job { typed: model.random_grid(seed, width, height, lock_percent), max_run, repeats }
  with_tool(() => {
    usual = job.run()
    for yarn in Color.all {
      named = Job { ..job, cast_on: yarn }.run()
      if usual.exit_code != 0 or usual.stdout.contains("With {yarn.name}, cast on") {
        expect named == usual
        continue
      }

      other = yarn.other().name
      var expected = usual.stdout.replace("With {other}, cast on", "With {yarn.name}, cast on")
      if not usual.stdout.contains("Row 1 (RS, {yarn.name}): knit.") {
        ridge =
          "With {other}, knit two rows (RS, then WS), so that row 1 has {other} stitches to slip."
        expected = expected.replace("Knit one row (WS).", "Knit one row (WS).\n{ridge}")
      }

      expect named == CommandResult { exit_code: 0, stdout: expected }
    }
  })
}

test "locks are refused as usual, whichever yarn is named" with scenarios {
  with_tool(() => {
    usual = run_command("-r 0", input: "XO\n")
    expect usual.exit_code == 1 and usual.stdout == ""
    expect usual.stderr.contains("no chart can keep these locks")
    for yarn in Color.all {
      expect run_command("--cast-on {yarn.name} -r 0", input: "XO\n") == usual
    }
  })
}
