// How the command reads a picture, and which texts it refuses.
import server/scenarios { run_command, start_command }
import ../model
import ../stitches { Width }
import ./job { Height }
import ./printouts
import ./tool { printed_marks, refusal, success, with_tool }

test "the picture comes from a file or from standard input" with scenarios {
  with_tool(() => {
    from_file = run_command("step.txt")
    expect from_file.exit_code == 0
    expect run_command("", input: "##..\n#...\n") == from_file
    expect run_command("-", input: "##..\n#...\n") == from_file
  })
}

test "a picture may have a byte-order mark, CR LF, blank lines and small letters" with scenarios {
  with_tool(() => {
    run = run_command("-", input: "\u{feff}x..#.\r\n\r\n.o##.\r\n#.#.X")
    expect printed_marks(run) == ["#.#.X", ".O#L.", "X.D#."]
    expect run == success(printouts.untidy_text)
  })
}

test "a picture that can't be read is refused" with scenarios {
  with_tool(() => {
    expect run_command("x") == refusal(2, "\"x\": no such file or folder")
    expect run_command("", input: "") == refusal(2, "the picture has no stitches")
    expect run_command("", input: "#".repeat(17)) == refusal(2, "line 1 has more than 16 stitches")
    expect run_command("", input: "##\n#")
      == refusal(2, "line 2 has 1 stitch, but the lines above have 2")
    expect run_command("", input: "#?") == refusal(
      2,
      "line 1, column 2: a stitch is # (dark), . (light), X (locked dark) or O (locked light)",
    )
  })
}

test "the first mistake is reported, by a place that counts blank lines and spaces" with scenarios {
  with_tool(() => {
    expect run_command("", input: "##.\n\n# ?#\n#\n") == refusal(
      2,
      "line 3, column 3: a stitch is # (dark), . (light), X (locked dark) or O (locked light)",
    )
    expect run_command("", input: "#.#.#.#.#.#.#.#.\n#.#.#.#.#.#.#.#.#\n")
      == refusal(2, "line 2 has more than 16 stitches")
  })
}

test "a picture of dark stitches and spaces or tabs is refused" with scenarios {
  refused = refusal(
    2,
    "the picture has spaces or tabs but no light stitches: draw each light stitch as a dot",
  )

  with_tool(files: [("bands.txt", "XXXX\n\t\t\t\n####\n")], () => {
    expect run_command("", input: "#  #\n ## \n ## \n#  #\n") == refused
    expect run_command("--repeat-up bands.txt") == refused
    expect run_command("", input: "#  #\n ###\n")
      == refusal(2, "line 2 has 3 stitches, but the lines above have 2")
  })
}

test "spaces and tabs are skipped if there's even one light stitch" with scenarios {
  with_tool(() => {
    run = run_command("", input: "# # # #\n# #\t# o\n")
    expect printed_marks(run) == ["###O", "####"]
    expect run == success(printouts.spaces_skipped)
  })
}

test "a dark picture with no spaces or tabs is charted" with scenarios {
  with_tool(() => {
    run = run_command("", input: "####\r\n\r\n####\r\n")
    expect printed_marks(run) == ["####", "L###"]
    expect run == success(printouts.all_dark)
  })
}

test "a mistake that's typed at a terminal is reported at once" with scenarios {
  with_tool(() => {
    tool = start_command("", has_terminal: true)
    tool.type_text("##\r#\r")
    expect tool.wait_for_exit(10s) == 2
  })
}

test "a line with no end is refused, and not kept" with scenarios {
  symbol = each("\u{0}", "#")
  with_tool(() => {
    tool = start_command("")
    tool.type_text(symbol.repeat(1000))
    expect tool.wait_for_exit(10s) == 2
  })
}

const mistakes: List<Text> = ["?", "é", "\r ", "#", "#".repeat(16)]

test "a bad picture is refused without waiting for the rest of it" (
  seed: u64,
  width: Width,
  height: Height,
  place: u8,
  which: u8,
) with scenarios {
  tidy = model.drawing(model.random_grid(seed, width, height + 1, 20))
  at = place % (tidy.size + 1)
  text = "{tidy[..at]}{mistakes[which % mistakes.size]}{tidy[at..]}\n"
  with_tool(() => {
    tool = start_command("")
    tool.type_text(text)
    expect tool.wait_for_exit(10s) == 2
    expect tool.stdout() == "" and tool.stderr() == run_command("", input: text).stderr
  })
}
