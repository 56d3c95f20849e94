// These tests run the real main on a simulated machine.
import server/scenarios { CommandResult, run_command }

fn with_tool(scene: fn()) {
  scenarios.run(main, autostart: false, files: [("step.txt", "##..\n#...\n")], scene)
}

fn refusal(exit_code: u8, message: Str) -> CommandResult {
  CommandResult { exit_code, stderr: "slipfit: {message}\n" }
}

test "the picture comes from a file or from standard input" with scenarios {
  with_tool(() => {
    from_file = run_command("step.txt")
    expect from_file.exit_code == 0
    expect run_command("", input: "##..\n#...\n") == from_file
    expect run_command("-", input: "##..\n#...\n") == from_file
  })
}

test "a picture that can't be read is refused" with scenarios {
  with_tool(() => {
    expect run_command("x") == refusal(2, "\"x\": no such file or folder")
    expect run_command("", input: "") == refusal(2, "the picture has no stitches")
    expect run_command("", input: "#".repeat(17)) == refusal(2, "line 1 has more than 16 stitches")
    expect run_command("", input: "##\n#")
      == refusal(2, "line 2 has 1 stitch, but the lines above have 2")
    expect run_command("", input: "#?") == refusal(
      2,
      "line 1, column 2: a stitch is # (dark), . (light), X (locked dark) or O (locked light)",
    )
  })
}
