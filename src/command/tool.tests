// Starts the real main on a simulated machine, and reads back what it prints.
import server/scenarios { CommandResult }
import ../main
import ../model { Grid }

pub fn with_tool(files: [(Str, [u8])] = [("step.txt", "##..\n#...\n")], scene: fn()) {
  scenarios.run(main.main, autostart: false, files: files, scene)
}

pub fn success(printout: Str) -> CommandResult { CommandResult { stdout: "{printout}\n" } }

pub fn refusal(exit_code: u8, message: Str) -> CommandResult {
  CommandResult { exit_code, stderr: "slipfit: {message}\n" }
}

pub fn printed_chart(run: CommandResult) -> Grid { printed_grid(run, 0) }

pub fn printed_marks(run: CommandResult) -> Grid { printed_grid(run, 1) }

// Reads one of the two printed grids back, from the bottom up.
fn printed_grid(run: CommandResult, panel: Int) -> Grid {
  lines = run.stdout.lines()
  first = 1 + (lines.find_where(line => line.starts_with("Chart")) else panic("no heading"))
  height = lines[first..].find_where(line => line.is_empty()) else panic("the chart has no end")
  lines[first..first + height].reversed().map(line => {
    line.split_text("   ").filter(cell => not cell.is_blank())[panel].replace(" ", "")
  })
}
