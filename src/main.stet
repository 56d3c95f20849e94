// slipfit [--max-run N] [--repeat-up] [--cast-on COLOR] [PICTURE]
import cli
import io
import system
import ./picture { Color, ParseError, Parser, Picture }
import ./printout
import ./repeat
import ./search
import ./stitches { MaxRun }

// Turns a two-color picture into the nearest workable mosaic knitting chart.
//
// Draw a line for each row, up to 16 stitches wide, with # for dark and . for light. To lock a
// stitch, write X for dark or O for light.
data Options {
  picture: cli.FileOrDash?,  // the picture's file, or standard input if it's left out
  max_run: MaxRun = 3,       // the most stitches to slip together
  repeat_up: Bool,           // make a chart whose bottom row can follow its top row
  cast_on: Color?,           // the yarn to cast on with
}

Options is cli.Cli {
  picture as "PICTURE", max_run as "-r --max-run", cast_on as "--cast-on COLOR"
}

const unworkable_locks: u8 = 1
const bad_input: u8 = 2
const lost_output: u8 = 3

fn report(exit_code: u8, message: Str) -> u8 {
  io.report(exit_code, "slipfit: {system.unquoted_line(message)}")
}

fn read_picture(path: Path?) -> Picture {
  var input = io.reader_or_stdin(path), parser = Parser.new()
  while input.fill(1) > 0 {
    parser.add(input.buffered())
    input.skip(input.buffered().size)
  }

  parser.finish()
}

// Returns the exit code, unless it fails to print.
fn run_tool() -> u8 {
  // The help goes through `cli.report` too, so that main can tell if it was lost.
  options = cli.read<Options>("slipfit", prints_help: false) catch e { return cli.report(e) }
  wanted = read_picture(options.picture?.path()) catch e {
    return match e {
      ParseError(mistake) => report(bad_input, mistake.message())
      io.Error(failure) => report(bad_input, "{failure}")
    }
  }

  chart = {
    if options.repeat_up {
      repeat.nearest_chart(wanted, options.max_run)
    } else {
      search.nearest_chart(wanted, options.max_run)
    }
  } catch e {
    return report(unworkable_locks, e.message())
  }

  printout.print(chart, options.cast_on)
  0
}

fn main() -> u8 {
  var exit_code: u8 = 0

  // This fails if any output is lost, however it was written.
  io.with_stdout(_ => { exit_code = run_tool() }) catch e {
    return report(lost_output, "the output is incomplete: {e}")
  }

  exit_code
}
