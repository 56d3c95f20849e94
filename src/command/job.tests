// Checks all that's printed for a picture against the picture alone.
import server/scenarios { CommandResult, run_command }
import ../knitter
import ../model { Grid }
import ../picture { Color }
import ../stitches { MaxRun }
import ./tool { printed_chart, printed_marks }

pub type Height = Int where 1 <= it <= 12
pub type LockPercent = Int where 0 <= it <= 30

// A picture, and the options that it's charted with.
pub data Job { typed: Grid, max_run: MaxRun, repeats: Bool = false, cast_on: Color? = none }

pub fn Job.run(self) -> CommandResult {
  var options = "-r {@max_run}"
  if @repeats { options.add(" --repeat-up") }
  if @cast_on is some(yarn) { options.add(" --cast-on {yarn.name}") }
  run_command(options, input: model.drawing(@typed))
}

pub fn Job.expect_knitted(self) {
  run = @run()
  expect @can_keep_locks() and run.exit_code == 0

  @expect_instructions_make_chart(run)
  (wanted, charted) = (@wanted().join(""), printed_chart(run).join(""))
  expect_marks(wanted, charted, printed_marks(run).join(""))
  expect_count(wanted, charted, run.stdout.lines()[0])
}

pub fn Job.expect_knitted_or_refused(self) {
  if @can_keep_locks() {
    @expect_knitted()
  } else {
    run = @run()
    expect run.exit_code == 1 and run.stdout == ""
  }
}

fn Job.wanted(self) -> Grid {
  if @repeats { model.tile(@typed) } else { @typed }
}

// How many times the knitter works the rows.
fn Job.passes(self) -> Int {
  if @repeats { 3 } else { 1 }
}

fn Job.can_keep_locks(self) -> Bool {
  knitted = List.filled(@passes(), @wanted()).join([])
  [true, false].any(starts_dark => model.clash(knitted, starts_dark, @max_run) is none)
}

// The knitter works three repeats across.
fn Job.expect_instructions_make_chart(self, run: CommandResult) {
  fabric = knitter.knit(run.stdout.lines(), 3 * @typed[0].size, @max_run, @passes(), @cast_on)
  expect fabric == List.filled(@passes(), printed_chart(run).map(row => row.repeat(3))).join([])
}

fn expect_marks(wanted: Str, charted: Str, marks: Str) {
  expect charted.size == wanted.size and marks.size == wanted.size
  for at, mark in marks.bytes {
    if model.is_dark(charted[at]) == model.is_dark(wanted[at]) {
      expect mark == wanted[at]
    } else {
      expect wanted[at] is '#' | '.'
      expect mark == if charted[at] == '#' { u8('D') } else { 'L' }
    }
  }
}

fn expect_count(wanted: Str, charted: Str, summary: Str) {
  expect summary.contains("with {model.differences(wanted, charted).with_commas()} change")
}
