// The plain version of drawing.stet, which draws a stitch at a time.
import ./chart { Chart }
import ./model { Grid }
import ./picture { Color }
import ./stitches { has }

type Mark = plain | changed | locked

table symbol(mark: Mark, color: Color) -> Str {
  :plain   | :dark  => "#"
  :plain   | :light => "."
  :changed | :dark  => "D"
  :changed | :light => "L"
  :locked  | :dark  => "X"
  :locked  | :light => "O"
}

const key = """
  # dark    D changed to dark    X locked dark
  . light   L changed to light   O locked light
  """

pub fn draw(chart: Chart) -> Text {
  width = chart.design.picture.width
  height = chart.slips.size
  size = "{width.with_noun("stitch", "stitches")} by {height.with_noun("chart row", "chart rows")}"
  var out = "{size}, with {chart.change_count().with_noun("change", "changes")}.\n"
  if chart.repeat is :doubled {
    out.add("The picture has an odd number of rows, so the chart holds it twice. ")
    out.add("Add or drop a row to avoid that.\n")
  }

  out.add("\n")

  panel = max(2 * width - 1, "Changes".size) + 3
  columns = [panel, panel, max(knitted_rows(height - 1).size, "Rows".size) + 2]
  add_line(edit out, columns, ["Chart", "Changes", "Rows"], "Yarn")
  for row in reverse 0..height {
    plain = draw_row(chart, row, _ => :plain)
    marked = draw_row(chart, row, stitch => mark_of(chart, row, stitch))
    add_line(edit out, columns, [plain, marked, knitted_rows(row)], chart.design.yarn(row).name)
  }

  out.add("\n{key}\n")
  out
}

fn add_line(edit out: Text, columns: [Int; 3], cells: [Str; 3], last: Str) {
  for index, cell in cells { out.add(cell.pad_end(columns[index])) }
  out.add("{last}\n")
}

// A chart row is knitted across and back.
fn knitted_rows(row: Int) -> Text { "{2 * row + 1}-{2 * row + 2}" }

fn draw_row(chart: Chart, row: Int, mark: fn(Int) -> Mark) -> Text {
  var out = ""
  for stitch in reverse 0..chart.design.picture.width {
    out.add(symbol(mark(stitch), chart.color(row, stitch)))
    if stitch > 0 { out.push(' ') }
  }

  out
}

fn mark_of(chart: Chart, row: Int, stitch: Int) -> Mark {
  if has(chart.changes(row), stitch) { return :changed }
  if has(chart.design.picture.rows[row].locked, stitch) { :locked } else { :plain }
}

// Returns a chart's colors as the models hold them.
pub fn grid_of(chart: Chart) -> Grid {
  List.filled_by(chart.slips.size, row => {
    var symbols = ""
    for stitch in reverse 0..chart.design.picture.width {
      symbols.push(if chart.color(row, stitch) is :dark { '#' } else { '.' })
    }

    symbols
  })
}
