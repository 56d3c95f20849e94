// Draws a chart as text, beside a copy that marks its changes and locks.
import ./chart { Chart, drawn, is_changed, shown }
import ./page { Numerals, Page, Piece, put }
import ./stitches { Stitches, Width, has, max_width }

pub const key = """
  # dark    D changed to dark    X locked dark
  . light   L changed to light   O locked light
  """

const doubled_chart_note = "The picture has an odd number of rows, so the chart holds it twice. "
  + "Add or drop a row to avoid that.\n"

pub fn heading(chart: Chart) -> Text {
  width = chart.design.picture.width
  height = chart.slips.size
  size = "{width.with_noun("stitch", "stitches")} by {height.with_noun("chart row", "chart rows")}"
  panel = panel_size(chart)
  note = if chart.repeat is :doubled { doubled_chart_note } else { "" }
  "{size}, with {chart.change_count().with_noun("change", "changes")}.\n{note}\n"
    + "{"Chart".pad_end(panel)}{"Changes".pad_end(panel)}{"Rows".pad_end(rows_size(chart))}Yarn\n"
}

inline fn panel_size(chart: Chart) -> Int {
  max(2 * chart.design.picture.width - 1, "Changes".size) + 3
}

// A chart row is knitted across and back, so it has two numbers.
fn rows_size(chart: Chart) -> Int {
  last = 2 * chart.slips.size
  max("{last - 1}-{last}".size, "Rows".size) + 2
}

const blank: Piece<48> = Piece.of("")
const yarn_names: [Piece<8>; 2] = [Piece.of("dark\n"), Piece.of("light\n")]

// Goes on from the top down until the page is full, and returns how many rows are then done.
pub simd fn draw_rows(chart: Chart, done: Size, edit page: Page) -> Size {
  height = chart.slips.size
  yarn_at = 2 * panel_size(chart) + rows_size(chart)
  column_bits = list_column_bits(chart.design.picture.width)
  var numerals = Numerals.new(0)
  page.fill(done, height, (number, edit line) => {
    draw_row(chart, height - 1 - number, column_bits, yarn_at, edit numerals, edit line)
  })
}

inline fn list_column_bits(width: Width) -> [Stitches; max_width] {
  claim are_column_bits(width, result)

  var bits = [u16(0); max_width]
  for column in 0..width { bits[column] = u16(1) << (width - 1 - column) }
  bits
}

// Each column has a stitch's bit, or 0 if it's beyond the picture.
spec fn are_column_bits(width: Width, bits: [Stitches; max_width]) -> Bool {
  every column in 0..max_width {
    bits[column] == if column < width { u16(1) << (width - 1 - column) } else { 0 }
  }
}

// Returns where the line ends.
inline fn draw_row(
  chart: Chart,
  row: Int,
  column_bits: [Stitches; max_width],
  yarn_at: Int,
  edit numerals: Numerals,
  edit line: [u8],
) -> Int {
  spec width = chart.design.picture.width
  proved require are_column_bits(width, column_bits), yarn_at >= 2 * panel_size(chart)
  claim result >= 2 * panel_size(chart)
  claim every column in 0..width {
    line[2 * column] == color_symbol(chart, row, width - 1 - column)
      and line[panel_size(chart) + 2 * column] == mark(chart, row, width - 1 - column)
  }

  panel = panel_size(chart)
  wanted = chart.design.picture.rows[row]
  changes = chart.changes(row)
  dark = wanted.dark ^ changes
  draw_panel(edit line[..panel_room], column_bits, dark, 0, 0)
  draw_panel(edit line[panel..panel + panel_room], column_bits, dark, changes, wanted.locked)
  prove every column in 0..width {
    line[2 * column] == color_symbol(chart, row, width - 1 - column)
      and line[panel + 2 * column] == mark(chart, row, width - 1 - column)
  } by {
    cells_match(chart, row, width - 1 - column, changes)
  }

  _ = put(edit line, 2 * panel, blank)
  dash = numerals.put(edit line, 2 * panel, 2 * row + 1)
  line[dash] = '-'
  _ = numerals.put(edit line, dash + 1, 2 * row + 2)
  put(edit line, yarn_at, yarn_names[Int(chart.design.yarn(row))])
}

// What the key says that a stitch looks like, in each panel.
spec fn color_symbol(chart: Chart, row: Int, stitch: Int) -> u8 {
  if shown(chart.design, chart.slips, row, stitch) is :dark { '#' } else { '.' }
}

spec fn mark(chart: Chart, row: Int, stitch: Int) -> u8 {
  is_locked = chart.design.picture.rows.get(row) is some(wanted) and has(wanted.locked, stitch)
  match (drawn(chart.design, row, stitch), shown(chart.design, chart.slips, row, stitch)) {
    (:light, :dark) => 'D'
    (:dark, :light) => 'L'
    (:dark, :dark) => if is_locked { 'X' } else { '#' }
    (:light, :light) => if is_locked { 'O' } else { '.' }
  }
}

proof fn cells_match(chart: Chart, row: Int, stitch: Int, changes: Stitches) {
  require 0 <= row < chart.slips.size, 0 <= stitch < chart.design.picture.width
  require has(changes, stitch) == is_changed(chart.design, chart.slips, row, stitch)

  spec wanted = chart.design.picture.rows[row]
  spec dark = wanted.dark ^ changes
  claim cell(u16(1) << stitch, dark, 0, 0) % 256 == color_symbol(chart, row, stitch)
  claim cell(u16(1) << stitch, dark, changes, wanted.locked) % 256 == mark(chart, row, stitch)
}

// Two bytes for each column, and two more spaces.
const panel_room = 2 * max_width + 2

inline fn draw_panel(
  edit panel: [u8],
  column_bits: [Stitches; max_width],
  dark: Stitches,
  changed: Stitches,
  locked: Stitches,
) {
  require panel.size == panel_room
  claim every column in 0..max_width {
    panel[2 * column] == cell(column_bits[column], dark, changed, locked) % 256
  }

  var cells = [u16(0); max_width]
  for column in 0..max_width {
    cells[column] = cell(column_bits[column], dark, changed, locked)
  }

  for column in 0..max_width { panel.store_le16(2 * column, cells[column]) }
  panel.store_le16(2 * max_width, spaced(' '))
}

inline fn cell(bit: Stitches, dark: Stitches, changed: Stitches, locked: Stitches) -> u16 {
  is_dark = dark & bit != 0
  var both = if is_dark { spaced('#') } else if bit != 0 { spaced('.') } else { spaced(' ') }
  both = if locked & bit == 0 { both } else if is_dark { spaced('X') } else { spaced('O') }
  if changed & bit == 0 { both } else if is_dark { spaced('D') } else { spaced('L') }
}

inline fn spaced(symbol: u8) -> u16 { u16(symbol) | (u16(' ') << 8) }
