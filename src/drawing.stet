// Draws a chart as text, beside a copy that marks its changes and locks.
import ./chart { Chart }
import ./page { Numerals, Page, Piece, put }
import ./picture { Color }
import ./stitches { Stitches, max_width }

pub const key = """
  # dark    D changed to dark    X locked dark
  . light   L changed to light   O locked light
  """

pub fn heading(chart: Chart) -> Text {
  width = chart.design.picture.width
  height = chart.slips.size
  size = "{width.with_noun("stitch", "stitches")} by {height.with_noun("chart row", "chart rows")}"
  panel = panel_size(chart)
  "{size}, with {chart.change_count().with_noun("change", "changes")}.\n\n"
    + "{"Chart".pad_end(panel)}{"Changes".pad_end(panel)}{"Rows".pad_end(rows_size(chart))}Yarn\n"
}

inline fn panel_size(chart: Chart) -> Int {
  max(2 * chart.design.picture.width - 1, "Changes".size) + 3
}

// A chart row is knitted across and back, so it has two numbers.
fn rows_size(chart: Chart) -> Int {
  last = 2 * chart.slips.size
  max("{last - 1}-{last}".size, "Rows".size) + 2
}

const blank: Piece<48> = Piece.of("")
const yarn_names: [Piece<8>; 2] = [Piece.of("dark\n"), Piece.of("light\n")]

// Goes on from the top down until the page is full, and returns how many rows are then done.
pub simd fn draw_rows(chart: Chart, done: Size, edit page: Page) -> Size {
  picture = chart.design.picture
  height = chart.slips.size
  panel = panel_size(chart)
  yarn_at = 2 * panel + rows_size(chart)
  var numerals = Numerals.new(0), column_bits = [u16(0); max_width]
  for column in 0..picture.width { column_bits[column] = u16(1) << (picture.width - 1 - column) }

  page.fill(done, height, (number, edit line) => {
    row = height - 1 - number
    drawn = picture.rows[row]
    changes = chart.changes(row)
    dark = drawn.dark ^ changes
    draw_panel(edit line[..panel_room], column_bits, dark, 0, 0)
    draw_panel(edit line[panel..panel + panel_room], column_bits, dark, changes, drawn.locked)
    _ = put(edit line, 2 * panel, blank)
    dash = numerals.put(edit line, 2 * panel, 2 * row + 1)
    line[dash] = '-'
    _ = numerals.put(edit line, dash + 1, 2 * row + 2)
    put(edit line, yarn_at, yarn_names[Int(chart.design.yarn(row))])
  })
}

// Two bytes for each column, and two more spaces.
const panel_room = 2 * max_width + 2

// Each column has a stitch's bit, or 0 if it's beyond the picture.
inline fn draw_panel(
  edit panel: [u8],
  column_bits: [Stitches; max_width],
  dark: Stitches,
  changed: Stitches,
  locked: Stitches,
) {
  require panel.size == panel_room

  var cells = [u16(0); max_width]
  for column in 0..max_width {
    bit = column_bits[column]
    is_dark = dark & bit != 0
    var cell = if is_dark { spaced('#') } else if bit != 0 { spaced('.') } else { spaced(' ') }
    cell = if locked & bit == 0 { cell } else if is_dark { spaced('X') } else { spaced('O') }
    cell = if changed & bit == 0 { cell } else if is_dark { spaced('D') } else { spaced('L') }
    cells[column] = cell
  }

  for column in 0..max_width { panel.store_le16(2 * column, cells[column]) }
  panel.store_le16(2 * max_width, spaced(' '))
}

inline fn spaced(symbol: u8) -> u16 { u16(symbol) | (u16(' ') << 8) }
