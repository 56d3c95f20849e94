// The plain version of the parser, which takes the whole text and reads it a byte at a time.
import ./picture { ParseError, Picture, Row }
import ./stitches { Width }

// Reads a line for each row, from the top down. Blank lines, spaces and tabs are skipped, but a
// text with a space or a tab is refused if it has no light stitch.
pub fn parse(text: Str) -> Picture {
  var rows = List<Row>(), expected_width: Width? = none
  for index, line in text.trim_prefix("\u{feff}").lines() {
    (row, count) = parse_row(line, index + 1)
    if count == 0 { continue }
    width = Width(count)
    if expected_width is some(expected) and width != expected {
      fail ParseError.uneven(index + 1, width, expected)
    }

    expected_width = width
    rows.push(row)
  }

  if rows.is_empty() { fail ParseError.empty }
  if (text.has(' ') or text.has('\t')) and not text.bytes.any(symbol => symbol is '.' | 'O' | 'o') {
    fail ParseError.spaces_for_light
  }

  Picture { width: expected_width else panic("each row sets the width"), rows: rows.reversed() }
}

// Returns the line's stitches, and how many it has.
fn parse_row(line: Str, line_number: Int) -> (Row, Int) {
  var row = Row { dark: 0, locked: 0 }, count = 0
  for index, symbol in line.bytes {
    if symbol is ' ' | '\t' { continue }
    (is_dark, is_locked) = match symbol {
      '#' => (true, false)
      '.' => (false, false)
      'X' | 'x' => (true, true)
      'O' | 'o' => (false, true)
      else => fail ParseError.unknown_symbol(line_number, index + 1)
    }

    if count == 16 { fail ParseError.too_wide(line_number) }
    row.dark = (row.dark <<% 1) | u16(is_dark)
    row.locked = (row.locked <<% 1) | u16(is_locked)
    count += 1
  }

  (row, count)
}
