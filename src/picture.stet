// The picture that the knitter wants, and the text that it's drawn in.
must only panic explicitly

import ./stitches { Stitches, Width, max_width }

pub type Color = dark | light

pub fn Color.other(self) -> Color {
  if self is :dark { :light } else { :dark }
}

pub data Row { dark: Stitches, locked: Stitches }

// The rows are in the order that they're knitted, from the bottom up.
pub data Picture { width: Width, rows: List<Row> } where rows.size > 0

pub type ParseError =
  | empty
  | unknown_symbol(line: Int, column: Int)
  | too_wide(line: Int)
  | uneven(line: Int, width: Width, expected: Width)

pub fn ParseError.message(self) -> Text {
  match self {
    :empty => "the picture has no stitches"
    :unknown_symbol(line, column) => "line {line}, column {column}: a stitch is # (dark), . (light), X (locked dark) or O (locked light)"
    :too_wide(line) => "line {line} has more than {max_width} stitches"
    :uneven(line, width, expected) =>
      "line {line} has {width.with_noun("stitch", "stitches")}, but the lines above have {expected}"
  }
}

// Reads a line for each row, from the top down. Blank lines and spaces are skipped.
pub fn Picture.parse(text: Str) -> Picture {
  var rows = List<Row>(), expected_width: Width? = none
  for index, line in text.trim_prefix("\u{feff}").lines() {
    (row, count) = parse_row(line, index + 1)
    if count == 0 { continue }
    width = Width.of(count) else fail ParseError.too_wide(index + 1)
    if expected_width is some(expected) and width != expected {
      fail ParseError.uneven(index + 1, width, expected)
    }

    expected_width = width
    rows.push(row)
  }

  if rows.is_empty() { fail ParseError.empty }
  Picture { width: expected_width else panic("each row sets the width"), rows: rows.reversed() }
}

// Returns the line's last 16 stitches, and how many it has in all.
fn parse_row(line: Str, line_number: Int) -> (Row, Int) {
  var row = Row { dark: 0, locked: 0 }, count = 0
  for index, symbol in line.bytes {
    if symbol is ' ' | '\t' { continue }
    (is_dark, is_locked) = match symbol {
      '#' => (true, false)
      '.' => (false, false)
      'X' | 'x' => (true, true)
      'O' | 'o' => (false, true)
      else => fail ParseError.unknown_symbol(line_number, index + 1)
    }

    row.dark = (row.dark <<% 1) | u16(is_dark)
    row.locked = (row.locked <<% 1) | u16(is_locked)
    count += 1
  }

  (row, count)
}
