// What the text of a picture says, read a byte at a time. This is only for proofs.
import ./picture { Picture, Row }
import ./stitches { Width, has }

// The stitches of each line that has any, and those of the line that hasn't ended yet.
pub spec data Typed { lines: List<List<u8>>, open: List<u8> }

pub spec fn nothing_typed() -> Typed { Typed { lines: [], open: [] } }

pub spec fn Typed.after(self, text: [u8]) -> Typed {
  opaque

  claim if text.is_empty() { result == self }

  last = text.last() else return self
  before = @after(text[..text.size - 1])
  if last == '\n' { before.ended() } else { before.with(stitches_in([last])) }
}

pub spec fn Typed.with(self, stitches: [u8]) -> Typed { Typed { ..self, open: @open + stitches } }

pub spec fn Typed.ended(self) -> Typed {
  if @open.is_empty() { self } else { Typed { lines: @lines + [@open], open: [] } }
}

pub spec fn stitches_in(text: [u8]) -> [u8] { text.filter(is_stitch).map(capital) }

pub spec fn is_stitch(symbol: u8) -> Bool { symbol is '#' | '.' | 'X' | 'O' | 'x' | 'o' }

pub spec fn has_spacing(text: [u8]) -> Bool { text.has(' ') or text.has('\t') }

pub spec fn has_light_stitch(picture: Picture) -> Bool {
  any row in picture.rows {
    any stitch in 0..16 { stitch < picture.width and not has(row.dark, stitch) }
  }
}

pub spec fn capital(symbol: u8) -> u8 {
  if symbol == 'x' { 'X' } else if symbol == 'o' { 'O' } else { symbol }
}

// Writing a picture out again, from the top down, gives just the stitches that were typed.
pub spec fn Typed.draws(self, picture: Picture) -> Bool {
  spelled_rows(picture.rows.reversed(), picture.width) == @ended().lines
}

pub spec fn spelled_rows(rows: [Row], width: Width) -> [List<u8>] {
  rows.map(row => spelled(row, width))
}

pub spec fn spelled(row: Row, width: Width) -> [u8] {
  opaque

  claim result.size == width
  claim every column in 0..width { result[column] == symbol_of(row, width - 1 - column) }

  range_list(0, width).map(column => symbol_of(row, width - 1 - column))
}

pub spec fn symbol_of(row: Row, stitch: Int) -> u8 {
  match (has(row.dark, stitch), has(row.locked, stitch)) {
    (true, false) => '#'
    (false, false) => '.'
    (true, true) => 'X'
    (false, true) => 'O'
  }
}

pub proof fn pieces_join(typed: Typed, first: [u8], second: [u8]) {
  decreases second.size
  claim typed.after(first + second) == typed.after(first).after(second)

  if not second.is_empty() { pieces_join(typed, first, second[..second.size - 1]) }
}

pub proof fn stitches_join(first: [u8], second: [u8]) {
  claim stitches_in(first + second) == stitches_in(first) + stitches_in(second)
}

pub proof fn within_a_line(typed: Typed, text: [u8]) {
  require not text.has('\n')
  decreases text.size
  claim typed.after(text) == typed.with(stitches_in(text))

  if text.last() is some(last) {
    within_a_line(typed, text[..text.size - 1])
    stitches_join(text[..text.size - 1], [last])
  }
}

pub proof fn past_a_line(typed: Typed, text: [u8], end: Int) {
  require 0 <= end < text.size, text[end] == '\n', not text[..end].has('\n')
  claim typed.after(text) == typed.with(stitches_in(text[..end])).ended().after(text[end + 1..])

  within_a_line(typed, text[..end])
}
