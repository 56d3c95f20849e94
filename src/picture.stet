// The picture that the knitter wants, and the text that it's drawn in.
must only panic explicitly

import masks
import ./stitches { Stitches, Width, has, max_width, whole_row }
import ./typed {
  Typed, has_light_stitch, has_spacing, nothing_typed, past_a_line, spelled, spelled_rows,
  stitches_in, stitches_join, symbol_of, within_a_line,
}

part proofs/picture

pub type Color = dark | light

pub fn Color.other(self) -> Color {
  claim result != self

  if self is :dark { :light } else { :dark }
}

pub data Row { dark: Stitches, locked: Stitches }

// The rows are in the order that they're knitted, from the bottom up.
pub data Picture { width: Width, rows: List<Row> } where rows.size > 0

pub type ParseError =
  | empty
  | unknown_symbol(line: Int, column: Int)
  | too_wide(line: Int)
  | uneven(line: Int, width: Width, expected: Width)
  | spaces_for_light

pub fn ParseError.message(self) -> Text {
  match self {
    :empty => "the picture has no stitches"
    :unknown_symbol(line, column) => "line {line}, column {column}: a stitch is # (dark), . (light), X (locked dark) or O (locked light)"
    :too_wide(line) => "line {line} has more than {max_width} stitches"
    :uneven(line, width, expected) =>
      "line {line} has {width.with_noun("stitch", "stitches")}, but the lines above have {expected}"
    :spaces_for_light =>
      "the picture has spaces or tabs but no light stitches: draw each light stitch as a dot"
  }
}

// Only the tests call this, since the command gives a Parser the text as it arrives. Its claims say
// what a Parser's steps add up to.
pub fn Picture.parse(text: [u8]) -> Picture {
  claim if succeeds { nothing_typed().after(text).draws(result) }
  claim if succeeds and has_spacing(text) { has_light_stitch(result) }

  var parser = Parser.new()
  parser.add(text)
  parser.finish()
}

// Reads a line for each row, from the top down. The text can come in pieces that end anywhere.
//
// Blank lines are skipped, and so is spacing, which is spaces and tabs. But a text that has spacing
// and no light stitch is refused at its end, since the spacing may stand for light stitches.
pub type Parser {
  rows: List<Row> = [],
  width: Width? = none,
  blank_lines: Size = 0,
  pub readonly has_spacing: Bool = false,
  line: Line = Line {},
}
  claim @width is not none or @rows.is_empty()

pub spec fn Parser.typed(self) -> Typed {
  Typed { lines: spelled_rows(@rows, @width else 1), open: @line.stitches() }
}

pub fn Parser.new() -> Parser {
  claim result.typed() == nothing_typed(), not result.has_spacing

  Parser {}
}

pub fn Parser.add(edit self, piece: [u8]) {
  claim if succeeds { @typed() == (old self).typed().after(piece) }
  claim if succeeds { @has_spacing == (old @has_spacing or has_spacing(piece)) }

  // A line that's too wide is refused before it ends.
  claim if succeeds { @typed().open.size <= max_width }

  var rest = piece
  while rest.cut('\n') is (line, some(after)) {
    invariant @typed().after(rest) == (old self).typed().after(piece)
    invariant (@has_spacing or has_spacing(rest)) == (old @has_spacing or has_spacing(piece))

    proof past_a_line(@typed(), rest, line.size)
    @add_to_line(line)
    @end_line()
    rest = if @width is some(width) { add_tidy_lines(edit @rows, after, width) } else { after }
  }

  proof within_a_line(@typed(), rest)
  @add_to_line(rest)
}

pub fn Parser.finish(take self) -> Picture {
  claim if succeeds { (old self).typed().draws(result) }
  claim if succeeds and old @has_spacing { has_light_stitch(result) }
  claim if fails ParseError(:spaces_for_light) { old @has_spacing }

  if @line.has_return { fail @line.unknown_symbol(@line_number()) }
  @end_line()
  if @rows.is_empty() { fail ParseError.empty }
  @rows.reverse()
  picture = Picture { width: @width else panic("each row sets the width"), rows: take @rows }
  if @has_spacing and is_all_dark(picture) { fail ParseError.spaces_for_light }
  picture
}

fn is_all_dark(picture: Picture) -> Bool {
  claim result == not has_light_stitch(picture)

  picture.rows.all(row => whole_row(picture.width) & ~row.dark == 0)
}

inline fn Parser.add_to_line(edit self, text: [u8]) {
  claim if succeeds { @typed() == (old self).typed().with(stitches_in(text)) }
  claim if succeeds { @has_spacing == (old @has_spacing or has_spacing(text)) }

  @line.add(text, @line_number())
  @has_spacing = @has_spacing or text.any(is_spacing)
}

inline fn is_spacing(symbol: u8) -> Bool { symbol is ' ' | '\t' }

fn Parser.end_line(edit self) {
  claim if succeeds { @typed() == (old self).typed().ended() }
  claim @has_spacing == old @has_spacing

  if @line.is_inside_bom() { fail @line.unknown_symbol(@line_number()) }
  if Width.of(@line.count) is some(width) {
    if @width is some(expected) and width != expected {
      fail ParseError.uneven(@line_number(), width, expected)
    }

    @width = width
    @rows.push(@line.row)
  } else {
    @blank_lines += 1
  }

  @line = Line {}
}

fn Parser.line_number(self) -> Int { @rows.size + @blank_lines + 1 }

// What's been read of a line. It keeps no text, so a long line takes no more memory.
type Line {
  row: Row = Row { dark: 0, locked: 0 },
  count: StitchCount = 0,
  columns: Size = 0,         // its stitches, spaces and tabs
  bom_bytes: Size = 0,       // how much of `leading_boms` came before those
  has_return: Bool = false,  // Only a line feed may come next.
}

type StitchCount = Int where 0 <= it <= max_width

// The byte-order mark.
const bom = "\u{feff}"

// A text may start with two, since an editor may have put another in front of the first.
const leading_boms = bom.repeat(2)

fn Line.add(edit self, text: [u8], number: Int) {
  claim never allocates
  claim if succeeds { @stitches() == (old self).stitches() + stitches_in(text) }

  for index, symbol in text {
    invariant @stitches() == (old self).stitches() + stitches_in(text[..index])

    @add_symbol(symbol, number)
  }
}

inline fn Line.add_symbol(edit self, symbol: u8, number: Int) {
  claim if succeeds { @stitches() == (old self).stitches() + stitches_in([symbol]) }

  if @has_return { fail @unknown_symbol(number) }
  if number == 1 and @columns == 0 and leading_boms.get(@bom_bytes) == symbol {
    @bom_bytes += 1
    return
  }

  if @is_inside_bom() { fail @unknown_symbol(number) }
  if symbol == '\r' {
    @has_return = true
    return
  }

  if not is_spacing(symbol) {
    (is_dark, is_locked) = match symbol {
      '#' => (true, false)
      '.' => (false, false)
      'X' | 'x' => (true, true)
      'O' | 'o' => (false, true)
      else => fail @unknown_symbol(number)
    }

    @count = StitchCount.of(@count + 1) else fail ParseError.too_wide(number)
    spec before = @row
    @row.dark = (@row.dark <<% 1) | u16(is_dark)
    @row.locked = (@row.locked <<% 1) | u16(is_locked)
    prove every stitch in 1..16 { symbol_of(@row, stitch) == symbol_of(before, stitch - 1) } by bits
  }

  @columns += 1
}

fn Line.is_inside_bom(self) -> Bool { @bom_bytes % bom.size != 0 }

fn Line.unknown_symbol(self, number: Int) -> ParseError { :unknown_symbol(number, @columns + 1) }

// Reads lines that have the right number of stitches and nothing else, each as one vector. It stops
// at any other line, or near the end, and returns the text from there on.
simd fn add_tidy_lines(edit rows: List<Row>, text: [u8], width: Width) -> [u8] {
  from text
  claim between_lines(rows, width).after(result) == between_lines(old rows, width).after(text)
  claim has_spacing(result) == has_spacing(text)

  var at: Size = 0
  while at + max_width + 2 <= text.size {
    line = text[at..at + max_width + 2]
    row = tidy_row(line, width) else break
    spec start = at
    if line[width] == '\n' {
      at += width + 1
    } else if line[width] == '\r' and line[width + 1] == '\n' {
      at += width + 2
    } else {
      break
    }

    proof past_a_tidy_line(rows, width, row, text[start..], at - start - 1)
    rows.push(row)
  }

  text[at..]
}

// In ASCII, a small letter is its capital with this bit set.
const case_bit: u8 = 0x20

// Every letter has this bit, and # and . don't. So among stitches, it picks out the locked ones.
const letter_bit: u8 = 0x40

// Returns the row that a line starts with, if it has nothing else among those stitches.
inline fn tidy_row(line: [u8], width: Width) -> Row? {
  require line.size == max_width + 2
  claim if result is some(row) { starts_with_row(line, row, width) }

  var symbols = [u8(0); max_width]
  for stitch in 0..max_width { symbols[stitch] = line[max_width - 1 - stitch] }

  spare = max_width - width
  dark = masks.bitmask_x16(k => (symbols[k] == '#') | (symbols[k] | case_bit == 'x')) >> spare
  light = masks.bitmask_x16(k => (symbols[k] == '.') | (symbols[k] | case_bit == 'o')) >> spare
  letters = masks.bitmask_x16(k => symbols[k] & letter_bit != 0) >> spare
  if dark | light != whole_row(width) { return none }
  Row { dark, locked: letters }
}
