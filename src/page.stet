// A buffer for many short pieces of text.
//
// Each piece is copied with the padding that brings it up to a fixed size, which takes one or two
// instructions. The next piece then overwrites the padding.

// Text of up to n bytes, padded with spaces.
pub data Piece<n> { bytes: [u8; n], size: u8 }

pub fn Piece.of<n>(text: Str) -> Piece<n> {
  var bytes = [u8(' '); n]
  bytes[..text.size].copy_from(text.bytes)
  Piece { bytes, size: u8(text.size) }
}

// Writes a piece into a line, and returns where it ends.
pub inline fn put<n>(edit line: [u8], at: Int, piece: Piece<n>) -> Int {
  line[at..at + n].copy_from(piece.bytes)
  at + piece.size
}

// Writes numbers that are near each other, by keeping the digits of their thousands.
pub type Numerals { thousands: Size, prefix: Piece<16> }

pub fn Numerals.new() -> Numerals { Numerals { thousands: 0, prefix: Piece.of("") } }

const three_digits: List<[u8; 4]> = List.filled_by(1000, n => Piece<4>.of(n.zero_pad(3)).bytes)

// Writes a number and a space into a line, and returns where the number ends.
pub inline fn Numerals.put(edit self, edit line: [u8], at: Int, number: Size) -> Int {
  if number < 1000 { return put(edit line, at, Piece<4>.of("{number}")) }
  if not (0 <= number - 1000 * @thousands < 1000) {
    @thousands = number / 1000
    @prefix = Piece.of("{@thousands}")
  }

  end = put(edit line, at, @prefix)
  put(edit line, end, Piece { bytes: three_digits[number - 1000 * @thousands], size: 3 })
}

// The most that one call of `Page.write` may touch, padding included.
pub const room = 512

pub type Page { bytes: List<u8> = [], size: Size = 0 }

pub fn Page.new() -> Page { Page {} }

pub fn Page.text(self) -> [u8] { @bytes[..@size] }

pub fn Page.clear(edit self) { @size = 0 }

// Has `fill` write at the start of some spare room, and keeps as many bytes as it returns.
pub inline fn Page.write(edit self, fill: fn(edit [u8]) -> Int) {
  if @bytes.size < @size + room { @bytes.grow_to(@size + 8 * room, 0) }
  @size += fill(edit @bytes[@size..@size + room])
}
