// A buffer for many short pieces of text.
//
// Each piece is copied with the padding that brings it up to a fixed size, which takes one or two
// instructions. The next piece then overwrites the padding.

// Text of up to n bytes, padded with spaces.
pub data Piece<n> { bytes: [u8; n], size: u8 } where size <= n

pub fn Piece.of<n>(text: Str) -> Piece<n> {
  var bytes = [u8(' '); n]
  bytes[..text.size].copy_from(text.bytes)
  Piece { bytes, size: u8(text.size) }
}

// Writes a piece into a line, and returns where it ends.
pub inline fn put<n>(edit line: [u8], at: Int, piece: Piece<n>) -> Int {
  claim result == at + piece.size, every before in 0..at { line[before] == (old line)[before] }

  line[at..at + n].copy_from(piece.bytes)
  at + piece.size
}

// Writes numbers that are near each other, by keeping the digits of their thousands.
pub type Numerals { thousand: Size, prefix: Piece<16> }

// Starts with the thousand that a number is in.
pub fn Numerals.new(number: Size) -> Numerals {
  prefix = if number < 1000 { "" } else { "{number / 1000}" }
  Numerals { thousand: number.round_down(1000), prefix: Piece.of(prefix) }
}

// The last digits of the numbers below 2,000, of which the first thousand have no leading zeros.
const endings: List<Piece<4>> = List.filled_by(2000, n => Piece.of("{n}".last_bytes(3)))

// Writes a number and a space into a line, and returns where the number ends.
pub inline fn Numerals.put(edit self, edit line: [u8], at: Int, number: Size) -> Int {
  claim result >= at, every before in 0..at { line[before] == (old line)[before] }

  if not (0 <= number - @thousand < 1000) { self = Numerals.new(number) }
  put(edit line, put(edit line, at, @prefix), endings[number - @thousand + min(@thousand, 1000)])
}

// The most that one write may touch, padding included.
pub const room = 512

// The write that fills a page may run over, and what doesn't fit goes on the next.
pub type Page { bytes: List<u8>, capacity: Size, size: Size }

pub fn Page.new(capacity: Size) -> Page {
  Page { bytes: List.filled(capacity + room, 0), capacity, size: 0 }
}

pub fn Page.text(self) -> [u8] { @bytes[..min(@size, @capacity)] }

pub fn Page.overflow(self) -> [u8] { @bytes[min(@size, @capacity)..@size] }

pub fn Page.is_full(self) -> Bool { @size >= @capacity }

pub fn Page.clear(edit self) { @size = 0 }

pub fn Page.add(edit self, text: [u8]) {
  require not @is_full(), text.size <= room

  @bytes[@size..@size + text.size].copy_from(text)
  @size += text.size
}

// Calls `write` with each number from `start` up to `end`, until the page is full, and returns the
// next number. Each call gets some spare room, and returns how much of that to keep.
pub inline fn Page.fill(
  edit self,
  start: Size,
  end: Size,
  write: fn(Size, edit [u8]) -> Int,
) -> Size {
  var next = start, size = @size
  capacity = @capacity
  edit bytes = @bytes[..capacity + room]
  while next < end and size < capacity {
    size += write(next, edit bytes[size..size + room])
    next += 1
  }

  @size = size
  next
}
