test "a page keeps its pieces without their padding, as it grows" {
  var page = Page.new()
  for _ in 0..2000 {
    page.write(
      (edit line) => put(edit line, put(edit line, 0, Piece<8>.of("k1")), Piece<4>.of(", "))
    )
  }

  expect page.text() == "k1, ".repeat(2000).bytes
  page.clear()
  expect page.text().is_empty()
}

test "numbers come out in decimal, in any order" (numbers: List<Size>) {
  var numerals = Numerals.new(), line = [u8(0); 32]
  for number in numbers + [0, 9, 10, 999, 1000, 1999, 2000, 1001, 999_999, 1_000_000, 7, 1 << 56] {
    end = numerals.put(edit line, 3, number)
    expect line[3..=end] == "{number} ".bytes
  }
}
