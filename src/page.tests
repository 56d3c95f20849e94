test "a page keeps its pieces without their padding, until it's full" {
  var page = Page.new(10)
  next = page.fill(7, 99, (number, edit line) => {
    put(edit line, put(edit line, 0, Piece<8>.of("k{number}")), Piece<4>.of(", "))
  })

  expect next == 10 and page.is_full()
  expect page.text() == "k7, k8, k9".bytes and page.overflow() == ", ".bytes
  page.clear()
  expect page.text().is_empty()
}

test "numbers come out in decimal, in any order" (numbers: List<Size>) {
  var numerals = Numerals.new(0), line = [u8(0); 32]
  for number in numbers + [0, 9, 10, 999, 1000, 1999, 2000, 1001, 999_999, 1_000_000, 7, 1 << 56] {
    end = numerals.put(edit line, 3, number)
    expect line[3..=end] == "{number} ".bytes
  }
}
