test "rows count from the bottom, and stitches from the right" {
  rows: List<Row> = [Row { dark: 0b001, locked: 0b011 }, Row { dark: 0b100, locked: 0 }]
  expect Picture.parse("#..\n.OX\n") == Picture { width: 3, rows }
}

test "spacing, case, line endings and a byte-order mark make no difference" {
  text = each("# . .\n.\to x", "\n#..\n  \n.OX\n\n", "\u{feff}#..\r\n.OX\r\n")
  expect Picture.parse(text) == Picture.parse("#..\n.OX\n")
}

test "a picture is 1 to 16 stitches wide" {
  expect Picture.parse("#").width == 1
  expect Picture.parse("X".repeat(16)).rows == [Row { dark: 0xffff, locked: 0xffff }]
  expect Picture.parse(".".repeat(17)) fails :too_wide(1)
  expect Picture.parse(each("", " \n\n")) fails :empty
}

test "a mistake is reported by its place in the text" {
  expect Picture.parse("##\n\n#") fails :uneven(3, 1, 2)
  expect Picture.parse("##\n# é") fails :unknown_symbol(2, 3)
}
