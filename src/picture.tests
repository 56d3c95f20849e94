import ./model
import ./plain_picture

test "rows count from the bottom, and stitches from the right" {
  rows: List<Row> = [Row { dark: 0b001, locked: 0b011 }, Row { dark: 0b100, locked: 0 }]
  expect Picture.parse("#..\n.OX\n") == Picture { width: 3, rows }
}

test "spacing, case, line endings and a byte-order mark make no difference" {
  text = each("# . .\n.\to x", "\n#..\n  \n.OX\n\n", "\u{feff}#..\r\n.OX\r\n")
  expect Picture.parse(text) == Picture.parse("#..\n.OX\n")
}

test "a picture is 1 to 16 stitches wide" {
  expect Picture.parse("#").width == 1
  expect Picture.parse("X".repeat(16)).rows == [Row { dark: 0xffff, locked: 0xffff }]
  expect Picture.parse(".".repeat(17)) fails :too_wide(1)
  expect Picture.parse(each("", " \n\n")) fails :empty
}

test "a space or a tab is refused anywhere, unless there's a light stitch" {
  (dark, spacing) = ("#X\nx#\r\n\n".repeat(4), each(" ", "\t"))
  for at in 0..=dark.size {
    if dark[..at].ends_with("\r") { continue }
    text = dark[..at] + spacing + dark[at..]
    expect Picture.parse(text) fails :spaces_for_light
    for light in [".", "O", "o"] { expect Picture.parse("#{light}\n{text}").rows.size == 9 }
  }
}

test "any other mistake is reported before spaces with no light stitch" {
  expect Picture.parse("# #\n#") fails :uneven(2, 1, 2)
  expect Picture.parse("# #\n#" + each("?", "\r")) fails :unknown_symbol(2, 2)
  expect Picture.parse("# ".repeat(17)) fails :too_wide(1)
}

test "a mistake is reported by its place in the text" {
  expect Picture.parse("##\n\n#") fails :uneven(3, 1, 2)
  expect Picture.parse("##\n# é") fails :unknown_symbol(2, 3)
}

test "the first of a line's mistakes is the one that's reported" {
  expect Picture.parse("#".repeat(17) + "?") fails :too_wide(1)
  expect Picture.parse("#".repeat(16) + "?#") fails :unknown_symbol(1, 17)
}

test "a byte-order mark has to be whole, and at the start" {
  cut = "\u{feff}".bytes[..each(1, 2)]
  expect Picture.parse(concat([cut, each("", "\n#", "\r\n#", "#")])) fails :unknown_symbol(1, 1)
  expect Picture.parse(each(" ", "#") + "\u{feff}#") fails :unknown_symbol(1, 2)
}

type Outcome = parsed(Picture) | refused(ParseError)

fn outcome(parse: fn() -> Picture fails ParseError) -> Outcome {
  :parsed(parse() catch e { return :refused(e) })
}

fn expect_plain_outcome(text: [u8], piece_size: Size) {
  in_pieces = outcome(() => {
    var parser = Parser.new()
    for piece in text.chunks(piece_size) { parser.add(piece) }
    parser.finish()
  })

  expect in_pieces == outcome(() => plain_picture.parse(text.utf8_lossy()))
}

const intruders: List<Text> = [" ", "\t", "\n", "\r", "\r\n", "#", "x", "o", "\u{feff}", "é"]

test "the plain parser agrees, wherever the text is cut" (
  seed: u64,
  width: Width,
  has_returns: Bool,
  insertions: List<(u8, u8)>,
  piece_size: u8,
) {
  drawn = model.drawing(model.random_grid(seed, width, 30, 20))
  tidy = each(drawn, drawn.replace(".", "#").replace("O", "X"))
  var text = copy tidy.replace("\n", if has_returns { "\r\n" } else { "\n" }).bytes
  expect_plain_outcome(text, Int(piece_size) + 1)
  for (place, which) in insertions {
    at = place % (text.size + 1)
    text.replace_range(at, at, copy intruders[which % intruders.size].bytes)
    expect_plain_outcome(text, Int(piece_size) + 1)
  }
}

test "the plain parser agrees about every byte, in every place of a line" {
  width: Width = each(1, 7, 16)
  ending = each("\n", "\r\n")
  line = ".".repeat(width) + ending
  for place in 0..line.size {
    for byte in 0..256 {
      var text = copy line.repeat(2 + 18 / line.size).bytes
      text[line.size + place] = u8(byte)
      expect_plain_outcome(text, text.size)
    }
  }
}

test "the plain parser agrees about the start and the end of the text" {
  text = each("", "\u{feff}", "\u{feff}\u{feff}", "\n\u{feff}", "\u{feff}?")
    + each("", "#.")
    + each("", "\r", "\r\n", "\r\r\n", "\n\r")
  expect_plain_outcome(text, each(1, 2, 99))
}

// Tests whether a text has gone wrong already. A byte-order mark may have been cut short, a light
// stitch may be still to come, and a line isn't uneven until it ends, since that message gives its
// width.
fn has_mistake(start: [u8]) -> Bool {
  last_line = start.count(byte => byte == '\n') + 1
  [0, 1, 2].all(missing => {
    text = concat([start, "\u{feff}".bytes.last_items(missing), "\n"]).utf8_lossy()
    match outcome(() => plain_picture.parse(text)) {
      :parsed(_) | :refused(:empty) | :refused(:spaces_for_light) => false
      :refused(:uneven(line, _, _)) => line < last_line
      :refused(_) => true
    }
  })
}

test "a text is refused at the very byte where it goes wrong" (
  seed: u64,
  width: Width,
  insertions: List<(u8, u8)>,
) {
  var text = copy model.drawing(model.random_grid(seed, width, 3, 20)).bytes
  for (place, which) in insertions {
    at = place % (text.size + 1)
    text.replace_range(at, at, copy intruders[which % intruders.size].bytes)

    var parser = Parser.new(), is_refused = false
    for index, byte in text {
      parser.add([byte]) catch _ { is_refused = true }
      expect is_refused == has_mistake(text[..=index])
      if is_refused { break }
    }
  }
}
