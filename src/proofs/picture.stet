// How a row matches the line that it was read from.
part of picture

import ../typed { capital, is_stitch }

spec fn Line.stitches(self) -> [u8] {
  if @count == 0 { [] } else { spelled(@row, @count) }
}

spec fn starts_with_row(text: [u8], row: Row, width: Width) -> Bool {
  text.size >= width and every column in 0..width {
    is_stitch(text[column]) and capital(text[column]) == symbol_of(row, width - 1 - column)
  }
}

spec fn between_lines(rows: [Row], width: Width) -> Typed {
  Typed { lines: spelled_rows(rows, width), open: [] }
}

proof fn past_a_tidy_line(rows: [Row], width: Width, row: Row, text: [u8], end: Int) {
  require starts_with_row(text, row, width), 0 <= end < text.size, text[end] == '\n'
  require end == width or (end == width + 1 and text[width] == '\r')
  claim between_lines(rows, width).after(text)
    == between_lines(rows + [row], width).after(text[end + 1..])

  prove text[..width].filter(is_stitch) == text[..width]
  prove stitches_in(text[..width]) == spelled(row, width)
  prove text[..end] == text[..width] + text[width..end] and stitches_in(text[width..end]).is_empty()

  stitches_join(text[..width], text[width..end])
  past_a_line(between_lines(rows, width), text, end)
}
