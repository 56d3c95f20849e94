// Everything that's printed about a chart, a page at a time.
import ./chart { Chart }
import ./drawing
import ./instructions
import ./page { Page }

pub fn print<E>(chart: Chart, add: fn([u8]) fails E, page_rows: Size = 1024) {
  require page_rows > 0

  height = chart.slips.size
  var page = Page.new()
  add(drawing.heading(chart))
  for drawn in 0..height by page_rows {
    page.clear()
    drawing.draw_rows(chart, max(height - drawn - page_rows, 0), height - drawn, edit page)
    add(page.text())
  }

  add("\n{drawing.key}\n\n")
  add(instructions.heading(chart))
  for start in 0..height by page_rows {
    page.clear()
    instructions.write_rows(chart, start, min(start + page_rows, height), edit page)
    add(page.text())
  }
}
