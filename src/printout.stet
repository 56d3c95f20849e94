// Everything that's printed about a chart, a page at a time.
import io
import ./chart { Chart }
import ./drawing
import ./instructions
import ./page { Page }
import ./picture { Color }

// A file takes its pages fastest if they all have the same size, and that's a power of two.
const page_size = 256 * 1024

// A chart of this many rows takes about one page.
const short_chart = 1000

// Writes to standard output, and fails at the first page that's lost. Another core fills the next
// page while one is being written, unless the chart is too short to be worth starting a thread.
pub fn print(chart: Chart, cast_on: Color?) {
  page_count = if chart.slips.size <= short_chart { 1 } else { 2 }
  var pages = List.filled_by(page_count, _ => Page.new(page_size)), progress = Progress {}
  _ = pages.pipeline(
    Int.max_value(),
    (_, edit page) => fill_page(chart, cast_on, edit progress, edit page),
    (_, edit page) => io.with_stdout(add => add(page.text())),
  )
}

type Section = summary | rows(done: Size) | steps(done: Size) | end

// What comes next, after the text that didn't fit on the last page.
type Progress { overflow: List<u8> = [], section: Section = :summary }

// Returns false if there was nothing left to put on it.
fn fill_page(chart: Chart, cast_on: Color?, edit progress: Progress, edit page: Page) -> Bool {
  page.clear()
  page.add(progress.overflow)
  while not page.is_full() and progress.section is not :end {
    progress.section = add_section(chart, cast_on, progress.section, edit page)
  }

  progress.overflow = copy page.overflow()
  not page.text().is_empty()
}

// Adds a section, or as many of its rows as fit, and returns what comes next.
fn add_section(chart: Chart, cast_on: Color?, section: Section, edit page: Page) -> Section {
  match section {
    :summary => {
      page.add(drawing.heading(chart))
      :rows(0)
    }
    :rows(done) if done < chart.slips.size => :rows(drawing.draw_rows(chart, done, edit page))
    :rows(_) => {
      page.add("\n{drawing.key}\n\n{instructions.heading(chart, cast_on)}")
      :steps(0)
    }
    :steps(done) if done < chart.slips.size =>
      :steps(instructions.write_rows(chart, done, edit page))
    :steps(_) => {
      page.add(instructions.ending(chart))
      :end
    }
    :end => :end
  }
}
