import ./model
import ./picture { Picture }
import ./plain_drawing
import ./search
import ./stitches { MaxRun, Width }

fn expect_plain_text(grid: model.Grid, max_run: MaxRun, page_rows: Size) {
  chart = search.nearest_chart(Picture.parse(model.drawing(grid)), max_run) catch _ { return }
  var printed = ""
  print(chart, bytes => printed.add(bytes.utf8_lossy()), page_rows)
  expect printed == "{plain_drawing.draw(chart)}\n{instructions.write(chart)}"
}

type Count = Int where 1 <= it <= 12

test "the plain versions print the same" (
  seed: u64,
  width: Width,
  height: Count,
  max_run: MaxRun,
  page_rows: Count,
) {
  expect_plain_text(model.random_grid(seed, width, height, Int(seed % 8)), max_run, page_rows)
}

test "the plain versions print the same as the row numbers grow" {
  grid = model.random_grid(1, each(1, 5, 16), each(5, 50, 499, 500, 501, 5001), 0)
  expect_plain_text(grid, 3, 1024)
}
