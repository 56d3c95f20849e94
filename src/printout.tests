import ./chart { Chart, Design, Repeat }
import ./model
import ./plain_drawing
import ./plain_instructions
import ./samples { chart_of_every_mask, picture_of }
import ./search
import ./stitches { MaxRun, Width }

fn expect_plain_text(grid: model.Grid, max_run: MaxRun, page_size: Size, cast_on: Color? = none) {
  chart = search.nearest_chart(picture_of(grid), max_run) catch _ { return }
  expect_plain_chart(chart, page_size, cast_on)
}

fn expect_plain_chart(chart: Chart, page_size: Size, cast_on: Color? = none) {
  var printed = "", progress = Progress {}, page = Page.new(page_size)
  while fill_page(chart, cast_on, edit progress, edit page) {
    expect printed.size % page_size == 0
    printed.add(page.text().utf8_lossy())
  }

  expect printed == "{plain_drawing.draw(chart)}\n{plain_instructions.write(chart, cast_on)}"
}

type Count = Int where 1 <= it <= 12

test "the plain versions print the same" (
  seed: u64,
  width: Width,
  height: Count,
  max_run: MaxRun,
  page_size: u8,
) {
  expect_plain_text(
    model.random_grid(seed, width, height, Int(seed % 8)),
    max_run,
    Int(page_size) + 1,
  )
}

test "the plain versions print the same for either cast-on, wherever a page ends" {
  (cast_on, capacity) = (each(Color.all), each(1, 7, 1024))
  bottom_row = each(".......#.......#", "................", "###.###.###.###.", "...#...#...#...#")
  expect_plain_text([bottom_row], 3, capacity, cast_on)
}

test "the plain versions print the same as the row numbers grow" {
  grid = model.random_grid(1, each(1, 5, 16), each(5, 50, 499, 500, 501, 5001), 0)
  expect_plain_text(grid, 3, 1024)
}

test "the plain versions print the same for every mask" {
  set_time_limit(120s)
  expect_plain_chart(chart_of_every_mask(each(1..=16), :dark), 1024)
}

test "the plain versions print the same for a chart that repeats, wherever a page ends" {
  (height, capacity) = (each(2, 500), each(1, 7, 1024))
  picture = picture_of(model.random_grid(1, 16, height, 0))
  design = Design { picture, first_yarn: :dark, max_run: 3 }
  chart = Chart.of(design, List.filled(height, u16(0)), each(Repeat.upward, :doubled))
  expect_plain_chart(chart else panic("it's legal"), capacity)
}
