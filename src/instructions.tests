import ./chart { Design }
import ./knitter
import ./page { room }
import ./picture { Color, Picture, Row }
import ./samples { chart_of_every_mask }

fn write(chart: Chart, cast_on: Color? = none) -> Text {
  var page = Page.new(room * chart.slips.size)
  expect write_rows(chart, 0, edit page) == chart.slips.size
  heading(chart, cast_on) + page.text().utf8_lossy()
}

test "each chart row is worked across and back, by its shortest repeat" {
  design = Design {
    picture: Picture.parse("######\n#..#..\n#.##.."),
    first_yarn: :dark,
    max_run: 2,
  }

  chart = Chart.of(design, [0b010011, 0b100100, 0]) else panic("it's legal")
  expect write(chart) == """
    With light, cast on a multiple of 6 stitches, plus 2 for the edges. Knit one row (WS).
    {advice}

    Row 1 (RS, dark): k1, *sl2, k2, sl1, k1; repeat from * to the last stitch, k1.
    Row 2 (WS, dark): k1, *k1, sl1, k2, sl2; repeat from * to the last stitch, k1.
    Row 3 (RS, light): k1, *k2, sl1; repeat from * to the last stitch, k1.
    Row 4 (WS, light): k1, *sl1, k2; repeat from * to the last stitch, k1.
    Row 5 (RS, dark): knit.
    Row 6 (WS, dark): knit.

    """
}

test "a bottom row that slips gets a ridge to slip, if its own yarn is cast on" {
  design = Design { picture: Picture.parse("##.#"), first_yarn: :dark, max_run: 2 }
  chart = Chart.of(design, [0b0010]) else panic("it's legal")
  expect write(chart, :light) == write(chart)
  expect write(chart, :dark) == """
    With dark, cast on a multiple of 4 stitches, plus 2 for the edges. Knit one row (WS).
    With light, knit two rows (RS, then WS), so that row 1 has light stitches to slip.
    {advice}

    Row 1 (RS, dark): k1, *k1, sl1, k2; repeat from * to the last stitch, k1.
    Row 2 (WS, dark): k1, *k2, sl1, k1; repeat from * to the last stitch, k1.

    """
}

test "the knitter makes any bottom row, whichever yarn is cast on" {
  width: Width = each(1..=16)
  (first_yarn, cast_on) = (each(Color.all), each(Color.all))
  picture = Picture { width, rows: [Row { dark: 0, locked: 0 }] }
  for slips in 0..whole_row(width) {
    chart = Chart.of(Design { picture, first_yarn, max_run: 15 }, [slips]) else panic("it's legal")
    expect knitter.knit(write(chart, cast_on).lines(), width, 15, cast_on: cast_on)
      == knitter.knit(write(chart).lines(), width, 15)
  }
}

test "the knitter makes every mask of every width, in both yarns" {
  set_time_limit(120s)
  width: Width = each(1..=16)
  chart = chart_of_every_mask(width, each(Color.all))
  fabric = knitter.knit(write(chart).lines(), 2 * width, 15)
  expect fabric.size == chart.slips.size
  for row, loops in fabric {
    for at, symbol in loops.bytes {
      expect (symbol == '#') == (chart.color(row, width - 1 - at % width) is :dark)
    }
  }
}
