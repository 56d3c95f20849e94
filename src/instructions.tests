import ./chart { Design }
import ./picture { Picture }

fn write(chart: Chart) -> Text {
  var page = Page.new(4096)
  expect write_rows(chart, 0, edit page) == chart.slips.size
  heading(chart) + page.text().utf8_lossy()
}

test "each chart row is worked across and back, by its shortest repeat" {
  design = Design {
    picture: Picture.parse("######\n#..#..\n#.##.."),
    first_yarn: :dark,
    max_run: 2,
  }

  chart = Chart.of(design, [0b010011, 0b100100, 0]) else panic("it's legal")
  expect write(chart) == """
    With light, cast on a multiple of 6 stitches, plus 2 for the edges. Knit one row (WS).
    {advice}

    Row 1 (RS, dark): k1, *sl2, k2, sl1, k1; repeat from * to the last stitch, k1.
    Row 2 (WS, dark): k1, *k1, sl1, k2, sl2; repeat from * to the last stitch, k1.
    Row 3 (RS, light): k1, *k2, sl1; repeat from * to the last stitch, k1.
    Row 4 (WS, light): k1, *sl1, k2; repeat from * to the last stitch, k1.
    Row 5 (RS, dark): knit.
    Row 6 (WS, dark): knit.

    """
}
