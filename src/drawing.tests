import ./chart { Design }
import ./picture { Picture }

fn draw(chart: Chart) -> Text {
  var page = Page.new(4096)
  expect draw_rows(chart, 0, edit page) == chart.slips.size
  "{heading(chart)}{page.text().utf8_lossy()}\n{key}\n"
}

test "each kind of stitch has its own mark" {
  design = Design { picture: Picture.parse("X#.#\n#.O."), first_yarn: :dark, max_run: 2 }
  chart = Chart.of(design, [0b0110, 0b1001]) else panic("it's legal")
  expect draw(chart) == """
    4 stitches by 2 chart rows, with 2 changes.

    Chart     Changes   Rows  Yarn
    # . . #   X L . #   3-4   light
    # . . #   # . O D   1-2   dark

    # dark    D changed to dark    X locked dark
    . light   L changed to light   O locked light

    """
}
