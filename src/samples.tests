// Pictures and charts that several modules' tests start from.
import ./chart { Chart, Design }
import ./model { Grid }
import ./picture { Color, Picture, Row }
import ./stitches { Width, whole_row }

pub fn picture_of(grid: Grid) -> Picture { Picture.parse(model.drawing(grid)) }

// Has each legal mask in a row of the first yarn, with a row that slips nothing on top of it.
pub fn chart_of_every_mask(width: Width, first_yarn: Color) -> Chart {
  slips = List.filled_by(2 * Int(whole_row(width)), row => u16(row / 2 * (1 - row % 2)))
  picture = Picture { width, rows: List.filled(slips.size, Row { dark: 0, locked: 0 }) }
  Chart.of(Design { picture, first_yarn, max_run: 15 }, slips) else panic("it's legal")
}
