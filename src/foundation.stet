// The plain rows that are knitted before a chart's bottom row.
import ./chart { Chart, shown }
import ./picture { Color }
import ./stitches { has }

// A ridge is two more rows, across and back, which leave their yarn where row 1 starts.
pub data Foundation { cast_on: Color, ridge: Color? }

// The bottom row's slipped stitches show the yarn that it doesn't knit, and need that beneath them.
// So that yarn is cast on if none is named, and otherwise may have to follow as a ridge.
pub fn Foundation.under(chart: Chart, named: Color?) -> Foundation {
  claim never panics
  claim result.cast_on == (named else chart.design.first_yarn.other())

  // No stitch is slipped over the wrong color, and nobody knits a ridge that isn't needed.
  claim can_rest_on(chart, result.ridge else result.cast_on)
  claim result.ridge is none or not can_rest_on(chart, result.cast_on)

  slipped_yarn = chart.design.first_yarn.other()
  cast_on = named else slipped_yarn
  needs_ridge = cast_on != slipped_yarn and chart.slips[0] != 0
  Foundation { cast_on, ridge: if needs_ridge { slipped_yarn } else { none } }
}

// Each stitch that the bottom row slips has its own color in a plain row of this yarn.
spec fn can_rest_on(chart: Chart, yarn: Color) -> Bool {
  every stitch in 0..chart.design.picture.width {
    not has(chart.slips[0], stitch) or shown(chart.design, chart.slips, 0, stitch) == yarn
  }
}
