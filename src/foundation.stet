// The plain rows that are knitted before a chart's bottom row.
import ./chart { Chart }
import ./picture { Color }

// A ridge is two more rows, across and back, which leave their yarn where row 1 starts.
pub data Foundation { cast_on: Color, ridge: Color? }

// The bottom row's slipped stitches show the yarn that it doesn't knit, and need that beneath them.
// So that yarn is cast on if none is named, and otherwise may have to follow as a ridge.
pub fn Foundation.under(chart: Chart, named: Color?) -> Foundation {
  slipped_yarn = chart.design.first_yarn.other()
  cast_on = named else slipped_yarn
  needs_ridge = cast_on != slipped_yarn and chart.slips[0] != 0
  Foundation { cast_on, ridge: if needs_ridge { slipped_yarn } else { none } }
}
