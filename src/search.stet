// Finds the legal chart that's nearest to a picture.
//
// One pass goes up the rows and builds a subset minimum table for each. A second comes back down,
// and takes each row's cheapest mask among those that suit the row above.
import parallel
import ./chart { Chart, Design }
import ./locks { Conflict, find_conflict, forced_slips }
import ./picture { Color, Picture }
import ./row_search { Choices, RunTable, build_table, cheapest_mask }
import ./stitches { MaxRun, Stitches }
import ./subset_table { SubsetTable }

// Why the locks can't be kept, for each yarn that the bottom row could use.
pub data Unworkable { dark_first: Conflict, light_first: Conflict }

pub fn Unworkable.message(self, picture: Picture) -> Text {
  "no chart can keep these locks. "
    + "With dark yarn in the bottom row, {@dark_first.message(picture)}. "
    + "With light, {@light_first.message(picture)}. "
    + "Count from the picture's top left."
}

// Tries both yarns in the bottom row. If they tie, it starts with dark.
pub fn nearest_chart(picture: Picture, max_run: MaxRun) -> Chart {
  claim if succeeds {
    result.design.picture == picture and result.design.max_run == max_run
  }

  claim if fails {
    every first_yarn: Color {
      find_conflict(Design { picture, first_yarn, max_run }) is not none
    }
  }

  dark = Design { picture, first_yarn: :dark, max_run }
  light = Design { picture, first_yarn: :light, max_run }
  match (find_conflict(dark), find_conflict(light)) {
    (some(dark_first), some(light_first)) => fail Unworkable { dark_first, light_first }
    (none, some(_)) => fit(dark)
    (some(_), none) => fit(light)
    (none, none) => nearest_of([dark, light])
  }
}

// Searches each design on its own core. A tie goes to the first.
fn nearest_of(designs: [Design; 2]) -> Chart {
  charts = parallel.map(designs, design => fit(design))
  charts.min_by(chart => chart.change_count()) else panic("each design has a chart")
}

// Returns the nearest chart for a design whose locks have no conflict.
//
// A table can take 64 KB, so a tall picture is cut into bands. The way up keeps only the table
// below each band, and the way down builds a band's other tables again when it gets there.
fn fit(design: Design, band_height: Size = 256) -> Chart {
  require band_height > 0
  claim result.design == design

  height = design.picture.rows.size
  runs = RunTable.new(design.picture.width, design.max_run)
  var slips = List.filled(height, u16(0)), above: Stitches = 0
  for band, base in reverse band_bases(design, runs, band_height) {
    start = band * band_height
    end = min(start + band_height, height)
    var below: List<SubsetTable> = [base]
    for row in start..end - 1 { below.push(table_of(design, runs, row, below[row - start])) }

    for row in reverse start..end {
      var choices = choices_of(design, row)
      choices.optional &= ~above
      above = cheapest_mask(choices, runs, below[row - start])
      slips[row] = above
    }
  }

  Chart.of(design, slips) else panic("the search only tries legal masks")
}

// Returns the table of the row below each band.
fn band_bases(design: Design, runs: RunTable, band_height: Size) -> List<SubsetTable> {
  require band_height > 0

  // The foundation slips nothing, so it suits every mask at no cost.
  var below = SubsetTable.filled(0, 0)
  var bases: List<SubsetTable> = [below]
  for row in 0..(design.picture.rows.size - 1).round_down(band_height) {
    below = table_of(design, runs, row, below)
    if (row + 1) % band_height == 0 { bases.push(below) }
  }

  bases
}

// Only the stitches that are optional in both this row and the next can make one depend on the
// other.
fn table_of(design: Design, runs: RunTable, row: Int, below: SubsetTable) -> SubsetTable {
  choices = choices_of(design, row)
  build_table(choices, runs, below, choices.optional & choices_of(design, row + 1).optional)
}

// A nearest chart never slips a stitch that the picture has in the row's own yarn, since knitting
// it would be just as legal, and one change nearer.
fn choices_of(design: Design, row: Int) -> Choices {
  wanted = design.wanted_slips(row)
  forced = forced_slips(design, row)
  blocked = forced_slips(design, row - 1) | forced_slips(design, row + 1)
  Choices { wanted, forced, optional: wanted & ~forced & ~blocked }
}
