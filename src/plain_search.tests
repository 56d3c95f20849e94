// The plain version of the search, which tries every mask and keeps each table in full. The real
// one has to choose the very same masks.
import ./chart { Design }
import ./plain_row_search { PlainChoices, RunTable, build_plain_table, plain_cheapest_mask }
import ./plain_subset_table { PlainTable }
import ./locks { forced_slips }
import ./stitches { Stitches }

// Returns the nearest chart's slips, for a design whose locks have no conflict.
//
// A table can take 64 KB, so a tall picture is cut into bands. The way up keeps only the table
// below each band, and the way down builds a band's other tables again when it gets there.
pub fn nearest_slips(design: Design, band_height: Size = 256) -> List<Stitches> {
  require band_height > 0

  height = design.picture.rows.size
  runs = RunTable.new(design.picture.width, design.max_run)
  var slips = List.filled(height, u16(0)), above: Stitches = 0
  for band, base in reverse band_bases(design, runs, band_height) {
    start = band * band_height
    end = min(start + band_height, height)
    var below: List<PlainTable> = [base]
    for row in start..end - 1 { below.push(table_of(design, runs, row, below[row - start])) }

    for row in reverse start..end {
      var choices = plain_choices(design, row)
      choices.optional &= ~above
      above = plain_cheapest_mask(choices, runs, below[row - start])
      slips[row] = above
    }
  }

  slips
}

// Returns the table of the row below each band.
fn band_bases(design: Design, runs: RunTable, band_height: Size) -> List<PlainTable> {
  require band_height > 0

  // The foundation slips nothing, so it suits every mask at no cost.
  var below = PlainTable.filled(0, 0)
  var bases: List<PlainTable> = [below]
  for row in 0..(design.picture.rows.size - 1).round_down(band_height) {
    below = table_of(design, runs, row, below)
    if (row + 1) % band_height == 0 { bases.push(below) }
  }

  bases
}

// Only the stitches that are optional in both this row and the next can make one depend on the
// other.
fn table_of(design: Design, runs: RunTable, row: Int, below: PlainTable) -> PlainTable {
  choices = plain_choices(design, row)
  build_plain_table(
    choices,
    runs,
    below,
    choices.optional & plain_choices(design, row + 1).optional,
  )
}

// A nearest chart never slips a stitch that the picture has in the row's own yarn, since knitting
// it would be just as legal, and one change nearer.
fn plain_choices(design: Design, row: Int) -> PlainChoices {
  wanted = design.wanted_slips(row)
  forced = forced_slips(design, row)
  blocked = forced_slips(design, row - 1) | forced_slips(design, row + 1)
  PlainChoices { wanted, forced, optional: wanted & ~forced & ~blocked }
}
