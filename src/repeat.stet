// Finds the nearest chart that repeats upward.
import ./chart { Chart, Design, Repeat }
import ./locks { find_repeating_conflict }
import ./picture { Color, Picture }
import ./ring { Link, narrowed }
import ./ring_search { Ring, nearest_ring }
import ./row_table { RowTable }
import ./search { Unworkable, list_choices }
import ./stitches { MaxRun }

// Tries both yarns in the bottom row. If they tie, it starts with dark.
pub fn nearest_chart(picture: Picture, max_run: MaxRun) -> Chart {
  // After an odd number of rows, the yarns would be the other way around.
  repeat: Repeat = if picture.rows.size % 2 == 0 { :upward } else { :doubled }
  tile = if repeat is :upward {
    picture
  } else {
    Picture { ..picture, rows: picture.rows + picture.rows }
  }

  dark = Design { picture: tile, first_yarn: :dark, max_run }
  light = Design { picture: tile, first_yarn: :light, max_run }
  designs: List<Design> = match (find_repeating_conflict(dark), find_repeating_conflict(light)) {
    (none, none) => [dark, light]
    (none, some(_)) => [dark]
    (some(_), none) => [light]
    (some(dark_first), some(light_first)) => fail Unworkable { picture, dark_first, light_first }
  }

  (nearest, slips) = nearest_ring(RowTable.new(picture.width, max_run), designs.map(ring_of))
  Chart.of(designs[nearest], slips, repeat) else panic("the search only tries legal masks")
}

fn ring_of(design: Design) -> Ring {
  height = design.picture.rows.size
  var drawn_knits = 0
  for row in 0..height { drawn_knits += (~design.wanted_slips(row)).count_ones() }

  // The bottom and top rows leave each other's forced stitches alone, as any neighbors do.
  line = list_choices(design, 0, height)
  join = Link { row: 0, upper: ~line[height - 1].forced, lower: ~line[0].forced }
  Ring { choices: narrowed(line, join), drawn_knits }
}
