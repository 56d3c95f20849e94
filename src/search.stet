// Finds the legal chart that's nearest to a picture.
//
// One pass goes up the rows and builds a subset minimum table for each. A second comes back down,
// and takes each row's cheapest mask among those that suit the row above.
import parallel
import ./chart { Chart, Design }
import ./locks { Conflict, find_conflict, forced_slips, is_real }
import ./picture { Color, Picture }
import ./row_search { Choices, build_table, cheapest_mask }
import ./row_table { RowTable, mask_of }
import ./stitches { MaxRun, Stitches }
import ./subset_table { SubsetTable }

// Why the locks can't be kept, for each yarn that the bottom row could use.
pub data Unworkable { picture: Picture, dark_first: Conflict, light_first: Conflict }

pub fn Unworkable.message(self) -> Text {
  "no chart can keep these locks. "
    + "With dark yarn in the bottom row, {@dark_first.message(@picture)}. "
    + "With light, {@light_first.message(@picture)}. "
    + "Count from the picture's top left."
}

// Tries both yarns in the bottom row. If they tie, it starts with dark.
pub fn nearest_chart(take picture: Picture, max_run: MaxRun) -> Chart {
  claim if succeeds {
    result.design.picture == old picture and result.design.max_run == max_run
  }

  claim if fails {
    every first_yarn: Color {
      find_conflict(Design { picture: old picture, first_yarn, max_run }) is not none
    }
  }

  // A refusal names a place where the locks really clash, for each yarn.
  claim if fails Unworkable(refusal) {
    refusal.picture == picture
      and is_real(Design { picture, first_yarn: :dark, max_run }, refusal.dark_first)
      and is_real(Design { picture, first_yarn: :light, max_run }, refusal.light_first)
  }

  var design = Design { picture, first_yarn: :dark, max_run }
  dark_conflict = find_conflict(design)
  design.first_yarn = :light
  light_conflict = find_conflict(design)
  if dark_conflict is some(dark_first) and light_conflict is some(light_first) {
    fail Unworkable { picture: take design.picture, dark_first, light_first }
  }

  // What one yarn may slip, the other never does. So one list has room for both of their masks.
  rows = RowTable.new(design.picture.width, max_run)
  var slips = List.filled(design.picture.rows.size, u16(0)), fewest = Int.max_value()
  if light_conflict is none { fewest = add_slips(design, rows, edit slips) }
  if dark_conflict is none {
    design.first_yarn = :dark
    if add_slips(design, rows, edit slips) > fewest { design.first_yarn = :light }
  }

  drop_unwanted(design, edit slips)
  Chart.of(design, slips) else panic("the search only tries legal masks")
}

simd fn drop_unwanted(design: Design, edit slips: [Stitches]) {
  require slips.size == design.picture.rows.size

  for row in 0..slips.size { slips[row] &= design.wanted_slips(row) }
}

// Adds the nearest chart's slips to each row's, for a design whose locks have no conflict. Returns
// how many changes that chart has.
fn add_slips(
  design: Design,
  rows: RowTable,
  edit slips: [Stitches],
  band_height: BandHeight = 256,
  part_height: Size = 4096,
) -> Int {
  var bounds: List<Int> = [0], end = 0
  while end < slips.size {
    end = min(end + part_height, slips.size)
    while end < slips.size and is_contested(design, end - 1) { end += 1 }
    bounds.push(end)
  }

  parallel
    .map_parts(
      edit slips,
      bounds,
      (part, edit part_slips) => fit_rows(design, rows, bounds[part], edit part_slips, band_height),
    )
    .sum()
}

// Tests whether this row and the one above could both slip some stitch.
fn is_contested(design: Design, row: Int) -> Bool {
  choices = list_choices(design, row, 2)
  choices[0].allowed & choices[1].allowed != 0
}

// A row adds at most 16 to a cost, and each band counts from 0, so its costs fit in 16 bits.
type BandHeight = Int where 1 <= it <= 2048

// Chooses the slips of the rows from `first` up, a stretch at a time. A stretch ends at a row that
// has no stitch in contest with the row above, so each has its own best masks.
simd fn fit_rows(
  design: Design,
  rows: RowTable,
  first: Size,
  edit slips: [Stitches],
  band_height: BandHeight,
) -> Int {
  choices = list_choices(design, first, slips.size)
  var tables: List<SubsetTable> = [SubsetTable.free()], start = 0
  while start < slips.size {
    var end = start + 1
    while end < slips.size and choices[end - 1].allowed & choices[end].allowed != 0 { end += 1 }
    if end == start + 1 {
      slips[start] |= mask_of(rows.best_between(choices[start].forced, choices[start].allowed))
    } else {
      fit_stretch(rows, choices[start..end], band_height, edit tables, edit slips[start..end])
    }

    start = end
  }

  var changes = 0
  for at in 0..slips.size {
    changes += (design.wanted_slips(first + at) & ~slips[at]).count_ones()
  }

  changes
}

// A tall stretch is cut into bands. The way up keeps only the table below each band, and the way
// down builds a band's other tables again when it gets there.
inline fn fit_stretch(
  rows: RowTable,
  stretch: [Choices],
  band_height: BandHeight,
  edit tables: List<SubsetTable>,
  edit slips: [Stitches],
) {
  while tables.size < min(stretch.size, band_height + 1) { tables.push(SubsetTable.free()) }

  var bases = List<SubsetTable>(), start = 0
  while stretch.size - start > band_height {
    build_tables(rows, stretch[start..start + band_height + 1], edit tables)
    tables[band_height].thin()
    next = tables[band_height].rebased()
    bases.push(replace(edit tables[0], next))
    start += band_height
  }

  var end = stretch.size, above: Stitches = 0
  loop {
    build_tables(rows, stretch[start..end], edit tables)
    for row in reverse start..end {
      above = cheapest_mask(rows, stretch[row], tables[row - start], above)
      slips[row] |= above
    }

    tables[0] = bases.pop() else return
    (start, end) = (start - band_height, start)
  }
}

// Builds the table below each row, given the one below the first.
inline fn build_tables(rows: RowTable, band: [Choices], edit tables: [SubsetTable]) {
  for row in 1..band.size {
    build_table(rows, band[row - 1], band[row].allowed, tables[row - 1], edit tables[row])

    // Thinning seldom helps a table that has neither grown nor lost a stitch. And the last table
    // is only read once, which takes less time than thinning it would.
    has_grown = tables[row].offers.size > tables[row - 1].offers.size
    has_narrowed = band[row - 1].allowed & ~band[row].allowed != 0
    if tables[row].offers.size > 1 and row + 1 < band.size and (has_grown or has_narrowed) {
      tables[row].thin()
    }
  }
}

// A nearest chart never slips a stitch that the picture has in the row's own yarn, since knitting
// it would be just as legal, and one change nearer.
simd fn list_choices(design: Design, first: Size, count: Size) -> List<Choices> {
  require first + count <= design.picture.rows.size

  // This has the rows below and above as well.
  var forced = List.filled(count + 2, u16(0))
  forced[0] = forced_slips(design, first - 1)
  forced[count + 1] = forced_slips(design, first + count)
  for at in 0..count {
    forced[at + 1] = design.wanted_slips(first + at) & design.picture.rows[first + at].locked
  }

  List.filled_by(count, at => Choices {
    forced: forced[at + 1],
    allowed: design.wanted_slips(first + at) & ~(forced[at] | forced[at + 2]),
  })
}
