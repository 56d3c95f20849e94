// Finds the best masks for a list of rows, given what each may slip.
//
// One pass goes up the rows and builds a subset minimum table for each. A second comes back down,
// and takes each row's cheapest mask among those that suit the row above.
import ./full_search { chosen, is_cut }
import ./row_search { Choices, build_table, cheapest_mask }
import ./row_table { RowTable, mask_of }
import ./stitches { Stitches }
import ./subset_table { SubsetTable }

part proofs/stretch

// A row adds at most 16 to a cost, and each band counts from 0, so its costs fit in 16 bits.
pub type BandHeight = Int where 1 <= it <= 2048

// Adds each row's best mask to its slips, a stretch at a time. A stretch ends at a row that has no
// stitch in contest with the row above, so each has its own best masks.
pub inline fn fit_choices(
  rows: RowTable,
  choices: [Choices],
  edit slips: [Stitches],
  band_height: BandHeight = 256,
) {
  spec rule = rows.rule()
  proved require is_workable(rule, choices), slips.size == choices.size
  claim never panics except ["deep recursion"]
  claim terminates
  claim every at in 0..slips.size { slips[at] == (old slips)[at] | chosen(rule, choices, at) }

  var tables: List<SubsetTable> = [SubsetTable.free()], start = 0
  while start < slips.size {
    // Each stretch starts at a cut, on the free table.
    invariant 0 <= start <= slips.size, starts_free(tables), is_cut(choices, start)
    invariant every at in 0..start { slips[at] == (old slips)[at] | chosen(rule, choices, at) }
    invariant every at in start..slips.size { slips[at] == (old slips)[at] }
    decreases slips.size - start

    var end = start + 1
    while end < slips.size and choices[end - 1].allowed & choices[end].allowed != 0 { end += 1 }

    proof part_keeps_its_masks(rule, choices, start, choices[start..end])
    if end == start + 1 {
      proof lone_row_takes_its_best(rule, choices[start..end])
      slips[start] |= mask_of(rows.best_between(choices[start].forced, choices[start].allowed))
    } else {
      fit_stretch(rows, choices[start..end], band_height, edit tables, edit slips[start..end])
    }

    start = end
  }
}

// A tall stretch is cut into bands. The way up keeps only the table below each band, and the way
// down builds a band's other tables again when it gets there.
inline fn fit_stretch(
  rows: RowTable,
  stretch: [Choices],
  band_height: BandHeight,
  edit tables: List<SubsetTable>,
  edit slips: [Stitches],
) {
  spec rule = rows.rule()
  proved require is_stretch(rule, stretch), slips.size == stretch.size, starts_free(tables)
  claim never panics except ["deep recursion"]
  claim terminates
  claim starts_free(tables), has_chosen(rule, stretch, 0, old slips, slips)

  while tables.size < min(stretch.size, band_height + 1) { tables.push(SubsetTable.free()) }

  var bases = List<SubsetTable>(), start = 0
  while stretch.size - start > band_height {
    // The table below each earlier band is saved, and the one below this band comes first.
    invariant are_bases(rule, stretch, band_height, start, bases)
    invariant is_base(rule, stretch, start, tables[0].offers)

    build_tables(rows, stretch[start..start + band_height + 1], edit tables)
    proof band_has_table(rule, stretch, start, start + band_height + 1, tables, band_height)
    spec full = tables[band_height].offers
    tables[band_height].thin()
    next = tables[band_height].rebased()
    proof next_base(
      rule,
      stretch,
      start + band_height,
      full,
      tables[band_height].offers,
      next.offers,
    )
    bases.push(replace(edit tables[0], next))
    start += band_height
  }

  var end = stretch.size, above: Stitches = 0
  loop {
    invariant 0 <= start < end <= min(stretch.size, start + band_height)
    invariant are_bases(rule, stretch, band_height, start, bases)
    invariant is_base(rule, stretch, start, tables[0].offers)
    invariant above == chosen(rule, stretch, end), has_chosen(rule, stretch, end, old slips, slips)
    decreases start

    build_tables(rows, stretch[start..end], edit tables)
    for row in reverse start..end {
      invariant above == chosen(rule, stretch, row),
        has_chosen(rule, stretch, row, old slips, slips)

      proof band_has_table(rule, stretch, start, end, tables, row - start)
      proof table_gives_chosen(rule, stretch, row, tables[row - start].offers)
      above = cheapest_mask(rows, stretch[row], tables[row - start], above)
      slips[row] |= above
    }

    tables[0] = bases.pop() else return
    (start, end) = (start - band_height, start)
  }
}

// Builds the table below each row, given the one below the first.
inline fn build_tables(rows: RowTable, band: [Choices], edit tables: [SubsetTable]) {
  spec rule = rows.rule()
  proved require is_stretch(rule, band), band.size <= min(tables.size, 2049)
  proved require is_sound(band, 0, tables[0].offers)
  claim never panics except ["deep recursion"]
  claim terminates
  claim tables[0] == (old tables)[0], are_built(rule, band, tables, band.size)

  for row in 1..band.size {
    // The tables so far are right, and the first is as it was given.
    invariant tables[0] == (old tables)[0], are_built(rule, band, tables, row)

    build_table(rows, band[row - 1], band[row].allowed, tables[row - 1], edit tables[row])
    spec full = tables[row].offers
    proof built_is_step(rule, band, row, tables[row - 1].offers, full)

    // Thinning seldom helps a table that has neither grown nor lost a stitch. And the last table
    // is only read once, which takes less time than thinning it would.
    has_grown = tables[row].offers.size > tables[row - 1].offers.size
    has_narrowed = band[row - 1].allowed & ~band[row].allowed != 0
    if tables[row].offers.size > 1 and row + 1 < band.size and (has_grown or has_narrowed) {
      tables[row].thin()
      proof thinned_is_step(rule, band, row, tables[row - 1].offers, full, tables[row].offers)
    }
  }
}
