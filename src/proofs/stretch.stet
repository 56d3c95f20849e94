// Why a stretch gets the masks of the full search, though it's built a band at a time.
part of stretch

import ../full_search {
  chosen_suits, is_part, is_table_below, is_workable, next_table, part_is_chosen_alone,
  table_gives_least,
}
import ../one_row { Limit, is_within }
import ../row_search { best_on, can_contest, can_sit_on, is_built_on }
import ../row_table { Offer, unit_cost }
import ../subset_table {
  entry, highest_cost, is_lowered, is_thinned, is_unmarked, lowers_each_entry, stays_within,
}

// Each row has a stitch in contest with the next.
spec fn is_stretch(limit: Limit, rows: [Choices]) -> Bool {
  rows.size > 0
    and is_workable(limit, rows)
    and every row in 1..rows.size { rows[row - 1].allowed & rows[row].allowed != 0 }
}

spec fn starts_free(tables: [SubsetTable]) -> Bool { tables.size > 0 and tables[0].offers == [0] }

// The rows from `start` up have gained their masks, and the others are as they were.
spec fn has_chosen(
  limit: Limit,
  rows: [Choices],
  start: Int,
  before: [Stitches],
  after: [Stitches],
) -> Bool {
  before.size == after.size and every row in 0..after.size {
    after[row] == if row < start { before[row] } else { before[row] | chosen(limit, rows, row) }
  }
}

// A row can sit on this table, and its costs have grown by at most 16 a row.
spec fn is_sound(band: [Choices], row: Int, offers: [Offer]) -> Bool {
  0 <= row < band.size
    and not offers.is_empty()
    and stays_within(offers, 16 * (row + 1), ~band[row].forced)
}

spec fn is_step(limit: Limit, band: [Choices], row: Int, below: [Offer], built: [Offer]) -> Bool {
  opaque
  1 <= row < band.size
    and is_built_on(limit, band[row - 1], band[row].allowed, below, built)
    and every offer in built { is_within(mask_of(offer), band[row - 1].allowed) }
}

// Each of the first `count` tables was built on the one before.
spec fn are_built(limit: Limit, band: [Choices], tables: [SubsetTable], count: Int) -> Bool {
  count <= tables.size and every row in 0..count {
    is_sound(band, row, tables[row].offers)
      and (row == 0 or is_step(limit, band, row, tables[row - 1].offers, tables[row].offers))
  }
}

// The table below a band.
spec fn is_base(limit: Limit, stretch: [Choices], row: Int, offers: [Offer]) -> Bool {
  is_table_below(limit, stretch, row, offers)
    and (every offer in offers { offer / unit_cost <= 16 })
    and (row > 0 or offers == [0])
}

// The tables below all the bands before `start`.
spec fn are_bases(
  limit: Limit,
  stretch: [Choices],
  height: Int,
  start: Int,
  bases: [SubsetTable],
) -> Bool {
  start == bases.size * height
    and every band, base in bases { is_base(limit, stretch, band * height, base.offers) }
}

proof fn built_is_step(limit: Limit, band: [Choices], row: Int, below: [Offer], built: [Offer]) {
  require is_stretch(limit, band), 1 <= row < band.size <= 2049, is_sound(band, row - 1, below)
  require is_built_on(limit, band[row - 1], band[row].allowed, below, built)
  require stays_within(built, highest_cost(below) + 16, band[row - 1].allowed)
  claim is_step(limit, band, row, below, built), is_sound(band, row, built)
  claim every offer in built { is_unmarked(offer) }
}

proof fn thinned_is_step(
  limit: Limit,
  band: [Choices],
  row: Int,
  below: [Offer],
  full: [Offer],
  thinned: [Offer],
) {
  require is_step(limit, band, row, below, full),
    is_sound(band, row, full),
    is_thinned(full, thinned)
  claim is_step(limit, band, row, below, thinned), is_sound(band, row, thinned)
}

proof fn band_has_table(
  limit: Limit,
  stretch: [Choices],
  start: Int,
  end: Int,
  tables: [SubsetTable],
  at: Int,
) {
  require is_stretch(limit, stretch),
    0 <= start < end <= stretch.size,
    0 <= at < end - start <= 2049
  require are_built(limit, stretch[start..end], tables, end - start)
  require is_table_below(limit, stretch, start, tables[0].offers)
  decreases at
  claim is_table_below(limit, stretch, start + at, tables[at].offers)
  claim can_sit_on(limit, stretch[start + at], tables[at].offers)
  claim every offer in tables[at].offers { is_unmarked(offer) }

  if at > 0 {
    band_has_table(limit, stretch, start, end, tables, at - 1)
    next_table(limit, stretch, start + at - 1, tables[at - 1].offers, tables[at].offers)
  }
}

proof fn next_base(
  limit: Limit,
  stretch: [Choices],
  row: Int,
  full: [Offer],
  thinned: [Offer],
  lowered: [Offer],
) {
  require row > 0, is_table_below(limit, stretch, row, full), is_thinned(full, thinned)
  require is_lowered(thinned, entry(thinned, 0), lowered)
  claim is_base(limit, stretch, row, lowered)

  least = entry(thinned, 0)
  prove every slips: Stitches { entry(lowered, slips) == entry(full, slips) - least } by {
    lowers_each_entry(thinned, least, lowered, slips)
  }
}

proof fn table_gives_chosen(limit: Limit, stretch: [Choices], row: Int, offers: [Offer]) {
  require is_workable(limit, stretch), is_table_below(limit, stretch, row, offers)

  spec above = chosen(limit, stretch, row + 1)
  claim 0 <= row < stretch.size, stretch[row].forced & above == 0
  claim chosen(limit, stretch, row)
    == best_on(limit, stretch[row], offers, above).floor_mod(unit_cost)

  chosen_suits(limit, stretch, row)
  table_gives_least(limit, stretch, row, offers, above)
}

pub proof fn part_keeps_its_masks(limit: Limit, all: [Choices], first: Int, part: [Choices]) {
  require is_workable(limit, all), is_part(all, first, part)
  claim is_workable(limit, part)
  claim every at in 0..part.size { chosen(limit, all, first + at) == chosen(limit, part, at) }

  prove every at in 0..part.size { chosen(limit, all, first + at) == chosen(limit, part, at) } by {
    part_is_chosen_alone(limit, all, first, part, at)
  }
}

proof fn lone_row_takes_its_best(limit: Limit, rows: [Choices]) {
  require rows.size == 1, is_workable(limit, rows)
  claim chosen(limit, rows, 0) == mask_of(limit.best(rows[0].forced, rows[0].allowed))

  free: [Offer] = [0]
  table_gives_chosen(limit, rows, 0, free)
  prove best_on(limit, rows[0], free, 0) == limit.best(rows[0].forced, rows[0].allowed)
}
