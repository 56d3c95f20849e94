// Why a stretch gets the masks of the full search, though it's built a band at a time.
part of stretch

import ../full_search {
  chosen_suits, is_part, is_table_below, is_workable, next_table, part_is_chosen_alone,
  table_gives_least,
}
import ../one_row { RunRule, is_within }
import ../row_search { best_on, can_contest, can_sit_on, is_built_on }
import ../row_table { Offer, unit_cost }
import ../subset_table {
  entry, highest_cost, is_lowered, is_thinned, is_unmarked, lowers_each_entry, stays_within,
}

// Each row has a stitch in contest with the next.
spec fn is_stretch(rule: RunRule, rows: [Choices]) -> Bool {
  rows.size > 0
    and is_workable(rule, rows)
    and every row in 1..rows.size { rows[row - 1].allowed & rows[row].allowed != 0 }
}

spec fn starts_free(tables: [SubsetTable]) -> Bool { tables.size > 0 and tables[0].offers == [0] }

// The rows from `start` up have gained their masks, and the others are as they were.
spec fn has_chosen(
  rule: RunRule,
  rows: [Choices],
  start: Int,
  before: [Stitches],
  after: [Stitches],
) -> Bool {
  before.size == after.size and every row in 0..after.size {
    after[row] == if row < start { before[row] } else { before[row] | chosen(rule, rows, row) }
  }
}

// A row can sit on this table, and its costs have grown by at most 16 a row.
spec fn is_sound(band: [Choices], row: Int, offers: [Offer]) -> Bool {
  0 <= row < band.size
    and not offers.is_empty()
    and stays_within(offers, 16 * (row + 1), ~band[row].forced)
}

spec fn is_step(rule: RunRule, band: [Choices], row: Int, below: [Offer], built: [Offer]) -> Bool {
  opaque
  1 <= row < band.size
    and is_built_on(rule, band[row - 1], band[row].allowed, below, built)
    and every offer in built { is_within(mask_of(offer), band[row - 1].allowed) }
}

// Each of the first `count` tables was built on the one before.
spec fn are_built(rule: RunRule, band: [Choices], tables: [SubsetTable], count: Int) -> Bool {
  count <= tables.size and every row in 0..count {
    is_sound(band, row, tables[row].offers)
      and (row == 0 or is_step(rule, band, row, tables[row - 1].offers, tables[row].offers))
  }
}

// The table below a band.
spec fn is_base(rule: RunRule, stretch: [Choices], row: Int, offers: [Offer]) -> Bool {
  is_table_below(rule, stretch, row, offers)
    and (every offer in offers { offer / unit_cost <= 16 })
    and (row > 0 or offers == [0])
}

// The tables below all the bands before `start`.
spec fn are_bases(
  rule: RunRule,
  stretch: [Choices],
  height: Int,
  start: Int,
  bases: [SubsetTable],
) -> Bool {
  start == bases.size * height
    and every band, base in bases { is_base(rule, stretch, band * height, base.offers) }
}

proof fn built_is_step(rule: RunRule, band: [Choices], row: Int, below: [Offer], built: [Offer]) {
  require is_stretch(rule, band), 1 <= row < band.size <= 2049, is_sound(band, row - 1, below)
  require is_built_on(rule, band[row - 1], band[row].allowed, below, built)
  require stays_within(built, highest_cost(below) + 16, band[row - 1].allowed)
  claim is_step(rule, band, row, below, built), is_sound(band, row, built)
  claim every offer in built { is_unmarked(offer) }
}

proof fn thinned_is_step(
  rule: RunRule,
  band: [Choices],
  row: Int,
  below: [Offer],
  full: [Offer],
  thinned: [Offer],
) {
  require is_step(rule, band, row, below, full),
    is_sound(band, row, full),
    is_thinned(full, thinned)
  claim is_step(rule, band, row, below, thinned), is_sound(band, row, thinned)
}

proof fn band_has_table(
  rule: RunRule,
  stretch: [Choices],
  start: Int,
  end: Int,
  tables: [SubsetTable],
  at: Int,
) {
  require is_stretch(rule, stretch), 0 <= start < end <= stretch.size, 0 <= at < end - start <= 2049
  require are_built(rule, stretch[start..end], tables, end - start)
  require is_table_below(rule, stretch, start, tables[0].offers)
  decreases at
  claim is_table_below(rule, stretch, start + at, tables[at].offers)
  claim can_sit_on(rule, stretch[start + at], tables[at].offers)
  claim every offer in tables[at].offers { is_unmarked(offer) }

  if at > 0 {
    band_has_table(rule, stretch, start, end, tables, at - 1)
    next_table(rule, stretch, start + at - 1, tables[at - 1].offers, tables[at].offers)
  }
}

proof fn next_base(
  rule: RunRule,
  stretch: [Choices],
  row: Int,
  full: [Offer],
  thinned: [Offer],
  lowered: [Offer],
) {
  require row > 0, is_table_below(rule, stretch, row, full), is_thinned(full, thinned)
  require is_lowered(thinned, entry(thinned, 0), lowered)
  claim is_base(rule, stretch, row, lowered)

  least = entry(thinned, 0)
  prove every slips: Stitches { entry(lowered, slips) == entry(full, slips) - least } by {
    lowers_each_entry(thinned, least, lowered, slips)
  }
}

proof fn table_gives_chosen(rule: RunRule, stretch: [Choices], row: Int, offers: [Offer]) {
  require is_workable(rule, stretch), is_table_below(rule, stretch, row, offers)

  spec above = chosen(rule, stretch, row + 1)
  claim 0 <= row < stretch.size, stretch[row].forced & above == 0
  claim chosen(rule, stretch, row)
    == best_on(rule, stretch[row], offers, above).floor_mod(unit_cost)

  chosen_suits(rule, stretch, row)
  table_gives_least(rule, stretch, row, offers, above)
}

pub proof fn part_keeps_its_masks(rule: RunRule, all: [Choices], first: Int, part: [Choices]) {
  require is_workable(rule, all), is_part(all, first, part)
  claim is_workable(rule, part)
  claim every at in 0..part.size { chosen(rule, all, first + at) == chosen(rule, part, at) }

  prove every at in 0..part.size { chosen(rule, all, first + at) == chosen(rule, part, at) } by {
    part_is_chosen_alone(rule, all, first, part, at)
  }
}

proof fn lone_row_takes_its_best(rule: RunRule, rows: [Choices]) {
  require rows.size == 1, is_workable(rule, rows)
  claim chosen(rule, rows, 0) == mask_of(rule.best(rows[0].forced, rows[0].allowed))

  free: [Offer] = [0]
  table_gives_chosen(rule, rows, 0, free)
  prove best_on(rule, rows[0], free, 0) == rule.best(rows[0].forced, rows[0].allowed)
}
