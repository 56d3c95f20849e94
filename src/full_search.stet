// The search with no shortcuts, which tries every mask of every row. This is only for proofs.
import ./one_row {
  RunRule, allows_fewer, best_fits, best_is_least, is_within, knit_count, knitting_costs,
  offer_has_both,
}
import ./row_search { Choices, best_on, best_over, is_built_on }
import ./row_table { Offer, mask_of, offer_of, unit_cost }
import ./stitches { Stitches }
import ./subset_table { entry, price }

// Each row can slip what it has to, and its neighbors leave those stitches alone.
pub spec fn is_workable(rule: RunRule, rows: [Choices]) -> Bool {
  (every row in rows { rule.has_room(row.forced, row.allowed) }) and every row in 1..rows.size {
    rows[row - 1].forced & rows[row].allowed == 0 and rows[row - 1].allowed & rows[row].forced == 0
  }
}

pub spec fn suits(rule: RunRule, choices: Choices, above: Stitches, slips: Stitches) -> Bool {
  rule.fits(choices.forced, choices.allowed & ~above, slips)
}

// Like an offer, but with the least cost of all the rows below added on.
pub spec fn score(rule: RunRule, rows: [Choices], row: Int, slips: Stitches) -> Int {
  least_cost(rule, rows, row - 1, slips) * unit_cost + offer_of(slips)
}

// The least score of any mask that suits the row above.
pub spec fn least_score(rule: RunRule, rows: [Choices], row: Int, above: Stitches) -> Int {
  opaque
  least_among(rule, rows, row, above, unit_cost)
}

// The fewest stitches that this row and those below can knit, beneath a mask.
pub spec fn least_cost(rule: RunRule, rows: [Choices], row: Int, above: Stitches) -> Int {
  if row < 0 { 0 } else { least_score(rule, rows, row, above) / unit_cost }
}

pub spec fn least_mask(rule: RunRule, rows: [Choices], row: Int, above: Stitches) -> Stitches {
  u16(least_score(rule, rows, row, above).floor_mod(unit_cost))
}

// Tries what's forced, and the first `count` masks.
spec fn least_among(rule: RunRule, rows: [Choices], row: Int, above: Stitches, count: Int) -> Int {
  opaque

  require 0 <= count <= unit_cost
  decreases (max(row + 1, 0), count)
  claim result >= 0

  choices = rows.get(row) else return 0
  is_tried = count > 0 and suits(rule, choices, above, u16(count - 1))
  slips = if is_tried { u16(count - 1) } else { choices.forced }
  found =
    least_among(rule, rows, row - 1, slips, unit_cost) / unit_cost * unit_cost + offer_of(slips)
  if count == 0 { found } else { min(found, least_among(rule, rows, row, above, count - 1)) }
}

// Each row's mask, going down from the top.
pub spec fn chosen(rule: RunRule, rows: [Choices], row: Int) -> Stitches {
  opaque

  decreases rows.size - row

  if row >= rows.size { 0 } else { least_mask(rule, rows, row, chosen(rule, rows, row + 1)) }
}

pub proof fn least_is_least(
  rule: RunRule,
  rows: [Choices],
  row: Int,
  above: Stitches,
  slips: Stitches,
) {
  require 0 <= row < rows.size, suits(rule, rows[row], above, slips)
  claim least_score(rule, rows, row, above) <= score(rule, rows, row, slips)

  among_is_least(rule, rows, row, above, slips, unit_cost)
}

proof fn among_is_least(
  rule: RunRule,
  rows: [Choices],
  row: Int,
  above: Stitches,
  slips: Stitches,
  count: Int,
) {
  require 0 <= row < rows.size, suits(rule, rows[row], above, slips), slips < count <= unit_cost
  decreases count
  claim least_among(rule, rows, row, above, count) <= score(rule, rows, row, slips)

  score_unfolds(rule, rows, row, slips)
  if slips < count - 1 { among_is_least(rule, rows, row, above, slips, count - 1) }
}

proof fn score_unfolds(rule: RunRule, rows: [Choices], row: Int, slips: Stitches) {
  require 0 <= row < rows.size
  claim score(rule, rows, row, slips)
    == least_among(rule, rows, row - 1, slips, unit_cost) / unit_cost * unit_cost + offer_of(slips)
}

pub proof fn least_suits(rule: RunRule, rows: [Choices], row: Int, above: Stitches) {
  require is_workable(rule, rows), 0 <= row < rows.size, rows[row].forced & above == 0

  spec slips = least_mask(rule, rows, row, above)
  claim suits(rule, rows[row], above, slips)
  claim least_score(rule, rows, row, above) == score(rule, rows, row, slips)
  claim least_score(rule, rows, row, above)
    == least_cost(rule, rows, row, above) * unit_cost + slips
  claim least_cost(rule, rows, row, above)
    == least_cost(rule, rows, row - 1, slips) + knit_count(slips)

  among_suits(rule, rows, row, above, unit_cost)
}

proof fn among_suits(rule: RunRule, rows: [Choices], row: Int, above: Stitches, count: Int) {
  require 0 <= row < rows.size, suits(rule, rows[row], above, rows[row].forced)
  require 0 <= count <= unit_cost
  decreases count

  spec least = least_among(rule, rows, row, above, count)
  claim suits(rule, rows[row], above, u16(least % unit_cost))
  claim least == score(rule, rows, row, u16(least % unit_cost))

  is_tried = count > 0 and suits(rule, rows[row], above, u16(count - 1))
  slips = if is_tried { u16(count - 1) } else { rows[row].forced }
  score_unfolds(rule, rows, row, slips)
  if count > 0 { among_suits(rule, rows, row, above, count - 1) }
}

pub proof fn chosen_suits(rule: RunRule, rows: [Choices], row: Int) {
  require is_workable(rule, rows), 0 <= row < rows.size
  decreases rows.size - row

  spec above = chosen(rule, rows, row + 1)
  claim rows[row].forced & above == 0
  claim chosen(rule, rows, row) == least_mask(rule, rows, row, above)
  claim suits(rule, rows[row], above, chosen(rule, rows, row))

  if row + 1 < rows.size { chosen_suits(rule, rows, row + 1) }

  least_suits(rule, rows, row, above)
}

// The table has what the rows below this one cost beneath each of its masks, less some constant.
pub spec fn is_table_below(rule: RunRule, rows: [Choices], row: Int, offers: [Offer]) -> Bool {
  opaque
  0 <= row < rows.size
    and not offers.is_empty()
    and (every offer in offers { mask_of(offer) & rows[row].forced == 0 })
    and every slips: Stitches {
      if is_within(slips, rows[row].allowed) {
        entry(offers, slips) + base_cost(rule, rows, row, offers)
          == least_cost(rule, rows, row - 1, slips)
      }
    }
}

pub spec fn base_cost(rule: RunRule, rows: [Choices], row: Int, offers: [Offer]) -> Int {
  least_cost(rule, rows, row - 1, 0) - entry(offers, 0)
}

// A row that slips what an offer does can knit those stitches instead, for the same price. So it
// only has to try the best mask that's clear of each offer.
pub proof fn table_gives_least(
  rule: RunRule,
  rows: [Choices],
  row: Int,
  offers: [Offer],
  above: Stitches,
) {
  require is_workable(rule, rows), is_table_below(rule, rows, row, offers)
  require rows[row].forced & above == 0
  claim least_score(rule, rows, row, above)
    == best_on(rule, rows[row], offers, above) + base_cost(rule, rows, row, offers) * unit_cost

  choices = rows[row]
  best = best_on(rule, choices, offers, above)
  if offers.first_where(offer => best_over(rule, choices, offer, above) == best) is some(offer) {
    free = choices.allowed & ~above & ~mask_of(offer)
    prove mask_of(offer) & choices.forced == 0
    best_fits(rule, choices.forced, free)
    slips = mask_of(rule.best(choices.forced, free))
    prove mask_of(offer) & slips == 0 and is_within(slips, choices.allowed)
    prove entry(offers, slips) <= price(offer, slips) == offer / unit_cost
    least_is_least(rule, rows, row, above, slips)
  }

  least = least_mask(rule, rows, row, above)
  least_suits(rule, rows, row, above)
  prove is_within(least, choices.allowed)
  if offers.first_where(offer => price(offer, least) == entry(offers, least)) is some(offer) {
    clear = least & ~mask_of(offer)
    prove mask_of(offer) & choices.forced == 0
    allows_fewer(rule, clear, least)
    best_is_least(rule, choices.forced, choices.allowed & ~above & ~mask_of(offer), clear)
    knitting_costs(least, mask_of(offer))
    offer_has_both(clear)
    prove clear <= least and least & mask_of(offer) == mask_of(offer) & least
    prove best <= best_over(rule, choices, offer, above)
  }
}

pub proof fn next_table(rule: RunRule, rows: [Choices], row: Int, below: [Offer], built: [Offer]) {
  require is_workable(rule, rows), is_table_below(rule, rows, row, below), row + 1 < rows.size
  require is_built_on(rule, rows[row], rows[row + 1].allowed, below, built)
  require not built.is_empty(),
    every offer in built { is_within(mask_of(offer), rows[row].allowed) }
  claim is_table_below(rule, rows, row + 1, built)

  prove every slips: Stitches {
    if is_within(slips, rows[row + 1].allowed) {
      entry(built, slips) + base_cost(rule, rows, row, below) == least_cost(rule, rows, row, slips)
    }
  } by {
    table_gives_least(rule, rows, row, below, slips)
  }
}

// No stitch is in contest between this row and the one below.
pub spec fn is_cut(rows: [Choices], row: Int) -> Bool {
  row <= 0 or row >= rows.size or rows[row - 1].allowed & rows[row].allowed == 0
}

pub spec fn is_part(rows: [Choices], first: Int, part: [Choices]) -> Bool {
  0 <= first
    and first + part.size <= rows.size
    and is_cut(rows, first)
    and is_cut(rows, first + part.size)
    and every at in 0..part.size { part[at] == rows[first + at] }
}

// Between two cuts, the rows have the masks that they'd have alone.
pub proof fn part_is_chosen_alone(
  rule: RunRule,
  rows: [Choices],
  first: Int,
  part: [Choices],
  at: Int,
) {
  require is_workable(rule, rows), is_workable(rule, part), is_part(rows, first, part)
  require 0 <= at < part.size
  decreases part.size - at
  claim chosen(rule, rows, first + at) == chosen(rule, part, at)

  chosen_suits(rule, rows, first + at)
  if at + 1 < part.size {
    part_is_chosen_alone(rule, rows, first, part, at + 1)
  } else {
    if first + at + 1 < rows.size {
      chosen_suits(rule, rows, first + at + 1)
      prove is_within(chosen(rule, rows, first + at + 1), rows[first + at + 1].allowed)
      prove rows[first + at].allowed & rows[first + at + 1].allowed == 0
    }

    ignores_whats_not_allowed(rule, rows, first + at, chosen(rule, rows, first + at + 1))
  }

  part_scores_alone(rule, rows, first, part, at, chosen(rule, part, at + 1))
}

pub proof fn ignores_whats_not_allowed(rule: RunRule, rows: [Choices], row: Int, above: Stitches) {
  require is_workable(rule, rows), 0 <= row < rows.size, rows[row].allowed & above == 0
  claim least_score(rule, rows, row, above) == least_score(rule, rows, row, 0)

  least_suits(rule, rows, row, above)
  least_suits(rule, rows, row, 0)
  least_is_least(rule, rows, row, above, least_mask(rule, rows, row, 0))
  least_is_least(rule, rows, row, 0, least_mask(rule, rows, row, above))
}

proof fn part_scores_alone(
  rule: RunRule,
  rows: [Choices],
  first: Int,
  part: [Choices],
  at: Int,
  above: Stitches,
) {
  require is_workable(rule, rows), is_workable(rule, part), is_part(rows, first, part)
  require 0 <= at < part.size, part[at].forced & above == 0
  decreases at
  claim least_score(rule, rows, first + at, above)
    == least_score(rule, part, at, above) + least_cost(rule, rows, first - 1, 0) * unit_cost

  whole = least_mask(rule, rows, first + at, above)
  alone = least_mask(rule, part, at, above)
  least_suits(rule, rows, first + at, above)
  least_suits(rule, part, at, above)
  least_is_least(rule, rows, first + at, above, alone)
  least_is_least(rule, part, at, above, whole)
  if at > 0 {
    prove part[at - 1].forced & part[at].allowed == 0
    part_scores_alone(rule, rows, first, part, at - 1, whole)
    part_scores_alone(rule, rows, first, part, at - 1, alone)
  } else if first > 0 {
    ignores_whats_not_allowed(rule, rows, first - 1, whole)
    ignores_whats_not_allowed(rule, rows, first - 1, alone)
  }
}
