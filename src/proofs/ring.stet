// Why the tables that meet at the top row give the least score of an opened ring.
part of ring

import ../full_search {
  base_cost, ignores_whats_not_allowed, is_table_below, least_cost, least_is_least, least_mask,
  least_suits, next_table, table_gives_least,
}
import ../one_row { best_fits, best_is_least, knit_count }
import ../row_search { can_sit_on, is_built_on }
import ../row_table { offer_of }
import ../stacks {
  knits_join, knits_reversed, one_more_row, stack_costs_no_less, traced, traced_is_stack,
}
import ../subset_table {
  entry, highest_cost, is_lowered, is_thinned, is_unmarked, lowers_each_entry, price, stays_within,
}

spec fn allowed_at(ring: [Choices], link: Link, row: Int) -> Stitches {
  if row == link.row {
    link.upper
  } else if row == link.row - 1 or row == link.row - 1 + ring.size {
    link.lower
  } else {
    0xffff
  }
}

pub proof fn narrowing_is_ring(rule: RunRule, line: [Choices], link: Link) {
  require line.size >= 2, is_workable(rule, line), is_link(line, link)
  require link.row == 0 or is_ring(rule, line)
  claim is_ring(rule, narrowing(line, link))
  claim is_within(link_below(narrowing(line, link), link.row).contested(), link.contested())

  ring = narrowing(line, link)
  prove every row in 0..ring.size { rule.has_room(ring[row].forced, ring[row].allowed) } by {
    prove rule.has_room(line[row].forced, line[row].allowed)
    prove is_within(line[row].forced, allowed_at(line, link, row))
  }
}

pub proof fn narrowing_keeps_to_link(
  rule: RunRule,
  ring: [Choices],
  link: Link,
  slips: [Stitches],
) {
  require ring.size >= 2, link.row < ring.size
  claim closes(rule, narrowing(ring, link), slips)
    == (closes(rule, ring, slips) and keeps_to(link, slips))

  narrow = narrowing(ring, link)
  if slips.size == ring.size {
    prove every row in 0..ring.size {
      rule.fits(narrow[row].forced, narrow[row].allowed, slips[row])
        == (rule.fits(ring[row].forced, ring[row].allowed, slips[row])
          and is_within(slips[row], allowed_at(ring, link, row)))
    }

    prove allowed_at(ring, link, link.row) == link.upper
    prove allowed_at(ring, link, row_below(ring, link.row)) == link.lower
  }
}

pub proof fn own_link_rules_nothing_out(rule: RunRule, ring: [Choices], row: Size) {
  require is_ring(rule, ring), row < ring.size
  claim is_link(ring, link_below(ring, row))
  claim every slips: [Stitches] {
    if closes(rule, ring, slips) { keeps_to(link_below(ring, row), slips) }
  }

  // Each of the two rows allows what it has to slip, and leaves the other's alone.
  (upper, lower) = (ring[row], ring[row_below(ring, row)])
  prove is_within(upper.forced, upper.allowed) and is_within(lower.forced, lower.allowed)
  prove upper.forced & lower.allowed == 0 and lower.forced & upper.allowed == 0 by {
    cases row == 0
  }
}

// A row can sit next to this table, whose costs are counted up from the least.
spec fn is_small(choices: Choices, offers: [Offer]) -> Bool {
  not offers.is_empty() and stays_within(offers, 16, ~choices.forced)
}

// What a mask comes to between two tables.
spec fn total(below: [Offer], above: [Offer], slips: Stitches) -> Int {
  (entry(below, slips) + entry(above, slips)) * unit_cost + offer_of(slips)
}

spec fn pair_offer(rule: RunRule, choices: Choices, lower: Offer, upper: Offer) -> Int {
  (lower / unit_cost + upper / unit_cost) * unit_cost
    + rule.best(choices.forced, choices.allowed & ~mask_of(lower) & ~mask_of(upper))
}

spec fn beats_pairs(
  rule: RunRule,
  choices: Choices,
  below: [Offer],
  above: [Offer],
  best: Int,
) -> Bool {
  every lower in below {
    every upper in above { best <= pair_offer(rule, choices, lower, upper) }
  }
}

spec fn is_reached(
  rule: RunRule,
  choices: Choices,
  below: [Offer],
  above: [Offer],
  best: Int,
) -> Bool {
  opaque
  0 <= best < (highest_cost(below) + highest_cost(above) + 17) * unit_cost
    and rule.fits(choices.forced, choices.allowed, u16(best % unit_cost))
    and total(below, above, u16(best % unit_cost)) <= best
}

spec fn is_best_between(
  rule: RunRule,
  choices: Choices,
  below: [Offer],
  above: [Offer],
  best: Offer,
) -> Bool {
  opaque
  is_reached(rule, choices, below, above, best) and every slips: Stitches {
    if rule.fits(choices.forced, choices.allowed, slips) { best <= total(below, above, slips) }
  }
}

proof fn pair_is_reached(
  rule: RunRule,
  choices: Choices,
  below: [Offer],
  above: [Offer],
  lower: Offer,
  upper: Offer,
) {
  require rule.has_room(choices.forced, choices.allowed)
  require is_small(choices, below), is_small(choices, above), below.has(lower), above.has(upper)

  spec free = choices.allowed & ~mask_of(lower) & ~mask_of(upper)
  claim rule.has_room(choices.forced, free), lower / unit_cost <= 16, upper / unit_cost <= 16
  claim rule.best(choices.forced, free) < 17 * unit_cost
  claim is_reached(rule, choices, below, above, pair_offer(rule, choices, lower, upper))

  best_fits(rule, choices.forced, free)
  slips = mask_of(rule.best(choices.forced, free))
  prove mask_of(lower) & slips == 0
    and mask_of(upper) & slips == 0
    and is_within(slips, choices.allowed)
  prove entry(below, slips) <= price(lower, slips) == lower / unit_cost
}

// A mask that slips what an offer does can knit those stitches instead, for no more.
proof fn pair_is_no_worse(
  rule: RunRule,
  choices: Choices,
  lower: Offer,
  upper: Offer,
  slips: Stitches,
) {
  require rule.has_room(choices.forced, choices.allowed),
    rule.fits(choices.forced, choices.allowed, slips)
  require mask_of(lower) & choices.forced == 0, mask_of(upper) & choices.forced == 0
  claim pair_offer(rule, choices, lower, upper)
    <= (price(lower, slips) + price(upper, slips)) * unit_cost + offer_of(slips)

  (a, b) = (mask_of(lower), mask_of(upper))
  clear = slips & ~a & ~b
  best_is_least(rule, choices.forced, choices.allowed & ~a & ~b, clear)
  knitting_both_costs(slips, a, b)
}

proof fn knitting_both_costs(slips: Stitches, a: Stitches, b: Stitches) {
  claim knit_count(slips & ~a & ~b)
    <= knit_count(slips) + (a & slips).count_ones() + (b & slips).count_ones()
}

proof fn pairs_are_enough(
  rule: RunRule,
  choices: Choices,
  below: [Offer],
  above: [Offer],
  best: Offer,
) {
  require rule.has_room(choices.forced, choices.allowed),
    is_small(choices, below),
    is_small(choices, above)
  require beats_pairs(rule, choices, below, above, best),
    is_reached(rule, choices, below, above, best)
  claim is_best_between(rule, choices, below, above, best)

  prove every slips: Stitches {
    if rule.fits(choices.forced, choices.allowed, slips) { best <= total(below, above, slips) }
  } by {
    if below.first_where(offer => price(offer, slips) == entry(below, slips)) is some(lower)
        and above.first_where(offer => price(offer, slips) == entry(above, slips)) is some(upper) {
      pair_is_no_worse(rule, choices, lower, upper, slips)
    }
  }
}

// The table has what the rows below this one cost beneath each of its masks, less the base.
spec fn is_counted_from(
  rule: RunRule,
  line: [Choices],
  row: Int,
  offers: [Offer],
  base: Int,
) -> Bool {
  is_table_below(rule, line, row, offers)
    and base == base_cost(rule, line, row, offers)
    and every offer in offers { offer / unit_cost <= 16 }
}

proof fn counted_is_small(rule: RunRule, line: [Choices], row: Int, offers: [Offer], base: Int) {
  require is_workable(rule, line), is_counted_from(rule, line, row, offers, base)
  claim 0 <= row < line.size, is_small(line[row], offers), can_sit_on(rule, line[row], offers)
  claim highest_cost(offers) <= 16
}

proof fn count_past_cut(
  rule: RunRule,
  line: [Choices],
  row: Int,
  offers: [Offer],
  base: Int,
  best: Offer,
) {
  require is_workable(rule, line),
    1 <= row < line.size,
    line[row - 1].allowed & line[row].allowed == 0
  require is_counted_from(rule, line, row - 1, offers, base)
  require is_best_between(rule, line[row - 1], offers, [0], best)
  claim is_counted_from(rule, line, row, [0], base + best / unit_cost), best / unit_cost <= 32

  free: [Offer] = [0]
  counted_is_small(rule, line, row - 1, offers, base)
  prove highest_cost(free) == 0 and every slips: Stitches { entry(free, slips) == 0 }
  prove is_reached(rule, line[row - 1], offers, free, best)
  (found, least) = (mask_of(best), least_mask(rule, line, row - 1, 0))
  least_suits(rule, line, row - 1, 0)
  prove rule.fits(line[row - 1].forced, line[row - 1].allowed, found)
  least_is_least(rule, line, row - 1, 0, found)
  prove entry(offers, least) + base == least_cost(rule, line, row - 2, least)
  prove every slips: Stitches {
    if is_within(slips, line[row].allowed) {
      least_cost(rule, line, row - 1, slips) == base + best / unit_cost
    }
  } by {
    ignores_whats_not_allowed(rule, line, row - 1, slips)
  }
}

proof fn built_has_offers(
  rule: RunRule,
  line: [Choices],
  row: Int,
  below: [Offer],
  base: Int,
  full: [Offer],
) {
  require is_workable(rule, line),
    1 <= row < line.size,
    is_counted_from(rule, line, row - 1, below, base)
  require is_built_on(rule, line[row - 1], line[row].allowed, below, full)
  require stays_within(full, highest_cost(below) + 16, line[row - 1].allowed)
  claim not full.is_empty(), every offer in full { is_unmarked(offer) and offer / unit_cost <= 32 }
  claim is_table_below(rule, line, row, full), base_cost(rule, line, row, full) == base

  table_gives_least(rule, line, row - 1, below, 0)
  next_table(rule, line, row - 1, below, full)
}

proof fn count_past_contest(
  rule: RunRule,
  line: [Choices],
  row: Int,
  full: [Offer],
  base: Int,
  thinned: [Offer],
  least: Offer,
  lowered: [Offer],
) {
  require is_table_below(rule, line, row, full), base_cost(rule, line, row, full) == base
  require is_thinned(full, thinned), thinned.has(least), every offer in thinned { least <= offer }
  require is_lowered(thinned, entry(thinned, 0), lowered)
  claim is_counted_from(rule, line, row, lowered, base + least / unit_cost), full.has(least)

  prove entry(thinned, 0) == least / unit_cost
  prove every slips: Stitches {
    entry(lowered, slips) == entry(full, slips) - least / unit_cost
  } by {
    lowers_each_entry(thinned, entry(thinned, 0), lowered, slips)
  }
}

// The rows from below the opening down to the bottom one, and then the top one.
spec fn way_down(ring: [Choices], row: Size) -> [Choices] {
  opaque

  require row < ring.size
  claim result == ring[..row].reversed() + [ring[ring.size - 1]]
  claim result.size == row + 1, result[row] == ring[ring.size - 1]
  claim every at in 0..row { result[at] == ring[row - 1 - at] }

  ring[..row].reversed() + [ring[ring.size - 1]]
}

proof fn both_ways_are_workable(rule: RunRule, ring: [Choices], row: Size) {
  require is_ring(rule, ring), row < ring.size
  claim is_workable(rule, ring[row..]), is_workable(rule, way_down(ring, row))
}

// The fewest knits of the opened ring, if the top row has this mask.
spec fn knits_around(rule: RunRule, ring: [Choices], row: Size, top: Stitches) -> Int {
  require row < ring.size

  least_cost(rule, ring[row..], ring.size - row - 2, top)
    + knit_count(top)
    + least_cost(rule, way_down(ring, row), row - 1, top)
}

spec fn is_least_score(rule: RunRule, ring: [Choices], row: Size, score: Score) -> Bool {
  row < ring.size
    and rule.fits(ring[ring.size - 1].forced, ring[ring.size - 1].allowed, score.top)
    and score.knits == knits_around(rule, ring, row, score.top)
    and every top: Stitches {
      if rule.fits(ring[ring.size - 1].forced, ring[ring.size - 1].allowed, top) {
        score.knits * unit_cost + score.top <= knits_around(rule, ring, row, top) * unit_cost + top
      }
    }
}

proof fn tables_meet(
  rule: RunRule,
  ring: [Choices],
  row: Size,
  below: [Offer],
  knits_below: Int,
  above: [Offer],
  knits_above: Int,
  best: Offer,
  score: Score,
) {
  require row < ring.size,
    is_counted_from(rule, ring[row..], ring.size - row - 1, below, knits_below)
  require is_counted_from(rule, way_down(ring, row), row, above, knits_above)
  require is_best_between(rule, ring[ring.size - 1], below, above, best)
  require score.knits == knits_below + knits_above + best / unit_cost, score.top == mask_of(best)
  claim is_least_score(rule, ring, row, score)

  // The two tables give each top row the knits of the whole ring, less their bases.
  prove every top: Stitches {
    if rule.fits(ring[ring.size - 1].forced, ring[ring.size - 1].allowed, top) {
      total(below, above, top)
        == (knits_around(rule, ring, row, top) - knits_below - knits_above) * unit_cost + top
    }
  }
}

// Masks that close the ring fit both ways around.
proof fn closed_costs_no_less(rule: RunRule, ring: [Choices], row: Size, slips: [Stitches]) {
  require closes(rule, ring, slips), row < ring.size
  claim knits_around(rule, ring, row, slips[slips.size - 1]) <= knits_in(slips)

  last = ring.size - 1
  stack_costs_no_less(rule, ring[row..], slips[row..], last - row)
  one_more_row(slips[row..], last - row)

  (line, down) = (way_down(ring, row), slips[..row].reversed() + [slips[last]])

  stack_costs_no_less(rule, line, down, row)
  knits_reversed(slips[..row])
}

// Masks that fit both ways around close the ring, if they can't clash where it was opened.
proof fn both_ways_close(
  rule: RunRule,
  ring: [Choices],
  row: Size,
  up: [Stitches],
  down: [Stitches],
  top: Stitches,
) {
  require ring.size >= 2, row < ring.size, link_below(ring, row).contested() == 0
  require is_stack(rule, ring[row..], up + [top]), is_stack(rule, way_down(ring, row), down + [top])

  spec slips = down.reversed() + (up + [top])
  claim closes(rule, ring, slips), slips.last() == top
  claim knits_in(slips) == knits_in(down) + knits_in(up) + knit_count(top)

  (upper, lower) = (up + [top], down + [top])
  prove every at in 0..ring.size {
    slips[at] == if at < row { lower[row - 1 - at] } else { upper[at - row] }
  }

  prove every at in 1..ring.size { slips[at - 1] & slips[at] == 0 }

  if row > 0 { prove lower[row - 1] & lower[row] == 0 }

  knits_join(down.reversed(), upper)
  knits_join(up, [top])
}

proof fn least_score_is_right(rule: RunRule, ring: [Choices], row: Size, score: Score) {
  require is_ring(rule, ring), is_least_score(rule, ring, row, score)
  claim every slips: [Stitches] {
    if closes(rule, ring, slips) { is_no_worse(score, slips) }
  } by {
    closed_costs_no_less(rule, ring, row, slips)
    prove rule.fits(ring[ring.size - 1].forced, ring[ring.size - 1].allowed, slips[slips.size - 1])
  }

  claim if link_below(ring, row).contested() == 0 {
    any slips: [Stitches] { closes(rule, ring, slips) and has_score(score, slips) }
  }

  if link_below(ring, row).contested() == 0 {
    both_ways_are_workable(rule, ring, row)
    (rising, falling) = (ring[row..], way_down(ring, row))
    traced_is_stack(rule, rising, rising.size - 1, score.top)
    traced_is_stack(rule, falling, row, score.top)
    (up, down) =
      (traced(rule, rising, rising.size - 1, score.top), traced(rule, falling, row, score.top))
    both_ways_close(rule, ring, row, up, down, score.top)
  }
}
