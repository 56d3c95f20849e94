// The rows of a chart that repeats upward form a ring, since the bottom row sits on the top one.
//
// Tables have to start somewhere, so the ring is opened at the link between two rows, which may
// then slip the same stitches. Tables are built from there both ways around, and meet at the top
// row.
import ./full_search { is_workable }
import ./one_row { RunRule, is_within }
import ./row_search { Choices, build_table }
import ./row_table { Offer, RowTable, mask_of, unit_cost }
import ./stacks { is_stack, knits_in }
import ./stitches { Stitches }
import ./subset_table { SubsetTable }

part proofs/ring

// Each row can slip what it has to, and its neighbors leave those stitches alone, all around.
pub spec fn is_ring(rule: RunRule, ring: [Choices]) -> Bool {
  ring.size >= 2 and is_workable(rule, ring) and is_link(ring, link_below(ring, 0))
}

pub spec fn closes(rule: RunRule, ring: [Choices], slips: [Stitches]) -> Bool {
  slips.size >= 2 and is_stack(rule, ring, slips) and slips[0] & slips[slips.size - 1] == 0
}

// What a row may slip, and what the row below it may.
pub data Link { row: Size, upper: Stitches, lower: Stitches }

pub fn Link.contested(self) -> Stitches { @upper & @lower }

// The top row may slip these stitches, and the bottom row any others.
pub fn join_for(top: Stitches) -> Link { Link { row: 0, upper: ~top, lower: top } }

// Each of its rows may slip what it has to, and the other may not.
pub spec fn is_link(ring: [Choices], link: Link) -> Bool {
  link.row < ring.size
    and is_within(ring[link.row].forced, link.upper & ~link.lower)
    and is_within(ring[row_below(ring, link.row)].forced, link.lower & ~link.upper)
}

pub spec fn keeps_to(link: Link, slips: [Stitches]) -> Bool {
  link.row < slips.size
    and is_within(slips[link.row], link.upper)
    and is_within(slips[if link.row == 0 { slips.size - 1 } else { link.row - 1 }], link.lower)
}

fn row_below(ring: [Choices], row: Size) -> Int {
  if row == 0 { ring.size - 1 } else { row - 1 }
}

// Returns the link with the fewest stitches in contest.
pub fn weakest_link(ring: [Choices]) -> Link {
  proved require ring.size > 0
  claim never panics
  claim result.row < ring.size and result == link_below(ring, result.row)

  var weakest = link_below(ring, 0)
  for row in 1..ring.size {
    link = link_below(ring, row)
    if link.contested().count_ones() < weakest.contested().count_ones() { weakest = link }
  }

  weakest
}

pub fn link_below(ring: [Choices], row: Size) -> Link {
  require row < ring.size

  Link { row, upper: ring[row].allowed, lower: ring[row_below(ring, row)].allowed }
}

// Returns the ring in which a link's two rows slip no more than it lets them.
pub fn narrowed(ring: [Choices], link: Link) -> List<Choices> {
  proved require ring.size >= 2, link.row < ring.size
  claim never panics
  claim result == narrowing(ring, link)

  var rows = copy ring
  rows[link.row].allowed &= link.upper
  rows[row_below(ring, link.row)].allowed &= link.lower
  rows
}

pub spec fn narrowing(ring: [Choices], link: Link) -> [Choices] {
  opaque

  require ring.size >= 2, link.row < ring.size
  claim result.size == ring.size
  claim every row in 0..ring.size {
    result[row].forced == ring[row].forced
      and result[row].allowed == ring[row].allowed & allowed_at(ring, link, row)
  }

  range_list(0, ring.size)
    .map(row => Choices { ..ring[row], allowed: ring[row].allowed & allowed_at(ring, link, row) })
}

// How many stitches all the rows knit, and what the top one slips, which breaks a tie. The effort
// is in step with the time that it took to find those.
pub data Score { knits: Int, top: Stitches, effort: Int }

pub spec fn is_no_worse(score: Score, slips: [Stitches]) -> Bool {
  score.knits < knits_in(slips)
    or score.knits == knits_in(slips) and score.top <= (slips.last() else 0)
}

pub spec fn has_score(score: Score, slips: [Stitches]) -> Bool {
  score.knits == knits_in(slips) and slips.last() == score.top
}

// Returns the least score, if the ring is opened below a row. The closed ring can do no better, and
// does as well if no stitch is in contest there.
pub fn opened_score(rows: RowTable, ring: [Choices], row: Size) -> Score {
  spec rule = rows.rule()
  proved require is_ring(rule, ring), row < ring.size
  claim never panics except ["deep recursion"]
  claim terminates
  claim result.knits >= 0
  claim every slips: [Stitches] {
    if closes(rule, ring, slips) { is_no_worse(result, slips) }
  }

  claim if link_below(ring, row).contested() == 0 {
    any slips: [Stitches] { closes(rule, ring, slips) and has_score(result, slips) }
  }

  proof both_ways_are_workable(rule, ring, row)
  top = ring[ring.size - 1]
  var effort = 0
  (below, knits_below) = last_table(rows, ring[row..], edit effort)

  // Two rows fit together either way up, so the same tables do for the way down.
  (above, knits_above) = last_table(rows, ring[..row].reversed() + [top], edit effort)
  best = best_offer_between(rows, top, below, above)
  score = Score { knits: knits_below + knits_above + best / unit_cost, top: mask_of(best), effort }
  proof tables_meet(
    rule, ring, row, below.offers, knits_below, above.offers, knits_above, best, score,
  )
  proof least_score_is_right(rule, ring, row, score)
  score
}

// Effort is counted in offers built, and a row takes about this much besides.
const effort_of_a_row = 4

// Returns the table below the last of some rows, and the cost that it's counted up from.
fn last_table(rows: RowTable, line: [Choices], edit effort: Int) -> (SubsetTable, Int) {
  spec rule = rows.rule()
  proved require is_workable(rule, line), line.size > 0
  claim never panics except ["deep recursion"]
  claim terminates
  claim is_counted_from(rule, line, line.size - 1, result.0.offers, result.1)
  claim 0 <= result.1 <= 32 * line.size

  var below = SubsetTable.free(), built = SubsetTable.free(), base = 0
  for row in 1..line.size {
    invariant is_counted_from(rule, line, row - 1, below.offers, base), 0 <= base <= 32 * row

    if line[row - 1].allowed & line[row].allowed == 0 {
      best = best_offer_between(rows, line[row - 1], below, SubsetTable.free())
      proof count_past_cut(rule, line, row, below.offers, base, best)
      base += best / unit_cost
      below = SubsetTable.free()
    } else {
      build_table(rows, line[row - 1], line[row].allowed, below, edit built)
      spec (before, full) = (below.offers, built.offers)
      proof built_has_offers(rule, line, row, before, base, full)
      effort = effort.saturating_add(effort_of_a_row + built.offers.size)
      built.thin()
      least = built.offers.min() else panic("slipping only what's forced is legal")
      below = built.rebased()
      proof count_past_contest(rule, line, row, full, base, built.offers, least, below.offers)
      base += least / unit_cost
    }
  }

  (below, base)
}

// Returns the best that a row can do between two tables. As on top of one, it only has to try the
// best mask that's clear of their offers.
fn best_offer_between(
  rows: RowTable,
  choices: Choices,
  below: SubsetTable,
  above: SubsetTable,
) -> Offer {
  spec rule = rows.rule()
  proved require rule.has_room(choices.forced, choices.allowed)
  proved require is_small(choices, below.offers), is_small(choices, above.offers)
  claim never panics
  claim terminates
  claim is_best_between(rule, choices, below.offers, above.offers, result)

  var best = u32.max_value()
  for at, lower in below.offers {
    // The best so far is that of some pair, and no pair with an earlier lower offer beats it.
    invariant beats_pairs(rule, choices, below.offers[..at], above.offers, best)
    invariant if at == 0 {
      best == u32.max_value()
    } else {
      is_reached(rule, choices, below.offers, above.offers, best)
    }

    for index, upper in above.offers {
      invariant every done in 0..index {
        best <= pair_offer(rule, choices, lower, above.offers[done])
      }

      invariant if at == 0 and index == 0 {
        best == u32.max_value()
      } else {
        is_reached(rule, choices, below.offers, above.offers, best)
      }

      proof pair_is_reached(rule, choices, below.offers, above.offers, lower, upper)
      free = choices.allowed & ~mask_of(lower) & ~mask_of(upper)
      cost = (lower / unit_cost + upper / unit_cost) * unit_cost
      best = min(best, cost + rows.best_between(choices.forced, free))
    }
  }

  proof pairs_are_enough(rule, choices, below.offers, above.offers, best)
  best
}
