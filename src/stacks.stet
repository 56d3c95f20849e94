// What the full search says about whole lists of masks. This is only for proofs.
import ./full_search {
  chosen, chosen_suits, is_workable, least_cost, least_is_least, least_mask, least_score,
  least_suits,
}
import ./one_row { RunRule, knit_count }
import ./row_search { Choices }
import ./row_table { unit_cost }
import ./stitches { Stitches }

// Each row has one of its masks, which shares no stitch with the one below.
pub spec fn is_stack(rule: RunRule, rows: [Choices], slips: [Stitches]) -> Bool {
  slips.size == rows.size
    and (every row in 0..slips.size { rule.fits(rows[row].forced, rows[row].allowed, slips[row]) })
    and every row in 1..slips.size { slips[row - 1] & slips[row] == 0 }
}

pub spec fn knits_in(slips: [Stitches]) -> Int { slips.sum(mask => knit_count(mask)) }

pub proof fn knits_join(lower: [Stitches], upper: [Stitches]) {
  claim knits_in(lower + upper) == knits_in(lower) + knits_in(upper)
}

pub proof fn knits_reversed(slips: [Stitches]) {
  claim knits_in(slips.reversed()) == knits_in(slips)
}

pub proof fn one_more_row(slips: [Stitches], row: Int) {
  require 0 <= row < slips.size
  claim knits_in(slips[..row + 1]) == knits_in(slips[..row]) + knit_count(slips[row])
}

// The full search has tried the rows below each of a stack's.
pub proof fn stack_costs_no_less(rule: RunRule, rows: [Choices], slips: [Stitches], row: Int) {
  require is_stack(rule, rows, slips), 0 <= row < rows.size
  decreases row
  claim least_cost(rule, rows, row - 1, slips[row]) <= knits_in(slips[..row])

  if row > 0 {
    stack_costs_no_less(rule, rows, slips, row - 1)
    least_is_least(rule, rows, row - 1, slips[row], slips[row - 1])
  }
}

// The best masks for the rows below `end`, beneath a mask.
pub spec fn traced(rule: RunRule, rows: [Choices], end: Int, above: Stitches) -> [Stitches] {
  opaque

  decreases end
  claim result.size == max(end, 0)

  if end <= 0 { return [] }
  mask = least_mask(rule, rows, end - 1, above)
  traced(rule, rows, end - 1, mask) + [mask]
}

pub proof fn traced_is_stack(rule: RunRule, rows: [Choices], row: Int, mask: Stitches) {
  require is_workable(rule, rows), 0 <= row < rows.size
  require rule.fits(rows[row].forced, rows[row].allowed, mask)
  decreases row

  spec below = traced(rule, rows, row, mask)
  claim is_stack(rule, rows[..row + 1], below + [mask])
  claim knits_in(below) == least_cost(rule, rows, row - 1, mask)

  if row > 0 {
    next = least_mask(rule, rows, row - 1, mask)
    least_suits(rule, rows, row - 1, mask)
    traced_is_stack(rule, rows, row - 1, next)
    prove next & mask == 0 and rule.fits(rows[row - 1].forced, rows[row - 1].allowed, next)
  }
}

pub spec fn is_chosen(rule: RunRule, rows: [Choices], slips: [Stitches]) -> Bool {
  is_workable(rule, rows)
    and slips.size == rows.size
    and every row in 0..slips.size { slips[row] == chosen(rule, rows, row) }
}

pub proof fn chosen_is_stack(rule: RunRule, rows: [Choices], slips: [Stitches]) {
  require is_chosen(rule, rows, slips)
  claim is_stack(rule, rows, slips)

  prove every row in 0..slips.size {
    rule.fits(rows[row].forced, rows[row].allowed, slips[row])
      and slips[row] & chosen(rule, rows, row + 1) == 0
  } by {
    chosen_suits(rule, rows, row)
  }
}

proof fn cost_of_chosen(rule: RunRule, rows: [Choices], slips: [Stitches], end: Int) {
  require is_chosen(rule, rows, slips), 0 <= end <= rows.size
  decreases end
  claim knits_in(slips[..end]) == least_cost(rule, rows, end - 1, chosen(rule, rows, end))

  if end > 0 {
    cost_of_chosen(rule, rows, slips, end - 1)
    chosen_suits(rule, rows, end - 1)
    least_suits(rule, rows, end - 1, chosen(rule, rows, end))
  }
}

pub spec fn agree_above(a: [Stitches], b: [Stitches], row: Int) -> Bool {
  0 <= row < a.size and b.size == a.size and every upper in row + 1..a.size { a[upper] == b[upper] }
}

// The chosen masks knit no more than a rival's, and in a tie have the lower mask where the two
// first differ on the way down.
pub proof fn chosen_comes_first(
  rule: RunRule,
  rows: [Choices],
  slips: [Stitches],
  rival: [Stitches],
  row: Int,
) {
  require is_chosen(rule, rows, slips), is_stack(rule, rows, rival)
  require agree_above(slips, rival, row)
  claim knits_in(slips) <= knits_in(rival)
  claim if knits_in(slips) == knits_in(rival) { slips[row] <= rival[row] }

  above = chosen(rule, rows, row + 1)
  cost_of_chosen(rule, rows, slips, row + 1)
  prove least_score(rule, rows, row, above) == knits_in(slips[..row + 1]) * unit_cost + slips[row]

  stack_costs_no_less(rule, rows, rival, row)
  least_is_least(rule, rows, row, above, rival[row])

  knits_join(slips[..row + 1], slips[row + 1..])
  knits_join(rival[..row + 1], rival[row + 1..])
}
