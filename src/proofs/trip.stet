// Why masks that close a ring knit no less than a trip's bound.
part of trip

import ../byte_table { is_built, leaves_room, row_adds_its_cost }

// What a stack's rows below `end` come to, with a handicap in place of the first one's knits.
spec fn cost_so_far(handicaps: [u8], slips: [Stitches], end: Int) -> Int {
  require 0 < end <= slips.size

  Int(handicaps.get(slips[0]) else 0) - knit_count(slips[0]) + knits_in(slips[..end])
}

// The table is no higher than the cost of any stack's rows below `end`, less the base.
spec fn has_come(
  rule: RunRule,
  line: [Choices],
  end: Int,
  handicaps: [u8],
  table: [u8],
  base: Int,
) -> Bool {
  opaque
  if end <= 0 { return costs_at_most(table, 0, -base) }
  end <= line.size and every slips: [Stitches] {
    if is_stack(rule, line, slips) {
      costs_at_most(table, slips[end - 1], cost_so_far(handicaps, slips, end) - base)
    }
  }
}

proof fn comes_one_further(
  rule: RunRule,
  costs: [u8],
  line: [Choices],
  row: Int,
  handicaps: [u8],
  below: [u8],
  base: Int,
  built: [u8],
) {
  require are_costs(rule, costs), 0 <= row < line.size
  require handicaps.size == costs.size, below.size == costs.size, built.size == costs.size
  require has_come(rule, line, row, handicaps, below, base)
  require is_built(if row == 0 { handicaps } else { costs }, line[row], below, built, built.size)

  spec next = base + below[below.size - 1]
  claim has_come(rule, line, row + 1, handicaps, built, next)

  prove every slips: [Stitches] {
    if is_stack(rule, line, slips) {
      costs_at_most(built, slips[row], cost_so_far(handicaps, slips, row + 1) - next)
    }
  } by {
    if row == 0 {
      row_adds_its_cost(handicaps, line[row], below, built, 0, -base, slips[row])
    } else {
      cost = cost_so_far(handicaps, slips, row) - base
      row_adds_its_cost(costs, line[row], below, built, slips[row - 1], cost, slips[row])
    }
  }
}

// The masks of a ring, in the order that a trip comes to them.
spec fn in_order(slips: [Stitches], goes_up: Bool) -> [Stitches] {
  require slips.size > 0

  if goes_up { [slips[slips.size - 1]] + slips[..slips.size - 1] } else { slips.reversed() }
}

spec fn is_route(ring: [Choices], goes_up: Bool, line: [Choices]) -> Bool {
  top = ring.size - 1
  top >= 0 and line == if goes_up { [ring[top]] + ring[..top] } else { ring.reversed() }
}

proof fn order_makes_no_difference(
  rule: RunRule,
  ring: [Choices],
  goes_up: Bool,
  line: [Choices],
  slips: [Stitches],
) {
  require is_route(ring, goes_up, line), closes(rule, ring, slips)

  spec met = in_order(slips, goes_up)
  claim closes(rule, line, met), knits_in(met) == knits_in(slips), met[0] == slips[slips.size - 1]

  top = slips.size - 1
  if not goes_up {
    prove every row in 0..slips.size {
      met[row] == slips[top - row] and line[row] == ring[top - row]
    }
  }
}

proof fn closing_comes_back(
  rule: RunRule,
  ring: [Choices],
  goes_up: Bool,
  line: [Choices],
  trip: Trip,
) {
  require is_route(ring, goes_up, line), trip.size() == Int(all_stitches(rule.width)) + 1
  require has_come(rule, line, line.size, trip.handicaps, trip.table, trip.base)
  claim every slips: [Stitches] {
    if closes(rule, ring, slips) { trip.bounds(slips) }
  } by {
    order_makes_no_difference(rule, ring, goes_up, line, slips)
    (met, all) = (in_order(slips, goes_up), all_stitches(rule.width))
    (top, last) = (met[0], met[met.size - 1])
    prove rule.allows(top) and rule.allows(last)
    leaves_room(all, last, top)
    prove costs_at_most(trip.table, last, cost_so_far(trip.handicaps, met, met.size) - trip.base)
    prove trip.table[all - top] <= cost_so_far(trip.handicaps, met, met.size) - trip.base
    prove knits_in(slips) >= 0
  }
}
