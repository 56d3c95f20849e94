// One trip around a ring, which bounds its knits for many masks of the top row at once.
//
// The trip leaves the top row with any mask, at a handicap for each, and may come back to it with
// any other. Masks that close the ring leave and come back with the same one. So they knit at least
// what it costs to come back with that mask, less its handicap, whatever the handicaps are.
import ./byte_table { add_row, all_stitches, costs_at_most, out_of_reach }
import ./one_row { RunRule, knit_count }
import ./ring { closes }
import ./row_search { Choices }
import ./row_table { RowTable }
import ./stacks { is_stack, knits_in }
import ./stitches { Stitches, has_long_run }

part proofs/trip

// Returns what each mask costs a row.
pub fn list_costs(rows: RowTable) -> List<u8> {
  claim never panics
  claim are_costs(rows.rule(), result)

  List.filled_by(Int(all_stitches(rows.width)) + 1, mask => {
    is_legal = not has_long_run(u16(mask), rows.width, rows.max_run)
    if is_legal { u8((~u16(mask)).count_ones()) } else { out_of_reach }
  })
}

pub spec fn are_costs(rule: RunRule, costs: [u8]) -> Bool {
  opaque
  costs.size == Int(all_stitches(rule.width)) + 1 and every slips: Stitches {
    if rule.allows(slips) { slips < costs.size and costs[slips] == knit_count(slips) }
  }
}

// The table of the last row before the trip is back, and the cost that it's counted up from.
pub type Trip { handicaps: List<u8>, table: List<u8>, base: Int }
  claim @table.size == @handicaps.size, 0 <= @base <= 1 << 60

// Goes up or down from the top row. The handicaps are by mask.
pub fn go_around(
  rows: RowTable,
  costs: [u8],
  ring: [Choices],
  goes_up: Bool,
  take handicaps: List<u8>,
) -> Trip {
  spec rule = rows.rule()
  proved require are_costs(rule, costs), handicaps.size == costs.size, ring.size > 0
  claim never panics
  claim terminates
  claim result.size() == costs.size
  claim every slips: [Stitches] {
    if closes(rule, ring, slips) { result.bounds(slips) }
  }

  top = ring.size - 1
  line = if goes_up { [ring[top]] + ring[..top] } else { ring.reversed() }
  var below = List.filled(costs.size, u8(0)), built = copy below, base = 0
  for row, choices in line {
    // The table is no higher than what any masks of the rows so far come to, less the base.
    invariant has_come(rule, line, row, handicaps, below, base)

    add_row(if row == 0 { handicaps[..] } else { costs }, choices, below, edit built)
    proof comes_one_further(rule, costs, line, row, handicaps, below, base, built)
    base += below[below.size - 1]
    swap(edit below, edit built)
  }

  trip = Trip { handicaps, table: below, base }
  proof closing_comes_back(rule, ring, goes_up, line, trip)
  trip
}

pub spec fn Trip.size(self) -> Int { @table.size }

pub spec fn Trip.bounds(self, slips: [Stitches]) -> Bool {
  slips.last() is some(top) and top < @size() and @least_knits(top) <= knits_in(slips)
}

// No masks that close the ring with this top row knit fewer stitches.
pub fn Trip.least_knits(self, top: Stitches) -> Int {
  proved require top < @size()
  claim never panics
  claim result >= 0

  max(@base + @arrival(top) + (~top).count_ones() - @handicaps[top], 0)
}

// Returns a handicap for a trip the other way, which makes up for how cheap it was to come back
// with this mask. That trip's bounds are then at least as good, and are exact if the two ends of a
// trip have no bearing on each other.
pub fn Trip.handicap_back(self, top: Stitches) -> u8 {
  proved require top < @size()
  claim never panics

  // Each stitch that the top row slips adds at most one to the cost of coming back.
  @arrival(0).saturating_add(16).saturating_sub(@arrival(top))
}

fn Trip.arrival(self, top: Stitches) -> u8 {
  proved require top < @size()

  @table[@table.size - 1 - top]
}
