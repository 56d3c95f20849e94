// A subset minimum table: for each set of stitches, the least that the rows so far can cost if the
// top one slips no others.
//
// Any slipped stitch can be knitted instead, for one change. So an offer stands for all of its
// subsets too, each at one more for every stitch that it leaves out. That lets a few offers, and
// seldom more than 250, give all 65,536 entries.
import ./row_table { Offer, mask_of, unit_cost }
import ./stitches { Stitches }

part proofs/subset_table

pub type SubsetTable { pub offers: List<Offer> }

// What an offer costs beneath a row that slips these stitches.
pub spec fn price(offer: Offer, above: Stitches) -> Int {
  offer / unit_cost + (mask_of(offer) & above).count_ones()
}

pub const no_entry = 1 << 20

// The least price of any offer.
pub spec fn entry(offers: [Offer], above: Stitches) -> Int {
  opaque

  claim every offer in offers { result <= price(offer, above) }
  claim if offers.is_empty() {
    result == no_entry
  } else {
    any offer in offers { result == price(offer, above) }
  }

  last = offers.last() else return no_entry
  min(entry(offers[..offers.size - 1], above), price(last, above))
}

pub proof fn entry_after_push(offers: [Offer], offer: Offer, above: Stitches) {
  claim entry(offers + [offer], above) == min(entry(offers, above), price(offer, above))
}

pub spec fn highest_cost(offers: [Offer]) -> Int {
  opaque

  claim every offer in offers { offer / unit_cost <= result }
  claim if offers.is_empty() {
    result == 0
  } else {
    any offer in offers { result == offer / unit_cost }
  }

  last = offers.last() else return 0
  max(highest_cost(offers[..offers.size - 1]), Int(last / unit_cost))
}

// No offer costs more than this, or slips a stitch outside the set.
pub spec fn stays_within(offers: [Offer], max_cost: Int, set: Stitches) -> Bool {
  every offer in offers { is_bounded(offer, max_cost, set) }
}

pub spec fn is_bounded(offer: Offer, max_cost: Int, set: Stitches) -> Bool {
  offer / unit_cost <= max_cost and mask_of(offer) & ~set == 0
}

// The table of a row that slips nothing, which suits every mask above it at no cost.
pub fn SubsetTable.free() -> SubsetTable { SubsetTable { offers: [0] } }

// Returns the same table, with its costs counted up from the least.
pub fn SubsetTable.rebased(self) -> SubsetTable {
  spec base = entry(@offers, 0)
  proved require not @offers.is_empty()
  claim never panics
  claim is_lowered(@offers, base, result.offers)

  least = @offers.min() else panic("slipping only what's forced is legal")
  SubsetTable { offers: @offers.map(offer => offer - least.round_down(unit_cost)) }
}

pub spec fn is_lowered(offers: [Offer], base: Int, lowered: [Offer]) -> Bool {
  lowered.size == offers.size
    and every at in 0..offers.size { lowered[at] == offers[at] - base * unit_cost }
}

pub proof fn lowers_each_entry(offers: [Offer], base: Int, lowered: [Offer], above: Stitches) {
  require is_lowered(offers, base, lowered), not offers.is_empty()
  claim entry(lowered, above) == entry(offers, above) - base

  prove every at in 0..offers.size { price(lowered[at], above) == price(offers[at], above) - base }
}

const lane_count = 16
const round_size = 8
const dropped = u32.max_value()

// Drops offers that others stand for, which changes no entry.
//
// Nothing else stands for the least offer, so it becomes a leader, and its followers are dropped.
// Then the least that's left is next. Each leader takes a pass over the table, so this stops after
// a round of them that drops less than a quarter, as long as the rest is small enough.
pub simd fn SubsetTable.thin(edit self, small_enough: Size = 512) {
  spec all = old @offers
  proved require every offer in @offers { is_unmarked(offer) }
  claim never panics
  claim terminates
  claim is_thinned(all, @offers)

  size = @offers.size
  @offers.extend([dropped; lane_count])

  // The leaders gather before `kept`, and the offers that are left go from `start` to `size`.
  var kept = 0, start = 0
  while start < size {
    invariant 0 <= kept <= start <= size and @offers.size == size + lane_count
    invariant start == size or is_padded(@offers[start..])

    // The leaders and the offers that are left still give every entry.
    invariant is_thinning(all, @offers[..kept], @offers[start..size])
    decreases size - start

    spec (earlier, rest) = (@offers[..kept], @offers[start..size])
    var leaders = [dropped; round_size]
    (count, is_done) = pick_leaders(edit @offers[start..], edit leaders)
    proof round_keeps_thinning(all, earlier, rest, leaders[..count], @offers[start..size])

    before = size - start
    start = if is_done { size } else { start + close_up(edit @offers[start..size]) }
    @offers[kept..kept + round_size].copy_from(leaders)
    kept += count
    left = size - start
    if 4 * (before - left - count) < before and left <= small_enough { break }
  }

  spec (leading, left) = (@offers[..kept], @offers[start..size])
  @offers.copy_items(start, kept, size - start)
  @offers.truncate(kept + size - start)
  proof thinning_keeps_entries(all, leading, left)
}

pub spec fn is_thinned(all: [Offer], kept: [Offer]) -> Bool {
  (every above: Stitches { entry(kept, above) == entry(all, above) })
    and kept.is_empty() == all.is_empty()
    and every offer in kept { all.has(offer) and is_near(all, offer) }
}

// The highest cost is kept for marking what's dropped.
pub spec fn is_unmarked(offer: Offer) -> Bool { offer / unit_cost < dropped / unit_cost }

// No offer is much cheaper. So the costs in a thinned table stay close together.
pub spec fn is_near(offers: [Offer], offer: Offer) -> Bool {
  every other in offers { offer / unit_cost <= other / unit_cost + 16 }
}

// Takes a round of leaders from the offers. Returns how many it took, and whether none are left.
inline fn pick_leaders(edit offers: [Offer], edit leaders: [Offer; round_size]) -> (Int, Bool) {
  spec size = offers.size - lane_count
  spec rest = (old offers)[..size]
  proved require is_padded(offers), size > 0, every offer in offers[..size] { is_unmarked(offer) }
  claim never panics
  claim terminates
  claim 1 <= result.0 <= round_size, is_padded(offers)
  claim has_led(rest, leaders[..result.0], offers[..size])
  claim if result.1 {
    every offer in offers { offer == dropped }
  } else {
    result.0 == round_size
  }

  var count = 0, least = drop_followers(edit offers, dropped)
  prove offers == old offers
  while least != dropped and count < round_size {
    // Only what the leaders so far stand for has been dropped.
    invariant count == 0 or has_led(rest, leaders[..count], offers[..size])

    spec (earlier, before) = (leaders[..count], offers[..size])
    leaders[count] = least
    count += 1
    least = drop_followers(edit offers, least)
    proof one_more_leader(rest, earlier, before, leaders[count - 1], offers[..size])
  }

  (count, least == dropped)
}

// Moves the offers that weren't dropped to the end, and returns where they start.
inline fn close_up(edit offers: [Offer]) -> Int {
  claim never panics
  claim 0 <= result <= offers.size
  claim offers[result..] == (old offers).filter(offer => offer != dropped)

  var start = offers.size
  for index in reverse 0..offers.size {
    offer = offers[index]
    offers[start - 1] = offer
    start -= Int(offer != dropped)
  }

  start
}

// Drops all that a leader stands for, and returns the least offer that's left. The last
// `lane_count` offers are padding.
inline fn drop_followers(edit offers: [Offer], leader: Offer) -> Offer {
  proved require is_padded(offers)
  claim never panics
  claim every index in 0..offers.size { offers[index] == unless_led(leader, (old offers)[index]) }
  claim is_least(offers, result)

  var leasts = [dropped; lane_count]
  for at in 0..offers.size - lane_count by lane_count {
    invariant every index in 0..offers.size {
      offers[index]
        == if index < at { unless_led(leader, (old offers)[index]) } else { (old offers)[index] }
    }

    invariant every least in leasts { least == dropped or offers[..at].has(least) }
    invariant at % lane_count == 0
    invariant every index in 0..at { leasts[index % lane_count] <= offers[index] }

    drop_from_block(edit offers[at..at + lane_count], leader, edit leasts)
  }

  var least = dropped
  for lane in 0..lane_count {
    invariant least == dropped or leasts.has(least)
    invariant every done in 0..lane { least <= leasts[done] }

    least = min(least, leasts[lane])
  }

  least
}

inline fn drop_from_block(edit block: [Offer], leader: Offer, edit leasts: [Offer; lane_count]) {
  require block.size == lane_count
  claim every lane in 0..lane_count {
    block[lane] == unless_led(leader, (old block)[lane])
      and leasts[lane] == min((old leasts)[lane], block[lane])
  }

  var lanes = [dropped; lane_count]
  for lane in 0..lane_count { lanes[lane] = block[lane] }
  for lane in 0..lane_count {
    lanes[lane] = unless_led(leader, lanes[lane])
    leasts[lane] = min(leasts[lane], lanes[lane])
  }

  for lane in 0..lane_count { block[lane] = lanes[lane] }
}

inline fn unless_led(leader: Offer, offer: Offer) -> Offer {
  if stands_for(leader, offer) { dropped } else { offer }
}

inline fn stands_for(offer: Offer, other: Offer) -> Bool {
  offer / unit_cost + u32((offer & ~other & 0xffff).count_ones()) <= other / unit_cost
}
