// A subset minimum table: for each set of stitches, the least that the rows so far can cost if the
// top one slips no others.
//
// Any slipped stitch can be knitted instead, for one change. So an offer stands for all of its
// subsets too, each at one more for every stitch that it leaves out. That lets a few offers, and
// seldom more than 250, give all 65,536 entries.
import ./row_table { Offer, mask_of, unit_cost }

pub type SubsetTable { pub offers: List<Offer> }

// The table of a row that slips nothing, which suits every mask above it at no cost.
pub fn SubsetTable.free() -> SubsetTable { SubsetTable { offers: [0] } }

// Returns the same table, with its costs counted up from the least.
pub fn SubsetTable.rebased(self) -> SubsetTable {
  least = @offers.min() else panic("slipping only what's forced is legal")
  SubsetTable { offers: @offers.map(offer => offer - least.round_down(unit_cost)) }
}

const lane_count = 16
const round_size = 8
const dropped = u32.max_value()

// Drops offers that others stand for, which changes no entry.
//
// Nothing else stands for the least offer, so it becomes a leader, and its followers are dropped.
// Then the least that's left is next. Each leader takes a pass over the table, so this stops after
// a round of them that drops less than a quarter, as long as the rest is small enough.
pub simd fn SubsetTable.thin(edit self, small_enough: Size = 512) {
  size = @offers.size
  @offers.extend([dropped; lane_count])

  // The leaders gather before `kept`, and the offers that are left go from `start` to `size`.
  var kept = 0, start = 0
  while start < size {
    var leaders = [dropped; round_size], count = 0
    var least = drop_followers(edit @offers[start..], dropped)
    while least != dropped and count < round_size {
      leaders[count] = least
      count += 1
      least = drop_followers(edit @offers[start..], least)
    }

    before = size - start
    start = if least == dropped { size } else { start + close_up(edit @offers[start..size]) }
    @offers[kept..kept + round_size].copy_from(leaders)
    kept += count
    left = size - start
    if 4 * (before - left - count) < before and left <= small_enough { break }
  }

  @offers.copy_items(start, kept, size - start)
  @offers.truncate(kept + size - start)
}

// Moves the offers that weren't dropped to the end, and returns where they start.
inline fn close_up(edit offers: [Offer]) -> Int {
  var start = offers.size
  for index in reverse 0..offers.size {
    offer = offers[index]
    offers[start - 1] = offer
    start -= Int(offer != dropped)
  }

  start
}

// Drops all that a leader stands for, and returns the least offer that's left. The last
// `lane_count` offers are padding.
inline fn drop_followers(edit offers: [Offer], leader: Offer) -> Offer {
  var leasts = [dropped; lane_count]
  for at in 0..offers.size - lane_count by lane_count {
    edit block = offers[at..at + lane_count]
    var lanes = [dropped; lane_count]
    for lane in 0..lane_count { lanes[lane] = block[lane] }
    for lane in 0..lane_count {
      lanes[lane] = if stands_for(leader, lanes[lane]) { dropped } else { lanes[lane] }
      leasts[lane] = min(leasts[lane], lanes[lane])
    }

    for lane in 0..lane_count { block[lane] = lanes[lane] }
  }

  var least = dropped
  for lane in 0..lane_count { least = min(least, leasts[lane]) }
  least
}

inline fn stands_for(offer: Offer, other: Offer) -> Bool {
  offer / unit_cost + u32((offer & ~other & 0xffff).count_ones()) <= other / unit_cost
}
