// A subset minimum table: for each set of stitches, the least that the rows so far can cost if the
// top one slips no others.
//
// Any slipped stitch can be knitted instead, for one change. So an offer stands for all of its
// subsets too, each at one more for every stitch that it leaves out. That lets a few offers, and
// seldom more than 250, give all 65,536 entries.
import ./row_table { Offer, mask_of, unit_cost }

pub type SubsetTable { pub offers: List<Offer> }

// The table of a row that slips nothing, which suits every mask above it at no cost.
pub fn SubsetTable.free() -> SubsetTable { SubsetTable { offers: [0] } }

// Returns the same table, with its costs counted up from the least.
pub fn SubsetTable.rebased(self) -> SubsetTable {
  least = @offers.min() else panic("slipping only what's forced is legal")
  SubsetTable { offers: @offers.map(offer => offer - least.round_down(unit_cost)) }
}

// Drops the offers that others stand for, which changes no entry.
pub simd fn SubsetTable.thin(edit self) {
  var kept = 0, size = @offers.size
  var best = @offers.min() else return
  while kept < size {
    var left = kept, next = u32.max_value()
    for index in kept..size {
      offer = @offers[index]
      stays = not stands_for(best, offer)
      @offers[left] = offer
      left += Int(stays)
      next = min(next, offer | (u32(stays) -% 1))
    }

    @offers[left] = @offers[kept]
    @offers[kept] = best
    (kept, size, best) = (kept + 1, left + 1, next)
  }

  @offers.truncate(size)
}

inline fn stands_for(offer: Offer, other: Offer) -> Bool {
  offer / unit_cost + u32((mask_of(offer) & ~mask_of(other)).count_ones()) <= other / unit_cost
}
