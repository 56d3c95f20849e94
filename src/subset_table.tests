import random
import ./stitches { Stitches }

// Returns the least cost of slipping nothing outside a set.
fn SubsetTable.entry(self, set: Stitches) -> Int? {
  @offers.map(offer => Int(offer / unit_cost) + (mask_of(offer) & ~set).count_ones()).min()
}

type Cost = Int where 0 <= it <= 6

fn table_of(offers: [(u8, Cost)]) -> SubsetTable {
  SubsetTable { offers: offers.map(((mask, cost)) => u32(cost) * unit_cost + u32(mask) * 0x81) }
}

test "thinning to the end changes no entry, and leaves no offer to spare" (
  offers: List<(u8, Cost)>,
) {
  full = table_of(offers)
  var thinned = copy full
  thinned.thin(small_enough: 0)
  for offer in full.offers {
    expect thinned.entry(mask_of(offer)) == full.entry(mask_of(offer))
  }

  for index, offer in thinned.offers {
    expect full.offers.has(offer)
    var others = copy thinned
    others.offers.remove(index)
    expect others.entry(mask_of(offer)) != thinned.entry(mask_of(offer))
  }
}

test "rebasing lowers every cost by the least" {
  expect table_of([(3, 5), (1, 4), (0, 6)]).rebased() == table_of([(3, 1), (1, 0), (0, 2)])
}

test "thinning a large table changes no entry, wherever it stops" (seed: u64, size: u8) {
  var rng = random.new(seed)
  offers = List.filled_by(2 * Int(size), _ => u32(rng.below(2 * unit_cost)))
  full = SubsetTable { offers }
  var thinned = copy full
  thinned.thin(small_enough: rng.below(512))
  expect thinned.offers.all(offer => offers.has(offer))
  for offer in offers {
    expect thinned.entry(mask_of(offer)) == full.entry(mask_of(offer))
  }
}
