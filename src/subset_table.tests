import ./stitches { Stitches }

// Returns the least cost of slipping nothing outside a set.
fn SubsetTable.entry(self, set: Stitches) -> Int? {
  @offers.map(offer => Int(offer / unit_cost) + (mask_of(offer) & ~set).count_ones()).min()
}

type Cost = Int where 0 <= it <= 6

fn table_of(offers: [(u8, Cost)]) -> SubsetTable {
  SubsetTable { offers: offers.map(((mask, cost)) => u32(cost) * unit_cost + u32(mask) * 0x81) }
}

test "thinning changes no entry, and leaves no offer to spare" (offers: List<(u8, Cost)>) {
  full = table_of(offers)
  var thinned = copy full
  thinned.thin()
  for offer in full.offers {
    expect thinned.entry(mask_of(offer)) == full.entry(mask_of(offer))
  }

  for index, offer in thinned.offers {
    expect full.offers.has(offer)
    var others = copy thinned
    others.offers.remove(index)
    expect others.entry(mask_of(offer)) != thinned.entry(mask_of(offer))
  }
}

test "rebasing lowers every cost by the least" {
  expect table_of([(3, 5), (1, 4), (0, 6)]).rebased() == table_of([(3, 1), (1, 0), (0, 2)])
}
