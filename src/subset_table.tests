fn SubsetTable.index_of(self, set: Stitches) -> Int {
  var index = 0
  for stitch in 0..max_width {
    if has(set, stitch) { index |= @index_bit(stitch) }
  }

  index
}

test "each set gets the least cost among its subsets" (
  tracked: Stitches,
  offers: List<(Stitches, u8)>,
  extra: Stitches,
) {
  var minimums = SubsetTable.filled(tracked, impossible)
  for (set, cost) in offers {
    var costs = [impossible; lane_count]
    costs[set % 32] = cost
    minimums.offer(minimums.index_of(set), costs)
  }

  minimums.spread()
  expect minimums.least() == (offers.map(offer => offer.1).min() else impossible)
  for asked in offers.map(offer => offer.0 | extra) + [extra] {
    subsets = offers.filter(offer => offer.0 & ~asked & (tracked | 31) == 0)
    expected = subsets.map(offer => offer.1).min() else impossible
    expect minimums.blocks[minimums.index_of(asked)][asked % 32] == expected
  }
}

test "a table only has room for the stitches that it tracks" {
  expect SubsetTable.filled(0x001f, 0).blocks.size == 1
  expect SubsetTable.filled(0x8100, 0).blocks.size == 4
  expect SubsetTable.filled(0xffff, 0).blocks.size == 2048
}
