// The plain version of subset_table.stet, which writes out for each set of stitches the least cost
// of any of its subsets.
//
// A cost is one byte. The first five stitches choose a lane in a block of 32, which is one vector.
// Of the other eleven, a table only tells apart those that it tracks, so it has from 1 to 2,048
// blocks.
import ./stitches { Stitches, has, max_width }

pub const lane_count = 32
pub const lane_stitches: Stitches = lane_count - 1

// The cost of a set that isn't allowed.
pub const impossible: u8 = 255

pub type Block = [u8; lane_count]

pub type PlainTable { tracked: Stitches, pub readonly blocks: List<Block> }

// Returns a table in which every set has the same cost.
pub fn PlainTable.filled(tracked: Stitches, cost: u8) -> PlainTable {
  beyond_lanes = tracked & ~lane_stitches
  blocks = List.filled(1 << beyond_lanes.count_ones(), [cost; lane_count])
  PlainTable { tracked: beyond_lanes, blocks }
}

// Returns the bit that a stitch sets in a block's index, or 0 if it isn't tracked.
pub fn PlainTable.index_bit(self, stitch: Int) -> Int {
  require 0 <= stitch < max_width

  if not has(@tracked, stitch) { return 0 }
  1 << (@tracked & ((u16(1) << stitch) - 1)).count_ones()
}

// Lowers the costs in one block. Call `spread` after the last offer.
pub inline fn PlainTable.offer(edit self, index: Int, costs: Block) {
  lower(edit @blocks[index], costs)
}

// Passes each set's cost on to all of its supersets, one stitch at a time.
pub simd fn PlainTable.spread(edit self) {
  for edit block in @blocks {
    var costs = copy block
    spread_in_block(edit costs, 1)
    spread_in_block(edit costs, 2)
    spread_in_block(edit costs, 4)
    spread_in_block(edit costs, 8)
    spread_in_block(edit costs, 16)
    block = costs
  }

  var bit = 1
  while bit < @blocks.size {
    for start in 0..@blocks.size by 2 * bit {
      for index in start..start + bit {
        without = copy @blocks[index]
        lower(edit @blocks[index + bit], without)
      }
    }

    bit *= 2
  }
}

// Returns the least cost of all, which `spread` leaves with the set of every stitch.
pub fn PlainTable.least(self) -> u8 { @blocks[@blocks.size - 1][lane_count - 1] }

// The bit has to be a literal, so that this compiles to one shuffle and one minimum.
inline fn spread_in_block(edit costs: Block, bit: Int) {
  var without = [u8(0); lane_count]
  for lane in 0..lane_count { without[lane] = costs[lane & ~bit] }
  lower(edit costs, without)
}

inline fn lower(edit costs: Block, others: Block) {
  for lane in 0..lane_count { costs[lane] = min(costs[lane], others[lane]) }
}

fn PlainTable.index_of(self, set: Stitches) -> Int {
  var index = 0
  for stitch in 0..max_width {
    if has(set, stitch) { index |= @index_bit(stitch) }
  }

  index
}

test "each set gets the least cost among its subsets" (
  tracked: Stitches,
  offers: List<(Stitches, u8)>,
  extra: Stitches,
) {
  var minimums = PlainTable.filled(tracked, impossible)
  for (set, cost) in offers {
    var costs = [impossible; lane_count]
    costs[set % 32] = cost
    minimums.offer(minimums.index_of(set), costs)
  }

  minimums.spread()
  expect minimums.least() == (offers.map(offer => offer.1).min() else impossible)
  for asked in offers.map(offer => offer.0 | extra) + [extra] {
    subsets = offers.filter(offer => offer.0 & ~asked & (tracked | 31) == 0)
    expected = subsets.map(offer => offer.1).min() else impossible
    expect minimums.blocks[minimums.index_of(asked)][asked % 32] == expected
  }
}

test "a table only has room for the stitches that it tracks" {
  expect PlainTable.filled(0x001f, 0).blocks.size == 1
  expect PlainTable.filled(0x8100, 0).blocks.size == 4
  expect PlainTable.filled(0xffff, 0).blocks.size == 2048
}
