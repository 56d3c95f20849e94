// A subset minimum table that's written out in full, with a byte for each set of stitches.
//
// A row takes the same time here whatever the table holds, where a table of offers is only quick
// while they're few. These tables only give bounds, so an entry may be too low, but never too high.
import ./one_row { is_within }
import ./row_search { Choices }
import ./stitches { Stitches, Width, has, max_width, whole_row }

part proofs/byte_table

const block_bits = 6
const block_size = 1 << block_bits

type Block = [u8; block_size]

// The cost of a mask that a row can't have.
pub const out_of_reach: u8 = 255

// A table has an entry for each subset of these. A narrow picture's still fills a block.
pub fn all_stitches(width: Width) -> Stitches {
  claim is_whole_row(result), is_within(whole_row(width), result) by bits

  whole_row(max(width, block_bits))
}

// These are all the stitches of some width, and at least a block's.
pub spec fn is_whole_row(all: Stitches) -> Bool {
  all >= block_size - 1 and u32(all) & (u32(all) + 1) == 0
}

// No set that has these stitches costs more than this.
pub spec fn costs_at_most(table: [u8], slips: Stitches, cost: Int) -> Bool {
  every room: Stitches {
    if room < table.size and is_within(slips, room) { table[room] <= cost }
  }
}

// What a mask comes to on top of a table, whose costs are counted up from its last.
pub spec fn cost_on(costs: [u8], below: [u8], slips: Stitches) -> Int {
  require slips < costs.size, below.size == costs.size

  max(Int(below[below.size - 1 - slips]) - below[below.size - 1], 0) + costs[slips]
}

// Builds a row's table on that of the row below, given what each of its own masks costs. The
// last entry below is the least, and is taken off, so that the costs stay within a byte.
pub simd fn add_row(costs: [u8], choices: Choices, below: [u8], edit built: [u8]) {
  proved require 0 < costs.size <= 1 << max_width, is_whole_row(u16(costs.size - 1))
  proved require below.size == costs.size, built.size == costs.size
  claim never panics
  claim terminates
  claim is_built(costs, choices, below, built, built.size)

  // A lane settles the first few stitches of a mask, and its block settles the rest.
  var barred = [u8(0); block_size]
  for lane in 0..block_size {
    barred[lane] = if misfits(choices, u16(lane)) % block_size == 0 { 0 } else { out_of_reach }
  }

  least = below[below.size - 1]
  for start in 0..built.size by block_size {
    // The blocks so far are done.
    invariant is_built(costs, choices, below, built, min(start, built.size))

    var block = [out_of_reach; block_size]
    if misfits(choices, u16(start)) < block_size {
      // The row below may slip just the stitches that this one knits.
      beneath = below[below.size - start - block_size..below.size - start]
      own = costs[start..start + block_size]
      for lane in 0..block_size { block[lane] = beneath[block_size - 1 - lane] }
      for lane in 0..block_size {
        block[lane] = block[lane].saturating_sub(least).saturating_add(own[lane]) | barred[lane]
      }

      spec alone = block
      block = least_of_subsets(block)
      proof block_has_its_masks(costs, choices, below, start, alone, block)
    }

    spec (before, inner) = (built[..], block)
    block = with_earlier_blocks(built, start, block)
    for lane in 0..block_size { built[start + lane] = block[lane] }
    proof one_more_block(costs, choices, below, before, start, inner, block, built)
  }
}

// Each subset that's outside a block is in one that lacks one of its stitches, and so is done.
inline fn with_earlier_blocks(built: [u8], start: Int, block: Block) -> Block {
  proved require is_block(built.size, start)
  claim never panics
  claim has_taken(built, start, max_width, block, result)

  var least = block
  for stitch in block_bits..max_width {
    invariant has_taken(built, start, stitch, block, least)

    if has(u16(start), stitch) {
      earlier = without(start, stitch)
      least = lesser(least, built[earlier..earlier + block_size])
    }
  }

  least
}

inline fn without(start: Int, stitch: Int) -> Int {
  require 0 <= start < 1 << max_width, 0 <= stitch < max_width
  claim 0 <= result <= start

  u16(start) & ~(u16(1) << stitch)
}

inline fn lesser(block: Block, other: [u8]) -> Block {
  require other.size == block_size
  claim every lane in 0..block_size { result[lane] == min(block[lane], other[lane]) }

  var least = block
  for lane in 0..block_size { least[lane] = min(block[lane], other[lane]) }
  least
}

// Returns the stitches that a mask slips but may not, or has to slip but doesn't.
inline fn misfits(choices: Choices, slips: Stitches) -> Stitches {
  (slips & ~choices.allowed) | (choices.forced & ~slips)
}

// Gives each lane the least of its subsets within the block.
inline fn least_of_subsets(block: Block) -> Block {
  claim never panics
  claim has_passed_on(block, result, block_size)

  var least = block
  for stitch in 0..block_bits {
    before = least
    for lane in 0..block_size {
      least[lane] = min(before[lane], before[lane & ~(1 << stitch)])
    }

    proof passes_one_more(block, before, least, stitch)
  }

  least
}
