// Why each entry of a byte table is at most the cost of each of its subsets.
part of byte_table

// The entries before `end` are no higher than any mask within them that the row may have.
pub spec fn is_built(costs: [u8], choices: Choices, below: [u8], built: [u8], end: Int) -> Bool {
  opaque
  below.size == costs.size and end <= built.size and end <= costs.size and every room: Stitches {
    every slips: Stitches {
      if room < end and slips <= room and is_within(slips, room) and misfits(choices, slips) == 0 {
        built[room] <= cost_on(costs, below, slips)
      }
    }
  }
}

// Each lane is no higher than its subsets that only differ from it below `bit`.
spec fn has_passed_on(block: [u8], least: [u8], bit: Int) -> Bool {
  block.size == block_size and least.size == block_size and every lane in 0..block_size {
    every fewer in 0..block_size {
      if is_near(u16(fewer), u16(lane), bit) { least[lane] <= block[fewer] }
    }
  }
}

spec fn is_near(fewer: Stitches, lane: Stitches, bit: Int) -> Bool {
  is_within(fewer, lane) and fewer ^ lane < bit
}

proof fn passes_one_more(block: [u8], before: [u8], least: [u8], stitch: Int) {
  require 0 <= stitch < block_bits, has_passed_on(block, before, 1 << stitch)
  require least.size == block_size,
    every lane in 0..block_size {
      least[lane] == min(before[lane], before[lane & ~(1 << stitch)])
    }

  claim has_passed_on(block, least, 1 << (stitch + 1))

  prove every lane in 0..block_size {
    every fewer in 0..block_size {
      if is_near(u16(fewer), u16(lane), 1 << (stitch + 1)) { least[lane] <= block[fewer] }
    }
  } by {
    nearer(lane, fewer, stitch)
  }
}

proof fn nearer(lane: Int, fewer: Int, stitch: Int) {
  require 0 <= lane < block_size, 0 <= fewer < block_size, 0 <= stitch < block_bits

  spec without = lane & ~(1 << stitch)
  claim 0 <= without < block_size
  claim if is_near(u16(fewer), u16(lane), 1 << (stitch + 1)) {
    is_near(u16(fewer), u16(lane), 1 << stitch) or is_near(u16(fewer), u16(without), 1 << stitch)
  } by bits
}

spec fn is_block(size: Int, start: Int) -> Bool {
  0 <= start and start % block_size == 0 and start + block_size <= size <= 1 << max_width
}

// A block is no higher than the masks that are in that same block.
spec fn has_own_masks(costs: [u8], choices: Choices, below: [u8], start: Int, block: [u8]) -> Bool {
  opaque
  is_block(costs.size, start)
    and below.size == costs.size
    and block.size == block_size
    and every lane in 0..block_size {
      every fewer in 0..block_size {
        if is_within(u16(fewer), u16(lane)) and misfits(choices, u16(start + fewer)) == 0 {
          block[lane] <= cost_on(costs, below, u16(start + fewer))
        }
      }
    }
}

proof fn block_has_its_masks(
  costs: [u8],
  choices: Choices,
  below: [u8],
  start: Int,
  alone: [u8],
  block: [u8],
) {
  require is_block(costs.size, start), below.size == costs.size
  require has_passed_on(alone, block, block_size),
    every lane in 0..block_size {
      if misfits(choices, u16(lane)) % block_size == 0 {
        alone[lane] <= cost_on(costs, below, u16(start + lane))
      }
    }

  claim has_own_masks(costs, choices, below, start, block)
}

// The block is no higher than it was, nor than the blocks that lack one of its stitches below
// `end`.
spec fn has_taken(built: [u8], start: Int, end: Int, inner: [u8], block: [u8]) -> Bool {
  is_block(built.size, start)
    and inner.size == block_size
    and block.size == block_size
    and (every lane in 0..block_size { block[lane] <= inner[lane] })
    and every stitch in block_bits..min(end, max_width) {
      every lane in 0..block_size {
        if has(u16(start), stitch) { block[lane] <= built[without(start, stitch) + lane] }
      }
    }
}

proof fn subset_is_here_or_earlier(start: Int, lane: Int, slips: Stitches) {
  require is_block(1 << max_width, start), 0 <= lane < block_size
  require is_within(slips, u16(start + lane))

  spec stitch = (u16(start) & ~slips).trailing_zeros()
  claim if slips >= start {
    slips - start < block_size and is_within(u16(slips - start), u16(lane))
  } else {
    block_bits <= stitch < max_width
      and has(u16(start), stitch)
      and slips <= without(start, stitch) + lane < start
      and is_within(slips, u16(without(start, stitch) + lane))
  } by bits
}

proof fn one_more_block(
  costs: [u8],
  choices: Choices,
  below: [u8],
  before: [u8],
  start: Int,
  inner: [u8],
  block: [u8],
  built: [u8],
) {
  require is_built(costs, choices, below, before, start), built.size == before.size
  require has_own_masks(costs, choices, below, start, inner)
  require has_taken(before, start, max_width, inner, block)
  require every room in 0..start { built[room] == before[room] }
  require every lane in 0..block_size { built[start + lane] == block[lane] }
  claim is_built(costs, choices, below, built, start + block_size)

  prove every room: Stitches {
    every slips: Stitches {
      if room < start + block_size
          and slips <= room
          and is_within(slips, room)
          and misfits(choices, slips) == 0 {
        built[room] <= cost_on(costs, below, slips)
      }
    }
  } by {
    if room >= start {
      lane = room - start
      subset_is_here_or_earlier(start, lane, slips)
    }
  }
}

// A mask that fits on another costs no more than the two together, less the table's last entry.
pub proof fn row_adds_its_cost(
  costs: [u8],
  choices: Choices,
  below: [u8],
  built: [u8],
  under: Stitches,
  cost: Int,
  slips: Stitches,
) {
  require 0 < costs.size <= 1 << max_width, is_whole_row(u16(costs.size - 1))
  require built.size == costs.size, is_built(costs, choices, below, built, built.size)
  require under < costs.size, costs_at_most(below, under, cost), under & slips == 0
  require slips < costs.size, is_within(choices.forced, slips), is_within(slips, choices.allowed)
  claim below.size == costs.size
  claim costs_at_most(built, slips, cost - below[below.size - 1] + costs[slips])

  all = u16(costs.size - 1)
  leaves_room(all, under, slips)
}

pub proof fn leaves_room(all: Stitches, under: Stitches, slips: Stitches) {
  require is_whole_row(all), under <= all, slips <= all, under & slips == 0
  claim is_within(under, all), is_within(under, all - slips) by bits
}
