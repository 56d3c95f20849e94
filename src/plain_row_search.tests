// The plain version of row_search.stet, which tries every legal slip mask of one row, 32 at a time.
//
// A mask costs its own changes, plus the least that the rows below can cost if the one just below
// slips none of the same stitches. That's one lookup in that row's table, at the mask's complement.
//
// Costs count up from the least in the table below, so they fit in a byte at any height. The best
// chart below can make room for any mask by knitting at most 16 more stitches, and the mask itself
// changes at most 16.
import ./stitches { MaxRun, Stitches, Width, has, has_long_run, max_width }
import ./plain_subset_table { Block, PlainTable, impossible, lane_count, lane_stitches }

// A row's masks slip all that's forced, and any of what's optional. None of those stitches may be
// forced in the row below, whose table has to track the ones that are optional in both rows.
pub data PlainChoices { wanted: Stitches, forced: Stitches, optional: Stitches }

// For each mask, 0 if its runs are short enough, or else `impossible`.
pub type RunTable { blocks: List<Block> }

pub simd fn RunTable.new(width: Width, max_run: MaxRun) -> RunTable {
  var blocks = List.filled((1 << width).ceil_div(lane_count), [u8(0); lane_count])
  for index, edit block in blocks {
    for lane in 0..lane_count {
      mask = u16(index * lane_count + lane)
      block[lane] = if has_long_run(mask, width, max_run) { impossible } else { 0 }
    }
  }

  RunTable { blocks }
}

// Returns the table that the row above will look its masks up in.
pub simd fn build_plain_table(
  choices: PlainChoices,
  runs: RunTable,
  below: PlainTable,
  tracked: Stitches,
) -> PlainTable {
  var minimums = PlainTable.filled(tracked, impossible)
  each_block(choices, runs, below, index_bits(minimums, choices), (_, index, costs) => {
    minimums.offer(index, costs)
  })

  minimums.spread()
  minimums
}

// Returns the cheapest mask. A tie goes to the lowest, so that the changes in a plain area line up.
pub simd fn plain_cheapest_mask(
  choices: PlainChoices,
  runs: RunTable,
  below: PlainTable,
) -> Stitches {
  var best_cost = impossible, best_mask: Stitches = 0
  each_block(choices, runs, below, [0; max_width], (first_mask, _, costs) => {
    var least = impossible
    for lane in 0..lane_count { least = min(least, costs[lane]) }
    if (least, first_mask) < (best_cost, best_mask) {
      best_cost = least
      best_mask = first_mask | u16(costs.find(least) else panic("the least is one of the costs"))
    }
  })

  if best_cost == impossible { panic("slipping only what's forced is legal") }
  best_mask
}

// Visits each block of masks, with the mask in its lane 0, its index in the caller's table, and its
// costs. The blocks come in Gray code order, so each step flips one stitch and one bit of each
// index.
inline fn each_block(
  choices: PlainChoices,
  runs: RunTable,
  below: PlainTable,
  table_bits: [Int; max_width],
  visit: fn(Stitches, Int, Block),
) {
  below_bits = index_bits(below, choices)
  mask_bits = for_stepped_stitches(choices, stitch => 1 << stitch)
  lane_changes = left_out_by_lane(choices.wanted)
  barred = barred_lanes(choices)
  least_below = below.least()

  var mask = choices.forced & ~lane_stitches, index = 0, complement = below.blocks.size - 1
  for step in 1..=1 << (choices.optional & ~lane_stitches).count_ones() {
    changes = u8((choices.wanted & ~lane_stitches & ~mask).count_ones())
    beneath = below.blocks[complement]
    run_costs = runs.blocks[mask / lane_count]
    var costs = [u8(0); lane_count]
    for lane in 0..lane_count { costs[lane] = beneath[lane_count - 1 - lane] }
    for lane in 0..lane_count {
      // The sum only wraps in a lane that's barred, which then has all of its bits set. A
      // saturating sum takes twice as many instructions for the whole loop.
      sum = costs[lane] -% least_below +% lane_changes[lane] +% changes
      costs[lane] = sum | barred[lane] | run_costs[lane]
    }

    visit(mask, index, costs)
    flipped = step.trailing_zeros()
    mask ^= u16(mask_bits[flipped])
    index ^= table_bits[flipped]
    complement ^= below_bits[flipped]
  }
}

// Returns how many of a set's first five stitches each lane doesn't slip.
inline fn left_out_by_lane(set: Stitches) -> Block {
  var counts = [u8(0); lane_count]
  for lane in 0..lane_count {
    counts[lane] = u8((set & lane_stitches & ~u16(lane)).count_ones())
  }

  counts
}

// Returns `impossible` in each lane that isn't one of the choices, and 0 in the rest.
inline fn barred_lanes(choices: PlainChoices) -> Block {
  var barred = [u8(0); lane_count]
  for lane in 0..lane_count {
    is_choice = (u16(lane) ^ choices.forced) & ~choices.optional & lane_stitches == 0
    barred[lane] = if is_choice { 0 } else { impossible }
  }

  barred
}

inline fn index_bits(minimums: PlainTable, choices: PlainChoices) -> [Int; max_width] {
  for_stepped_stitches(choices, stitch => minimums.index_bit(stitch))
}

// Lists a value for each optional stitch beyond the lanes, and pads the list with zeros.
inline fn for_stepped_stitches(choices: PlainChoices, value: fn(Int) -> Int) -> [Int; max_width] {
  var values = [0; max_width], count = 0
  for stitch in 0..max_width {
    if not has(choices.optional & ~lane_stitches, stitch) { continue }
    values[count] = value(stitch)
    count += 1
  }

  values
}
