import random

// Tries each mask of the row, and then each way to leave a stitch out of a set.
fn plain_row(costs: [u8], choices: Choices, below: [u8]) -> List<u8> {
  all = u16(costs.size - 1)
  var built = List<u8>()
  for number in 0..costs.size {
    slips = u16(number)
    cost = max(Int(below[all & ~slips]) - below[all], 0) + costs[slips]
    fits = slips & ~choices.allowed == 0 and choices.forced & ~slips == 0
    var least = if fits { u8(min(cost, 255)) } else { out_of_reach }
    for stitch in 0..16 {
      if has(slips, stitch) { least = min(least, built[slips - (1 << stitch)]) }
    }

    built.push(least)
  }

  built
}

test "each entry is the least cost of the masks within it" (seed: u64, width: Width) {
  var rng = random.new(seed)
  all = all_stitches(width)
  costs = List.filled_by(Int(all) + 1, _ => u8(rng.below(256)))
  below = List.filled_by(costs.size, _ => u8(rng.below(256)))
  allowed = all & ~u16(rng.below(costs.size) & rng.below(costs.size))
  choices = Choices { forced: allowed & (u16(1) << rng.below(16)), allowed }

  var built = List.filled(costs.size, u8(0))
  add_row(costs, choices, below, edit built)
  expect built == plain_row(costs, choices, below)
}
