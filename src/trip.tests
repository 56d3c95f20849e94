import random
import ./random_rings { masks_of, random_ring }

type Small = Int where 1 <= it <= 5
type Height = Int where 2 <= it <= 9

// Tries every mask of each row on every mask of the row below, from one top row back to the same.
fn plain_knits(rows: RowTable, ring: [Choices], top: Stitches) -> Int {
  var ends: List<(Stitches, Int)> = [(top, 0)]
  for choices in ring {
    ends = masks_of(choices, rows.width, rows.max_run).filter_map(mask => {
      (
        mask,
        (try ends.filter(end => end.0 & mask == 0).map(end => end.1).min()) + (~mask).count_ones(),
      )
    })
  }

  ends.first_where(end => end.0 == top)?.1 else panic("the other rows can slip only what's forced")
}

test "a bound is never too high, and is exact for a mask that goes alone" (
  seed: u64,
  width: Small,
  max_run: Small,
  height: Height,
  goes_up: Bool,
) {
  (rows, ring) = (RowTable.new(width, max_run), random_ring(seed, width, height, 15))
  costs = list_costs(rows)
  var rng = random.new(seed)
  together = go_around(rows, costs, ring, goes_up, costs.map(_ => u8(rng.below(4))))
  for top in masks_of(ring[height - 1], width, max_run) {
    handicaps = List.filled_by(costs.size, mask => if mask == top { u8(7) } else { out_of_reach })
    exact = plain_knits(rows, ring, top)
    expect together.least_knits(top) <= exact
    expect go_around(rows, costs, ring, goes_up, handicaps).least_knits(top) == exact
  }
}

test "the trip back is exact for every mask, if the two ends have no bearing on each other" (
  seed: u64,
  width: Small,
  max_run: Small,
  height: Height,
  goes_up: Bool,
) {
  rows = RowTable.new(width, max_run)
  var ring = random_ring(seed, width, height + 1, 15)
  ring[(height - 1) / 2] = Choices { forced: 0, allowed: 0 }

  costs = list_costs(rows)
  out = go_around(rows, costs, ring, goes_up, List.filled(costs.size, u8(0)))
  handicaps = List.filled_by(costs.size, mask => out.handicap_back(u16(mask)))
  back = go_around(rows, costs, ring, not goes_up, handicaps)
  for top in masks_of(ring[height], width, max_run) {
    expect back.least_knits(top) == plain_knits(rows, ring, top)
  }
}
