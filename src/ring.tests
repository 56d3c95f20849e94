import ./random_rings { masks_of, random_ring }

const width = 4

fn small_ring(seed: u64, height: Int) -> List<Choices> {
  random_ring(seed, width, height, hole_percent: 25, forced_one_in: 4)
}

// Tries every mask of every row. The row `open`, if there is one, needn't fit on the row below.
fn plain_score(ring: [Choices], max_run: Count, open: Int?) -> (Int, Stitches) {
  var charts: List<List<Stitches>> = [[]]
  for choices in ring {
    masks = masks_of(choices, width, max_run)
    charts = charts.flat_map(chart => masks.map(mask => chart + [mask]))
  }

  var least = (Int.max_value(), u16(0))
  for chart in charts {
    var fits = true
    for row, mask in chart {
      if row != open and mask & chart[(row + ring.size - 1) % ring.size] != 0 { fits = false }
    }

    score = (chart.sum(mask => (~mask).count_ones()), chart[ring.size - 1])
    if fits { least = min(least, score) }
  }

  least
}

fn score_of(rows: RowTable, ring: [Choices], row: Size) -> (Int, Stitches) {
  score = opened_score(rows, ring, row)
  (score.knits, score.top)
}

type Count = Int where 1 <= it <= 3

test "a ring can be opened below any row" (seed: u64, extra_rows: Count, max_run: Count) {
  ring = small_ring(seed, 1 + extra_rows)
  rows = RowTable.new(width, max_run)
  for row in 0..ring.size {
    expect score_of(rows, ring, row) == plain_score(ring, max_run, row)
  }
}

test "opening a ring costs nothing where no stitch is in contest" (seed: u64, max_run: Count) {
  ring = small_ring(seed, 4)
  link = weakest_link(ring)
  settled = narrowed(ring, Link { ..link, upper: ~link.contested() })
  expect score_of(RowTable.new(width, max_run), settled, link.row)
    == plain_score(settled, max_run, none)
}

test "the weakest link may be the join, or between any two rows" {
  row = each(0..4)
  var ring = List.filled(4, Choices { forced: 0, allowed: 0b1111 })
  (ring[row].allowed, ring[(row + 3) % 4].allowed) = (0b0111, 0b1110)
  expect weakest_link(ring) == Link { row, upper: 0b0111, lower: 0b1110 }
}
