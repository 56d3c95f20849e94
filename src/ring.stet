// The rows of a chart that repeats upward form a ring, since the bottom row sits on the top one.
//
// Tables have to start somewhere, so the ring is opened at the link between two rows, which may
// then slip the same stitches. Tables are built from there both ways around, and meet at the top
// row.
import ./row_search { Choices, build_table }
import ./row_table { Offer, RowTable, mask_of, unit_cost }
import ./stitches { Stitches }
import ./subset_table { SubsetTable }

// What a row may slip, and what the row below it may.
pub data Link { row: Size, upper: Stitches, lower: Stitches }

pub fn Link.contested(self) -> Stitches { @upper & @lower }

fn row_below(ring: [Choices], row: Size) -> Int {
  if row == 0 { ring.size - 1 } else { row - 1 }
}

// Returns the link with the fewest stitches in contest.
pub fn weakest_link(ring: [Choices]) -> Link {
  var weakest = link_below(ring, 0)
  for row in 1..ring.size {
    link = link_below(ring, row)
    if link.contested().count_ones() < weakest.contested().count_ones() { weakest = link }
  }

  weakest
}

fn link_below(ring: [Choices], row: Size) -> Link {
  Link { row, upper: ring[row].allowed, lower: ring[row_below(ring, row)].allowed }
}

// Returns the ring in which a link's two rows slip no more than it lets them.
pub fn narrowed(ring: [Choices], link: Link) -> List<Choices> {
  var rows = copy ring
  rows[link.row].allowed &= link.upper
  rows[row_below(ring, link.row)].allowed &= link.lower
  rows
}

// How many stitches all the rows knit, and what the top one slips, which breaks a tie.
pub data Score { knits: Int, top: Stitches }

// Returns the least score, if the ring is opened below a row. The closed ring can do no better, and
// does as well if no stitch is in contest there.
pub fn opened_score(rows: RowTable, ring: [Choices], row: Size) -> Score {
  top = ring[ring.size - 1]
  (below, knits_below) = last_table(rows, ring[row..])

  // Two rows fit together either way up, so the same tables do for the way down.
  (above, knits_above) = last_table(rows, ring[..row].reversed() + [top])
  best = best_offer_between(rows, top, below, above)
  Score { knits: knits_below + knits_above + best / unit_cost, top: mask_of(best) }
}

// Returns the table below the last of some rows, and the cost that it's counted up from.
fn last_table(rows: RowTable, line: [Choices]) -> (SubsetTable, Int) {
  var below = SubsetTable.free(), built = SubsetTable.free(), base = 0
  for row in 1..line.size {
    if line[row - 1].allowed & line[row].allowed == 0 {
      base += best_offer_between(rows, line[row - 1], below, SubsetTable.free()) / unit_cost
      below = SubsetTable.free()
    } else {
      build_table(rows, line[row - 1], line[row].allowed, below, edit built)
      built.thin()
      base += (built.offers.min() else panic("slipping only what's forced is legal")) / unit_cost
      below = built.rebased()
    }
  }

  (below, base)
}

// Returns the best that a row can do between two tables. As on top of one, it only has to try the
// best mask that's clear of their offers.
fn best_offer_between(
  rows: RowTable,
  choices: Choices,
  below: SubsetTable,
  above: SubsetTable,
) -> Offer {
  var best = u32.max_value()
  for lower in below.offers {
    for upper in above.offers {
      free = choices.allowed & ~mask_of(lower) & ~mask_of(upper)
      cost = (lower / unit_cost + upper / unit_cost) * unit_cost
      best = min(best, cost + rows.best_between(choices.forced, free))
    }
  }

  best
}
