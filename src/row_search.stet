// Tries the legal slip masks of one row on top of the table of the row below.
//
// A row never has to knit a stitch just to make room for the row above, since that row can knit it
// instead, at the same cost and with a lower mask. So on top of each offer, the only masks to try
// are those that slip all that they can, apart from the knits that break up their long runs.
import ./row_table { Offer, RowTable, mask_of, offer_of, unit_cost }
import ./stitches { Stitches, turn }
import ./subset_table { SubsetTable }

// A row's masks slip all that's forced, and nothing but what's allowed. A stitch that's forced
// isn't allowed in the rows above and below.
pub data Choices { forced: Stitches, allowed: Stitches }

// Builds the table that the row above will look its masks up in. It only tells apart the stitches
// that the row above is allowed to slip.
pub inline fn build_table(
  rows: RowTable,
  choices: Choices,
  allowed_above: Stitches,
  below: SubsetTable,
  edit built: SubsetTable,
) {
  built.offers.clear()
  for beneath in below.offers {
    free = choices.allowed & ~mask_of(beneath)
    offer = cost_of(beneath) + offer_of(free)
    breaks = free & ~mask_of(rows.best_within(free))
    if breaks == 0 {
      built.offers.push(offer & ~u32(~allowed_above))
    } else {
      offer_breaks(rows, offer, breaks, choices.forced, allowed_above, edit built)
    }
  }
}

// Offers a mask with its long runs broken in each way that could be best. Those runs are the ones
// that have a stitch in `marks`.
simd fn offer_breaks(
  rows: RowTable,
  offer: Offer,
  marks: Stitches,
  forced: Stitches,
  contested: Stitches,
  edit built: SubsetTable,
) {
  run = rows.run_around(mask_of(offer), marks.trailing_zeros())
  other_marks = marks & ~run.stitches

  // A knit that's no use to the row above may as well move left, if it can.
  restless = ~contested & ~turn(forced, rows.width - 1, rows.width)
  var cursor = rows.breaks_of(run, forced, restless)
  while rows.next_break(edit cursor) is some(knits) {
    if other_marks == 0 {
      built.offers.push(knitting(offer, knits) & ~u32(~contested))
    } else {
      offer_breaks(rows, knitting(offer, knits), other_marks, forced, contested, edit built)
    }
  }
}

inline fn knitting(offer: Offer, knits: Stitches) -> Offer {
  (offer ^ knits) + u32(knits.count_ones()) * unit_cost
}

// Returns the cheapest mask that suits the row above. A tie goes to the lowest.
pub inline fn cheapest_mask(
  rows: RowTable,
  choices: Choices,
  below: SubsetTable,
  above: Stitches,
) -> Stitches {
  allowed = choices.allowed & ~above
  var best = u32.max_value()
  for beneath in below.offers {
    best = min(best, cost_of(beneath) + rows.best_within(allowed & ~mask_of(beneath)))
  }

  // Locks are rare, so the best mask usually keeps them without being asked to.
  if choices.forced & ~mask_of(best) == 0 { return mask_of(best) }

  best = u32.max_value()
  for beneath in below.offers {
    free = allowed & ~mask_of(beneath)
    if cost_of(beneath) + rows.best_within(free) >= best { continue }
    best = min(best, cost_of(beneath) + rows.best_between(choices.forced, free))
  }

  mask_of(best)
}

inline fn cost_of(offer: Offer) -> Offer { offer - mask_of(offer) }
