// Tries the legal slip masks of one row on top of the table of the row below.
//
// A row never has to knit a stitch just to make room for the row above, since that row can knit it
// instead, at the same cost and with a lower mask. So on top of each offer, the only masks to try
// are those that slip all that they can, apart from the knits that break up their long runs.
import ./one_row { RunRule, is_within }
import ./row_table { Offer, RowTable, mask_of, offer_of, unit_cost }
import ./stitches { Stitches, Width, turn, whole_row }
import ./subset_table { SubsetTable, entry, highest_cost, no_entry, stays_within }

part proofs/row_search

// A row's masks slip all that's forced, and nothing but what's allowed. A stitch that's forced
// isn't allowed in the rows above and below.
pub data Choices { forced: Stitches, allowed: Stitches }

// The best that a row can do on top of a table and beneath another row, as an offer.
pub spec fn best_on(rule: RunRule, choices: Choices, below: [Offer], above: Stitches) -> Int {
  opaque

  claim every beneath in below { result <= best_over(rule, choices, beneath, above) }
  claim if below.is_empty() {
    result == no_entry * unit_cost
  } else {
    any beneath in below { result == best_over(rule, choices, beneath, above) }
  }

  last = below.last() else return no_entry * unit_cost
  min(best_on(rule, choices, below[..below.size - 1], above), best_over(rule, choices, last, above))
}

// The same on top of one offer.
pub spec fn best_over(rule: RunRule, choices: Choices, beneath: Offer, above: Stitches) -> Int {
  beneath / unit_cost * unit_cost
    + rule.best(choices.forced, choices.allowed & ~above & ~mask_of(beneath))
}

// A row's cost can be added to this without reaching the highest one.
pub const max_cost = 65_000

// Each offer leaves the row room for what's forced.
pub spec fn can_sit_on(rule: RunRule, choices: Choices, below: [Offer]) -> Bool {
  rule.has_room(choices.forced, choices.allowed)
    and not below.is_empty()
    and stays_within(below, max_cost, ~choices.forced)
}

// The row above may slip some stitches, but none that this row has to.
pub spec fn can_contest(rule: RunRule, forced: Stitches, contested: Stitches) -> Bool {
  contested != 0 and is_within(contested, whole_row(rule.width)) and forced & contested == 0
}

// Builds the table that the row above will look its masks up in. It only tells apart the stitches
// that the row above is allowed to slip.
pub inline fn build_table(
  rows: RowTable,
  choices: Choices,
  allowed_above: Stitches,
  below: SubsetTable,
  edit built: SubsetTable,
) {
  spec rule = rows.rule()
  proved require can_sit_on(rule, choices, below.offers)
  proved require can_contest(rule, choices.forced, allowed_above)
  claim never panics except ["deep recursion"]
  claim terminates
  claim is_built_on(rule, choices, allowed_above, below.offers, built.offers)
  claim stays_within(built.offers, highest_cost(below.offers) + 16, choices.allowed)

  built.offers.clear()
  for at, beneath in below.offers {
    // The table is right for the offers so far.
    invariant is_built_on(rule, choices, allowed_above, below.offers[..at], built.offers)

    spec before = built.offers
    proof free_is_offered(rule, choices, beneath)
    free = choices.allowed & ~mask_of(beneath)
    offer = cost_of(beneath) + offer_of(free)
    breaks = free & ~mask_of(rows.best_within(free))
    if breaks == 0 {
      offer_whole(rows, offer, choices.forced, allowed_above, edit built)
    } else {
      offer_breaks(rows, offer, breaks, choices.forced, allowed_above, edit built)
    }

    proof builds_on_one_more(
      rule, choices, allowed_above, below.offers, at, before, built.offers, offer,
    )
  }
}

// Each entry is the least that the row can cost on top of the table below.
pub spec fn is_built_on(
  rule: RunRule,
  choices: Choices,
  allowed_above: Stitches,
  below: [Offer],
  built: [Offer],
) -> Bool {
  every above: Stitches {
    if is_within(above, allowed_above) {
      entry(built, above) == best_on(rule, choices, below, above) / unit_cost
    }
  }
}

// Offers a mask with its long runs broken in each way that could be best. Those runs are the ones
// that have a stitch in `marks`.
simd fn offer_breaks(
  rows: RowTable,
  offer: Offer,
  marks: Stitches,
  forced: Stitches,
  contested: Stitches,
  edit built: SubsetTable,
) {
  spec rule = rows.rule()
  spec slips = mask_of(offer)
  proved require rule.has_room(forced, slips), cost_beneath(offer) <= max_cost
  proved require marks != 0, is_within(marks, slips), rule.allows(slips & ~marks)
  proved require can_contest(rule, forced, contested)
  decreases marks
  claim never panics except ["deep recursion"]
  claim terminates
  claim has_offered(rule, old built.offers, built.offers, offer, forced, contested)

  run = rows.run_around(mask_of(offer), marks.trailing_zeros())
  other_marks = marks & ~run.stitches
  var cursor = rows.breaks_of(run, forced, restless_stitches(rows.width, forced, contested))
  prove every above: Stitches {
    if is_within(above, contested) {
      rows.is_coming(cursor, good_break(rule, slips, run.stitches, forced, contested, above))
    }
  } by {
    good_break_is_good(rule, slips, run.stitches, forced, contested, above)
  }

  while rows.next_break(edit cursor) is some(knits) {
    // Each entry has its least price already, or a break that gives it is still to come.
    invariant every above: Stitches {
      if is_within(above, contested) {
        wanted = min(entry(old built.offers, above), least_price(rule, offer, forced, above))
        good = good_break(rule, slips, run.stitches, forced, contested, above)
        wanted <= entry(built.offers, above) <= entry(old built.offers, above)
          and (entry(built.offers, above) == wanted or rows.is_coming(cursor, good))
      }
    }

    decreases cursor.left()

    spec before = built.offers
    proof break_leaves_the_rest(rule, offer, marks, forced, run.stitches, knits)
    broken = knitting(offer, knits)
    if other_marks == 0 {
      offer_whole(rows, broken, forced, contested, edit built)
    } else {
      offer_breaks(rows, broken, other_marks, forced, contested, edit built)
    }

    proof adds_in_turn(old built.offers, before, built.offers, offer, broken)
    proof break_is_no_better(rule, offer, broken, run.stitches, knits, forced, contested)
  }
}

// Offers a mask that has no long run.
inline fn offer_whole(
  rows: RowTable,
  offer: Offer,
  forced: Stitches,
  contested: Stitches,
  edit built: SubsetTable,
) {
  spec rule = rows.rule()
  proved require rule.fits(forced, mask_of(offer), mask_of(offer)), forced & contested == 0
  claim never panics
  claim has_offered(rule, old built.offers, built.offers, offer, forced, contested)

  proof whole_is_offered(rule, built.offers, offer, forced, contested)
  built.offers.push(offer & ~u32(~contested))
}

// A knit that's no use to the row above may as well move left, if it can.
inline fn restless_stitches(width: Width, forced: Stitches, contested: Stitches) -> Stitches {
  ~contested & ~turn(forced, width - 1, width)
}

inline fn knitting(offer: Offer, knits: Stitches) -> Offer {
  (offer ^ knits) + u32(knits.count_ones()) * unit_cost
}

// Returns the cheapest mask that suits the row above. A tie goes to the lowest.
pub inline fn cheapest_mask(
  rows: RowTable,
  choices: Choices,
  below: SubsetTable,
  above: Stitches,
) -> Stitches {
  spec rule = rows.rule()
  spec unlocked = Choices { ..choices, forced: 0 }
  proved require can_sit_on(rule, choices, below.offers), choices.forced & above == 0
  claim never panics
  claim terminates
  claim result == best_on(rule, choices, below.offers, above).floor_mod(unit_cost)

  allowed = choices.allowed & ~above
  var best = u32.max_value()
  for at, beneath in below.offers {
    invariant best == min(best_on(rule, unlocked, below.offers[..at], above), u32.max_value())

    proof locks_only_cost(rule, choices, beneath, above)
    best = min(best, cost_of(beneath) + rows.best_within(allowed & ~mask_of(beneath)))
  }

  // Locks are rare, so the best mask usually keeps them without being asked to.
  proof kept_locks_cost_nothing(rule, choices, below.offers, above)
  if choices.forced & ~mask_of(best) == 0 { return mask_of(best) }

  best = u32.max_value()
  for at, beneath in below.offers {
    invariant best == min(best_on(rule, choices, below.offers[..at], above), u32.max_value())

    proof locks_only_cost(rule, choices, beneath, above)
    free = allowed & ~mask_of(beneath)
    if cost_of(beneath) + rows.best_within(free) >= best { continue }
    best = min(best, cost_of(beneath) + rows.best_between(choices.forced, free))
  }

  mask_of(best)
}

inline fn cost_of(offer: Offer) -> Offer { offer - mask_of(offer) }
