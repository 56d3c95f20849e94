// Why the few masks that a row tries are enough.
part of row_search

import ../breaks { can_move, can_spare, is_break, is_settled, moved_left }
import ../one_row {
  allows_fewer, allows_mixed, best_fits, best_is_least, is_apart, knit_count, more_room_is_no_worse,
  only,
}
import ../stitches { has }
import ../subset_table { entry_after_push, is_bounded }

// What an offer costs, apart from its own row.
spec fn cost_beneath(offer: Offer) -> Int { offer / unit_cost - knit_count(mask_of(offer)) }

// The least price that comes of making an offer's mask legal.
spec fn least_price(rule: RunRule, offer: Offer, forced: Stitches, above: Stitches) -> Int {
  opaque
  cost_beneath(offer) + rule.fewest(forced, mask_of(offer) & ~above)
}

// The table has gained what all of an offer's legal masks would give it.
spec fn has_offered(
  rule: RunRule,
  before: [Offer],
  after: [Offer],
  offer: Offer,
  forced: Stitches,
  contested: Stitches,
) -> Bool {
  only_adds(before, after, offer) and every above: Stitches {
    if is_within(above, contested) {
      entry(after, above) == min(entry(before, above), least_price(rule, offer, forced, above))
    }
  }
}

spec fn only_adds(before: [Offer], after: [Offer], offer: Offer) -> Bool {
  opaque
  every added in after {
    before.has(added) or is_bounded(added, cost_beneath(offer) + 16, mask_of(offer))
  }
}

proof fn adds_in_turn(
  first: [Offer],
  second: [Offer],
  third: [Offer],
  offer: Offer,
  broken: Offer,
) {
  require only_adds(first, second, offer), only_adds(second, third, broken)
  require cost_beneath(broken) == cost_beneath(offer), is_within(mask_of(broken), mask_of(offer))
  claim only_adds(first, third, offer)
}

proof fn whole_is_offered(
  rule: RunRule,
  before: [Offer],
  offer: Offer,
  forced: Stitches,
  contested: Stitches,
) {
  require rule.fits(forced, mask_of(offer), mask_of(offer)), forced & contested == 0

  spec added = offer & ~u32(~contested)
  claim has_offered(rule, before, before + [added], offer, forced, contested)

  slips = mask_of(offer)
  prove added / unit_cost == offer / unit_cost and mask_of(added) == slips & contested by bits
  prove is_bounded(added, cost_beneath(offer) + 16, slips)
  prove every above: Stitches {
    if is_within(above, contested) {
      entry(before + [added], above)
        == min(entry(before, above), least_price(rule, offer, forced, above))
    }
  } by {
    entry_after_push(before, added, above)
    allows_fewer(rule, slips & ~above, slips)
    legal_is_fewest(rule, forced, slips & ~above)
  }
}

proof fn legal_is_fewest(rule: RunRule, forced: Stitches, slips: Stitches) {
  require rule.fits(forced, slips, slips)
  claim rule.fewest(forced, slips) == knit_count(slips)

  best_fits(rule, forced, slips)
  best_is_least(rule, forced, slips, slips)
}

proof fn break_leaves_the_rest(
  rule: RunRule,
  offer: Offer,
  marks: Stitches,
  forced: Stitches,
  run: Stitches,
  knits: Stitches,
) {
  spec slips = mask_of(offer)

  require rule.has_room(forced, slips), rule.allows(slips & ~marks)
  require is_within(run, slips), is_apart(rule.width, run, slips & ~run)
  require is_break(rule, run, knits), knits & forced == 0, cost_beneath(offer) <= max_cost

  spec broken = (offer ^ knits) + knits.count_ones() * unit_cost
  claim broken <= u32.max_value(), knitting(offer, knits) == broken
  claim mask_of(knitting(offer, knits)) == slips & ~knits
  claim cost_beneath(knitting(offer, knits)) == cost_beneath(offer)
  claim rule.has_room(forced, slips & ~knits), rule.allows(slips & ~knits & ~(marks & ~run))

  prove is_within(knits, slips) and slips & knits == knits
  prove (offer ^ knits) / unit_cost == offer / unit_cost by bits
  allows_mixed(rule, slips, run, run & ~knits, slips & ~marks)
}

// A break that the search will try, and that costs nothing more beneath the row above.
spec fn good_break(
  rule: RunRule,
  slips: Stitches,
  run: Stitches,
  forced: Stitches,
  contested: Stitches,
  above: Stitches,
) -> Stitches {
  opaque
  best = mask_of(rule.best(forced, slips & ~above))
  settle(rule, run, forced, contested, run & ~best)
}

// Spares a knit or moves one left, until it can do neither.
spec fn settle(
  rule: RunRule,
  run: Stitches,
  forced: Stitches,
  contested: Stitches,
  knits: Stitches,
) -> Stitches {
  decreases rank(run, contested, knits)

  next = improved(rule, run, restless_stitches(rule.width, forced, contested), knits)
  if rank(run, contested, next) >= rank(run, contested, knits) { return knits }
  settle(rule, run, forced, contested, next)
}

spec fn improved(rule: RunRule, run: Stitches, restless: Stitches, knits: Stitches) -> Stitches {
  opaque
  stitches = range_list(0, 16)
  if stitches.find_where(at => can_spare(rule, run, knits, at)) is some(stitch) {
    return knits & ~only(stitch)
  }

  stitch = stitches.find_where(at => has(restless, at) and can_move(rule, run, knits, at))
    else return knits
  run & moved_left(rule.width, knits, stitch)
}

// No knit moves on from a contested stitch, so none can go around the repeat forever. This falls
// with each knit that's spared, or that gets nearer to such a stitch.
spec fn rank(run: Stitches, contested: Stitches, knits: Stitches) -> Int {
  claim result >= 0

  up_to_first = contested ^ (contested -% 1)
  slips = run & ~knits
  (knits.count_ones() << 32) + (Int(slips & up_to_first) << 16) + (slips & ~up_to_first)
}

// The second break keeps what's forced, and slips as much that the row above leaves alone.
spec fn is_as_good(
  rule: RunRule,
  run: Stitches,
  forced: Stitches,
  above: Stitches,
  knits: Stitches,
  other: Stitches,
) -> Bool {
  is_break(rule, run, other)
    and other & forced == 0
    and knit_count(run & ~other & ~above) <= knit_count(run & ~knits & ~above)
}

proof fn settling_is_harmless(
  rule: RunRule,
  run: Stitches,
  forced: Stitches,
  contested: Stitches,
  above: Stitches,
  knits: Stitches,
) {
  require can_contest(rule, forced, contested), is_within(above, contested)
  require is_within(run | forced, whole_row(rule.width))
  require is_break(rule, run, knits), knits & forced == 0
  decreases rank(run, contested, knits)

  spec restless = restless_stitches(rule.width, forced, contested)
  spec settled = settle(rule, run, forced, contested, knits)
  claim is_settled(rule, run, restless, settled)
  claim is_as_good(rule, run, forced, above, knits, settled)

  next = improved(rule, run, restless, knits)
  stitches = range_list(0, 16)
  if stitches.find_where(at => can_spare(rule, run, knits, at)) is some(stitch) {
    sparing_improves(rule, run, forced, contested, above, knits, stitch)
    settling_is_harmless(rule, run, forced, contested, above, next)
  } else if stitches.find_where(at => has(restless, at) and can_move(rule, run, knits, at))
      is some(stitch) {
    prove next == run & moved_left(rule.width, knits, stitch)
    moving_improves(rule, run, forced, contested, above, knits, stitch)
    settling_is_harmless(rule, run, forced, contested, above, next)
  } else {
    prove every stitch in 0..16 {
      stitches[stitch] == stitch and not can_spare(rule, run, knits, stitch)
    }
  }
}

proof fn sparing_improves(
  rule: RunRule,
  run: Stitches,
  forced: Stitches,
  contested: Stitches,
  above: Stitches,
  knits: Stitches,
  stitch: Int,
) {
  require is_break(rule, run, knits), knits & forced == 0, can_spare(rule, run, knits, stitch)

  spec next = knits & ~only(stitch)
  claim is_as_good(rule, run, forced, above, knits, next)
  claim rank(run, contested, next) < rank(run, contested, knits)
}

proof fn moving_improves(
  rule: RunRule,
  run: Stitches,
  forced: Stitches,
  contested: Stitches,
  above: Stitches,
  knits: Stitches,
  stitch: Int,
) {
  require can_contest(rule, forced, contested), is_within(above, contested)
  require is_within(run | forced, whole_row(rule.width))
  require is_break(rule, run, knits), knits & forced == 0, can_move(rule, run, knits, stitch)
  require has(restless_stitches(rule.width, forced, contested), stitch)

  spec next = run & moved_left(rule.width, knits, stitch)
  claim is_as_good(rule, run, forced, above, knits, next)
  claim rank(run, contested, next) < rank(run, contested, knits)

  prove stitch < rule.width by bits
  target = if stitch + 1 < rule.width { stitch + 1 } else { 0 }
  prove run & ~next == run & ~moved_left(rule.width, knits, stitch)
  prove next == run & ((knits & ~only(stitch)) | only(target))
  prove next & forced == 0 by bits
  trading_improves(run, contested, above, knits, stitch, target)
}

proof fn trading_improves(
  run: Stitches,
  contested: Stitches,
  above: Stitches,
  knits: Stitches,
  stitch: Int,
  target: Int,
) {
  require is_within(knits, run), has(knits, stitch), not has(contested, stitch)
  require is_within(above, contested), 0 <= target < 16
  require target == stitch + 1 or (target == 0 and contested.trailing_zeros() < stitch)

  spec next = run & ((knits & ~only(stitch)) | only(target))
  claim knit_count(run & ~next & ~above) <= knit_count(run & ~knits & ~above) by bits
  claim rank(run, contested, next) < rank(run, contested, knits) by bits
}

proof fn good_break_is_good(
  rule: RunRule,
  slips: Stitches,
  run: Stitches,
  forced: Stitches,
  contested: Stitches,
  above: Stitches,
) {
  require rule.has_room(forced, slips), can_contest(rule, forced, contested)
  require is_within(run, slips), is_apart(rule.width, run, slips & ~run)
  require is_within(above, contested)

  spec good = good_break(rule, slips, run, forced, contested, above)
  claim is_settled(rule, run, restless_stitches(rule.width, forced, contested), good)
  claim good & forced == 0
  claim rule.fewest(forced, slips & ~good & ~above) <= rule.fewest(forced, slips & ~above)

  best = mask_of(rule.best(forced, slips & ~above))
  best_fits(rule, forced, slips & ~above)
  allows_fewer(rule, run & ~(run & ~best), best)
  settling_is_harmless(rule, run, forced, contested, above, run & ~best)

  // The best mask can take the settled break for this run, and be no worse.
  inside = run & ~good & ~above
  mixed = (inside & run) | (best & ~run)
  allows_fewer(rule, inside, run & ~good)
  allows_mixed(rule, slips, run, inside, best)
  prove is_within(good, run)
  best_is_least(rule, forced, slips & ~good & ~above, mixed)
  prove mixed & run == inside and mixed & ~run == best & ~run
  prove best & run == run & ~(run & ~best) & ~above
  knits_add_up(mixed, run)
  knits_add_up(best, run)
}

proof fn break_is_no_better(
  rule: RunRule,
  offer: Offer,
  broken: Offer,
  run: Stitches,
  knits: Stitches,
  forced: Stitches,
  contested: Stitches,
) {
  spec slips = mask_of(offer)

  require rule.has_room(forced, slips), can_contest(rule, forced, contested)
  require is_within(run, slips), is_apart(rule.width, run, slips & ~run), knits & forced == 0
  require mask_of(broken) == slips & ~knits, cost_beneath(broken) == cost_beneath(offer)

  claim every above: Stitches {
    if is_within(above, contested) {
      least = least_price(rule, offer, forced, above)
      least_price(rule, broken, forced, above) >= least
        and (knits != good_break(rule, slips, run, forced, contested, above)
          or least_price(rule, broken, forced, above) == least)
    }
  } by {
    good_break_is_good(rule, slips, run, forced, contested, above)
    more_room_is_no_worse(rule, forced, slips & ~knits & ~above, slips & ~above)
  }
}

proof fn knits_add_up(slips: Stitches, set: Stitches) {
  claim knit_count(slips) + 16 == knit_count(slips & set) + knit_count(slips & ~set) by bits
}

// Says what `build_table` starts from, on top of one offer.
proof fn free_is_offered(rule: RunRule, choices: Choices, beneath: Offer) {
  require rule.has_room(choices.forced, choices.allowed)
  require is_bounded(beneath, max_cost, ~choices.forced)

  spec free = choices.allowed & ~mask_of(beneath)
  spec offer = cost_of(beneath) + offer_of(free)
  spec marks = free & ~mask_of(rule.best(0, free))
  claim offer <= u32.max_value(), mask_of(offer) == free, cost_beneath(offer) == beneath / unit_cost
  claim rule.has_room(choices.forced, free), rule.allows(free & ~marks)

  allows_fewer(rule, 0, choices.forced)
  best_fits(rule, 0, free)
  prove free & ~marks == mask_of(rule.best(0, free))
}

proof fn builds_on_one_more(
  rule: RunRule,
  choices: Choices,
  allowed_above: Stitches,
  below: [Offer],
  at: Int,
  before: [Offer],
  after: [Offer],
  offer: Offer,
) {
  require 0 <= at < below.size, is_built_on(rule, choices, allowed_above, below[..at], before)
  require stays_within(before, highest_cost(below) + 16, choices.allowed)
  require mask_of(offer) == choices.allowed & ~mask_of(below[at])
  require cost_beneath(offer) == below[at] / unit_cost
  require has_offered(rule, before, after, offer, choices.forced, allowed_above)
  claim is_built_on(rule, choices, allowed_above, below[..at + 1], after)
  claim stays_within(after, highest_cost(below) + 16, choices.allowed)

  prove every above: Stitches {
    if is_within(above, allowed_above) {
      entry(after, above) == best_on(rule, choices, below[..at + 1], above) / unit_cost
    }
  } by {
    prove mask_of(offer) & ~above == choices.allowed & ~above & ~mask_of(below[at])
  }
}

proof fn locks_only_cost(rule: RunRule, choices: Choices, beneath: Offer, above: Stitches) {
  require rule.has_room(choices.forced, choices.allowed), choices.forced & above == 0
  require is_bounded(beneath, max_cost, ~choices.forced)

  spec free = choices.allowed & ~above & ~mask_of(beneath)
  spec loose = rule.best(0, free)
  spec locked = rule.best(choices.forced, free)
  claim rule.has_room(choices.forced, free), loose <= locked < 17 * unit_cost
  claim if is_within(choices.forced, mask_of(loose)) { loose == locked }

  best_fits(rule, 0, free)
  best_fits(rule, choices.forced, free)
  best_is_least(rule, 0, free, mask_of(locked))
  if is_within(choices.forced, mask_of(loose)) {
    best_is_least(rule, choices.forced, free, mask_of(loose))
  }
}

proof fn kept_locks_cost_nothing(rule: RunRule, choices: Choices, below: [Offer], above: Stitches) {
  require can_sit_on(rule, choices, below), choices.forced & above == 0

  spec unlocked = Choices { ..choices, forced: 0 }
  spec loose = best_on(rule, unlocked, below, above)
  spec locked = best_on(rule, choices, below, above)
  claim 0 <= loose <= locked < u32.max_value()
  claim if is_within(choices.forced, mask_of(u32(loose))) { loose == locked }

  if below.first_where(each => best_over(rule, choices, each, above) == locked) is some(beneath) {
    locks_only_cost(rule, choices, beneath, above)
    prove loose <= best_over(rule, unlocked, beneath, above)
  }

  if below.first_where(each => best_over(rule, unlocked, each, above) == loose) is some(beneath) {
    locks_only_cost(rule, choices, beneath, above)
    prove locked <= best_over(rule, choices, beneath, above)
  }
}
