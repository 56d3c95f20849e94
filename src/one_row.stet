// What's true of one row's masks, whatever is above and below it. This is only for proofs.
import ./row_table { Offer, mask_of, offer_of, unit_cost }
import ./stitches { MaxRun, Stitches, Width, has, has_long_run, turn, whole_row }

// All that decides whether a mask has a long run: the limit, and the width that it wraps around.
pub spec data RunRule { width: Width, max_run: MaxRun }

pub spec fn is_within(part: Stitches, set: Stitches) -> Bool { part & ~set == 0 }

pub spec fn only(stitch: Int) -> Stitches {
  require 0 <= stitch < 16

  u16(1) << stitch
}

pub spec fn RunRule.allows(self, slips: Stitches) -> Bool {
  is_within(slips, whole_row(@width)) and not has_long_run(slips, @width, @max_run)
}

pub proof fn allows_fewer(rule: RunRule, fewer: Stitches, more: Stitches) {
  require is_within(fewer, more), rule.allows(more)
  claim rule.allows(fewer) by bits
}

// It makes no difference where the repeat starts.
pub proof fn allows_turned(rule: RunRule, slips: Stitches, steps: Int) {
  require is_within(slips, whole_row(rule.width)), 0 <= steps <= rule.width
  decreases steps
  claim rule.allows(turn(slips, steps, rule.width)) == rule.allows(slips)

  if steps > 0 {
    less = turn(slips, steps - 1, rule.width)
    prove turn(slips, steps, rule.width) == turn(less, 1, rule.width) by bits
    allows_turned(rule, slips, steps - 1)
    allows_turned_once(rule, less)
  } else {
    prove turn(slips, 0, rule.width) == slips by bits
  }
}

proof fn allows_turned_once(rule: RunRule, slips: Stitches) {
  require is_within(slips, whole_row(rule.width))
  claim rule.allows(turn(slips, 1, rule.width)) == rule.allows(slips) by bits
}

// No stitch of one set is in the other, or next to it.
pub spec fn is_apart(width: Width, a: Stitches, b: Stitches) -> Bool {
  a & b == 0 and turn(a, 1, width) & b == 0 and a & turn(b, 1, width) == 0
}

pub proof fn allows_both(rule: RunRule, a: Stitches, b: Stitches) {
  require rule.allows(a), rule.allows(b), is_apart(rule.width, a, b)
  claim rule.allows(a | b) by bits
}

// One legal mask's part of a run goes with another's stitches outside it.
pub proof fn allows_mixed(
  rule: RunRule,
  allowed: Stitches,
  run: Stitches,
  inside: Stitches,
  outside: Stitches,
) {
  require is_apart(rule.width, run, allowed & ~run), is_within(outside, allowed)
  require rule.allows(inside), rule.allows(outside)
  claim rule.allows((inside & run) | (outside & ~run))

  allows_fewer(rule, inside & run, inside)
  allows_fewer(rule, outside & ~run, outside)
  allows_both(rule, inside & run, outside & ~run)
}

// A legal mask that slips all that's forced, and nothing but what's allowed.
pub spec fn RunRule.fits(self, forced: Stitches, allowed: Stitches, slips: Stitches) -> Bool {
  is_within(forced, slips) and is_within(slips, allowed) and @allows(slips)
}

// Some mask fits.
pub spec fn RunRule.has_room(self, forced: Stitches, allowed: Stitches) -> Bool {
  @fits(forced, allowed, forced) and is_within(allowed, whole_row(@width))
}

// The least offer of a mask that fits, as `best_fits` and `best_is_least` show.
pub spec fn RunRule.best(self, forced: Stitches, allowed: Stitches) -> Offer {
  opaque
  @best_by_knitting(forced, allowed, @width)
}

// The same, if only the first `count` of the allowed stitches may be knitted.
pub spec fn RunRule.best_by_knitting(
  self,
  forced: Stitches,
  allowed: Stitches,
  count: Int,
) -> Offer {
  require 0 <= count <= 16
  decreases count

  if count == 0 {
    return offer_of(if @fits(forced, allowed, allowed) { allowed } else { forced })
  }

  min(
    @best_by_knitting(forced, allowed, count - 1),
    @best_by_knitting(forced, allowed & ~(u16(1) << (count - 1)), count - 1),
  )
}

pub proof fn best_fits(rule: RunRule, forced: Stitches, allowed: Stitches) {
  require rule.has_room(forced, allowed)

  spec best = rule.best(forced, allowed)
  claim best == offer_of(mask_of(best)), rule.fits(forced, allowed, mask_of(best))

  knitting_fits(rule, forced, allowed, allowed, rule.width)
}

proof fn knitting_fits(
  rule: RunRule,
  forced: Stitches,
  allowed: Stitches,
  left: Stitches,
  count: Int,
) {
  require rule.has_room(forced, allowed), is_within(left, allowed), 0 <= count <= 16
  decreases count

  spec best = rule.best_by_knitting(forced, left, count)
  claim best == offer_of(mask_of(best)), rule.fits(forced, allowed, mask_of(best))

  if count > 0 {
    knitting_fits(rule, forced, allowed, left, count - 1)
    knitting_fits(rule, forced, allowed, left & ~(u16(1) << (count - 1)), count - 1)
  }
}

pub proof fn best_is_least(rule: RunRule, forced: Stitches, allowed: Stitches, slips: Stitches) {
  require rule.fits(forced, allowed, slips), is_within(allowed, whole_row(rule.width))
  claim rule.best(forced, allowed) <= offer_of(slips)

  knitting_is_least(rule, forced, allowed, slips, rule.width)
}

proof fn knitting_is_least(
  rule: RunRule,
  forced: Stitches,
  left: Stitches,
  slips: Stitches,
  count: Int,
) {
  require rule.fits(forced, left, slips), 0 <= count <= 16, u32(left ^ slips) >> count == 0
  decreases count
  claim rule.best_by_knitting(forced, left, count) <= offer_of(slips)

  if count > 0 {
    fewer = left & ~(u16(1) << (count - 1))
    knitting_is_least(
      rule,
      forced,
      if has(slips, count - 1) { left } else { fewer },
      slips,
      count - 1,
    )
  }
}

// An offer can be worked out from those of its stitches inside and outside any set.
pub proof fn offers_add_up(slips: Stitches, set: Stitches) {
  claim offer_of(slips) + offer_of(0) == offer_of(slips & set) + offer_of(slips & ~set)

  counts_add_up(slips, set)
}

pub proof fn counts_add_up(slips: Stitches, set: Stitches) {
  claim slips.count_ones() == (slips & set).count_ones() + (slips & ~set).count_ones() by bits
}

// The least that a mask that fits can cost.
pub spec fn RunRule.fewest(self, forced: Stitches, allowed: Stitches) -> Int {
  @best(forced, allowed) / unit_cost
}

pub spec fn knit_count(slips: Stitches) -> Int { (~slips).count_ones() }

pub proof fn offer_has_both(slips: Stitches) {
  claim offer_of(slips) == knit_count(slips) * unit_cost + slips, 0 <= knit_count(slips) <= 16
  claim offer_of(slips) / unit_cost == knit_count(slips), mask_of(offer_of(slips)) == slips
}

// Each stitch that's knitted instead costs one more.
pub proof fn knitting_costs(slips: Stitches, knits: Stitches) {
  claim knit_count(slips & ~knits) == knit_count(slips) + (slips & knits).count_ones() by bits
}

pub proof fn more_room_is_no_worse(
  rule: RunRule,
  forced: Stitches,
  less: Stitches,
  more: Stitches,
) {
  require rule.has_room(forced, less), is_within(less, more), is_within(more, whole_row(rule.width))
  claim rule.best(forced, more) <= rule.best(forced, less)

  best_fits(rule, forced, less)
  best_is_least(rule, forced, more, mask_of(rule.best(forced, less)))
}
