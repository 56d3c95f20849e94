// What's true of one row's masks, whatever is above and below it. This is only for proofs.
import ./row_table { Offer, mask_of, offer_of, unit_cost }
import ./stitches { MaxRun, Stitches, Width, has, has_long_run, turn, whole_row }

// All that decides whether a mask has a long run.
pub spec data Limit { width: Width, max_run: MaxRun }

pub spec fn is_within(part: Stitches, set: Stitches) -> Bool { part & ~set == 0 }

pub spec fn only(stitch: Int) -> Stitches {
  require 0 <= stitch < 16

  u16(1) << stitch
}

pub spec fn Limit.allows(self, slips: Stitches) -> Bool {
  is_within(slips, whole_row(@width)) and not has_long_run(slips, @width, @max_run)
}

pub proof fn allows_fewer(limit: Limit, fewer: Stitches, more: Stitches) {
  require is_within(fewer, more), limit.allows(more)
  claim limit.allows(fewer) by bits
}

// It makes no difference where the repeat starts.
pub proof fn allows_turned(limit: Limit, slips: Stitches, steps: Int) {
  require is_within(slips, whole_row(limit.width)), 0 <= steps <= limit.width
  decreases steps
  claim limit.allows(turn(slips, steps, limit.width)) == limit.allows(slips)

  if steps > 0 {
    less = turn(slips, steps - 1, limit.width)
    prove turn(slips, steps, limit.width) == turn(less, 1, limit.width) by bits
    allows_turned(limit, slips, steps - 1)
    allows_turned_once(limit, less)
  } else {
    prove turn(slips, 0, limit.width) == slips by bits
  }
}

proof fn allows_turned_once(limit: Limit, slips: Stitches) {
  require is_within(slips, whole_row(limit.width))
  claim limit.allows(turn(slips, 1, limit.width)) == limit.allows(slips) by bits
}

// No stitch of one set is in the other, or next to it.
pub spec fn is_apart(width: Width, a: Stitches, b: Stitches) -> Bool {
  a & b == 0 and turn(a, 1, width) & b == 0 and a & turn(b, 1, width) == 0
}

pub proof fn allows_both(limit: Limit, a: Stitches, b: Stitches) {
  require limit.allows(a), limit.allows(b), is_apart(limit.width, a, b)
  claim limit.allows(a | b) by bits
}

// One legal mask's part of a run goes with another's stitches outside it.
pub proof fn allows_mixed(
  limit: Limit,
  allowed: Stitches,
  run: Stitches,
  inside: Stitches,
  outside: Stitches,
) {
  require is_apart(limit.width, run, allowed & ~run), is_within(outside, allowed)
  require limit.allows(inside), limit.allows(outside)
  claim limit.allows((inside & run) | (outside & ~run))

  allows_fewer(limit, inside & run, inside)
  allows_fewer(limit, outside & ~run, outside)
  allows_both(limit, inside & run, outside & ~run)
}

// A legal mask that slips all that's forced, and nothing but what's allowed.
pub spec fn Limit.fits(self, forced: Stitches, allowed: Stitches, slips: Stitches) -> Bool {
  is_within(forced, slips) and is_within(slips, allowed) and @allows(slips)
}

// Some mask fits.
pub spec fn Limit.has_room(self, forced: Stitches, allowed: Stitches) -> Bool {
  @fits(forced, allowed, forced) and is_within(allowed, whole_row(@width))
}

// The least offer of a mask that fits, as `best_fits` and `best_is_least` show.
pub spec fn Limit.best(self, forced: Stitches, allowed: Stitches) -> Offer {
  opaque
  @best_by_knitting(forced, allowed, @width)
}

// The same, if only the first `count` of the allowed stitches may be knitted.
pub spec fn Limit.best_by_knitting(self, forced: Stitches, allowed: Stitches, count: Int) -> Offer {
  require 0 <= count <= 16
  decreases count

  if count == 0 {
    return offer_of(if @fits(forced, allowed, allowed) { allowed } else { forced })
  }

  min(
    @best_by_knitting(forced, allowed, count - 1),
    @best_by_knitting(forced, allowed & ~(u16(1) << (count - 1)), count - 1),
  )
}

pub proof fn best_fits(limit: Limit, forced: Stitches, allowed: Stitches) {
  require limit.has_room(forced, allowed)

  spec best = limit.best(forced, allowed)
  claim best == offer_of(mask_of(best)), limit.fits(forced, allowed, mask_of(best))

  knitting_fits(limit, forced, allowed, allowed, limit.width)
}

proof fn knitting_fits(
  limit: Limit,
  forced: Stitches,
  allowed: Stitches,
  left: Stitches,
  count: Int,
) {
  require limit.has_room(forced, allowed), is_within(left, allowed), 0 <= count <= 16
  decreases count

  spec best = limit.best_by_knitting(forced, left, count)
  claim best == offer_of(mask_of(best)), limit.fits(forced, allowed, mask_of(best))

  if count > 0 {
    knitting_fits(limit, forced, allowed, left, count - 1)
    knitting_fits(limit, forced, allowed, left & ~(u16(1) << (count - 1)), count - 1)
  }
}

pub proof fn best_is_least(limit: Limit, forced: Stitches, allowed: Stitches, slips: Stitches) {
  require limit.fits(forced, allowed, slips), is_within(allowed, whole_row(limit.width))
  claim limit.best(forced, allowed) <= offer_of(slips)

  knitting_is_least(limit, forced, allowed, slips, limit.width)
}

proof fn knitting_is_least(
  limit: Limit,
  forced: Stitches,
  left: Stitches,
  slips: Stitches,
  count: Int,
) {
  require limit.fits(forced, left, slips), 0 <= count <= 16, u32(left ^ slips) >> count == 0
  decreases count
  claim limit.best_by_knitting(forced, left, count) <= offer_of(slips)

  if count > 0 {
    fewer = left & ~(u16(1) << (count - 1))
    knitting_is_least(
      limit,
      forced,
      if has(slips, count - 1) { left } else { fewer },
      slips,
      count - 1,
    )
  }
}

// An offer can be worked out from those of its stitches inside and outside any set.
pub proof fn offers_add_up(slips: Stitches, set: Stitches) {
  claim offer_of(slips) + offer_of(0) == offer_of(slips & set) + offer_of(slips & ~set)

  counts_add_up(slips, set)
}

pub proof fn counts_add_up(slips: Stitches, set: Stitches) {
  claim slips.count_ones() == (slips & set).count_ones() + (slips & ~set).count_ones() by bits
}

// The least that a mask that fits can cost.
pub spec fn Limit.fewest(self, forced: Stitches, allowed: Stitches) -> Int {
  @best(forced, allowed) / unit_cost
}

pub spec fn knit_count(slips: Stitches) -> Int { (~slips).count_ones() }

pub proof fn offer_has_both(slips: Stitches) {
  claim offer_of(slips) == knit_count(slips) * unit_cost + slips, 0 <= knit_count(slips) <= 16
  claim offer_of(slips) / unit_cost == knit_count(slips), mask_of(offer_of(slips)) == slips
}

// Each stitch that's knitted instead costs one more.
pub proof fn knitting_costs(slips: Stitches, knits: Stitches) {
  claim knit_count(slips & ~knits) == knit_count(slips) + (slips & knits).count_ones() by bits
}

pub proof fn more_room_is_no_worse(limit: Limit, forced: Stitches, less: Stitches, more: Stitches) {
  require limit.has_room(forced, less),
    is_within(less, more),
    is_within(more, whole_row(limit.width))
  claim limit.best(forced, more) <= limit.best(forced, less)

  best_fits(limit, forced, less)
  best_is_least(limit, forced, more, mask_of(limit.best(forced, less)))
}
