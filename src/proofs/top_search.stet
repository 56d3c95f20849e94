// Why the first top row to lead with an exact bound is the best of any ring.
part of top_search

import ../ring {
  Score, closes, has_score, is_no_worse, is_ring, link_below, narrowing, narrowing_is_ring,
  narrowing_keeps_to_link,
}
import ../ring_search { bounds, reaches }
import ../stacks { knits_in }

spec fn can_be_top(limit: Limit, ring: Ring, mask: Stitches) -> Bool {
  ring.choices.last() is some(choices) and limit.fits(choices.forced, choices.allowed, mask)
}

spec fn changes_in(ring: Ring, slips: [Stitches]) -> Int { knits_in(slips) - ring.drawn_knits }

// An exact bound is met by masks with that top row, or with a lower one.
spec fn is_sound(limit: Limit, rings: [Ring], top: Top) -> Bool {
  opaque
  top.ring < rings.size
    and can_be_top(limit, rings[top.ring], top.mask)
    and (every slips: [Stitches] {
      if closes(limit, rings[top.ring].choices, slips) and slips.last() == top.mask {
        top.changes <= changes_in(rings[top.ring], slips)
      }
    })
    and (not top.is_exact or any slips: [Stitches] { meets(limit, rings[top.ring], top, slips) })
}

spec fn meets(limit: Limit, ring: Ring, top: Top, slips: [Stitches]) -> Bool {
  closes(limit, ring.choices, slips)
    and slips[slips.size - 1] <= top.mask
    and changes_in(ring, slips) == top.changes
}

spec fn are_sound(limit: Limit, rings: [Ring], tops: [Top]) -> Bool {
  every top in tops { is_sound(limit, rings, top) }
}

spec fn is_listed(tops: [Top], ring: Int, mask: Stitches) -> Bool {
  any top in tops { top.ring == ring and top.mask == mask }
}

// Every top row of the first `count` rings is listed.
spec fn covers(limit: Limit, rings: [Ring], count: Size, tops: [Top]) -> Bool {
  opaque
  count <= rings.size and every ring in 0..count {
    every mask: Stitches {
      if can_be_top(limit, rings[ring], mask) { is_listed(tops, ring, mask) }
    }
  }
}

// These are a ring's top rows below `end`, with no knits counted yet.
spec fn lists_tops(limit: Limit, at: Size, ring: Ring, tops: [Top], end: Int) -> Bool {
  (every top in tops {
    top.ring == at
      and can_be_top(limit, ring, top.mask)
      and top.changes == -ring.drawn_knits
      and not top.is_exact
  })
    and every mask: Stitches {
      if mask < end and can_be_top(limit, ring, mask) { is_listed(tops, at, mask) }
    }
}

proof fn one_more_ring(limit: Limit, rings: [Ring], at: Size, tops: [Top], more: [Top]) {
  require are_rings(limit, rings), at < rings.size
  require are_sound(limit, rings, tops), covers(limit, rings, at, tops)
  require lists_tops(limit, at, rings[at], more, Int(whole_row(limit.width)) + 1)
  claim are_sound(limit, rings, tops + more), covers(limit, rings, at + 1, tops + more)
  claim more.size > 0

  prove every slips: [Stitches] { knits_in(slips) >= 0 }
}

proof fn tops_have_costs(limit: Limit, rings: [Ring], costs: [u8], tops: [Top]) {
  require are_costs(limit, costs), are_sound(limit, rings, tops)
  claim every top in tops { top.mask < costs.size }
}

// It's the same top row, with a bound that's still right and no more trips ahead of it.
spec fn is_later(limit: Limit, rings: [Ring], before: Top, after: Top) -> Bool {
  after.ring == before.ring
    and after.mask == before.mask
    and is_sound(limit, rings, after)
    and trips_left(after) <= trips_left(before)
}

spec fn has_moved(limit: Limit, rings: [Ring], leader: Top, before: Top, after: Top) -> Bool {
  is_later(limit, rings, before, after)
    and (before.is_exact or not leader.leads(before) or trips_left(after) <= leader.span)
}

spec fn trips_left(top: Top) -> Int {
  if top.is_exact { 0 } else { top.span + 1 }
}

spec fn work_left(tops: [Top]) -> Int {
  claim result >= 0

  tops.sum(top => trips_left(top))
}

proof fn moves_on(limit: Limit, rings: [Ring], before: [Top], after: [Top], leader: Int) {
  require covers(limit, rings, rings.size, before), after.size == before.size
  require every at in 0..after.size { is_later(limit, rings, before[at], after[at]) }
  require 0 <= leader < after.size, trips_left(after[leader]) < trips_left(before[leader])
  claim are_sound(limit, rings, after), covers(limit, rings, rings.size, after)
  claim work_left(after) < work_left(before)

  prove every ring in 0..rings.size {
    every mask: Stitches {
      if can_be_top(limit, rings[ring], mask) { is_listed(after, ring, mask) }
    }
  }
}

spec fn bounds_ring(limit: Limit, ring: Ring, trip: Trip) -> Bool {
  opaque
  every slips: [Stitches] {
    if closes(limit, ring.choices, slips) { trip.bounds(slips) }
  }
}

proof fn trip_keeps_it_sound(limit: Limit, rings: [Ring], trip: Trip, before: Top, after: Top) {
  require is_sound(limit, rings, before), before.ring < rings.size, before.mask < trip.size()
  require after.ring == before.ring, after.mask == before.mask, not after.is_exact

  spec ring = rings[before.ring]

  require bounds_ring(limit, ring, trip)
  require after.changes == max(before.changes, trip.least_knits(before.mask) - ring.drawn_knits)

  claim is_sound(limit, rings, after)
}

proof fn join_settles_the_ring(limit: Limit, rings: [Ring], top: Top) {
  require are_rings(limit, rings), is_sound(limit, rings, top)
  claim top.ring < rings.size

  spec ring = rings[top.ring].choices
  claim is_ring(limit, narrowing(ring, top.join()))
  claim link_below(narrowing(ring, top.join()), 0).contested() == 0

  narrowing_is_ring(limit, ring, top.join())
}

proof fn score_is_exact(limit: Limit, rings: [Ring], top: Top, score: Score) {
  require are_rings(limit, rings), top.ring < rings.size, is_sound(limit, rings, top)

  spec ring = rings[top.ring]
  spec narrow = narrowing(ring.choices, top.join())

  require score.knits >= 0
  require every slips: [Stitches] {
    if closes(limit, narrow, slips) { is_no_worse(score, slips) }
  }

  require any slips: [Stitches] { closes(limit, narrow, slips) and has_score(score, slips) }

  spec exact = Top { ..top, changes: score.knits - ring.drawn_knits, is_exact: true }
  claim is_sound(limit, rings, exact)

  prove every slips: [Stitches] {
    if closes(limit, ring.choices, slips) and slips.last() == top.mask {
      exact.changes <= changes_in(ring, slips)
    }
  } by {
    narrowing_keeps_to_link(limit, ring.choices, top.join(), slips)
  }
}

proof fn leader_is_best(limit: Limit, rings: [Ring], tops: [Top], leader: Top) {
  require are_sound(limit, rings, tops), covers(limit, rings, rings.size, tops)
  require is_sound(limit, rings, leader),
    leader.is_exact,
    every top in tops {
      (leader.changes, leader.ring, leader.mask) <= (top.changes, top.ring, top.mask)
    }

  spec best = Branch {
    ring: leader.ring,
    link: leader.join(),
    changes: leader.changes,
    top: leader.mask,
  }

  claim is_best(limit, rings, best)

  prove every ring in 0..rings.size {
    every slips: [Stitches] {
      if closes(limit, rings[ring].choices, slips) { bounds(rings, best, ring, slips) }
    }
  }

  // A lower top row with as few changes would have been the leader.
  prove every slips: [Stitches] {
    if meets(limit, rings[leader.ring], leader, slips) { reaches(rings, best, slips) }
  }
}
