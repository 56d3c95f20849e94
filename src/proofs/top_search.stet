// Why the first top row to lead with an exact bound is the best of any candidate.
part of top_search

import ../ring {
  Score, closes, has_score, is_no_worse, is_ring, link_below, narrowing, narrowing_is_ring,
  narrowing_keeps_to_link,
}
import ../ring_question { bounds, reaches }
import ../stacks { knits_in }

spec fn can_be_top(rule: RunRule, candidate: Candidate, mask: Stitches) -> Bool {
  candidate.ring.last() is some(choices) and rule.fits(choices.forced, choices.allowed, mask)
}

spec fn changes_in(candidate: Candidate, slips: [Stitches]) -> Int {
  knits_in(slips) - candidate.drawn_knits
}

// An exact bound is met by masks with that top row, or with a lower one.
spec fn is_sound(rule: RunRule, candidates: [Candidate], top: Top) -> Bool {
  opaque
  top.rank < candidates.size
    and can_be_top(rule, candidates[top.rank], top.mask)
    and (every slips: [Stitches] {
      if closes(rule, candidates[top.rank].ring, slips) and slips.last() == top.mask {
        top.changes <= changes_in(candidates[top.rank], slips)
      }
    })
    and (not top.is_exact
      or any slips: [Stitches] { meets(rule, candidates[top.rank], top, slips) })
}

spec fn meets(rule: RunRule, candidate: Candidate, top: Top, slips: [Stitches]) -> Bool {
  closes(rule, candidate.ring, slips)
    and slips[slips.size - 1] <= top.mask
    and changes_in(candidate, slips) == top.changes
}

spec fn are_sound(rule: RunRule, candidates: [Candidate], tops: [Top]) -> Bool {
  every top in tops { is_sound(rule, candidates, top) }
}

spec fn is_listed(tops: [Top], rank: Int, mask: Stitches) -> Bool {
  any top in tops { top.rank == rank and top.mask == mask }
}

// Every top row of the first `count` candidates is listed.
spec fn covers(rule: RunRule, candidates: [Candidate], count: Size, tops: [Top]) -> Bool {
  opaque
  count <= candidates.size and every rank in 0..count {
    every mask: Stitches {
      if can_be_top(rule, candidates[rank], mask) { is_listed(tops, rank, mask) }
    }
  }
}

// These are a candidate's top rows below `end`, with no knits counted yet.
spec fn lists_tops(rule: RunRule, rank: Size, candidate: Candidate, tops: [Top], end: Int) -> Bool {
  (every top in tops {
    top.rank == rank
      and can_be_top(rule, candidate, top.mask)
      and top.changes == -candidate.drawn_knits
      and not top.is_exact
  })
    and every mask: Stitches {
      if mask < end and can_be_top(rule, candidate, mask) { is_listed(tops, rank, mask) }
    }
}

proof fn one_more_candidate(
  rule: RunRule,
  candidates: [Candidate],
  rank: Size,
  tops: [Top],
  more: [Top],
) {
  require are_candidates(rule, candidates), rank < candidates.size
  require are_sound(rule, candidates, tops), covers(rule, candidates, rank, tops)
  require lists_tops(rule, rank, candidates[rank], more, Int(whole_row(rule.width)) + 1)
  claim are_sound(rule, candidates, tops + more), covers(rule, candidates, rank + 1, tops + more)
  claim more.size > 0

  prove every slips: [Stitches] { knits_in(slips) >= 0 }
}

proof fn tops_have_costs(rule: RunRule, candidates: [Candidate], costs: [u8], tops: [Top]) {
  require are_costs(rule, costs), are_sound(rule, candidates, tops)
  claim every top in tops { top.mask < costs.size }
}

// It's the same top row, with a bound that's still right and no more trips ahead of it.
spec fn is_later(rule: RunRule, candidates: [Candidate], before: Top, after: Top) -> Bool {
  after.rank == before.rank
    and after.mask == before.mask
    and is_sound(rule, candidates, after)
    and trips_left(after) <= trips_left(before)
}

spec fn has_moved(
  rule: RunRule,
  candidates: [Candidate],
  leader: Top,
  before: Top,
  after: Top,
) -> Bool {
  is_later(rule, candidates, before, after)
    and (before.is_exact or not leader.leads(before) or trips_left(after) <= leader.span)
}

spec fn trips_left(top: Top) -> Int {
  if top.is_exact { 0 } else { top.span + 1 }
}

spec fn work_left(tops: [Top]) -> Int {
  claim result >= 0

  tops.sum(top => trips_left(top))
}

proof fn moves_on(
  rule: RunRule,
  candidates: [Candidate],
  before: [Top],
  after: [Top],
  leader: Int,
) {
  require covers(rule, candidates, candidates.size, before), after.size == before.size
  require every at in 0..after.size { is_later(rule, candidates, before[at], after[at]) }
  require 0 <= leader < after.size, trips_left(after[leader]) < trips_left(before[leader])
  claim are_sound(rule, candidates, after), covers(rule, candidates, candidates.size, after)
  claim work_left(after) < work_left(before)

  prove every rank in 0..candidates.size {
    every mask: Stitches {
      if can_be_top(rule, candidates[rank], mask) { is_listed(after, rank, mask) }
    }
  }
}

spec fn bounds_ring(rule: RunRule, ring: [Choices], trip: Trip) -> Bool {
  opaque
  every slips: [Stitches] {
    if closes(rule, ring, slips) { trip.bounds(slips) }
  }
}

proof fn trip_keeps_it_sound(
  rule: RunRule,
  candidates: [Candidate],
  trip: Trip,
  before: Top,
  after: Top,
) {
  require is_sound(rule, candidates, before),
    before.rank < candidates.size,
    before.mask < trip.size()
  require after.rank == before.rank, after.mask == before.mask, not after.is_exact

  spec candidate = candidates[before.rank]

  require bounds_ring(rule, candidate.ring, trip)
  require after.changes
    == max(before.changes, trip.least_knits(before.mask) - candidate.drawn_knits)

  claim is_sound(rule, candidates, after)
}

proof fn join_settles_the_ring(rule: RunRule, candidates: [Candidate], top: Top) {
  require are_candidates(rule, candidates), is_sound(rule, candidates, top)
  claim top.rank < candidates.size

  spec ring = candidates[top.rank].ring
  claim is_ring(rule, narrowing(ring, join_for(top.mask)))
  claim link_below(narrowing(ring, join_for(top.mask)), 0).contested() == 0

  narrowing_is_ring(rule, ring, join_for(top.mask))
}

proof fn score_is_exact(rule: RunRule, candidates: [Candidate], top: Top, score: Score) {
  require are_candidates(rule, candidates),
    top.rank < candidates.size,
    is_sound(rule, candidates, top)

  spec candidate = candidates[top.rank]
  spec narrow = narrowing(candidate.ring, join_for(top.mask))

  require score.knits >= 0
  require every slips: [Stitches] {
    if closes(rule, narrow, slips) { is_no_worse(score, slips) }
  }

  require any slips: [Stitches] { closes(rule, narrow, slips) and has_score(score, slips) }

  spec exact = Top { ..top, changes: score.knits - candidate.drawn_knits, is_exact: true }
  claim is_sound(rule, candidates, exact)

  prove every slips: [Stitches] {
    if closes(rule, candidate.ring, slips) and slips.last() == top.mask {
      exact.changes <= changes_in(candidate, slips)
    }
  } by {
    narrowing_keeps_to_link(rule, candidate.ring, join_for(top.mask), slips)
  }
}

proof fn leader_is_best(rule: RunRule, candidates: [Candidate], tops: [Top], leader: Top) {
  require are_sound(rule, candidates, tops), covers(rule, candidates, candidates.size, tops)
  require is_sound(rule, candidates, leader),
    leader.is_exact,
    every top in tops {
      (leader.changes, leader.rank, leader.mask) <= (top.changes, top.rank, top.mask)
    }

  spec best = Outcome { changes: leader.changes, rank: leader.rank, top: leader.mask }
  claim is_best(rule, candidates, best)

  prove every rank in 0..candidates.size {
    every slips: [Stitches] {
      if closes(rule, candidates[rank].ring, slips) { bounds(candidates, best, rank, slips) }
    }
  }

  // A lower top row with as few changes would have been the leader.
  prove every slips: [Stitches] {
    if meets(rule, candidates[leader.rank], leader, slips) { reaches(candidates, best, slips) }
  }
}
