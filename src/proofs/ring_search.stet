// Why the first branch to be settled has the best masks of any candidate.
part of ring_search

import ../full_search { is_workable }
import ../one_row { is_within }
import ../ring {
  Score, has_score, is_link, is_no_worse, keeps_to, narrowing, narrowing_is_ring,
  narrowing_keeps_to_link, own_link_rules_nothing_out,
}
import ../stacks { chosen_comes_first, chosen_is_stack, is_chosen }

spec fn is_in(limit: Limit, candidates: [Candidate], branch: Branch, slips: [Stitches]) -> Bool {
  branch.rank < candidates.size
    and closes(limit, candidates[branch.rank].ring, slips)
    and keeps_to(branch.link, slips)
}

// These masks of a candidate have the branch's changes and top row.
pub spec fn reaches(candidates: [Candidate], branch: Branch, slips: [Stitches]) -> Bool {
  branch.rank < candidates.size
    and branch.changes == knits_in(slips) - candidates[branch.rank].drawn_knits
    and slips.last() == branch.top
}

// These masks of a candidate don't come before the branch.
pub spec fn bounds(candidates: [Candidate], branch: Branch, rank: Size, slips: [Stitches]) -> Bool {
  require rank < candidates.size

  changes = knits_in(slips) - candidates[rank].drawn_knits
  branch.changes < changes
    or branch.changes == changes
      and (branch.rank < rank or branch.rank == rank and branch.top <= (slips.last() else 0))
}

spec fn is_sound(limit: Limit, candidates: [Candidate], branch: Branch) -> Bool {
  opaque
  branch.rank < candidates.size
    and is_link(candidates[branch.rank].ring, branch.link)
    and (every slips: [Stitches] {
      if is_in(limit, candidates, branch, slips) { bounds(candidates, branch, branch.rank, slips) }
    })
    and (branch.link.contested() != 0 or is_reached(limit, candidates, branch))
}

spec fn is_reached(limit: Limit, candidates: [Candidate], branch: Branch) -> Bool {
  branch.rank < candidates.size and any slips: [Stitches] {
    closes(limit, candidates[branch.rank].ring, slips) and reaches(candidates, branch, slips)
  }
}

spec fn are_sound(limit: Limit, candidates: [Candidate], queue: [Branch]) -> Bool {
  every branch in queue { is_sound(limit, candidates, branch) }
}

// All the masks that close each of the first `count` candidates are in some branch.
spec fn covers(limit: Limit, candidates: [Candidate], count: Size, queue: [Branch]) -> Bool {
  opaque
  count <= candidates.size and every rank in 0..count {
    every slips: [Stitches] {
      if closes(limit, candidates[rank].ring, slips) { is_covered(queue, rank, slips) }
    }
  }
}

spec fn is_covered(queue: [Branch], rank: Size, slips: [Stitches]) -> Bool {
  any branch in queue { branch.rank == rank and keeps_to(branch.link, slips) }
}

pub spec fn is_best(limit: Limit, candidates: [Candidate], branch: Branch) -> Bool {
  is_reached(limit, candidates, branch) and every rank in 0..candidates.size {
    every slips: [Stitches] {
      if closes(limit, candidates[rank].ring, slips) { bounds(candidates, branch, rank, slips) }
    }
  }
}

proof fn score_is_sound(
  limit: Limit,
  candidates: [Candidate],
  rank: Size,
  link: Link,
  score: Score,
) {
  require are_candidates(limit, candidates),
    rank < candidates.size,
    is_link(candidates[rank].ring, link)

  spec narrow = narrowing(candidates[rank].ring, link)

  require score.knits >= 0
  require every slips: [Stitches] {
    if closes(limit, narrow, slips) { is_no_worse(score, slips) }
  }

  require link.contested() != 0
    or any slips: [Stitches] { closes(limit, narrow, slips) and has_score(score, slips) }

  spec branch = Branch {
    rank,
    link,
    changes: score.knits - candidates[rank].drawn_knits,
    top: score.top,
  }

  claim is_sound(limit, candidates, branch)

  prove every slips: [Stitches] {
    closes(limit, narrow, slips) == is_in(limit, candidates, branch, slips)
  } by {
    narrowing_keeps_to_link(limit, candidates[rank].ring, link, slips)
  }
}

// Each split leaves less than half of what was in contest, as a number.
spec fn work_left(queue: [Branch]) -> Int {
  claim result >= 0

  queue.sum(branch => 2 * Int(branch.link.contested()) + 1)
}

proof fn one_more_branch(fewer: [Branch], branch: Branch, more: [Branch]) {
  require is_permutation(fewer + [branch], more)
  claim work_left(more) == work_left(fewer) + 2 * Int(branch.link.contested()) + 1
  claim more.has(branch), every other in fewer { more.has(other) }
  claim every other in more { other == branch or fewer.has(other) }
}

proof fn root_covers_its_candidate(
  limit: Limit,
  candidates: [Candidate],
  before: [Branch],
  root: Branch,
  after: [Branch],
) {
  require root.rank < candidates.size,
    covers(limit, candidates, root.rank, before),
    is_permutation(before + [root], after)
  require every slips: [Stitches] {
    if closes(limit, candidates[root.rank].ring, slips) { keeps_to(root.link, slips) }
  }

  claim covers(limit, candidates, root.rank + 1, after)

  one_more_branch(before, root, after)
  prove every rank in 0..root.rank + 1 {
    every slips: [Stitches] {
      if closes(limit, candidates[rank].ring, slips) { is_covered(after, rank, slips) }
    }
  }
}

proof fn split_is_smaller(ring: [Choices], link: Link, stitch: Stitches) {
  require is_link(ring, link), link.contested() != 0
  require stitch == u16(1) << (link.contested().bit_width() - 1)

  spec upper_knits = Link { ..link, upper: link.upper & ~stitch }
  spec lower_knits = Link { ..link, lower: link.lower & ~stitch }
  claim is_link(ring, upper_knits), is_link(ring, lower_knits), stitch.count_ones() == 1
  claim 2 * Int(upper_knits.contested()) < link.contested(),
    lower_knits.contested() == upper_knits.contested()

  prove is_within(stitch, link.upper & link.lower) and stitch.count_ones() == 1 by bits
}

proof fn one_row_knits(upper: Stitches, lower: Stitches, stitch: Stitches) {
  require upper & lower == 0, stitch.count_ones() == 1
  claim upper & stitch == 0 or lower & stitch == 0 by bits
}

proof fn split_still_covers(
  limit: Limit,
  candidates: [Candidate],
  before: [Branch],
  branch: Branch,
  stitch: Stitches,
  upper_knits: Branch,
  lower_knits: Branch,
  after: [Branch],
) {
  spec link = branch.link

  require covers(limit, candidates, candidates.size, before), stitch.count_ones() == 1
  require upper_knits.rank == branch.rank,
    upper_knits.link == Link { ..link, upper: link.upper & ~stitch }
  require lower_knits.rank == branch.rank,
    lower_knits.link == Link { ..link, lower: link.lower & ~stitch }
  require after.has(upper_knits), after.has(lower_knits)
  require every other in before { other == branch or after.has(other) }

  claim covers(limit, candidates, candidates.size, after)

  prove every rank in 0..candidates.size {
    every slips: [Stitches] {
      if closes(limit, candidates[rank].ring, slips) { is_covered(after, rank, slips) }
    }
  } by {
    if keeps_to(link, slips) {
      below = if link.row == 0 { slips.size - 1 } else { link.row - 1 }
      one_row_knits(slips[link.row], slips[below], stitch)
      prove keeps_to(upper_knits.link, slips) or keeps_to(lower_knits.link, slips)
    }
  }
}

proof fn first_is_best(limit: Limit, candidates: [Candidate], queue: [Branch], first: Branch) {
  require covers(limit, candidates, candidates.size, queue),
    are_sound(limit, candidates, queue),
    queue.has(first)
  require first.link.contested() == 0, every other in queue { not comes_first(other, first) }
  claim is_best(limit, candidates, first)

  prove every rank in 0..candidates.size {
    every slips: [Stitches] {
      if closes(limit, candidates[rank].ring, slips) { bounds(candidates, first, rank, slips) }
    }
  } by {
    // Some branch has these masks, which can't beat its bound, and it doesn't come before the
    // first.
    prove is_covered(queue, rank, slips)
  }
}

spec fn join_of(best: Branch) -> Link { Link { row: 0, upper: ~best.top, lower: best.top } }

proof fn settled_is_workable(limit: Limit, candidates: [Candidate], best: Branch) {
  require are_candidates(limit, candidates), is_best(limit, candidates, best)

  spec ring = candidates[best.rank].ring
  claim is_workable(limit, narrowing(ring, join_of(best)))

  prove every slips: [Stitches] {
    if closes(limit, ring, slips) and reaches(candidates, best, slips) {
      is_link(ring, join_of(best))
    }
  } by {
    prove is_within(ring[0].forced, slips[0]) and is_within(ring[ring.size - 1].forced, best.top)
  }

  narrowing_is_ring(limit, ring, join_of(best))
}

proof fn settled_beats(
  limit: Limit,
  ring: [Choices],
  best: Branch,
  slips: [Stitches],
  rival: [Stitches],
) {
  require ring.size >= 2, is_chosen(limit, narrowing(ring, join_of(best)), slips)
  require closes(limit, ring, rival), rival.last() == best.top
  claim knits_in(slips) <= knits_in(rival), is_lower_in_a_tie(slips, rival)

  line = narrowing(ring, join_of(best))
  narrowing_keeps_to_link(limit, ring, join_of(best), rival)
  chosen_comes_first(limit, line, slips, rival, ring.size - 1)
  prove every row in 0..slips.size {
    if agree_above(slips, rival, row) {
      knits_in(slips) != knits_in(rival) or slips[row] <= rival[row]
    }
  } by {
    chosen_comes_first(limit, line, slips, rival, row)
  }
}

proof fn settled_reaches_best(
  limit: Limit,
  candidates: [Candidate],
  best: Branch,
  slips: [Stitches],
) {
  require are_candidates(limit, candidates), is_best(limit, candidates, best)

  spec ring = candidates[best.rank].ring

  require is_chosen(limit, narrowing(ring, join_of(best)), slips)

  claim closes(limit, ring, slips), reaches(candidates, best, slips)

  line = narrowing(ring, join_of(best))
  chosen_is_stack(limit, line, slips)
  prove is_within(slips[0], line[0].allowed) and is_within(slips[0], ~best.top)
  prove is_within(slips[ring.size - 1], line[ring.size - 1].allowed)
    and is_within(slips[ring.size - 1], best.top)
  narrowing_keeps_to_link(limit, ring, join_of(best), slips)
  prove closes(limit, ring, slips)
  prove every rival: [Stitches] {
    if closes(limit, ring, rival) and reaches(candidates, best, rival) {
      knits_in(slips) <= knits_in(rival)
    }
  } by {
    settled_beats(limit, ring, best, slips, rival)
  }
}

proof fn settled_is_first(limit: Limit, candidates: [Candidate], best: Branch, slips: [Stitches]) {
  require are_candidates(limit, candidates), is_best(limit, candidates, best)

  spec ring = candidates[best.rank].ring

  require is_chosen(limit, narrowing(ring, join_of(best)), slips)

  claim is_first(limit, candidates, best.rank, slips)

  settled_reaches_best(limit, candidates, best, slips)
  prove every rival: [Stitches] {
    if closes(limit, ring, rival) { is_lower_in_a_tie(slips, rival) }
  } by {
    if rival.last() == best.top { settled_beats(limit, ring, best, slips, rival) }
  }
}
