// Why the first branch to be settled has the best masks of any ring.
part of ring_search

import ../full_search { is_workable }
import ../one_row { is_within }
import ../ring {
  Score, has_score, is_link, is_no_worse, keeps_to, narrowing, narrowing_is_ring,
  narrowing_keeps_to_link, own_link_rules_nothing_out,
}
import ../stacks { chosen_comes_first, chosen_is_stack, is_chosen }

spec fn is_in(limit: Limit, rings: [Ring], branch: Branch, slips: [Stitches]) -> Bool {
  branch.ring < rings.size
    and closes(limit, rings[branch.ring].choices, slips)
    and keeps_to(branch.link, slips)
}

// These masks of a ring have the branch's changes and top row.
pub spec fn reaches(rings: [Ring], branch: Branch, slips: [Stitches]) -> Bool {
  branch.ring < rings.size
    and branch.changes == knits_in(slips) - rings[branch.ring].drawn_knits
    and slips.last() == branch.top
}

// These masks of a ring don't come before the branch.
pub spec fn bounds(rings: [Ring], branch: Branch, ring: Size, slips: [Stitches]) -> Bool {
  require ring < rings.size

  changes = knits_in(slips) - rings[ring].drawn_knits
  branch.changes < changes
    or branch.changes == changes
      and (branch.ring < ring or branch.ring == ring and branch.top <= (slips.last() else 0))
}

spec fn is_sound(limit: Limit, rings: [Ring], branch: Branch) -> Bool {
  opaque
  branch.ring < rings.size
    and is_link(rings[branch.ring].choices, branch.link)
    and (every slips: [Stitches] {
      if is_in(limit, rings, branch, slips) { bounds(rings, branch, branch.ring, slips) }
    })
    and (branch.link.contested() != 0 or is_reached(limit, rings, branch))
}

spec fn is_reached(limit: Limit, rings: [Ring], branch: Branch) -> Bool {
  branch.ring < rings.size and any slips: [Stitches] {
    closes(limit, rings[branch.ring].choices, slips) and reaches(rings, branch, slips)
  }
}

spec fn are_sound(limit: Limit, rings: [Ring], queue: [Branch]) -> Bool {
  every branch in queue { is_sound(limit, rings, branch) }
}

// All the masks that close each of the first `count` rings are in some branch.
spec fn covers(limit: Limit, rings: [Ring], count: Size, queue: [Branch]) -> Bool {
  opaque
  count <= rings.size and every ring in 0..count {
    every slips: [Stitches] {
      if closes(limit, rings[ring].choices, slips) { is_covered(queue, ring, slips) }
    }
  }
}

spec fn is_covered(queue: [Branch], ring: Size, slips: [Stitches]) -> Bool {
  any branch in queue { branch.ring == ring and keeps_to(branch.link, slips) }
}

pub spec fn is_best(limit: Limit, rings: [Ring], branch: Branch) -> Bool {
  is_reached(limit, rings, branch) and every ring in 0..rings.size {
    every slips: [Stitches] {
      if closes(limit, rings[ring].choices, slips) { bounds(rings, branch, ring, slips) }
    }
  }
}

proof fn score_is_sound(limit: Limit, rings: [Ring], ring: Size, link: Link, score: Score) {
  require are_rings(limit, rings), ring < rings.size, is_link(rings[ring].choices, link)

  spec narrow = narrowing(rings[ring].choices, link)

  require score.knits >= 0
  require every slips: [Stitches] {
    if closes(limit, narrow, slips) { is_no_worse(score, slips) }
  }

  require link.contested() != 0
    or any slips: [Stitches] { closes(limit, narrow, slips) and has_score(score, slips) }

  spec branch = Branch {
    ring,
    link,
    changes: score.knits - rings[ring].drawn_knits,
    top: score.top,
  }

  claim is_sound(limit, rings, branch)

  prove every slips: [Stitches] {
    closes(limit, narrow, slips) == is_in(limit, rings, branch, slips)
  } by {
    narrowing_keeps_to_link(limit, rings[ring].choices, link, slips)
  }
}

// Each split leaves less than half of what was in contest, as a number.
spec fn work_left(queue: [Branch]) -> Int {
  claim result >= 0

  queue.sum(branch => 2 * Int(branch.link.contested()) + 1)
}

proof fn one_more_branch(fewer: [Branch], branch: Branch, more: [Branch]) {
  require is_permutation(fewer + [branch], more)
  claim work_left(more) == work_left(fewer) + 2 * Int(branch.link.contested()) + 1
  claim more.has(branch), every other in fewer { more.has(other) }
  claim every other in more { other == branch or fewer.has(other) }
}

proof fn root_covers_its_ring(
  limit: Limit,
  rings: [Ring],
  before: [Branch],
  root: Branch,
  after: [Branch],
) {
  require root.ring < rings.size,
    covers(limit, rings, root.ring, before),
    is_permutation(before + [root], after)
  require every slips: [Stitches] {
    if closes(limit, rings[root.ring].choices, slips) { keeps_to(root.link, slips) }
  }

  claim covers(limit, rings, root.ring + 1, after)

  one_more_branch(before, root, after)
  prove every ring in 0..root.ring + 1 {
    every slips: [Stitches] {
      if closes(limit, rings[ring].choices, slips) { is_covered(after, ring, slips) }
    }
  }
}

proof fn split_is_smaller(ring: [Choices], link: Link, stitch: Stitches) {
  require is_link(ring, link), link.contested() != 0
  require stitch == u16(1) << (link.contested().bit_width() - 1)

  spec upper_knits = Link { ..link, upper: link.upper & ~stitch }
  spec lower_knits = Link { ..link, lower: link.lower & ~stitch }
  claim is_link(ring, upper_knits), is_link(ring, lower_knits), stitch.count_ones() == 1
  claim 2 * Int(upper_knits.contested()) < link.contested(),
    lower_knits.contested() == upper_knits.contested()

  prove is_within(stitch, link.upper & link.lower) and stitch.count_ones() == 1 by bits
}

proof fn one_row_knits(upper: Stitches, lower: Stitches, stitch: Stitches) {
  require upper & lower == 0, stitch.count_ones() == 1
  claim upper & stitch == 0 or lower & stitch == 0 by bits
}

proof fn split_still_covers(
  limit: Limit,
  rings: [Ring],
  before: [Branch],
  branch: Branch,
  stitch: Stitches,
  upper_knits: Branch,
  lower_knits: Branch,
  after: [Branch],
) {
  spec link = branch.link

  require covers(limit, rings, rings.size, before), stitch.count_ones() == 1
  require upper_knits.ring == branch.ring,
    upper_knits.link == Link { ..link, upper: link.upper & ~stitch }
  require lower_knits.ring == branch.ring,
    lower_knits.link == Link { ..link, lower: link.lower & ~stitch }
  require after.has(upper_knits), after.has(lower_knits)
  require every other in before { other == branch or after.has(other) }

  claim covers(limit, rings, rings.size, after)

  prove every ring in 0..rings.size {
    every slips: [Stitches] {
      if closes(limit, rings[ring].choices, slips) { is_covered(after, ring, slips) }
    }
  } by {
    if keeps_to(link, slips) {
      below = if link.row == 0 { slips.size - 1 } else { link.row - 1 }
      one_row_knits(slips[link.row], slips[below], stitch)
      prove keeps_to(upper_knits.link, slips) or keeps_to(lower_knits.link, slips)
    }
  }
}

proof fn first_is_best(limit: Limit, rings: [Ring], queue: [Branch], first: Branch) {
  require covers(limit, rings, rings.size, queue), are_sound(limit, rings, queue), queue.has(first)
  require first.link.contested() == 0, every other in queue { not comes_first(other, first) }
  claim is_best(limit, rings, first)

  prove every ring in 0..rings.size {
    every slips: [Stitches] {
      if closes(limit, rings[ring].choices, slips) { bounds(rings, first, ring, slips) }
    }
  } by {
    // Some branch has these masks, which can't beat its bound, and it doesn't come before the
    // first.
    prove is_covered(queue, ring, slips)
  }
}

spec fn join_of(best: Branch) -> Link { Link { row: 0, upper: ~best.top, lower: best.top } }

proof fn settled_is_workable(limit: Limit, rings: [Ring], best: Branch) {
  require are_rings(limit, rings), is_best(limit, rings, best)

  spec ring = rings[best.ring].choices
  claim is_workable(limit, narrowing(ring, join_of(best)))

  prove every slips: [Stitches] {
    if closes(limit, ring, slips) and reaches(rings, best, slips) { is_link(ring, join_of(best)) }
  } by {
    prove is_within(ring[0].forced, slips[0]) and is_within(ring[ring.size - 1].forced, best.top)
  }

  narrowing_is_ring(limit, ring, join_of(best))
}

proof fn settled_beats(
  limit: Limit,
  ring: [Choices],
  best: Branch,
  slips: [Stitches],
  rival: [Stitches],
) {
  require ring.size >= 2, is_chosen(limit, narrowing(ring, join_of(best)), slips)
  require closes(limit, ring, rival), rival.last() == best.top
  claim knits_in(slips) <= knits_in(rival), is_lower_in_a_tie(slips, rival)

  line = narrowing(ring, join_of(best))
  narrowing_keeps_to_link(limit, ring, join_of(best), rival)
  chosen_comes_first(limit, line, slips, rival, ring.size - 1)
  prove every row in 0..slips.size {
    if agree_above(slips, rival, row) {
      knits_in(slips) != knits_in(rival) or slips[row] <= rival[row]
    }
  } by {
    chosen_comes_first(limit, line, slips, rival, row)
  }
}

proof fn settled_reaches_best(limit: Limit, rings: [Ring], best: Branch, slips: [Stitches]) {
  require are_rings(limit, rings), is_best(limit, rings, best)

  spec ring = rings[best.ring].choices

  require is_chosen(limit, narrowing(ring, join_of(best)), slips)

  claim closes(limit, ring, slips), reaches(rings, best, slips)

  line = narrowing(ring, join_of(best))
  chosen_is_stack(limit, line, slips)
  prove is_within(slips[0], line[0].allowed) and is_within(slips[0], ~best.top)
  prove is_within(slips[ring.size - 1], line[ring.size - 1].allowed)
    and is_within(slips[ring.size - 1], best.top)
  narrowing_keeps_to_link(limit, ring, join_of(best), slips)
  prove closes(limit, ring, slips)
  prove every rival: [Stitches] {
    if closes(limit, ring, rival) and reaches(rings, best, rival) {
      knits_in(slips) <= knits_in(rival)
    }
  } by {
    settled_beats(limit, ring, best, slips, rival)
  }
}

proof fn settled_is_first(limit: Limit, rings: [Ring], best: Branch, slips: [Stitches]) {
  require are_rings(limit, rings), is_best(limit, rings, best)

  spec ring = rings[best.ring].choices

  require is_chosen(limit, narrowing(ring, join_of(best)), slips)

  claim is_first(limit, rings, best.ring, slips)

  settled_reaches_best(limit, rings, best, slips)
  prove every rival: [Stitches] {
    if closes(limit, ring, rival) { is_lower_in_a_tie(slips, rival) }
  } by {
    if rival.last() == best.top { settled_beats(limit, ring, best, slips, rival) }
  }
}
