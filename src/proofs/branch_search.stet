// Why the first branch to be settled has the best outcome.
part of branch_search

import ../one_row { is_within }
import ../ring {
  Score, closes, has_score, is_link, is_no_worse, keeps_to, narrowing, narrowing_is_ring,
  narrowing_keeps_to_link, own_link_rules_nothing_out,
}
import ../ring_question { bounds, is_reached }
import ../row_search { Choices }
import ../stitches { Stitches }

spec fn is_in(rule: RunRule, candidates: [Candidate], branch: Branch, slips: [Stitches]) -> Bool {
  branch.bound.rank < candidates.size
    and closes(rule, candidates[branch.bound.rank].ring, slips)
    and keeps_to(branch.link, slips)
}

spec fn is_sound(rule: RunRule, candidates: [Candidate], branch: Branch) -> Bool {
  opaque
  branch.bound.rank < candidates.size
    and is_link(candidates[branch.bound.rank].ring, branch.link)
    and (every slips: [Stitches] {
      if is_in(rule, candidates, branch, slips) {
        bounds(candidates, branch.bound, branch.bound.rank, slips)
      }
    })
    and (branch.link.contested() != 0 or is_reached(rule, candidates, branch.bound))
}

spec fn are_sound(rule: RunRule, candidates: [Candidate], queue: [Branch]) -> Bool {
  every branch in queue { is_sound(rule, candidates, branch) }
}

// All the masks that close each of the first `count` candidates are in some branch.
spec fn covers(rule: RunRule, candidates: [Candidate], count: Size, queue: [Branch]) -> Bool {
  opaque
  count <= candidates.size and every rank in 0..count {
    every slips: [Stitches] {
      if closes(rule, candidates[rank].ring, slips) { is_covered(queue, rank, slips) }
    }
  }
}

spec fn is_covered(queue: [Branch], rank: Size, slips: [Stitches]) -> Bool {
  any branch in queue { branch.bound.rank == rank and keeps_to(branch.link, slips) }
}

proof fn score_is_sound(
  rule: RunRule,
  candidates: [Candidate],
  rank: Size,
  link: Link,
  score: Score,
) {
  require are_candidates(rule, candidates),
    rank < candidates.size,
    is_link(candidates[rank].ring, link)

  spec narrow = narrowing(candidates[rank].ring, link)

  require score.knits >= 0
  require every slips: [Stitches] {
    if closes(rule, narrow, slips) { is_no_worse(score, slips) }
  }

  require link.contested() != 0
    or any slips: [Stitches] { closes(rule, narrow, slips) and has_score(score, slips) }

  spec changes = score.knits - candidates[rank].drawn_knits
  spec branch = Branch {
    link,
    bound: Outcome { changes, rank, top: score.top },
    effort: score.effort,
  }

  claim is_sound(rule, candidates, branch)

  prove every slips: [Stitches] {
    closes(rule, narrow, slips) == is_in(rule, candidates, branch, slips)
  } by {
    narrowing_keeps_to_link(rule, candidates[rank].ring, link, slips)
  }
}

// Each split leaves less than half of what was in contest, as a number.
spec fn work_left(queue: [Branch]) -> Int {
  claim result >= 0

  queue.sum(branch => 2 * Int(branch.link.contested()) + 1)
}

proof fn one_more_branch(fewer: [Branch], branch: Branch, more: [Branch]) {
  require is_permutation(fewer + [branch], more)
  claim work_left(more) == work_left(fewer) + 2 * Int(branch.link.contested()) + 1
  claim more.has(branch), every other in fewer { more.has(other) }
  claim every other in more { other == branch or fewer.has(other) }
}

proof fn root_covers_its_candidate(
  rule: RunRule,
  candidates: [Candidate],
  before: [Branch],
  root: Branch,
  after: [Branch],
) {
  require root.bound.rank < candidates.size,
    covers(rule, candidates, root.bound.rank, before),
    is_permutation(before + [root], after)
  require every slips: [Stitches] {
    if closes(rule, candidates[root.bound.rank].ring, slips) { keeps_to(root.link, slips) }
  }

  claim covers(rule, candidates, root.bound.rank + 1, after)

  one_more_branch(before, root, after)
  prove every rank in 0..root.bound.rank + 1 {
    every slips: [Stitches] {
      if closes(rule, candidates[rank].ring, slips) { is_covered(after, rank, slips) }
    }
  }
}

proof fn split_is_smaller(ring: [Choices], link: Link, stitch: Stitches) {
  require is_link(ring, link), link.contested() != 0
  require stitch == u16(1) << (link.contested().bit_width() - 1)

  spec upper_knits = Link { ..link, upper: link.upper & ~stitch }
  spec lower_knits = Link { ..link, lower: link.lower & ~stitch }
  claim is_link(ring, upper_knits), is_link(ring, lower_knits), stitch.count_ones() == 1
  claim 2 * Int(upper_knits.contested()) < link.contested(),
    lower_knits.contested() == upper_knits.contested()

  prove is_within(stitch, link.upper & link.lower) and stitch.count_ones() == 1 by bits
}

proof fn one_row_knits(upper: Stitches, lower: Stitches, stitch: Stitches) {
  require upper & lower == 0, stitch.count_ones() == 1
  claim upper & stitch == 0 or lower & stitch == 0 by bits
}

proof fn split_still_covers(
  rule: RunRule,
  candidates: [Candidate],
  before: [Branch],
  branch: Branch,
  stitch: Stitches,
  upper_knits: Branch,
  lower_knits: Branch,
  after: [Branch],
) {
  spec link = branch.link

  require covers(rule, candidates, candidates.size, before), stitch.count_ones() == 1
  require upper_knits.bound.rank == branch.bound.rank,
    upper_knits.link == Link { ..link, upper: link.upper & ~stitch }
  require lower_knits.bound.rank == branch.bound.rank,
    lower_knits.link == Link { ..link, lower: link.lower & ~stitch }
  require after.has(upper_knits), after.has(lower_knits)
  require every other in before { other == branch or after.has(other) }

  claim covers(rule, candidates, candidates.size, after)

  prove every rank in 0..candidates.size {
    every slips: [Stitches] {
      if closes(rule, candidates[rank].ring, slips) { is_covered(after, rank, slips) }
    }
  } by {
    if keeps_to(link, slips) {
      below = if link.row == 0 { slips.size - 1 } else { link.row - 1 }
      one_row_knits(slips[link.row], slips[below], stitch)
      prove keeps_to(upper_knits.link, slips) or keeps_to(lower_knits.link, slips)
    }
  }
}

proof fn first_is_best(rule: RunRule, candidates: [Candidate], queue: [Branch], first: Branch) {
  require covers(rule, candidates, candidates.size, queue),
    are_sound(rule, candidates, queue),
    queue.has(first)
  require first.link.contested() == 0, every other in queue { not comes_first(other, first) }
  claim is_best(rule, candidates, first.bound)

  prove every rank in 0..candidates.size {
    every slips: [Stitches] {
      if closes(rule, candidates[rank].ring, slips) { bounds(candidates, first.bound, rank, slips) }
    }
  } by {
    // Some branch has these masks, which can't beat its bound, and it doesn't come before the
    // first.
    prove is_covered(queue, rank, slips)
  }
}
