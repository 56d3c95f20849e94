// Answers the question in src/ring_question.stet by branch and bound.
//
// A ring that's opened at its weakest link gives a bound on its score. If a stitch is in contest
// there, one of the two rows has to knit it, which makes two branches. The branch with the least
// bound is split next, and wins once it has nothing left in contest, since its bound is then exact.
import ./one_row { RunRule }
import ./ring { Link, narrowed, opened_score, weakest_link }
import ./ring_question { Candidate, Outcome, are_candidates, is_best }
import ./row_table { RowTable }

part proofs/branch_search

// The masks of one candidate that keep to a link. None of them has a better outcome than the bound,
// which took this effort to find.
data Branch { link: Link, bound: Outcome, effort: Int }

// The candidates share one queue, so little time goes on a yarn that's plainly worse. Returns none
// if it takes too much effort.
pub fn search_by_branches(rows: RowTable, candidates: [Candidate], max_effort: Int) -> Outcome? {
  spec rule = rows.rule()
  proved require are_candidates(rule, candidates)
  claim never panics except ["deep recursion"]
  claim terminates
  claim if result is some(best) { is_best(rule, candidates, best) }

  var queue = Heap<Branch>(), effort = 0
  for rank in 0..candidates.size {
    invariant is_heap(queue.items(), comes_first), are_sound(rule, candidates, queue.items())
    invariant covers(rule, candidates, rank, queue.items()), queue.size == rank

    link = weakest_link(candidates[rank].ring)
    proof own_link_rules_nothing_out(rule, candidates[rank].ring, link.row)
    root = branch_of(rows, candidates, rank, link)
    effort = effort.saturating_add(root.effort)
    spec before = queue.items()
    queue.push(root, comes_first)
    proof root_covers_its_candidate(rule, candidates, before, root, queue.items())
  }

  loop {
    invariant is_heap(queue.items(), comes_first), are_sound(rule, candidates, queue.items())
    invariant covers(rule, candidates, candidates.size, queue.items()), queue.size > 0
    decreases work_left(queue.items())

    spec before = queue.items()
    branch = queue.pop(comes_first) else panic("a branch is only taken out to be split")
    (rank, link) = (branch.bound.rank, branch.link)
    if link.contested() == 0 {
      proof first_is_best(rule, candidates, before, branch)
      return branch.bound
    }

    if effort > max_effort { return none }
    stitch = u16(1) << (link.contested().bit_width() - 1)
    proof split_is_smaller(candidates[rank].ring, link, stitch)
    upper_knits = branch_of(rows, candidates, rank, Link { ..link, upper: link.upper & ~stitch })
    lower_knits = branch_of(rows, candidates, rank, Link { ..link, lower: link.lower & ~stitch })
    effort = effort.saturating_add(upper_knits.effort).saturating_add(lower_knits.effort)
    spec rest = queue.items()
    queue.push(upper_knits, comes_first)
    spec between = queue.items()
    queue.push(lower_knits, comes_first)
    proof one_more_branch(rest, branch, before)
    proof one_more_branch(rest, upper_knits, between)
    proof one_more_branch(between, lower_knits, queue.items())
    proof split_still_covers(
      rule,
      candidates,
      before,
      branch,
      stitch,
      upper_knits,
      lower_knits,
      queue.items(),
    )
  }
}

fn branch_of(rows: RowTable, candidates: [Candidate], rank: Size, link: Link) -> Branch {
  spec rule = rows.rule()
  proved require are_candidates(rule, candidates),
    rank < candidates.size,
    is_link(candidates[rank].ring, link)
  claim never panics except ["deep recursion"]
  claim terminates
  claim result.bound.rank == rank, result.link == link, is_sound(rule, candidates, result)

  proof narrowing_is_ring(rule, candidates[rank].ring, link)
  score = opened_score(rows, narrowed(candidates[rank].ring, link), link.row)
  proof score_is_sound(rule, candidates, rank, link, score)
  changes = score.knits - candidates[rank].drawn_knits
  Branch { link, bound: Outcome { changes, rank, top: score.top }, effort: score.effort }
}

// Of equally good branches, the one that's nearest to being settled comes first.
fn comes_first(a: Branch, b: Branch) -> Bool {
  (a.bound.changes, a.bound.rank, a.bound.top, a.link.contested())
    < (b.bound.changes, b.bound.rank, b.bound.top, b.link.contested())
}
