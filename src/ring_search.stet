// Finds the best masks for a ring of rows, by branch and bound.
//
// A ring that's opened at its weakest link gives a bound on its score. If a stitch is in contest
// there, one of the two rows has to knit it, which makes two branches. The branch with the least
// bound is split next, and wins once it has nothing left in contest, since its bound is then exact.
//
// That's the quickest way for nearly every picture. But if many stitches are in contest all around,
// opening the ring can save a change in each of those columns, and the branches run into thousands.
// So the effort is limited, and src/top_search.stet takes over from there.
import ./one_row { Limit }
import ./ring { Link, closes, is_ring, narrowed, opened_score, weakest_link }
import ./row_search { Choices }
import ./row_table { RowTable }
import ./search { fit_choices }
import ./stacks { agree_above, knits_in }
import ./stitches { Stitches }
import ./top_search { best_top }

part proofs/ring_search

// One of the yarns that the bottom row could take. It has the ring of choices that this gives the
// rows, and how many knits are no change. A candidate's rank is its place in the list of them.
pub data Candidate { ring: List<Choices>, drawn_knits: Int }

pub spec fn are_candidates(limit: Limit, candidates: [Candidate]) -> Bool {
  candidates.size > 0 and every candidate in candidates {
    is_ring(limit, candidate.ring) and candidate.drawn_knits >= 0
  }
}

// No masks of any candidate come before these, in the order that `nearest_ring` gives.
pub spec fn is_first(limit: Limit, candidates: [Candidate], rank: Size, slips: [Stitches]) -> Bool {
  rank < candidates.size
    and closes(limit, candidates[rank].ring, slips)
    and every other in 0..candidates.size {
      every rival: [Stitches] {
        if closes(limit, candidates[other].ring, rival) {
          knits_in(slips) - candidates[rank].drawn_knits + Int(other < rank)
              <= knits_in(rival) - candidates[other].drawn_knits
            and (other != rank or is_lower_in_a_tie(slips, rival))
        }
      }
    }
}

pub spec fn is_lower_in_a_tie(slips: [Stitches], rival: [Stitches]) -> Bool {
  knits_in(slips) != knits_in(rival) or every row in 0..slips.size {
    if agree_above(slips, rival, row) { slips[row] <= rival[row] }
  }
}

// This takes about twice as long as `best_top` usually does, so that ordinary pictures never get
// there. It makes no difference to the chart.
const effort_per_row = 30_000

// Returns the rank of the candidate that needs the fewest changes, and its masks. A tie goes to the
// lower rank, and then to the lower mask, from the top row down.
pub fn nearest_ring(rows: RowTable, candidates: [Candidate]) -> (Size, List<Stitches>) {
  spec limit = rows.limit()
  proved require are_candidates(limit, candidates)
  claim never panics except ["deep recursion"]
  claim terminates
  claim is_first(limit, candidates, result.0, result.1)

  best = best_branch(rows, candidates, effort_per_row * candidates[0].ring.size)
    else best_top(rows, candidates)

  // With the top row settled, the rest is an ordinary search.
  line = narrowed(candidates[best.rank].ring, Link { row: 0, upper: ~best.top, lower: best.top })
  proof settled_is_workable(limit, candidates, best)
  var slips = List.filled(line.size, u16(0))
  fit_choices(rows, line, edit slips)
  proof settled_is_first(limit, candidates, best, slips)
  (best.rank, slips)
}

// The masks of a candidate that keep to a link. None beats these changes and this top row.
pub data Branch { rank: Size, link: Link, changes: Int, top: Stitches }

fn branch_of(
  rows: RowTable,
  candidates: [Candidate],
  rank: Size,
  link: Link,
  edit effort: Int,
) -> Branch {
  spec limit = rows.limit()
  proved require are_candidates(limit, candidates),
    rank < candidates.size,
    is_link(candidates[rank].ring, link)
  claim never panics except ["deep recursion"]
  claim terminates
  claim result.rank == rank, result.link == link, is_sound(limit, candidates, result)

  proof narrowing_is_ring(limit, candidates[rank].ring, link)
  score = opened_score(rows, narrowed(candidates[rank].ring, link), link.row, edit effort)
  proof score_is_sound(limit, candidates, rank, link, score)
  Branch { rank, link, changes: score.knits - candidates[rank].drawn_knits, top: score.top }
}

// Of equally good branches, the one that's nearest to being settled comes first.
fn comes_first(a: Branch, b: Branch) -> Bool {
  (a.changes, a.rank, a.top, a.link.contested()) < (b.changes, b.rank, b.top, b.link.contested())
}

// The candidates share one queue, so little time goes on a yarn that's plainly worse. Returns none
// if it takes too much effort.
fn best_branch(rows: RowTable, candidates: [Candidate], max_effort: Int) -> Branch? {
  spec limit = rows.limit()
  proved require are_candidates(limit, candidates)
  claim never panics except ["deep recursion"]
  claim terminates
  claim if result is some(best) { is_best(limit, candidates, best) }

  var queue = Heap<Branch>(), effort = 0
  for rank in 0..candidates.size {
    invariant is_heap(queue.items(), comes_first), are_sound(limit, candidates, queue.items())
    invariant covers(limit, candidates, rank, queue.items()), queue.size == rank

    link = weakest_link(candidates[rank].ring)
    proof own_link_rules_nothing_out(limit, candidates[rank].ring, link.row)
    root = branch_of(rows, candidates, rank, link, edit effort)
    spec before = queue.items()
    queue.push(root, comes_first)
    proof root_covers_its_candidate(limit, candidates, before, root, queue.items())
  }

  loop {
    invariant is_heap(queue.items(), comes_first), are_sound(limit, candidates, queue.items())
    invariant covers(limit, candidates, candidates.size, queue.items()), queue.size > 0
    decreases work_left(queue.items())

    spec before = queue.items()
    branch = queue.pop(comes_first) else panic("a branch is only taken out to be split")
    link = branch.link
    if link.contested() == 0 {
      proof first_is_best(limit, candidates, before, branch)
      return branch
    }

    if effort > max_effort { return none }
    stitch = u16(1) << (link.contested().bit_width() - 1)
    proof split_is_smaller(candidates[branch.rank].ring, link, stitch)
    upper_knits = branch_of(
      rows,
      candidates,
      branch.rank,
      Link { ..link, upper: link.upper & ~stitch },
      edit effort,
    )
    lower_knits = branch_of(
      rows,
      candidates,
      branch.rank,
      Link { ..link, lower: link.lower & ~stitch },
      edit effort,
    )
    spec rest = queue.items()
    queue.push(upper_knits, comes_first)
    spec between = queue.items()
    queue.push(lower_knits, comes_first)
    proof one_more_branch(rest, branch, before)
    proof one_more_branch(rest, upper_knits, between)
    proof one_more_branch(between, lower_knits, queue.items())
    proof split_still_covers(
      limit,
      candidates,
      before,
      branch,
      stitch,
      upper_knits,
      lower_knits,
      queue.items(),
    )
  }
}
