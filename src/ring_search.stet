// Finds the best masks for a ring of rows, by branch and bound.
//
// A ring that's opened at its weakest link gives a bound on its score. If a stitch is in contest
// there, one of the two rows has to knit it, which makes two branches. The branch with the least
// bound is split next, and wins once it has nothing left in contest, since its bound is then exact.
//
// That's the quickest way for nearly every picture. But if many stitches are in contest all around,
// opening the ring can save a change in each of those columns, and the branches run into thousands.
// So the effort is limited, and src/top_search.stet takes over from there.
import ./one_row { Limit }
import ./ring { Link, closes, is_ring, narrowed, opened_score, weakest_link }
import ./row_search { Choices }
import ./row_table { RowTable }
import ./search { fit_choices }
import ./stacks { agree_above, knits_in }
import ./stitches { Stitches }
import ./top_search { best_top }

part proofs/ring_search

// The choices that one of the yarns gives each row, and how many knits are no change.
pub data Ring { choices: List<Choices>, drawn_knits: Int }

pub spec fn are_rings(limit: Limit, rings: [Ring]) -> Bool {
  rings.size > 0 and every ring in rings { is_ring(limit, ring.choices) and ring.drawn_knits >= 0 }
}

// No masks of any ring come before these, in the order that `nearest_ring` gives.
pub spec fn is_first(limit: Limit, rings: [Ring], ring: Size, slips: [Stitches]) -> Bool {
  ring < rings.size and closes(limit, rings[ring].choices, slips) and every other in 0..rings.size {
    every rival: [Stitches] {
      if closes(limit, rings[other].choices, rival) {
        knits_in(slips) - rings[ring].drawn_knits + Int(other < ring)
            <= knits_in(rival) - rings[other].drawn_knits
          and (other != ring or is_lower_in_a_tie(slips, rival))
      }
    }
  }
}

pub spec fn is_lower_in_a_tie(slips: [Stitches], rival: [Stitches]) -> Bool {
  knits_in(slips) != knits_in(rival) or every row in 0..slips.size {
    if agree_above(slips, rival, row) { slips[row] <= rival[row] }
  }
}

// This takes about twice as long as `best_top` usually does, so that ordinary pictures never get
// there. It makes no difference to the chart.
const effort_per_row = 30_000

// Returns which ring needs the fewest changes, and its masks. A tie goes to the earlier ring, and
// then to the lower mask, from the top row down.
pub fn nearest_ring(rows: RowTable, rings: [Ring]) -> (Size, List<Stitches>) {
  spec limit = rows.limit()
  proved require are_rings(limit, rings)
  claim never panics except ["deep recursion"]
  claim terminates
  claim is_first(limit, rings, result.0, result.1)

  best = best_branch(rows, rings, effort_per_row * rings[0].choices.size) else best_top(rows, rings)

  // With the top row settled, the rest is an ordinary search.
  line = narrowed(rings[best.ring].choices, Link { row: 0, upper: ~best.top, lower: best.top })
  proof settled_is_workable(limit, rings, best)
  var slips = List.filled(line.size, u16(0))
  fit_choices(rows, line, edit slips)
  proof settled_is_first(limit, rings, best, slips)
  (best.ring, slips)
}

// The masks of one ring that keep to a link. None of them beats these changes and this top row.
pub data Branch { ring: Size, link: Link, changes: Int, top: Stitches }

fn branch_of(rows: RowTable, rings: [Ring], ring: Size, link: Link, edit effort: Int) -> Branch {
  spec limit = rows.limit()
  proved require are_rings(limit, rings), ring < rings.size, is_link(rings[ring].choices, link)
  claim never panics except ["deep recursion"]
  claim terminates
  claim result.ring == ring, result.link == link, is_sound(limit, rings, result)

  proof narrowing_is_ring(limit, rings[ring].choices, link)
  score = opened_score(rows, narrowed(rings[ring].choices, link), link.row, edit effort)
  proof score_is_sound(limit, rings, ring, link, score)
  Branch { ring, link, changes: score.knits - rings[ring].drawn_knits, top: score.top }
}

// Of equally good branches, the one that's nearest to being settled comes first.
fn comes_first(a: Branch, b: Branch) -> Bool {
  (a.changes, a.ring, a.top, a.link.contested()) < (b.changes, b.ring, b.top, b.link.contested())
}

// The rings share one queue, so little time goes on a yarn that's plainly worse. Returns none if
// it takes too much effort.
fn best_branch(rows: RowTable, rings: [Ring], max_effort: Int) -> Branch? {
  spec limit = rows.limit()
  proved require are_rings(limit, rings)
  claim never panics except ["deep recursion"]
  claim terminates
  claim if result is some(best) { is_best(limit, rings, best) }

  var queue = Heap<Branch>(), effort = 0
  for ring in 0..rings.size {
    invariant is_heap(queue.items(), comes_first), are_sound(limit, rings, queue.items())
    invariant covers(limit, rings, ring, queue.items()), queue.size == ring

    link = weakest_link(rings[ring].choices)
    proof own_link_rules_nothing_out(limit, rings[ring].choices, link.row)
    root = branch_of(rows, rings, ring, link, edit effort)
    spec before = queue.items()
    queue.push(root, comes_first)
    proof root_covers_its_ring(limit, rings, before, root, queue.items())
  }

  loop {
    invariant is_heap(queue.items(), comes_first), are_sound(limit, rings, queue.items())
    invariant covers(limit, rings, rings.size, queue.items()), queue.size > 0
    decreases work_left(queue.items())

    spec before = queue.items()
    branch = queue.pop(comes_first) else panic("a branch is only taken out to be split")
    link = branch.link
    if link.contested() == 0 {
      proof first_is_best(limit, rings, before, branch)
      return branch
    }

    if effort > max_effort { return none }
    stitch = u16(1) << (link.contested().bit_width() - 1)
    proof split_is_smaller(rings[branch.ring].choices, link, stitch)
    upper_knits =
      branch_of(rows, rings, branch.ring, Link { ..link, upper: link.upper & ~stitch }, edit effort)
    lower_knits =
      branch_of(rows, rings, branch.ring, Link { ..link, lower: link.lower & ~stitch }, edit effort)
    spec rest = queue.items()
    queue.push(upper_knits, comes_first)
    spec between = queue.items()
    queue.push(lower_knits, comes_first)
    proof one_more_branch(rest, branch, before)
    proof one_more_branch(rest, upper_knits, between)
    proof one_more_branch(between, lower_knits, queue.items())
    proof split_still_covers(
      limit,
      rings,
      before,
      branch,
      stitch,
      upper_knits,
      lower_knits,
      queue.items(),
    )
  }
}
