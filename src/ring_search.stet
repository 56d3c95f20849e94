// Finds the best masks for a ring of rows.
//
// Two searches answer the question in src/ring_question.stet, which settles the yarn and the top
// row. Branch and bound is the quickest for nearly every picture, so it goes first. But if many
// stitches are in contest all around, opening the ring can save a change in each of those columns,
// and the branches run into thousands. So after a set effort, the search by top rows takes over.
import ./branch_search { search_by_branches }
import ./one_row { RunRule }
import ./ring { closes, join_for, narrowed }
import ./ring_question { Candidate, are_candidates }
import ./row_table { RowTable }
import ./stacks { agree_above, knits_in }
import ./stitches { Stitches }
import ./stretch { fit_choices }
import ./top_search { search_by_tops }

part proofs/ring_search

// No masks of any candidate come before these, in the order that `nearest_ring` gives.
pub spec fn is_first(
  rule: RunRule,
  candidates: [Candidate],
  rank: Size,
  slips: [Stitches],
) -> Bool {
  rank < candidates.size
    and closes(rule, candidates[rank].ring, slips)
    and every other in 0..candidates.size {
      every rival: [Stitches] {
        if closes(rule, candidates[other].ring, rival) {
          knits_in(slips) - candidates[rank].drawn_knits + Int(other < rank)
              <= knits_in(rival) - candidates[other].drawn_knits
            and (other != rank or is_lower_in_a_tie(slips, rival))
        }
      }
    }
}

pub spec fn is_lower_in_a_tie(slips: [Stitches], rival: [Stitches]) -> Bool {
  knits_in(slips) != knits_in(rival) or every row in 0..slips.size {
    if agree_above(slips, rival, row) { slips[row] <= rival[row] }
  }
}

// This takes about twice as long as `search_by_tops` usually does, so that ordinary pictures never
// get there. It makes no difference to the chart.
const effort_per_row = 30_000

// Returns the rank of the candidate that needs the fewest changes, and its masks. A tie goes to the
// lower rank, and then to the lower mask, from the top row down.
pub fn nearest_ring(rows: RowTable, candidates: [Candidate]) -> (Size, List<Stitches>) {
  spec rule = rows.rule()
  proved require are_candidates(rule, candidates)
  claim never panics except ["deep recursion"]
  claim terminates
  claim is_first(rule, candidates, result.0, result.1)

  best = search_by_branches(rows, candidates, effort_per_row * candidates[0].ring.size)
    else search_by_tops(rows, candidates)

  // With the top row settled, the rest is an ordinary search.
  line = narrowed(candidates[best.rank].ring, join_for(best.top))
  proof settled_is_workable(rule, candidates, best)
  var slips = List.filled(line.size, u16(0))
  fit_choices(rows, line, edit slips)
  proof settled_is_first(rule, candidates, best, slips)
  (best.rank, slips)
}
