// The question that decides a chart that repeats upward: which yarn should its bottom row take, and
// what should its top row slip?
//
// src/branch_search.stet and src/top_search.stet each answer it, with the outcome that `is_best`.
import ./one_row { RunRule }
import ./ring { closes, is_ring }
import ./row_search { Choices }
import ./stacks { knits_in }
import ./stitches { Stitches }

// One of the yarns that the bottom row could take. It has the ring of choices that this gives the
// rows, and how many knits are no change. A candidate's rank is its place in the list of them.
pub data Candidate { ring: List<Choices>, drawn_knits: Int }

pub spec fn are_candidates(rule: RunRule, candidates: [Candidate]) -> Bool {
  candidates.size > 0 and every candidate in candidates {
    is_ring(rule, candidate.ring) and candidate.drawn_knits >= 0
  }
}

// What masks that close a candidate's ring come to. The better of two outcomes has fewer changes,
// or else the lower rank, or else the lower mask in its top row.
pub data Outcome { changes: Int, rank: Size, top: Stitches }

// Some masks have this outcome, and none have a better one.
pub spec fn is_best(rule: RunRule, candidates: [Candidate], outcome: Outcome) -> Bool {
  is_reached(rule, candidates, outcome) and every rank in 0..candidates.size {
    every slips: [Stitches] {
      if closes(rule, candidates[rank].ring, slips) { bounds(candidates, outcome, rank, slips) }
    }
  }
}

pub spec fn is_reached(rule: RunRule, candidates: [Candidate], outcome: Outcome) -> Bool {
  outcome.rank < candidates.size and any slips: [Stitches] {
    closes(rule, candidates[outcome.rank].ring, slips) and reaches(candidates, outcome, slips)
  }
}

// These masks of a candidate have the outcome's changes and top row.
pub spec fn reaches(candidates: [Candidate], outcome: Outcome, slips: [Stitches]) -> Bool {
  outcome.rank < candidates.size
    and outcome.changes == knits_in(slips) - candidates[outcome.rank].drawn_knits
    and slips.last() == outcome.top
}

// These masks of a candidate don't come before the outcome.
pub spec fn bounds(
  candidates: [Candidate],
  outcome: Outcome,
  rank: Size,
  slips: [Stitches],
) -> Bool {
  require rank < candidates.size

  changes = knits_in(slips) - candidates[rank].drawn_knits
  outcome.changes < changes
    or outcome.changes == changes
      and (outcome.rank < rank or outcome.rank == rank and outcome.top <= (slips.last() else 0))
}
