// Why the ordinary search finds the best masks of any candidate, once the top row is settled.
part of ring_search

import ../full_search { is_workable }
import ../one_row { is_within }
import ../ring { is_link, narrowing, narrowing_is_ring, narrowing_keeps_to_link }
import ../ring_question { Outcome, is_best, reaches }
import ../row_search { Choices }
import ../stacks { chosen_comes_first, chosen_is_stack, is_chosen }

proof fn settled_is_workable(rule: RunRule, candidates: [Candidate], best: Outcome) {
  require are_candidates(rule, candidates), is_best(rule, candidates, best)

  spec ring = candidates[best.rank].ring
  claim is_workable(rule, narrowing(ring, join_for(best.top)))

  narrowing_is_ring(rule, ring, join_for(best.top))
}

proof fn settled_beats(
  rule: RunRule,
  ring: [Choices],
  best: Outcome,
  slips: [Stitches],
  rival: [Stitches],
) {
  require ring.size >= 2, is_chosen(rule, narrowing(ring, join_for(best.top)), slips)
  require closes(rule, ring, rival), rival.last() == best.top
  claim knits_in(slips) <= knits_in(rival), is_lower_in_a_tie(slips, rival)

  line = narrowing(ring, join_for(best.top))
  narrowing_keeps_to_link(rule, ring, join_for(best.top), rival)
  chosen_comes_first(rule, line, slips, rival, ring.size - 1)
  prove every row in 0..slips.size {
    if agree_above(slips, rival, row) {
      knits_in(slips) != knits_in(rival) or slips[row] <= rival[row]
    }
  } by {
    chosen_comes_first(rule, line, slips, rival, row)
  }
}

proof fn settled_reaches_best(
  rule: RunRule,
  candidates: [Candidate],
  best: Outcome,
  slips: [Stitches],
) {
  require are_candidates(rule, candidates), is_best(rule, candidates, best)

  spec ring = candidates[best.rank].ring

  require is_chosen(rule, narrowing(ring, join_for(best.top)), slips)

  claim closes(rule, ring, slips), reaches(candidates, best, slips)

  line = narrowing(ring, join_for(best.top))
  chosen_is_stack(rule, line, slips)
  prove is_within(slips[0], line[0].allowed) and is_within(slips[0], ~best.top)
  prove is_within(slips[ring.size - 1], line[ring.size - 1].allowed)
    and is_within(slips[ring.size - 1], best.top)
  narrowing_keeps_to_link(rule, ring, join_for(best.top), slips)
  prove closes(rule, ring, slips)
  prove every rival: [Stitches] {
    if closes(rule, ring, rival) and reaches(candidates, best, rival) {
      knits_in(slips) <= knits_in(rival)
    }
  } by {
    settled_beats(rule, ring, best, slips, rival)
  }
}

proof fn settled_is_first(
  rule: RunRule,
  candidates: [Candidate],
  best: Outcome,
  slips: [Stitches],
) {
  require are_candidates(rule, candidates), is_best(rule, candidates, best)

  spec ring = candidates[best.rank].ring

  require is_chosen(rule, narrowing(ring, join_for(best.top)), slips)

  claim is_first(rule, candidates, best.rank, slips)

  settled_reaches_best(rule, candidates, best, slips)
  prove every rival: [Stitches] {
    if closes(rule, ring, rival) { is_lower_in_a_tie(slips, rival) }
  } by {
    if rival.last() == best.top { settled_beats(rule, ring, best, slips, rival) }
  }
}
