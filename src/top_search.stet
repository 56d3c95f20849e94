// Answers the question in src/ring_question.stet with a bound for each mask of the top row.
//
// The mask with the least bound leads a group on a trip around the ring, which raises their bounds.
// A group's masks flatter each other, since the trip may leave with one and come back with another,
// so those that stay in the lead go on in smaller groups. A mask that goes alone gets an exact
// bound, and wins if that's still the least.
import parallel
import ./byte_table { out_of_reach }
import ./one_row { RunRule }
import ./ring { join_for, narrowed, opened_score }
import ./ring_question { Candidate, Outcome, are_candidates, is_best }
import ./row_search { Choices }
import ./row_table { RowTable }
import ./stitches { Stitches, has_long_run, max_width, whole_row }
import ./trip { Trip, are_costs, go_around, list_costs }

part proofs/top_search

// No masks that close the candidate's ring with this top row have fewer changes.
data Top {
  rank: Size,
  mask: Stitches,
  changes: Int,
  is_exact: Bool = false,

  // The rest is for its next trip, and only affects the speed.
  span: Span = max_width,
  handicap: u8 = 0,
  goes_up: Bool = true,
}

// How many stitches, counting from the right, a group's masks may differ in.
type Span = Int where 0 <= it <= max_width

pub fn search_by_tops(rows: RowTable, candidates: [Candidate]) -> Outcome {
  spec rule = rows.rule()
  proved require are_candidates(rule, candidates)
  claim never panics except ["deep recursion"]
  claim terminates
  claim is_best(rule, candidates, result)

  costs = list_costs(rows)
  var tops = list_tops(rows, costs, candidates)
  loop {
    invariant are_sound(rule, candidates, tops),
      covers(rule, candidates, candidates.size, tops),
      tops.size > 0
    decreases work_left(tops)

    at = tops.find_min_by(top => (top.changes, top.rank, top.mask))
      else panic("slipping only what's forced is legal")
    leader = copy tops[at]
    if leader.is_exact {
      proof leader_is_best(rule, candidates, tops, leader)
      return Outcome { changes: leader.changes, rank: leader.rank, top: leader.mask }
    }

    spec before = tops[..]
    span = group_span(tops, leader)
    if span == 0 {
      tops[at] = go_alone(rows, candidates, leader)
    } else {
      go_together(rows, costs, candidates, list_leaders(tops, Top { ..leader, span }), edit tops)
    }

    proof moves_on(rule, candidates, before, tops, at)
  }
}

fn list_tops(rows: RowTable, costs: [u8], candidates: [Candidate]) -> List<Top> {
  spec rule = rows.rule()
  proved require are_candidates(rule, candidates), are_costs(rule, costs)
  claim never panics
  claim terminates
  claim are_sound(rule, candidates, result),
    covers(rule, candidates, candidates.size, result),
    result.size > 0

  var tops = List<Top>()
  for rank, candidate in candidates {
    more = tops_of(rows, costs, rank, candidate)
    proof one_more_candidate(rule, candidates, rank, tops, more)
    tops.append(more)
  }

  tops
}

fn tops_of(rows: RowTable, costs: [u8], rank: Size, candidate: Candidate) -> List<Top> {
  spec rule = rows.rule()
  proved require are_costs(rule, costs), candidate.ring.size > 0, candidate.drawn_knits >= 0
  claim never panics
  claim terminates
  claim lists_tops(rule, rank, candidate, result, Int(whole_row(rule.width)) + 1)

  // This trip is only for its handicaps, which save several later ones.
  trip = go_around(rows, costs, candidate.ring, false, List.filled(costs.size, u8(0)))
  choices = candidate.ring[candidate.ring.size - 1]
  var tops = List<Top>()
  for number in 0..Int(whole_row(rows.width)) + 1 {
    invariant lists_tops(rule, rank, candidate, tops, number)

    mask = u16(number)
    if choices.forced & ~mask == 0
        and mask & ~choices.allowed == 0
        and not has_long_run(mask, rows.width, rows.max_run) {
      tops.push(Top {
        rank,
        mask,
        changes: -candidate.drawn_knits,
        handicap: trip.handicap_back(mask),
      })
    }
  }

  tops
}

fn Top.leads(self, other: Top) -> Bool {
  other.rank == @rank and other.changes == @changes and (other.mask ^ @mask).bit_width() <= @span
}

// Returns the span that a group really needs.
fn group_span(tops: [Top], leader: Top) -> Span {
  claim never panics
  claim result <= leader.span

  var span: Span = 0
  for top in tops {
    if leader.leads(top) { span = max(span, (top.mask ^ leader.mask).bit_width()) }
  }

  span
}

// How many groups go at once, on separate cores.
const max_leaders = 4

// Adds the leaders that would come next, if the first one's whole group fell behind.
fn list_leaders(tops: [Top], first: Top) -> List<Top> {
  claim never panics
  claim result.first() == first
  claim every leader in result {
    leader == first or leader.span > 0 and any top in tops { top.rank == leader.rank }
  }

  var leaders: List<Top> = [first]
  for top in tops {
    if top.changes != first.changes or leaders.any(leader => leader.leads(top)) { continue }
    if top.is_exact or leaders.size == max_leaders { break }
    leaders.push(Top { ..top, span: max(group_span(tops, top), 1) })
  }

  leaders
}

// Raises the bounds of each leader's group, and splits it in two for next time.
fn go_together(
  rows: RowTable,
  costs: [u8],
  candidates: [Candidate],
  leaders: [Top],
  edit tops: [Top],
) {
  spec rule = rows.rule()
  proved require are_candidates(rule, candidates),
    are_costs(rule, costs),
    are_sound(rule, candidates, tops)
  proved require leaders.size > 0
  proved require every leader in leaders { leader.rank < candidates.size and leader.span > 0 }
  claim never panics
  claim terminates
  claim every at in 0..tops.size {
    has_moved(rule, candidates, leaders[0], (old tops)[at], tops[at])
  }

  proof tops_have_costs(rule, candidates, costs, tops)
  trips = parallel.map(
    leaders,
    leader => trip_of(rows, costs, candidates[leader.rank].ring, leader, tops),
  )
  for at, edit top in tops {
    invariant every done in 0..at {
      has_moved(rule, candidates, leaders[0], (old tops)[done], tops[done])
    }

    invariant every next in at..tops.size { tops[next] == (old tops)[next] }

    if top.is_exact { continue }
    group = leaders.find_where(leader => leader.leads(top)) else continue
    spec before = top
    top.changes =
      max(top.changes, trips[group].least_knits(top.mask) - candidates[top.rank].drawn_knits)
    top.span = min(top.span, leaders[group].span - 1)
    top.handicap = trips[group].handicap_back(top.mask)
    top.goes_up = not leaders[group].goes_up
    proof trip_keeps_it_sound(rule, candidates, trips[group], before, top)
  }
}

fn trip_of(rows: RowTable, costs: [u8], ring: [Choices], leader: Top, tops: [Top]) -> Trip {
  spec rule = rows.rule()
  proved require are_costs(rule, costs), ring.size > 0
  proved require every top in tops { top.mask < costs.size }
  claim never panics
  claim terminates
  claim result.size() == costs.size, bounds_ring(rule, ring, result)

  var handicaps = List.filled(costs.size, out_of_reach)
  for top in tops {
    if leader.leads(top) { handicaps[top.mask] = top.handicap }
  }

  go_around(rows, costs, ring, leader.goes_up, handicaps)
}

fn go_alone(rows: RowTable, candidates: [Candidate], top: Top) -> Top {
  spec rule = rows.rule()
  proved require are_candidates(rule, candidates), is_sound(rule, candidates, top)
  claim never panics except ["deep recursion"]
  claim terminates
  claim result == Top { ..top, changes: result.changes, is_exact: true }
  claim is_sound(rule, candidates, result)

  proof join_settles_the_ring(rule, candidates, top)
  candidate = candidates[top.rank]
  score = opened_score(rows, narrowed(candidate.ring, join_for(top.mask)), 0)
  proof score_is_exact(rule, candidates, top, score)
  Top { ..top, changes: score.knits - candidate.drawn_knits, is_exact: true }
}
