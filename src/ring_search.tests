import ./random_rings { random_ring }
import ./stitches { MaxRun, Width }

fn expect_same_outcome(width: Width, max_run: MaxRun, candidates: [Candidate]) {
  rows = RowTable.new(width, max_run)
  expect search_by_branches(rows, candidates, Int.max_value()) == search_by_tops(rows, candidates)
}

type Narrow = Int where 1 <= it <= 9
type Small = Int where 1 <= it <= 5
type Pairs = Int where 1 <= it <= 12

test "both searches choose the same candidate and top row, ties included" (
  seed: u64,
  width: Narrow,
  max_run: Small,
  pairs: Pairs,
) {
  for hole_percent in [0, 4, 15, 50] {
    candidates: List<Candidate> = List.filled_by(2, rank => Candidate {
      ring: random_ring(seed ^ u64(rank), width, 2 * pairs, hole_percent),
      drawn_knits: 16,
    })

    expect_same_outcome(width, max_run, candidates)
  }
}

test "both searches agree at the full width, and at any limit" {
  set_time_limit(120s)
  max_run: MaxRun = each(1, 2, 3, 7, 15)
  candidate = Candidate { ring: random_ring(u64(max_run), 16, 10, 12), drawn_knits: 0 }
  expect_same_outcome(16, max_run, [candidate, candidate])
}

test "branch and bound only gives up while a stitch is in contest" {
  rows = RowTable.new(4, 2)
  var candidate = Candidate {
    ring: List.filled(4, Choices { forced: 0, allowed: 0b1111 }),
    drawn_knits: 0,
  }

  expect search_by_branches(rows, [candidate], 0) is none
  candidate.ring[1].allowed = 0
  expect search_by_branches(rows, [candidate], 0) is not none
}

test "both searches agree if no stitch may be slipped" {
  candidate = Candidate {
    ring: List.filled(4, Choices { forced: 0, allowed: 0b111 }),
    drawn_knits: 0,
  }

  expect_same_outcome(3, 0, [candidate])
}
