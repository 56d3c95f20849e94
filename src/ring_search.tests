import ./random_rings { contested_ring }
import ./stitches { MaxRun, Width }
import ./top_search { best_top }

fn expect_same_top(width: Width, max_run: MaxRun, rings: [Ring]) {
  rows = RowTable.new(width, max_run)
  by_branches = best_branch(rows, rings, Int.max_value()) else panic("its effort has no limit")
  by_tops = best_top(rows, rings)
  expect (by_tops.ring, by_tops.changes, by_tops.top)
    == (by_branches.ring, by_branches.changes, by_branches.top)
}

type Narrow = Int where 1 <= it <= 9
type Small = Int where 1 <= it <= 5
type Pairs = Int where 1 <= it <= 12

test "both searches choose the same ring and top row, ties included" (
  seed: u64,
  width: Narrow,
  max_run: Small,
  pairs: Pairs,
) {
  for hole_percent in [0, 4, 15, 50] {
    rings: List<Ring> = List.filled_by(2, at => Ring {
      choices: contested_ring(seed ^ u64(at), width, 2 * pairs, hole_percent),
      drawn_knits: 16,
    })

    expect_same_top(width, max_run, rings)
  }
}

test "both searches agree at the full width, and at any limit" {
  set_time_limit(120s)
  max_run: MaxRun = each(1, 2, 3, 7, 15)
  ring = Ring { choices: contested_ring(u64(max_run), 16, 10, 12), drawn_knits: 0 }
  expect_same_top(16, max_run, [ring, ring])
}

test "branch and bound only gives up while a stitch is in contest" {
  rows = RowTable.new(4, 2)
  var ring = Ring {
    choices: List.filled(4, Choices { forced: 0, allowed: 0b1111 }),
    drawn_knits: 0,
  }

  expect best_branch(rows, [ring], 0) is none
  ring.choices[1].allowed = 0
  expect best_branch(rows, [ring], 0) is not none
}

test "both searches agree if no stitch may be slipped" {
  ring = Ring { choices: List.filled(4, Choices { forced: 0, allowed: 0b111 }), drawn_knits: 0 }
  expect_same_top(3, 0, [ring])
}
