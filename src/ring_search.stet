// Finds the best masks for a ring of rows, by branch and bound.
//
// A ring that's opened at its weakest link gives a bound on its score. If a stitch is in contest
// there, one of the two rows has to knit it, which makes two branches. The branch with the least
// bound is split next, and wins once it has nothing left in contest, since its bound is then exact.
import ./ring { Link, narrowed, opened_score, weakest_link }
import ./row_search { Choices }
import ./row_table { RowTable }
import ./search { fit_choices }
import ./stitches { Stitches }

// The choices that one of the yarns gives each row, and how many knits are no change.
pub data Ring { choices: List<Choices>, drawn_knits: Int }

// Returns which ring needs the fewest changes, and its masks. A tie goes to the earlier ring, and
// then to the lower mask, from the top row down.
pub fn nearest_ring(rows: RowTable, rings: [Ring]) -> (Size, List<Stitches>) {
  best = best_branch(rows, rings)

  // With the top row settled, the rest is an ordinary search.
  line = narrowed(rings[best.ring].choices, Link { row: 0, upper: ~best.top, lower: best.top })
  var slips = List.filled(line.size, u16(0))
  fit_choices(rows, line, edit slips)
  (best.ring, slips)
}

// The masks of one ring that keep to a link. None of them beats these changes and this top row.
data Branch { ring: Size, link: Link, changes: Int, top: Stitches }

fn branch_of(rows: RowTable, rings: [Ring], ring: Size, link: Link) -> Branch {
  score = opened_score(rows, narrowed(rings[ring].choices, link), link.row)
  Branch { ring, link, changes: score.knits - rings[ring].drawn_knits, top: score.top }
}

// Of equally good branches, the one that's nearest to being settled comes first.
fn comes_first(a: Branch, b: Branch) -> Bool {
  (a.changes, a.ring, a.top, a.link.contested()) < (b.changes, b.ring, b.top, b.link.contested())
}

// The rings share one queue, so little time goes on a yarn that's plainly worse.
fn best_branch(rows: RowTable, rings: [Ring]) -> Branch {
  var queue = Heap<Branch>()
  for ring in 0..rings.size {
    queue.push(branch_of(rows, rings, ring, weakest_link(rings[ring].choices)), comes_first)
  }

  loop {
    branch = queue.pop(comes_first) else panic("a branch is only taken out to be split")
    link = branch.link
    if link.contested() == 0 { return branch }

    stitch = u16(1) << (link.contested().bit_width() - 1)
    upper_knits = Link { ..link, upper: link.upper & ~stitch }
    lower_knits = Link { ..link, lower: link.lower & ~stitch }
    queue.push(branch_of(rows, rings, branch.ring, upper_knits), comes_first)
    queue.push(branch_of(rows, rings, branch.ring, lower_knits), comes_first)
  }
}
