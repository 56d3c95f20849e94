// Why a picture gets the masks of the full search, though it's cut into parts and stretches.
part of search

import ../choices { choices_of }
import ../full_search { chosen_suits }
import ../one_row { is_within }

// A row's mask in the full search.
spec fn nearest(design: Design, row: Int) -> Stitches {
  chosen(rule_of(design), all_choices(design), row)
}

// How many changes those masks make to some rows.
spec fn fewest_changes(design: Design, start: Int, end: Int) -> Int {
  decreases end - start
  claim 0 <= result <= 16 * max(end - start, 0)

  if end <= start { return 0 }
  fewest_changes(design, start, end - 1)
    + (wanted(design, end - 1) & ~nearest(design, end - 1)).count_ones()
}

spec fn can_search(design: Design, rows: RowTable) -> Bool {
  rows.rule() == rule_of(design) and is_clear(design, design.picture.rows.size)
}

// These rows, from `first` up, have at most the other yarn's slips.
spec fn has_no_slips(design: Design, first: Int, slips: [Stitches]) -> Bool {
  every at in 0..slips.size { slips[at] & wanted(design, first + at) == 0 }
}

spec fn has_nearest(design: Design, first: Int, before: [Stitches], after: [Stitches]) -> Bool {
  before.size == after.size
    and every at in 0..after.size { after[at] == before[at] | nearest(design, first + at) }
}

spec fn are_cuts(design: Design, bounds: [Int]) -> Bool {
  bounds.first() == 0
    and (every bound in bounds {
      0 <= bound <= design.picture.rows.size and is_cut(all_choices(design), bound)
    })
    and every part in 1..bounds.size { bounds[part - 1] <= bounds[part] }
}

// What one yarn may slip, the other never does.
proof fn yarns_keep_apart(design: Design, other: Design) {
  require other == Design { ..design, first_yarn: design.first_yarn.other() }
  require is_clear(design, design.picture.rows.size)
  claim every row in 0..design.picture.rows.size {
    is_within(nearest(design, row), wanted(design, row))
      and nearest(design, row) & wanted(other, row) == 0
  } by {
    clear_is_workable(design)
    chosen_suits(rule_of(design), all_choices(design), row)
    prove wanted(design, row) & wanted(other, row) == 0
    prove is_within(nearest(design, row), choices_of(design, row).allowed)
  }
}

proof fn changes_add_up(design: Design, start: Int, middle: Int, end: Int) {
  require start <= middle <= end
  decreases end - middle
  claim fewest_changes(design, start, end)
    == fewest_changes(design, start, middle) + fewest_changes(design, middle, end)

  if middle < end { changes_add_up(design, start, middle, end - 1) }
}

proof fn parts_add_up(design: Design, before: [Stitches], bounds: [Int], counts: [Int], end: Int) {
  require are_cuts(design, bounds), counts.size == bounds.size - 1, 0 <= end <= counts.size
  require before.size == design.picture.rows.size
  require every part, count in counts {
    0 <= count <= 16 * (bounds[part + 1] - bounds[part])
      and if has_no_slips(design, 0, before) {
        count == fewest_changes(design, bounds[part], bounds[part + 1])
      }
  }

  decreases end
  claim 0 <= counts[..end].sum() <= 16 * bounds[end]
  claim if has_no_slips(design, 0, before) {
    counts[..end].sum() == fewest_changes(design, 0, bounds[end])
  }

  if end > 0 {
    parts_add_up(design, before, bounds, counts, end - 1)
    changes_add_up(design, 0, bounds[end - 1], bounds[end])
  }
}
