// Locks that no chart can keep.
//
// Knitting a stitch instead of slipping it can only break a lock. So a design has a legal chart
// exactly when it's legal to slip what the locks demand, and nothing else.
import ./chart { Design, drawn, follows_rules, shown }
import ./stitches { MaxRun, Stitches, Width, exceeds_run, has, has_long_run }

pub type Conflict =
  | stacked(row: Int, stitch: Int)  // The stitch would be slipped in this row and the one below.
  | long_run(row: Int)

// Returns the stitches of a row that every chart has to slip. Rows outside the picture have none.
pub fn forced_slips(design: Design, row: Int) -> Stitches {
  claim every stitch in 0..16 { has(result, stitch) == must_slip(design, row, stitch) }

  wanted = design.picture.rows.get(row) else return 0
  design.wanted_slips(row) & wanted.locked
}

// A stitch has to be slipped if it's locked, and knitting it would show the other color.
spec fn must_slip(design: Design, row: Int, stitch: Int) -> Bool {
  0 <= row < design.picture.rows.size
    and stitch < design.picture.width
    and has(design.picture.rows[row].locked, stitch)
    and drawn(design, row, stitch) != shown(design, [], row, stitch)
}

// The locks do clash in the place that a conflict names, and in the way that it says.
pub spec fn is_real(design: Design, conflict: Conflict) -> Bool {
  match conflict {
    :stacked(row, stitch) => must_slip(design, row, stitch) and must_slip(design, row - 1, stitch)
    :long_run(row) => exceeds_run(forced_slips(design, row), design.picture.width, design.max_run)
  }
}

pub spec fn is_real_in_repeat(design: Design, conflict: Conflict) -> Bool {
  top = design.picture.rows.size - 1
  if conflict is :stacked(0, stitch) {
    must_slip(design, 0, stitch) and must_slip(design, top, stitch)
  } else {
    is_real(design, conflict)
  }
}

pub spec fn is_clear_all_around(design: Design) -> Bool {
  height = design.picture.rows.size
  is_clear(design, height) and forced_slips(design, 0) & forced_slips(design, height - 1) == 0
}

// The locks clash in none of the rows below `end`.
pub spec fn is_clear(design: Design, end: Int) -> Bool {
  every row in 0..min(end, design.picture.rows.size) { is_row_clear(design, row) }
}

pub spec fn is_row_clear(design: Design, row: Size) -> Bool {
  forced_slips(design, row) & forced_slips(design, row - 1) == 0
    and not has_long_run(forced_slips(design, row), design.picture.width, design.max_run)
}

pub spec fn Conflict.row(self) -> Int {
  match self {
    :stacked(row, _) | :long_run(row) => row
  }
}

// Returns the lowest conflict.
pub fn find_conflict(design: Design) -> Conflict? {
  claim never panics
  claim (result is none) == is_clear(design, design.picture.rows.size)
  claim if result is some(found) { is_real(design, found) and is_clear(design, found.row()) }

  height = design.picture.rows.size
  for start in 0..height by block_height {
    end = min(start + block_height, height)
    if start > 0 and not has_conflict(design, start, end) { continue }
    for row in start..end {
      invariant is_clear(design, row)

      if conflict_in(design, row) is some(conflict) { return conflict }
    }
  }

  none
}

// The same for a design that repeats upward, where the row below row 0 is the top one.
pub fn find_repeating_conflict(design: Design) -> Conflict? {
  claim never panics
  claim (result is none) == is_clear_all_around(design)
  claim if result is some(found) { is_real_in_repeat(design, found) }

  if find_conflict(design) is some(conflict) { return conflict }
  stacked = forced_slips(design, 0) & forced_slips(design, design.picture.rows.size - 1)
  if stacked == 0 { none } else { :stacked(0, stacked.trailing_zeros()) }
}

const block_height = 512

// Tests many rows at once.
simd fn has_conflict(design: Design, start: Size, end: Size) -> Bool {
  require start > 0, end <= design.picture.rows.size
  claim if not result {
    every row in start..end { is_row_clear(design, row) }
  }

  rows = design.picture.rows
  var found: u16 = 0
  for row in start..end {
    invariant found != 0 or every done in start..row { is_row_clear(design, done) }

    forced = design.wanted_slips(row) & rows[row].locked
    prove forced == forced_slips(design, row)
    prove design.wanted_slips(row - 1) & rows[row - 1].locked == forced_slips(design, row - 1)
    found |= forced & (design.wanted_slips(row - 1) & rows[row - 1].locked)
    found |= u16(has_long_run(forced, design.picture.width, design.max_run))
  }

  found != 0
}

fn conflict_in(design: Design, row: Size) -> Conflict? {
  claim (result is none) == is_row_clear(design, row)
  claim if result is some(found) { is_real(design, found) and found.row() == row }

  forced = forced_slips(design, row)
  stacked = forced & forced_slips(design, row - 1)
  if stacked != 0 { return :stacked(row, stacked.trailing_zeros()) }
  if has_long_run(forced, design.picture.width, design.max_run) { return :long_run(row) }
  none
}

// If any legal chart keeps the locks, no conflict is reported.
pub proof fn conflicts_are_real(design: Design, slips: [Stitches]) {
  require every row in 0..design.picture.rows.size { follows_rules(design, slips, row) }
  claim find_conflict(design) is none

  prove every row in 0..design.picture.rows.size { is_row_clear(design, row) } by {
    legal_row_has_no_conflict(design, slips, row)
  }
}

proof fn legal_row_has_no_conflict(design: Design, slips: [Stitches], row: Size) {
  require follows_rules(design, slips, row), row == 0 or follows_rules(design, slips, row - 1)
  claim is_row_clear(design, row)

  fewer_slips_make_no_run(
    forced_slips(design, row),
    slips[row],
    design.picture.width,
    design.max_run,
  )
}

proof fn fewer_slips_make_no_run(fewer: Stitches, more: Stitches, width: Width, max_run: MaxRun) {
  require fewer & ~more == 0, not exceeds_run(more, width, max_run)
  claim not exceeds_run(fewer, width, max_run) by bits
}
