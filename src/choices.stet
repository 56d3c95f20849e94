// What a design lets each of its rows slip, which is where every search starts.
import ./chart { Design }
import ./full_search { is_workable }
import ./locks { forced_slips, is_clear, is_row_clear }
import ./one_row { RunRule, is_within }
import ./row_search { Choices }
import ./stitches { Stitches, whole_row }

// A nearest chart never slips a stitch that the picture has in the row's own yarn, since knitting
// it would be just as legal, and one change nearer.
pub simd fn list_choices(design: Design, first: Size, count: Size) -> List<Choices> {
  require first + count <= design.picture.rows.size
  claim never panics
  claim result.size == count, every at in 0..count { result[at] == all_choices(design)[first + at] }

  // This has the rows below and above as well.
  var forced = List.filled(count + 2, u16(0))
  forced[0] = forced_slips(design, first - 1)
  forced[count + 1] = forced_slips(design, first + count)
  for at in 0..count {
    invariant every done in 0..count + 2 {
      if done <= at or done == count + 1 { forced[done] == forced_slips(design, first + done - 1) }
    }

    forced[at + 1] = design.wanted_slips(first + at) & design.picture.rows[first + at].locked
  }

  List.filled_by(count, at => Choices {
    forced: forced[at + 1],
    allowed: design.wanted_slips(first + at) & ~(forced[at] | forced[at + 2]),
  })
}

pub spec fn rule_of(design: Design) -> RunRule {
  RunRule { width: design.picture.width, max_run: design.max_run }
}

pub spec fn wanted(design: Design, row: Int) -> Stitches {
  if 0 <= row < design.picture.rows.size { design.wanted_slips(row) } else { 0 }
}

pub spec fn choices_of(design: Design, row: Size) -> Choices {
  Choices {
    forced: forced_slips(design, row),
    allowed: wanted(design, row) & ~(forced_slips(design, row - 1) | forced_slips(design, row + 1)),
  }
}

pub spec fn all_choices(design: Design) -> [Choices] {
  opaque

  claim result.size == design.picture.rows.size
  claim every row in 0..result.size { result[row] == choices_of(design, row) }

  range_list(0, design.picture.rows.size).map(row => choices_of(design, row))
}

pub proof fn forced_is_wanted(design: Design, row: Size) {
  require row < design.picture.rows.size
  claim forced_slips(design, row) == wanted(design, row) & design.picture.rows[row].locked
  claim is_within(wanted(design, row), whole_row(design.picture.width))
}

proof fn clear_row_has_room(design: Design, row: Size) {
  spec height = design.picture.rows.size

  require row < height,
    is_row_clear(design, row),
    row + 1 == height or is_row_clear(design, row + 1)

  claim rule_of(design).has_room(choices_of(design, row).forced, choices_of(design, row).allowed)

  forced_is_wanted(design, row)
  prove forced_slips(design, row + 1) & forced_slips(design, row) == 0
  prove is_within(forced_slips(design, row), choices_of(design, row).allowed)
  prove rule_of(design).allows(forced_slips(design, row))
}

pub proof fn clear_is_workable(design: Design) {
  require is_clear(design, design.picture.rows.size)
  claim is_workable(rule_of(design), all_choices(design))

  all = all_choices(design)
  prove every row, choices in all { rule_of(design).has_room(choices.forced, choices.allowed) } by {
    clear_row_has_room(design, row)
  }
}
