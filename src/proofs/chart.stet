// What the rules and the changes come to, a whole row at a time.
part of chart

import ../stitches { first_stitches }

pub proof fn rules_by_masks(design: Design, slips: [Stitches], row: Int) {
  require 0 <= row < slips.size, slips.size == design.picture.rows.size

  spec width = design.picture.width
  spec stacked = slips[row] & (if row == 0 { 0 } else { slips[row - 1] }) & whole_row(width)
  spec unlocked =
    (slips[row] ^ design.wanted_slips(row)) & design.picture.rows[row].locked & whole_row(width)
  claim follows_rules(design, slips, row)
    == (stacked == 0 and unlocked == 0 and not has_long_run(slips[row], width, design.max_run))

  changes_by_masks(design, slips, row)
}

pub proof fn join_by_masks(design: Design, slips: [Stitches]) {
  require slips.size == design.picture.rows.size

  spec stacked = slips[0] & slips[slips.size - 1] & whole_row(design.picture.width)
  claim joins_up(design, slips) == (slips.size % 2 == 0 and stacked == 0)
}

proof fn place_in_repeat(row: Int, height: Int) {
  require row >= 0, height > 0, height % 2 == 0
  claim row % height % 2 == row % 2
  claim row == 0
    or (row - 1) % height == if row % height == 0 { height - 1 } else { row % height - 1 }
}

pub proof fn changes_by_masks(design: Design, slips: [Stitches], row: Int) {
  require 0 <= row < slips.size, slips.size == design.picture.rows.size
  claim every stitch in 0..design.picture.width {
    is_changed(design, slips, row, stitch) == has(slips[row] ^ design.wanted_slips(row), stitch)
  }
}

pub proof fn distance_by_masks(design: Design, slips: [Stitches], row: Int) {
  require 0 <= row < slips.size, slips.size == design.picture.rows.size

  spec changes = (slips[row] ^ design.wanted_slips(row)) & whole_row(design.picture.width)
  claim distance_below(design, slips, row + 1)
    == distance_below(design, slips, row) + changes.count_ones()

  differing = slips[row] ^ design.wanted_slips(row)
  changes_by_masks(design, slips, row)
  ones_are_counted(differing, design.picture.width)
  prove first_stitches(design.picture.width) == whole_row(design.picture.width) by bits
}

proof fn ones_are_counted(set: Stitches, end: Int) {
  require 0 <= end <= 16
  decreases end
  claim range_list(0, end).count(stitch => has(set, stitch))
    == (set & first_stitches(end)).count_ones()

  if end > 0 {
    ones_are_counted(set, end - 1)
    prove (set & first_stitches(end)).count_ones()
      == (set & first_stitches(end - 1)).count_ones() + Int(has(set, end - 1)) by bits
  }
}
