// What the rules and the changes come to, a whole row at a time.
part of chart

import ../stitches { first_stitches }

pub proof fn rules_by_masks(design: Design, slips: [Stitches], row: Int) {
  require 0 <= row < slips.size, slips.size == design.picture.rows.size

  spec width = design.picture.width
  spec stacked = slips[row] & (if row == 0 { 0 } else { slips[row - 1] }) & whole_row(width)
  spec unlocked =
    (slips[row] ^ design.wanted_slips(row)) & design.picture.rows[row].locked & whole_row(width)
  claim follows_rules(design, slips, row)
    == (stacked == 0 and unlocked == 0 and not has_long_run(slips[row], width, design.max_run))

  changes_by_masks(design, slips, row)
  prove every stitch in 0..width {
    has(stacked, stitch)
      == (has(slips[row], stitch)
        and shown(design, slips, row, stitch) != shown(design, slips, row - 1, stitch))
  }

  prove every stitch in 0..width {
    has(unlocked, stitch)
      == (has(design.picture.rows[row].locked, stitch) and is_changed(design, slips, row, stitch))
  }

  prove stacked == 0
    or (stacked.trailing_zeros() < width and has(stacked, stacked.trailing_zeros()))
  prove unlocked == 0
    or (unlocked.trailing_zeros() < width and has(unlocked, unlocked.trailing_zeros()))
}

pub proof fn changes_by_masks(design: Design, slips: [Stitches], row: Int) {
  require 0 <= row < slips.size, slips.size == design.picture.rows.size
  claim every stitch in 0..design.picture.width {
    is_changed(design, slips, row, stitch) == has(slips[row] ^ design.wanted_slips(row), stitch)
  }
}

pub proof fn distance_by_masks(design: Design, slips: [Stitches], row: Int) {
  require 0 <= row < slips.size, slips.size == design.picture.rows.size

  spec changes = (slips[row] ^ design.wanted_slips(row)) & whole_row(design.picture.width)
  claim distance_below(design, slips, row + 1)
    == distance_below(design, slips, row) + changes.count_ones()

  stitches = range_list(0, design.picture.width)
  differing = slips[row] ^ design.wanted_slips(row)
  unfold distance_below(design, slips, row + 1)
  changes_by_masks(design, slips, row)
  count_same(
    stitches,
    stitch => is_changed(design, slips, row, stitch),
    stitch => has(differing, stitch),
  )
  ones_are_counted(differing, design.picture.width)
  prove first_stitches(design.picture.width) == whole_row(design.picture.width) by bits
}

proof fn ones_are_counted(set: Stitches, end: Int) {
  require 0 <= end <= 16
  decreases end
  claim range_list(0, end).count(stitch => has(set, stitch))
    == (set & first_stitches(end)).count_ones()

  if end > 0 {
    ones_are_counted(set, end - 1)
    prove range_list(0, end) == range_list(0, end - 1) + [end - 1]
    prove (set & first_stitches(end)).count_ones()
      == (set & first_stitches(end - 1)).count_ones() + Int(has(set, end - 1)) by bits
  }
}
