// Why no legal chart beats the one that the full search chooses.
part of search

import ../chart {
  changes_by_masks, distance, distance_below, distance_by_masks, follows_rules, is_changed,
  is_chart, rules_by_masks, shown, stays_in_width,
}
import ../choices { forced_is_wanted }
import ../full_search { least_cost, least_is_least, least_score, least_suits, suits }
import ../locks { conflicts_are_real, forced_slips }
import ../nearest { first_differ_at }
import ../one_row { RunRule, allows_fewer, knit_count, offer_has_both }
import ../row_table { unit_cost }
import ../stitches { Width, has, has_long_run, whole_row }

spec fn is_searched(design: Design, slips: [Stitches]) -> Bool {
  is_clear(design, design.picture.rows.size)
    and slips.size == design.picture.rows.size
    and every row in 0..slips.size { slips[row] == nearest(design, row) }
}

// The other yarn has a conflict, or needs more changes, or is light and needs as many.
spec fn is_best_yarn(design: Design) -> Bool {
  other = Design { ..design, first_yarn: design.first_yarn.other() }
  height = design.picture.rows.size
  not is_clear(other, height)
    or fewest_changes(design, 0, height) + Int(design.first_yarn is :light)
      <= fewest_changes(other, 0, height)
}

// The search counts every knit, so its costs are the changes plus the knits that the picture has.
pub spec fn drawn_knits(design: Design, end: Int) -> Int {
  decreases end

  if end <= 0 {
    0
  } else {
    drawn_knits(design, end - 1) + knit_count(wanted(design, end - 1))
  }
}

spec fn found_slips(design: Design, row: Int) -> Stitches {
  if is_clear(design, design.picture.rows.size) { nearest(design, row) } else { 0 }
}

// Each row has the mask of each yarn that has no conflict.
spec fn has_both_yarns(light: Design, slips: [Stitches]) -> Bool {
  slips.size == light.picture.rows.size and every row in 0..slips.size {
    slips[row] == found_slips(light, row) | found_slips(Design { ..light, first_yarn: :dark }, row)
  }
}

proof fn one_yarn_is_left(light: Design, design: Design, both: [Stitches], slips: [Stitches]) {
  require light == Design { ..design, first_yarn: :light }, has_both_yarns(light, both)
  require is_clear(design, both.size), slips.size == both.size
  require every row in 0..slips.size { slips[row] == both[row] & wanted(design, row) }
  claim is_searched(design, slips)

  other = Design { ..design, first_yarn: design.first_yarn.other() }
  yarns_keep_apart(design, other)
  if is_clear(other, both.size) { yarns_keep_apart(other, design) }
  prove every row in 0..slips.size { slips[row] == nearest(design, row) } by {
    prove both[row] == nearest(design, row) | found_slips(other, row)
    prove found_slips(other, row) & wanted(design, row) == 0
    prove is_within(nearest(design, row), wanted(design, row))
  }
}

proof fn nearest_suits(design: Design, row: Size) {
  require is_clear(design, design.picture.rows.size), row < design.picture.rows.size
  claim suits(
    rule_of(design),
    choices_of(design, row),
    nearest(design, row + 1),
    nearest(design, row),
  )
  claim is_within(nearest(design, row), wanted(design, row))

  clear_is_workable(design)
  chosen_suits(rule_of(design), all_choices(design), row)
}

proof fn nearest_is_chart(design: Design, slips: [Stitches]) {
  require is_searched(design, slips)
  claim is_chart(design, slips), stays_in_width(design, slips)

  prove every row in 0..slips.size {
    follows_rules(design, slips, row) and is_within(slips[row], whole_row(design.picture.width))
  } by {
    nearest_suits(design, row)
    forced_is_wanted(design, row)
    if row > 0 {
      nearest_suits(design, row - 1)
      prove slips[row] & slips[row - 1] == 0
    }

    prove (slips[row] ^ wanted(design, row)) & design.picture.rows[row].locked == 0
    rules_by_masks(design, slips, row)
  }
}

proof fn nearest_has_fewest(design: Design, slips: [Stitches], end: Size) {
  require is_searched(design, slips), end <= slips.size
  decreases end
  claim distance_below(design, slips, end) == fewest_changes(design, 0, end)

  if end > 0 {
    row = end - 1
    nearest_has_fewest(design, slips, row)
    nearest_suits(design, row)
    forced_is_wanted(design, row)
    distance_by_masks(design, slips, row)
    prove (slips[row] ^ wanted(design, row)) & whole_row(design.picture.width)
      == wanted(design, row) & ~slips[row]
  }
}

proof fn cost_of_nearest(design: Design, end: Size) {
  require is_clear(design, design.picture.rows.size), end <= design.picture.rows.size
  decreases end
  claim least_cost(rule_of(design), all_choices(design), end - 1, nearest(design, end))
    == fewest_changes(design, 0, end) + drawn_knits(design, end)

  if end > 0 {
    row = end - 1
    cost_of_nearest(design, row)
    clear_is_workable(design)
    nearest_suits(design, row)
    chosen_suits(rule_of(design), all_choices(design), row)
    least_suits(rule_of(design), all_choices(design), row, nearest(design, end))
  }
}

// A change either knits a stitch that the picture slips, or slips one that it knits.
pub proof fn changes_are_knits(drawn: Stitches, slips: Stitches, whole: Stitches) {
  require is_within(drawn, whole)

  spec changes = ((slips ^ drawn) & whole).count_ones()
  spec least = knit_count(slips & drawn) - knit_count(drawn)
  claim changes >= least by bits
  claim (changes == least) == is_within(slips & whole, drawn) by bits
}

// A rival's slips, without those that only add a change.
pub spec fn trimmed(design: Design, rival: [Stitches], row: Int) -> Stitches {
  (rival.get(row) else 0) & wanted(design, row)
}

pub proof fn rival_keeps_locks(design: Design, rival: [Stitches], row: Size) {
  require is_chart(design, rival), row < rival.size

  spec slips = trimmed(design, rival, row)
  claim is_within(forced_slips(design, row), slips), rule_of(design).allows(slips)
  claim slips & trimmed(design, rival, row - 1) == 0

  width = design.picture.width
  prove follows_rules(design, rival, row)
  rules_by_masks(design, rival, row)
  forced_is_wanted(design, row)
  prove rule_of(design).allows(rival[row] & whole_row(width)) by {
    only_the_row_counts(rule_of(design), rival[row])
  }

  allows_fewer(rule_of(design), slips, rival[row] & whole_row(width))
}

proof fn only_the_row_counts(rule: RunRule, slips: Stitches) {
  claim rule.allows(slips & whole_row(rule.width))
    == not has_long_run(slips, rule.width, rule.max_run) by bits
}

pub proof fn rival_suits(design: Design, rival: [Stitches], row: Size) {
  require is_chart(design, rival), row < rival.size
  claim suits(
    rule_of(design),
    choices_of(design, row),
    trimmed(design, rival, row + 1),
    trimmed(design, rival, row),
  )

  slips = trimmed(design, rival, row)
  rival_keeps_locks(design, rival, row)
  if row + 1 < rival.size { rival_keeps_locks(design, rival, row + 1) }
  prove slips & forced_slips(design, row - 1) == 0
  prove slips & forced_slips(design, row + 1) == 0 and slips & trimmed(design, rival, row + 1) == 0
}

// The full search has tried each of a rival's rows.
proof fn cost_of_rival(design: Design, rival: [Stitches], end: Size) {
  require is_chart(design, rival), end <= rival.size
  decreases end
  claim least_cost(rule_of(design), all_choices(design), end - 1, trimmed(design, rival, end))
    <= distance_below(design, rival, end) + drawn_knits(design, end)

  if end > 0 {
    cost_of_rival(design, rival, end - 1)
    score_of_rival(design, rival, end - 1)
  }
}

proof fn score_of_rival(design: Design, rival: [Stitches], row: Size) {
  spec rule = rule_of(design)
  spec all = all_choices(design)
  spec slips = trimmed(design, rival, row)

  require is_chart(design, rival), row < rival.size
  require least_cost(rule, all, row - 1, slips)
    <= distance_below(design, rival, row) + drawn_knits(design, row)

  spec cost = distance_below(design, rival, row + 1) + drawn_knits(design, row + 1)
  spec is_trimmed = rival[row] & whole_row(design.picture.width) == slips
  claim least_score(rule, all, row, trimmed(design, rival, row + 1))
    <= (cost - Int(not is_trimmed)) * unit_cost + slips

  rival_suits(design, rival, row)
  least_is_least(rule, all, row, trimmed(design, rival, row + 1), slips)
  forced_is_wanted(design, row)
  distance_by_masks(design, rival, row)
  changes_are_knits(wanted(design, row), rival[row], whole_row(design.picture.width))
  prove is_trimmed == is_within(rival[row] & whole_row(design.picture.width), wanted(design, row))
  offer_has_both(slips)
}

proof fn rival_is_no_nearer(design: Design, rival: [Stitches]) {
  spec height = design.picture.rows.size

  require is_chart(design, rival)

  claim is_clear(design, height), fewest_changes(design, 0, height) <= distance(design, rival)

  conflicts_are_real(design, rival)
  cost_of_nearest(design, height)
  cost_of_rival(design, rival, height)
}

// Charts that agree from `start` up have their difference in changes below it.
proof fn same_above(design: Design, a: [Stitches], b: [Stitches], start: Size) {
  require a.size == design.picture.rows.size, b.size == a.size, start <= a.size
  require every row in start..a.size { (a[row] ^ b[row]) & whole_row(design.picture.width) == 0 }
  decreases a.size - start
  claim distance(design, a) - distance(design, b)
    == distance_below(design, a, start) - distance_below(design, b, start)

  if start < a.size {
    same_above(design, a, b, start + 1)
    distance_by_masks(design, a, start)
    distance_by_masks(design, b, start)
  }
}

pub proof fn same_colors(design: Design, a: [Stitches], b: [Stitches], row: Size, start: Int) {
  require row < a.size, b.size == a.size, 0 <= start <= 16
  require every stitch in start..design.picture.width {
    shown(design, a, row, stitch) == shown(design, b, row, stitch)
  }

  claim u32((a[row] ^ b[row]) & whole_row(design.picture.width)) >> start == 0
}

// A tie goes to the lower mask, which knits the leftmost stitch where the two differ.
proof fn tie_has_the_change(
  design: Design,
  slips: [Stitches],
  rival: [Stitches],
  row: Size,
  stitch: Int,
) {
  require is_searched(design, slips), is_chart(design, rival), row < slips.size
  require distance(design, rival) == distance(design, slips), 0 <= stitch < design.picture.width
  require first_differ_at(design, slips, rival, row, stitch)
  claim is_changed(design, slips, row, stitch)

  whole = whole_row(design.picture.width)
  prove every upper in row + 1..slips.size { (slips[upper] ^ rival[upper]) & whole == 0 } by {
    same_colors(design, slips, rival, upper, 0)
  }

  tie_has_the_lower_mask(design, slips, rival, row)
  same_colors(design, slips, rival, row, stitch + 1)
  lower_mask_knits(design.picture.width, wanted(design, row), slips[row], rival[row], stitch)
  changes_by_masks(design, slips, row)
}

pub proof fn lower_mask_knits(
  width: Width,
  drawn: Stitches,
  lower: Stitches,
  higher: Stitches,
  stitch: Int,
) {
  require 0 <= stitch < width,
    lower <= higher & whole_row(width),
    is_within(higher & whole_row(width), drawn)
  require u32((lower ^ higher) & whole_row(width)) >> (stitch + 1) == 0,
    has(lower, stitch) != has(higher, stitch)
  claim has(lower ^ drawn, stitch) by bits
}

proof fn same_mask_above(design: Design, slips: [Stitches], rival: [Stitches], row: Size) {
  require is_searched(design, slips), rival.size == slips.size
  require row >= slips.size or (slips[row] ^ rival[row]) & whole_row(design.picture.width) == 0
  claim trimmed(design, rival, row) == nearest(design, row)

  if row < slips.size {
    nearest_suits(design, row)
    forced_is_wanted(design, row)
    prove rival[row] & wanted(design, row) == slips[row] & wanted(design, row) by bits
  }
}

proof fn tie_has_the_lower_mask(design: Design, slips: [Stitches], rival: [Stitches], row: Size) {
  spec whole = whole_row(design.picture.width)

  require is_searched(design, slips), is_chart(design, rival), row < slips.size
  require distance(design, rival) == distance(design, slips)
  require every upper in row + 1..slips.size { (slips[upper] ^ rival[upper]) & whole == 0 }

  claim slips[row] <= rival[row] & whole, is_within(rival[row] & whole, wanted(design, row))

  (rule, all) = (rule_of(design), all_choices(design))
  same_mask_above(design, slips, rival, row + 1)
  same_above(design, slips, rival, row + 1)
  nearest_has_fewest(design, slips, row + 1)
  cost_of_nearest(design, row + 1)
  clear_is_workable(design)
  chosen_suits(rule, all, row)
  cost_of_rival(design, rival, row)
  score_of_rival(design, rival, row)
  prove least_score(rule, all, row, nearest(design, row + 1))
    == (distance_below(design, rival, row + 1) + drawn_knits(design, row + 1)) * unit_cost
      + slips[row]
  prove rival[row] & whole == trimmed(design, rival, row)
}

proof fn beats_every_rival(chart: Chart) {
  spec design = chart.design

  require is_searched(design, chart.slips), is_best_yarn(design)

  claim is_nearest(chart), prefers_dark(chart), changes_early(chart)

  nearest_has_fewest(design, chart.slips, chart.slips.size)
  other = Design { ..design, first_yarn: design.first_yarn.other() }
  prove every rival: List<Stitches> {
    if is_chart(design, rival) { distance(design, chart.slips) <= distance(design, rival) }
  } by {
    rival_is_no_nearer(design, rival)
  }

  prove every rival: List<Stitches> {
    if is_chart(other, rival) {
      distance(design, chart.slips) + Int(design.first_yarn is :light) <= distance(other, rival)
    }
  } by {
    // The other yarn had its own search.
    rival_is_no_nearer(other, rival)
  }

  prove every rival: List<Stitches> {
    if is_chart(design, rival) and distance(design, rival) == distance(design, chart.slips) {
      every row in 0..chart.slips.size {
        every stitch in 0..design.picture.width {
          if first_differ_at(design, chart.slips, rival, row, stitch) {
            is_changed(design, chart.slips, row, stitch)
          }
        }
      }
    }
  } by {
    ties_have_the_change(design, chart.slips, rival)
  }
}

proof fn ties_have_the_change(design: Design, slips: [Stitches], rival: [Stitches]) {
  require is_searched(design, slips),
    is_chart(design, rival),
    distance(design, rival) == distance(design, slips)
  claim every row in 0..slips.size {
    every stitch in 0..design.picture.width {
      if first_differ_at(design, slips, rival, row, stitch) {
        is_changed(design, slips, row, stitch)
      }
    }
  } by {
    tie_has_the_change(design, slips, rival, row, stitch)
  }
}

proof fn conflicts_leave_no_chart(picture: Picture, max_run: MaxRun) {
  require every first_yarn: Color {
    not is_clear(Design { picture, first_yarn, max_run }, picture.rows.size)
  }

  claim has_no_chart(picture, max_run, :once)

  prove every first_yarn: Color {
    every slips: List<Stitches> { not is_chart(Design { picture, first_yarn, max_run }, slips) }
  } by {
    design = Design { picture, first_yarn, max_run }
    if is_chart(design, slips) { rival_is_no_nearer(design, slips) }
  }
}
