// Why the masks that come first in their rings make the nearest chart that repeats upward.
part of repeat

import ../chart {
  can_knit, changes_by_masks, distance, distance_below, distance_by_masks, follows_rules,
  is_changed, is_chart, join_by_masks, joins_up, rules_by_masks, stays_in_width,
}
import ../choices { all_choices, choices_of, clear_is_workable, forced_is_wanted, rule_of, wanted }
import ../locks { conflicts_are_real, forced_slips }
import ../nearest { first_differ_at }
import ../one_row { is_within }
import ../ring { closes, is_link, is_ring, narrowing, narrowing_is_ring, narrowing_keeps_to_link }
import ../ring_search { is_first, is_lower_in_a_tie }
import ../search {
  changes_are_knits, lower_mask_knits, rival_keeps_locks, rival_suits, same_colors, trimmed,
}
import ../stacks { agree_above, knits_in }
import ../stitches { Stitches, whole_row }

spec fn join_of(design: Design) -> Link {
  Link {
    row: 0,
    upper: ~forced_slips(design, design.picture.rows.size - 1),
    lower: ~forced_slips(design, 0),
  }
}

spec fn is_candidate_of(design: Design, candidate: Candidate) -> Bool {
  height = design.picture.rows.size
  height % 2 == 0
    and candidate.ring == narrowing(all_choices(design), join_of(design))
    and is_ring(rule_of(design), candidate.ring)
    and candidate.drawn_knits == search.drawn_knits(design, height)
    and candidate.drawn_knits >= 0
}

spec fn are_candidates_of(designs: [Design], candidates: [Candidate]) -> Bool {
  candidates.size == designs.size
    and every at in 0..candidates.size { is_candidate_of(designs[at], candidates[at]) }
}

// There's a design for each yarn whose locks don't clash, and dark is first.
spec fn lists_clear_yarns(picture: Picture, max_run: MaxRun, designs: [Design]) -> Bool {
  dark = Design { picture, first_yarn: :dark, max_run }
  light = Design { picture, first_yarn: :light, max_run }
  1 <= designs.size <= 2
    and (every design in designs {
      (design == dark or design == light) and is_clear_all_around(design)
    })
    and (not is_clear_all_around(dark) or designs[0] == dark)
    and (not is_clear_all_around(light) or designs[designs.size - 1] == light)
}

proof fn joined_is_ring(design: Design) {
  require design.picture.rows.size % 2 == 0, is_clear_all_around(design)
  claim is_ring(rule_of(design), narrowing(all_choices(design), join_of(design)))

  clear_is_workable(design)
  prove is_link(all_choices(design), join_of(design))
  narrowing_is_ring(rule_of(design), all_choices(design), join_of(design))
}

// A chart's changes are at least its extra knits, and just those unless it slips what isn't wanted.
proof fn changes_by_knits(design: Design, slips: [Stitches], kept: [Stitches], end: Size) {
  require slips.size == design.picture.rows.size, kept.size == slips.size, end <= slips.size
  require every row in 0..slips.size { kept[row] == slips[row] & wanted(design, row) }
  decreases end

  spec whole = whole_row(design.picture.width)
  spec least = knits_in(kept[..end]) - search.drawn_knits(design, end)
  claim distance_below(design, slips, end) >= least
  claim (distance_below(design, slips, end) == least)
    == every row in 0..end { is_within(slips[row] & whole, wanted(design, row)) }

  if end > 0 {
    row = end - 1
    changes_by_knits(design, slips, kept, row)
    forced_is_wanted(design, row)
    distance_by_masks(design, slips, row)
    changes_are_knits(wanted(design, row), slips[row], whole)
  }
}

proof fn closed_is_chart(design: Design, candidate: Candidate, slips: [Stitches]) {
  require is_candidate_of(design, candidate), closes(rule_of(design), candidate.ring, slips)
  claim is_chart(design, slips), joins_up(design, slips), stays_in_width(design, slips)
  claim every row in 0..slips.size { is_within(slips[row], wanted(design, row)) }
  claim distance(design, slips) == knits_in(slips) - candidate.drawn_knits

  narrowing_keeps_to_link(rule_of(design), all_choices(design), join_of(design), slips)
  prove every row in 0..slips.size {
    follows_rules(design, slips, row)
      and is_within(slips[row], wanted(design, row))
      and is_within(slips[row], whole_row(design.picture.width))
  } by {
    prove rule_of(design)
      .fits(choices_of(design, row).forced, choices_of(design, row).allowed, slips[row])
    forced_is_wanted(design, row)
    if row > 0 { prove slips[row] & slips[row - 1] == 0 }
    prove (slips[row] ^ wanted(design, row)) & design.picture.rows[row].locked == 0
    rules_by_masks(design, slips, row)
  }

  join_by_masks(design, slips)
  changes_by_knits(design, slips, slips, slips.size)
}

spec fn all_trimmed(design: Design, rival: [Stitches]) -> [Stitches] {
  opaque

  claim result.size == rival.size
  claim every row in 0..rival.size { result[row] == trimmed(design, rival, row) }

  range_list(0, rival.size).map(row => trimmed(design, rival, row))
}

proof fn repeat_has_no_conflict(design: Design, rival: [Stitches]) {
  require is_chart(design, rival), joins_up(design, rival)
  claim is_clear_all_around(design)
  claim trimmed(design, rival, 0) & trimmed(design, rival, rival.size - 1) == 0

  conflicts_are_real(design, rival)
  join_by_masks(design, rival)
  forced_is_wanted(design, 0)
  rival_keeps_locks(design, rival, 0)
  rival_keeps_locks(design, rival, rival.size - 1)
}

proof fn rival_closes(design: Design, candidate: Candidate, rival: [Stitches]) {
  require is_candidate_of(design, candidate), is_chart(design, rival), joins_up(design, rival)

  spec kept = all_trimmed(design, rival)
  claim closes(rule_of(design), candidate.ring, kept)
  claim knits_in(kept) - candidate.drawn_knits <= distance(design, rival)
  claim if knits_in(kept) - candidate.drawn_knits == distance(design, rival) {
    every row in 0..rival.size {
      is_within(rival[row] & whole_row(design.picture.width), wanted(design, row))
    }
  }

  (rule, all) = (rule_of(design), all_choices(design))
  prove every row in 0..rival.size {
    rule.fits(all[row].forced, all[row].allowed, kept[row])
      and (row == 0 or kept[row - 1] & kept[row] == 0)
  } by {
    rival_suits(design, rival, row)
    rival_keeps_locks(design, rival, row)
  }

  repeat_has_no_conflict(design, rival)
  prove closes(rule, all, kept)
  rival_keeps_locks(design, rival, 0)
  rival_keeps_locks(design, rival, rival.size - 1)
  (bottom, top) = (kept[0], kept[rival.size - 1])
  prove bottom & top == 0
  prove is_within(forced_slips(design, 0), bottom)
    and is_within(forced_slips(design, rival.size - 1), top)
  prove is_within(bottom, join_of(design).upper) and is_within(top, join_of(design).lower)
  narrowing_keeps_to_link(rule, all, join_of(design), kept)
  changes_by_knits(design, rival, kept, rival.size)
}

proof fn conflicts_leave_no_repeat(picture: Picture, max_run: MaxRun) {
  require every first_yarn: Color {
    not is_clear_all_around(Design { picture, first_yarn, max_run })
  }

  claim has_no_chart(picture, max_run, :upward)

  prove every first_yarn: Color {
    every slips: List<Stitches> {
      not can_knit(Design { picture, first_yarn, max_run }, slips, :upward)
    }
  } by {
    design = Design { picture, first_yarn, max_run }
    if can_knit(design, slips, :upward) { repeat_has_no_conflict(design, slips) }
  }
}

spec fn has_won(designs: [Design], candidates: [Candidate], at: Size, chart: Chart) -> Bool {
  chart.repeat is not :once
    and lists_clear_yarns(chart.design.picture, chart.design.max_run, designs)
    and are_candidates_of(designs, candidates)
    and is_first(rule_of(chart.design), candidates, at, chart.slips)
    and chart.design == designs[at]
}

proof fn rival_is_no_nearer(
  designs: [Design],
  candidates: [Candidate],
  at: Size,
  chart: Chart,
  first_yarn: Color,
  rival: [Stitches],
) {
  spec design = Design { ..chart.design, first_yarn }

  require has_won(designs, candidates, at, chart), can_knit(design, rival, chart.repeat)

  claim distance(chart.design, chart.slips)
      + Int(chart.design.first_yarn is :light and first_yarn is :dark)
    <= distance(design, rival)

  repeat_has_no_conflict(design, rival)
  other = if first_yarn is :dark { 0 } else { designs.size - 1 }
  closed_is_chart(chart.design, candidates[at], chart.slips)
  rival_closes(design, candidates[other], rival)
}

proof fn same_when_trimmed(slips: Stitches, rival: Stitches, drawn: Stitches, whole: Stitches) {
  require is_within(slips, drawn), is_within(drawn, whole), (slips ^ rival) & whole == 0
  claim slips == rival & drawn by bits
}

proof fn tie_has_the_change(
  designs: [Design],
  candidates: [Candidate],
  at: Size,
  chart: Chart,
  rival: [Stitches],
  row: Size,
  stitch: Int,
) {
  spec design = chart.design
  spec slips = chart.slips

  require has_won(designs, candidates, at, chart), can_knit(design, rival, chart.repeat)
  require distance(design, rival) == distance(design, slips)
  require row < slips.size,
    0 <= stitch < design.picture.width,
    first_differ_at(design, slips, rival, row, stitch)

  claim is_changed(design, slips, row, stitch)

  (whole, kept) = (whole_row(design.picture.width), all_trimmed(design, rival))
  closed_is_chart(design, candidates[at], slips)
  rival_closes(design, candidates[at], rival)
  prove knits_in(slips) == knits_in(kept) and is_lower_in_a_tie(slips, kept)
  prove every upper in row + 1..slips.size { slips[upper] == kept[upper] } by {
    same_colors(design, slips, rival, upper, 0)
    forced_is_wanted(design, upper)
    same_when_trimmed(slips[upper], rival[upper], wanted(design, upper), whole)
  }

  prove agree_above(slips, kept, row)
  forced_is_wanted(design, row)
  prove is_within(rival[row] & whole, wanted(design, row))
  prove slips[row] <= kept[row] == rival[row] & whole
  same_colors(design, slips, rival, row, stitch + 1)
  lower_mask_knits(design.picture.width, wanted(design, row), slips[row], rival[row], stitch)
  changes_by_masks(design, slips, row)
}

proof fn beats_every_repeat(designs: [Design], candidates: [Candidate], at: Size, chart: Chart) {
  require has_won(designs, candidates, at, chart)
  claim is_nearest(chart), prefers_dark(chart), changes_early(chart)

  (design, slips) = (chart.design, chart.slips)
  prove every first_yarn: Color {
    every rival: List<Stitches> {
      if can_knit(Design { ..design, first_yarn }, rival, chart.repeat) {
        distance(design, slips) + Int(design.first_yarn is :light and first_yarn is :dark)
          <= distance(Design { ..design, first_yarn }, rival)
      }
    }
  } by {
    rival_is_no_nearer(designs, candidates, at, chart, first_yarn, rival)
  }

  prove every rival: List<Stitches> {
    every row in 0..slips.size {
      every stitch in 0..design.picture.width {
        if can_knit(design, rival, chart.repeat)
            and distance(design, rival) == distance(design, slips)
            and first_differ_at(design, slips, rival, row, stitch) {
          is_changed(design, slips, row, stitch)
        }
      }
    }
  } by {
    tie_has_the_change(designs, candidates, at, chart, rival, row, stitch)
  }
}
