// Finds the legal chart that's nearest to a picture.
//
// It tries each yarn in the bottom row, and cuts the picture into parts that are searched on all
// cores. src/stretch.stet finds each part's masks.
import parallel
import ./chart { Chart, Design }
import ./choices { all_choices, clear_is_workable, rule_of, list_choices, wanted }
import ./full_search { chosen, is_cut }
import ./locks { find_conflict, is_clear, is_real }
import ./nearest { changes_early, has_no_chart, is_nearest, prefers_dark }
import ./picture { Color, Picture }
import ./refusal { Unworkable }
import ./row_table { RowTable }
import ./stitches { MaxRun, Stitches }
import ./stretch { BandHeight, fit_choices, part_keeps_its_masks }

part proofs/parts, proofs/rivals

// Tries both yarns in the bottom row. If they tie, it starts with dark.
pub fn nearest_chart(take picture: Picture, max_run: MaxRun) -> Chart {
  claim never panics except ["deep recursion"]
  claim terminates
  claim if succeeds {
    result.design.picture == old picture
      and result.design.max_run == max_run
      and result.repeat is :once
  }

  claim if succeeds { is_nearest(result) }
  claim if succeeds { prefers_dark(result) and changes_early(result) }

  // A refusal is right, and names a place where the locks really clash, for each yarn.
  claim if fails { has_no_chart(old picture, max_run, :once) }
  claim if fails Unworkable(refusal) {
    refusal.picture == picture
      and refusal.repeat is :once
      and is_real(Design { picture, first_yarn: :dark, max_run }, refusal.dark_first)
      and is_real(Design { picture, first_yarn: :light, max_run }, refusal.light_first)
  }

  var design = Design { picture, first_yarn: :dark, max_run }
  dark_conflict = find_conflict(design)
  design.first_yarn = :light
  light_conflict = find_conflict(design)
  if dark_conflict is some(dark_first) and light_conflict is some(light_first) {
    proof conflicts_leave_no_chart(design.picture, max_run)
    fail Unworkable { picture: take design.picture, repeat: :once, dark_first, light_first }
  }

  // What one yarn may slip, the other never does. So one list has room for both of their masks.
  rows = RowTable.new(design.picture.width, max_run)
  spec light = design
  var slips = List.filled(design.picture.rows.size, u16(0)), fewest = Int.max_value()
  if light_conflict is none { fewest = add_slips(design, rows, edit slips) }
  if dark_conflict is none {
    design.first_yarn = :dark
    prove has_no_slips(design, 0, slips) by {
      if light_conflict is none { yarns_keep_apart(light, design) }
    }

    if add_slips(design, rows, edit slips) > fewest { design.first_yarn = :light }
  }

  // The yarn is settled, and its masks only have to be told from the other's.
  prove has_both_yarns(light, slips) and is_clear(design, slips.size) and is_best_yarn(design)
  spec both = slips
  drop_unwanted(design, edit slips)
  proof one_yarn_is_left(light, design, both, slips)
  proof nearest_is_chart(design, slips)
  chart = Chart.of(design, slips) else panic("the search only tries legal masks")
  proof beats_every_rival(chart)
  chart
}

simd fn drop_unwanted(design: Design, edit slips: [Stitches]) {
  require slips.size == design.picture.rows.size
  claim never panics
  claim every row in 0..slips.size { slips[row] == (old slips)[row] & wanted(design, row) }

  for row in 0..slips.size { slips[row] &= design.wanted_slips(row) }
}

// Adds the nearest chart's slips to each row's, for a design whose locks have no conflict. Returns
// how many changes that chart has.
fn add_slips(
  design: Design,
  rows: RowTable,
  edit slips: [Stitches],
  band_height: BandHeight = 256,
  part_height: Size = 4096,
) -> Int {
  proved require can_search(design, rows), slips.size == design.picture.rows.size
  proved require 0 < part_height <= 1 << 32
  claim never panics except ["deep recursion"]
  claim terminates
  claim has_nearest(design, 0, old slips, slips)
  claim if has_no_slips(design, 0, old slips) { result == fewest_changes(design, 0, slips.size) }

  bounds = list_bounds(design, part_height)
  counts = parallel.map_parts(edit slips, bounds, (part, edit part_slips) => {
    invariant every row in 0..slips.size {
      slips[row]
        == if row < bounds[part] {
          (old slips)[row] | nearest(design, row)
        } else {
          (old slips)[row]
        }
    }

    fit_rows(design, rows, bounds[part], edit part_slips, band_height)
  })

  proof parts_add_up(design, old slips, bounds, counts, counts.size)
  counts.sum()
}

// Returns where the picture can be cut into parts of about this height, and its two ends.
fn list_bounds(design: Design, part_height: Size) -> List<Int> {
  spec height = design.picture.rows.size
  proved require 0 < part_height <= 1 << 32
  claim never panics
  claim terminates
  claim are_cuts(design, result), result.last() == height

  var bounds: List<Int> = [0], end = 0
  while end < design.picture.rows.size {
    invariant are_cuts(design, bounds), bounds.last() == end
    decreases height - end

    end = min(end + part_height, design.picture.rows.size)
    while end < design.picture.rows.size and is_contested(design, end - 1) { end += 1 }
    bounds.push(end)
  }

  bounds
}

// Tests whether this row and the one above could both slip some stitch.
fn is_contested(design: Design, row: Int) -> Bool {
  proved require 0 <= row < design.picture.rows.size - 1
  claim never panics
  claim result == not is_cut(all_choices(design), row + 1)

  choices = list_choices(design, row, 2)
  choices[0].allowed & choices[1].allowed != 0
}

// Chooses the slips of the rows from `first` up, and returns how many changes they have.
simd fn fit_rows(
  design: Design,
  rows: RowTable,
  first: Size,
  edit slips: [Stitches],
  band_height: BandHeight,
) -> Int {
  spec all = all_choices(design)
  proved require can_search(design, rows), first + slips.size <= design.picture.rows.size
  proved require is_cut(all, first), is_cut(all, first + slips.size)
  claim never panics except ["deep recursion"]
  claim terminates
  claim has_nearest(design, first, old slips, slips)
  claim 0 <= result <= 16 * slips.size
  claim if has_no_slips(design, first, old slips) {
    result == fewest_changes(design, first, first + slips.size)
  }

  choices = list_choices(design, first, slips.size)
  proof clear_is_workable(design)
  proof part_keeps_its_masks(rows.rule(), all, first, choices)
  fit_choices(rows, choices, edit slips, band_height)
  prove has_nearest(design, first, old slips, slips)

  var changes = 0
  for at in 0..slips.size {
    invariant 0 <= changes <= 16 * at
    invariant if has_no_slips(design, first, old slips) {
      changes == fewest_changes(design, first, first + at)
    }

    prove if (old slips)[at] & wanted(design, first + at) == 0 {
      wanted(design, first + at) & ~slips[at]
        == wanted(design, first + at) & ~nearest(design, first + at)
    }

    changes += (design.wanted_slips(first + at) & ~slips[at]).count_ones()
  }

  changes
}
