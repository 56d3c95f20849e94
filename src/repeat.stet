// Finds the nearest chart that repeats upward.
import ./chart { Chart, Design, Repeat }
import ./choices { list_choices }
import ./locks { find_repeating_conflict, is_clear_all_around, is_real_in_repeat }
import ./nearest { changes_early, has_no_chart, is_nearest, prefers_dark }
import ./picture { Color, Picture }
import ./refusal { Unworkable }
import ./ring { Link, narrowed }
import ./ring_question { Candidate }
import ./ring_search { nearest_ring }
import ./row_table { RowTable }
import ./stitches { MaxRun }

part proofs/repeat

// What's charted is the picture, or two copies of it if it has an odd number of rows.
pub spec fn is_tile_of(picture: Picture, tile: Picture) -> Bool {
  tile.width == picture.width
    and if picture.rows.size % 2 == 0 {
      tile.rows == picture.rows
    } else {
      tile.rows == picture.rows + picture.rows
    }
}

pub spec fn repeat_for(picture: Picture) -> Repeat {
  if picture.rows.size % 2 == 0 { :upward } else { :doubled }
}

// Tries both yarns in the bottom row. If they tie, it starts with dark.
pub fn nearest_chart(picture: Picture, max_run: MaxRun) -> Chart {
  claim never panics except ["deep recursion"]
  claim terminates
  claim if succeeds {
    is_tile_of(picture, result.design.picture)
      and result.design.max_run == max_run
      and result.repeat == repeat_for(picture)
  }

  claim if succeeds {
    is_nearest(result) and prefers_dark(result) and changes_early(result)
  }

  // A refusal is right, and names a place where the locks really clash, for each yarn.
  claim if fails Unworkable(refusal) {
    refusal.picture == picture
      and refusal.repeat == repeat_for(picture)
      and every charted: Picture {
        if is_tile_of(picture, charted) {
          has_no_chart(charted, max_run, :upward)
            and is_real_in_repeat(
              Design { picture: charted, first_yarn: :dark, max_run },
              refusal.dark_first,
            )
            and is_real_in_repeat(
              Design { picture: charted, first_yarn: :light, max_run },
              refusal.light_first,
            )
        }
      }
  }

  // After an odd number of rows, the yarns would be the other way around.
  repeat: Repeat = if picture.rows.size % 2 == 0 { :upward } else { :doubled }
  tile = if repeat is :upward {
    picture
  } else {
    Picture { ..picture, rows: picture.rows + picture.rows }
  }

  dark = Design { picture: tile, first_yarn: :dark, max_run }
  light = Design { picture: tile, first_yarn: :light, max_run }
  designs: List<Design> = match (find_repeating_conflict(dark), find_repeating_conflict(light)) {
    (none, none) => [dark, light]
    (none, some(_)) => [dark]
    (some(_), none) => [light]
    (some(dark_first), some(light_first)) => {
      proof conflicts_leave_no_repeat(tile, max_run)
      fail Unworkable { picture, repeat, dark_first, light_first }
    }
  }

  prove lists_clear_yarns(tile, max_run, designs)
  candidates = designs.map(candidate_of)
  prove are_candidates_of(designs, candidates)
  (nearest, slips) = nearest_ring(RowTable.new(picture.width, max_run), candidates)
  proof closed_is_chart(designs[nearest], candidates[nearest], slips)
  chart = Chart.of(designs[nearest], slips, repeat) else panic("the search only tries legal masks")
  proof beats_every_repeat(designs, candidates, nearest, chart)
  chart
}

fn candidate_of(design: Design) -> Candidate {
  proved require design.picture.rows.size % 2 == 0, is_clear_all_around(design)
  claim never panics
  claim is_candidate_of(design, result)

  height = design.picture.rows.size
  var drawn_knits = 0
  for row in 0..height {
    invariant drawn_knits == search.drawn_knits(design, row), 0 <= drawn_knits <= 16 * row

    drawn_knits += (~design.wanted_slips(row)).count_ones()
  }

  // The bottom and top rows leave each other's forced stitches alone, as any neighbors do.
  line = list_choices(design, 0, height)
  join = Link { row: 0, upper: ~line[height - 1].forced, lower: ~line[0].forced }
  prove line == all_choices(design) and join == join_of(design)
  proof joined_is_ring(design)
  Candidate { ring: narrowed(line, join), drawn_knits }
}
