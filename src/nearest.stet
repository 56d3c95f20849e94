// What it means for a chart to be the nearest, in a knitter's terms. This is only for proofs.
//
// A chart that repeats upward is only compared with others that do.
import ./chart { Chart, Design, Repeat, can_knit, distance, is_changed, shown }
import ./picture { Color, Picture }
import ./stitches { MaxRun, Stitches }

pub spec fn has_no_chart(picture: Picture, max_run: MaxRun, repeat: Repeat) -> Bool {
  every first_yarn: Color {
    every slips: List<Stitches> {
      not can_knit(Design { picture, first_yarn, max_run }, slips, repeat)
    }
  }
}

// No legal chart differs from the picture in fewer stitches, whichever yarn it starts with.
pub spec fn is_nearest(chart: Chart) -> Bool {
  every first_yarn: Color {
    every rival: List<Stitches> {
      design = Design { ..chart.design, first_yarn }
      if can_knit(design, rival, chart.repeat) {
        distance(chart.design, chart.slips) <= distance(design, rival)
      }
    }
  }
}

// It only starts with light if every legal chart that starts with dark is further off.
pub spec fn prefers_dark(chart: Chart) -> Bool {
  every rival: List<Stitches> {
    design = Design { ..chart.design, first_yarn: :dark }
    if chart.design.first_yarn is :light and can_knit(design, rival, chart.repeat) {
      distance(chart.design, chart.slips) < distance(design, rival)
    }
  }
}

// Where it first differs from an equally near chart with the same yarns, it has the change.
pub spec fn changes_early(chart: Chart) -> Bool {
  (design, slips) = (chart.design, chart.slips)
  every rival: List<Stitches> {
    if can_knit(design, rival, chart.repeat)
        and distance(design, rival) == distance(design, slips) {
      every row in 0..slips.size {
        every stitch in 0..design.picture.width {
          if first_differ_at(design, slips, rival, row, stitch) {
            is_changed(design, slips, row, stitch)
          }
        }
      }
    }
  }
}

// This reads from the top row down, and from left to right.
pub spec fn first_differ_at(
  design: Design,
  a: [Stitches],
  b: [Stitches],
  row: Int,
  stitch: Int,
) -> Bool {
  width = design.picture.width
  (every upper in row + 1..design.picture.rows.size {
    every other in 0..width {
      shown(design, a, upper, other) == shown(design, b, upper, other)
    }
  })
    and (every left in stitch + 1..width {
      shown(design, a, row, left) == shown(design, b, row, left)
    })
    and shown(design, a, row, stitch) != shown(design, b, row, stitch)
}
