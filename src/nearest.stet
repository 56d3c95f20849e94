// What it means for a chart to be the nearest, in a knitter's terms. This is only for proofs.
import ./chart { Chart, Design, distance, is_changed, is_chart, shown }
import ./picture { Color, Picture }
import ./stitches { MaxRun, Stitches }

pub spec fn has_no_chart(picture: Picture, max_run: MaxRun) -> Bool {
  every first_yarn: Color {
    every slips: List<Stitches> { not is_chart(Design { picture, first_yarn, max_run }, slips) }
  }
}

// No legal chart differs from the picture in fewer stitches, whichever yarn it starts with.
pub spec fn is_nearest(chart: Chart) -> Bool {
  every first_yarn: Color {
    every rival: List<Stitches> {
      design = Design { ..chart.design, first_yarn }
      if is_chart(design, rival) {
        distance(chart.design, chart.slips) <= distance(design, rival)
      }
    }
  }
}

// It only starts with light if every legal chart that starts with dark is further off.
pub spec fn prefers_dark(chart: Chart) -> Bool {
  every rival: List<Stitches> {
    design = Design { ..chart.design, first_yarn: :dark }
    if chart.design.first_yarn is :light and is_chart(design, rival) {
      distance(chart.design, chart.slips) < distance(design, rival)
    }
  }
}

// Where it first differs from an equally near chart with the same yarns, it has the change.
pub spec fn changes_early(design: Design, slips: [Stitches]) -> Bool {
  every rival: List<Stitches> {
    if is_chart(design, rival) and distance(design, rival) == distance(design, slips) {
      every row in 0..slips.size {
        every stitch in 0..design.picture.width {
          if first_differ_at(design, slips, rival, row, stitch) {
            is_changed(design, slips, row, stitch)
          }
        }
      }
    }
  }
}

// This reads from the top row down, and from left to right.
pub spec fn first_differ_at(
  design: Design,
  a: [Stitches],
  b: [Stitches],
  row: Int,
  stitch: Int,
) -> Bool {
  width = design.picture.width
  (every upper in row + 1..design.picture.rows.size {
    every other in 0..width {
      shown(design, a, upper, other) == shown(design, b, upper, other)
    }
  })
    and (every left in stitch + 1..width {
      shown(design, a, row, left) == shown(design, b, row, left)
    })
    and shown(design, a, row, stitch) != shown(design, b, row, stitch)
}
