// The plain version of instructions.stet, which reads a row a stitch at a time.
import ./chart { Chart }
import ./picture { Color }
import ./stitches { Stitches, Width, has, whole_row }

// Stitches in a row that are all worked the same way.
type Step { is_slipped: Bool, count: Int }

fn Step.abbreviation(self) -> Text {
  if @is_slipped { "sl{@count}" } else { "k{@count}" }
}

const advice = """
  k is knit and sl is slip. Slip purlwise, with the yarn in back on right-side (RS) rows and in
  front on wrong-side (WS) rows. Carry the resting yarn up the side.
  """

pub fn write(chart: Chart, cast_on: Color? = none) -> Text {
  width = chart.design.picture.width
  edge = cast_on else chart.design.first_yarn.other()
  var out = "With {edge.name}, cast on a multiple of "
  out.add("{width.with_noun("stitch", "stitches")}, plus 2 for the edges. Knit one row (WS).\n")
  for stitch in 0..width {
    color = chart.color(0, stitch)
    if has(chart.slips[0], stitch) and color != edge {
      out.add("With {color.name}, knit two rows (RS, then WS), ")
      out.add("so that row 1 has {color.name} stitches to slip.\n")
      break
    }
  }

  out.add("{advice}\n\n")
  for row, slips in chart.slips {
    yarn = chart.design.yarn(row).name
    across = steps(slips, shortest_repeat(slips, width))
    out.add("Row {2 * row + 1} (RS, {yarn}): {describe(across)}.\n")
    out.add("Row {2 * row + 2} (WS, {yarn}): {describe(across.reversed())}.\n")
  }

  if chart.repeat is :upward | :doubled {
    out.add("Repeat rows 1 to {2 * chart.slips.size} for the pattern.\n")
  }

  out
}

// The edge stitches are always knitted, so that the yarn reaches both sides of the fabric.
fn describe(repeat: [Step]) -> Text {
  if not repeat.any(step => step.is_slipped) { return "knit" }
  "k1, *{repeat.map(step => step.abbreviation()).join(", ")}; repeat from * to the last stitch, k1"
}

// A row may repeat sooner than the picture does, which makes it easier to remember.
fn shortest_repeat(slips: Stitches, width: Width) -> Width {
  for size in 1..width {
    if width % size == 0 and slips >> size == slips & whole_row(width - size) { return size }
  }

  width
}

// Reads a row from right to left.
fn steps(slips: Stitches, width: Width) -> List<Step> {
  var found = List<Step>(), count = 0
  for stitch in 0..width {
    count += 1
    is_slipped = has(slips, stitch)
    if stitch == width - 1 or has(slips, stitch + 1) != is_slipped {
      found.push(Step { is_slipped, count })
      count = 0
    }
  }

  found
}
