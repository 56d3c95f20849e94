// What a knitter is told if no chart can keep the locks.
import ./chart { Repeat }
import ./locks { Conflict }
import ./picture { Picture }

// Why the locks can't be kept, for each yarn that the bottom row could use.
pub data Unworkable {
  picture: Picture,
  repeat: Repeat,
  dark_first: Conflict,
  light_first: Conflict,
}

pub fn Unworkable.message(self) -> Text {
  doubling = if @repeat is :doubled {
    " The picture has an odd number of rows, so the chart would hold it twice, "
      + "with the yarns swapped in the upper copy. Add or drop a row to avoid that."
  } else {
    ""
  }

  "no chart can keep these locks. "
    + "With dark yarn in the bottom row, {describe(@dark_first, @picture)}. "
    + "With light, {describe(@light_first, @picture)}. "
    + "Count from the picture's top left.{doubling}"
}

// There's no chart to point to, so this counts from the top left, as the picture was typed. Where
// the picture is repeated, its first line comes again after its last.
fn describe(conflict: Conflict, picture: Picture) -> Text {
  height = picture.rows.size
  match conflict {
    :stacked(row, stitch) => {
      upper = height - row % height
      lower = upper % height + 1
      "stitch {picture.width - stitch} would be slipped in both rows {upper} and {lower}"
    }
    :long_run(row) => "row {height - row % height} would slip too many stitches together"
  }
}
