// A knitter who follows the written instructions, and never sees the chart. Knitting puts a loop of
// the row's yarn on the needle, and slipping keeps the loop that's there.
import ./picture { Color }

// Returns the loops between the edges after each pair of rows, as the right side shows them. If
// it's told to repeat the rows, it works them `passes` times in all. If it has named a yarn to cast
// on with, it accepts no other.
pub fn knit(
  lines: [Str],
  stitch_count: Int,
  max_run: Int,
  passes: Int = 1,
  cast_on: Color? = none,
) -> List<Text> {
  var needle = List<u8>(), fabric = List<Text>(), last_yarn: u8 = 0, number = 0
  var next = 0, passes_left = passes - 1, is_on_named_edge = false
  while lines.get(next) is some(line) {
    next += 1
    if line == "Repeat rows 1 to {number} for the pattern." and passes_left > 0 {
      next = lines.find_where(first => first.starts_with("Row 1 ")) else panic("there's no row 1")
      (number, passes_left) = (0, passes_left - 1)
    }

    yarn: u8 = if line.contains("dark") { '#' } else { '.' }
    if line.contains("cast on") {
      if cast_on is some(named) { expect line.starts_with("With {named.name}, cast on ") }
      (needle, last_yarn) = (List.filled(stitch_count + 2, yarn), yarn)
      is_on_named_edge = cast_on is not none
    }

    if line.contains("knit two rows (RS, then WS)") {
      expect fabric.is_empty() and yarn != last_yarn
      (needle, last_yarn, is_on_named_edge) = (List.filled(needle.size, yarn), yarn, false)
    }

    if not line.starts_with("Row ") { continue }

    // The work is turned after each row, and the other yarn waits at the start of the right side.
    number += 1
    is_right_side = number % 2 == 1
    expect line.starts_with("Row {number} ({if is_right_side { "RS" } else { "WS" }}, ")

    // The yarns take turns, but row 1 may go on with a yarn that was named for the edge.
    expect is_on_named_edge or (yarn != last_yarn) == is_right_side
    (last_yarn, is_on_named_edge) = (yarn, false)

    slips = read_row(line, needle.size)
    expect slips.size == needle.size
    var run = 0
    for index, is_slipped in slips {
      at = if is_right_side { needle.size - 1 - index } else { index }
      if is_slipped { expect needle[at] != yarn } else { needle[at] = yarn }
      run = if is_slipped { run + 1 } else { 0 }
      expect run <= max_run
    }

    loops = needle[1..needle.size - 1].utf8_lossy()
    if is_right_side { fabric.push(loops) } else { expect fabric.last() == loops }
  }

  fabric
}

// Returns whether each stitch is slipped, in the order that they're worked.
fn read_row(line: Str, size: Int) -> List<Bool> {
  if line.ends_with(": knit.") { return List.filled(size, false) }
  rest = line.cut_text(": k1, *").1 else panic("no repeat begins")
  repeat = rest.strip_suffix("; repeat from * to the last stitch, k1.") else panic("no repeat ends")
  var slips: List<Bool> = [false]
  while slips.size < size - 1 {
    for step in repeat.split_text(", ") {
      count = step.trim_prefix("sl").trim_prefix("k").to_int() else panic("unknown step")
      slips.grow_by(count, step.starts_with("sl"))
    }
  }

  slips + [false]
}
