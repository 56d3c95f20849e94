// Slow, plain versions of the spec, which share no code with the program.
import random

// The rows go from the bottom up, and hold a picture's own symbols.
pub type Grid = List<Text>

pub fn drawing(grid: Grid) -> Text { grid.reversed().join("\n") }

pub fn is_dark(symbol: u8) -> Bool { symbol is '#' | 'X' }

fn is_locked(symbol: u8) -> Bool { symbol is 'X' | 'O' }

// Lists every grid of this size that can be drawn with these symbols.
pub fn every_grid(width: Int, height: Int, symbols: Str) -> List<Grid> {
  var texts: List<Text> = [""]
  for _ in 0..width * height {
    texts = texts.flat_map(text => symbols.char_list().map(symbol => "{text}{symbol}"))
  }

  texts.map(text => List.filled_by(height, row => copy text[row * width..(row + 1) * width]))
}

expect every_grid(1, 2, "#.") == [["#", "#"], ["#", "."], [".", "#"], [".", "."]]

// Each row leans toward one color by its own amount, so that long runs and stripes are common.
pub fn random_grid(seed: u64, width: Int, height: Int, lock_percent: Int) -> Grid {
  var rng = random.new(seed), grid = List<Text>()
  for _ in 0..height {
    dark_percent = [5, 30, 50, 70, 95][rng.below(5)]
    var row = ""
    for _ in 0..width {
      symbols = if rng.below(100) < dark_percent { "#X" } else { ".O" }
      row.push_char(Char(symbols[Int(rng.below(100) < lock_percent)]))
    }

    grid.push(row)
  }

  grid
}

// If dark yarn starts, these want nearly every stitch slipped, so each row depends on the next.
pub fn worn_stripes(
  seed: u64,
  width: Int,
  height: Int,
  lock_percent: Int,
  wear_percent: Int = 8,
) -> Grid {
  var rng = random.new(seed), grid = List<Text>()
  for index in 0..height {
    var row = ""
    for _ in 0..width {
      symbols = if (rng.below(100) < wear_percent) == (index % 2 == 0) { "#X" } else { ".O" }
      row.push_char(Char(symbols[Int(rng.below(100) < lock_percent)]))
    }

    grid.push(row)
  }

  grid
}

pub fn is_legal(picture: Grid, chart: Grid, starts_dark: Bool, max_run: Int) -> Bool {
  var below = foundation(picture, starts_dark), yarn_is_dark = starts_dark
  for index, row in chart {
    if not is_workable(picture[index], row, yarn_is_dark, max_run) { return false }
    if not sits_on(row, below, yarn_is_dark) { return false }
    below = row
    yarn_is_dark = not yarn_is_dark
  }

  true
}

pub fn differences(a: Str, b: Str) -> Int {
  var count = 0
  for at in 0..a.size { count += Int(is_dark(a[at]) != is_dark(b[at])) }
  count
}

// Tries every row on top of every other. Returns none if no chart is legal.
pub fn fewest_changes(picture: Grid, starts_dark: Bool, max_run: Int) -> Int? {
  var tops: List<(Text, Int)> = [(foundation(picture, starts_dark), 0)], yarn_is_dark = starts_dark
  for wanted in picture {
    var next = List<(Text, Int)>()
    for number in 0..1 << wanted.size {
      row = nth_row(number, wanted.size, yarn_is_dark)
      if not is_workable(wanted, row, yarn_is_dark, max_run) { continue }
      costs = tops.filter_map(top => if sits_on(row, top.0, yarn_is_dark) { top.1 } else { none })
      if costs.min() is some(cost) { next.push((row, cost + differences(row, wanted))) }
    }

    tops = next
    yarn_is_dark = not yarn_is_dark
  }

  tops.map(top => top.1).min()
}

// The same answer, quickly enough for 16 stitches. It has a full table of whole costs, and leaves
// out no mask.
pub fn fewest_changes_by_table(picture: Grid, starts_dark: Bool, max_run: Int) -> Int? {
  width = picture[0].size
  count = 1 << width
  no_chart = width * picture.size + 1
  var least = List.filled(count, 0), yarn_is_dark = starts_dark
  for wanted in picture {
    var next = List.filled(count, no_chart)
    for slips in 0..count {
      row = nth_row(slips, width, yarn_is_dark)
      if is_workable(wanted, row, yarn_is_dark, max_run) {
        next[slips] = least[count - 1 - slips] + differences(row, wanted)
      }

      for at in 0..width { next[slips] = min(next[slips], next[slips & ~(1 << at)]) }
    }

    least = next
    yarn_is_dark = not yarn_is_dark
  }

  if least[count - 1] < no_chart { least[count - 1] } else { none }
}

// Lists every legal chart, so it's only for small pictures.
pub fn legal_charts(picture: Grid, starts_dark: Bool, max_run: Int) -> List<Grid> {
  var charts: List<Grid> = [[]], yarn_is_dark = starts_dark
  for wanted in picture {
    var next = List<Grid>()
    for number in 0..1 << wanted.size {
      row = nth_row(number, wanted.size, yarn_is_dark)
      if not is_workable(wanted, row, yarn_is_dark, max_run) { continue }
      for chart in charts {
        below = chart.last() else foundation(picture, starts_dark)
        if sits_on(row, below, yarn_is_dark) { next.push(chart + [row]) }
      }
    }

    charts = next
    yarn_is_dark = not yarn_is_dark
  }

  charts
}

// Returns the chart that NOTES.md says is chosen, and whether it starts with dark. That has the
// fewest changes, then dark yarn first, and then the earliest change, reading from the top left.
pub fn chosen_chart(picture: Grid, max_run: Int, repeats: Bool = false) -> (Grid, Bool)? {
  charts = [true, false].flat_map(starts_dark => {
    legal_charts(picture, starts_dark, max_run)
      .filter(chart => not repeats or can_repeat(chart, starts_dark))
      .map(chart => (chart, starts_dark))
  })

  wanted = picture.reversed().join("")
  charts.min_by(((chart, starts_dark)) => {
    charted = chart.reversed().join("")
    is_kept = List.filled_by(wanted.size, at => is_dark(charted[at]) == is_dark(wanted[at]))
    (differences(wanted, charted), not starts_dark, is_kept)
  })
}

// What's charted for a picture that's to repeat upward.
pub fn tile(picture: Grid) -> Grid {
  if picture.size % 2 == 1 { picture + picture } else { picture }
}

pub fn can_repeat(chart: Grid, starts_dark: Bool) -> Bool {
  chart.size % 2 == 0 and sits_on(chart[0], chart[chart.size - 1], starts_dark)
}

// The same as `chosen_chart` with `repeats`, for taller pictures. For each top row, it keeps the
// best chart so far that ends in each row.
pub fn chosen_repeating_chart(picture: Grid, max_run: Int) -> (Grid, Bool)? {
  var finished = List<(Int, Bool, List<Bool>, Grid)>()
  for starts_dark in [true, false] {
    options = List.filled_by(picture.size, index => {
      yarn_is_dark = starts_dark == (index % 2 == 0)
      List
        .filled_by(1 << picture[0].size, number => nth_row(number, picture[0].size, yarn_is_dark))
        .filter(row => is_workable(picture[index], row, yarn_is_dark, max_run))
    })

    for top in options[picture.size - 1] {
      // Each has its changes, whether each stitch is kept from the top left, and its rows.
      var charts: List<(Int, List<Bool>, Grid)> = [(0, [], [top])]
      for index, wanted in picture {
        var next = List<(Int, List<Bool>, Grid)>()
        for row in options[index] {
          (changes, is_kept, rows) = charts
              .filter(chart => sits_on(row, chart.2[index], starts_dark == (index % 2 == 0)))
              .min()
            else continue
          kept = List.filled_by(row.size, at => is_dark(row[at]) == is_dark(wanted[at]))
          next.push((changes + differences(row, wanted), kept + is_kept, rows + [row]))
        }

        charts = next
      }

      for (changes, is_kept, rows) in charts {
        if rows.last() == top {
          finished.push((changes, not starts_dark, is_kept, rows[1..]))
        }
      }
    }
  }

  finished.min().map(best => (best.3, not best.1))
}

// Says where the locks first clash on the way up, as the knitter who typed them would count.
pub fn clash(picture: Grid, starts_dark: Bool, max_run: Int) -> Text? {
  lines = picture.reversed()
  var slipped: u8 = if starts_dark { 'O' } else { 'X' }
  for index, line in reverse lines {
    slipped_below: u8 = if slipped == 'O' { 'X' } else { 'O' }
    for column in reverse 0..line.size {
      if line[column] == slipped and lines.get(index + 1)?.get(column) == slipped_below {
        return "stitch {column + 1} would be slipped in both rows {index + 1} and {index + 2}"
      }
    }

    if line.repeat(max_run + 1).contains("{Char(slipped)}".repeat(max_run + 1)) {
      return "row {index + 1} would slip too many stitches together"
    }

    slipped = slipped_below
  }

  none
}

// The same for a picture that's knitted three times over, in the lines of its one copy.
fn repeating_clash(picture: Grid, starts_dark: Bool, max_run: Int) -> Text? {
  said = try clash(picture + picture + picture, starts_dark, max_run)
  var words = List<Text>()
  for word in said.words() {
    is_line = words.last() is some(last) and last is "row" | "rows" | "and"
    words.push(
      if is_line and word.to_int() is some(line) { "{(line - 1) % picture.size + 1}" } else { word }
    )
  }

  words.join(" ")
}

// Returns what's said of locks that clash in both yarns, or none if either can keep them.
pub fn refusal(picture: Grid, max_run: Int, repeats: Bool = false) -> Text? {
  clashes = [true, false].filter_map(starts_dark => {
    if repeats {
      repeating_clash(picture, starts_dark, max_run)
    } else {
      clash(picture, starts_dark, max_run)
    }
  })

  [dark, light] = clashes else return none
  ending = if repeats and picture.size % 2 == 1 { doubled_refusal_note } else { "" }
  "no chart can keep these locks. With dark yarn in the bottom row, {dark}. "
    + "With light, {light}. Count from the picture's top left.{ending}"
}

// What a refusal ends with, if the picture was doubled.
pub const doubled_refusal_note =
  " The picture has an odd number of rows, so the chart would hold it twice, "
    + "with the yarns swapped in the upper copy. Add or drop a row to avoid that."

fn foundation(picture: Grid, starts_dark: Bool) -> Text {
  (if starts_dark { "." } else { "#" }).repeat(picture[0].size)
}

// Returns the row that slips a stitch for each bit of a number.
fn nth_row(slips: Int, width: Int, yarn_is_dark: Bool) -> Text {
  var row = ""
  for at in 0..width {
    row.push(if ((slips >> at) & 1 == 1) == yarn_is_dark { '.' } else { '#' })
  }

  row
}

fn sits_on(row: Str, below: Str, yarn_is_dark: Bool) -> Bool {
  for at, symbol in row.bytes {
    if is_dark(symbol) != yarn_is_dark and symbol != below[at] { return false }
  }

  true
}

fn is_workable(wanted: Str, row: Str, yarn_is_dark: Bool, max_run: Int) -> Bool {
  var run = 0
  for place in 0..row.size + max_run {
    at = place % row.size
    if is_locked(wanted[at]) and is_dark(row[at]) != is_dark(wanted[at]) { return false }
    run = if is_dark(row[at]) == yarn_is_dark { 0 } else { run + 1 }
    if run > max_run { return false }
  }

  true
}
