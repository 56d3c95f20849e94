// A mosaic chart, and the rules that make one legal.
//
// The two yarns take turns, a chart row each. A row knits the stitches that show its own yarn, and
// slips the rest. Beneath row 0 is a plain foundation in the other yarn, which counts as row -1.
// Its color only matters where row 0 slips a stitch.
import ./picture { Color, Picture }
import ./stitches { MaxRun, Stitches, exceeds_run, has, has_long_run, whole_row }

part proofs/chart

// A picture, and the choices that decide which of its stitches are slipped and how many may be.
pub data Design { picture: Picture, first_yarn: Color, max_run: MaxRun }

pub inline fn Design.yarn(self, row: Int) -> Color {
  if row % 2 == 0 { @first_yarn } else { @first_yarn.other() }
}

// Returns the stitches that a row would have to slip to match the picture.
pub inline fn Design.wanted_slips(self, row: Int) -> Stitches {
  require 0 <= row < @picture.rows.size

  // This is `@yarn(row) is :dark`, in a form that the loops over all rows can use in vectors.
  is_dark_yarn = (u16.wrap(row) ^ u16(@first_yarn is :dark)) & 1
  whole_row(@picture.width) & (@picture.rows[row].dark ^ (0 -% is_dark_yarn))
}

// What comes after a chart's top row.
pub type Repeat =
  | once     // Nothing does.
  | upward   // The bottom row does.
  | doubled  // The same, and the design's picture is two copies of the one that was typed.

// Only `Chart.of` makes one, so every chart is legal.
pub type Chart {
  pub readonly design: Design,
  pub readonly slips: List<Stitches>,
  pub readonly repeat: Repeat,
}
  claim can_knit(@design, @slips, @repeat), stays_in_width(@design, @slips)

pub fn Chart.of(take design: Design, take slips: List<Stitches>, repeat: Repeat = :once) -> Chart? {
  claim never panics
  claim (result is not none) == (can_knit(design, slips, repeat) and stays_in_width(design, slips))
  claim if result is some(chart) {
    chart.design == design and chart.slips == slips and chart.repeat == repeat
  }

  if slips.size != design.picture.rows.size { return none }
  if not is_legal(design, slips) { return none }
  can_repeat = slips.size % 2 == 0 and slips[0] & slips[slips.size - 1] == 0
  if repeat is not :once and not can_repeat { return none }
  Chart { design, slips, repeat }
}

pub fn Chart.color(self, row: Int, stitch: Int) -> Color {
  require 0 <= row < @slips.size
  claim result == shown(@design, @slips, row, stitch)

  yarn = @design.yarn(row)
  if has(@slips[row], stitch) { yarn.other() } else { yarn }
}

// Returns the stitches of a row that differ from the picture.
pub inline fn Chart.changes(self, row: Int) -> Stitches {
  require 0 <= row < @slips.size
  claim every stitch in 0..@design.picture.width {
    has(result, stitch) == (shown(@design, @slips, row, stitch) != drawn(@design, row, stitch))
  }

  @slips[row] ^ @design.wanted_slips(row)
}

pub simd fn Chart.change_count(self) -> Int {
  claim never panics
  claim result == distance(@design, @slips)

  var count = 0
  for row in 0..@slips.size {
    invariant count == distance_below(@design, @slips, row), count <= 16 * row

    proof distance_by_masks(@design, @slips, row)
    count += @changes(row).count_ones()
  }

  count
}

simd fn is_legal(design: Design, slips: [Stitches]) -> Bool {
  require slips.size == design.picture.rows.size
  claim never panics
  claim result == (is_chart(design, slips) and stays_in_width(design, slips))

  var found = faults(design, slips, 0, 0)
  for row in 1..slips.size {
    invariant (found == 0) == every done in 0..row { is_faultless(design, slips, done) }

    found |= faults(design, slips, row, slips[row - 1])
  }

  found == 0
}

// Returns 0 if a row is legal. It has no branches, so that many rows can be checked at once.
inline fn faults(design: Design, slips: [Stitches], row: Int, below: Stitches) -> u16 {
  require 0 <= row < slips.size, slips.size == design.picture.rows.size
  proved require below == if row == 0 { 0 } else { slips[row - 1] }
  claim (result == 0) == is_faultless(design, slips, row)

  proof rules_by_masks(design, slips, row)
  width = design.picture.width
  (slips[row] & ~whole_row(width))
    | (slips[row] & below)
    | u16(has_long_run(slips[row], width, design.max_run))
    | ((slips[row] ^ design.wanted_slips(row)) & design.picture.rows[row].locked)
}

spec fn is_faultless(design: Design, slips: [Stitches], row: Int) -> Bool {
  follows_rules(design, slips, row) and slips[row] & ~whole_row(design.picture.width) == 0
}

pub spec fn is_chart(design: Design, slips: [Stitches]) -> Bool {
  slips.size == design.picture.rows.size
    and every row in 0..slips.size { follows_rules(design, slips, row) }
}

pub spec fn can_knit(design: Design, slips: [Stitches], repeat: Repeat) -> Bool {
  is_chart(design, slips) and (repeat is :once or joins_up(design, slips))
}

// The bottom row can be worked straight after the top row. It takes the other yarn, and each stitch
// that it slips has its own color there.
pub spec fn joins_up(design: Design, slips: [Stitches]) -> Bool {
  top = slips.size - 1
  top >= 0 and design.yarn(top) != design.yarn(0) and every stitch in 0..design.picture.width {
    not has(slips[0], stitch)
      or shown(design, slips, 0, stitch) == shown(design, slips, top, stitch)
  }
}

pub spec fn stays_in_width(design: Design, slips: [Stitches]) -> Bool {
  every row in slips { row & ~whole_row(design.picture.width) == 0 }
}

// The spec's rules for one row, in terms of the colors that a knitter sees.
pub spec fn follows_rules(design: Design, slips: [Stitches], row: Int) -> Bool {
  0 <= row < slips.size
    and row < design.picture.rows.size
    and not exceeds_run(slips[row], design.picture.width, design.max_run)
    and every stitch in 0..design.picture.width {
      color = shown(design, slips, row, stitch)
      (not has(slips[row], stitch) or color == shown(design, slips, row - 1, stitch))
        and (not has(design.picture.rows[row].locked, stitch)
          or color == drawn(design, row, stitch))
    }
}

pub spec fn shown(design: Design, slips: [Stitches], row: Int, stitch: Int) -> Color {
  is_slipped = 0 <= row < slips.size and has(slips[row], stitch)
  if (row % 2 == 0) != is_slipped { design.first_yarn } else { design.first_yarn.other() }
}

pub spec fn drawn(design: Design, row: Int, stitch: Int) -> Color {
  rows = design.picture.rows
  if 0 <= row < rows.size and has(rows[row].dark, stitch) { :dark } else { :light }
}

pub spec fn is_changed(design: Design, slips: [Stitches], row: Int, stitch: Int) -> Bool {
  shown(design, slips, row, stitch) != drawn(design, row, stitch)
}

// How many stitches differ from the picture.
pub spec fn distance(design: Design, slips: [Stitches]) -> Int {
  distance_below(design, slips, design.picture.rows.size)
}

pub spec fn distance_below(design: Design, slips: [Stitches], end: Int) -> Int {
  opaque

  decreases end
  claim end > 0 or result == 0

  if end <= 0 { return 0 }
  distance_below(design, slips, end - 1) + range_list(0, design.picture.width)
    .count(stitch => is_changed(design, slips, end - 1, stitch))
}

// A scarf works a chart's rows again and again, up to any height. If the chart joins up, the whole
// scarf is legal, and as its yarns take turns, each row gets the one that the chart gave it.
pub proof fn repeats_for_ever(
  design: Design,
  slips: [Stitches],
  scarf: Design,
  worked: [Stitches],
) {
  spec height = slips.size

  require is_chart(design, slips), joins_up(design, slips)
  require scarf == Design { ..design, picture: scarf.picture }
  require scarf.picture.width == design.picture.width, worked.size == scarf.picture.rows.size
  require every row in 0..worked.size {
    worked[row] == slips[row % height]
      and scarf.picture.rows[row] == design.picture.rows[row % height]
  }

  claim is_chart(scarf, worked)
  claim every row in 0..worked.size { scarf.yarn(row) == design.yarn(row % height) }

  join_by_masks(design, slips)
  prove every row in 0..worked.size {
    follows_rules(scarf, worked, row) and scarf.yarn(row) == design.yarn(row % height)
  } by {
    place_in_repeat(row, height)
    prove scarf.wanted_slips(row) == design.wanted_slips(row % height)
    rules_by_masks(design, slips, row % height)
  }
}
