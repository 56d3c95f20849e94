// Writes a chart out row by row, for knitting flat in garter stitch.
import masks
import ./chart { Chart }
import ./foundation { Foundation }
import ./page { Numerals, Page, Piece, put }
import ./picture { Color }
import ./stitches { Stitches, Width, max_width, whole_row }

const advice = """
  k is knit and sl is slip. Slip purlwise, with the yarn in back on right-side (RS) rows and in
  front on wrong-side (WS) rows. Carry the resting yarn up the side.
  """

pub fn heading(chart: Chart, cast_on: Color?) -> Text {
  foundation = Foundation.under(chart, cast_on)
  stitches = chart.design.picture.width.with_noun("stitch", "stitches")
  var text = "With {foundation.cast_on.name}, cast on a multiple of {stitches}, "
    + "plus 2 for the edges. Knit one row (WS).\n"
  if foundation.ridge is some(yarn) {
    text.add("With {yarn.name}, knit two rows (RS, then WS), ")
    text.add("so that row 1 has {yarn.name} stitches to slip.\n")
  }

  "{text}{advice}\n\n"
}

pub fn ending(chart: Chart) -> Text {
  if chart.repeat is :once { return "" }
  "Repeat rows 1 to {2 * chart.slips.size} for the pattern.\n"
}

const row_label: Piece<4> = Piece.of("Row ")
const right_sides: [Piece<16>; 2] = [Piece.of(" (RS, dark): "), Piece.of(" (RS, light): ")]
const wrong_sides: [Piece<16>; 2] = [Piece.of(" (WS, dark): "), Piece.of(" (WS, light): ")]

// Writes each chart row across and back. It goes on from the bottom up until the page is full, and
// returns how many rows are then done.
pub simd fn write_rows(chart: Chart, done: Size, edit page: Page) -> Size {
  var numerals = Numerals.new(0)
  page.fill(done, chart.slips.size, (row, edit line) => {
    yarn = Int(chart.design.yarn(row))
    slips = chart.slips[row]
    var at = numerals.put(edit line, put(edit line, 0, row_label), 2 * row + 1)
    at = put(edit line, at, right_sides[yarn])
    if slips == 0 {
      at = put(edit line, at, plain_row)
      at = numerals.put(edit line, put(edit line, at, row_label), 2 * row + 2)
      return put(edit line, put(edit line, at, wrong_sides[yarn]), plain_row)
    }

    size = shortest_repeat(slips, chart.design.picture.width)
    at = put_repeat(edit line, at, slips & whole_row(size), size)
    at = numerals.put(edit line, put(edit line, at, row_label), 2 * row + 2)
    at = put(edit line, at, wrong_sides[yarn])
    put_repeat(edit line, at, slips.reverse_bits() >> (max_width - size), size)
  })
}

// A row may repeat sooner than the picture does, which makes it easier to remember. The shortest
// turn that brings it back to itself always divides the width.
inline fn shortest_repeat(slips: Stitches, width: Width) -> Width {
  turned = (u32(slips) | (u32(slips) << width)) >> 1
  whole = u32(whole_row(width))
  masks.bitmask_x16(more => (turned >> more) & whole == u32(slips)).trailing_zeros() + 1
}

// The edge stitches are always knitted, so that the yarn reaches both sides of the fabric.
const plain_row: Piece<8> = Piece.of("knit.\n")
const opening: Piece<8> = Piece.of("k1, *")
const closing: Piece<48> = Piece.of("; repeat from * to the last stitch, k1.\n")

// Writes a repeat from its bit 0 up. A step is some stitches that are all worked the same way, and
// they come in three parts: the steps that end in the first eight stitches, the next, and the rest.
inline fn put_repeat(edit line: [u8], start: Int, slips: Stitches, size: Width) -> Int {
  ends = u32(slips ^ (slips >> 1)) | (u32(1) << (size - 1))
  done = (ends & 0xff).bit_width()
  later_ends = ends >> done
  count = (later_ends & (0 -% later_ends)).bit_width()
  is_slipped = (u32(slips) >> done) & 1

  var at = put(edit line, start, opening)
  at = put(edit line, at, short_steps[(u32(slips & 1) << 8) | (ends & 0xff)])
  at = put(edit line, at, single_steps[2 * count + is_slipped])
  at = put(edit line, at, short_steps[((is_slipped ^ 1) << 8) | (later_ends >> count)])
  put(edit line, at - separator.size, closing)
}

const separator = ", "

fn step_text(is_slipped: Bool, count: Int) -> Text {
  if count == 0 { "" } else { "{if is_slipped { "sl" } else { "k" }}{count}{separator}" }
}

const single_steps: List<Piece<8>> =
  List.filled_by(2 * (max_width + 1), index => Piece.of(step_text(index % 2 == 1, index / 2)))

// An index has a bit for each of eight stitches that ends a step, and above them whether the first
// step is slipped.
const short_steps: List<Piece<48>> = List.filled_by(512, index => {
  var text = "", is_slipped = index >= 256, start = 0
  for stitch in 0..8 {
    if (index >> stitch) & 1 == 0 { continue }
    text.add(step_text(is_slipped, stitch + 1 - start))
    (is_slipped, start) = (not is_slipped, stitch + 1)
  }

  Piece.of(text)
})
