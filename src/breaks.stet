// The ways to break up one run of slipped stitches, so that no part of it is over the limit.
import ./one_row { RunRule, is_within, only }
import ./stitches {
  MaxRun, Stitches, Width, first_stitches, has, has_long_run, max_width, turn, whole_row,
}

part proofs/breaks

// A way to break up one long run, in which every knitted stitch is needed.
pub data Break {
  knits: Stitches,
  movable: Stitches,  // Each of these knits could be one stitch further left, and still do.
}

// Knitting these stitches of a run leaves no part of it over the limit.
pub spec fn is_break(rule: RunRule, run: Stitches, knits: Stitches) -> Bool {
  is_within(knits, run) and rule.allows(run & ~knits)
}

// A break with no knit to spare.
pub spec fn is_tight(rule: RunRule, run: Stitches, knits: Stitches) -> Bool {
  opaque
  is_break(rule, run, knits) and every stitch in 0..16 { not can_spare(rule, run, knits, stitch) }
}

// A tight break in which no restless knit could move left.
pub spec fn is_settled(rule: RunRule, run: Stitches, restless: Stitches, knits: Stitches) -> Bool {
  opaque
  is_tight(rule, run, knits) and every stitch in 0..16 {
    not (has(restless, stitch) and can_move(rule, run, knits, stitch))
  }
}

pub spec fn can_spare(rule: RunRule, run: Stitches, knits: Stitches, stitch: Int) -> Bool {
  has(knits, stitch) and rule.allows(run & ~(knits & ~only(stitch)))
}

pub spec fn can_move(rule: RunRule, run: Stitches, knits: Stitches, stitch: Int) -> Bool {
  has(knits, stitch) and rule.allows(run & ~moved_left(rule.width, knits, stitch))
}

pub spec fn can_all_move(rule: RunRule, run: Stitches, knits: Stitches, movable: Stitches) -> Bool {
  every stitch in 0..16 {
    not has(movable, stitch) or can_move(rule, run, knits, stitch)
  }
}

pub spec fn moved_left(width: Width, knits: Stitches, stitch: Int) -> Stitches {
  require 0 <= stitch < 16

  (knits & ~only(stitch)) | turn(only(stitch), 1, width)
}

// All of these are right, and no tight break is missing.
pub spec fn lists_breaks(rule: RunRule, run: Stitches, ways: [Break]) -> Bool {
  (every way in ways { is_right(rule, run, way) }) and every knits: Stitches {
    not is_tight(rule, run, knits) or any way in ways { way.knits == knits }
  }
}

pub spec fn is_right(rule: RunRule, run: Stitches, way: Break) -> Bool {
  opaque
  is_break(rule, run, way.knits) and can_all_move(rule, run, way.knits, way.movable)
}

spec fn lists_knits(rule: RunRule, run: Stitches, ways: [Stitches]) -> Bool {
  (every knits in ways { is_break(rule, run, knits) })
    and every knits: Stitches { not is_tight(rule, run, knits) or ways.has(knits) }
}

// Says that of each length of run, from 0 up.
spec fn lists_each_length(rule: RunRule, by_length: [List<Stitches>]) -> Bool {
  by_length.size <= rule.width + 1
    and every length, ways in by_length { lists_knits(rule, first_stitches(length), ways) }
}

pub fn run_index(start: Int, length: Int) -> Int {
  require 0 <= start <= max_width, 1 <= length <= max_width + 1

  (length - 1) * max_width + start
}

// A whole row has no start, so it's only listed at stitch 0.
pub spec fn is_run(width: Width, index: Int) -> Bool {
  0 <= index <= run_index(0, width) and index % max_width < width
}

pub spec fn run_at(width: Width, index: Int) -> Stitches {
  require is_run(width, index)

  turn(first_stitches(index / max_width + 1), index % max_width, width)
}

// The lists before `end` have the breaks of their runs.
pub spec fn lists_runs(rule: RunRule, breaks: [List<Break>], end: Int) -> Bool {
  breaks.size == rule.width * max_width and every index in 0..end {
    if is_run(rule.width, index) { lists_breaks(rule, run_at(rule.width, index), breaks[index]) }
  }
}

// Returns the breaks of every run, by `run_index`.
pub fn list_breaks(width: Width, max_run: MaxRun) -> List<List<Break>> {
  spec rule = RunRule { width, max_run }
  claim never panics
  claim lists_runs(rule, result, result.size)

  var breaks = List.filled(width * max_width, List<Break>())
  var by_length: List<List<Stitches>> = [[0]]
  proof legal_run_needs_no_knits(rule, 0)
  for length in 1..=width {
    invariant by_length.size == length and lists_each_length(rule, by_length)
    invariant lists_runs(rule, breaks, run_index(0, length))

    run = first_stitches(length)
    ways = list_knits(by_length, width, max_run)
    at_start =
      ways.map(knits => Break { knits, movable: movable_knits(run, knits, width, max_run) })
    prove every at, way in at_start { way.knits == ways[at] and is_right(rule, run, way) }
    prove lists_breaks(rule, run, at_start)
    for start in 0..if length == width { 1 } else { width } {
      invariant lists_runs(rule, breaks, run_index(start, length))

      turned = at_start.map(way => way.turned(start, width))
      proof turned_breaks(rule, run, at_start, start, turned)
      prove run_at(width, run_index(start, length)) == turn(run, start, width)
      breaks[run_index(start, length)] = turned
    }

    by_length.push(ways)
  }

  breaks
}

inline fn Break.turned(self, steps: Int, width: Width) -> Break {
  require 0 <= steps <= width

  Break { knits: turn(@knits, steps, width), movable: turn(@movable, steps, width) }
}

// Returns the knits for the next length of run that starts at stitch 0, given those for each
// shorter one. A long run has a first knit, and beyond it a shorter run.
fn list_knits(shorter: [List<Stitches>], width: Width, max_run: MaxRun) -> List<Stitches> {
  spec rule = RunRule { width, max_run }
  proved require 1 <= shorter.size <= width, lists_each_length(rule, shorter)
  claim never panics
  claim lists_knits(rule, first_stitches(shorter.size), result)

  length = shorter.size
  run = first_stitches(length)
  if not has_long_run(run, width, max_run) {
    proof legal_run_needs_no_knits(rule, run)
    return [0]
  }

  var ways = List<Stitches>()
  for first in 0..min(max_run + 1, length) {
    invariant every knits in ways { is_break(rule, run, knits) }

    // The tight breaks come in the order of their first knits.
    invariant has_tight_before(rule, run, ways, first)

    rests = shorter[rest_length(width, length, first)][..]
    for rest in rests {
      knits = joined(width, first, rest)
      proof rest_decides(rule, length, first, rest)
      proof first_is_needed(rule, length, knits, first)
      is_needed = has_long_run((run & ~knits) | (u16(1) << first), width, max_run)
      if is_needed and knits.trailing_zeros() == first { ways.push(knits) }
    }

    proof tight_has_tight_rest(rule, length, ways, first, rests)
  }

  proof tight_starts_early(rule, length, ways)
  ways
}

// A whole row has no ends, so there the shorter run goes on around to the first knit.
inline fn rest_length(width: Width, length: Int, first: Int) -> Int {
  if length == width { width - 1 } else { length - first - 1 }
}

inline fn joined(width: Width, first: Int, rest: Stitches) -> Stitches {
  require 0 <= first < width

  turn(rest, first + 1, width) | (u16(1) << first)
}

fn movable_knits(run: Stitches, knits: Stitches, width: Width, max_run: MaxRun) -> Stitches {
  spec rule = RunRule { width, max_run }
  proved require is_within(run, whole_row(width))
  claim never panics
  claim can_all_move(rule, run, knits, result)

  var found: Stitches = 0
  for stitch in 0..width {
    invariant can_all_move(rule, run, knits, found)

    if not has(knits, stitch) { continue }
    knit = u16(1) << stitch
    moved = (knits & ~knit) | turn(knit, 1, width)
    if not has_long_run(run & ~moved, width, max_run) { found |= knit }
  }

  found
}
