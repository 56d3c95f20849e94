// The ways to break up one run of slipped stitches, so that no part of it is over the limit.
import ./stitches { MaxRun, Stitches, Width, first_stitches, has, has_long_run, max_width, turn }

// A way to break up one long run, in which every knitted stitch is needed.
pub data Break {
  knits: Stitches,
  movable: Stitches,  // Each of these knits could be one stitch further left, and still do.
}

pub fn run_index(start: Int, length: Int) -> Int { (length - 1) * max_width + start }

// Returns the breaks of every run, by `run_index`.
pub fn list_breaks(width: Width, max_run: MaxRun) -> List<List<Break>> {
  var breaks = List.filled(width * max_width, List<Break>())
  var by_length: List<List<Stitches>> = [[0]]
  for length in 1..=width {
    run = first_stitches(length)
    ways = list_knits(by_length, width, max_run)
    at_start =
      ways.map(knits => Break { knits, movable: movable_knits(run, knits, width, max_run) })
    for start in 0..if length == width { 1 } else { width } {
      breaks[run_index(start, length)] = at_start.map(way => Break {
        knits: turn(way.knits, start, width),
        movable: turn(way.movable, start, width),
      })
    }

    by_length.push(ways)
  }

  breaks
}

// Returns the knits for the next length of run that starts at stitch 0, given those for each
// shorter one. A long run has a first knit, and beyond it a shorter run.
fn list_knits(shorter: [List<Stitches>], width: Width, max_run: MaxRun) -> List<Stitches> {
  length = shorter.size
  run = first_stitches(length)
  if not has_long_run(run, width, max_run) { return [0] }

  var ways = List<Stitches>()
  for first in 0..min(max_run + 1, length) {
    // A whole row has no ends, so there the shorter run goes on around to the first knit.
    for rest in shorter[if length == width { width - 1 } else { length - first - 1 }] {
      knits = turn(rest, first + 1, width) | (u16(1) << first)
      is_needed = has_long_run((run & ~knits) | (u16(1) << first), width, max_run)
      if is_needed and knits.trailing_zeros() == first { ways.push(knits) }
    }
  }

  ways
}

fn movable_knits(run: Stitches, knits: Stitches, width: Width, max_run: MaxRun) -> Stitches {
  var found: Stitches = 0
  for stitch in 0..width {
    if not has(knits, stitch) { continue }
    knit = u16(1) << stitch
    moved = (knits & ~knit) | turn(knit, 1, width)
    if not has_long_run(run & ~moved, width, max_run) { found |= knit }
  }

  found
}
