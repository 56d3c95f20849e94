// Rings for the tests of the searches, and the masks that their rows can have.
import random
import ./row_search { Choices }
import ./stitches { MaxRun, Stitches, Width, has_long_run }

// A row may slip any stitch but its holes, so with few holes nearly every stitch is in contest.
// Some rows have to slip one, which their neighbors then may not.
pub fn random_ring(
  seed: u64,
  width: Width,
  height: Int,
  hole_percent: Int,
  forced_one_in: Int = 8,
) -> List<Choices> {
  var rng = random.new(seed), ring = List<Choices>()
  for _ in 0..height {
    var allowed: Stitches = 0
    for stitch in 0..width { allowed |= u16(rng.below(100) >= hole_percent) << stitch }
    ring.push(Choices { forced: 0, allowed })
  }

  for row in 0..height {
    if width == 1 or rng.below(forced_one_in) > 0 { continue }
    ring[row].forced = ring[row].allowed & (u16(1) << rng.below(width))
    for other in [row + 1, row + height - 1] { ring[other % height].allowed &= ~ring[row].forced }
  }

  ring
}

pub fn masks_of(choices: Choices, width: Width, max_run: MaxRun) -> List<Stitches> {
  List.filled_by(1 << width, mask => u16(mask)).filter(mask => {
    mask & ~choices.allowed == 0
      and choices.forced & ~mask == 0
      and not has_long_run(mask, width, max_run)
  })
}
