// Rings for the tests of the searches.
import random
import ./row_search { Choices }
import ./stitches { Stitches, Width }

// Nearly every stitch is in contest. A few rows have to slip one, which their neighbors then may
// not.
pub fn contested_ring(seed: u64, width: Width, height: Int, hole_percent: Int) -> List<Choices> {
  var rng = random.new(seed), ring = List<Choices>()
  for _ in 0..height {
    var allowed: Stitches = 0
    for stitch in 0..width { allowed |= u16(rng.below(100) >= hole_percent) << stitch }
    ring.push(Choices { forced: 0, allowed })
  }

  for row in 0..height {
    if width == 1 or rng.below(8) > 0 { continue }
    ring[row].forced = ring[row].allowed & (u16(1) << rng.below(width))
    for other in [row + 1, row + height - 1] { ring[other % height].allowed &= ~ring[row].forced }
  }

  ring
}
