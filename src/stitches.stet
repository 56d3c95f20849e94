// Sets of stitches in one row, as bit masks.

pub const max_width = 16

// The number of stitches in one repeat.
pub type Width = Int where 1 <= it <= max_width

// The most stitches that may be slipped together. One more than 15 would be a whole row.
pub type MaxRun = Int where 0 <= it < max_width

// Bit 0 is the rightmost stitch, which a knitter works first and calls stitch 1.
pub type Stitches = u16

pub fn has(set: Stitches, stitch: Int) -> Bool {
  0 <= stitch < max_width and (set >> stitch) & 1 == 1
}

// The rules are worded with `has`, so a slip in it would change them along with the code.
claim every set: Stitches {
  every stitch in 0..16 { has(set, stitch) == (set & (u16(1) << stitch) != 0) }
} by bits

pub fn whole_row(width: Width) -> Stitches {
  claim every stitch in 0..16 { has(result, stitch) == (stitch < width) } by bits

  u16(0xffff) >> (max_width - width)
}

// Tests whether the set has more than max_run stitches together, when the row is repeated sideways.
pub inline fn has_long_run(set: Stitches, width: Width, max_run: MaxRun) -> Bool {
  claim result == exceeds_run(set, width, max_run) by bits

  // A run as long as the row never ends, so there's no need to look further than that.
  too_many = min(max_run + 1, width)

  // These are the starts of runs of `length`, which doubles at each step until it's too many.
  once = u32(set & whole_row(width))
  var starts = once | (once << width), length = 1
  for _ in 0..4 {
    step = min(length, too_many - length)
    starts &= starts >> step
    length += step
  }

  starts != 0
}

// The rule about runs, a stitch at a time.
pub spec fn exceeds_run(set: Stitches, width: Width, max_run: MaxRun) -> Bool {
  any start in 0..16 {
    start < width and every step in 0..16 { step > max_run or has(set, (start + step) % width) }
  }
}

// Moves each stitch to the left, around the repeat.
pub inline fn turn(set: Stitches, steps: Int, width: Width) -> Stitches {
  require 0 <= steps <= width

  moved = u32(set) << steps
  u16((moved | (moved >> width)) & whole_row(width))
}

pub inline fn first_stitches(count: Int) -> Stitches {
  require 0 <= count <= max_width

  u16((1 << count) - 1)
}
