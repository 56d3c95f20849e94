// Sets of stitches in one row, as bit masks.

pub const max_width = 16

// The number of stitches in one repeat.
pub type Width = Int where 1 <= it <= max_width

// Bit 0 is the rightmost stitch, which a knitter works first and calls stitch 1.
pub type Stitches = u16

pub fn has(set: Stitches, stitch: Int) -> Bool {
  0 <= stitch < max_width and (set >> stitch) & 1 == 1
}

pub fn whole_row(width: Width) -> Stitches {
  claim every stitch in 0..16 { has(result, stitch) == (stitch < width) } by bits

  u16(0xffff) >> (max_width - width)
}
