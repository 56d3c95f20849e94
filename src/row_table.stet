// What the limit on runs costs one row, whatever is above and below it.
//
// Its main part is a subset minimum table, with the best legal subset of every mask.
import masks
import ./breaks { list_breaks, run_index }
import ./one_row { Limit }
import ./stitches {
  MaxRun, Stitches, Width, first_stitches, has_long_run, max_width, turn, whole_row,
}

// A mask in the low half, and a cost in the high half. So the lesser of two offers is the cheaper,
// or else the lower mask, which makes the changes in a plain area line up.
pub type Offer = u32

pub const unit_cost: Offer = 1 << max_width

pub fn mask_of(offer: Offer) -> Stitches { u16(offer % unit_cost) }

// A mask costs one for each stitch that it doesn't slip. A search only slips stitches that the
// picture wants slipped, so that's the row's changes plus a constant.
pub fn offer_of(slips: Stitches) -> Offer { u32((~slips).count_ones()) * unit_cost + slips }

pub type RowTable {
  pub readonly width: Width,
  pub readonly max_run: MaxRun,
  best: List<Offer>,  // by mask

  // The breaks of every run, with padding so that a whole block can be read from any of them.
  knits: List<Stitches>,
  movable: List<Stitches>,
  starts: List<u32>,  // by `run_index`
}
  claim has_best_subsets(Limit { width: @width, max_run: @max_run }, @best, @width)

pub spec fn RowTable.limit(self) -> Limit { Limit { width: @width, max_run: @max_run } }

// Each mask has the best offer that comes of knitting some of its first `count` stitches.
spec fn has_best_subsets(limit: Limit, best: [Offer], count: Int) -> Bool {
  0 <= count <= limit.width
    and best.size == Int(whole_row(limit.width)) + 1
    and every mask in 0..best.size { best[mask] == limit.best_by_knitting(0, u16(mask), count) }
}

const block_size = 64

pub fn RowTable.new(width: Width, max_run: MaxRun) -> RowTable {
  claim result.width == width and result.max_run == max_run

  var knits = List<Stitches>(), movable = List<Stitches>(), starts: List<u32> = [0]
  for ways in list_breaks(width, max_run) {
    for way in ways {
      knits.push(way.knits)
      movable.push(way.movable)
    }

    starts.push(u32(knits.size))
  }

  knits.grow_by(block_size, 0)
  movable.grow_by(block_size, 0)
  RowTable { width, max_run, best: best_subsets(width, max_run), knits, movable, starts }
}

// Returns the best legal mask among a set's subsets.
pub inline fn RowTable.best_within(self, allowed: Stitches) -> Offer {
  claim result == @limit().best(0, allowed)

  @best[allowed]
}

// The same, for masks that slip all that's forced, which has to be legal itself.
pub inline fn RowTable.best_between(self, forced: Stitches, allowed: Stitches) -> Offer {
  best = @best[allowed]
  if forced & ~mask_of(best) == 0 { best } else { @restore(forced, allowed) }
}

// Breaks each run another way, if its best break knits a stitch that's forced.
simd fn RowTable.restore(self, forced: Stitches, allowed: Stitches) -> Offer {
  var slips = mask_of(@best[allowed])
  while forced & ~slips != 0 {
    run = @run_around(allowed, (forced & ~slips).trailing_zeros())
    var best = u32.max_value()
    @each_break(run, forced, 0, knits => { best = min(best, offer_of(run.stitches & ~knits)) })
    if best == u32.max_value() { panic("slipping only what's forced is legal") }
    slips = (slips & ~run.stitches) | mask_of(best)
  }

  offer_of(slips)
}

// Slipped stitches that are together, perhaps across the repeat.
pub type Run { pub readonly stitches: Stitches, index: Int }

// Returns the run that a slipped stitch belongs to.
pub inline fn RowTable.run_around(self, slips: Stitches, stitch: Int) -> Run {
  if slips == whole_row(@width) { return Run { stitches: slips, index: run_index(0, @width) } }

  // Turned like this, the row starts with the end of the run, and ends with the start of it.
  turned = turn(slips, @width - stitch, @width)
  before = (~(turned <<% (max_width - @width))).leading_zeros()
  length = before + (~turned).trailing_zeros()
  start = stitch - before + @width * Int(stitch < before)
  Run { stitches: turn(first_stitches(length), start, @width), index: run_index(start, length) }
}

// Visits the knits of each way to break up a run that keeps what's forced, unless it has a knit in
// `restless` that could move left.
pub inline fn RowTable.each_break(
  self,
  run: Run,
  forced: Stitches,
  restless: Stitches,
  visit: fn(Stitches),
) {
  end = Int(@starts[run.index + 1])
  for at in Int(@starts[run.index])..end by block_size {
    knits = @knits[at..at + block_size]
    movable = @movable[at..at + block_size]
    var found = masks.bitmask_x64(k => (knits[k] & forced) | (movable[k] & restless) == 0)
    found &= u64.max_value() >> max(at + block_size - end, 0)
    while found != 0 {
      visit(knits[masks.first_set_bit(found)])
      found = masks.clear_first_set_bit(found)
    }
  }
}

simd fn best_subsets(width: Width, max_run: MaxRun) -> List<Offer> {
  spec limit = Limit { width, max_run }
  claim never panics
  claim has_best_subsets(limit, result, width)

  var best = List.filled(1 << width, u32(0))
  for mask, edit offer in best {
    invariant every done in 0..mask { best[done] == limit.best_by_knitting(0, u16(done), 0) }

    offer = offer_of(if has_long_run(u16(mask), width, max_run) { 0 } else { u16(mask) })
  }

  // Pass each mask's offer on to all of its supersets, one stitch at a time.
  for stitch in 0..width {
    invariant has_best_subsets(limit, best, stitch)

    pass_on(edit best, width, stitch)
  }

  best
}

// Gives each mask that has a stitch the offer of the mask without it, if that's better.
inline fn pass_on(edit best: [Offer], width: Width, stitch: Int) {
  proved require 0 <= stitch < width, best.size == Int(whole_row(width)) + 1
  claim never panics
  claim every mask in 0..best.size { best[mask] == passed_on(old best, u16(mask), stitch) }

  bit = 1 << stitch
  for start in 0..best.size by 2 * bit {
    invariant start & (2 * bit - 1) == 0
    invariant every mask in 0..min(start, best.size) {
      best[mask] == passed_on(old best, u16(mask), stitch)
    }

    invariant every mask in start..best.size { best[mask] == (old best)[mask] }

    prove start + 2 * bit <= best.size
    prove every mask in start..start + 2 * bit {
      u16(mask) & ~(u16(1) << stitch) == if mask < start + bit { mask } else { mask - bit }
    }

    lower(edit best[start + bit..start + 2 * bit], best[start..start + bit])
  }
}

spec fn passed_on(best: [Offer], mask: Stitches, stitch: Int) -> Offer {
  require mask < best.size, 0 <= stitch < max_width

  min(best[mask], best[mask & ~(u16(1) << stitch)])
}

inline fn lower(edit offers: [Offer], others: [Offer]) {
  require offers.size == others.size
  claim every index in 0..offers.size { offers[index] == min((old offers)[index], others[index]) }

  for index in 0..offers.size { offers[index] = min(offers[index], others[index]) }
}
