// What the limit on runs costs one row, whatever is above and below it.
//
// Its main part is a subset minimum table, with the best legal subset of every mask.
import masks
import ./breaks {
  Break, is_break, is_right, is_run, is_settled, is_tight, list_breaks, run_at, run_index,
}
import ./one_row { RunRule, best_is_least, is_apart, is_within }
import ./stitches {
  MaxRun, Stitches, Width, first_stitches, has, has_long_run, max_width, turn, whole_row,
}

part proofs/row_table

// A mask in the low half, and a cost in the high half. So the lesser of two offers is the cheaper,
// or else the lower mask, which makes the changes in a plain area line up.
pub type Offer = u32

pub const unit_cost: Offer = 1 << max_width

pub fn mask_of(offer: Offer) -> Stitches { u16(offer % unit_cost) }

// A mask costs one for each stitch that it doesn't slip. A search only slips stitches that the
// picture wants slipped, so that's the row's changes plus a constant.
pub fn offer_of(slips: Stitches) -> Offer { u32((~slips).count_ones()) * unit_cost + slips }

pub type RowTable {
  pub readonly width: Width,
  pub readonly max_run: MaxRun,
  best: List<Offer>,  // by mask

  // The breaks of every run, with padding so that a whole block can be read from any of them.
  knits: List<Stitches>,
  movable: List<Stitches>,
  starts: List<Size>,  // by `run_index`
}
  claim has_best_subsets(RunRule { width: @width, max_run: @max_run }, @best, @width)
  claim has_all_breaks(RunRule { width: @width, max_run: @max_run }, @knits, @movable, @starts)

pub spec fn RowTable.rule(self) -> RunRule { RunRule { width: @width, max_run: @max_run } }

// Each mask has the best offer that comes of knitting some of its first `count` stitches.
spec fn has_best_subsets(rule: RunRule, best: [Offer], count: Int) -> Bool {
  0 <= count <= rule.width
    and best.size == Int(whole_row(rule.width)) + 1
    and every mask in 0..best.size { best[mask] == rule.best_by_knitting(0, u16(mask), count) }
}

spec fn has_all_breaks(
  rule: RunRule,
  knits: [Stitches],
  movable: [Stitches],
  starts: [Size],
) -> Bool {
  knits.size == movable.size
    and starts.size == rule.width * max_width + 1
    and (every start in starts { start + block_size <= knits.size })
    and every index in 0..rule.width * max_width {
      if is_run(rule.width, index) {
        run = run_at(rule.width, index)
        has_breaks(rule, run, knits, movable, starts[index], starts[index + 1])
      }
    }
}

// The ways from `start` to `end` are right for a run, and no tight break is missing.
spec fn has_breaks(
  rule: RunRule,
  run: Stitches,
  knits: [Stitches],
  movable: [Stitches],
  start: Size,
  end: Size,
) -> Bool {
  opaque
  end <= knits.size
    and end <= movable.size
    and (every at in start..end {
      is_right(rule, run, Break { knits: knits[at], movable: movable[at] })
    })
    and every tight: Stitches {
      not is_tight(rule, run, tight) or any at in start..end { knits[at] == tight }
    }
}

const block_size = 64

pub fn RowTable.new(width: Width, max_run: MaxRun) -> RowTable {
  claim never panics
  claim terminates
  claim result.width == width and result.max_run == max_run

  breaks = list_breaks(width, max_run)
  var knits = List<Stitches>(), movable = List<Stitches>(), starts: List<Size> = [0]
  for index, ways in breaks {
    for at, way in ways {
      invariant is_laid_out(breaks, index, knits, movable, starts)
      invariant knits.size == starts[index] + at
      invariant every done in 0..at { is_stored(ways[done], knits, movable, starts[index] + done) }

      knits.push(way.knits)
      movable.push(way.movable)
    }

    starts.push(knits.size)
  }

  knits.grow_by(block_size, 0)
  movable.grow_by(block_size, 0)
  proof layout_has_all_breaks(RunRule { width, max_run }, breaks, knits, movable, starts)
  RowTable { width, max_run, best: best_subsets(width, max_run), knits, movable, starts }
}

// Returns the best legal mask among a set's subsets.
pub inline fn RowTable.best_within(self, allowed: Stitches) -> Offer {
  proved require is_within(allowed, whole_row(@width))
  claim never panics
  claim result == @rule().best(0, allowed)

  @best[allowed]
}

// The same, for masks that slip all that's forced, which has to be legal itself.
pub inline fn RowTable.best_between(self, forced: Stitches, allowed: Stitches) -> Offer {
  proved require @rule().has_room(forced, allowed)
  claim never panics
  claim terminates
  claim result == @rule().best(forced, allowed)

  best = @best_within(allowed)
  proof best_keeps_what_it_slips(@rule(), forced, allowed)
  if forced & ~mask_of(best) == 0 { best } else { @restore(forced, allowed) }
}

// Breaks each run another way, if its best break knits a stitch that's forced.
simd fn RowTable.restore(self, forced: Stitches, allowed: Stitches) -> Offer {
  spec rule = @rule()
  proved require rule.has_room(forced, allowed)
  claim never panics
  claim terminates
  claim result == rule.best(forced, allowed)

  var slips = mask_of(@best_within(allowed))
  proof best_keeps_what_it_slips(rule, forced, allowed)
  while forced & ~slips != 0 {
    invariant is_best_so_far(rule, forced, allowed, slips)
    decreases forced & ~slips

    run = @run_around(allowed, (forced & ~slips).trailing_zeros())
    proof run_has_room(rule, forced, allowed, run.stitches)
    best = @best_of_run(run, forced)
    proof best_run_keeps_it_best(rule, forced, allowed, slips, run.stitches)
    slips = (slips & ~run.stitches) | mask_of(best)
  }

  offer_of(slips)
}

inline fn RowTable.best_of_run(self, run: Run, forced: Stitches) -> Offer {
  spec rule = @rule()
  spec wanted = rule.best(forced & run.stitches, run.stitches)
  proved require @has_run(run), rule.has_room(forced & run.stitches, run.stitches)
  claim never panics
  claim terminates
  claim result == wanted

  var best = u32.max_value(), cursor = @breaks_of(run, forced, 0)
  proof best_is_tight(rule, forced, run.stitches)
  while @next_break(edit cursor) is some(knits) {
    invariant @can_read(cursor), cursor.run == run, cursor.forced == forced, best >= wanted
    invariant best == wanted or @is_coming(cursor, run.stitches & ~mask_of(wanted))
    decreases cursor.left()

    proof best_is_least(rule, forced & run.stitches, run.stitches, run.stitches & ~knits)
    best = min(best, offer_of(run.stitches & ~knits))
  }

  best
}

// Slipped stitches that are together, perhaps across the repeat.
pub type Run { pub readonly stitches: Stitches, index: Int }

pub spec fn RowTable.has_run(self, run: Run) -> Bool {
  is_run(@width, run.index) and run.stitches == run_at(@width, run.index)
}

// Returns the run that a slipped stitch belongs to.
pub inline fn RowTable.run_around(self, slips: Stitches, stitch: Int) -> Run {
  proved require is_within(slips, whole_row(@width)), has(slips, stitch)
  claim never panics
  claim @has_run(result), has(result.stitches, stitch), is_within(result.stitches, slips)
  claim is_apart(@width, result.stitches, slips & ~result.stitches)

  if slips == whole_row(@width) { return Run { stitches: slips, index: run_index(0, @width) } }

  // Turned like this, the row starts with the end of the run, and ends with the start of it.
  turned = turn(slips, @width - stitch, @width)
  before = (~(turned <<% (max_width - @width))).leading_zeros()
  length = before + (~turned).trailing_zeros()
  start = stitch - before + @width * Int(stitch < before)
  prove 0 <= start < @width and 1 <= length < @width by bits
  spec found = turn(first_stitches(length), start, @width)
  prove has(found, stitch) and is_within(found, slips) by bits
  prove is_apart(@width, found, slips & ~found) by bits
  Run { stitches: turn(first_stitches(length), start, @width), index: run_index(start, length) }
}

// Goes through the ways to break up a run that keep what's forced, a block at a time. It skips
// those with a knit in `restless` that could move left.
pub type Cursor {
  pub readonly run: Run,
  pub readonly forced: Stitches,
  restless: Stitches,
  next: Size,  // where the next block starts
  end: Size,
  found: u64,  // the ways in the last block that are still to come
}

pub spec fn RowTable.can_read(self, cursor: Cursor) -> Bool {
  opaque
  @has_run(cursor.run)
    and @starts[cursor.run.index] <= cursor.next
    and cursor.end == @starts[cursor.run.index + 1]
    and every lane in 0..block_size {
      at = cursor.next - block_size + lane
      if has_bit(cursor.found, lane) {
        @starts[cursor.run.index] <= at < cursor.end and @suits(cursor, at)
      }
    }
}

spec fn RowTable.suits(self, cursor: Cursor, at: Int) -> Bool {
  0 <= at < @knits.size and @knits[at] & cursor.forced == 0 and @movable[at] & cursor.restless == 0
}

spec fn RowTable.awaits(self, cursor: Cursor, at: Int) -> Bool {
  at < cursor.end
    and @suits(cursor, at)
    and (at >= cursor.next or has_bit(cursor.found, at - cursor.next + block_size))
}

pub spec fn RowTable.is_coming(self, cursor: Cursor, knits: Stitches) -> Bool {
  opaque
  any at in 0..@knits.size { @knits[at] == knits and @awaits(cursor, at) }
}

// This shrinks as the cursor moves on.
pub spec fn Cursor.left(self) -> Int { (max(@end + block_size - @next, 0) << 64) + @found }

pub inline fn RowTable.breaks_of(self, run: Run, forced: Stitches, restless: Stitches) -> Cursor {
  proved require @has_run(run)
  claim never panics
  claim @can_read(result), result.run == run, result.forced == forced
  claim every knits: Stitches {
    if is_settled(@rule(), run.stitches, restless, knits) and knits & forced == 0 {
      @is_coming(result, knits)
    }
  } by {
    settled_is_coming(self, result, knits)
  }

  Cursor { run, forced, restless, next: @starts[run.index], end: @starts[run.index + 1], found: 0 }
}

// Returns the knits of the next way.
pub inline fn RowTable.next_break(self, edit cursor: Cursor) -> Stitches? {
  proved require @can_read(cursor)
  claim never panics
  claim terminates
  claim @can_read(cursor), cursor.run == old cursor.run, cursor.forced == old cursor.forced
  claim if result is some(knits) {
    is_break(@rule(), cursor.run.stitches, knits)
      and knits & cursor.forced == 0
      and cursor.left() < (old cursor).left()
  }

  claim every knits: Stitches {
    if @is_coming(old cursor, knits) {
      result is some(given) and (given == knits or @is_coming(cursor, knits))
    }
  }

  while cursor.found == 0 {
    invariant @can_read(cursor), cursor.left() <= (old cursor).left()
    invariant every at in 0..@knits.size { @awaits(cursor, at) == @awaits(old cursor, at) }

    if cursor.next >= cursor.end { return none }
    cursor.found = @next_block(cursor)
    cursor.next += block_size
  }

  at = cursor.next - block_size + masks.first_set_bit(cursor.found)
  cursor.found = masks.clear_first_set_bit(cursor.found)
  prove every other in 0..@knits.size {
    other == at or @awaits(cursor, other) == @awaits(old cursor, other)
  }

  proof listed_is_break(self, cursor.run, at)
  @knits[at]
}

inline fn RowTable.next_block(self, cursor: Cursor) -> u64 {
  proved require cursor.next < cursor.end <= @knits.size - block_size
  claim never panics
  claim every lane in 0..block_size {
    has_bit(result, lane)
      == (cursor.next + lane < cursor.end and @suits(cursor, cursor.next + lane))
  }

  knits = @knits[cursor.next..cursor.next + block_size]
  movable = @movable[cursor.next..cursor.next + block_size]
  found = masks.bitmask_x64(k => (knits[k] & cursor.forced) | (movable[k] & cursor.restless) == 0)
  spare = max(cursor.next + block_size - cursor.end, 0)
  found & (u64.max_value() >> spare)
}

simd fn best_subsets(width: Width, max_run: MaxRun) -> List<Offer> {
  spec rule = RunRule { width, max_run }
  claim never panics
  claim terminates
  claim has_best_subsets(rule, result, width)

  var best = List.filled(1 << width, u32(0))
  for mask, edit offer in best {
    invariant every done in 0..mask { best[done] == rule.best_by_knitting(0, u16(done), 0) }

    offer = offer_of(if has_long_run(u16(mask), width, max_run) { 0 } else { u16(mask) })
  }

  // Pass each mask's offer on to all of its supersets, one stitch at a time.
  for stitch in 0..width { pass_on(edit best, width, stitch) }

  best
}

// Gives each mask that has a stitch the offer of the mask without it, if that's better.
inline fn pass_on(edit best: [Offer], width: Width, stitch: Int) {
  proved require 0 <= stitch < width, best.size == Int(whole_row(width)) + 1
  claim never panics
  claim every mask in 0..best.size { best[mask] == passed_on(old best, u16(mask), stitch) }

  bit = 1 << stitch
  for start in 0..best.size by 2 * bit {
    invariant start & (2 * bit - 1) == 0
    invariant every mask in 0..min(start, best.size) {
      best[mask] == passed_on(old best, u16(mask), stitch)
    }

    invariant every mask in start..best.size { best[mask] == (old best)[mask] }

    prove start + 2 * bit <= best.size
    prove every mask in start..start + 2 * bit {
      u16(mask) & ~(u16(1) << stitch) == if mask < start + bit { mask } else { mask - bit }
    }

    lower(edit best[start + bit..start + 2 * bit], best[start..start + bit])
  }
}

spec fn passed_on(best: [Offer], mask: Stitches, stitch: Int) -> Offer {
  require mask < best.size, 0 <= stitch < max_width

  min(best[mask], best[mask & ~(u16(1) << stitch)])
}

inline fn lower(edit offers: [Offer], others: [Offer]) {
  require offers.size == others.size
  claim every index in 0..offers.size { offers[index] == min((old offers)[index], others[index]) }

  for index in 0..offers.size { offers[index] = min(offers[index], others[index]) }
}
