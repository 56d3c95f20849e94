// How the row table's lists hold the breaks.
part of row_table

import ../breaks { can_spare, lists_breaks, lists_runs }
import ../one_row { allows_fewer, allows_mixed, best_fits, offers_add_up, only }

spec fn is_stored(way: Break, knits: [Stitches], movable: [Stitches], at: Int) -> Bool {
  0 <= at < min(knits.size, movable.size) and knits[at] == way.knits and movable[at] == way.movable
}

// The first `count` lists of breaks are stored one after another.
spec fn is_laid_out(
  breaks: [List<Break>],
  count: Int,
  knits: [Stitches],
  movable: [Stitches],
  starts: [Size],
) -> Bool {
  0 <= count <= breaks.size
    and starts.size == count + 1
    and knits.size == movable.size
    and (every start in starts { start <= knits.size })
    and every index in 0..count {
      starts[index + 1] == starts[index] + breaks[index].size
        and every at, way in breaks[index] { is_stored(way, knits, movable, starts[index] + at) }
    }
}

proof fn layout_has_all_breaks(
  rule: RunRule,
  breaks: [List<Break>],
  knits: [Stitches],
  movable: [Stitches],
  starts: [Size],
) {
  require lists_runs(rule, breaks, breaks.size)
  require is_laid_out(breaks, breaks.size, knits, movable, starts)
  require every start in starts { start + block_size <= knits.size }
  claim has_all_breaks(rule, knits, movable, starts)

  prove every index in 0..breaks.size {
    if is_run(rule.width, index) {
      has_breaks(rule, run_at(rule.width, index), knits, movable, starts[index], starts[index + 1])
    }
  } by {
    run = run_at(rule.width, index)
    stored_breaks(rule, run, breaks[index], knits, movable, starts[index], starts[index + 1])
  }
}

proof fn stored_breaks(
  rule: RunRule,
  run: Stitches,
  ways: [Break],
  knits: [Stitches],
  movable: [Stitches],
  start: Size,
  end: Size,
) {
  require lists_breaks(rule, run, ways), end == start + ways.size
  require end <= knits.size, knits.size == movable.size
  require every at, way in ways { is_stored(way, knits, movable, start + at) }
  claim has_breaks(rule, run, knits, movable, start, end)
}

proof fn listed_is_break(rows: RowTable, run: Run, at: Int) {
  require rows.has_run(run), rows.starts[run.index] <= at < rows.starts[run.index + 1]
  claim is_break(rows.rule(), run.stitches, rows.knits[at])

  prove is_right(rows.rule(), run.stitches, Break {
    knits: rows.knits[at],
    movable: rows.movable[at],
  })
}

proof fn settled_is_coming(rows: RowTable, cursor: Cursor, knits: Stitches) {
  require rows.has_run(cursor.run), cursor.next == rows.starts[cursor.run.index]
  require cursor.end == rows.starts[cursor.run.index + 1], knits & cursor.forced == 0
  require is_settled(rows.rule(), cursor.run.stitches, cursor.restless, knits)
  claim rows.is_coming(cursor, knits)

  rule = rows.rule()
  run = cursor.run.stitches
  prove has_breaks(rule, run, rows.knits, rows.movable, cursor.next, cursor.end)
  prove every at in cursor.next..cursor.end {
    if rows.knits[at] == knits { rows.awaits(cursor, at) }
  }
}

// No mask is better, among those that slip as many of the forced stitches.
spec fn is_best_so_far(
  rule: RunRule,
  forced: Stitches,
  allowed: Stitches,
  slips: Stitches,
) -> Bool {
  rule.fits(forced & slips, allowed, slips)
    and offer_of(slips) == rule.best(forced & slips, allowed)
}

proof fn best_keeps_what_it_slips(rule: RunRule, forced: Stitches, allowed: Stitches) {
  require rule.has_room(forced, allowed)

  spec slips = mask_of(rule.best(0, allowed))
  claim is_best_so_far(rule, forced, allowed, slips), offer_of(slips) == rule.best(0, allowed)

  allows_fewer(rule, forced & slips, forced)
  best_fits(rule, 0, allowed)
  best_fits(rule, forced & slips, allowed)
  best_is_least(rule, 0, allowed, mask_of(rule.best(forced & slips, allowed)))
}

proof fn run_has_room(rule: RunRule, forced: Stitches, allowed: Stitches, run: Stitches) {
  require rule.has_room(forced, allowed), is_within(run, allowed)
  claim rule.has_room(forced & run, run)

  allows_fewer(rule, forced & run, forced)
}

// If the best mask of a run had a knit to spare, slipping that would be better.
proof fn best_is_tight(rule: RunRule, forced: Stitches, run: Stitches) {
  require rule.has_room(forced & run, run)

  spec best = rule.best(forced & run, run)
  spec knits = run & ~mask_of(best)
  claim is_settled(rule, run, 0, knits), knits & forced == 0, offer_of(run & ~knits) == best

  best_fits(rule, forced & run, run)
  prove run & ~knits == mask_of(best)
  prove every stitch in 0..16 { not can_spare(rule, run, knits, stitch) } by {
    if can_spare(rule, run, knits, stitch) {
      more = run & ~(knits & ~only(stitch))
      best_is_least(rule, forced & run, run, more)
    }
  }
}

// The runs are apart, so each can be chosen by itself.
proof fn best_run_keeps_it_best(
  rule: RunRule,
  forced: Stitches,
  allowed: Stitches,
  slips: Stitches,
  run: Stitches,
) {
  require rule.has_room(forced, allowed), is_best_so_far(rule, forced, allowed, slips)
  require is_within(run, allowed), is_apart(rule.width, run, allowed & ~run)

  spec inside = mask_of(rule.best(forced & run, run))
  spec next = (slips & ~run) | inside
  claim is_best_so_far(rule, forced, allowed, next), forced & ~next == forced & ~slips & ~run

  run_has_room(rule, forced, allowed, run)
  best_fits(rule, forced & run, run)
  allows_mixed(rule, allowed, run, inside, slips)
  prove next == (inside & run) | (slips & ~run) and next & run == inside
  prove next & ~run == slips & ~run
  allows_fewer(rule, forced & next, forced)
  best_is_least(rule, forced & next, allowed, next)
  best_fits(rule, forced & next, allowed)

  // Any rival is no better inside the run, and no better outside it.
  rival = mask_of(rule.best(forced & next, allowed))
  allows_fewer(rule, rival & run, rival)
  best_is_least(rule, forced & run, run, rival & run)
  mixed = (slips & run) | (rival & ~run)
  allows_mixed(rule, allowed, run, slips, rival)
  best_is_least(rule, forced & slips, allowed, mixed)
  prove mixed & run == slips & run and mixed & ~run == rival & ~run
  offers_add_up(slips, run)
  offers_add_up(mixed, run)
  offers_add_up(rival, run)
  offers_add_up(next, run)
}
