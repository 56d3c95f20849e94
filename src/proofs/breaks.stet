// Why the listing of breaks misses no tight one.
part of breaks

import ../one_row { allows_both, allows_fewer, allows_turned, is_apart }

// Has each tight break whose first knit comes before a stitch.
spec fn has_tight_before(rule: RunRule, run: Stitches, ways: [Stitches], end: Int) -> Bool {
  every knits: Stitches {
    if is_tight(rule, run, knits) and knits.trailing_zeros() < end { ways.has(knits) }
  }
}

// Has each tight break that starts with this knit, and goes on as one of `rests` does.
spec fn has_tight_from(
  rule: RunRule,
  run: Stitches,
  ways: [Stitches],
  first: Int,
  rests: [Stitches],
) -> Bool {
  require 0 <= first < rule.width

  every rest in rests {
    knits = joined(rule.width, first, rest)
    if is_tight(rule, run, knits) and knits.trailing_zeros() == first { ways.has(knits) }
  }
}

spec fn can_start(rule: RunRule, length: Int, first: Int) -> Bool {
  0 <= first <= rule.max_run and first < length <= rule.width
}

spec fn rest_run(rule: RunRule, length: Int, first: Int) -> Stitches {
  require can_start(rule, length, first)

  first_stitches(rest_length(rule.width, length, first))
}

proof fn legal_run_needs_no_knits(rule: RunRule, run: Stitches) {
  require rule.allows(run)
  claim lists_knits(rule, run, [0])

  prove every knits: Stitches { knits == 0 or not is_tight(rule, run, knits) } by {
    if knits != 0 {
      allows_fewer(rule, run & ~(knits & ~only(knits.trailing_zeros())), run)
    }
  }
}

proof fn first_is_needed(rule: RunRule, length: Int, knits: Stitches, first: Int) {
  require can_start(rule, length, first)

  spec run = first_stitches(length)
  claim if is_tight(rule, run, knits) and knits.trailing_zeros() == first {
    has_long_run((run & ~knits) | only(first), rule.width, rule.max_run)
  }

  if is_tight(rule, run, knits) and knits.trailing_zeros() == first {
    prove (run & ~knits) | only(first) == run & ~(knits & ~only(first))
  }
}

// The stitches before the first knit are few enough, so only the rest can be over the limit.
proof fn rest_decides(rule: RunRule, length: Int, first: Int, rest: Stitches) {
  require can_start(rule, length, first), is_within(rest, rest_run(rule, length, first))
  claim is_break(rule, first_stitches(length), joined(rule.width, first, rest))
    == is_break(rule, rest_run(rule, length, first), rest)

  width = rule.width
  knits = joined(width, first, rest)
  beyond = turn(rest_run(rule, length, first) & ~rest, first + 1, width)
  before = if length == width { 0 } else { first_stitches(first) }
  prove is_within(knits, first_stitches(length)) by bits
  prove first_stitches(length) & ~knits == before | beyond by bits
  prove rule.allows(before) by bits
  prove is_apart(width, before, beyond) by bits
  allows_turned(rule, rest_run(rule, length, first) & ~rest, first + 1)
  if rule.allows(beyond) { allows_both(rule, before, beyond) }
  if rule.allows(before | beyond) { allows_fewer(rule, beyond, before | beyond) }
}

spec fn rest_of(width: Width, first: Int, knits: Stitches) -> Stitches {
  require 0 <= first < width

  turn(knits & ~only(first), width - first - 1, width)
}

proof fn rest_is_tight(rule: RunRule, length: Int, first: Int, knits: Stitches) {
  require can_start(rule, length, first), knits.trailing_zeros() == first
  require is_tight(rule, first_stitches(length), knits)

  spec width = rule.width
  spec rest = rest_of(width, first, knits)
  claim joined(width, first, rest) == knits, is_tight(rule, rest_run(rule, length, first), rest)

  prove is_within(knits, first_stitches(length))
  prove joined(width, first, rest) == knits by bits
  prove is_within(rest, rest_run(rule, length, first)) by bits
  rest_decides(rule, length, first, rest)
  prove every stitch in 0..16 {
    not can_spare(rule, rest_run(rule, length, first), rest, stitch)
  } by {
    if has(rest, stitch) {
      place = turned_place(width, stitch, first + 1)
      prove stitch < width and has(knits, place) by bits
      prove turn(only(stitch), first + 1, width) == only(place) and place != first by bits
      turns_by_parts(width, rest, only(stitch), first + 1)
      prove joined(width, first, rest & ~only(stitch)) == knits & ~only(place)
      prove not can_spare(rule, first_stitches(length), knits, place)
      rest_decides(rule, length, first, rest & ~only(stitch))
    }
  }
}

// Where a stitch ends up after a turn.
spec fn turned_place(width: Width, stitch: Int, steps: Int) -> Int {
  if stitch + steps < width { stitch + steps } else { stitch + steps - width }
}

proof fn tight_has_tight_rest(
  rule: RunRule,
  length: Int,
  ways: [Stitches],
  first: Int,
  rests: [Stitches],
) {
  require can_start(rule, length, first), lists_knits(rule, rest_run(rule, length, first), rests)
  require has_tight_before(rule, first_stitches(length), ways, first)
  require has_tight_from(rule, first_stitches(length), ways, first, rests)
  claim has_tight_before(rule, first_stitches(length), ways, first + 1)

  prove every knits: Stitches {
    if is_tight(rule, first_stitches(length), knits) and knits.trailing_zeros() == first {
      ways.has(knits)
    }
  } by {
    rest_is_tight(rule, length, first, knits)
    prove rests.has(rest_of(rule.width, first, knits))
  }
}

proof fn tight_starts_early(rule: RunRule, length: Int, ways: [Stitches]) {
  require 1 <= length <= rule.width, not rule.allows(first_stitches(length))
  require has_tight_before(rule, first_stitches(length), ways, min(rule.max_run + 1, length))
  claim every knits: Stitches {
    if is_tight(rule, first_stitches(length), knits) { ways.has(knits) }
  } by {
    prove is_break(rule, first_stitches(length), knits)
    prove knits.trailing_zeros() < min(rule.max_run + 1, length) by bits
  }
}

// A run that starts further along has the same breaks, turned as far.
proof fn turned_breaks(rule: RunRule, run: Stitches, ways: [Break], steps: Int, turned: [Break]) {
  require is_within(run, whole_row(rule.width)), 0 <= steps <= rule.width
  require lists_breaks(rule, run, ways), turned.size == ways.size
  require every at, way in ways { turned[at] == way.turned(steps, rule.width) }

  spec width = rule.width
  claim lists_breaks(rule, turn(run, steps, width), turned)

  prove every at, way in turned { is_right(rule, turn(run, steps, width), way) } by {
    turned_is_right(rule, run, ways[at], steps)
  }

  prove every knits: Stitches {
    if is_tight(rule, turn(run, steps, width), knits) {
      any way in turned { way.knits == knits }
    }
  } by {
    back = turn(knits, width - steps, width)
    prove is_within(knits, turn(run, steps, width))
    prove turn(back, steps, width) == knits and is_within(back, run) by bits
    tight_when_turned(rule, run, back, steps)
  }
}

proof fn turns_by_parts(width: Width, a: Stitches, b: Stitches, steps: Int) {
  require is_within(a | b, whole_row(width)), 0 <= steps <= width
  claim turn(a | b, steps, width) == turn(a, steps, width) | turn(b, steps, width) by bits
  claim turn(a & ~b, steps, width) == turn(a, steps, width) & ~turn(b, steps, width) by bits
}

proof fn turns_as_it_moves(width: Width, knits: Stitches, before: Int, after: Int, steps: Int) {
  require is_within(knits, whole_row(width)), 0 <= before < width, 0 <= after < width
  require 0 <= steps <= width, turn(only(before), steps, width) == only(after)
  claim is_within(moved_left(width, knits, before), whole_row(width)) by bits
  claim moved_left(width, turn(knits, steps, width), after)
    == turn(moved_left(width, knits, before), steps, width)

  next = turn(only(before), 1, width)
  prove turn(next, steps, width) == turn(only(after), 1, width) by bits
  turns_by_parts(width, knits, only(before), steps)
  turns_by_parts(width, knits & ~only(before), next, steps)
}

proof fn turned_leaves_the_same(rule: RunRule, run: Stitches, knits: Stitches, steps: Int) {
  require is_within(run | knits, whole_row(rule.width)), 0 <= steps <= rule.width

  spec left = turn(run, steps, rule.width) & ~turn(knits, steps, rule.width)
  claim rule.allows(left) == rule.allows(run & ~knits)

  turns_by_parts(rule.width, run, knits, steps)
  allows_turned(rule, run & ~knits, steps)
}

proof fn turned_is_right(rule: RunRule, run: Stitches, way: Break, steps: Int) {
  require is_within(run, whole_row(rule.width)), 0 <= steps <= rule.width
  require is_right(rule, run, way)

  spec width = rule.width
  spec turned = way.turned(steps, width)
  claim is_right(rule, turn(run, steps, width), turned)

  prove is_within(way.knits, run)
  prove is_within(way.movable, way.knits) by {
    if not is_within(way.movable, way.knits) {
      prove not has(way.movable, (way.movable & ~way.knits).trailing_zeros())
    }
  }

  prove is_within(turned.knits, turn(run, steps, width)) by bits
  turned_leaves_the_same(rule, run, way.knits, steps)
  prove every stitch in 0..16 {
    if has(turned.movable, stitch) {
      can_move(rule, turn(run, steps, width), turned.knits, stitch)
    }
  } by {
    place = turned_place(width, stitch, width - steps)
    prove stitch < width and has(way.movable, place) and has(turned.knits, stitch) by bits
    moved = moved_left(width, way.knits, place)
    prove turn(only(place), steps, width) == only(stitch) and place < width by bits
    turns_as_it_moves(width, way.knits, place, stitch, steps)
    turned_leaves_the_same(rule, run, moved, steps)
  }
}

proof fn tight_when_turned(rule: RunRule, run: Stitches, knits: Stitches, steps: Int) {
  require is_within(run, whole_row(rule.width)), is_within(knits, run), 0 <= steps <= rule.width

  spec width = rule.width

  require is_tight(rule, turn(run, steps, width), turn(knits, steps, width))

  claim is_tight(rule, run, knits)

  turned_leaves_the_same(rule, run, knits, steps)
  prove every stitch in 0..16 { not can_spare(rule, run, knits, stitch) } by {
    if has(knits, stitch) {
      place = turned_place(width, stitch, steps)
      turned = turn(knits, steps, width)
      prove stitch < width and has(turned, place) by bits
      prove turn(only(stitch), steps, width) == only(place) by bits
      prove is_within(knits | only(stitch), whole_row(width)) by bits
      turns_by_parts(width, knits, only(stitch), steps)
      prove not can_spare(rule, turn(run, steps, width), turned, place)
      turned_leaves_the_same(rule, run, knits & ~only(stitch), steps)
    }
  }
}
