import ./stitches { Stitches }

fn subsets(set: Stitches) -> List<Stitches> {
  var found: List<Stitches> = [set], subset = set
  while subset != 0 {
    subset = (subset - 1) & set
    found.push(subset)
  }

  found
}

fn RowTable.breaks(self, run: Run, forced: Stitches, restless: Stitches) -> List<Stitches> {
  var found = List<Stitches>(), cursor = @breaks_of(run, forced, restless)
  while @next_break(edit cursor) is some(knits) { found.push(knits) }
  found
}

test "each set gets the best legal mask that slips what's forced" (
  width: Width,
  max_run: MaxRun,
  gaps: (Stitches, Stitches),
  locks: (Stitches, Stitches),
) {
  rows = RowTable.new(width, max_run)
  allowed = whole_row(width) & ~(gaps.0 & gaps.1)
  legal = subsets(allowed).filter(mask => not has_long_run(mask, width, max_run))
  expect rows.best_within(allowed) == legal.map(offer_of).min()

  forced = legal[locks.0 % legal.size] & locks.1
  expect rows.best_between(forced, allowed)
    == legal.filter(mask => forced & ~mask == 0).map(offer_of).min()
}

test "a run is found from any of its stitches, even across the repeat" {
  rows = RowTable.new(8, 2)
  expect rows.run_around(0b1101_1001, each(0, 6, 7)).stitches == 0b1100_0001
  expect rows.run_around(0b1101_1001, each(3, 4)).stitches == 0b0001_1000
  expect rows.run_around(0xff, each(0..8)).stitches == 0xff
}

test "a run's breaks are all the legal ones with no knit to spare" (
  width: Width,
  max_run: MaxRun,
  start: u8,
  length: u8,
) {
  run = turn(first_stitches(width - length % width), start % width, width)
  expected = subsets(run).filter(knits => {
    not has_long_run(run & ~knits, width, max_run)
      and List
        .filled_by(width, at => u16(1) << at)
        .all(knit => knits & knit == 0 or has_long_run((run & ~knits) | knit, width, max_run))
  })

  rows = RowTable.new(width, max_run)
  found = rows.breaks(rows.run_around(run, start % width), 0, 0)
  expect found.sorted() == expected.sorted()
}

test "a knit can move left unless the run behind it is at the limit" {
  rows = RowTable.new(8, 2)
  run = rows.run_around(0b1111, 0)
  expect rows.breaks(run, 0, each(0, 0b1100)) == [0b1001, 0b0010, 0b0100]
  expect rows.breaks(run, 0, 0b0001) == [0b0010, 0b0100]
  expect rows.breaks(run, 0, 0b0010) == [0b1001, 0b0100]
}
