import ./model { Grid }
import ./repeat
import ./samples { picture_of }
import ./search
import ./stitches { MaxRun, Width }

fn refusal_found(grid: Grid, max_run: MaxRun, repeats: Bool = false) -> Text? {
  picture = picture_of(grid)
  _ = {
    if repeats {
      repeat.nearest_chart(picture, max_run)
    } else {
      search.nearest_chart(picture, max_run)
    }
  } catch refusal {
    return refusal.message()
  }

  none
}

type Height = Int where 1 <= it <= 8

test "a refusal names the lowest clash for each yarn" (
  seed: u64,
  width: Width,
  height: Height,
  max_run: MaxRun,
) {
  for lock_percent in [20, 50, 90] {
    grid = model.random_grid(seed, width, 3 * height, lock_percent)
    expect refusal_found(grid, max_run) == model.refusal(grid, max_run)
  }
}

test "a refusal names clashes that are many blocks of rows up" {
  seed = each(u64(1), 2, 3)
  grid = model.random_grid(seed, 9, each(510, 1023, 1500), 0) + model.random_grid(seed, 9, 60, 40)
  max_run: MaxRun = each(1, 4)
  expected = model.refusal(grid, max_run) else panic("these locks clash")
  expect refusal_found(grid, max_run) == expected
}

type RepeatHeight = Int where 1 <= it <= 10

test "a refusal to repeat names a clash for each yarn, in the rows that were typed" (
  seed: u64,
  width: Width,
  height: RepeatHeight,
  max_run: MaxRun,
) {
  for lock_percent in [10, 30, 60] {
    grid = model.random_grid(seed, width, height, lock_percent)
    expect refusal_found(grid, max_run, repeats: true)
      == model.refusal(grid, max_run, repeats: true)
  }
}

test "a clash is counted in the rows that were typed, in either copy and across either join" {
  picture = Picture.parse("...\n...\n...")
  for (row, lines) in [(0, "3 and 1"), (1, "2 and 3"), (2, "1 and 2")] {
    for start in [0, 3] {
      expect describe(:stacked(start + row, 2), picture)
        == "stitch 1 would be slipped in both rows {lines}"
      expect describe(:long_run(start + row), picture)
        == "row {lines[..1]} would slip too many stitches together"
    }
  }
}
