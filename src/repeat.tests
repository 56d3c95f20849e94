import ./model { Grid }
import ./plain_drawing { grid_of }
import ./samples { picture_of }
import ./search
import ./stitches { Width }

// Returns the chart and whether it starts with dark, or none for a refusal.
fn found(grid: Grid, max_run: MaxRun) -> (Grid, Bool)? {
  picture = picture_of(grid)
  chart = nearest_chart(picture, max_run) catch _ { return none }
  (grid_of(chart), chart.design.first_yarn is :dark)
}

test "every picture of six stitches, with every choice of locks" {
  set_time_limit(120s)
  width = each(1, 3)
  for grid in model.every_grid(width, 6 / width, "#.XO") {
    expect found(grid, 1) == model.chosen_chart(grid, 1, repeats: true)
  }
}

type Small = Int where 1 <= it <= 4
type Height = Int where 1 <= it <= 10
type FewPercent = Int where 0 <= it <= 12

test "of all the charts that repeat, the nearest with the earliest change is chosen" (
  seed: u64,
  width: Small,
  height: Small,
  lock_percent: FewPercent,
  max_run: Small,
) {
  set_time_limit(120s)
  grid =
    model.random_grid(seed, if height == 3 { min(width, 2) } else { width }, height, lock_percent)
  expected = model.chosen_chart(model.tile(grid), max_run, repeats: true)
  expect found(grid, max_run) == expected
  expect model.chosen_repeating_chart(model.tile(grid), max_run) == expected
}

// Locks a stitch in two rows of stripes, so that light yarn can't start, as it would like to.
fn in_wrong_yarns(stripes: Grid) -> Grid {
  ["X" + stripes[0][1..], "O" + stripes[1][1..]] + stripes[2..]
}

test "taller pictures, and those in which every row is in contest with the next" (
  seed: u64,
  width: Small,
  height: Height,
  lock_percent: FewPercent,
  max_run: Small,
) {
  set_time_limit(120s)
  stripes = model.worn_stripes(seed, width + 1, 2 * height, lock_percent / 4, 15)
  for grid in [model.random_grid(seed, width, height, lock_percent), in_wrong_yarns(stripes)] {
    expect found(grid, max_run) == model.chosen_repeating_chart(model.tile(grid), max_run)
  }
}

test "the ordinary chart is chosen if it repeats, and is never further off" (
  seed: u64,
  width: Width,
  height: Height,
  max_run: MaxRun,
) {
  stripes = in_wrong_yarns(model.worn_stripes(seed, width, 2 * height, 0))
  for grid in [model.random_grid(seed, width, 30 * height, 0), stripes] {
    picture = picture_of(grid)
    (once, repeating) = (search.nearest_chart(picture, max_run), nearest_chart(picture, max_run))
    expect once.change_count() <= repeating.change_count()
    if model.can_repeat(grid_of(once), once.design.first_yarn is :dark) {
      expect (repeating.design, repeating.slips) == (once.design, once.slips)
    }
  }
}

test "it takes as many changes, whichever row of the pattern is at the bottom" (
  seed: u64,
  width: Width,
  height: Height,
  max_run: MaxRun,
) {
  stripes = in_wrong_yarns(model.worn_stripes(seed, width, 2 * height, 0))
  for grid in [model.random_grid(seed, width, height, 0), stripes] {
    counts = List.filled_by(grid.size, start => {
      nearest_chart(picture_of(grid[start..] + grid[..start]), max_run).change_count()
    })

    expect counts.min() == counts.max()
  }
}
