import ./model { Grid }
import ./plain_drawing { grid_of }
import ./plain_search
import ./samples { picture_of }
import ./stitches { Width }

type Narrow = Int where 1 <= it <= 7
type Height = Int where 1 <= it <= 8
type LockPercent = Int where 0 <= it <= 50

// Returns the nearest chart that starts with a design's own yarn.
fn fit(design: Design, band_height: BandHeight = 256, part_height: Size = 4096) -> Chart {
  rows = RowTable.new(design.picture.width, design.max_run)
  var slips = List.filled(design.picture.rows.size, u16(0))
  changes = add_slips(design, rows, edit slips, band_height, part_height)
  chart = Chart.of(design, slips) else panic("the search only tries legal masks")
  expect changes == chart.change_count()
  chart
}

// Has the model check that the chart is legal, and count its changes. Returns none for a refusal.
fn changes_found(grid: Grid, max_run: MaxRun) -> Int? {
  picture = picture_of(grid)
  chart = nearest_chart(picture, max_run) catch _ { return none }
  expect model.is_legal(grid, grid_of(chart), chart.design.first_yarn is :dark, max_run)
  expect chart.change_count() == model.differences(grid.join(""), grid_of(chart).join(""))
  chart.change_count()
}

fn with_best_yarn(changes: fn(Bool) -> Int?) -> Int? { [true, false].filter_map(changes).min() }

test "no legal chart is nearer" (
  seed: u64,
  width: Narrow,
  height: Height,
  lock_percent: LockPercent,
  max_run: MaxRun,
) {
  grid = model.random_grid(seed, width, height, lock_percent)
  expected = with_best_yarn(dark => model.fewest_changes(grid, dark, max_run))
  expect changes_found(grid, max_run) == expected
  expect with_best_yarn(dark => model.fewest_changes_by_table(grid, dark, max_run)) == expected
}

test "no legal chart is nearer, up to the full width" {
  set_time_limit(120s)
  width: Width = each(8..=16)
  (max_run, lock_percent) = each((1, 0), (2, 10), (3, 0), (4, 25), (15, 10))
  grid = model.random_grid(u64(100 * width + max_run), width, 8, lock_percent)
  expect changes_found(grid, max_run)
    == with_best_yarn(dark => model.fewest_changes_by_table(grid, dark, max_run))
}

test "every picture of six stitches, with every choice of locks" {
  width = each(1, 2, 3)
  for grid in model.every_grid(width, 6 / width, "#.XO") {
    expect changes_found(grid, 1) == with_best_yarn(dark => model.fewest_changes(grid, dark, 1))
  }
}

test "a chart is its own nearest chart, even with every stitch locked" (
  seed: u64,
  width: Width,
  height: Height,
  max_run: MaxRun,
) {
  picture = picture_of(model.random_grid(seed, width, height, 0))
  grid = grid_of(nearest_chart(picture, max_run))
  expect changes_found(grid, max_run) == 0
  expect changes_found(grid.map(row => row.replace("#", "X").replace(".", "O")), max_run) == 0
}

test "the bottom row takes the yarn that needs fewer changes, or dark in a tie" {
  expect nearest_chart(Picture.parse("####\n...."), 3).design.first_yarn == :light
  expect nearest_chart(Picture.parse("....\n####"), 3).design.first_yarn == :dark
  expect nearest_chart(Picture.parse("#.#."), 3).design.first_yarn == :dark
}

fn expect_chosen_as_in_notes(grid: Grid, max_run: MaxRun) {
  picture = picture_of(grid)
  expected = model.chosen_chart(grid, max_run)
  chart = nearest_chart(picture, max_run) catch _ {
    expect expected is none
    return
  }

  expect (grid_of(chart), chart.design.first_yarn is :dark) == expected
}

test "of equally near charts, the one with the earliest change is chosen" (
  seed: u64,
  width: Narrow,
  lock_percent: FewPercent,
) {
  set_time_limit(120s)
  height = min(14 / width, 6)
  for max_run in [1, 2, 3] {
    expect_chosen_as_in_notes(model.random_grid(seed, width, height, lock_percent), max_run)
    expect_chosen_as_in_notes(model.worn_stripes(seed, width, height, lock_percent, 30), max_run)
  }
}

test "the choice among equally near charts, for every picture of eight stitches" {
  (width, max_run) = each((2, 1), (4, 1), (4, 2), (8, 1), (8, 2))
  for grid in model.every_grid(width, 8 / width, "#.") { expect_chosen_as_in_notes(grid, max_run) }
}

test "stripes in the wrong yarns, where every stitch is contested" {
  set_time_limit(120s)
  max_run: MaxRun = each(1, 3, 15)
  grid = List.filled_by(5, row => (if row % 2 == 0 { "." } else { "#" }).repeat(16))
  chart = fit(Design { picture: picture_of(grid), first_yarn: :dark, max_run })
  expect chart.change_count() == model.fewest_changes_by_table(grid, true, max_run)
}

test "the height of the bands makes no difference" (
  seed: u64,
  width: Width,
  height: Height,
  band_height: Height,
) {
  picture = picture_of(model.random_grid(seed, width, height, 0))
  design = Design { picture, first_yarn: :dark, max_run: 2 }
  expect fit(design, band_height).slips == fit(design).slips
}

test "a picture of several bands, with more changes than a byte can count" {
  grid = model.random_grid(1, 7, each(512, 513, 700), 0)
  expected = with_best_yarn(dark => model.fewest_changes(grid, dark, 2)) else panic("no locks")
  expect expected > 255 and changes_found(grid, 2) == expected
}

// Returns how many designs had a chart to compare.
fn compare_with_plain_search(grid: Grid, max_run: MaxRun) -> Int {
  picture = picture_of(grid)
  var charts = List<Chart>()
  for first_yarn in [Color.dark, :light] {
    design = Design { picture, first_yarn, max_run }
    if find_conflict(design) is not none { continue }
    chart = fit(design)
    expect chart.slips == plain_search.nearest_slips(design)
    charts.push(chart)
  }

  // Sharing one list between the yarns makes no difference.
  if charts.min_by(chart => chart.change_count()) is some(nearer) {
    expect nearest_chart(picture, max_run) == nearer
  }

  charts.size
}

type FewPercent = Int where 0 <= it <= 12

test "the plain search chooses the same masks" (
  seed: u64,
  width: Width,
  lock_percent: FewPercent,
  max_run: MaxRun,
) {
  _ = compare_with_plain_search(model.random_grid(seed, width, 16, lock_percent), max_run)
  _ = compare_with_plain_search(model.worn_stripes(seed, width, 8, lock_percent), max_run)
}

test "the plain search chooses the same masks at the full width" {
  set_time_limit(120s)
  max_run: MaxRun = each(1, 2, 3, 5, 8)
  expect compare_with_plain_search(model.random_grid(u64(max_run), 16, 150, 1), max_run) > 0
  expect compare_with_plain_search(model.worn_stripes(u64(max_run), 16, 30, 3), max_run) > 0
}

test "the bands make no difference where every row is contested" (
  seed: u64,
  width: Width,
  band_height: Height,
) {
  picture = picture_of(model.worn_stripes(seed, width, 20, 0))
  design = Design { picture, first_yarn: :dark, max_run: 2 }
  expect fit(design, band_height).slips == fit(design).slips
}

test "a contested stretch can cost more than 16 bits can count" {
  design = Design {
    picture: picture_of(model.worn_stripes(1, 6, 6000, 0, wear_percent: 0)),
    first_yarn: :dark,
    max_run: 2,
  }

  expect fit(design).slips == plain_search.nearest_slips(design)
}

test "the height of the parts makes no difference" (seed: u64, width: Width, part_height: Height) {
  picture = picture_of(model.random_grid(seed, width, 40, 3))
  design = Design { picture, first_yarn: :dark, max_run: 2 }
  if find_conflict(design) is not none { return }
  expect fit(design, part_height: part_height).slips == fit(design).slips
}
