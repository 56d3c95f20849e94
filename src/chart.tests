fn chart_of(drawing: Str, slips: [Stitches], repeat: Repeat = :once) -> Chart? {
  Chart.of(Design { picture: Picture.parse(drawing), first_yarn: :dark, max_run: 2 }, slips, repeat)
}

test "a chart knows its colors and its changes" {
  chart = chart_of("#..#\n#...", [0b0110, 0b1001]) else panic("it's legal")
  expect chart.color(0, 0) == :dark and chart.color(0, 1) == :light
  expect chart.color(1, 0) == :dark and chart.color(1, 1) == :light
  expect chart.changes(0) == 0b0001 and chart.changes(1) == 0
  expect chart.change_count() == 1
}

test "a slipped stitch can't sit above the other color" {
  expect chart_of("...#\n###.", [0b0001, 0b0001]) is none
}

test "a run can't pass the limit, even across the repeat" {
  expect chart_of("....", [each(0b0111, 0b1011)]) is none
}

test "a locked stitch can't change, whether it's knitted or slipped" {
  expect chart_of("##XO", [0b0001]) is not none
  expect chart_of("##XO", [each(0b0000, 0b0011)]) is none
}

test "a chart has the picture's size" {
  expect chart_of("####", [0, 0]) is none
  expect chart_of("####", [0b1_0000]) is none
}

test "a mistake is caught in any row of a tall chart" {
  row = each(1..70)
  var slips = List.filled(70, u16(0))
  drawing = "####\n".repeat(70)
  expect chart_of(drawing, slips) is not none
  (slips[row - 1], slips[row]) = each((0b0001, 0b0001), (0, 0b1011), (0, 0b1_0000))
  expect chart_of(drawing, slips) is none
}

test "a chart that repeats can't use one yarn twice running" {
  repeat = each(Repeat.upward, :doubled)
  height = each(1..=4)
  chart = chart_of("####\n".repeat(height), List.filled(height, u16(0)), repeat)
  expect (chart is not none) == (height is 2 | 4)
}

test "a chart that repeats can't slip a stitch over the wrong color in its top row" {
  repeat = each(Repeat.upward, :doubled)
  drawing = "####\n".repeat(4)
  expect chart_of(drawing, [0b0011, 0, 0, 0b0100], repeat) is not none
  expect chart_of(drawing, [0b0011, 0, 0, 0b0110], repeat) is none
  expect chart_of(drawing, [0b0011, 0, 0, 0b0110]) is not none
}
