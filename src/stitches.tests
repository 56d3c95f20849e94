test "a run may reach the limit, but not pass it" {
  expect not has_long_run(0b0111_0111, 8, 3)
  expect has_long_run(0b0011_1100, 8, 3)
}

test "a run goes on across the repeat" {
  expect has_long_run(0b1100_0011, 8, 3)
  expect not has_long_run(0b1100_0011, 9, 3)
  expect has_long_run(0x8001, 16, 1)
}

test "a row that's all slipped is too long for any limit" (width: Width, max_run: MaxRun) {
  expect has_long_run(whole_row(width), width, max_run)
}
