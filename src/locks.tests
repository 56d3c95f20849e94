import ./picture { Color, Picture }

fn conflict_of(drawing: Str, first_yarn: Color) -> Conflict? {
  find_conflict(Design { picture: Picture.parse(drawing), first_yarn, max_run: 2 })
}

test "locks can't have a stitch slipped twice running" {
  expect conflict_of(".X.\n.O.", :dark) == :stacked(1, 1)
  expect conflict_of(".X.\n.O.", :light) is none
}

test "locks can't force a long run, even across the repeat" {
  expect conflict_of("OO#O", :dark) == :long_run(0)
  expect conflict_of("OO#O", :light) is none
}

test "stitches that aren't locked are never in conflict" {
  expect conflict_of("####\nOO..", each(:dark, :light)) is none
}
