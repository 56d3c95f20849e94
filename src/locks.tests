import ./picture { Color, Picture }

fn conflict_of(drawing: Str, first_yarn: Color) -> Conflict? {
  find_conflict(Design { picture: Picture.parse(drawing), first_yarn, max_run: 2 })
}

test "locks can't have a stitch slipped twice running" {
  expect conflict_of(".X.\n.O.", :dark) == :stacked(1, 1)
  expect conflict_of(".X.\n.O.", :light) is none
}

test "locks can't force a long run, even across the repeat" {
  expect conflict_of("OO#O", :dark) == :long_run(0)
  expect conflict_of("OO#O", :light) is none
}

test "stitches that aren't locked are never in conflict" {
  expect conflict_of("####\nOO..", each(:dark, :light)) is none
}

test "the lowest conflict is found in any block of a tall picture" {
  row = each(2, 510, 512, 1024, 1098)
  (lower, upper, expected) =
    each(("O...", "X...", Conflict.stacked(row + 1, 3)), ("OO.O", "....", Conflict.long_run(row)))

  var lines = List.filled<Str>(1100, "O.O.") + ["OOOO"]
  (lines[row], lines[row + 1], lines[row + 2]) = (lower, upper, "OOOO")
  expect conflict_of(lines.reversed().join("\n"), :dark) == expected
}

test "locks can clash across the edge of a block" {
  var lines = List.filled<Str>(600, "....")
  (lines[511], lines[512]) = ("X...", "O...")
  expect conflict_of(lines.reversed().join("\n"), :dark) == :stacked(512, 3)
  expect conflict_of(lines.reversed().join("\n"), :light) is none
}

fn repeating_conflict_of(drawing: Str, first_yarn: Color) -> Conflict? {
  find_repeating_conflict(Design { picture: Picture.parse(drawing), first_yarn, max_run: 2 })
}

test "locks can clash across the join, which is named if nothing else clashes" {
  expect conflict_of(".X.\n...\n...\n.O.", :dark) is none
  expect repeating_conflict_of(".X.\n...\n...\n.O.", :dark) == :stacked(0, 1)
  expect repeating_conflict_of(".X.\n...\n...\n.O.", :light) is none
  expect repeating_conflict_of(".XX\n..O\n...\n.O.", :dark) == :stacked(3, 0)
}
