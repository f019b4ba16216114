import ./scene { Example }

fn report_at(example: Example, spent: Silk) -> Report {
  var world = World.of(example.scene()) else panic("each example has a worm")
  world.show(spent)
  Report.of(world)
}

test "the report follows the work from the scaffold to the wall" {
  expect report_at(:fork, 3_000_000) == Report { stage: :rigging, spent: 3_000_000 }
  expect report_at(:lone_twig, 9_000_000).stage == :laying_sheet

  // An eight takes about 20 mm of silk, and about 9 m have gone into them.
  later = report_at(:fork, 14_000_000)
  expect later.stage == :closing_oval and 400 < later.eights < 480
}

expect evenness([30, 60, 90]) == 50 and evenness([0, 0]) == 0 and evenness([]) == 0
expect meters(1_234_000) == "1.23 m" and meters(599_990_000) == "600.0 m"
