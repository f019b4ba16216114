import ./rules/thread { supply }
import ./scene { Example }
import ./trials { spun_to, wall_of }
import ./world { world_with }
import ./worm/worm { caged_worm, tired_worm }

test "the report follows the work from the scaffold to the wall" {
  expect Report.of(spun_to(Example.fork.scene(), 3_000_000))
    == Report { stage: :rigging, spent: 3_000_000 }
  expect Report.of(spun_to(Example.lone_twig.scene(), 9_000_000)).stage == :laying_sheet

  // An eight takes about 20 mm of silk, and about 9 m have gone into them.
  later = Report.of(spun_to(Example.fork.scene(), 14_000_000))
  expect later.stage == :closing_oval and 400 < later.eights < 480
}

test "a worm that can't begin its scaffold is said to be stuck, and not finished" {
  var world = world_with(caged_worm())
  world.show(1_000_000)
  expect Report.of(world) == Report { stage: :stuck, spent: world.worm.thread.end().spent }
  expect Report.of(world).stage.sentence == "It can't get any farther here."
}

test "a worm that gives up on its wall is stuck only at the end of its thread, and keeps its figures" {
  var world = world_with(tired_worm(14_000_000))
  world.show(13_000_000)
  expect Report.of(world).stage == :closing_oval

  world.show(20_000_000)
  report = Report.of(world)
  expect report.stage == :stuck and report.spent == world.worm.thread.end().spent
  expect 400 < report.eights < 480
}

test "the eights are counted by their fastenings, and a sheet is finished when its silk is spent" {
  world = spun_to(Example.tight_gap.scene(), supply)
  report = Report.of(world)
  expect report.stage == :finished_sheet
  expect report.eights == wall_of(world.worm).count(bend => bend.hold != :loose)
}

expect evenness([30, 60, 90]) == 50 and evenness([0, 0]) == 0 and evenness([]) == 0
expect meters(1_234_000) == "1.23 m" and meters(599_990_000) == "600.0 m"

test comparison {
  429_135_270, 541_190_998 => "That's 112.1 m less than the last cocoon."
  500_005_001, 500_000_000 => "That's 0.01 m more than the last cocoon."
  500_004_999, 500_000_000 => "That's the same as the last cocoon."
  500_000_000, 500_004_999 => "That's the same as the last cocoon."
  0, 0                     => "That's the same as the last cocoon."
}
