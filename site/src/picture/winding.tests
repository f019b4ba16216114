import ../scene { Example }
import ../trials { reeled_to }

fn winding_at(edit world: World, off: Silk) -> Winding {
  world.reel(off)
  Winding.of(world, 0, 400_000) else panic("it's being reeled")
}

fn is_on_reel(winding: Winding, strand: Strand) -> Bool {
  7 <= (strand.to - winding.reel.center).length() < 13
}

test "one strand runs from the cocoon to the heap or the reel, and a break leaves a loose end" {
  set_time_limit(5m)
  var world = reeled_to(Example.fork.scene(), 0)
  scaffold = winding_at(edit world, 3_000_000)
  expect scaffold.strands.size == 1 and scaffold.strands[0].to == scaffold.heap.top()
  expect scaffold.reel.skein == 0 and scaffold.flashes.is_empty()

  // The first length breaks at 23.9 m, and the next to be reeled begins at 38.9 m.
  broken = world.reeling?.lengths[0].to else panic("it's being reeled")
  before = winding_at(edit world, broken - 1)
  expect before.strands.size == 1 and is_on_reel(before, before.strands[0])
  expect before.flashes.is_empty()
  after = winding_at(edit world, broken)
  expect after.flashes.size == 1 and (after.flashes[0].at - world.focus().xy()).length() < 0.01
  expect after.strands[0].to == after.heap.top() and is_on_reel(after, after.strands[1])

  for off in [307_200_000, 570_000_000] {
    later = winding_at(edit world, off)
    expect later.strands.size == 1 and is_on_reel(later, later.strands[0])
    expect (later.strands[0].from - world.focus().xy()).length() < 0.5
    expect later.flashes.is_empty() and later.reel.skein > before.reel.skein
  }
}
