// A frozen ADC, or a buffer that isn't refilled, hands in samples that the driver has had before.
import wireguide { Block, Command, Frequency }
import wireguide/simulator { Wire }
import ./rig { Rig, stops_on_last }

// Returns a rig whose truck is locked on at full speed, and the last eight blocks that it was
// given.
fn at_full_speed(selected: Frequency) -> (Rig, List<Block>) {
  var rig = Rig([Wire { frequency: F64(selected) }], selected: selected)
  _ = rig.run(300)
  blocks = List.filled_by(8, _ => {
    block = rig.world.sample()
    expect rig.step_with(block).status is :locked
    block
  })

  expect rig.world.truck.motion.speed == 2500
  (rig, blocks)
}

test "the tenth block stops a truck whose front bar has frozen" {
  var (rig, blocks) = at_full_speed(7000)
  var commands = List<Command>()
  for _ in 0..10 {
    commands.push(rig.step_with(Block { ..rig.world.sample(), front: blocks[7].front }))
  }

  expect stops_on_last(commands.map(command => command.status))
}

test "the tenth block stops a truck whose last few blocks come round again" {
  var (rig, blocks) = at_full_speed(6250)
  cycle = blocks.last_items(each(2, 8))
  expect stops_on_last(List.filled_by(10, at => rig.step_with(cycle[at % cycle.size]).status))
}

test "the tenth block stops a truck with one frozen coil" {
  var (rig, blocks) = at_full_speed(6250)
  statuses = List.filled_by(10, _ => {
    var block = rig.world.sample()
    block.rear[0] = blocks[7].rear[0]
    rig.step_with(block).status
  })

  expect stops_on_last(statuses)
}

test "one repeated block is ridden out" {
  var (rig, blocks) = at_full_speed(6250)
  expect rig.step_with(blocks[7]).status is :coasting
  expect rig.step().status is :locked
}
