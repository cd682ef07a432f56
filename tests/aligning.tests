// The driver takes over from the operator, and brings the truck into line.
import wireguide { Block, Command, Config, Direction, Motion }
import wireguide/simulator { Steel, Wire }
import ./rig { Rig, guide }

// Expects a takeover, and then a lock.
fn enter(edit rig: Rig) {
  expect rig.approach().status is :aligning
  rig.align()
}

test "a truck that's driven at the wire at an angle aligns, locks and settles" {
  (angle, direction) = each((300.0, Direction.forward), (100.0, :forward), (200.0, :backward))
  var rig = Rig.at_angle([guide], each(600.0, -600.0), angle, direction)
  enter(edit rig)
  rig.worst_offset = 0.0
  expect rig.run(1500).all(command => command.status is :locked) and rig.worst_offset < 100.0
  expect rig.world.truck.motion.speed == 2500 and rig.offset() < 4.0
}

// Stands the truck at 200 mrad, with its front bar right over the wire, and begins an entry.
fn nose_on_wire() -> Rig {
  var rig = Rig.at_angle([guide], 238.4, 200.0)
  rig.driver.approach()
  rig
}

test "the driver takes over on the tenth block with its leading bar over the wire" {
  var rig = nose_on_wire()
  expect rig.run(9).all(command => command.status is :approaching)
  command = rig.step()
  expect command.status is :aligning and command.pose is none
}

test "a block that's too fast, missing or in the other direction starts the count again" {
  var rig = nose_on_wire()
  standing = rig.world.truck.motion
  for _ in 0..9 { _ = rig.driver.step(rig.world.sample(), standing) }
  other = each(Motion { ..standing, speed: 501 }, Motion { ..standing, direction: :backward })
  _ = if each(true, false) {
    rig.driver.step(rig.world.sample(), other)
  } else {
    rig.driver.step_without_samples(standing)
  }

  expect rig.run(9).all(command => command.status is :approaching)
  expect rig.step().status is :aligning
}

test "an entry crosses a stronger wire of another frequency" {
  var rig =
    Rig.at_angle([guide, Wire { frequency: 7000.0, y: 400.0, strength: 10_000.0 }], 1000.0, 200.0)
  enter(edit rig)
  expect rig.offset() < 55.0
}

test "an entry that knows the wire's strength crosses a rail, and one that doesn't takes it" {
  knows_strength = each(true, false)
  config = Config { wire_strength: if knows_strength { 2000 } else { none } }
  var rig = Rig.at_angle([guide], 1000.0, 200.0, config: config)
  rig.world.steel.push(Steel { x: 0.0, y: 300.0, length: 60_000.0, eddy_share: 0.8 })
  rig.driver.approach()
  while rig.leading_y() > 150.0 and rig.step().status is :approaching {}
  expect rig.driver.status() == if knows_strength { :approaching } else { :aligning }
}

test "a wire of the wrong strength is only entered if the strength isn't known" {
  weak = Wire { ..guide, strength: 1500.0 }
  var wary = Rig.at_angle([weak], 1000.0, 200.0, config: Config { wire_strength: 2000 })
  expect wary.approach().status is :stopped(:entry_too_far)
  var trusting = Rig.at_angle([weak], 1000.0, 200.0)
  enter(edit trusting)
}

// Returns a rig whose driver took over 20 blocks ago, and its last block.
fn aligning() -> (Rig, Block) {
  var rig = Rig.at_angle([guide], 600.0, 300.0)
  expect rig.approach().status is :aligning
  _ = rig.run(19)
  block = rig.world.sample()
  expect rig.step_with(block).status is :aligning
  (rig, block)
}

type Mishap = wire_cut | rear_frozen | knocked_aside | reversed

test "the tenth lost block stops a truck that's aligning" {
  var (rig, last) = aligning()
  mishap = each(Mishap.all)
  if mishap is :wire_cut { rig.world.wires.clear() }
  if mishap is :knocked_aside { rig.world.truck.y += each(-20.0, 20.0) }
  if mishap is :reversed {
    rig.direction = :backward
    rig.world.truck.motion = Motion { ..rig.world.truck.motion, direction: :backward, speed: 0 }
  }

  commands = List.filled_by(10, _ => {
    block = rig.world.sample()
    rig.step_with(if mishap is :rear_frozen { Block { ..block, rear: last.rear } } else { block })
  })

  expect commands[..9].all(command => command.status is :aligning and command.speed_limit == 500)
  expect commands[9].status is :stopped(:signal_lost)
  expect commands[9].speed_limit == 0 and commands[9].steering == 0
}

test "selecting another frequency ends an alignment, and selecting the same one doesn't" {
  var (rig, _) = aligning()
  var untouched = copy rig
  rig.driver.select(6250)
  rig.driver.approach()
  expect rig.run(20) == untouched.run(20)
  rig.driver.select(7000)
  command = rig.step()
  expect command.status is :searching and command.speed_limit == 0 and command.steering == 0
}

test "a leading bar that's under 15 mm from where it's expected is believed" {
  var (rig, _) = aligning()
  rig.world.truck.y += each(-12.0, 12.0)
  expect rig.run(10)
    .all(command => command.status is :aligning and command.survey.front is :wire(_))
  rig.align()
}

test "nine lost blocks are ridden out while aligning" {
  var (rig, _) = aligning()
  rig.world.wires.clear()
  expect rig.run(9).all(command => command.status is :aligning and command.steering != 0)
  rig.world.wires.push(guide)
  rig.align()
}

test "an aligning truck that's put straight on the wire is stopped, and not locked" {
  var (rig, _) = aligning()
  rig.world.truck.y = -30.0
  rig.world.truck.heading = 0.0
  expect rig.run(9).all(command => command.status is :aligning and command.pose is none)
  expect rig.step().status is :stopped(:signal_lost)
}

test "a truck can change direction while it aligns, if its other bar places the wire" {
  var rig = Rig.at_angle([guide], 60.0, 50.0)
  rig.driver.approach()
  for _ in 0..10 {
    _ = rig.driver.step(rig.world.sample(), rig.world.truck.motion)
  }

  rig.direction = :backward
  commands = rig.run(20)
  expect commands.all(command => command.status is :aligning)
    and commands[1].survey.rear is :wire(_)
  expect rig.driver.lost_blocks() == 0
}
