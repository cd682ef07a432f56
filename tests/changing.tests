// Selecting another wire while the truck is under way.
import wireguide { Command, Config, Direction }
import wireguide/simulator { Wire }
import ./rig { Rig, guide }

const next_wire = Wire { frequency: 7000.0 }
const knows_strength = Config { wire_strength: 2000 }

// Has the worn truck follow the 6250 Hz wire for 600 blocks.
fn at_full_speed(
  take wires: List<Wire>,
  config: Config = Config {},
  direction: Direction = :forward,
) -> Rig {
  var rig = Rig { ..Rig(wires, config: config), direction }
  _ = rig.run(600)
  expect rig.driver.status() is :locked and rig.world.truck.motion.speed == 2500
  rig
}

fn coasts(command: Command) -> Bool {
  command.status is :coasting and command.speed_limit == 500 and command.pose is not none
}

fn is_stopped(command: Command) -> Bool {
  command.status is :stopped(:signal_lost) and command.speed_limit == 0
}

fn stops_on_tenth(edit rig: Rig) -> Bool { rig.run(9).all(coasts) and is_stopped(rig.step()) }

test "the truck carries on at full speed onto a wire in the same slot" {
  var rig = at_full_speed([guide, next_wire], direction: each(Direction.all))
  rig.driver.select(7000)
  is_old_wire_cut = each(false, true)
  if is_old_wire_cut { rig.world.wires = [next_wire] }
  expect rig.run(600).all(command => command.status is :locked and command.speed_limit == 2500)
  expect rig.worst_offset < 4.0
}

test "without the new wire, the tenth block stops the truck, though the old one is live" {
  var rig = at_full_speed([guide])
  rig.driver.select(7000)
  expect rig.driver.status() is :coasting
  expect stops_on_tenth(edit rig)
  rig.driver.resume()
  command = rig.step()
  expect command.status is :searching and command.speed_limit == 0
}

test "a new wire that's switched on late locks in its first block" {
  var rig = at_full_speed([guide])
  rig.driver.select(7000)
  expect rig.run(each(5, 9)).all(coasts)
  rig.world.wires.push(next_wire)
  expect rig.step().status is :locked
}

test "a new wire that's 8 mm aside locks at once, and the truck moves over" {
  var rig = at_full_speed([guide, Wire { ..next_wire, y: 8.0 }])
  rig.driver.select(7000)
  expect rig.step().status is :locked
  _ = rig.run(600)
  for bar in [1200.0, -400.0] { expect (rig.world.truck.point(bar).1 - 8.0).abs() < 4.0 }
}

test "a new wire that's 40 mm aside gives no lock" {
  var rig = at_full_speed([guide, Wire { ..next_wire, y: 40.0 }])
  rig.driver.select(7000)
  expect stops_on_tenth(edit rig)
}

test "a weak new wire only locks if the strength isn't known" {
  weak = Wire { ..next_wire, strength: 1500.0 }
  var knowing = at_full_speed([guide, weak], knows_strength)
  knowing.driver.select(7000)
  expect stops_on_tenth(edit knowing)

  var unknowing = at_full_speed([guide, weak])
  unknowing.driver.select(7000)
  expect unknowing.step().status is :locked
}

test "a new wire that fades after its first lock stays locked" {
  var rig = at_full_speed([guide, next_wire], knows_strength)
  rig.driver.select(7000)
  expect rig.run(100).all(command => command.status is :locked)
  rig.world.wires[1].strength = 1500.0
  expect rig.run(500).all(command => command.status is :locked)
}

test "selecting the current frequency changes nothing" {
  var rig = at_full_speed([guide, next_wire])
  var untouched = copy rig
  rig.driver.select(6250)
  expect rig.driver.status() is :locked and rig.run(100) == untouched.run(100)
}

test "a driver that's aligning searches for the new wire" {
  var rig = Rig.at_angle([guide, next_wire], 600.0, 200.0)
  expect rig.approach().status is :aligning
  rig.driver.select(7000)
  command = rig.step()
  expect command.status is :searching and command.speed_limit == 0
}

test "a driver that's stopped stays stopped" {
  var rig = at_full_speed([guide, next_wire])
  rig.world.wires = [next_wire]
  expect stops_on_tenth(edit rig)
  rig.driver.select(7000)
  expect rig.run(100).all(is_stopped)
}

test "blocks that were lost before the selection still count toward the stop" {
  var rig = at_full_speed([guide])
  rig.world.wires.clear()
  lost = each(1, 4, 9)
  expect rig.run(lost).all(coasts)
  rig.driver.select(7000)
  expect rig.run(9 - lost).all(coasts)

  var in_time = copy rig
  in_time.world.wires = [next_wire]
  expect in_time.step().status is :locked
  expect is_stopped(rig.step())
}

test "selecting another wire in every block doesn't put off a stop" {
  var rig = at_full_speed([guide])
  for block in 1..=10 {
    rig.driver.select(7000 + 500 * block)
    command = rig.step()
    expect if block < 10 { coasts(command) } else { is_stopped(command) }
  }
}
