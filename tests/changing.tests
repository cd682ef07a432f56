// Selecting another wire while the truck is under way.
import wireguide { Block, Command, Config, Direction, LockRules, Status }
import wireguide/simulator { Steel, Truck, Wire, World }
import ./drawn { AnyField }
import ./rig {
  Rig, coasts, guide, has_lost_signal, knows_strength, quiet_truck, stops_on_tenth, without_motor,
  worn_truck,
}

const next_wire = Wire { frequency: 7000.0 }

test "the truck carries on at full speed onto a wire in the same slot" {
  var rig = Rig.at_full_speed([guide, next_wire], direction: each(Direction.all))
  rig.driver.select(7000)
  is_old_wire_cut = each(false, true)
  if is_old_wire_cut { rig.world.wires = [next_wire] }
  expect rig.run(600).all(command => command.status is :locked and command.speed_limit == 2500)
  expect rig.worst_offset < 4.0
}

test "without the new wire, the tenth block stops the truck, though the old one is live" {
  var rig = Rig.at_full_speed([guide])
  rig.driver.select(7000)
  expect rig.driver.status() is :coasting
  expect stops_on_tenth(rig.run(10))
  rig.driver.resume()
  command = rig.step()
  expect command.status is :searching and command.speed_limit == 0
}

test "a new wire that's switched on late locks in its first block" {
  var rig = Rig.at_full_speed([guide])
  rig.driver.select(7000)
  expect rig.run(each(5, 9)).all(coasts)
  rig.world.wires.push(next_wire)
  expect rig.step().status is :locked
}

test "a new wire that's 8 mm aside locks at once, and the truck moves over" {
  var rig = Rig.at_full_speed([guide, Wire { ..next_wire, y: 8.0 }])
  rig.driver.select(7000)
  expect rig.step().status is :locked
  _ = rig.run(600)
  for bar in [1200.0, -400.0] { expect (rig.world.truck.point(bar).1 - 8.0).abs() < 4.0 }
}

test "a new wire that's 40 mm aside gives no lock" {
  var rig = Rig.at_full_speed([guide, Wire { ..next_wire, y: 40.0 }])
  rig.driver.select(7000)
  expect stops_on_tenth(rig.run(10))
}

test "a weak new wire only locks if the strength isn't known" {
  weak = Wire { ..next_wire, strength: 1500.0 }
  var knowing = Rig.at_full_speed([guide, weak], knows_strength)
  knowing.driver.select(7000)
  expect stops_on_tenth(knowing.run(10))

  var unknowing = Rig.at_full_speed([guide, weak])
  unknowing.driver.select(7000)
  expect unknowing.step().status is :locked
}

test "the tenth block stops a truck whose new wire is 15% from the known strength" {
  wrong = Wire { ..next_wire, strength: each(1700.0, 2300.0) }
  var rig = Rig.at_full_speed([guide, wrong], knows_strength)
  rig.driver.select(7000)
  expect rig.run(9).all(command => command.status is :coasting | :locked)
  command = rig.step()
  expect command.status is :stopped(:wrong_strength) and command.speed_limit == 0
}

test "after a stop for the wrong strength, a search refuses that wire and finds the old one" {
  var rig = Rig.at_full_speed([guide, Wire { ..next_wire, strength: 1700.0 }], knows_strength)
  rig.driver.select(7000)
  expect rig.run(10)[9].status is :stopped(:wrong_strength)
  _ = rig.run(190)
  rig.driver.resume()
  expect rig.run(300).all(command => command.status is :searching)
  rig.driver.select(6250)
  expect rig.run(9).all(command => command.status is :searching)
  expect rig.step().status is :locked
}

// Returns a rig that has just had a wire selected at full speed. That wire is 300 mm to the left,
// and a long rail is under the truck.
fn change_over_rail(config: Config) -> Rig {
  var rig = Rig.at_full_speed([guide], config)
  rig.world.wires.push(Wire { ..next_wire, y: 300.0 })
  rig.world.steel.push(Steel { x: 0.0, y: 0.0, length: 600_000.0, eddy_share: 0.8 })
  rig.driver.select(7000)
  rig
}

test "a change of wire only locks on a rail under the truck if the strength isn't known" {
  var unknowing = change_over_rail(Config {}), knowing = change_over_rail(knows_strength)
  for command in unknowing.run(10) {
    expect command.status is :locked
    for bar in [command.survey.front, command.survey.rear] {
      expect bar is :wire(fix) and fix.offset.abs() < 15.0
    }
  }

  expect stops_on_tenth(knowing.run(10))
}

test "a new wire 8% from the known strength stays locked, as does a weaker one if none is known" {
  (config, strength) = each((knows_strength, 1840.0), (knows_strength, 2160.0), (Config {}, 1700.0))
  var rig = Rig.at_full_speed([guide, Wire { ..next_wire, strength }], config)
  rig.driver.select(7000)
  expect rig.run(600).all(command => command.status is :locked)
}

test "a new wire that fades after its first lock stays locked" {
  var rig = Rig.at_full_speed([guide, next_wire], knows_strength)
  rig.driver.select(7000)
  expect rig.run(100).all(command => command.status is :locked)
  rig.world.wires[1].strength = 1700.0
  expect rig.run(500).all(command => command.status is :locked)
}

test "selecting the current frequency changes nothing" {
  var rig = Rig.at_full_speed([guide, next_wire])
  var untouched = copy rig
  rig.driver.select(6250)
  expect rig.driver.status() is :locked and rig.run(100) == untouched.run(100)
}

test "a driver that's aligning searches for the new wire" {
  var rig = Rig.at_angle([guide, next_wire], 600.0, 200.0)
  expect rig.approach().status is :aligning
  rig.driver.select(7000)
  command = rig.step()
  expect command.status is :searching and command.speed_limit == 0
}

test "a driver that's stopped stays stopped" {
  var rig = Rig.at_full_speed([guide, next_wire])
  rig.world.wires = [next_wire]
  expect stops_on_tenth(rig.run(10))
  rig.driver.select(7000)
  expect rig.run(100).all(has_lost_signal)
}

test "blocks that were lost before the selection still count toward the stop" {
  var rig = Rig.at_full_speed([guide])
  rig.world.wires.clear()
  lost = each(1, 4, 9)
  expect rig.run(lost).all(coasts)
  rig.driver.select(7000)
  expect rig.run(9 - lost).all(coasts)

  var in_time = copy rig
  in_time.world.wires = [next_wire]
  expect in_time.step().status is :locked
  expect has_lost_signal(rig.step())
}

test "selecting another wire in every block doesn't put off a stop" {
  var rig = Rig.at_full_speed([guide])
  for block in 1..=10 {
    rig.driver.select(7000 + 500 * block)
    command = rig.step()
    expect if block < 10 { coasts(command) } else { has_lost_signal(command) }
  }
}

// Other old wires within 50 Hz can give a lock, so sites mustn't have them. The next test has one.
test "without motor noise, an old wire up to 30 times as strong gives no lock" {
  var rig = Rig([guide], without_motor(worn_truck, noise: 100.0))
  expect rig.run(20)[19].status is :locked
  rig.world.wires[0].strength = each(2000.0, 8000.0, 20_000.0, 60_000.0)
  rig.driver.select(each(3125, 6220, 6280, 6350, 6650, 7000, 12_500, 18_750))
  expect stops_on_tenth(rig.run(10))
}

test "an old wire that's 30 Hz from the selected frequency isn't followed for 100 blocks" {
  var rig = Rig.at_full_speed([Wire { frequency: 3500.0 }], selected: 3500)
  rig.driver.select(3530)
  expect rig.run(100)[99].status is :stopped(:signal_lost)
}

test "a new wire locks beside an old one that's eight times as strong" {
  var rig = Rig.at_full_speed([Wire { ..guide, strength: 16_000.0 }, next_wire])
  rig.driver.select(7000)
  expect rig.run(100).all(command => command.status is :locked)
}

test "the 50 mm rule doesn't apply to a change of wire" {
  var rig = Rig([guide, next_wire])
  rig.slide_to(each(-70.0, 70.0))
  rig.driver.select(7000)
  expect rig.step().status is :locked
}

test "a new wire that only one end can place isn't bridged" {
  var rig = Rig([guide, next_wire])
  rig.slide_to(0.0)
  rig.world.steel.push(Steel { x: each(1200.0, -400.0), y: 100.0, magnetic_share: -0.5 })
  expect rig.run(20).all(command => command.status is :bridging)
  rig.driver.select(7000)
  expect stops_on_tenth(rig.run(10))
}

test "a change of wire doesn't start the unlocked distance again" {
  var rig = Rig([guide], config: Config { lock: LockRules { max_unlocked_travel: 100 } })
  rig.slide_to(0.0)

  // The wheels report 5 mm a block, while the front bar stays over a plate.
  rig.world.steel.push(Steel { x: 1200.0, y: 100.0, magnetic_share: -0.5 })
  rig.world.truck.motion.speed = 500
  moved = rig.world.truck.motion
  for _ in 0..15 {
    expect rig.driver.step(rig.world.sample(), moved).status is :bridging
  }

  rig.driver.select(7000)
  for _ in 0..5 { expect coasts(rig.driver.step(rig.world.sample(), moved)) }
  expect rig.driver.step(rig.world.sample(), moved).status is :stopped(:unlocked_too_far)
}

test "a field that's refused doesn't move the estimate or steer the truck" {
  var rig = Rig.at_full_speed([guide], knows_strength)
  rig.driver.select(7000)
  var without = copy rig
  rig.world.wires.push(Wire { ..next_wire, y: 10.0, strength: 1500.0 })
  for _ in 0..9 {
    (command, expected) = (rig.step(), without.step())
    expect command.survey.front is :wire(_) and command.survey.rear is :wire(_)
    expect coasts(command) and command.pose == expected.pose
    expect command.steering == expected.steering
  }
}

test "a truck that's turning toward the wire goes on steering through a change" {
  var rig = Rig([guide], Truck { ..worn_truck, y: 40.0 })
  _ = rig.run(60)
  var unchanged = copy rig
  rig.driver.select(7000)
  for _ in 0..9 {
    truck = copy rig.world.truck
    (command, expected) = (rig.step(), unchanged.step())
    expect command.pose is some(pose) and (pose.offset - truck.y).abs() < 2.0
    expect expected.steering < -30 and (command.steering - expected.steering).abs() < 5
  }
}

test "going back to the old wire needs the known strength again" {
  var rig = Rig.at_full_speed([guide], knows_strength)
  rig.world.wires[0].strength = 1700.0
  expect rig.step().status is :locked
  rig.driver.select(7000)
  rig.driver.select(6250)
  expect rig.run(5).all(coasts)
  rig.world.wires = [guide]
  expect rig.step().status is :locked
}

// This goes by the field's real strength, which a quiet truck reads to well within 1%.
test "a new wire locks if it's within 10% of the known strength, and not otherwise" (
  field: AnyField,
) {
  old_wire = Wire { ..guide, strength: F64(field.known) }
  for percent in [field.percent, 89, 91, 109, 111] {
    new_wire = Wire { ..next_wire, strength: field.strength(percent) }
    var rig = Rig([old_wire], quiet_truck, field.config())
    expect rig.run(10)[9].status is :locked
    rig.world.wires = [new_wire]  // The strongest two would clip the samples together.
    rig.driver.select(7000)
    has_locked = rig.run(12).any(command => command.status is :locked)
    if (percent - 100).abs() != 10 { expect has_locked == ((percent - 100).abs() < 10) }
  }
}

// This goes by the real strength too, which the loud truck can misread by 5% in one block.
test "whatever the noise, a new wire that's 13% out or more isn't followed for ten blocks" (
  seed: u32,
  further: u8,
) {
  for error in [260.0, 260.0 + F64(further)] {
    for strength in [2000.0 - error, 2000.0 + error] {
      var rig = Rig([guide, Wire { ..next_wire, strength }], config: knows_strength, seed: seed)
      expect rig.run(10 + seed % 10).last()?.status == :locked
      rig.driver.select(7000)
      expect rig.run(10)[9].speed_limit == 0
    }
  }
}

// Returns a quiet truck that knows the strength, and has just had 7000 Hz selected under way.
fn just_changed(lock: LockRules = LockRules {}) -> Rig {
  var rig = Rig([guide], Truck {}, Config { ..knows_strength, lock })
  expect rig.run(lock.blocks_to_lock).last()?.status == :locked
  rig.driver.select(7000)
  rig
}

// Has each bar hear the selected wire at its own strength, for so many blocks.
fn hear(edit rig: Rig, blocks: Int, front: F64, rear: F64) -> Status {
  for _ in 0..blocks {
    rig.world.wires = [Wire { frequency: F64(rig.driver.frequency()), strength: front }]
    var behind: World = copy rig.world
    behind.wires[0].strength = rear
    _ = rig.step_with(Block { front: rig.world.sample().front, rear: behind.sample().rear })
  }

  rig.driver.status()
}

test "each bar has its own average, over `blocks_to_lock` blocks" {
  blocks = each(2, 10, 25)
  average = each(1790.0, 1810.0, 2190.0, 2210.0)
  var rig = just_changed(LockRules { blocks_to_lock: u32(blocks) })
  expect hear(edit rig, 1, 2000.0, 2000.0) is :locked
  rest = (average * F64(blocks) - 2000.0) / F64(blocks - 1)
  other = if rest < 2000.0 { 1900.0 } else { 2100.0 }
  (front, rear) = each((rest, other), (other, rest))
  expect hear(edit rig, blocks - 2, front, rear) is :locked
  is_wrong = (average - 2000.0).abs() > 200.0
  expect hear(edit rig, 1, front, rear)
    == if is_wrong { :stopped(:wrong_strength) } else { :locked }
}

test "coasting and bridging blocks count toward the averages, but only if the bars agree" {
  var rig = just_changed()
  expect hear(edit rig, 2, 1400.0, 1400.0) is :coasting
  expect hear(edit rig, 5, 2000.0, 2000.0) is :locked
  expect hear(edit rig, 3, 2000.0, 4000.0) is :bridging
  expect hear(edit rig, 3, 0.0, 0.0) is :coasting
  expect hear(edit rig, 2, 1400.0, 1400.0) is :bridging
  expect hear(edit rig, 1, 2000.0, 2000.0) is :stopped(:wrong_strength)
}

test "a new wire whose averages pass before its first lock still needs that lock" {
  var rig = just_changed(LockRules { blocks_to_lock: 2 })
  for strength in [1700.0, 2300.0, 1600.0, 1600.0] {
    expect hear(edit rig, 1, strength, strength) is :coasting
  }

  expect hear(edit rig, 1, 2000.0, 2000.0) is :locked
  expect hear(edit rig, 10, 1600.0, 1600.0) is :locked
}

test "selecting another frequency starts the averages again, and the current one doesn't" {
  var rig = just_changed()
  expect hear(edit rig, 1, 2000.0, 2000.0) is :locked
  expect hear(edit rig, 8, 1700.0, 1700.0) is :locked
  var reselected = copy rig
  reselected.driver.select(7000)
  expect hear(edit reselected, 1, 2000.0, 2000.0) is :stopped(:wrong_strength)

  rig.driver.select(6250)
  expect hear(edit rig, 1, 2000.0, 2000.0) is :locked
  expect hear(edit rig, 8, 2300.0, 2300.0) is :locked
  expect hear(edit rig, 1, 2300.0, 2300.0) is :stopped(:wrong_strength)
}

test "selecting every nine blocks puts off a stop for the wrong strength" {
  var rig = Rig([guide], Truck {}, knows_strength)
  expect rig.run(10)[9].status is :locked
  for _ in 0..20 {
    rig.driver.select(if rig.driver.frequency() == 6250 { 7000 } else { 6250 })
    expect hear(edit rig, 1, 2000.0, 2000.0) is :locked
    for _ in 0..8 { expect hear(edit rig, 1, 1700.0, 1700.0) is :locked }
  }

  expect hear(edit rig, 1, 1700.0, 1700.0) is :stopped(:wrong_strength)
}

test "a stop for distance comes before one for the wrong strength" {
  (max_unlocked_travel, expected) =
    each((0, Status.stopped(:unlocked_too_far)), (1000, Status.stopped(:wrong_strength)))
  var rig =
    just_changed(LockRules { blocks_to_lock: 1, max_unlocked_travel: u32(max_unlocked_travel) })
  expect hear(edit rig, 1, 1700.0, 1700.0) == expected
}

test "a stop drops the averages" {
  var rig = just_changed()
  expect hear(edit rig, 9, 1400.0, 1400.0) is :coasting
  expect hear(edit rig, 1, 0.0, 0.0) is :stopped(:signal_lost)
  expect hear(edit rig, 1, 1400.0, 1400.0) is :stopped(:signal_lost)
  rig.driver.resume()
  expect hear(edit rig, 30, 2000.0, 2000.0) is :locked
}
