// The wire's known strength, in a search and after a lock. A change of wire's use of it is tested
// in changing.tests, and an entry's in aligning.tests.
import wireguide { Block, Command, Config, Motion }
import wireguide/simulator { Steel, Truck, Wire, World }
import ./drawn { AnyField }
import ./rig { Rig, guide, knows_strength, quiet_truck, stands, stops_on_tenth, worn_truck }

// Stands the truck right over the middle of a 60 m rail, whose eddy currents make it a second,
// weaker wire of the selected frequency.
fn over_rail(y: F64, eddy_share: F64, config: Config) -> Rig {
  var rig = Rig([guide], Truck { ..worn_truck, y }, config)
  rig.world.steel.push(Steel { x: 0.0, y, length: 60_000.0, eddy_share })
  rig
}

fn locks_on_tenth(edit rig: Rig) -> Bool { rig.run(9).all(stands) and rig.step().status is :locked }

test "a truck that knows the wire's strength doesn't start on a rail" {
  (y, eddy_share) = each((300.0, 0.8), (250.0, 1.0))
  var rig = over_rail(y, eddy_share, knows_strength)
  expect rig.run(600).all(stands)
}

test "a rail that reads within 10% of the known strength can still be taken for the wire" {
  var rig = over_rail(300.0, 0.8, Config { wire_strength: 1000 })
  expect rig.run(600).any(command => command.status is :locked)
}

test "a wire near the known strength locks on the tenth block" {
  var rig = Rig([Wire { ..guide, strength: each(1900.0, 2000.0, 2100.0) }], config: knows_strength)
  expect locks_on_tenth(edit rig)
}

test "a wire of another strength gives no lock, but the pose and the strengths are reported" {
  strength = each(1700.0, 2300.0)
  var rig = Rig([Wire { ..guide, strength }], config: knows_strength)
  for command in rig.run(100) {
    expect stands(command) and command.pose is some(pose) and pose.offset.abs() < 3.0
    for bar in [command.survey.front, command.survey.rear] {
      expect bar is :wire(fix) and (fix.strength - strength).abs() < 100.0
    }
  }
}

test "without a known strength, a wire of 1700 to 2300 locks on the tenth block" {
  var rig = Rig([Wire { ..guide, strength: each(1700.0, 1900.0, 2000.0, 2100.0, 2300.0) }])
  expect locks_on_tenth(edit rig)
}

test "one block of another strength starts the count again" {
  var rig = Rig([guide], config: knows_strength)
  expect rig.run(9).all(stands)
  rig.world.wires[0].strength = 1700.0
  expect stands(rig.step())
  rig.world.wires[0].strength = 2000.0
  expect locks_on_tenth(edit rig)
}

test "a wire that weakens keeps its lock, but doesn't get a new one after a stop" {
  weakened = Wire { ..guide, strength: 1700.0 }
  var rig = Rig.under_way([guide], knows_strength)
  rig.world.wires = [weakened]
  expect rig.run(100).all(command => command.status is :locked)
  rig.world.wires.clear()
  expect rig.run(9).all(command => command.status is :coasting)
  rig.world.wires = [weakened]
  expect rig.step().status is :locked

  rig.world.wires.clear()
  expect rig.run(10)[9].status is :stopped(:signal_lost)
  rig.world.wires = [weakened]
  rig.driver.resume()
  expect rig.run(200).all(stands)
  rig.world.wires = [guide]
  expect locks_on_tenth(edit rig)
}

test "a wire that fades by 15% stays locked, and so does any if the strength isn't known" {
  (config, strength) = each((knows_strength, 1700.0), (Config {}, 1300.0))
  var rig = Rig.at_full_speed([guide], config)
  rig.world.wires[0].strength = strength
  expect rig.run(600).all(command => command.status is :locked)
}

test "a wire that fades by 35% from the known strength is bridged for a meter" {
  var rig = Rig.at_full_speed([guide], knows_strength), micrometers = 0
  rig.world.wires[0].strength = 1300.0
  while micrometers <= 1_000_000 {
    micrometers += 10 * Int(rig.world.truck.motion.speed)
    status = rig.step().status
    expect status == if micrometers <= 1_000_000 { :bridging } else { :stopped(:unlocked_too_far) }
  }
}

test "a fast truck still steers for a wire that has faded by 35%, or through a missing block" {
  var rig = Rig([guide], Truck { y: 30.0 }, knows_strength)
  for _ in 0..10 {
    _ = rig.driver.step(rig.world.sample(), rig.world.truck.motion)
  }

  expect rig.driver.status() is :locked

  fast = Motion { direction: :forward, speed: 2500, steering: 0 }
  var deaf = copy rig.driver
  rig.world.wires[0].strength = 1300.0
  (faded, missing) = (rig.driver.step(rig.world.sample(), fast), deaf.step_without_samples(fast))
  expect faded.status is :bridging and missing.status is :coasting
  for command in [faded, missing] { expect command.speed_limit == 500 and command.steering < 0 }
}

test "the known strength applies to a newly selected wire too" {
  var rig = Rig.under_way([guide, Wire { frequency: 7000.0, strength: 3000.0 }], knows_strength)
  rig.driver.select(7000)
  expect stops_on_tenth(rig.run(10))
  rig.driver.resume()
  expect rig.run(100).all(stands)
  rig.world.wires[1].strength = 2000.0
  expect locks_on_tenth(edit rig)
}

type LinedUp = Int where -45 <= it <= 45

// This goes by the field's real strength, which a quiet truck reads to well within 1%.
test "a truck starts on a field within 10% of the known strength, and on no other" (
  field: AnyField,
  y: LinedUp,
) {
  for percent in [field.percent, 89, 91, 109, 111] {
    wire = Wire { ..guide, strength: field.strength(percent) }
    truck = Truck { ..quiet_truck, y: F64(y) }
    var rig = Rig([wire], truck, field.config())
    has_started = rig.run(12).any(command => command.speed_limit > 0)
    if (percent - 100).abs() != 10 { expect has_started == ((percent - 100).abs() < 10) }
  }
}

test "a truck keeps its lock while the field under each bar is within 25% of the known strength" (
  field: AnyField,
  y: LinedUp,
) {
  truck = Truck { ..quiet_truck, y: F64(y) }
  wire = Wire { ..guide, strength: F64(field.known) }
  var locked = Rig([wire], truck, field.config())
  expect locks_on_tenth(edit locked)
  for front in [field.percent, 74, 76, 124, 126] {
    for rear in [front - 2, front, front + 2] {
      var rig = copy locked
      var ahead = World([Wire { ..wire, strength: field.strength(front) }], truck)
      var behind = World([Wire { ..wire, strength: field.strength(rear) }], truck)
      block = Block { front: ahead.sample().front, rear: behind.sample().rear }
      status = rig.step_with(block).status
      error = max((front - 100).abs(), (rear - 100).abs())
      if error != 25 {
        expect status == if error < 25 { :locked } else { :bridging }
      }
    }
  }
}
