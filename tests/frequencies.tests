// The whole driver hears the selected wire, and no other, across its range of frequencies.
import wireguide { Command, Config, Driver, Frequency }
import wireguide/simulator { Truck, Wire, World }
import ./rig { Rig, without_motor, worn_truck }

// The motor's frequencies have tests of their own, in motor.tests.
const motorless_truck = without_motor(worn_truck, noise: 20.0)

fn is_locked_at(command: Command, offset: F64) -> Bool {
  command.status is :locked and command.pose is some(pose) and (pose.offset - offset).abs() < 1.0
}

// The selected wire is 30 mm to the right. Those to the left are each five times as strong.
fn crowded_aisle(frequency: Frequency) -> List<Wire> {
  below = Wire { frequency: F64(frequency - 400), y: 40.0, strength: 10_000.0 }
  above = Wire { ..below, frequency: F64(frequency + 400) }
  [Wire { frequency: F64(frequency), y: -30.0 }, below, above]
}

test "at every 50 Hz, the selected wire is found between two stronger ones" {
  for selected in 500..=20_000 by 50 {
    var rig = Rig(crowded_aisle(selected), motorless_truck, selected: selected)
    expect is_locked_at(rig.run(10)[9], 30.0)
  }
}

test "at every 50 Hz, the default truck locks and drives with the default driver" {
  for selected in 500..=20_000 by 50 {
    var rig = Rig([Wire { frequency: F64(selected) }], Truck {}, selected: selected)
    expect rig.run(30)[9..]
      .all(command => command.status is :locked and command.speed_limit == 2500)
  }
}

test "any frequency can be selected from any other" (first: Frequency, second: Frequency) {
  var rig = Rig(crowded_aisle(first), motorless_truck, selected: first)
  expect is_locked_at(rig.run(10)[9], 30.0)
  rig.world = World(crowded_aisle(second), motorless_truck)
  rig.driver.select(second)
  expect rig.run(10).all(command => is_locked_at(command, 30.0))

  // A driver that's still searching needs its ten blocks.
  rig.driver = Driver(first)
  rig.world = World(crowded_aisle(second), motorless_truck)
  rig.driver.select(second)
  expect rig.run(9).all(command => command.status is :searching)
  expect is_locked_at(rig.step(), 30.0)
}

test "at any frequency, the wire may be 10 Hz out" (selected: Frequency) {
  for error in [-10, 10] {
    var rig = Rig([Wire { frequency: F64(selected + error) }], motorless_truck, selected: selected)
    expect is_locked_at(rig.run(10)[9], 0.0)
  }
}

// With no noise, and with the least signal that a caller can ask for, nothing masks a leak.
fn hears_nothing(selected: Frequency, wire: Wire) -> Bool {
  config = Config { min_signal: 1, refuse_stale_samples: false }
  var rig = Rig([wire], Truck { y: 20.0, noise: 0.0 }, config, selected: selected)
  rig.run(3)
    .all(command => command.survey.front is :unheard(_) and command.survey.rear is :unheard(_))
}

test "at any frequency, a wire that's 30 to 500 Hz away isn't heard" (
  selected: Frequency,
  seed: u16,
) {
  distance = 30 + seed % 471
  for strength in [300.0, 3000.0, 30_000.0] {
    for away in [-30, 30, -Int(distance), distance] {
      expect hears_nothing(selected, Wire { frequency: F64(selected + away), strength })
    }
  }
}

test "of all the pairs of frequencies at every 250 Hz, only a wire's own hears it" {
  drivers = List.filled_by(79, at => Driver(500 + 250 * at, Config { min_signal: 1 }))
  for frequency in 500..=20_000 by 250 {
    var world =
      World([Wire { frequency: F64(frequency), strength: 30_000.0 }], Truck { noise: 0.0 })
    block = world.sample()
    for fresh in drivers {
      var driver = copy fresh
      survey = driver.step(block, world.truck.motion).survey
      if driver.frequency() == frequency {
        expect survey.front is :wire(_) and survey.rear is :wire(_)
      } else {
        expect survey.front is :unheard(_) and survey.rear is :unheard(_)
      }
    }
  }
}

// It makes the coils' gains look wrong, which is why README.md says to keep clear of the pilot
// tone.
test "a wire on the pilot tone's frequency can pull the truck 43 mm" {
  stray = Wire { frequency: 21_000.0, y: 58.0, strength: 4780.0, phase: 2150.0 }
  var rig = Rig([Wire { frequency: 6250.0 }, stray], Truck {})
  expect rig.run(1500)[1499].status is :stopped(:signal_lost)
  expect rig.worst_offset.round() == 43.0
}

test "a wire that's in phase with the pilot tone, or opposite, pulls the truck less than 30 mm" {
  stray = Wire {
    frequency: 21_000.0,
    y: each(40.0, 100.0, 250.0),
    strength: each(-1000.0, 300.0, 2000.0, 16_000.0),
  }

  var rig = Rig([Wire { frequency: 6250.0 }, stray], motorless_truck)
  _ = rig.run(500)
  expect rig.worst_offset < 30.0
}
