import wireguide { Config, Geometry }
import wireguide/simulator { Truck, Wire }
import ./rig { Rig, guide, stops_on_tenth, worn_truck }

const loud_neighbor = Wire { frequency: 6650.0, y: 60.0, strength: 16_000.0 }

test "a much stronger wire alongside doesn't pull the truck over" {
  var rig = Rig.under_way([guide, loud_neighbor])
  expect rig.run(500).all(command => command.status is :locked)
  expect rig.worst_offset < 4.0
}

test "when the selected wire dies, a stronger one in the same slot doesn't take its place" {
  var rig = Rig.under_way([guide])
  frequency = each(3125.0, 5200.0, 6150.0, 6200.0, 6300.0, 6350.0, 6450.0, 6650.0, 12_500.0)
  rig.world.wires = [Wire { frequency, strength: each(2000.0, 16_000.0) }]
  expect rig.run(10)[9].status is :stopped(:signal_lost)
  rig.driver.resume()
  expect rig.run(200).all(command => command.status is :searching)
  expect rig.driver.frequency() == 6250
}

test "a stronger wire 30 Hz away stops the truck before it can lead it off" {
  var rig = Rig.at_full_speed([guide])
  start = copy rig.world.truck.x
  rig.world.wires.push(Wire { frequency: 6280.0, strength: 8000.0 })
  for _ in 0..100 {
    rig.world.wires[1].y = 0.002 * (rig.world.truck.x - start)
    _ = rig.step()
  }

  expect rig.driver.status() is :stopped(:signal_lost)
  _ = rig.run(125)
  expect rig.world.truck.motion.speed == 0 and rig.worst_offset < 10.0
}

test "there's no lock with one bar over the selected wire and the other over its neighbor" {
  // The front bar is at y = 300, and the rear one at y = -100.
  truck = Truck { ..worn_truck, heading: 252.7 }
  (y, other_y) = each((300.0, -100.0), (-100.0, 300.0))
  var rig = Rig([Wire { ..guide, y }, Wire { frequency: 7000.0, y: other_y }], truck)
  for command in rig.run(100) {
    expect command.survey.front is :wire(_) or command.survey.rear is :wire(_)
    expect command.status is :searching
  }
}

test "there's no lock with one bar over the wire and the other over its return" {
  truck = Truck { ..worn_truck, heading: 252.7 }
  var rig = Rig([Wire { ..guide, y: 300.0 }, Wire { ..guide, y: -100.0, strength: -2000.0 }], truck)
  expect rig.run(100)
    .all(command => command.status is :searching and command.survey.front is :out_of_phase)
}

test "there's no lock across two wires of the selected frequency that are out of step" {
  // The front bar is at y = 1200, and the rear one at y = -400.
  geometry = Geometry { front_bar: 12_000, rear_bar: -4000 }
  truck = Truck { ..worn_truck, geometry, heading: 100.2 }
  other = Wire { ..guide, y: -400.0, phase: each(-2000.0, -900.0, 900.0, 2000.0) }
  var rig = Rig([Wire { ..guide, y: 1200.0 }, other], truck, Config { geometry })
  expect rig.run(100)
    .all(command => command.status is :searching and command.survey.front is :out_of_phase)

  // Nothing but the phase tells them from one wire.
  rig.world.wires[1].phase = 0.0
  expect rig.run(10)[9].status is :locked
}

test "selecting a neighbor in another slot stops the truck, and resuming moves it over" {
  var rig = Rig.under_way([guide, Wire { ..loud_neighbor, y: 45.0 }])
  rig.driver.select(6650)
  expect stops_on_tenth(rig.run(10))
  rig.driver.resume()
  expect rig.run(9).all(command => command.status is :searching and command.speed_limit == 0)
  expect rig.run(1000).all(command => command.status is :locked)
  expect (rig.world.truck.y - 45.0).abs() < 3.0
}

// Their sum is a tone at the selected frequency, whose beat can keep step with the blocks.
test "two wires on either side of the selected frequency aren't taken for it" {
  distance = each(50.0, 100.0, 200.0, 300.0)
  below = Wire { frequency: 6250.0 - distance, strength: 8000.0 }
  var rig = Rig([below, Wire { ..below, frequency: 6250.0 + distance }])
  expect rig.run(100).all(command => command.status is :searching)
}

// Rounding in the reference waves lets a few counts of these wires through, with no detuning.
test "a strong wire far from the selected frequency isn't taken for a faint one on it" {
  (selected, frequency, phase) = each((13_480, 500.0, 800.0), (3500, 16_000.0, 800.0))
  wire = Wire { frequency, strength: 30_000.0, phase }
  config = Config { min_signal: 1, refuse_stale_samples: false }
  var rig = Rig([wire], Truck { y: 20.0, noise: 0.0 }, config, selected: selected)
  expect rig.run(20)
    .all(command => command.status is :searching and command.survey.front is :unheard(:weak))
}
