import wireguide { Config, Geometry, LockRules }
import wireguide/simulator { Truck }
import ./rig { Rig, guide, with_bars_moved, worn_truck }

test "the truck stands until the tenth block of agreement" {
  var rig = Rig([guide])
  expect rig.run(9).all(command => command.status is :searching and command.speed_limit == 0)
  command = rig.step()
  expect command.status is :locked and command.speed_limit == 2500
}

test "one block without agreement starts the count toward a lock again" {
  needed = each(2, 10, 30)
  var rig = Rig([guide], config: Config { lock: LockRules { blocks_to_lock: u32(needed) } })
  expect rig.run(needed - 1).all(command => command.status is :searching)
  expect rig.driver.step_without_samples(rig.world.truck.motion).status is :searching
  expect rig.run(needed - 1).all(command => command.status is :searching)
  expect rig.step().status is :locked
}

test "a first lock needs each bar within 50 mm of the wire" {
  front = each(-76.0, -51.0, -49.0, 0.0, 49.0, 51.0, 76.0)
  rear = each(-76.0, -51.0, -49.0, 0.0, 49.0, 51.0, 76.0)
  var rig = Rig([guide], with_bars_moved(Truck {}, front, rear))
  has_locked = rig.run(30).any(command => command.status is :locked)
  expect has_locked == (front.abs() < 50.0 and rear.abs() < 50.0)
}

test "the pose is reported, but there's no lock, until the truck is lined up" {
  var rig = Rig([guide], Truck { ..worn_truck, y: 40.0, heading: 50.0 })
  expect rig.run(100).all(command => command.status is :searching)
  pose = rig.step().pose else panic("both bars can place the wire")
  expect (pose.offset - 40.0).abs() < 2.0 and (pose.heading - 50.0).abs() < 3.0
}

test "a truck that's moved while it searches is found in its new place" {
  var rig = Rig([guide], Truck { y: 110.0 })
  expect rig.run(20).all(command => command.status is :searching and command.pose is not none)
  rig.world.truck.y = -30.0
  expect rig.step().pose is none
  for command in rig.run(9) {
    expect command.status is :searching
    expect command.pose is some(pose) and (pose.offset + 30.0).abs() < 3.0
  }

  expect rig.step().status is :locked
}

test "a truck that's moved while it's stopped locks in its new place" {
  var rig = Rig.under_way([guide])
  rig.world.wires.clear()
  expect rig.run(100)[9..].all(command => command.status is :stopped(_) and command.pose is none)
  rig.world.wires.push(guide)
  rig.world.truck.y = 40.0
  rig.driver.resume()
  command = rig.run(10)[9]
  expect command.status is :locked
  expect command.pose is some(pose) and (pose.offset - 40.0).abs() < 3.0
}

test "the truck settles on the wire from each corner of the lock's range, in both directions" {
  front = each(-47.0, 47.0)
  rear = each(-47.0, 47.0)
  var rig = Rig([guide], with_bars_moved(worn_truck, front, rear))
  rig.direction = each(:forward, :backward)
  _ = rig.run(1200)
  command = rig.step()
  expect command.status is :locked and command.speed_limit == 2500
  expect rig.offset() < 3.0 and rig.worst_offset < 75.0
}

test "a worn truck keeps its lock, and stays within 4 mm of the wire" (seed: u32) {
  var rig = Rig([guide], seed: seed)
  if seed % 2 == 1 { rig.direction = :backward }
  expect rig.run(400)[9..].all(command => command.status is :locked)
  expect rig.worst_offset < 4.0
}

test "a smaller truck that's steered from behind settles too" {
  geometry = Geometry {
    wheelbase: 1200,
    front_bar: 100,
    rear_bar: -1100,
    coil_spacing: 70,
    coil_height: 60,
  }

  var rig = Rig([guide], Truck { ..worn_truck, geometry, y: 32.0 }, Config { geometry })
  rig.direction = each(:forward, :backward)
  expect rig.run(1200)[1199].status is :locked and rig.offset() < 3.0
}
