// A long rail's eddy currents make it a second, weaker wire of the selected frequency.
import wireguide { Config }
import wireguide/simulator { Steel, Truck }
import ./rig { Rig, guide, worn_truck }

const knows_strength = Config { wire_strength: 2000 }

test "a truck that knows the wire's strength doesn't start on a rail" {
  (y, eddy_share) = each((300.0, 0.8), (250.0, 1.0))
  var rig = Rig([guide], Truck { ..worn_truck, y }, knows_strength)
  rig.world.steel.push(Steel { x: 0.0, y, length: 60_000.0, eddy_share })
  expect rig.run(600).all(command => command.status is :searching and command.speed_limit == 0)
}
