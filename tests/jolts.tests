// A bump or a skid moves the truck sideways, which its wheels don't report.
import wireguide { Direction }
import wireguide/simulator { Truck }
import ./rig { Rig, guide }

// Moves each bar so many millimeters to the left.
fn jolt(edit truck: Truck, front: F64, rear: F64) {
  truck.y += (front + 3.0 * rear) / 4.0
  truck.heading += (front - rear) / 1.6
}

test "a truck whose leading end is knocked to the left isn't steered further left" {
  var rig = Rig([guide])
  rig.direction = each(Direction.all)
  _ = rig.run(60)
  (front, rear) = if rig.direction is :forward { (50.0, 0.0) } else { (0.0, 50.0) }
  jolt(edit rig.world.truck, front, rear)
  expect rig.run(300).all(command => command.steering < 5)
}
