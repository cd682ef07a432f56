// A long rail's eddy currents make it a second, weaker wire of the selected frequency.
import wireguide { Config }
import wireguide/simulator { Steel, Truck, Wire }
import ./rig { Rig, guide, worn_truck }

const knows_strength = Config { wire_strength: 2000 }

test "a truck that knows the wire's strength doesn't start on a rail" {
  (y, eddy_share) = each((300.0, 0.8), (250.0, 1.0))
  var rig = Rig([guide], Truck { ..worn_truck, y }, knows_strength)
  rig.world.steel.push(Steel { x: 0.0, y, length: 60_000.0, eddy_share })
  expect rig.run(600).all(command => command.status is :searching and command.speed_limit == 0)
}

data AnyField {
  known: u32 where 500 <= it <= 10_000,
  percent: Int where 50 <= it <= 200,  // The real strength, against the known one.
  y: Int where -45 <= it <= 45,
}

// This goes by the field's real strength, which a quiet truck reads to well within 1%.
test "a truck starts on a field within 10% of the known strength, and on no other" (
  field: AnyField,
) {
  for percent in [field.percent, 89, 91, 109, 111] {
    wire = Wire { ..guide, strength: F64(field.known) * F64(percent) / 100.0 }
    truck = Truck { ..worn_truck, y: F64(field.y), motor_whine: 0.0, noise: 1.0 }
    var rig = Rig([wire], truck, Config { wire_strength: field.known })
    has_started = rig.run(12).any(command => command.speed_limit > 0)
    if (percent - 100).abs() != 10 { expect has_started == ((percent - 100).abs() < 10) }
  }
}
