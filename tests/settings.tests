// Each of the caller's settings reaches the part of the driver that it's for.
import wireguide { Config, Geometry, Limits, Sighting }
import wireguide/simulator { Truck, Wire }
import ./rig { Rig, guide }

fn both_bars(take rig: Rig) -> [Sighting; 2] {
  survey = rig.step().survey
  [survey.front, survey.rear]
}

test "both bars are balanced against the caller's pilot level" {
  pilot_level = i16(each(500, 8000))
  config = Config { pilot_level }
  expect both_bars(Rig([guide], Truck { pilot_level: F64(pilot_level) }, config))
    .all(bar => bar is :wire(fix) and (fix.strength - 2000.0).abs() < 20.0)
  expect both_bars(Rig([guide], Truck {}, config)).all(bar => bar is :unheard(:bad_coil))
}

// A centered bar's coils have a root-sum-square of 1.142 times the wire's strength.
test "both bars need the caller's least signal, or 50 counts if that's more" {
  (min_signal, counts) = each((1, 50.0), (100, 100.0), (200, 200.0), (3000, 3000.0))
  config = Config { min_signal: i16(min_signal) }
  least = counts / 1.142
  expect both_bars(Rig([Wire { ..guide, strength: 1.02 * least }], Truck {}, config))
    .all(bar => bar is :wire(_))
  expect both_bars(Rig([Wire { ..guide, strength: 0.98 * least }], Truck {}, config))
    .all(bar => bar is :unheard(:weak))
}

test "by default, the least signal is 200 counts" {
  expect both_bars(Rig([Wire { ..guide, strength: 180.0 }], Truck {})).all(bar => bar is :wire(_))
  expect both_bars(Rig([Wire { ..guide, strength: 170.0 }], Truck {}))
    .all(bar => bar is :unheard(:weak))
}

test "the wire may be as far from its height as the caller allows" {
  tolerance = u32(each(3, 8, 20))
  side = each(-1, 1)
  config = Config { geometry: Geometry { height_tolerance: tolerance } }
  for (error, is_placed) in [(tolerance - 1, true), (tolerance + 1, false)] {
    truck = Truck { geometry: Geometry { coil_height: u32(80 + side * Int(error)) } }
    expect both_bars(Rig([guide], truck, config))
      .all(bar => if is_placed { bar is :wire(_) } else { bar is :distorted })
  }
}

test "an offset is 95% gone after five response distances" {
  response_distance = u32(each(700, 2000))
  var rig = Rig([guide], Truck { y: 40.0 }, Config { limits: Limits { response_distance } })
  for _ in 0..2000 {
    if rig.world.truck.x < 5.0 * F64(response_distance) { _ = rig.step() }
  }

  expect 1.0 < rig.world.truck.y < 2.0
}
