import ./signal/detector { Detector }
import ./signal/samples { CoilSamples }

const guide = Wire { frequency: 6250.0 }

fn has_amplitudes(bar: BarSamples, expected: [F64; 3]) -> Bool {
  detector = Detector(6250)
  [0, 1, 2].all(at => (detector.measure(bar[at]).wire.amplitude() - expected[at]).abs() < 2.0)
}

// At 100 mm to the side and 80 mm up, the field is 6400 / 16400 of that above the wire.
test "the field falls off to either side of the wire" {
  var world = World([guide])
  expect has_amplitudes(world.sample().front, [780.5, 2000.0, 780.5])
  world.truck.y = 100.0
  expect has_amplitudes(world.sample().rear, [275.9, 780.5, 2000.0])
}

test "each coil has its own gain" {
  var world = World([guide], Truck { rear_gains: [2.0, 0.5, 1.0] })
  block = world.sample()
  expect has_amplitudes(block.front, [780.5, 2000.0, 780.5])
  expect has_amplitudes(block.rear, [1561.0, 1000.0, 780.5])
}

test "steel only distorts the bar above it" {
  var world = World([guide])
  world.steel.push(Steel { x: 1200.0, y: 0.0, magnetic_share: -0.5 })
  block = world.sample()
  expect has_amplitudes(block.front, [390.2, 1000.0, 390.2])
  expect has_amplitudes(block.rear, [780.5, 2000.0, 780.5])
}

test "a tone carries on from one block into the next" {
  var world = World([guide], Truck { pilot_level: 0.0, noise: 0.0 })
  expect world.sample().front[1][0] == 2000
  expect world.sample().front[1][0] == -2000  // 62.5 cycles later.
}

test "by default no coil repeats a block, even if the wire's tone does" {
  gain = each(0.5, 1.0)
  var world = World([Wire { frequency: each(6250.0, 12_000.0) }], Truck { front_gains: [gain; 3] })
  var heard = List<CoilSamples>()
  for _ in 0..50 {
    coil = world.sample().front[1]
    expect not heard.has(coil)
    heard.push(coil)
  }
}

test "a wire's tone starts at its phase" {
  var world = World([Wire { ..guide, phase: 1000.0 }])
  heard = Detector(6250).measure(world.sample().front[1]).wire
  expect (heard - Phasor.polar(2000.0, 1.0)).amplitude() < 2.0
}

test "too strong a field saturates the ADC" {
  var world = World([Wire { ..guide, strength: 50_000.0 }])
  coil = world.sample().front[1]
  expect coil.max() == 32_767 and coil.min() == -32_768
}

test "a steered truck drives in a circle" {
  var truck = Truck { motion: Motion { direction: :forward, speed: 100, steering: 785 } }
  for _ in 0..2515 { truck.drive(:forward, 100, 785) }  // A quarter turn, of radius 1600 mm.
  expect (truck.x - 1600.0).abs() < 3.0 and (truck.y - 1600.0).abs() < 3.0
  expect (truck.heading - 1571.0).abs() < 2.0
}

test "a truck brakes before it reverses" {
  var truck = Truck { motion: Motion { direction: :forward, speed: 1000, steering: 0 } }
  for _ in 0..50 { truck.drive(:backward, 1000, 0) }
  expect truck.motion.speed == 0 and (truck.x - 245.0).abs() < 0.1
  truck.drive(:backward, 1000, 0)
  expect truck.motion == Motion { direction: :backward, speed: 10, steering: 0 }
}
