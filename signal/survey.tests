import ../simulator { Steel, Truck, Wire, World }
import ./detector { Detector }
import ./receiver { Receiver }

const guide = Wire { frequency: 6250.0 }
const tuned = Detector(6250)

fn look(wires: [Wire], truck: Truck = Truck {}, steel: [Steel] = []) -> Survey {
  var world = World(copy wires, truck), front = Receiver(2000, 200), rear = Receiver(2000, 200)
  world.steel.extend(steel)
  block = world.sample()
  find_wire(
    front.receive(tuned.measure_bar(block.front), is_stale: false),
    rear.receive(tuned.measure_bar(block.rear), is_stale: false),
    truck.geometry,
  )
}

fn is_at(sighting: Sighting, offset: F64, tolerance: F64 = 0.5) -> Bool {
  sighting is :wire(fix) and (fix.offset - offset).abs() < tolerance
}

fn placed(front: F64, rear: F64) -> Survey {
  Survey {
    front: :wire(Fix { offset: front, strength: 2000.0 }),
    rear: :wire(Fix { offset: rear, strength: 2000.0 }),
  }
}

test "the offset and the current are recovered anywhere within reach" {
  strength = each(500.0, 2000.0, -2000.0, 25_000.0)
  for y in -145..=145 by 5 {
    seen = look([Wire { ..guide, strength }], Truck { y: F64(y), noise: 0.0 })
    expect is_at(seen.front, F64(y)) and is_at(seen.rear, F64(y))
    expect seen.front is :wire(fix) and (fix.strength / strength.abs() - 1.0).abs() < 0.01
  }
}

test "a bar of another size works too" {
  geometry = Geometry { coil_spacing: 60, coil_height: 50 }
  expect is_at(look([guide], Truck { geometry, y: -70.0 }).front, -70.0)
  expect look([guide], Truck { geometry }).front is :wire(fix)
    and (fix.strength - 2000.0).abs() < 10.0
  expect look([guide], Truck { geometry, y: -95.0 }).front is :out_of_reach
}

test "a narrower bar has to be closer to the wire to be lined up" {
  geometry = Geometry { coil_spacing: 60 }
  expect placed(30.0, -30.0).is_lined_up(geometry)
  expect not placed(30.1, 0.0).is_lined_up(geometry)
  expect not placed(0.0, -30.1).is_lined_up(geometry)
}

test "each bar's strength may be exactly 10% from the known one" {
  right: Sighting = :wire(Fix { offset: 0.0, strength: 2000.0 })
  for (strength, matches) in [(1799.99, false), (1800.0, true), (2200.0, true), (2200.01, false)] {
    other: Sighting = :wire(Fix { offset: 0.0, strength })
    for seen in [Survey { front: right, rear: other }, Survey { front: other, rear: right }] {
      expect seen.matches_strength(2000) == matches and seen.matches_strength(none)
    }
  }
}

test "to keep a lock, each bar's strength may be exactly 25% from the known one" {
  right: Sighting = :wire(Fix { offset: 0.0, strength: 2000.0 })
  for (strength, matches) in [(1499.99, false), (1500.0, true), (2500.0, true), (2500.01, false)] {
    other: Sighting = :wire(Fix { offset: 0.0, strength })
    for seen in [Survey { front: right, rear: other }, Survey { front: other, rear: right }] {
      expect seen.roughly_matches_strength(2000) == matches and seen.roughly_matches_strength(none)
    }
  }
}

test "a turned truck has a different offset at each end" {
  seen = look([guide], Truck { heading: 50.0 })
  expect is_at(seen.front, 60.0) and is_at(seen.rear, -20.0)
}

test "a distant wire isn't taken for a centered one, though both sides hear it alike" {
  seen = look([Wire { ..guide, y: each(-900.0, -300.0, 155.0, 600.0), strength: 30_000.0 }])
  expect seen.front is :out_of_reach and seen.rear is :out_of_reach
}

test "a bar between two wires isn't over either, though it hears them both" {
  seen = look([Wire { ..guide, y: 200.0 }, Wire { ..guide, y: -200.0 }])
  expect seen.front is :out_of_reach and seen.rear is :out_of_reach
}

test "a wire that lies a little deep or shallow shows the same current" {
  depth = each(73.0, 87.0)
  (side, center) = (2000.0 * 80.0 * depth / (10_000.0 + depth * depth), 2000.0 * 80.0 / depth)
  expect locate([side, center, side], Geometry {}) is :wire(fix)
    and (fix.strength - 2000.0).abs() < 1.0
}

test "eddy currents under either bar are ignored" {
  strip = Steel { x: each(1200.0, -400.0), y: each(-150.0, -50.0, 0.0, 100.0), eddy_share: 0.6 }
  y = each(0.0, 40.0)
  seen = look([guide], Truck { y }, [strip])
  expect is_at(seen.front, y) and is_at(seen.rear, y)
}

// Going by amplitudes, the left coil would hear 12% too much, and the offset would be 6 mm out.
test "eddy currents under both bars are reduced" {
  seen = look([guide], steel: [Steel { x: 400.0, y: 100.0, length: 20_000.0, eddy_share: 0.2 }])
  expect is_at(seen.front, 0.0, 2.0) and is_at(seen.rear, 0.0, 2.0)
}

test "magnetized steel is recognized by the field's shape" {
  strip = Steel { x: 1200.0, y: each(-100.0, 100.0), magnetic_share: each(-0.5, -0.2, 0.2, 0.5) }
  seen = look([guide], steel: [strip])
  expect seen.front is :distorted and is_at(seen.rear, 0.0)
}

// The center coil hears 443 counts of this wire when it's 150 mm away.
test "a bar has to hear as much of the other's wire as it would at the edge of its reach" {
  for (counts, expected) in [(450.0, Sighting.distorted), (435.0, Sighting.out_of_reach)] {
    center = Phasor { re: counts, im: 0.0 }
    misshapen: Reception = :heard([center * 0.9, center, center * 0.9])
    expect find_wire(misshapen, centered_field(0), Geometry {}).front == expected
    expect find_wire(centered_field(0), misshapen, Geometry {}).rear == expected
  }
}

test "a bar over the return wire doesn't match one over the guide wire" {
  side = Phasor { re: 780.0, im: 0.0 }
  center = Phasor { re: 2000.0, im: 0.0 }
  seen = find_wire(:heard([side, center, side]), :heard([-side, -center, -side]), Geometry {})
  expect seen.front is :out_of_phase and seen.rear is :out_of_phase
}

fn centered_field(degrees: Int) -> Reception {
  center = Phasor.polar(2000.0, F64(degrees).to_radians())
  :heard([center * 0.39, center, center * 0.39])
}

test "the bars' phases may differ by up to 45 degrees" {
  for front in 0..360 by 20 {
    for difference in -180..=180 {
      seen = find_wire(centered_field(front), centered_field(front + difference), Geometry {})
      if difference.abs() <= 45 {
        expect is_at(seen.front, 0.0) and is_at(seen.rear, 0.0)
      } else {
        expect seen.front is :out_of_phase and seen.rear is :out_of_phase
      }
    }
  }
}

test "one bar's fault doesn't blind the other" {
  seen = look([guide], Truck { y: 30.0, front_gains: [1.0, 0.0, 1.0] })
  expect seen.front is :unheard(:bad_coil) and is_at(seen.rear, 30.0)
}
