// Motor noise on or near the selected frequency. It reaches all the coils alike.
import math { tau }
import wireguide { Config, Direction, Frequency, Geometry, Sighting }
import wireguide/simulator { Truck, Wire, World }
import ../signal/detector { Detector }
import ./rig { Rig, guide, knows_strength, without_motor, worn_truck }

// The worn truck's loudest tones: its switching frequency, and harmonics that sampling folds back.
table Tone | frequency: Frequency | counts: F64 {
  first    | 8130                 | 3820.0
  fifth    | 7350                 | 764.0
  seventh  | 8910                 | 546.0
  eleventh | 6570                 | 347.0
}

// In milliradians. The motor's tones are sines, so a wire in this phase is opposite to the first.
const quarter_turn = 250.0 * tau

fn is_true(sighting: Sighting, truck: Truck, ahead: i32) -> Bool {
  sighting is :wire(fix) and (fix.offset - truck.point(F64(ahead)).1).abs() < 15.0
}

// Expects each lock to have both bars where they really are, and the truck to get no further from
// the wire than it began, but for 4 mm. Returns whether it ever locked.
fn run_unfooled(edit rig: Rig, blocks: Int) -> Bool {
  start = rig.offset()
  var has_locked = false
  for _ in 0..blocks {
    truck = copy rig.world.truck
    command = rig.step()
    if command.status is :locked {
      has_locked = true
      expect is_true(command.survey.front, truck, truck.geometry.front_bar)
      expect is_true(command.survey.rear, truck, truck.geometry.rear_bar)
    }
  }

  expect rig.worst_offset < start + 4.0
  has_locked
}

test "a motor alone is never taken for a wire" {
  selected = each(Tone.all).frequency + each(-100, -20, 0, 10)
  var rig =
    Rig([], Truck { ..worn_truck, motor_whine: each(300.0, 3000.0, 15_000.0) }, selected: selected)
  expect rig.run(50).all(command => command.status is :searching and command.pose is none)
}

test "at 2600 Hz, the motor only prevents a lock if the wire's strength is known" {
  wire = Wire { frequency: 2600.0 }
  var unknowing = Rig([wire], selected: 2600)
  expect unknowing.run(10)[9].status is :locked

  var knowing = Rig([wire], config: knows_strength, selected: 2600)
  expect knowing.run(800).all(command => command.status is :searching)
}

test "a motor that's in step with the wire doesn't fool a truck that starts near it" {
  y = each(0.0, -40.0, 48.0, 70.0)
  var locks = 0
  for strength in [3000.0, 3500.0, 4000.0, 8000.0, 16_000.0, 25_000.0] {
    for degrees in 0..360 by 10 {
      wire = Wire { frequency: 8130.0, strength, phase: 1000.0 * F64(degrees).to_radians() }
      var rig = Rig([wire], Truck { ..worn_truck, y }, selected: 8130)
      if run_unfooled(edit rig, 12) {
        locks += 1
        _ = run_unfooled(edit rig, 300)
      }
    }
  }

  expect (locks > 0) == (y.abs() < 50.0)
}

data AnyWire {
  tone: Tone,
  tenths_of_hertz: Int where -3000 <= it <= 3000,  // From the motor's tone.
  percent: Int where 20 <= it <= 400,              // Its strength, against that tone's.
  degrees: Int where 0 <= it < 360,
}

fn AnyWire.rig(self, y: Int) -> Rig {
  wire = Wire {
    frequency: F64(@tone.frequency) + F64(@tenths_of_hertz) / 10.0,
    strength: @tone.counts * F64(@percent) / 100.0,
    phase: 1000.0 * F64(@degrees).to_radians(),
  }

  selected = @tone.frequency + @tenths_of_hertz / 10
  Rig([wire], Truck { ..worn_truck, y: F64(y) }, selected: selected)
}

type Offset = Int where -400 <= it <= 400

test "no motor tone fools a truck anywhere" (wire: AnyWire, y: Offset) {
  var rig = wire.rig(y)
  _ = run_unfooled(edit rig, 150)
}

type WithinReach = Int where -140 <= it <= 140

// A change of wire does without the 50 mm rule, which is what keeps a search from locking on an
// image.
test "no motor tone fools a truck that changes to a wire on it, however far off it stands" (
  wires: [AnyWire; 7],
  aside: WithinReach,
) {
  var standing = Rig([guide])
  standing.slide_to(F64(aside))
  for wire in wires {
    var rig = copy standing
    tuned = wire.rig(0)
    rig.world.wires.push(tuned.world.wires[0])
    rig.driver.select(tuned.driver.frequency())

    // A fix may be 15 mm from the estimate, which the slide leaves up to 1 mm behind the truck.
    if rig.run(10).first_where(command => command.status is :locked) is some(first_lock) {
      for bar in [first_lock.survey.front, first_lock.survey.rear] {
        expect bar is :wire(fix) and (fix.offset - F64(aside)).abs() < 16.0
      }
    }
  }
}

data AnyBar {
  spacing: u32 where 50 <= it <= 150,
  height: u32 where 50 <= it <= 120,
  tolerance: u32 where 2 <= it <= 12,
}

type Skew = Int where -60 <= it <= 60  // In degrees.

// Only a narrow band of strengths looks like another wire, so this goes through them all.
test "no motor tone that cancels the wire gives a false lock, whatever the bars' shape" (
  bar: AnyBar,
  y: Offset,
  skew: Skew,
) {
  geometry = Geometry {
    coil_spacing: bar.spacing,
    coil_height: bar.height,
    height_tolerance: bar.tolerance,
  }

  truck = Truck { ..worn_truck, geometry, y: F64(y) }
  to_nearest_coil = F64(min(y.abs(), (y.abs() - bar.spacing).abs())) / F64(bar.height)
  to_cancel = Tone.first.counts * (1.0 + to_nearest_coil.powi(2))
  phase = quarter_turn + 1000.0 * F64(skew).to_radians()
  for percent in 40..=160 by 4 {
    wire = Wire { frequency: 8130.0, strength: to_cancel * F64(percent) / 100.0, phase }
    var rig = Rig([wire], truck, Config { geometry }, selected: 8130)
    _ = run_unfooled(edit rig, 11)
  }
}

test "a motor that starts up on the selected frequency doesn't pull a moving truck aside" {
  wire = Wire {
    frequency: 8130.0 + each(0.0, 0.5, 10.0),
    phase: each(0.0, 1.0, -1.0) * quarter_turn,
  }

  var rig = Rig([wire], without_motor(worn_truck, noise: 100.0), selected: 8130)
  rig.direction = each(Direction.all)
  expect run_unfooled(edit rig, 60)
  rig.world.truck.motor_whine = each(100.0, 1000.0, 3000.0)
  _ = run_unfooled(edit rig, 100)
}

// The truck is 100 mm to the left, and the motor all but cancels the wire in the nearest coil.
const mirrored = Wire { frequency: 8130.0, strength: 2988.0, phase: quarter_turn }

test "an opposite motor tone gives the very readings of a wire on the other side" {
  var real = World([mirrored], Truck { y: 100.0, motor_whine: 3000.0 })
  var image = World([Wire { ..mirrored, strength: -4211.0 }], Truck { y: -61.2 })
  (heard, expected) = (real.sample().front, image.sample().front)
  detector = Detector(8130)
  for coil in 0..3 {
    difference = detector.measure(heard[coil]).wire - detector.measure(expected[coil]).wire
    expect difference.amplitude() < 20.0
  }
}

test "a truck doesn't lock on the image that an opposite motor tone makes" {
  (y, wire) = each(
    (100.0, mirrored),
    (100.0, Wire { ..mirrored, strength: 3329.0, phase: 1200.0 }),
    (248.0, Wire { ..mirrored, strength: 15_170.0, phase: 1950.0 }),
  )

  var rig = Rig([wire], Truck { ..worn_truck, y }, selected: 8130)
  rig.direction = each(Direction.all)
  expect rig.run(400).all(command => command.status is :searching)
}

test "a motor tone that's 2 Hz from the wire's doesn't hold an image for long enough to lock" {
  wire = Wire {
    ..mirrored,
    frequency: each(8128.0, 8132.0),
    strength: each(3000.0, 3100.0, 3200.0),
  }

  var rig = Rig([wire], Truck { ..worn_truck, y: 100.0 }, selected: 8130)
  commands = rig.run(100)
  expect commands.any(command => command.pose is some(pose) and pose.offset < 0.0)
  expect commands.all(command => command.status is :searching)
}
