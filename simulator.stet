// A forklift in an aisle, and the samples that its coils would deliver.
//
// Lengths are in millimeters and angles in milliradians. x runs along the aisle, and y to the left.

pub module

import math { tau }
import random
import ./signal/phasor { Phasor }
import ./signal/samples { BarSamples, block_size, pilot_frequency, sample_rate }
import ./wireguide { Block, Direction, Geometry, Motion, SteeringAngle }

// A straight wire along the aisle.
pub data Wire {
  frequency: F64,
  y: F64 = 0.0,
  // The amplitude, in ADC counts, in a coil right above it. It's negative in a return wire.
  strength: F64 = 2000.0,
  phase: F64 = 0.0,  // Of its cosine, at the first sample.
}

// A strip of steel, which acts as a short second wire that carries a share of each real one's
// current.
pub data Steel {
  x: F64,
  y: F64,
  length: F64 = 400.0,
  eddy_share: F64 = 0.0,      // Eddy currents lag the wire by a quarter of a cycle.
  magnetic_share: F64 = 0.0,  // Magnetization is in step with it.
} where length > 0.0

pub data Truck {
  geometry: Geometry = Geometry {},
  x: F64 = 0.0,  // Of the middle of the axle that doesn't steer.
  y: F64 = 0.0,
  heading: F64 = 0.0,
  motion: Motion = Motion { direction: :forward, speed: 0, steering: 0 },
  steering_error: F64 = 0.0,  // How much further left the wheel points than its sensor says.
  front_gains: [F64; 3] = [1.0; 3],
  rear_gains: [F64; 3] = [1.0; 3],
  pilot_level: F64 = 2000.0,
  motor_whine: F64 = 0.0,  // The amplitude of the motor's square switching wave.
  // The standard deviation of each sample's white noise. With none, a steady wire's blocks can
  // repeat exactly, which a real ADC's don't.
  noise: F64 = 0.5,
}

// Any public field may be changed between blocks, for instance to cut a wire or to chill a coil.
pub type World {
  pub truck: Truck,
  pub wires: List<Wire>,
  pub steel: List<Steel> = [],
  pub readonly elapsed_blocks: Int = 0,
  rng: random.Rng,
}

const switching_frequency = 8130.0

// What the motors can do in one block, which comes to 1 m/s², 2 m/s² and 1 radian a second.
const max_speed_gain = 10
const max_speed_loss = 20
const max_steering_change = 10

pub fn World.new(take wires: List<Wire>, truck: Truck = Truck {}, seed: Int = 1) -> World {
  World { truck, wires, rng: random.new(seed) }
}

// Returns the next 10 ms of samples, as heard where the truck now stands.
pub fn World.sample(edit self) -> Block {
  front = @sample_bar(F64(@truck.geometry.front_bar), @truck.front_gains)
  rear = @sample_bar(F64(@truck.geometry.rear_bar), @truck.rear_gains)
  @elapsed_blocks += 1
  Block { front, rear }
}

fn World.sample_bar(edit self, ahead: F64, gains: [F64; 3]) -> BarSamples {
  start = F64(@elapsed_blocks) * F64(block_size)
  var bar = [[i16(0); block_size]; 3]
  for coil, gain in gains {
    (x, y) = @truck.point(ahead, F64(1 - coil) * F64(@truck.geometry.coil_spacing))
    var field = [0.0; block_size]
    add_tone(edit field, start, F64(pilot_frequency), Phasor { re: @truck.pilot_level, im: 0.0 })
    for wire in @wires {
      add_tone(edit field, start, wire.frequency, @pickup(wire, x, y))
    }

    for at, value in field {
      whine = @truck.motor_whine * switching_wave(start + F64(at))
      voltage = gain * (value + whine + @truck.noise * @rng.normal())
      bar[coil][at] = i16(voltage.round().to_int_clamped(-32_768, 32_767))  // An ADC saturates.
    }
  }

  bar
}

// Moves the truck on by 10 ms, as near to these orders as its motors allow. To change direction,
// it first brakes to a stand.
pub fn Truck.drive(edit self, direction: Direction, speed: u16, steering: SteeringAngle) {
  if @motion.speed == 0 { @motion.direction = direction }
  wanted_speed = if direction == @motion.direction { speed } else { 0 }
  @motion.speed = u16(approach(@motion.speed, wanted_speed, max_speed_loss, max_speed_gain))
  @motion.steering = approach(@motion.steering, steering, max_steering_change, max_steering_change)

  travel = @motion.direction.sign * F64(@motion.speed) * F64(block_size) / F64(sample_rate)
  wheel_angle = (F64(@motion.steering) + @steering_error) / 1000.0
  (@x, @y) = @point(travel)
  @heading += 1000.0 * travel * wheel_angle.tan() / F64(@geometry.wheelbase)
}

inline fn approach(now: Int, wanted: Int, max_fall: Int, max_rise: Int) -> Int {
  wanted.clamp(now - max_fall, now + max_rise)
}

// Returns where on the floor a point of the truck is, as (x, y).
pub fn Truck.point(self, ahead: F64, left: F64 = 0.0) -> (F64, F64) {
  turned = Phasor { re: ahead, im: left } * Phasor.polar(1.0, @heading / 1000.0)
  (@x + turned.re, @y + turned.im)
}

// Returns the tone that a wire causes in a coil at (x, y), both directly and by way of steel.
fn World.pickup(self, wire: Wire, x: F64, y: F64) -> Phasor {
  height = F64(@truck.geometry.coil_height)
  var total = Phasor { re: falloff(y - wire.y, height), im: 0.0 }
  for strip in @steel {
    along = (-(2.0 * (x - strip.x) / strip.length).powi(4)).exp()
    share = Phasor { re: strip.magnetic_share, im: -strip.eddy_share }
    coupling = falloff(strip.y - wire.y, 5.0 * height)
    total += share * (along * coupling * falloff(y - strip.y, height))
  }

  total * Phasor.polar(wire.strength * (@truck.heading / 1000.0).cos(), wire.phase / 1000.0)
}

// The sideways field of a long straight current, as a fraction of the field right above it.
fn falloff(sideways: F64, height: F64) -> F64 {
  height * height / (sideways * sideways + height * height)
}

// `start` is the time of the block's first sample, counted in samples.
fn add_tone(edit field: [F64; block_size], start: F64, frequency: F64, tone: Phasor) {
  angle_per_sample = tau * frequency / F64(sample_rate)
  turn = Phasor.polar(1.0, angle_per_sample)
  var now = tone * Phasor.polar(1.0, (angle_per_sample * start).floor_mod(tau))
  for edit value in field {
    value += now.re
    now = now * turn
  }
}

fn switching_wave(sample_time: F64) -> F64 {
  cycles = switching_frequency * sample_time / F64(sample_rate)
  if cycles - cycles.floor() < 0.5 { 1.0 } else { -1.0 }
}
