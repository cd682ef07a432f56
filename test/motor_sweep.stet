// Drives a worn truck for 8 seconds on a lone wire, at every 50 Hz, with and without a known
// strength. That's too slow for a test, which isn't optimized.
import parallel
import wireguide { Config, Driver, Frequency, Strength, sample_rate }
import wireguide/simulator { Truck, Wire, World }

const worn_truck = Truck {
  front_gains: [0.7, 1.1, 1.4],
  rear_gains: [1.3, 0.8, 0.9],
  motor_whine: 3000.0,
  noise: 100.0,
  steering_error: 2.0,
}

const blocks = 800

data Trip { locked_blocks: Int = 0, worst_offset: F64 = 0.0 }

fn drive(frequency: Frequency, config: Config) -> Trip {
  var world = World([Wire { frequency: F64(frequency) }], worn_truck)
  var driver = Driver(frequency, config), trip = Trip {}
  for _ in 0..blocks {
    command = driver.step(world.sample(), world.truck.motion)
    world.truck.drive(:forward, command.speed_limit, command.steering)
    if command.status is :locked { trip.locked_blocks += 1 }
    for bar in [world.truck.geometry.front_bar, world.truck.geometry.rear_bar] {
      trip.worst_offset = max(trip.worst_offset, world.truck.point(F64(bar)).1.abs())
    }
  }

  trip
}

// The motor's square wave has the odd harmonics of 8130 Hz, which sampling folds into the band.
// Those up to the 37th have over 100 counts, which is a twentieth of the wire's.
fn is_near_motor_tone(frequency: Frequency) -> Bool {
  for harmonic in 1..=37 by 2 {
    folded = harmonic * 8130 % sample_rate
    if (min(folded, sample_rate - folded) - frequency).abs() < 400 { return true }
  }

  false
}

// README.md's counts of the frequencies on which the lock never comes, on which it's steady, and on
// which it's unsteady though none of those tones is near.
table Sweep        | known: Strength? | never_locked: Int | steady: Int | unsteady_when_clear: Int {
  unknown_strength | none             | 59                | 314         | 0
  known_strength   | 2000             | 103               | 266         | 27
}

fn passes(sweep: Sweep) -> Bool {
  config = Config { wire_strength: sweep.known }
  var strayed = List<Frequency>(), unsteady_when_clear = List<Frequency>()
  var steady = 0, never_locked = 0
  frequencies: List<Frequency> = List.filled_by(391, at => 500 + 50 * at)
  for at, trip in parallel.map(frequencies, frequency => drive(frequency, config)) {
    frequency = frequencies[at]
    if not (trip.worst_offset < 4.0) { strayed.push(frequency) }
    if trip.locked_blocks == 0 { never_locked += 1 }
    if trip.locked_blocks == blocks - 9 {  // The first nine blocks are the search.
      steady += 1
    } else if not is_near_motor_tone(frequency) {
      unsteady_when_clear.push(frequency)
    }
  }

  Console.print("{sweep}: the lock was steady on {steady}, and never came on {never_locked}.")
  Console.print("  It was unsteady away from the motor's tones on {unsteady_when_clear}.")
  Console.print("  The truck strayed 4 mm on {strayed}.")
  strayed.is_empty()
    and never_locked <= sweep.never_locked
    and steady >= sweep.steady
    and unsteady_when_clear.size <= sweep.unsteady_when_clear
}

fn main() -> u8 {
  if Sweep.all.count(sweep => not passes(sweep)) == 0 { return 0 }
  Console.print("That's worse than README.md says.")
  1
}
