# wireguide

A Stet package that locks a forklift onto a signal wire in the floor. Every 10 ms you give it the
samples from the truck's coils, and it returns a steering angle and a speed limit. It separates
neighboring frequencies, balances the coils' gains and sees through distortion from steel. A
simulated truck and aisle come with it, and it has only been tried on those.

## Using it

Add it with `stet add DIR local/wireguide`, where DIR is this folder.

```stet
import local/wireguide { Driver }
import local/wireguide/simulator { Truck, Wire, World }

fn main() {
  var world = World([Wire { frequency: 6250.0 }], Truck { y: 40.0, noise: 100.0 })
  var driver = Driver(6250)
  for _ in 0..1000 {
    command = driver.step(world.sample(), world.truck.motion)
    world.truck.drive(:forward, command.speed_limit, command.steering)
  }

  Console.print("{driver.status()}, {world.truck.y.abs().to_fixed(0)} mm from the wire")
}
```

That prints `locked, 0 mm from the wire`. For a run past a stronger wire, a steel plate and a break,
build the demo: `stet build demo/main.stet -o tmp/demo && tmp/demo`.

| Call | What it does |
|-|-|
| `Driver(frequency, config)` | Starts searching for a wire of 500 to 20,000 Hz. The `Config` is optional, and config.stet has its defaults. |
| `step(block, motion)` | Takes a block, with the truck's direction, speed and wheel angle, and returns a `Command`. |
| `step_without_samples(motion)` | Counts a block that didn't arrive as lost. The driver has no clock, so call this, and don't repeat an old block. |
| `select(frequency)` | Changes to another wire, which needs a new lock. |
| `resume()` | Starts a new search after a stop. |

A `Command` also has the truck's offset and heading, what each end of the truck heard, and a status:

| Status | Meaning, with the default settings | Speed limit |
|-|-|-|
| `searching` | The ends haven't yet agreed on the wire, within 50 mm of it and at any known strength, for 10 blocks in a row. | 0 |
| `locked` | They agreed in this block. | 500 to 2,500 mm/s, by the offset |
| `bridging` | Both hear the wire, but steel or a jolt keeps them from agreeing. | 500 mm/s |
| `coasting` | The signal has been lost for fewer than 10 blocks. | 500 mm/s |
| `stopped` | It was lost for 10 blocks, or the truck went over 1 m without a lock. | 0 |

Lengths are in millimeters and angles in milliradians. Left is positive.

### The wire's strength

**Set `wire_strength` at every site.** Eddy currents make a long steel rail a second wire of the
selected frequency, and without this a truck that starts over one may lock on it and follow it.

To read the value off a truck, stand it over the wire and away from steel, and call `step` for a
second. `command.survey.front` and `command.survey.rear` are then `:wire(fix)`. Average their
`fix.strength`, round it, and pass it as in `Driver(6250, Config { wire_strength: 2000 })`.

A block then counts toward a first lock only if both bars' strengths are within 10% of it,
inclusive, and any other block starts the count again. The pose and the strengths are still
reported. That holds for every search, on whichever wire is selected, and has no effect once the
truck may move. **A rail that reads within that 10% can still be taken for the wire.**

### Frozen samples

A coil is stale if all of its samples equal that coil's in any of the eight blocks that you handed
in before, stale ones included. Its bar then reports `unheard(stale)`, and the block is lost like
any other. Blocks that never arrived don't count among the eight, and neither they, `select` nor
`resume` make the driver forget. **A cycle of more than eight blocks isn't noticed.**

Samples that are computed and have no noise can repeat by themselves. For those, set
`refuse_stale_samples: false` in the `Config`. The simulator's truck has half a count of noise by
default, so it only needs that if you take the noise away.

## How it works

The truck has a bar of three coils at each end. A block is 480 16-bit samples of each, at 48 kHz.

1. **Detection** multiplies the samples by windowed reference waves at the selected frequency.
   Further references show whether what got through really has that frequency.
2. **Balancing** divides each coil by its response to a 21 kHz pilot tone, which the hardware has to
   feed equally to all six. That also finds a dead coil.
3. **The survey** drops what's out of phase with the wire, which is steel's eddy currents. Three
   coils then give the wire's offset, depth and current. A wrong depth means magnetized steel.
4. **Tracking** blends the offsets with the wheels' motion, and refuses sudden jumps.
5. **The lock** sets the status, and **control** the steering and the speed.

The first three are in signal/, and the rest in guidance/. A block takes about 1.3 µs on a Xeon with
AVX2, so bench/main.stet gets through an eight-hour shift in about four seconds. A `Driver` holds 54
KB, most of which is its last eight blocks.

Wires that share an aisle should be at least 400 Hz apart. A closer one is interference: it stops
the truck, or shifts the measured offset if it's faint. So is a tone within 400 Hz of the pilot.
**A wire within 25 Hz counts as the selected one,** and the truck follows it if it's much stronger.

Steel that moves the field without changing its shape can't be told from a bend in the wire, and the
truck follows it.

**Choose a frequency that's 400 Hz from your motors' tones,** including the harmonics that sampling
folds back. On or near one, the truck may never lock, or may keep dropping its lock. The simulator's
loud motor switches at 8130 Hz. Of the 391 frequencies at every 50 Hz, on a wire of strength 2000,
it prevents a lock on 59 (such as 5000, 6500, 7350 and 8150 Hz) and interrupts it on 18 more (such
as 4200 and 6350 Hz).

## What's proved

For all samples, settings and orders of calls (proved.stet and wireguide.stet):
- **Agreement.** Lock is reported only in a block where both bars report a wire, and:
  - each places it within 15 mm of where the truck's motion predicts. The first block of a run of
    agreement may have no prediction, so with `blocks_to_lock: 1` a first lock needn't meet one;
  - their strongest coils are within 45 degrees of each other;
  - their currents are within 25% of each other;
  - no sample is clipped, each coil's pilot tone is from half to twice your `pilot_level`, and each
    bar has at least your `min_signal`.
- **The first lock** comes on exactly the block that makes `blocks_to_lock` in a row in which the
  bars agreed, and each placed the wire within half a coil spacing (50 mm by default). If you gave
  `wire_strength`, each also has to report a strength within 10% of it, so nothing else starts the
  truck. Blocks from before a stop or a change of wire don't count.
- **Stops.** A moving truck is stopped on exactly the block that makes `allowed_lost_blocks` in a
  row with no usable signal, or that takes it more than `max_unlocked_travel` past its last lock.
  Until then, every block in which the bars agree is locked.
- **Stale samples.** With the check on, a bar with a stale coil reports stale samples, a clipped
  sample or a bad coil, and no other bar reports stale samples. Such a block never gives lock, and
  after `allowed_lost_blocks` of them in a row the speed limit is 0. With it off, none is reported.
- **Standing.** The speed limit is 0 until a lock, and after a stop until `resume` and a new lock. A
  standing truck forgets its pose in any block where the bars don't agree.
- **Frequency.** Only `select` changes it, and a lock never carries over. A lock needs both bars'
  samples to pass the receiver's checks with that frequency's own reference waves.
- **Limits.** Steering and speed stay within your limits, and only a locked truck gets more than
  creep speed.
- **Crashes.** The driver never panics. `step` and `step_without_samples` always finish and never
  allocate. The vector code's sums are exact, so none wraps.

### Where the proofs stop

They're about what the bars report, what the wheels say and what the driver commands. They don't say
that a report is true of the floor, or that a good wire is ever reported. So a stop is proved to come
on time once a bar reports the signal lost, and that it does report it is only tested, except for
clipped and stale samples. The formulas for the reference waves, the balancing, the checks for
interference, the offset, the strength, the prediction and the steering aren't proved right. The
truck needs further distance to brake after a stop is commanded.

The ranges of `Frequency`, `Config` and `Motion` are checked where your program makes those values,
at run time unless it proves them.

## What's only tested

All of this is against the simulator, and mostly with the default settings:
- Without noise, offsets are right to 0.5 mm, up to 145 mm from the wire.
- From 500 to 20,000 Hz, the driver finds the selected wire between two that are 400 Hz away and
  five times as strong. Without noise, it doesn't hear a lone wire that's 30 Hz or more away.
- At five frequencies across that range, a tone 400 Hz away is 70 dB down.
- Motor noise on or near the selected frequency gives no false lock and doesn't pull the truck
  aside, wherever it starts. The simulator's motor reaches all the coils alike.
- An end that's 250 mm or more from the wire, or has none under it, counts as a lost signal, even
  with motor noise on the selected frequency.
- At every 50 Hz, the simulator's default truck locks and drives with the default driver.
- A truck with unequal coils and a loud motor, started on the wire at every 50 Hz, never strays
  4 mm. It keeps its lock wherever the motor's tones are 400 Hz away (test/motor_sweep.stet).

And at 6250 Hz:
- That truck settles in either direction, and stays within 4 mm, even beside a wire that's eight
  times as strong.
- A pair of wires 50 Hz or more to either side isn't taken for the selected one. There's no lock on
  noise, or with one bar over a neighbor or the return wire.
- With `wire_strength` set, a quiet truck starts on a field that's really 9% from it, and not on one
  that's 11% or more. The loud one stands over two long rails, 250 and 300 mm from the wire.
- A steel strip that the truck drives onto pulls it less than 30 mm off, whether it crosses or
  stops, if the strip is at most 3 m long or more than 80 mm from the wire. Any other pulls it less
  than 35 mm. One exception is known: a fully magnetized strip that's about 850 mm long and 46 mm
  from the wire reaches 30.02 mm, and a little more with other noise (NOTES.md).
- A wire on the pilot tone's frequency pulls the truck less than 30 mm.
- After a knock of up to 140 mm at either end, and until it locks again, the truck is steered at
  most 15 mm further off than it would have rolled.
- The wheels alone carry the estimate for a meter to within 0.1 mm, if their sensors are exact.
