# wireguide

In a warehouse's narrow aisles, a forklift can steer by a signal wire that's buried in the floor.
This Stet package is the driver that does that. The truck has a **bar** of three coils at each end.
Every 10 ms you give the driver a **block** of samples from those coils, and it returns a steering
angle and a speed limit. It reports a **lock** when both bars agree on where the wire is, and it
stops the truck if they lose it.

The driver separates neighboring frequencies, balances the coils' gains and sees through distortion
from steel. A simulated truck and aisle come with it, and **it has only been tried on those.** Its
rules for locking and stopping are [proved](#whats-proved), but how well it hears the wire is
[only tested](#whats-only-tested).

## Following a wire

Make a project outside this folder, and add the package to it. DIR is the full path of this folder.

```sh
stet new forklift tool empty
cd forklift
stet add DIR local/wireguide
```

Put this in src/main.stet. It starts a simulated truck 40 mm from a 6250 Hz wire, and drives it for
ten seconds. `wire_strength` tells the driver how strong that wire is, and this page calls it the
**known strength**.

```stet
import local/wireguide { Config, Driver }
import local/wireguide/simulator { Truck, Wire, World }

fn main() {
  wire = Wire { frequency: 6250.0, strength: 2000.0 }
  var world = World([wire], Truck { y: 40.0, noise: 100.0 })
  var driver = Driver(6250, Config { wire_strength: 2000 })
  for _ in 0..1000 {
    command = driver.step(world.sample(), world.truck.motion)
    world.truck.drive(:forward, command.speed_limit, command.steering)
  }

  Console.print("{driver.status()}, {world.truck.y.abs().to_fixed(0)} mm from the wire")
}
```

`stet run src/main.stet` then prints `locked, 0 mm from the wire`. To watch a run past a stronger
wire, a steel plate and a break, build the demo in this folder with
`stet build demo/main.stet -o tmp/demo && tmp/demo`.

Lengths are in millimeters and angles in milliradians, and left is positive. This page gives the
numbers for the default settings, which are in config.stet.

| Call | What it does |
|-|-|
| `Driver(frequency, config)` | It starts searching for a wire of 500 to 20,000 Hz. The `Config` is optional. |
| `step(block, motion)` | It takes a block, with the truck's direction, speed and wheel angle, and returns a `Command`. |
| `step_without_samples(motion)` | It counts a block that didn't arrive as lost. The driver has no clock, so call this, and don't repeat an old block. |
| `resume()` | It starts a new search if the driver is stopped, and otherwise does nothing. |
| `approach()` | It begins an [entry](#driving-in-at-an-angle) if the driver is searching. |
| `select(frequency)` | It [changes to another wire](#changing-wires). |

Besides the steering and the speed limit, a `Command` has the truck's `pose` (its offset and
heading), a `survey` of what each bar heard, and a `status`.

| Status | What it means | Speed limit | Who steers |
|-|-|-|-|
| `searching` | The bars haven't yet agreed on the wire, within 50 mm of it and at any known strength, for ten blocks in a row. | 0 | Nobody |
| `locked` | The bars agreed in this block, within 25% of any known strength. | 500 to 2,500 mm/s, by the offset | The driver |
| `bridging` | Both bars hear the wire, but steel or a jolt keeps them from agreeing, or they're further from that strength. | 500 mm/s | The driver |
| `coasting` | The signal has been lost for fewer than ten blocks, or a newly selected wire hasn't locked yet. | 500 mm/s | The driver |
| `stopped` | The truck has to stand until you call `resume`. The status gives [the reason](#why-a-truck-stops). | 0 | Nobody |
| `approaching` | You've begun an entry, and the driver hasn't taken over. | 500 mm/s | The operator |
| `aligning` | The driver has taken over in an entry, and is bringing the truck into line. | 500 mm/s | The driver |

A truck that's locked, bridging or coasting is **under way**, and 500 mm/s is its **creep speed**.

## What a site needs

- **Set `wire_strength` at every site.** Eddy currents make a long steel rail a second wire of the
  selected frequency, and without this a truck that starts over one may lock on it and follow it.
  [The wire's strength](#the-wires-strength) says how to measure it.
- **Keep the wire within 10 Hz of the frequency that you select.**
- **There must be no other wire within 50 Hz of the selected one.** A closer one can be locked on
  and followed.
- **Wires that share an aisle should be at least 400 Hz apart.** From 50 to 400 Hz away, a wire is
  interference. It stops the truck, or shifts the measured offset if it's faint.
- **The truck's hardware has to feed a 21 kHz pilot tone equally to all six coils,** and sample each
  at 48 kHz. A block is 480 16-bit samples of each.
- **There must be no wire within 400 Hz of the pilot tone.** It makes the coils' gains look wrong,
  and one right on it has pulled the truck 43 mm.
- **Choose a frequency that's 400 Hz from your motors' tones,** including the harmonics that
  sampling folds back. On or near one, the truck may never lock, or may keep dropping its lock. The
  figures are below.
- **Keep strips of steel from overlapping along the aisle.** Two that are each harmless can take the
  truck into the racks. One that's over 10 m long and close to the wire can also pull it past the
  35 mm limit (see [Steel](#steel)).
- **Where two zones meet, both wires have to lie together under the whole truck** when you select.
  Otherwise it stops, and you have to `resume`.
- **Leave room to brake.** The truck needs further distance after a stop is commanded.

The simulator's loud motor switches at 8130 Hz. A truck with that motor was run for eight seconds on
each of the 391 frequencies at every 50 Hz, on a wire of strength 2000.
- **Without `wire_strength`,** it never locks on 59 of them (such as 5000, 6500, 7350 and 8150 Hz),
  and its lock is interrupted on 18 more (such as 4200 and 6350 Hz).
- **With `wire_strength`,** it never locks on 103, and its lock is late or interrupted on 22 more.
  Fainter harmonics matter then, so 27 of these 125 (such as 2600 Hz) are at least 400 Hz from every
  tone that has a twentieth of the wire's strength. Try your frequency with the setting on.

## Using the rest of the driver

### Why a truck stops

| Reason | What happened |
|-|-|
| `signal_lost` | Ten blocks in a row were lost, or the tally reached 30. |
| `unlocked_too_far` | The truck went over 1 m past its last lock. |
| `entry_too_far` | An entry went over 10 m. |
| `wrong_strength` | A newly selected wire didn't have the known strength. |

The **tally** counts how many more blocks a truck under way has lost than kept. It's 0 at the lock
that ends a search or an entry. Each lost block adds one, and any other takes one off, down to 0.
The block that brings it to three times `allowed_lost_blocks` stops the truck.

### When the steering is 0

Where the driver doesn't steer, the command's steering is 0. It's also 0 in a bridging block if the
leading bar doesn't place the wire and the wheels report more than three times creep speed. The
**leading bar** is the front one going forward, and the rear one going backward.

### The wire's strength

To read `wire_strength` off a truck, stand it over the wire and away from steel, and call `step` for
a second. `command.survey.front` and `command.survey.rear` are then `:wire(fix)`. Average their
`fix.strength`, round it, and pass it in the `Config`.

A block then counts toward a first lock only if both bars' strengths are within 10% of it,
inclusive, and any other block starts the count again. The pose and the strengths are still
reported. That holds for every search, entry and change of wire, on whichever wire is selected. A
takeover asks the same of the leading bar. **A rail that reads within that 10% can still be taken
for the wire.**

After a wire's first lock, a block that would be locked is bridging instead if either bar's strength
is more than 25% from the known one. A meter of that stops the truck.

### Driving in at an angle

An entry is the one way to move before a lock. Call `approach`, and let the operator drive at the
wire until the driver takes over.

```stet
import local/wireguide { Config, Driver }
import local/wireguide/simulator { Truck, Wire, World }

fn main() {
  var world = World([Wire { frequency: 6250.0 }], Truck { y: 600.0, heading: -300.0 })
  var driver = Driver(6250, Config { wire_strength: 2000 })
  driver.approach()
  for _ in 0..1000 {
    before = driver.status()
    command = driver.step(world.sample(), world.truck.motion)
    operators_steering = 0
    steering = if command.status is :approaching { operators_steering } else { command.steering }
    world.truck.drive(:forward, command.speed_limit, steering)
    if command.status != before {
      Console.print("{command.status} at {(world.truck.x / 1000.0).to_fixed(1)} m")
    }
  }
}
```

That prints `aligning at 0.7 m` and `locked at 3.5 m`. An entry follows these rules:
- **The takeover** comes on the tenth block in a row, in one direction and at creep speed or less,
  in which the leading bar places the wire within 50 mm, and at any known strength.
- **A lock** comes by the usual rule, with or without a takeover. Until then, there's only a pose
  when the bars agree.
- **A block is lost** if it never arrives, or if either bar has a clipped sample, a bad coil or a
  stale one. After the takeover, it's also lost unless the leading bar places the wire within 15 mm
  of where it's expected. Nothing is bridged, and the tenth lost block in a row stops the truck.
- **The distance** since the call, in both directions added up, is limited to `max_entry_travel` in
  `LockRules`, which is 10 m. After a stop, call `resume` and then `approach` to try again.

It has these limits:
- **Come in at up to 300 mrad forward, or 200 mrad backward.** A steeper angle may end in a stop.
- **Without a known strength, the driver may take over on a rail,** and then lock on it.
- **Steel can let an entry lock 73 mm from the wire,** while the bars report 50 mm or less, even
  with a known strength.
- A rail or a return wire under the trailing bar can put the bars out of phase, so that neither
  places the wire. That prevents a takeover, or stops a truck that's aligning.

### Changing wires

Where two zones' wires share a slot, call `select` as the truck passes. If it's under way, the
driver keeps its estimate, and goes on steering and reporting the pose. The change follows these
rules:
- **The lock** comes in the first block in which the bars agree on the new wire. Each has to place
  it within 15 mm of where the estimate expects, and within 10% of any known strength. The 50 mm
  rule doesn't apply. If that's the next block, the truck doesn't slow down.
- **Until then,** every block is lost and coasting, and the truck steers by its wheels at creep
  speed. Nothing is bridged, and the old wire doesn't count.
- **The stop** comes on the tenth lost block in a row, or 1 m past the last lock. So from a locked
  or bridging truck, the new wire gets ten blocks, unless the tally reaches 30 first. **If the truck
  was already coasting, the blocks that it had lost still count,** and so do its tally and its
  distance. Selecting never puts off a stop for any of those.
- **A known strength is checked again,** by each bar's average over the first ten blocks since the
  selection in which the bars agree, locked or not (`blocks_to_lock`). If either is more than 10%
  out, the last of those blocks stops the truck for `wrong_strength`, unless it stops it for another
  reason. **Until then, a wrong wire may be locked on.** Selecting another frequency starts the
  averages again, so **selecting may put off this stop.** If you select another every nine blocks,
  it never comes, though each wire still needs a block within 10% for its lock.

It has these limits:
- Selecting while coasting leaves the new wire fewer than ten blocks. After nine lost ones, it gets
  one.
- Selecting over a floor plate can stop the truck, though the plate would otherwise be bridged.
- **Without a known strength, the truck may lock on a long rail under it,** and follow that, if the
  new wire is off to one side.

If you select while the driver is searching or in an entry, it ends that and starts a new search. A
driver that's stopped stays stopped. Selecting the current frequency does nothing.

### Steel

Steel that moves the field without changing its shape can't be told from a bend in the wire, and the
truck follows it. A pull is the furthest that either bar gets from the wire, until the truck has
passed or come to rest. **The limit is 35 mm, after a lock and for one strip at a time. For a
strip over 3 m long, it also needs `wire_strength`.** These are the worst pulls that were found for
a truck with unequal coils and a loud motor, each by searching over thousands of runs at 6250 Hz.
The first two rows were also searched at 7000 and 14,000 Hz, and with other noise. There may be
worse.

| Steel | With `wire_strength` | Without it |
|-|-|-|
| One strip, up to 3 m long | 31 mm | 31 mm |
| One strip, 3 to 10 m long | 31 mm | 33 mm |
| One strip, 10 to 60 m long | **50 mm** | **66 mm** |
| Two that overlap, each up to 3 m long | **115 mm** | **115 mm** |

**The limit doesn't cover one kind of strip, even with `wire_strength`.** It's over 10 m long and
about 50 mm from the wire, and has eddy currents almost as strong as the wire's own current. While
its magnetization moves the field, they hold the strength near enough to 25% that some block in each
meter is locked. One of 20 m pulls the truck 44 mm, and one of 55 m pulls it 50 mm and never stops
it.

### Frozen samples

A coil is stale if all of its samples equal that coil's in any of the eight blocks that you handed
in before, stale ones included. Its bar then reports `unheard(stale)`, and the block is lost like
any other. Blocks that never arrived don't count among the eight, and neither they, `select` nor
`resume` make the driver forget. **A cycle of more than eight blocks isn't noticed.** On one of
nine, a truck stayed locked at full speed, and was 37 mm off after 15 m.

Samples that are computed and have no noise can repeat by themselves. For those, set
`refuse_stale_samples: false` in the `Config`. The simulator's truck has half a count of noise by
default, so it only needs that if you take the noise away.

## How it works

Each block goes through five stages.
1. **Detection** multiplies the samples by windowed reference waves at the selected frequency.
   Further references show whether what got through really has that frequency.
2. **Balancing** divides each coil by its response to the pilot tone. That also finds a dead coil.
3. **The survey** drops what's out of phase with the wire, which is steel's eddy currents. Three
   coils then give the wire's offset, depth and current. A wrong depth means magnetized steel.
4. **Tracking** blends the offsets with the wheels' motion, and refuses sudden jumps. In an entry,
   it learns the heading from how the leading bar's offset changes as the truck moves.
5. **The lock** sets the status, and **control** the steering and the speed.

The first three are in signal/, and the rest in guidance/. A block takes about 1.3 µs on a Xeon with
AVX2, so bench/main.stet gets through an eight-hour shift in about four seconds. A `Driver` holds 54
KB, most of which is its last eight blocks.

## What's proved

These hold for all samples, settings and orders of calls. **They go by what the bars and the wheels
report,** which may not be true of the floor. To check them, run `stet prove`. proved.stet says
where each rule's claims are.
- **Agreement.** Lock is reported only in a block where both bars report a wire, and:
  - each places it within 15 mm of where the truck's motion predicts. The first block of a run of
    agreement may have no prediction, so with `blocks_to_lock: 1` a first lock needn't meet one;
  - their strongest coils are within 45 degrees of each other;
  - their currents are within 25% of each other;
  - no sample is clipped, each coil's pilot tone is from half to twice your `pilot_level`, and each
    bar has at least your `min_signal`.
- **The first lock** of a search or an entry comes on exactly the block that makes `blocks_to_lock`
  in a row in which the bars agreed, and each placed the wire within half a coil spacing (50 mm by
  default). If you gave `wire_strength`, each also has to report a strength within 10% of it. Blocks
  from before a stop, the selection of another wire or the start of an entry don't count.
- **Stops.** After a lock, a block is lost unless one bar places the wire, and the other places it
  too or reports it `distorted`. The truck is stopped on exactly the block that makes
  `allowed_lost_blocks` lost in a row, that brings the tally to three times that, or that takes it
  more than `max_unlocked_travel` past its last lock. So whatever you select, it never stays under
  way through a stretch in which it loses 30 more blocks than it keeps (by default). Until a stop,
  every block in which the bars agree within 25% of any known strength is locked, except in a change
  of wire.
- **A known strength.** No block is locked in which either bar reports more than 25% from it.
- **Changes of wire.** Selecting another wire under way keeps the estimate, the count of lost
  blocks, the tally and the distance since the last lock. The new lock comes in the first block in
  which the bars agree, and report a strength within 10% of any known one. Each block before it is
  lost, and unless it stops the truck, it's coasting and only the wheels move the estimate.
  Selecting again never puts off a stop for lost blocks or distance. The stop for `wrong_strength`
  comes on exactly the block that "Changing wires" gives, even if that would have been the lock.
- **Entries.** The takeover, the lock and both stops come on exactly the blocks that "Driving in at
  an angle" gives. So a takeover needs the leading bar to report a strength within 10% of any known
  one. While aligning, that bar never reports the wire more than 15 mm from where the driver expects
  it, and the status never goes back to approaching.
- **Stale samples.** With the check on, a bar with a stale coil reports stale samples, a clipped
  sample or a bad coil, and no other bar reports stale samples. Such a block never gives lock, and
  after `allowed_lost_blocks` of them in a row the speed limit is 0. A new entry starts that count
  again. With the check off, none is reported.
- **Standing.** Before a lock, the speed limit is 0 except in an entry that you asked for. There
  it's creep speed, until the wheels report more than `max_entry_travel`. After a stop, it's 0 until
  `resume`, and then a new lock or entry. A truck that's standing or entering has no pose in any
  block where the bars don't agree.
- **Frequency.** Only `select` changes it. A change ends any entry, and the truck isn't locked again
  until the bars agree afresh. A lock needs both bars' samples to pass the checks for the selected
  frequency, and a takeover needs the leading bar's to.
- **Limits.** Steering and speed stay within your limits, and only a locked truck gets more than
  creep speed. A bridging truck is told to steer straight if its leading bar doesn't place the wire
  and it's going at more than three times creep speed.
- **Crashes.** The driver never panics. `step` and `step_without_samples` always finish and never
  allocate. The vector code's sums are exact, so none wraps.

### Where the proofs stop

**It isn't proved that a bar's report is true.** Telling the selected wire from another, measuring
its strength and seeing through steel are only tested, and each can fail:
- A change of wire locks on one block's report. With a loud motor, that can be of a wire that's 15%
  or more from the known strength, until the averages stop the truck.
- A wire within 50 Hz can be reported as the selected one. The tally only stops the truck if more
  blocks are lost than kept.
- Steel can pull a truck over 35 mm off the wire while it's locked (see "Steel").

Nor is it proved that a good wire is ever reported, or that a lost one is reported lost, unless the
samples are clipped, stale or missing. The formulas aren't proved right: those for the reference
waves, the balancing, the checks for interference, the offset, the strength, the prediction and an
entry's heading, and those that turn the estimate into the pose and the steering.

The ranges of `Frequency`, `Config` and `Motion` are checked where your program makes those values,
at run time unless it proves them.

## What's only tested

To run the tests, use `stet test --scripts`. All of them are against the simulator, and most have
the default settings.
- Without noise, offsets are right to 0.5 mm, up to 145 mm from the wire.
- From 500 to 20,000 Hz, the driver finds the selected wire between two that are 400 Hz away and
  five times as strong. Without noise, it doesn't hear a lone wire that's 30 Hz or more away.
- At five frequencies across that range, a tone 400 Hz away is 70 dB down.
- Motor noise on or near the selected frequency gives no false lock and doesn't pull the truck
  aside, wherever it starts. Nor does it give a takeover away from the wire. The simulator's motor
  reaches all the coils alike.
- An end that's 250 mm or more from the wire, or has none under it, counts as a lost signal, even
  with motor noise on the selected frequency.
- A change of wire to a frequency near a motor tone doesn't lock on a false position, with the truck
  up to 140 mm from the wire.
- At every 50 Hz, the simulator's default truck locks and drives with the default driver.
- A truck with unequal coils and a loud motor, started on the wire at every 50 Hz, never strays
  4 mm. Without `wire_strength`, it keeps its lock wherever the motor's louder tones are 400 Hz away
  (test/motor_sweep.stet).

These are tested at 6250 Hz:
- That truck settles in either direction, and stays within 4 mm, even beside a wire that's eight
  times as strong.
- A pair of wires 50 Hz or more to either side isn't taken for the selected one. There's no lock on
  noise, or with one bar over a neighbor or the return wire.
- With `wire_strength` set, a quiet truck starts on a field that's really 9% from it, and not on one
  that's 11% or more. The loud one stands over two long rails, 250 and 300 mm from the wire.
- The loud truck changes to a 7000 Hz wire in the same slot at full speed, in either direction, and
  stays within 4 mm. Without motor noise, an old wire up to 30 times as strong gives no lock.
- With `wire_strength` set, a quiet truck locks on a new wire that's really 9% from it, and not on
  one that's 11% or more. The loud one keeps a new wire that's 8% from it, and is stopped within ten
  blocks on one that's 13 to 25%. A quiet truck keeps its lock on a field that's really 24% from it,
  and not on one that's 26% or more.
- A wire that's 30 Hz away and four times as strong stops the loud truck within 100 blocks.
- One steel strip of up to 10 m pulls the truck less than 35 mm, whether it crosses or stops. The
  drawn strips pull it less than 30 mm if they're at most 3 m long or more than 80 mm from the wire,
  though a search finds short ones that just pass that (see "Steel").
- Driven straight at the wire at up to 300 mrad forward or 200 mrad backward, the loud truck locks
  within 4 m of the takeover, and its leading bar stays within 100 mm of the wire.
- An entry doesn't take over on a wire that's 30 Hz or more away. With `wire_strength` set, it
  crosses a long rail, and a steel strip doesn't take an aligning truck's leading bar 150 mm from
  the wire, though it often ends the entry in a stop.
- After a knock of up to 140 mm at either end, and until it locks again, the truck is steered at
  most 15 mm further off than it would have rolled.
- The wheels alone carry the estimate for a meter to within 0.1 mm, if their sensors are exact.
