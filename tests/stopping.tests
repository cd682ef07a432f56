import wireguide { Command, Config, Frequency, LockRules, Motion, Status }
import wireguide/simulator { Steel, Truck, Wire, World }
import ./rig { Rig, guide, stops_on_tenth, without_motor, worn_truck }

type Mishap = wire_cut | front_coil_dead | rear_coil_dead | pilot_dead | overload | knocked_aside

fn suffer(edit world: World, mishap: Mishap) {
  match mishap {
    :wire_cut => world.wires.clear()
    :front_coil_dead => world.truck.front_gains[0] = 0.0
    :rear_coil_dead => world.truck.rear_gains[2] = 0.0
    :pilot_dead => world.truck.pilot_level = 0.0
    :overload => world.truck.motor_whine = 40_000.0
    :knocked_aside => world.truck.y += 50.0
  }
}

test "any loss of signal commands a stop on exactly the last allowed block" {
  allowed = each(1, 10, 25)
  var rig = Rig.under_way([guide], Config { lock: LockRules { allowed_lost_blocks: u32(allowed) } })
  suffer(edit rig.world, each(Mishap.all))
  expect rig.run(allowed - 1)
    .all(command => command.status is :coasting and command.speed_limit == 500)
  for command in rig.run(60) {
    expect command.status is :stopped(:signal_lost)
    expect command.speed_limit == 0 and command.steering == 0
  }

  expect rig.world.truck.motion.speed == 0
}

type End = front | rear

// Locks on the wire, and then starts the motor and has one end hear only `remains` and that.
// Returns the next ten commands.
fn lose_one_end(
  end: End,
  wire: Wire,
  take remains: List<Wire>,
  selected: Frequency,
  seed: Int = 1,
) -> List<Command> {
  silent = without_motor(worn_truck, noise: 0.0)
  var rig = Rig([wire], silent, Config { refuse_stale_samples: false }, selected: selected)
  expect rig.run(10)[9].status is :locked
  rig.world = World([wire], Truck { ..worn_truck, motion: rig.world.truck.motion }, seed)
  var elsewhere = World(remains, worn_truck, seed + 1)
  List.filled_by(10, _ => {
    var block = rig.world.sample()
    match end {
      :front => block.front = elsewhere.sample().front
      :rear => block.rear = elsewhere.sample().rear
    }

    rig.step_with(block)
  })
}

test "an end that hears only the motor has lost the signal" {
  wire = Wire { frequency: 6560.0, strength: 8000.0 }  // The motor has a tone at 6570 Hz.
  expect stops_on_tenth(lose_one_end(each(End.all), wire, [], 6560))
}

test "an end whose wire is out of reach has lost the signal, despite noise" {
  expect stops_on_tenth(lose_one_end(each(End.all), guide, [Wire { ..guide, y: 250.0 }], 6250))
}

test "a distant wire and a motor tone that together look like a faint wire are no signal" {
  wire = Wire { frequency: 8911.0, strength: 4547.0 }
  expect stops_on_tenth(lose_one_end(:front, wire, [Wire { ..wire, y: 250.0 }], 8911, seed: 0))
}

data AnyLoss {
  end: End,
  tone: Int where 0 <= it < 5,
  hertz: Int where -30 <= it <= 30,  // From that tone.
  strength: Int where 1000 <= it <= 12_000,
  degrees: Int where 0 <= it < 360,
  beyond: Int where -500 <= it <= 500,  // How far past 250 mm the wire ends up, to either side.
  seed: u32,
}

test "whatever an end hears when it's far from the wire, the tenth block stops the truck" (
  loss: AnyLoss,
) {
  // The motor has a tone at each of these but the first.
  selected = [6250, 6570, 7350, 8130, 8910][loss.tone] + loss.hertz
  phase = 1000.0 * F64(loss.degrees).to_radians()
  wire = Wire { frequency: F64(selected), strength: F64(loss.strength), phase }
  far = Wire { ..wire, y: F64(loss.beyond + if loss.beyond < 0 { -250 } else { 250 }) }
  expect stops_on_tenth(lose_one_end(loss.end, wire, [], selected, loss.seed))
  expect stops_on_tenth(lose_one_end(loss.end, wire, [far], selected, loss.seed))
}

test "blocks that never arrive count as lost" {
  var rig = Rig.under_way([guide])
  motion = rig.world.truck.motion
  for _ in 0..9 {
    expect rig.driver.step_without_samples(motion).status is :coasting
  }

  expect rig.driver.step_without_samples(motion).status is :stopped(:signal_lost)
}

test "a truck that's bridging is stopped by the first block past its allowed travel" {
  allowed = each(0, 200, 1000)
  var rig = Rig([guide], Truck {}, Config { lock: LockRules { max_unlocked_travel: u32(allowed) } })
  expect rig.run(10)[9].status is :locked

  // The wheels report 5 mm a block, while the front bar stays over a plate.
  rig.world.steel.push(Steel { x: 1200.0, y: 100.0, magnetic_share: -0.5 })
  moved = Motion { direction: each(:forward, :backward), speed: 500, steering: 0 }
  for _ in 0..allowed / 5 {
    expect rig.driver.step(rig.world.sample(), moved).status is :bridging
  }

  command = rig.driver.step(rig.world.sample(), moved)
  expect command.status is :stopped(:unlocked_too_far) and command.speed_limit == 0
}

test "shorter dropouts are ridden out, if as many good blocks come between" {
  var rig = Rig.under_way([guide])
  for _ in 0..5 {
    rig.world.wires.clear()
    expect rig.run(9).all(command => command.status is :coasting)
    rig.world.wires.push(guide)
    expect rig.run(9).all(command => command.status is :locked)
  }
}

test "with one good block between dropouts of nine, the fourth dropout brings the tally to 30" {
  var rig = Rig.under_way([guide])
  for _ in 0..3 {
    rig.world.wires.clear()
    expect rig.run(9).all(command => command.status is :coasting)
    rig.world.wires.push(guide)
    expect rig.step().status is :locked
  }

  rig.world.wires.clear()
  expect rig.run(5).all(command => command.status is :coasting)
  expect rig.step().status is :stopped(:signal_lost)
}

// Runs so many blocks, of which only the last of each `cycle` arrives.
fn run_with_gaps(edit rig: Rig, cycle: Int, blocks: Size) -> List<Status> {
  List.filled_by(blocks, at => {
    command = if (at + 1) % cycle == 0 { rig.step() } else { rig.step_without_samples() }
    command.status
  })
}

test "the 48th block stops a truck that only gets one in five, and does again after a new lock" {
  var rig = Rig.at_full_speed([guide])
  for _ in 0..2 {
    statuses = run_with_gaps(edit rig, 5, 48)
    expect statuses[..47].all(status => status is :coasting | :locked)
    expect statuses[47] is :stopped(:signal_lost)
    rig.driver.resume()
    expect rig.run(9).all(command => command.status is :searching)
    expect rig.step().status is :locked
  }
}

test "a change of wire doesn't put off the tally's stop on the 48th block" {
  var rig = Rig.at_full_speed([guide, Wire { frequency: 7000.0 }])
  var statuses = run_with_gaps(edit rig, 5, 20)
  rig.driver.select(7000)
  statuses += run_with_gaps(edit rig, 5, 28)
  expect statuses[24] is :locked
  expect statuses[..47].all(status => status is :coasting | :locked)
  expect statuses[47] is :stopped(:signal_lost)
}

test "a truck that gets every other block keeps going" {
  var rig = Rig.at_full_speed([guide])
  expect run_with_gaps(edit rig, 2, 1000).all(status => status is :coasting | :locked)
}

test "a stop lasts until it's resumed, and then the lock has to be earned again" {
  var rig = Rig.under_way([guide])
  rig.world.wires.clear()
  _ = rig.run(10)
  rig.world.wires = [guide, Wire { frequency: 7000.0 }]
  rig.driver.select(each(6250, 7000))
  expect rig.run(100).all(command => command.status is :stopped(_) and command.speed_limit == 0)
  rig.driver.resume()
  expect rig.run(9).all(command => command.status is :searching)
  expect rig.step().status is :locked
}

test "resuming and reselecting in every block don't put off a stop" {
  var rig = Rig.under_way([guide])
  rig.world.wires.clear()
  for _ in 0..9 {
    expect rig.step().status is :coasting
    rig.driver.resume()
    rig.driver.select(6250)
  }

  expect rig.step().status is :stopped(:signal_lost)
}

test "noise alone never gives a lock" (seed: u32, noise: u8) {
  var rig = Rig([], Truck { ..worn_truck, noise: 25.0 * F64(noise) }, seed: seed)
  expect rig.run(200).all(command => command.status is :searching)
}
