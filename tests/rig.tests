// A driver and a simulated truck in a closed loop.
import wireguide { Block, Command, Config, Direction, Driver, Frequency, Motion }
import wireguide/simulator { Truck, Wire, World }

pub const guide = Wire { frequency: 6250.0 }
pub const knows_strength = Config { wire_strength: 2000 }

// A truck with unequal coils, a loud motor and a wheel that isn't quite straight.
pub const worn_truck = Truck {
  front_gains: [0.7, 1.1, 1.4],
  rear_gains: [1.3, 0.8, 0.9],
  motor_whine: 3000.0,
  noise: 100.0,
  steering_error: 2.0,
}

// With so little noise, a bar reads a field's strength to well within 1%.
pub const quiet_truck = without_motor(worn_truck, noise: 1.0)

pub fn without_motor(truck: Truck, noise: F64) -> Truck {
  Truck { ..truck, motor_whine: 0.0, noise }
}

// Returns the truck with each bar moved so many millimeters to the left. The axle is on the line
// between the bars, and the angle is small enough to be taken for that line's slope.
pub fn with_bars_moved(truck: Truck, front: F64, rear: F64) -> Truck {
  (front_bar, rear_bar) = (F64(truck.geometry.front_bar), F64(truck.geometry.rear_bar))
  slope = (front - rear) / (front_bar - rear_bar)
  Truck { ..truck, y: truck.y + rear - slope * rear_bar, heading: truck.heading + 1000.0 * slope }
}

pub data Rig {
  world: World,
  driver: Driver,
  direction: Direction = :forward,
  worst_offset: F64 = 0.0,  // The furthest that either bar has really been from y = 0.
}

pub fn Rig.new(
  take wires: List<Wire>,
  truck: Truck = worn_truck,
  config: Config = Config {},
  seed: Int = 1,
  selected: Frequency = 6250,
) -> Rig {
  Rig { world: World(wires, truck, seed), driver: Driver(selected, config) }
}

// Stands the worn truck with its axle at `y`, about to drive at the wire at an angle.
pub fn Rig.at_angle(
  take wires: List<Wire>,
  y: F64,
  angle: F64,
  direction: Direction = :forward,
  config: Config = Config {},
  seed: Int = 1,
) -> Rig {
  heading = direction.sign * if y > 0.0 { -angle } else { angle }
  motion = Motion { direction, speed: 0, steering: 0 }
  Rig { ..Rig(wires, Truck { ..worn_truck, y, heading, motion }, config, seed), direction }
}

// Returns a rig whose truck is locked on, and has been speeding up for a second.
pub fn Rig.under_way(take wires: List<Wire>, config: Config = Config {}) -> Rig {
  var rig = Rig(wires, config: config)
  _ = rig.run(110)
  expect rig.driver.status() is :locked and rig.world.truck.motion.speed >= 1000
  rig
}

// Has the worn truck follow the selected wire for 600 blocks.
pub fn Rig.at_full_speed(
  take wires: List<Wire>,
  config: Config = Config {},
  direction: Direction = :forward,
  selected: Frequency = 6250,
) -> Rig {
  var rig = Rig { ..Rig(wires, config: config, selected: selected), direction }
  _ = rig.run(600)
  expect rig.driver.status() is :locked and rig.world.truck.motion.speed == 2500
  rig
}

pub fn Rig.step(edit self) -> Command { @step_with(@world.sample()) }

pub fn Rig.step_with(edit self, block: Block) -> Command {
  @obey(@driver.step(block, @world.truck.motion))
}

// The block is recorded, but never reaches the driver.
pub fn Rig.step_without_samples(edit self) -> Command {
  _ = @world.sample()
  @obey(@driver.step_without_samples(@world.truck.motion))
}

fn Rig.obey(edit self, command: Command) -> Command {
  @world.truck.drive(@direction, command.speed_limit, command.steering)
  @worst_offset = max(@worst_offset, @offset())
  command
}

pub fn Rig.run(edit self, blocks: Int) -> List<Command> {
  var commands = List<Command>()
  for _ in 0..blocks { commands.push(@step()) }
  commands
}

// Locks a standing truck, and then slides it sideways to `y`, slowly enough to keep the lock.
// It's quiet meanwhile, since noise keeps a bar from placing a wire that's near the end of its
// reach.
pub fn Rig.slide_to(edit self, y: F64) {
  truck = copy @world.truck
  @world.truck = without_motor(truck, noise: 1.0)
  for block in -10..=130 {
    @world.truck.y = y * F64(block.clamp(0, 110)) / 110.0
    _ = @driver.step(@world.sample(), @world.truck.motion)
  }

  expect @driver.status() is :locked
  @world.truck = Truck { ..truck, y }
}

// Begins an entry, and returns the first command that isn't approaching.
pub fn Rig.approach(edit self) -> Command {
  @driver.approach()
  loop {
    command = @step()
    if command.status is not :approaching { return command }
    expect command.speed_limit == 500 and command.steering == 0
  }
}

// Expects a lock within 4 m, with the leading bar within 100 mm of the wire.
pub fn Rig.align(edit self) {
  var travel = 0.0
  while @driver.status() is :aligning {
    travel += F64(@world.truck.motion.speed) / 100.0
    expect travel < 4000.0 and @leading_y().abs() < 100.0
    command = @step()
    expect command.status is :locked or command.speed_limit == 500
  }

  expect @driver.status() is :locked
}

pub fn Rig.offset(self) -> F64 { offset_of(@world.truck) }

// How far the leading bar really is to the left of y = 0.
pub fn Rig.leading_y(self) -> F64 {
  geometry = @world.truck.geometry
  @world.truck.point(
    F64(if @direction is :forward { geometry.front_bar } else { geometry.rear_bar })
  ).1
}

pub fn offset_of(truck: Truck) -> F64 {
  (_, front) = truck.point(F64(truck.geometry.front_bar))
  (_, rear) = truck.point(F64(truck.geometry.rear_bar))
  max(front.abs(), rear.abs())
}

pub fn stands(command: Command) -> Bool {
  command.status is :searching and command.speed_limit == 0 and command.steering == 0
}

pub fn coasts(command: Command) -> Bool {
  command.status is :coasting and command.speed_limit == 500 and command.pose is not none
}

pub fn has_lost_signal(command: Command) -> Bool {
  command.status is :stopped(:signal_lost) and command.speed_limit == 0
}

// Of ten blocks, nine are coasting and the last is stopped for a lost signal.
pub fn stops_on_tenth(commands: [Command]) -> Bool {
  commands.size == 10 and commands[..9].all(coasts) and has_lost_signal(commands[9])
}
