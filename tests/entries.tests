// Whole entries, from many starts and in bad aisles. These go by where the truck really is.
import wireguide { Config, Direction, Driver }
import wireguide/simulator { Steel, Wire }
import ./drawn { AnyStrip }
import ./rig { Rig, guide, knows_strength }

data AnyEntry {
  direction: Direction,
  percent: Int where 20 <= it <= 100,  // Of the steepest angle that's promised.
  gap: Int where -40 <= it <= 160,     // How far the leading bar starts short of the wire.
  is_from_left: Bool,
  seed: u32,
}

fn AnyEntry.rig(self, take wires: List<Wire>, config: Config = Config {}) -> Rig {
  angle = F64(@percent) * if @direction is :forward { 3.0 } else { 2.0 }
  side = if @is_from_left { 1.0 } else { -1.0 }
  var rig = Rig.at_angle(wires, side, angle, @direction, config, @seed)
  rig.world.truck.y += side * F64(@gap) - rig.leading_y()
  rig
}

test "at any promised angle, the truck locks within 4 m of the takeover" (entry: AnyEntry) {
  set_time_limit(120s)
  var rig = entry.rig([guide])
  _ = rig.approach()
  rig.align()
}

test "an entry that's too steep ends in a stop" {
  (angle, direction) = each((500.0, Direction.forward), (350.0, :backward))
  var rig = Rig.at_angle([guide], 1000.0, angle, direction)
  _ = rig.approach()
  while rig.driver.status() is :aligning { _ = rig.step() }
  expect rig.driver.status() is :stopped(_)
}

test "the driver doesn't take over on a wire that's 30 Hz or more from the selected one" (
  entry: AnyEntry,
) {
  for hertz in [-400.0, -50.0, 30.0, 100.0, 750.0] {
    var rig = entry.rig([Wire { frequency: 6250.0 + hertz, strength: 8000.0 }])
    rig.world.truck.y -= rig.leading_y()
    rig.driver.approach()
    expect rig.run(20).all(command => command.status is :approaching)
  }
}

// The motor has a tone at each of these.
test "motor noise on the selected frequency gives no takeover away from the wire" (
  entry: AnyEntry,
) {
  selected = [6570, 7350, 8130, 8910][entry.seed % 4]
  var rig = entry.rig([Wire { frequency: F64(selected), phase: F64(entry.seed % 6283) }])
  rig.driver = Driver(selected)
  rig.driver.approach()
  for _ in 0..200 {
    if rig.step().status is :approaching { continue }
    expect rig.leading_y().abs() < 60.0
    break
  }
}

type NearbyStrip = AnyStrip where it.y.abs() <= 200 and it.length <= 5000
type Ahead = Int where -2000 <= it <= 4000

test "if the wire's strength is known, steel doesn't steer an aligning truck out of its reach" (
  entry: AnyEntry,
  strip: NearbyStrip,
  ahead: Ahead,
) {
  set_time_limit(120s)
  var rig = entry.rig([guide], knows_strength)
  rig.world.steel.push(strip.at(entry.direction.sign * F64(ahead)))
  _ = rig.approach()
  while rig.driver.status() is :aligning {
    expect rig.leading_y().abs() < 150.0
    _ = rig.step()
  }
}

// This is the limit that README.md warns of.
test "steel can let an entry lock 73 mm from the wire, while the bars report 50 mm or less" {
  var rig = Rig.at_angle([guide], 230.0, 60.0, config: knows_strength)
  strip = Steel { x: 4000.0, y: 33.0, length: 6300.0, eddy_share: 0.95, magnetic_share: -0.65 }
  rig.world.steel.push(strip)
  rig.driver.approach()
  var command = rig.step()
  while command.status is :approaching | :aligning { command = rig.step() }
  expect command.status is :locked and 72.0 <= rig.offset() <= 74.0
  for bar in [command.survey.front, command.survey.rear] {
    expect bar is :wire(fix) and fix.offset.abs() <= 50.0
  }
}

// The bars then hear currents that are out of phase. Neither is believed, since the leading bar
// could be the one that's on the rail.
test "a rail that's under the trailing bar prevents a takeover" {
  var rig = Rig.at_angle([guide], 1000.0, 200.0, config: knows_strength)
  rig.world.steel.push(Steel { x: 0.0, y: 300.0, length: 60_000.0, eddy_share: 0.8 })
  rig.driver.approach()
  while rig.leading_y() > 0.0 { expect rig.step().status is :approaching }
  expect rig.step().survey.front is :out_of_phase
  expect rig.approach().status is :stopped(:entry_too_far)
}
