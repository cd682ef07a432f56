import wireguide { Config, Direction, Limits, Motion, Status }
import wireguide/simulator { Steel, Wire }
import ./drawn { AnyStrip }
import ./rig { Rig, guide, knows_strength }

// Drives until the truck is 4 m past all of the strips, or has come to a stop. Returns each change
// of status.
fn drive_over(edit rig: Rig, strips: [Steel]) -> List<Status> {
  var statuses = List<Status>()
  rig.world.steel.extend(strips)
  for _ in 0..20_000 {
    status = rig.step().status
    statuses.push(status)
    travel = rig.world.truck.x.abs()
    if strips.all(strip => travel > strip.x.abs() + strip.length / 2.0 + 4000.0) { break }
    if status is :stopped(_) and rig.world.truck.motion.speed == 0 { break }
  }

  statuses.dedup()
  statuses
}

// Drives over a strip that begins 4 m away. Returns the rig, and each change of status.
fn cross(strip: Steel, direction: Direction) -> (Rig, List<Status>) {
  var rig = Rig { ..Rig([guide]), direction }
  ahead = Steel { ..strip, x: direction.sign * (4000.0 + strip.length / 2.0) }
  statuses = drive_over(edit rig, [ahead])
  (rig, statuses)
}

test "the truck keeps its lock and its line over eddy currents" {
  strip = Steel { x: 0.0, y: each(-100.0, 50.0), eddy_share: 0.6 }
  (rig, statuses) = cross(strip, each(Direction.all))
  expect statuses == [:searching, :locked]
  expect rig.worst_offset < 4.0
}

test "each bar in turn bridges a magnetized plate" {
  strip = Steel { x: 0.0, y: each(-100.0, 100.0), magnetic_share: each(-0.6, 0.6) }
  (rig, statuses) = cross(strip, each(Direction.all))
  expect statuses[1..].all(status => status is :locked | :bridging)
  expect statuses.count(status => status is :bridging) >= 2 and statuses.last() == :locked
  expect rig.worst_offset < 6.0
}

test "a rail that's too long to bridge stops the truck" {
  rail = Steel { x: 0.0, y: 100.0, length: 3000.0, magnetic_share: -0.6 }
  (rig, statuses) = cross(rail, each(Direction.all))
  expect statuses.last() == :stopped(:unlocked_too_far)
  expect rig.worst_offset < 15.0
}

// Each bends the field for meters, and changes its shape so little that the truck keeps locking.
test "a strip of 4 or 9 m that's 50 mm from the wire pulls the truck less than 33 mm" {
  (strip, direction) = each(
    (
      Steel { x: 0.0, y: -50.0, length: 9485.0, eddy_share: 0.04, magnetic_share: -0.35 },
      Direction.forward,
    ),
    (
      Steel { x: 0.0, y: 48.0, length: 4249.0, eddy_share: 0.95, magnetic_share: 0.18 },
      Direction.backward,
    ),
  )

  (rig, _) = cross(strip, direction)
  expect rig.worst_offset < 33.0
}

// It draws the front bar aside, and then hides the wire from it.
test "the truck crosses a short, fully magnetized strip less than 17 mm off" {
  strip = Steel { x: 0.0, y: 46.0, length: 848.0, eddy_share: 0.24, magnetic_share: 1.0 }
  (rig, statuses) = cross(strip, :forward)
  expect statuses.last() == :locked and rig.worst_offset < 17.0
}

// This one just misses the 30 mm that's checked below, but the hard limit is 35 mm. It's too long
// to cross, and the truck has to brake on the heading that it's been given.
test "a short strip that stops the truck pulls it less than 30.1 mm" {
  var rig = Rig([guide])
  strip = Steel { x: 5224.0, y: 43.0, length: 1123.0, eddy_share: 0.54, magnetic_share: 1.0 }
  expect drive_over(edit rig, [strip]).last() == :stopped(:unlocked_too_far)
  expect rig.worst_offset < 30.1
}

// This is the figure that README.md gives, and it takes this seed's noise to reach it.
test "the worst short strip that's known pulls the truck less than 31 mm" {
  var rig = Rig([guide], config: each(Config {}, knows_strength), seed: 100)
  strip = Steel { x: 5707.0, y: 44.0, length: 1171.0, eddy_share: 0.19, magnetic_share: 1.0 }
  expect drive_over(edit rig, [strip]).last() == :stopped(:unlocked_too_far)
  expect rig.worst_offset < 31.0
}

test "two mild strips that overlap pull the truck less than 45 mm" {
  var rig = Rig([guide])
  left = Steel { x: 7000.0, y: 100.0, length: 1700.0, magnetic_share: 0.3 }
  right = Steel { x: 7300.0, y: -70.0, length: 2500.0, magnetic_share: -0.3 }
  expect drive_over(edit rig, [left, right]).has(:bridging)
  expect rig.worst_offset < 45.0
}

test "two strongly magnetized strips that overlap pull the truck less than 60 mm" {
  var rig = Rig([guide])
  right = Steel { x: 7000.0, y: -100.0, length: 2000.0, eddy_share: 0.5, magnetic_share: 0.55 }
  left = Steel { x: 7800.0, y: 50.0, length: 3000.0, magnetic_share: -0.6 }
  expect drive_over(edit rig, [right, left]).has(:bridging)
  expect rig.worst_offset < 60.0
}

// This is the limit that README.md warns of.
test "the worst pair of overlapping strips that's known pulls the truck 115 mm" {
  var rig = Rig([guide], config: each(Config {}, knows_strength))
  right = Steel { x: 7107.0, y: -53.0, length: 2960.0, eddy_share: 0.32, magnetic_share: -0.57 }
  left = Steel { x: 6645.0, y: 84.0, length: 2983.0, eddy_share: 0.08, magnetic_share: 0.48 }
  expect drive_over(edit rig, [right, left]).last() == :stopped(:signal_lost)
  expect rig.worst_offset.round() == 115.0
}

test "a short strip that's met at full speed pulls the truck less than 30 mm" {
  var rig = Rig([guide])
  strip = Steel { x: 5187.0, y: 45.0, length: 1187.0, eddy_share: 0.7, magnetic_share: 0.98 }
  expect drive_over(edit rig, [strip]).has(:bridging)
  expect rig.worst_offset < 30.0
}

test "a truck that knows the wire's strength is stopped before a long strip pulls it 35 mm" {
  (strip, selected, seed) = each(
    (
      Steel { x: 39_000.0, y: -52.0, length: 35_000.0, eddy_share: 0.97, magnetic_share: -0.82 },
      6250,
      1,
    ),
    (
      Steel { x: -32_000.0, y: -21.0, length: 28_000.0, eddy_share: 0.31, magnetic_share: -0.78 },
      6250,
      1,
    ),
    (
      Steel { x: 8750.0, y: -51.0, length: 9500.0, eddy_share: 0.042, magnetic_share: -0.384 },
      14_000,
      177,
    ),
  )

  wire = Wire { frequency: F64(selected) }
  var rig = Rig([wire], config: knows_strength, seed: seed, selected: selected)
  if strip.x < 0.0 { rig.direction = :backward }
  statuses = drive_over(edit rig, [strip])
  expect rig.worst_offset < 35.0 and statuses.last() == :stopped(:unlocked_too_far)
}

// These are the limits that README.md gives. Strong eddy currents make up for the strength that the
// magnetization takes away, so over the first, some block in each meter is within 25%.
test "the worst long strips found pull the truck 50 mm with a known strength, and 66 mm without" {
  var knowing = Rig([guide], config: knows_strength), unknowing = Rig([guide])
  left = Steel { x: 46_550.0, y: 48.0, length: 55_433.0, eddy_share: 1.0, magnetic_share: -0.73 }
  right = Steel { x: 41_835.0, y: -53.0, length: 52_919.0, eddy_share: 1.0, magnetic_share: -0.86 }
  expect drive_over(edit knowing, [left]).last() == :locked
  expect drive_over(edit unknowing, [right]).last() == :stopped(:signal_lost)
  expect knowing.worst_offset.round() == 50.0 and unknowing.worst_offset.round() == 66.0
}

test "no strip pulls either end of the truck 30 mm off the wire, or 35 mm if it's long and close" (
  strip: AnyStrip,
  direction: Direction,
) {
  (rig, statuses) = cross(strip.at(0.0), direction)
  limit = if strip.length <= 3000 or strip.y.abs() > 80 { 30.0 } else { 35.0 }
  expect statuses.has(:locked) and rig.worst_offset < limit
}

// Puts a plate under one bar of a truck that's under way, 30 mm to the left of the wire and
// parallel to it. Returns the next block's steering.
fn steering_over_plate(is_at_front: Bool, moved: Motion, config: Config = Config {}) -> Int {
  var rig = Rig([guide], config: config)
  rig.slide_to(30.0)
  x = if is_at_front { 1200.0 } else { -400.0 }
  rig.world.steel.push(Steel { x, y: 100.0, magnetic_share: -0.5 })
  command = rig.driver.step(rig.world.sample(), moved)
  over_plate = if is_at_front { command.survey.front } else { command.survey.rear }
  expect command.status is :bridging and over_plate is :distorted
  expect command.speed_limit == config.limits.creep_speed
  command.steering
}

test "above 1500 mm/s, a bridging truck only steers if its front bar places the wire" {
  fast = Motion { direction: :forward, speed: 1501, steering: 0 }
  slow = Motion { ..fast, speed: 1500 }
  expect steering_over_plate(true, fast) == 0 and steering_over_plate(true, slow) < 0
  expect steering_over_plate(false, fast) < 0 and steering_over_plate(false, slow) < 0
}

type CreepSpeed = u16 where it <= 2500

test "either way, a bridging truck steers for the wire unless it's fast and blind at its lead" (
  creep_speed: CreepSpeed,
  direction: Direction,
) {
  config = Config { limits: Limits { creep_speed } }
  slow = Motion { direction, speed: 3 * creep_speed, steering: 0 }
  fast = Motion { ..slow, speed: slow.speed + 1 }
  does_front_lead = direction is :forward
  expect steering_over_plate(does_front_lead, fast, config) == 0
  expect steering_over_plate(does_front_lead, slow, config) < 0
  expect steering_over_plate(not does_front_lead, fast, config) < 0
}
