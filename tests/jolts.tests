// A bump or a skid moves the truck sideways, which its wheels don't report.
import wireguide { Direction }
import ./rig { Rig, guide, offset_of, with_bars_moved }

test "a truck whose leading end is knocked to the left isn't steered further left" {
  var rig = Rig([guide])
  rig.direction = each(Direction.all)
  _ = rig.run(60)
  (front, rear) = if rig.direction is :forward { (50.0, 0.0) } else { (0.0, 50.0) }
  rig.world.truck = with_bars_moved(rig.world.truck, front, rear)
  expect rig.run(300).all(command => command.steering < 5)
}

type Jolt = Int where -140 <= it <= 140
type RunUp = Int where 20 <= it <= 260  // In blocks, which is enough to reach full speed.

test "until it has the wire again, no jolted truck is steered further off than it would roll" (
  front: Jolt,
  rear: Jolt,
  direction: Direction,
  run_up: RunUp,
) {
  var rig = Rig([guide])
  rig.direction = direction
  _ = rig.run(run_up)
  rig.world.truck = with_bars_moved(rig.world.truck, F64(front), F64(rear))

  // This one goes at the same speed, with its wheel held where it was.
  var unsteered = copy rig.world.truck, worst_unsteered = rig.offset()

  // So does this one, but its wheel is straightened in the blocks where a fast truck's has to be.
  var straightened = copy rig.world.truck, worst_straightened = rig.offset()
  for _ in 0..300 {
    is_fast = rig.world.truck.motion.speed > 1500
    command = rig.step()
    if command.status is :locked { break }
    unsteered.drive(direction, command.speed_limit, unsteered.motion.steering)
    worst_unsteered = max(worst_unsteered, offset_of(unsteered))

    is_blind = command.status is :bridging and command.survey.leading(direction) is not :wire(_)
    wheel = if is_fast and is_blind { 0 } else { straightened.motion.steering }
    straightened.drive(direction, command.speed_limit, wheel)
    worst_straightened = max(worst_straightened, offset_of(straightened))
    expect rig.leading_y().abs() < worst_straightened + 5.0

    // Steering toward the wire swings the trailing end out, so that has more room.
    expect rig.offset() < worst_unsteered + 15.0
  }
}
