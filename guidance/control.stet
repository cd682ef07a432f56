// Turns the truck's position into a steering angle and a speed limit.
import ../config { Geometry, Limits }
import ../signal/survey { Survey }
import ./motion { Direction, Motion, SteeringAngle }
import ./tracker { Pose, Track }

// Steers along a critically damped path to the wire. The path is the same at any speed.
pub fn steering(
  pose: Pose,
  direction: Direction,
  geometry: Geometry,
  limits: Limits,
) -> SteeringAngle {
  claim result.abs() <= limits.max_steering

  distance = F64(limits.response_distance)
  sideways_rate = direction.sign * pose.heading / 1000.0
  curvature = -(pose.offset / distance + 2.0 * sideways_rate) / distance
  angle = 1000.0 * (curvature * F64(geometry.wheelbase)).atan()
  angle.round().to_int_clamped(-limits.max_steering, limits.max_steering)
}

// Steel may have bent the estimate before it hid the wire from the leading bar, and nothing
// corrects it then. A fast truck that steered by it would turn a long way before it had slowed.
pub fn is_too_fast_to_steer(survey: Survey, moved: Motion, limits: Limits) -> Bool {
  survey.leading(moved.direction) is not :wire(_) and moved.speed > 3 * Int(limits.creep_speed)
}

// As fractions of a bar's reach.
const full_speed_offset = 0.1
const creep_offset = 0.4

// A locked truck's speed limit, which falls as either of its ends strays from the wire.
pub fn locked_speed(track: Track, geometry: Geometry, limits: Limits) -> u16 {
  claim limits.creep_speed <= result <= limits.max_speed

  offset = track.worst_offset() / geometry.reach()
  closeness = (creep_offset - offset) / (creep_offset - full_speed_offset)
  range = limits.max_speed - limits.creep_speed
  limits.creep_speed + u16((closeness * F64(range)).round().to_int_clamped(0, range))
}
