// Keeps an estimate of where the truck is. The wheels move it along, and the coils correct it.
import ../config { Geometry }
import ../signal/survey { Fix, Sighting, Survey }
import ./motion { Direction, Motion }

// Both numbers are positive to the truck's left.
pub data Pose {
  offset: F64,   // Millimeters from the wire to the middle of the axle that doesn't steer.
  heading: F64,  // Milliradians from the wire's direction.
}

// Each bar's offset from the wire, in millimeters.
pub data Track { front: F64, rear: F64 }

// How far each fix pulls the track toward itself.
const correction_gain = 1.0 / 8.0

// A truck can't jump sideways, so a fix that's this many millimeters off the track is distortion.
const max_jump = 15.0

// In millimeters. A claim about rounding needs a bound on its numbers.
const beyond_any_reach = 1e10

pub fn Track.start(survey: Survey) -> Track? {
  (:wire(front), :wire(rear)) = (survey.front, survey.rear) else return none
  Track { front: front.offset, rear: rear.offset }
}

pub fn Track.pose(self, geometry: Geometry) -> Pose {
  slope = @slope(geometry)
  along_axle = @front - slope * F64(geometry.front_bar)
  Pose { offset: along_axle / (1.0 + slope * slope).sqrt(), heading: 1000.0 * slope.atan() }
}

pub fn Track.worst_offset(self) -> F64 { max(@front.abs(), @rear.abs()) }

pub fn Track.leading(self, direction: Direction) -> F64 {
  if direction is :forward { @front } else { @rear }
}

fn Track.slope(self, geometry: Geometry) -> F64 {
  (@front - @rear) / (F64(geometry.front_bar) - F64(geometry.rear_bar))
}

// Where a block's motion takes the truck, going by its wheels alone.
pub fn Track.predict(self, motion: Motion, geometry: Geometry) -> Track {
  travel = motion.travel()
  turn = travel * (F64(motion.steering) / 1000.0).tan() / F64(geometry.wheelbase)
  drift = travel * @slope(geometry)
  Track {
    front: @front + (drift + turn * F64(geometry.front_bar)),
    rear: @rear + (drift + turn * F64(geometry.rear_bar)),
  }
}

// The bar places the wire within 15 mm of this offset.
pub spec fn is_near(sighting: Sighting, offset: F64) -> Bool {
  sighting is :wire(fix) and (fix.offset - offset).abs() <= 15.0
}

pub spec fn is_kept_or_refused(sighted: Sighting, believed: Sighting) -> Bool {
  identical(believed, sighted) or sighted is :wire(_) and believed is :distorted
}

// Returns the survey without the fixes that are too far from the track to believe.
pub fn Track.screen(self, survey: Survey) -> Survey {
  Survey { front: screened(survey.front, @front), rear: screened(survey.rear, @rear) }
}

// Takes in the fixes of a survey that has been screened.
pub fn Track.corrected(self, believed: Survey, direction: Direction) -> Track {
  // A trailing end that drifts left means that the truck is heading left, but to move that end
  // alone would turn the track to the right. So without a fix at the leading end, only the wheels
  // count.
  if believed.leading(direction) is not :wire(_) { return self }
  Track { front: pulled(@front, believed.front), rear: pulled(@rear, believed.rear) }
}

pub fn is_jump(fix: Fix, expected: F64) -> Bool { not ((fix.offset - expected).abs() <= max_jump) }

fn screened(sighting: Sighting, expected: F64) -> Sighting {
  spec is_refused = sighting is :wire(_) and not is_near(sighting, expected)

  claim identical(result, if is_refused { :distorted } else { sighting })

  if sighting is :wire(fix) and is_jump(fix, expected) { :distorted } else { sighting }
}

fn pulled(offset: F64, believed: Sighting) -> F64 {
  // Only a fix that's believed moves the track, which ends up closer to it.
  claim if believed is not :wire(_) { identical(result, offset) }
  claim if believed is :wire(fix)
      and is_near(believed, offset)
      and result.abs() <= beyond_any_reach {
    (fix.offset - result).abs() <= 14.0
  }

  :wire(fix) = believed else return offset
  offset + (fix.offset - offset) * correction_gain
}
