// Works out where the truck is during an entry, when only its leading bar may be over the wire.
//
// One bar gives no heading, so that's learned from how its offset changes as the truck moves. The
// truck may have gone any distance by the takeover, or none, and fixed gains can't suit both. So
// this is a Kalman filter, whose state is the axle's offset and the truck's slope to the wire.
import ../config { Geometry }
import ../signal/survey { Survey }
import ./motion { Direction, Motion }
import ./tracker { Track, is_jump }

pub type Alignment {
  pub readonly track: Track,
  offset_variance: F64,
  covariance: F64,
  slope_variance: F64,
}

// A fix is good to about a millimeter.
const fix_variance = 1.0

// Before it has moved, the truck may be some 300 mrad to either side of the wire's direction.
const unknown_slope_variance = 0.3 * 0.3

// What the wheels may miss. The first is for each block, and lets a fix count for about an eighth,
// as it does in a track. The second is for each millimeter, and comes to 4 mrad in a meter.
const offset_drift_variance = fix_variance / 56.0
const slope_drift_variance = 0.004 * 0.004 / 1000.0

// Starts from the leading bar's offset alone.
fn Alignment.of_fix(offset: F64, direction: Direction, geometry: Geometry) -> Alignment {
  track = Track { front: offset, rear: offset }
  Alignment.around(track, leading_bar(direction, geometry), unknown_slope_variance)
}

// Starts from both bars' offsets, which give the heading too.
fn Alignment.of_track(track: Track, geometry: Geometry) -> Alignment {
  (front, rear) = (F64(geometry.front_bar), F64(geometry.rear_bar))
  Alignment.around(track, (front + rear) / 2.0, 2.0 * fix_variance / (front - rear).powi(2))
}

// The track is as good as a fix at `pivot`, and the doubt in its slope turns it about that point.
fn Alignment.around(track: Track, pivot: F64, slope_variance: F64) -> Alignment {
  Alignment {
    track,
    offset_variance: fix_variance + pivot * pivot * slope_variance,
    covariance: -pivot * slope_variance,
    slope_variance,
  }
}

// Moves on by a block, going by the wheels alone.
pub fn Alignment.advance(edit self, motion: Motion, geometry: Geometry) {
  travel = motion.travel()
  @track = @track.predict(motion, geometry)
  @offset_variance += travel * (2.0 * @covariance + travel * @slope_variance)
  @offset_variance += offset_drift_variance
  @covariance += travel * @slope_variance
  @slope_variance += travel.abs() * slope_drift_variance
}

// Returns the survey without the leading bar's fix, if that's too far from where it's expected.
pub fn Alignment.screen(self, survey: Survey, direction: Direction) -> Survey {
  :wire(fix) = survey.leading(direction) else return survey
  if not is_jump(fix, @track.leading(direction)) { return survey }
  match direction {
    :forward => Survey { ..survey, front: :distorted }
    :backward => Survey { ..survey, rear: :distorted }
  }
}

// Goes by the track, which there is while the bars agree, and otherwise by the leading bar. A jump
// in its fixes starts afresh. Returns none if it has no fix.
pub fn renewed(
  previous: Alignment?,
  track: Track?,
  survey: Survey,
  direction: Direction,
  geometry: Geometry,
) -> Alignment? {
  if track is some(agreed) { return Alignment.of_track(agreed, geometry) }
  :wire(fix) = survey.leading(direction) else return none
  if previous is some(alignment) and not is_jump(fix, alignment.track.leading(direction)) {
    return alignment.corrected(fix.offset, direction, geometry)
  }

  Alignment.of_fix(fix.offset, direction, geometry)
}

// Takes in the leading bar's offset.
fn Alignment.corrected(self, offset: F64, direction: Direction, geometry: Geometry) -> Alignment {
  bar = leading_bar(direction, geometry)
  with_offset = @offset_variance + bar * @covariance
  with_slope = @covariance + bar * @slope_variance
  surprise_variance = with_offset + bar * with_slope + fix_variance
  weight = (offset - @track.leading(direction)) / surprise_variance
  Alignment {
    track: Track {
      front: @track.front + weight * (with_offset + F64(geometry.front_bar) * with_slope),
      rear: @track.rear + weight * (with_offset + F64(geometry.rear_bar) * with_slope),
    },
    offset_variance: @offset_variance - with_offset * with_offset / surprise_variance,
    covariance: @covariance - with_offset * with_slope / surprise_variance,
    slope_variance: @slope_variance - with_slope * with_slope / surprise_variance,
  }
}

fn leading_bar(direction: Direction, geometry: Geometry) -> F64 {
  F64(if direction is :forward { geometry.front_bar } else { geometry.rear_bar })
}
