// Finds the wire under each bar, and tells its own field from one that steel has distorted.
part strength

import ../config { Geometry, Strength }
import ../guidance/motion { Direction }
import ./phasor { Phasor }
import ./receiver { Fault, Field, Reception }

pub data Fix {
  offset: F64,    // How many millimeters the bar's center is to the left of the wire.
  strength: F64,  // The wire's current, as ADC counts in a coil at the nominal height above it.
}

// What one bar made of a block.
pub type Sighting =
  | wire(Fix)
  | distorted     // The wire is heard, but steel keeps the bar from placing it.
  | out_of_reach  // The selected frequency is heard, but not from under the bar.
  | out_of_phase  // It isn't the current that the other bar hears. It may be the return wire.
  | unheard(Fault)

// The bar's samples are missing or can't be trusted, wherever the wire may be.
pub fn Sighting.is_faulty(self) -> Bool {
  self is :unheard(:no_samples | :clipped | :bad_coil | :stale)
}

// A bar with a stale coil says so, unless it has a worse fault, and no other bar does.
pub spec fn reports_staleness(sighting: Sighting, is_stale: Bool) -> Bool {
  if is_stale {
    sighting is :unheard(:stale | :clipped | :bad_coil)
  } else {
    sighting is not :unheard(:stale)
  }
}

pub data Survey { front: Sighting, rear: Sighting }

pub fn Survey.leading(self, direction: Direction) -> Sighting {
  if direction is :forward { @front } else { @rear }
}

pub fn Survey.is_lined_up(self, geometry: Geometry) -> Bool {
  @front.is_lined_up(geometry) and @rear.is_lined_up(geometry)
}

// The bar has the wire nearer to its center coil than to the others. A fix that's further out may
// be an image: a motor tone that outweighs the wire in all three coils turns their readings upside
// down, and they then look like those of a wire on the other side. A wire is never faintest in the
// center coil, so no image is strongest there.
pub fn Sighting.is_lined_up(self, geometry: Geometry) -> Bool {
  self is :wire(fix) and fix.offset.abs() <= F64(geometry.coil_spacing) / 2.0
}

// The cosine of the largest phase angle between the bars, which is 45 degrees.
const min_phase_match = 0.707

// Both bars hear the tone, and their strongest coils are within 45 degrees of each other.
pub spec fn are_in_phase(front: Reception, rear: Reception) -> Bool {
  (:heard(front_field), :heard(rear_field)) = (front, rear) else return false
  a = strongest(front_field)
  b = strongest(rear_field)
  (a.re / a.amplitude()) * (b.re / b.amplitude()) + (a.im / a.amplitude()) * (b.im / b.amplitude())
    >= 0.707
}

pub fn find_wire(front: Reception, rear: Reception, geometry: Geometry) -> Survey {
  claim if result.front is :wire(_) and result.rear is :wire(_) { are_in_phase(front, rear) }
  claim if are_in_phase(front, rear) {
    result.front is not :out_of_phase and result.rear is not :out_of_phase
  }

  Survey { front: sight(front, rear, geometry), rear: sight(rear, front, geometry) }
}

// Eddy currents in steel lag the wire by a quarter of a cycle, so keeping only what's in phase with
// the wire removes them. The wire's phase is taken from the bar that has less of them.
fn sight(bar: Reception, other_bar: Reception, geometry: Geometry) -> Sighting {
  field = match bar {
    :heard(heard) => heard
    :unheard(fault) => return :unheard(fault)
  }

  var wire_phase = phase_of(field)
  :heard(other) = other_bar else return locate(in_phase(field, wire_phase), geometry)
  other_phase = phase_of(other)
  if not (wire_phase.relative_to(other_phase).re >= min_phase_match) { return :out_of_phase }
  if eddy_share(other, other_phase) < eddy_share(field, wire_phase) { wire_phase = other_phase }

  // Motor noise or a distant wire can look like steel, or even like a wire. What gives it away is
  // that it's too faint to be the wire that the other bar has placed.
  levels = in_phase(field, wire_phase)
  if locate(in_phase(other, wire_phase), geometry) is :wire(fix)
      and levels[1] < level_at_reach(fix.strength, geometry) {
    return :out_of_reach
  }

  locate(levels, geometry)
}

fn in_phase(field: Field, phase: Phasor) -> [F64; 3] {
  [field[0].relative_to(phase).re, field[1].relative_to(phase).re, field[2].relative_to(phase).re]
}

// The least that a center coil hears of a wire that's within its bar's reach.
fn level_at_reach(strength: F64, geometry: Geometry) -> F64 {
  strength / (1.0 + (geometry.reach() / F64(geometry.coil_height)).powi(2))
}

fn strongest(field: Field) -> Phasor {
  claim any coil in field { identical(result, coil) }
  claim not any coil in field { coil.power() > result.power() }

  var best = field[0]
  for coil in field[1..] {
    if coil.power() > best.power() { best = coil }
  }

  best
}

fn phase_of(field: Field) -> Phasor {
  coil = strongest(field)
  coil / coil.amplitude()
}

// How much of a field is at right angles to its own phase. For a wire alone, none is.
fn eddy_share(field: Field, phase: Phasor) -> F64 {
  var out_of_phase = 0.0, total = 0.0
  for coil in field {
    out_of_phase += coil.relative_to(phase).im.powi(2)
    total += coil.power()
  }

  out_of_phase / total
}

// A coil that's d to the side of a wire and h above it hears current * h / (d² + h²). So the three
// coils' reciprocals lie on a parabola, which gives the offset, the height and the current. The
// height is known, so it shows whether the field has a lone wire's shape.
fn locate(levels: [F64; 3], geometry: Geometry) -> Sighting {
  claim if result is :wire(fix) { fix.offset.abs() <= geometry.reach() }

  [left, center, right] = levels
  if not (left > 0.0 and center > 0.0 and right > 0.0) { return :distorted }
  spacing = F64(geometry.coil_spacing)
  curvature = (1.0 / left + 1.0 / right - 2.0 / center) / (2.0 * spacing * spacing)
  offset = (1.0 / left - 1.0 / right) / (4.0 * curvature * spacing)
  if not (curvature > 0.0 and offset.abs() <= geometry.reach()) { return :out_of_reach }

  height_squared = 1.0 / (center * curvature) - offset * offset
  if height_squared <= 0.0 { return :distorted }
  height = height_squared.sqrt()
  nominal_height = F64(geometry.coil_height)
  if (height - nominal_height).abs() > F64(geometry.height_tolerance) { return :distorted }
  :wire(Fix { offset, strength: 1.0 / (curvature * height * nominal_height) })
}
