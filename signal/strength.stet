// Compares a field's strength with the known one, which is the caller's `wire_strength`.
part of survey

pub data Tolerance { percent: F64 }

// For a takeover, a wire's first lock and a new wire's averages. A long rail's eddy currents have a
// wire's frequency and shape, so its strength may be all that tells it from the wire.
pub const to_trust_a_wire = Tolerance { percent: 10.0 }

// For any later lock. A long strip that moves the field and keeps its shape usually changes its
// strength.
const to_keep_a_lock = Tolerance { percent: 25.0 }

// The strength is no further than this from the known one, or none is known.
pub fn Tolerance.allows(self, strength: F64, known: Strength?) -> Bool {
  expected = F64(known else return true)
  (100.0 / @percent) * (strength - expected).abs() <= expected
}

fn Sighting.is_within(self, tolerance: Tolerance, known: Strength?) -> Bool {
  if self is :wire(fix) { tolerance.allows(fix.strength, known) } else { known is none }
}

// The package's callers can use these three too, on a command's survey.
pub fn Sighting.matches_strength(self, known: Strength?) -> Bool {
  claim if result { @is_within(to_keep_a_lock, known) }

  @is_within(to_trust_a_wire, known)
}

pub fn Survey.matches_strength(self, known: Strength?) -> Bool {
  @front.matches_strength(known) and @rear.matches_strength(known)
}

pub fn Survey.roughly_matches_strength(self, known: Strength?) -> Bool {
  @front.is_within(to_keep_a_lock, known) and @rear.is_within(to_keep_a_lock, known)
}
