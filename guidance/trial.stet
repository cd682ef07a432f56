// Averages a newly selected wire's strength. Its first lock goes by one block, in which motor noise
// can make a wire of another strength read as the known one.
import ../config { Strength }
import ../signal/survey { to_trust_a_wire }

// Each bar's strengths, added up over so many blocks in which the bars agreed.
pub data Trial { blocks: u32 = 0, front_total: F64 = 0.0, rear_total: F64 = 0.0 }

// Both bars' averages are within 10% of the known strength, or none is known.
pub fn Trial.is_passed(self, known: Strength?) -> Bool {
  to_trust_a_wire.allows(@front_total / F64(@blocks), known)
    and to_trust_a_wire.allows(@rear_total / F64(@blocks), known)
}
