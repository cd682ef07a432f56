// Averages a newly selected wire's strength. Its first lock goes by one block, in which motor noise
// can make a wire of another strength read as the known one.
import ../config { Strength }
import ../signal/survey { is_within_a_tenth }

// Each bar's strengths, added up over so many blocks in which the bars agreed.
pub data Trial { blocks: u32 = 0, front_total: F64 = 0.0, rear_total: F64 = 0.0 }

// Both bars' averages are within 10% of the known strength, or none is known.
pub fn Trial.matches_strength(self, known: Strength?) -> Bool {
  expected = known else return true
  is_within_a_tenth(@front_total / F64(@blocks), expected)
    and is_within_a_tenth(@rear_total / F64(@blocks), expected)
}
