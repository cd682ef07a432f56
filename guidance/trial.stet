// A wire that's selected under way is on trial until it has had its first lock, and its strength
// has been averaged. That lock goes by one block, in which motor noise can make a wire of another
// strength read as the known one. Either may come first.
import ../config { BlockCount, Strength }
import ../signal/survey { Survey, to_trust_a_wire }

pub type Trial {
  pub readonly has_locked: Bool = false,
  // Each bar's strengths are added up over so many blocks in which the bars agreed.
  pub readonly blocks: u32 = 0,
  pub readonly front_total: F64 = 0.0,
  pub readonly rear_total: F64 = 0.0,
}

pub type Outcome = undecided | passed | failed

pub fn Trial.new() -> Trial { Trial {} }

// Takes in a block in which the bars agreed. The averages are of the first `needed` such blocks.
pub fn Trial.add(
  edit self,
  survey: Survey,
  is_locked: Bool,
  needed: BlockCount,
  known: Strength?,
) -> Outcome {
  if is_locked { @has_locked = true }
  if @blocks < needed and survey.front is :wire(front) and survey.rear is :wire(rear) {
    @blocks += 1
    @front_total += front.strength
    @rear_total += rear.strength
    if @blocks == needed and not @has_right_averages(known) { return :failed }
  }

  if @has_locked and @blocks == needed { :passed } else { :undecided }
}

fn Trial.has_right_averages(self, known: Strength?) -> Bool {
  to_trust_a_wire.allows(@front_total / F64(@blocks), known)
    and to_trust_a_wire.allows(@rear_total / F64(@blocks), known)
}
