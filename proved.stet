// The safety rules, stated in terms of what a caller does and gets back. This file is only here for
// its proofs.
import ./wireguide { Block, Command, Driver, Frequency, Motion, Sighting, Survey }

// Everything that a caller can do to a driver.
pub type Call = step(Block, Motion) | step_without_samples(Motion) | resume | select(Frequency)

// Both bars place the wire, and neither finds a quarter more current in it than the other.
spec fn bars_agree(survey: Survey) -> Bool {
  survey.front is :wire(front)
    and survey.rear is :wire(rear)
    and front.strength <= 1.25 * rear.strength
    and rear.strength <= 1.25 * front.strength
}

fn has_signal(survey: Survey) -> Bool {
  is_over_wire(survey.front)
    and is_over_wire(survey.rear)
    and (survey.front is :wire(_) or survey.rear is :wire(_))
}

fn is_over_wire(sighting: Sighting) -> Bool { sighting is :wire(_) | :distorted }

pub fn perform(edit driver: Driver, call: Call) -> Command? {
  spec before = (old driver).status()
  spec limits = (old driver).config.limits

  claim driver.config == (old driver).config
  claim driver.frequency()
    == if call is :select(chosen) { chosen } else { (old driver).frequency() }

  // Lock is declared only when the bars agree, and is kept for as long as they do.
  claim if result is some(command) {
    command.status == driver.status()
      and (if command.status is :locked { bars_agree(command.survey) })
      and (if before.may_move() and bars_agree(command.survey) { command.status is :locked })
  }

  // Only a lock sets the truck moving, and only `resume` ends a stop.
  claim if before is :searching and driver.status() is not :searching {
    result is some(command) and command.status is :locked
  }

  claim if before is :stopped(_) {
    driver.status() == if call is :resume { :searching } else { before }
  }

  // The limits hold, and a locked truck is allowed to move.
  claim if result is some(command) { command.steering.abs() <= limits.max_steering }
  claim if result is some(command) {
    match command.status {
      :locked => limits.creep_speed <= command.speed_limit <= limits.max_speed
      :bridging | :coasting => command.speed_limit == limits.creep_speed
      :searching | :stopped(_) => command.speed_limit == 0 and command.steering == 0
    }
  }

  // A standing truck forgets where it was as soon as the bars don't agree, since it may be moved.
  claim if result is some(command) {
    (command.pose is none)
      == (command.status is :searching | :stopped(_) and not bars_agree(command.survey))
  }

  claim if call is :step_without_samples(_) {
    result is some(command) and not has_signal(command.survey)
  }

  match call {
    :step(block, motion) => return driver.step(block, motion)
    :step_without_samples(motion) => return driver.step_without_samples(motion)
    :resume => driver.resume()
    :select(frequency) => driver.select(frequency)
  }

  none
}

// Looks for a command that lets the truck move after the allowed number of lost blocks. There's
// none, from any state, whatever else the caller does between the blocks.
pub fn drives_on_without_signal(edit driver: Driver, calls: [Call]) -> Bool {
  claim not result

  allowed = driver.config.lock.allowed_lost_blocks
  var lost_in_a_row = 0
  for call in calls {
    invariant driver.config.lock.allowed_lost_blocks == allowed
    invariant if driver.status().may_move() { lost_in_a_row <= driver.lost_blocks() }

    command = perform(edit driver, call) else continue
    lost_in_a_row = if has_signal(command.survey) { 0 } else { lost_in_a_row + 1 }
    if lost_in_a_row >= allowed and command.speed_limit > 0 { return true }
  }

  false
}
