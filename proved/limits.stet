// What a command may tell the truck to do.
part of proved

// The caller's limits hold, only a locked truck gets more than creep speed, and one that's standing
// or approaching isn't steered.
pub fn stays_within_limits(edit driver: Driver, call: Call) -> Command? {
  spec limits = (old driver).config.limits

  claim if result is some(command) { command.steering.abs() <= limits.max_steering }
  claim if result is some(command) {
    match command.status {
      :locked => limits.creep_speed <= command.speed_limit <= limits.max_speed
      :aligning | :bridging | :coasting => command.speed_limit == limits.creep_speed
      :approaching => command.speed_limit == limits.creep_speed and command.steering == 0
      :searching | :stopped(_) => command.speed_limit == 0 and command.steering == 0
    }
  }

  perform(edit driver, call)
}

// Over steel, a fast truck only turns while its leading bar places the wire.
pub fn never_turns_fast_and_blind(edit driver: Driver, call: Call) -> Command? {
  spec limits = (old driver).config.limits

  claim if result is some(command) and motion_of(call) is some(motion) {
    if command.status is :bridging and command.steering != 0 {
      leading_bar(command.survey, motion) is :wire(_) or motion.speed <= 3 * limits.creep_speed
    }
  }

  perform(edit driver, call)
}
