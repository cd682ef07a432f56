// Makes any call of the real driver, and ties it to the model.
part of proved

// Everything that a caller can do to a driver.
pub type Call =
  | step(Block, Motion)
  | step_without_samples(Motion)
  | approach
  | resume
  | select(Frequency)

fn motion_of(call: Call) -> Motion? {
  match call {
    :step(_, motion) | :step_without_samples(motion) => motion
    :approach | :resume | :select(_) => none
  }
}

spec fn call_distance(call: Call) -> Int {
  motion = motion_of(call) else return 0
  block_distance(motion)
}

spec fn begins_entry(before: Status, call: Call) -> Bool {
  before is :searching and call is :approach
}

// The claims here are stepping stones, from which the other parts prove the rules.
pub fn perform(edit driver: Driver, call: Call) -> Command? {
  claim driver.config == (old driver).config

  // Every call moves the status and the counts on as the model says.
  claim if result is some(command) {
    motion_of(call) is some(motion)
      and follows_block_rules(old driver, driver, command.survey, motion)
      and driver.frequency() == (old driver).frequency()
  } else {
    motion_of(call) is none and follows_call_rules(old driver, driver, call)
  }

  // A command has the driver's status, and no more speed than that allows.
  claim if result is some(command) {
    command.status == driver.status()
      and command.speed_limit <= top_speed(command.status, driver.config.limits)
  }

  // What the driver remembers, and what it makes of that. `refuses_stale_blocks` builds on this.
  spec front_blocks = (old driver).front_blocks()
  spec rear_blocks = (old driver).rear_blocks()
  spec is_checked = (old driver).config.refuse_stale_samples

  claim if is_checked and call is :step(block, _) {
    driver.front_blocks() == front_blocks + [block.front]
      and driver.rear_blocks() == rear_blocks + [block.rear]
  } else {
    driver.front_blocks() == front_blocks and driver.rear_blocks() == rear_blocks
  }

  claim if call is :step(block, _) {
    result is some(command)
      and reports_staleness(
        command.survey.front,
        is_checked and has_stale_coil(block.front, front_blocks),
      )
      and reports_staleness(
        command.survey.rear,
        is_checked and has_stale_coil(block.rear, rear_blocks),
      )
  }

  match call {
    :step(block, motion) => {
      command = driver.step(block, motion)
      proof lock_follows_rules(old driver, driver, command.survey, motion)
      return command
    }
    :step_without_samples(motion) => {
      command = driver.step_without_samples(motion)
      proof lock_follows_rules(old driver, driver, command.survey, motion)
      return command
    }
    :approach => driver.approach()
    :resume => driver.resume()
    :select(frequency) => driver.select(frequency)
  }

  none
}

// This is proved of the lock alone, which keeps the signal processing out of the search.
proof fn lock_follows_rules(before: Driver, after: Driver, survey: Survey, motion: Motion) {
  require after.has_taken_in(before, survey, motion)
  claim follows_block_rules(before, after, survey, motion)

  prove if before.status() is :searching { counts_in_search(before, after, survey) }
  prove if is_in_entry(before.status()) { counts_in_entry(before, after, survey, motion) }
  prove if is_under_way(before.status()) { counts_under_way(before, after, survey, motion) }
}
