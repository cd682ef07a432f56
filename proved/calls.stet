// Makes any call of the real driver, and ties it to the model.
part of proved

// Everything that a caller can do to a driver.
pub type Call =
  | step(Block, Motion)
  | step_without_samples(Motion)
  | approach
  | resume
  | select(Frequency)

fn motion_of(call: Call) -> Motion? {
  match call {
    :step(_, motion) | :step_without_samples(motion) => motion
    :approach | :resume | :select(_) => none
  }
}

spec fn call_distance(call: Call) -> Int {
  motion = motion_of(call) else return 0
  block_distance(motion)
}

spec fn begins_entry(before: Status, call: Call) -> Bool {
  before is :searching and call is :approach
}

pub fn perform(edit driver: Driver, call: Call) -> Command? {
  spec before = (old driver).status()
  spec was_changing = (old driver).is_changing_wire()
  spec is_retuned = call is :select(selected) and selected != (old driver).frequency()

  claim driver.config == (old driver).config
  claim driver.frequency()
    == if call is :select(chosen) { chosen } else { (old driver).frequency() }

  // A command has the driver's status, and no more speed than that allows.
  claim if result is some(command) {
    command.status == driver.status()
      and command.speed_limit <= top_speed(command.status, driver.config.limits)
  }

  // A change of wire begins with a selection under way, and lasts until a lock or a stop.
  claim driver.is_changing_wire()
    == if is_retuned { is_under_way(before) } else { was_changing and driver.status() is :coasting }

  claim if call is :approach {
    if before is :searching {
      driver.status() is :approaching and entry_of(driver) == new_entry()
    } else {
      driver.status() == before and entry_of(driver) == entry_of(old driver)
    }
  }

  claim if before is :stopped(_) {
    driver.status() == if call is :resume { :searching } else { before }
  }

  // What the driver remembers, and what it makes of that. `refuses_stale_blocks` builds on this.
  spec front_blocks = (old driver).front_blocks()
  spec rear_blocks = (old driver).rear_blocks()
  spec is_checked = (old driver).config.refuse_stale_samples

  claim if is_checked and call is :step(block, _) {
    driver.front_blocks() == front_blocks + [block.front]
      and driver.rear_blocks() == rear_blocks + [block.rear]
  } else {
    driver.front_blocks() == front_blocks and driver.rear_blocks() == rear_blocks
  }

  claim if call is :step(block, _) {
    result is some(command)
      and reports_staleness(
        command.survey.front,
        is_checked and has_stale_coil(block.front, front_blocks),
      )
      and reports_staleness(
        command.survey.rear,
        is_checked and has_stale_coil(block.rear, rear_blocks),
      )
  }

  // The claims below about many calls build on this.
  claim if result is some(command) {
    motion_of(call) is some(motion) and follows_rules(old driver, driver, command.survey, motion)
  }

  claim if driver.status() is :searching and (result is none or before is not :searching) {
    is_same_search = before is :searching and driver.frequency() == (old driver).frequency()
    result is none
      and driver.agreed_blocks() == if is_same_search { (old driver).agreed_blocks() } else { 0 }
  }

  claim if is_in_entry(before) and result is none {
    if driver.frequency() == (old driver).frequency() {
      driver.status() == before and entry_of(driver) == entry_of(old driver)
    } else {
      driver.status() is :searching
    }
  }

  claim if not is_under_way(before) and is_under_way(driver.status()) { driver.loss_tally() == 0 }

  // Only a change of wire under way starts the sums.
  claim if not is_under_way(before) { sums_of(old driver) is none and sums_of(driver) is none }
  claim if is_under_way(before) and result is none {
    identical(sums_of(driver), if is_retuned { new_sums() } else { sums_of(old driver) })
  }

  // Only a block halts a moving truck, or changes its counts.
  claim if is_under_way(before) and result is none {
    driver.status() == (if is_retuned { :coasting } else { before })
      and driver.lost_blocks() == (old driver).lost_blocks()
      and driver.loss_tally() == (old driver).loss_tally()
      and driver.unlocked_micrometers() == (old driver).unlocked_micrometers()
  }

  match call {
    :step(block, motion) => {
      command = driver.step(block, motion)
      proof lock_follows_rules(old driver, driver, command.survey, motion)
      return command
    }
    :step_without_samples(motion) => {
      command = driver.step_without_samples(motion)
      proof lock_follows_rules(old driver, driver, command.survey, motion)
      return command
    }
    :approach => driver.approach()
    :resume => driver.resume()
    :select(frequency) => driver.select(frequency)
  }

  none
}

// This is proved of the lock alone, which keeps the signal processing out of the search.
proof fn lock_follows_rules(before: Driver, after: Driver, survey: Survey, motion: Motion) {
  require after.has_taken_in(before, survey, motion)
  claim follows_rules(before, after, survey, motion)

  prove if before.status() is :searching { counts_in_search(before, after, survey) }
  prove if is_in_entry(before.status()) { counts_in_entry(before, after, survey, motion) }
  prove if is_under_way(before.status()) { counts_under_way(before, after, survey, motion) }
}
