// Until it has a lock, the truck stands, or creeps in an entry that the caller asked for.
part of proved

// Only a lock or `approach` ends a search.
pub fn searches_until_lock_or_entry(edit driver: Driver, call: Call) -> Command? {
  spec was_searching = (old driver).status() is :searching

  claim if was_searching and call is not :approach and driver.status() is not :searching {
    result is some(command) and command.status is :locked
  }

  perform(edit driver, call)
}

// Only `resume` ends a stop, and it starts a search.
pub fn stays_stopped_until_resumed(edit driver: Driver, call: Call) -> Command? {
  spec before = (old driver).status()

  claim if before is :stopped(_) {
    driver.status() == if call is :resume { :searching } else { before }
  }

  perform(edit driver, call)
}

// A standing truck forgets where it was as soon as the bars don't agree, since it may be moved.
// Nor does an entry report a pose without them.
pub fn has_no_pose_unless_bars_agree(edit driver: Driver, call: Call) -> Command? {
  claim if result is some(command) {
    (command.pose is none) == (not is_under_way(command.status) and not bars_agree(command.survey))
  }

  perform(edit driver, call)
}

// Unless it has locked since its last stop, the truck may only move if the caller has asked for an
// entry on this wire since then, at creep speed at most, and within the distance from that call.
pub fn only_creeps_before_lock(
  frequency: Frequency,
  settings: Config,
  calls: [Call],
) -> ProofOnly<Bool> {
  claim result

  var driver = Driver(frequency, settings)
  spec var is_safe = true
  spec var has_locked = false
  spec var has_asked = false
  spec var since_asked = 0
  for call in calls {
    // No command so far has broken the rule, and a truck that may move has a reason to.
    invariant is_safe and driver.config == settings
    invariant has_locked == is_under_way(driver.status())
    invariant if not has_locked { has_asked == is_in_entry(driver.status()) }
    invariant if is_in_entry(driver.status()) { since_asked == driver.entry_micrometers() }

    spec is_request = begins_entry(driver.status(), call)
    spec tuned_to = driver.frequency()
    answer = perform(edit driver, call)
    spec is_stopped = driver.status() is :stopped(_)
    spec starts_again = is_stopped or driver.frequency() != tuned_to
    spec has_locked = not is_stopped and (has_locked or driver.status() is :locked)
    spec has_asked = not starts_again and (has_asked or is_request)
    spec since_asked = if is_request { 0 } else { since_asked + call_distance(call) }
    command = answer else continue
    spec is_safe = is_safe
      and (if command.speed_limit > 0 and not has_locked {
        has_asked
          and command.speed_limit <= settings.limits.creep_speed
          and since_asked <= 1000 * settings.lock.max_entry_travel
      })
  }

  proof_only(is_safe)
}

// A search or an entry ends in a lock on exactly the block that makes `blocks_to_lock` in a row in
// which the bars agreed, the truck was lined up and the strength was the known one, if there is
// one. Blocks from before a stop or the start of an entry, or on another wire, don't count.
pub fn locks_on_time(frequency: Frequency, settings: Config, calls: [Call]) -> ProofOnly<Bool> {
  claim result

  var driver = Driver(frequency, settings)
  spec var is_on_time = true
  spec var in_a_row = 0
  for call in calls {
    // No block so far has been early or late, and the driver's count is the true one.
    invariant is_on_time and driver.config == settings
    invariant in_a_row == if awaits_lock(driver.status()) { driver.agreed_blocks() } else { 0 }

    spec in_a_row = if begins_entry(driver.status(), call) { 0 } else { in_a_row }
    spec was_waiting = awaits_lock(driver.status())
    spec tuned_to = driver.frequency()
    answer = perform(edit driver, call)
    if answer is some(command) {
      spec counts = was_waiting and counts_toward_lock(command.survey, settings)
      spec in_a_row = if counts { in_a_row + 1 } else { 0 }
      spec is_first_lock = was_waiting and command.status is :locked
      spec is_on_time = is_on_time and is_first_lock == (in_a_row >= settings.lock.blocks_to_lock)
    }

    spec starts_again = not awaits_lock(driver.status()) or driver.frequency() != tuned_to
    spec in_a_row = if starts_again { 0 } else { in_a_row }
  }

  proof_only(is_on_time)
}

// In an entry, the takeover, the lock and each stop come on exactly the block that the counts say,
// and those begin at the call.
pub fn enters_on_time(frequency: Frequency, settings: Config, calls: [Call]) -> ProofOnly<Bool> {
  claim result

  var driver = Driver(frequency, settings)
  spec var is_on_time = true
  spec var entry = new_entry()
  for call in calls {
    // No block so far has been early or late, and the driver's counts are the true ones.
    invariant is_on_time and driver.config == settings
    invariant if is_in_entry(driver.status()) { entry_of(driver) == entry }

    spec before = driver.status()
    spec entry = if begins_entry(before, call) { new_entry() } else { entry }
    command = perform(edit driver, call) else continue
    motion = motion_of(call) else continue
    spec entry = count_block(entry, before, command.survey, motion, settings)
    spec is_on_time = is_on_time
      and (if is_in_entry(before) {
        command.status == status_in_entry(before, entry, settings.lock)
      })
  }

  proof_only(is_on_time)
}
