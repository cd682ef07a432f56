// A truck that loses the wire is stopped, and one that keeps it isn't.
part of proved

// A block that never arrived is lost, whatever the status.
pub fn loses_a_missing_block(edit driver: Driver, call: Call) -> Command? {
  claim if call is :step_without_samples(_) {
    result is some(command) and not has_signal(command.survey) and has_fault(command.survey)
  }

  perform(edit driver, call)
}

// From any state, no command lets the truck move after the allowed number of lost blocks in a row,
// whatever else the caller does between them, short of beginning a new entry.
pub fn never_drives_on_without_signal(edit driver: Driver, calls: [Call]) -> ProofOnly<Bool> {
  claim result

  spec allowed = driver.config.lock.allowed_lost_blocks
  spec var is_safe = true
  spec var lost_in_a_row = 0
  for call in calls {
    // No command so far has broken the rule, and the driver hasn't counted too few blocks.
    invariant is_safe and driver.config.lock.allowed_lost_blocks == allowed
    invariant if driver.status().may_move() { lost_in_a_row <= driver.lost_blocks() }

    spec before = driver.status()
    spec lost_in_a_row = if begins_entry(before, call) { 0 } else { lost_in_a_row }
    command = perform(edit driver, call) else continue
    motion = motion_of(call) else continue
    spec lost_in_a_row = if is_lost(before, command.survey, motion) { lost_in_a_row + 1 } else { 0 }
    spec is_safe = is_safe and (if lost_in_a_row >= allowed { command.speed_limit == 0 })
  }

  proof_only(is_safe)
}

// From any state, a truck can't stay under way until it has lost three times `allowed_lost_blocks`
// more blocks than it has kept, in whatever order, and whatever the caller selects meanwhile.
pub fn never_keeps_losing(edit driver: Driver, calls: [Call]) -> ProofOnly<Bool> {
  claim result

  spec limit = 3 * driver.config.lock.allowed_lost_blocks
  spec var is_safe = true
  spec var lost_less_kept = 0
  for call in calls {
    // No command so far has broken the rule, and the driver's tally isn't too low.
    invariant is_safe and 3 * driver.config.lock.allowed_lost_blocks == limit
    invariant if is_under_way(driver.status()) { lost_less_kept <= driver.loss_tally() }

    spec was_under_way = is_under_way(driver.status())
    command = perform(edit driver, call) else continue
    spec is_kept = has_signal(command.survey) and command.status is not :coasting
    spec change = if is_kept { -1 } else { 1 }
    spec lost_less_kept = if was_under_way { lost_less_kept + change } else { 0 }
    spec is_safe = is_safe and (if lost_less_kept >= limit { command.speed_limit == 0 })
  }

  proof_only(is_safe)
}

// From any state, no command lets the truck move once it has gone more than `max_unlocked_travel`
// since the last one that reported a lock, except in an entry, which has its own limit.
pub fn never_drives_far_unlocked(edit driver: Driver, calls: [Call]) -> ProofOnly<Bool> {
  claim result

  spec allowed = 1000 * driver.config.lock.max_unlocked_travel
  spec var is_safe = true
  spec var since_lock = 0
  for call in calls {
    // No command so far has broken the rule, and the driver hasn't counted too little travel.
    invariant is_safe and 1000 * driver.config.lock.max_unlocked_travel == allowed
    invariant if is_under_way(driver.status()) { since_lock <= driver.unlocked_micrometers() }

    command = perform(edit driver, call) else continue
    spec since_lock = if command.status is :locked { 0 } else { since_lock + call_distance(call) }
    spec is_safe = is_safe
      and (if since_lock > allowed and not is_in_entry(command.status) { command.speed_limit == 0 })
  }

  proof_only(is_safe)
}

// Once the truck is under way, it's stopped on exactly the block that makes `allowed_lost_blocks`
// in a row without a signal, that brings its tally to three times that, or that takes it more than
// `max_unlocked_travel` past its last lock. From a change of wire, every block is without one until
// the bars agree at any known strength, and that block is locked. Failing any other stop, it's
// stopped by the block that shows a new wire to have the wrong strength.
pub fn stops_on_time(frequency: Frequency, settings: Config, calls: [Call]) -> ProofOnly<Bool> {
  claim result

  var driver = Driver(frequency, settings)
  spec var is_on_time = true
  spec var lost_in_a_row = 0
  spec var since_lock = 0
  spec var tally = 0
  spec var is_changing = false
  spec var sums: Sums? = none
  for call in calls {
    invariant is_on_time and driver.config == settings
    invariant is_changing == driver.is_changing_wire() and identical(sums, sums_of(driver))
    invariant if is_under_way(driver.status()) {
      lost_in_a_row == driver.lost_blocks()
        and tally == driver.loss_tally()
        and since_lock == driver.unlocked_micrometers()
    }

    spec before = driver.status()
    spec tuned_to = driver.frequency()
    answer = perform(edit driver, call)
    spec is_new_wire = is_under_way(before) and driver.frequency() != tuned_to
    spec is_changing = is_changing or is_new_wire
    spec sums = if is_new_wire { new_sums() } else { sums }
    command = answer else continue
    spec verdict = verdict_on(command.survey, is_changing, settings)
    spec lost_in_a_row = if verdict is :coasting { lost_in_a_row + 1 } else { 0 }
    spec since_lock = if verdict is :locked { 0 } else { since_lock + call_distance(call) }
    spec tally = if is_under_way(before) { tally_after(tally, verdict) } else { 0 }
    spec sums = sums_after(sums, command.survey)
    spec expected = status_under_way(verdict, lost_in_a_row, tally, since_lock, sums, settings)
    spec is_on_time = is_on_time and (if is_under_way(before) { command.status == expected })
    spec is_changing = is_changing and expected is :coasting
    spec sums = still_open(sums, expected, settings.lock)
  }

  proof_only(is_on_time)
}

// A lock is kept for as long as the bars agree on one wire, near any known strength, unless that
// wire is new and its averages turn out wrong.
pub fn keeps_a_good_lock(edit driver: Driver, call: Call) -> Command? {
  spec was_on_its_wire = is_under_way((old driver).status()) and not (old driver).is_changing_wire()

  claim if was_on_its_wire
      and result is some(command)
      and keeps_lock(command.survey, driver.config) {
    is_wrong = is_wrong_wire(sums_after(sums_of(old driver), command.survey), driver.config)
    command.status == if is_wrong { :stopped(:wrong_strength) } else { :locked }
  }

  perform(edit driver, call)
}
