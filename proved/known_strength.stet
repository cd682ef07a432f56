// A field that's far from the known strength isn't taken for the wire.
part of proved

// A field that's more than a tenth out never gives a search or an entry its lock.
// `never_trusts_an_unheard_wire` says the same of a change of wire.
pub fn never_starts_on_a_wrong_field(edit driver: Driver, call: Call) -> Command? {
  spec was_under_way = is_under_way((old driver).status())

  claim if driver.config.wire_strength is some(known) and result is some(command) {
    if not was_under_way and not is_in_entry(command.status) and command.speed_limit > 0 {
      has_strength(command.survey, F64(known))
    }
  }

  perform(edit driver, call)
}

// Nor does it give a takeover, which only comes in an approach, and in a block that's fit for one.
pub fn never_takes_over_on_a_wrong_field(edit driver: Driver, call: Call) -> Command? {
  spec before = (old driver).status()

  claim if before is not :aligning and driver.status() is :aligning {
    before is :approaching
      and result is some(command)
      and motion_of(call) is some(motion)
      and counts_toward_takeover(command.survey, motion, driver.config)
  }

  perform(edit driver, call)
}

// No block at all is locked on a field that's more than a quarter out.
pub fn never_locks_far_from_known_strength(edit driver: Driver, call: Call) -> Command? {
  claim if result is some(command) and command.status is :locked {
    is_near_known_strength(command.survey, driver.config)
  }

  perform(edit driver, call)
}

// Once a new wire's first `blocks_to_lock` agreeing blocks have averaged more than 10% from a known
// strength, no command lets the truck move until the caller resumes it.
pub fn never_follows_a_wrong_wire(
  frequency: Frequency,
  settings: Config,
  calls: [Call],
) -> ProofOnly<Bool> {
  claim result

  var driver = Driver(frequency, settings)
  spec var is_safe = true
  spec var sums: Sums? = none
  spec var must_stand = false
  for call in calls {
    // No command so far has broken the rule, and the driver's sums are the true ones.
    invariant is_safe and driver.config == settings
    invariant identical(sums, sums_of(driver))
    invariant if must_stand { driver.status() is :stopped(_) }

    spec was_under_way = is_under_way(driver.status())
    spec tuned_to = driver.frequency()
    answer = perform(edit driver, call)
    spec sums = if was_under_way and driver.frequency() != tuned_to { new_sums() } else { sums }
    spec must_stand = must_stand and call is not :resume
    command = answer else continue
    spec sums = sums_after(sums, command.survey)
    spec must_stand = must_stand or is_wrong_wire(sums, settings)
    spec is_safe = is_safe and (if must_stand { command.speed_limit == 0 })
    spec sums = still_open(sums, command.status, settings.lock)
  }

  proof_only(is_safe)
}
