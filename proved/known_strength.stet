// A field that's far from the known strength isn't taken for the wire.
part of proved

// Once a new wire's first `blocks_to_lock` agreeing blocks have averaged more than 10% from a known
// strength, no command lets the truck move until the caller resumes it.
pub fn never_follows_a_wrong_wire(
  frequency: Frequency,
  settings: Config,
  calls: [Call],
) -> ProofOnly<Bool> {
  claim result

  var driver = Driver(frequency, settings)
  spec var is_safe = true
  spec var sums: Sums? = none
  spec var must_stand = false
  for call in calls {
    // No command so far has broken the rule, and the driver's sums are the true ones.
    invariant is_safe and driver.config == settings
    invariant identical(sums, sums_of(driver))
    invariant if must_stand { driver.status() is :stopped(_) }

    spec was_under_way = is_under_way(driver.status())
    spec tuned_to = driver.frequency()
    answer = perform(edit driver, call)
    spec sums = if was_under_way and driver.frequency() != tuned_to { new_sums() } else { sums }
    spec must_stand = must_stand and call is not :resume
    command = answer else continue
    spec sums = sums_after(sums, command.survey)
    spec must_stand = must_stand or is_wrong_wire(sums, settings)
    spec is_safe = is_safe and (if must_stand { command.speed_limit == 0 })
    spec sums = still_open(sums, command.status, settings.lock)
  }

  proof_only(is_safe)
}
