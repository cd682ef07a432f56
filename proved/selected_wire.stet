// The truck only locks on the selected wire, and only when its bars agree.
part of proved

// Lock is declared only when the bars agree.
pub fn only_locks_when_bars_agree(edit driver: Driver, call: Call) -> Command? {
  claim if result is some(command) and command.status is :locked { bars_agree(command.survey) }

  perform(edit driver, call)
}

// Nothing that the coils hear changes the frequency. `Driver.step` claims that a bar only reports a
// wire whose samples pass the checks for it.
pub fn only_select_changes_frequency(edit driver: Driver, call: Call) -> Command? {
  claim driver.frequency()
    == if call is :select(chosen) { chosen } else { (old driver).frequency() }

  perform(edit driver, call)
}

// From any state, once another wire is selected, the truck isn't locked or bridging and gets no
// more than creep speed until both bars have agreed on that wire, at any known strength. If they
// haven't within `allowed_lost_blocks`, it stands, short of an entry. That holds however often the
// caller selects.
pub fn never_trusts_an_unheard_wire(
  edit driver: Driver,
  frequency: Frequency,
  calls: [Call],
) -> ProofOnly<Bool> {
  require frequency != driver.frequency()
  claim result

  spec settings = driver.config
  _ = perform(edit driver, :select(frequency))
  spec var is_safe = driver.status() is not :locked | :bridging
  spec var has_agreed = false
  spec var blocks_waited = 0
  for call in calls {
    // No call so far has broken the rule, and the driver hasn't counted too few blocks.
    invariant is_safe and driver.config == settings
    invariant if has_agreed { blocks_waited == 0 }
    invariant if not has_agreed and is_under_way(driver.status()) {
      driver.is_changing_wire() and blocks_waited <= driver.lost_blocks()
    }

    spec tuned_to = driver.frequency()
    answer = perform(edit driver, call)
    spec has_agreed = has_agreed and driver.frequency() == tuned_to
    if answer is some(command) {
      spec has_agreed = has_agreed or agrees_at_known_strength(command.survey, settings)
      spec blocks_waited = if has_agreed { 0 } else { blocks_waited + 1 }
      spec is_overdue = blocks_waited >= settings.lock.allowed_lost_blocks
      spec is_safe = is_safe
        and (has_agreed or command.speed_limit <= settings.limits.creep_speed)
        and (if is_overdue and not is_in_entry(command.status) { command.speed_limit == 0 })
    }

    spec is_safe = is_safe and (has_agreed or driver.status() is not :locked | :bridging)
  }

  proof_only(is_safe)
}
