// The truck isn't driven on samples that the driver has had before.
part of proved

// With the check on, a bar reports stale samples by exactly the blocks that were handed in before.
// Such a block never gives lock, and the allowed number of them in a row leaves the truck standing,
// whatever else the caller does between them, short of beginning a new entry.
pub fn refuses_stale_blocks(
  frequency: Frequency,
  settings: Config,
  calls: [Call],
) -> ProofOnly<Bool> {
  require settings.refuse_stale_samples
  claim result

  var driver = Driver(frequency, settings)
  spec var is_safe = true
  spec var fronts: [BarSamples] = []
  spec var rears: [BarSamples] = []
  spec var stale_in_a_row = 0
  for call in calls {
    // No block so far has broken the rule, and the driver remembers just what it was handed.
    invariant is_safe and driver.config == settings
    invariant driver.front_blocks() == fronts and driver.rear_blocks() == rears
    invariant if driver.status().may_move() { stale_in_a_row <= driver.lost_blocks() }

    spec stale_in_a_row = if begins_entry(driver.status(), call) { 0 } else { stale_in_a_row }
    command = perform(edit driver, call) else continue
    :step(block, _) = call else continue
    spec is_front_stale = has_stale_coil(block.front, fronts)
    spec is_rear_stale = has_stale_coil(block.rear, rears)
    spec stale_in_a_row = if is_front_stale or is_rear_stale { stale_in_a_row + 1 } else { 0 }
    spec is_safe = is_safe
      and reports_staleness(command.survey.front, is_front_stale)
      and reports_staleness(command.survey.rear, is_rear_stale)
      and (if is_front_stale or is_rear_stale { command.status is not :locked })
      and (if stale_in_a_row >= settings.lock.allowed_lost_blocks { command.speed_limit == 0 })
    spec fronts = fronts + [block.front]
    spec rears = rears + [block.rear]
  }

  proof_only(is_safe)
}
