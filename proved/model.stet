// A plain model of the driver's counts, and of the status that they give.
part of proved

// What an entry has counted. The blocks are in a row, and those that count toward a takeover were
// all in `direction`.
spec data Entry { agreed: Int, lost: Int, fit: Int, direction: Direction, micrometers: Int }

spec fn entry_of(driver: Driver) -> Entry {
  Entry {
    agreed: driver.agreed_blocks(),
    lost: driver.lost_blocks(),
    fit: driver.fit_blocks(),
    direction: driver.fit_direction(),
    micrometers: driver.entry_micrometers(),
  }
}

spec fn new_entry() -> Entry {
  Entry { agreed: 0, lost: 0, fit: 0, direction: :forward, micrometers: 0 }
}

spec fn count_block(
  entry: Entry,
  before: Status,
  survey: Survey,
  motion: Motion,
  settings: Config,
) -> Entry {
  is_fit = before is :approaching and counts_toward_takeover(survey, motion, settings)
  Entry {
    agreed: if counts_toward_lock(survey, settings) { entry.agreed + 1 } else { 0 },
    lost: if is_lost(before, survey, motion) { entry.lost + 1 } else { 0 },
    fit: if not is_fit {
      0
    } else if motion.direction == entry.direction {
      entry.fit + 1
    } else {
      1
    },
    direction: if is_fit { motion.direction } else { entry.direction },
    micrometers: entry.micrometers + block_distance(motion),
  }
}

// What a block makes the status of an entry, once it has been counted.
spec fn status_in_entry(before: Status, entry: Entry, rules: LockRules) -> Status {
  if entry.agreed >= rules.blocks_to_lock { return :locked }
  if entry.lost >= rules.allowed_lost_blocks { return :stopped(:signal_lost) }
  if entry.micrometers > 1000 * rules.max_entry_travel { return :stopped(:entry_too_far) }
  if entry.fit >= rules.blocks_to_lock { :aligning } else { before }
}

// Each bar's strengths, added up over the blocks since a change of wire in which the bars agreed.
spec data Sums { blocks: Int, front: F64, rear: F64 }

spec fn sums_of(driver: Driver) -> Sums? {
  (blocks, front, rear) = driver.trial_totals() else return none
  Sums { blocks, front, rear }
}

spec fn new_sums() -> Sums? { Sums { blocks: 0, front: 0.0, rear: 0.0 } }

spec fn sums_after(sums: Sums?, survey: Survey) -> Sums? {
  so_far = sums else return none
  (:wire(front), :wire(rear)) = (survey.front, survey.rear) else return sums
  if not bars_agree(survey) { return sums }
  Sums {
    blocks: so_far.blocks + 1,
    front: so_far.front + front.strength,
    rear: so_far.rear + rear.strength,
  }
}

// The sums are dropped once they have `blocks_to_lock` blocks, or the truck is stopped.
spec fn still_open(sums: Sums?, status: Status, rules: LockRules) -> Sums? {
  so_far = sums else return none
  if so_far.blocks < rules.blocks_to_lock and is_under_way(status) { sums } else { none }
}

// They have all their blocks, and either bar's average is more than a tenth from a known strength.
spec fn is_wrong_wire(sums: Sums?, settings: Config) -> Bool {
  (some(all), some(strength)) = (sums, settings.wire_strength) else return false
  (blocks, known) = (F64(settings.lock.blocks_to_lock), F64(strength))
  all.blocks == settings.lock.blocks_to_lock
    and not (10.0 * (all.front / blocks - known).abs() <= known
      and 10.0 * (all.rear / blocks - known).abs() <= known)
}

// What a block makes the status of a truck that's under way, unless it stops it.
spec fn verdict_on(survey: Survey, is_changing_wire: Bool, settings: Config) -> Status {
  if is_changing_wire {
    return if agrees_at_known_strength(survey, settings) { :locked } else { :coasting }
  }

  if keeps_lock(survey, settings) { return :locked }
  if has_signal(survey) { :bridging } else { :coasting }
}

spec fn tally_after(tally: Int, verdict: Status) -> Int {
  if verdict is :coasting { tally + 1 } else if tally > 0 { tally - 1 } else { 0 }
}

// The verdict with the stops, given how many blocks in a row have now been lost, the tally, how
// many micrometers the truck has gone since its last lock, and any new wire's sums.
spec fn status_under_way(
  verdict: Status,
  lost: Int,
  tally: Int,
  travel: Int,
  sums: Sums?,
  settings: Config,
) -> Status {
  rules = settings.lock
  if lost >= rules.allowed_lost_blocks { return :stopped(:signal_lost) }
  if tally >= 3 * rules.allowed_lost_blocks { return :stopped(:signal_lost) }
  if travel > 1000 * rules.max_unlocked_travel { return :stopped(:unlocked_too_far) }
  if is_wrong_wire(sums, settings) { :stopped(:wrong_strength) } else { verdict }
}

spec fn top_speed(status: Status, limits: Limits) -> Int {
  match status {
    :locked => limits.max_speed
    :approaching | :aligning | :bridging | :coasting => limits.creep_speed
    :searching | :stopped(_) => 0
  }
}

// How a search counts a block. `locks_on_time` says what that comes to.
spec fn counts_in_search(before: Driver, after: Driver, survey: Survey) -> Bool {
  in_a_row = if counts_toward_lock(survey, before.config) { before.agreed_blocks() + 1 } else { 0 }
  is_enough = in_a_row >= before.config.lock.blocks_to_lock
  after.agreed_blocks() == in_a_row
    and after.status() == if is_enough { :locked } else { :searching }
}

// How an entry does. `enters_on_time` builds on this.
spec fn counts_in_entry(before: Driver, after: Driver, survey: Survey, motion: Motion) -> Bool {
  counted = count_block(entry_of(before), before.status(), survey, motion, before.config)
  after.status() == status_in_entry(before.status(), counted, before.config.lock)
    and (if is_in_entry(after.status()) { entry_of(after) == counted })
}

// How a truck that's under way does. `stops_on_time` builds on this.
spec fn counts_under_way(before: Driver, after: Driver, survey: Survey, motion: Motion) -> Bool {
  verdict = verdict_on(survey, before.is_changing_wire(), before.config)
  lost = if verdict is :coasting { before.lost_blocks() + 1 } else { 0 }
  tally = tally_after(before.loss_tally(), verdict)
  so_far = before.unlocked_micrometers()
  travel = if verdict is :locked { 0 } else { so_far + block_distance(motion) }
  sums = sums_after(sums_of(before), survey)
  after.status() == status_under_way(verdict, lost, tally, travel, sums, before.config)
    and after.lost_blocks() == lost
    and after.loss_tally() == tally
    and after.unlocked_micrometers() == travel
    and identical(sums_of(after), still_open(sums, after.status(), before.config.lock))
}

// All that a block does to the driver's status and its counts.
spec fn follows_block_rules(before: Driver, after: Driver, survey: Survey, motion: Motion) -> Bool {
  status = before.status()
  (if status is :searching { counts_in_search(before, after, survey) })
    and (if is_in_entry(status) { counts_in_entry(before, after, survey, motion) })
    and (if is_under_way(status) { counts_under_way(before, after, survey, motion) })
    and (if status is :stopped(_) { after.status() == status })
    and (if not is_under_way(status) { sums_of(after) is none })
    and (if not is_under_way(status) and is_under_way(after.status()) { after.loss_tally() == 0 })
    and after.is_changing_wire() == (before.is_changing_wire() and after.status() is :coasting)
}

// What `approach`, `resume` or `select` makes of the status.
spec fn status_after_call(before: Status, call: Call, is_retuned: Bool) -> Status {
  match before {
    :searching => if call is :approach { :approaching } else { before }
    :approaching | :aligning => if is_retuned { :searching } else { before }
    :locked | :bridging | :coasting => if is_retuned { :coasting } else { before }
    :stopped(_) => if call is :resume { :searching } else { before }
  }
}

spec fn has_same_counts(before: Driver, after: Driver) -> Bool {
  entry_of(after) == entry_of(before)
    and after.loss_tally() == before.loss_tally()
    and after.unlocked_micrometers() == before.unlocked_micrometers()
}

// All that one of those calls does. The counts only change if it begins a search or an entry, and
// the sums if it begins a change of wire.
spec fn follows_call_rules(before: Driver, after: Driver, call: Call) -> Bool {
  status = before.status()
  is_retuned = after.frequency() != before.frequency()
  starts_afresh = awaits_lock(after.status()) and (after.status() != status or is_retuned)
  begins_change = is_under_way(status) and is_retuned
  after.frequency() == (if call is :select(chosen) { chosen } else { before.frequency() })
    and after.status() == status_after_call(status, call, is_retuned)
    and (if starts_afresh {
      entry_of(after) == new_entry()
    } else {
      has_same_counts(before, after)
    })
    and after.is_changing_wire() == (begins_change or before.is_changing_wire())
    and identical(sums_of(after), if begins_change { new_sums() } else { sums_of(before) })
}
