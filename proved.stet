// The safety rules, stated in terms of what a caller does and gets back. This file is only here for
// its proofs.
import ./signal/history { has_stale_coil }
import ./signal/samples { BarSamples }
import ./signal/survey { reports_staleness }
import ./wireguide {
  Block, Command, Config, Direction, Driver, Frequency, Geometry, LockRules, Motion, Sighting,
  Status, Survey,
}

// Everything that a caller can do to a driver.
pub type Call =
  | step(Block, Motion)
  | step_without_samples(Motion)
  | approach
  | resume
  | select(Frequency)

// Both bars place the wire, and neither finds a quarter more current in it than the other.
spec fn bars_agree(survey: Survey) -> Bool {
  survey.front is :wire(front)
    and survey.rear is :wire(rear)
    and front.strength <= 1.25 * rear.strength
    and rear.strength <= 1.25 * front.strength
}

// Both bars place the wire within half a coil spacing of their centers.
spec fn is_lined_up(survey: Survey, geometry: Geometry) -> Bool {
  survey.front is :wire(front)
    and survey.rear is :wire(rear)
    and front.offset.abs() <= F64(geometry.coil_spacing) / 2.0
    and rear.offset.abs() <= F64(geometry.coil_spacing) / 2.0
}

// Both bars find the wire's known strength, to within a tenth of it.
spec fn has_strength(survey: Survey, known: F64) -> Bool {
  survey.front is :wire(front)
    and survey.rear is :wire(rear)
    and 10.0 * (front.strength - known).abs() <= known
    and 10.0 * (rear.strength - known).abs() <= known
}

// Both bars find any known strength, to within a quarter of it.
spec fn is_near_known_strength(survey: Survey, settings: Config) -> Bool {
  known = settings.wire_strength else return true
  survey.front is :wire(front)
    and survey.rear is :wire(rear)
    and 4.0 * (front.strength - F64(known)).abs() <= F64(known)
    and 4.0 * (rear.strength - F64(known)).abs() <= F64(known)
}

spec fn agrees_at_known_strength(survey: Survey, settings: Config) -> Bool {
  bars_agree(survey)
    and (if settings.wire_strength is some(known) { has_strength(survey, F64(known)) })
}

spec fn counts_toward_lock(survey: Survey, settings: Config) -> Bool {
  agrees_at_known_strength(survey, settings) and is_lined_up(survey, settings.geometry)
}

spec fn keeps_lock(survey: Survey, settings: Config) -> Bool {
  bars_agree(survey) and is_near_known_strength(survey, settings)
}

spec fn has_signal(survey: Survey) -> Bool {
  is_over_wire(survey.front)
    and is_over_wire(survey.rear)
    and (survey.front is :wire(_) or survey.rear is :wire(_))
}

spec fn is_over_wire(sighting: Sighting) -> Bool { sighting is :wire(_) | :distorted }

spec fn is_under_way(status: Status) -> Bool { status is :locked | :bridging | :coasting }

spec fn is_in_entry(status: Status) -> Bool { status is :approaching | :aligning }

spec fn awaits_lock(status: Status) -> Bool { status is :searching | :approaching | :aligning }

spec fn begins_entry(before: Status, call: Call) -> Bool {
  before is :searching and call is :approach
}

fn motion_of(call: Call) -> Motion? {
  match call {
    :step(_, motion) | :step_without_samples(motion) => motion
    :approach | :resume | :select(_) => none
  }
}

// How many micrometers the wheels say that the truck went. A block lasts a hundredth of a second.
spec fn block_distance(motion: Motion) -> Int { 1000 * Int(motion.speed) / 100 }

spec fn call_distance(call: Call) -> Int {
  motion = motion_of(call) else return 0
  block_distance(motion)
}

spec fn leading_bar(survey: Survey, motion: Motion) -> Sighting {
  match motion.direction {
    :forward => survey.front
    :backward => survey.rear
  }
}

spec fn has_fault(survey: Survey) -> Bool {
  survey.front is :unheard(:no_samples | :clipped | :bad_coil | :stale)
    or survey.rear is :unheard(:no_samples | :clipped | :bad_coil | :stale)
}

// Whether a block is lost, which depends on the status before it.
spec fn is_lost(before: Status, survey: Survey, motion: Motion) -> Bool {
  match before {
    :approaching => has_fault(survey)
    :aligning => has_fault(survey) or leading_bar(survey, motion) is not :wire(_)
    else => not has_signal(survey)
  }
}

spec fn counts_toward_takeover(survey: Survey, motion: Motion, settings: Config) -> Bool {
  not has_fault(survey)
    and motion.speed <= settings.limits.creep_speed
    and leading_bar(survey, motion) is :wire(fix)
    and fix.offset.abs() <= F64(settings.geometry.coil_spacing) / 2.0
    and (if settings.wire_strength is some(known) {
      10.0 * (fix.strength - F64(known)).abs() <= F64(known)
    })
}

// What an entry has counted. The blocks are in a row, and those that count toward a takeover were
// all in `direction`.
spec data Entry { agreed: Int, lost: Int, fit: Int, direction: Direction, micrometers: Int }

spec fn entry_of(driver: Driver) -> Entry {
  Entry {
    agreed: driver.agreed_blocks(),
    lost: driver.lost_blocks(),
    fit: driver.fit_blocks(),
    direction: driver.fit_direction(),
    micrometers: driver.entry_micrometers(),
  }
}

spec fn new_entry() -> Entry {
  Entry { agreed: 0, lost: 0, fit: 0, direction: :forward, micrometers: 0 }
}

spec fn count_block(
  entry: Entry,
  before: Status,
  survey: Survey,
  motion: Motion,
  settings: Config,
) -> Entry {
  is_fit = before is :approaching and counts_toward_takeover(survey, motion, settings)
  Entry {
    agreed: if counts_toward_lock(survey, settings) { entry.agreed + 1 } else { 0 },
    lost: if is_lost(before, survey, motion) { entry.lost + 1 } else { 0 },
    fit: if not is_fit {
      0
    } else if motion.direction == entry.direction {
      entry.fit + 1
    } else {
      1
    },
    direction: if is_fit { motion.direction } else { entry.direction },
    micrometers: entry.micrometers + block_distance(motion),
  }
}

// What a block makes the status of an entry, once it has been counted.
spec fn status_in_entry(before: Status, entry: Entry, rules: LockRules) -> Status {
  if entry.agreed >= rules.blocks_to_lock { return :locked }
  if entry.lost >= rules.allowed_lost_blocks { return :stopped(:signal_lost) }
  if entry.micrometers > 1000 * rules.max_entry_travel { return :stopped(:entry_too_far) }
  if entry.fit >= rules.blocks_to_lock { :aligning } else { before }
}

// What a block makes the status of a truck that's under way, unless it stops it.
spec fn verdict_on(survey: Survey, is_changing_wire: Bool, settings: Config) -> Status {
  if is_changing_wire {
    return if agrees_at_known_strength(survey, settings) { :locked } else { :coasting }
  }

  if keeps_lock(survey, settings) { return :locked }
  if has_signal(survey) { :bridging } else { :coasting }
}

// Each bar's strengths, added up over the blocks since a change of wire in which the bars agreed.
spec data Sums { blocks: Int, front: F64, rear: F64 }

spec fn sums_of(driver: Driver) -> Sums? {
  (blocks, front, rear) = driver.trial_totals() else return none
  Sums { blocks, front, rear }
}

spec fn new_sums() -> Sums? { Sums { blocks: 0, front: 0.0, rear: 0.0 } }

spec fn sums_after(sums: Sums?, survey: Survey) -> Sums? {
  so_far = sums else return none
  (:wire(front), :wire(rear)) = (survey.front, survey.rear) else return sums
  if not bars_agree(survey) { return sums }
  Sums {
    blocks: so_far.blocks + 1,
    front: so_far.front + front.strength,
    rear: so_far.rear + rear.strength,
  }
}

// The sums are dropped once they have `blocks_to_lock` blocks, or the truck is stopped.
spec fn still_open(sums: Sums?, status: Status, rules: LockRules) -> Sums? {
  so_far = sums else return none
  if so_far.blocks < rules.blocks_to_lock and is_under_way(status) { sums } else { none }
}

// They have all their blocks, and either bar's average is more than a tenth from a known strength.
spec fn is_wrong_wire(sums: Sums?, settings: Config) -> Bool {
  (some(all), some(strength)) = (sums, settings.wire_strength) else return false
  (blocks, known) = (F64(settings.lock.blocks_to_lock), F64(strength))
  all.blocks == settings.lock.blocks_to_lock
    and not (10.0 * (all.front / blocks - known).abs() <= known
      and 10.0 * (all.rear / blocks - known).abs() <= known)
}

spec fn tally_after(tally: Int, verdict: Status) -> Int {
  if verdict is :coasting { tally + 1 } else if tally > 0 { tally - 1 } else { 0 }
}

// The verdict with the stops, given how many blocks in a row have now been lost, the tally, how
// many micrometers the truck has gone since its last lock, and any new wire's sums.
spec fn status_under_way(
  verdict: Status,
  lost: Int,
  tally: Int,
  travel: Int,
  sums: Sums?,
  settings: Config,
) -> Status {
  rules = settings.lock
  if lost >= rules.allowed_lost_blocks { return :stopped(:signal_lost) }
  if tally >= 3 * rules.allowed_lost_blocks { return :stopped(:signal_lost) }
  if travel > 1000 * rules.max_unlocked_travel { return :stopped(:unlocked_too_far) }
  if is_wrong_wire(sums, settings) { :stopped(:wrong_strength) } else { verdict }
}

// How a search counts a block. `locks_on_time` says what that comes to.
spec fn counts_in_search(before: Driver, after: Driver, survey: Survey) -> Bool {
  in_a_row = if counts_toward_lock(survey, before.config) { before.agreed_blocks() + 1 } else { 0 }
  is_enough = in_a_row >= before.config.lock.blocks_to_lock
  after.agreed_blocks() == in_a_row
    and after.status() == if is_enough { :locked } else { :searching }
}

// How an entry does. `enters_on_time` builds on this.
spec fn counts_in_entry(before: Driver, after: Driver, survey: Survey, motion: Motion) -> Bool {
  counted = count_block(entry_of(before), before.status(), survey, motion, before.config)
  after.status() == status_in_entry(before.status(), counted, before.config.lock)
    and (if is_in_entry(after.status()) { entry_of(after) == counted })
}

// How a truck that's under way does. `stops_on_time` builds on this.
spec fn counts_under_way(before: Driver, after: Driver, survey: Survey, motion: Motion) -> Bool {
  verdict = verdict_on(survey, before.is_changing_wire(), before.config)
  lost = if verdict is :coasting { before.lost_blocks() + 1 } else { 0 }
  tally = tally_after(before.loss_tally(), verdict)
  so_far = before.unlocked_micrometers()
  travel = if verdict is :locked { 0 } else { so_far + block_distance(motion) }
  sums = sums_after(sums_of(before), survey)
  after.status() == status_under_way(verdict, lost, tally, travel, sums, before.config)
    and after.lost_blocks() == lost
    and after.loss_tally() == tally
    and after.unlocked_micrometers() == travel
    and identical(sums_of(after), still_open(sums, after.status(), before.config.lock))
}

// All that a block does to the driver's status and its counts.
spec fn follows_rules(before: Driver, after: Driver, survey: Survey, motion: Motion) -> Bool {
  status = before.status()
  (if status is :searching { counts_in_search(before, after, survey) })
    and (if is_in_entry(status) { counts_in_entry(before, after, survey, motion) })
    and (if is_under_way(status) { counts_under_way(before, after, survey, motion) })
    and (if status is :stopped(_) { after.status() == status })
    and (if not is_under_way(status) { sums_of(after) is none })
    and (if not is_under_way(status) and is_under_way(after.status()) { after.loss_tally() == 0 })
    and after.is_changing_wire() == (before.is_changing_wire() and after.status() is :coasting)
}

// This is proved of the lock alone, which keeps the signal processing out of the search.
proof fn lock_follows_rules(before: Driver, after: Driver, survey: Survey, motion: Motion) {
  require after.has_taken_in(before, survey, motion)
  claim follows_rules(before, after, survey, motion)

  prove if before.status() is :searching { counts_in_search(before, after, survey) }
  prove if is_in_entry(before.status()) { counts_in_entry(before, after, survey, motion) }
  prove if is_under_way(before.status()) { counts_under_way(before, after, survey, motion) }
}

pub fn perform(edit driver: Driver, call: Call) -> Command? {
  spec before = (old driver).status()
  spec limits = (old driver).config.limits
  spec was_changing = (old driver).is_changing_wire()
  spec is_retuned = call is :select(selected) and selected != (old driver).frequency()

  claim driver.config == (old driver).config
  claim driver.frequency()
    == if call is :select(chosen) { chosen } else { (old driver).frequency() }

  // Lock is declared only when the bars agree.
  claim if result is some(command) {
    command.status == driver.status()
      and (if command.status is :locked { bars_agree(command.survey) })
  }

  // It's kept for as long as they do on one wire, near any known strength, unless that wire is new
  // and its averages turn out wrong.
  claim if result is some(command) and is_under_way(before) and not was_changing {
    if keeps_lock(command.survey, driver.config) {
      is_wrong = is_wrong_wire(sums_after(sums_of(old driver), command.survey), driver.config)
      command.status == if is_wrong { :stopped(:wrong_strength) } else { :locked }
    }
  }

  // A change of wire begins with a selection under way, and lasts until a lock or a stop.
  claim driver.is_changing_wire()
    == if is_retuned { is_under_way(before) } else { was_changing and driver.status() is :coasting }

  // Only a lock or `approach` sets the truck moving, and only `resume` ends a stop.
  claim if before is :searching and call is not :approach and driver.status() is not :searching {
    result is some(command) and command.status is :locked
  }

  claim if call is :approach {
    if before is :searching {
      driver.status() is :approaching and entry_of(driver) == new_entry()
    } else {
      driver.status() == before and entry_of(driver) == entry_of(old driver)
    }
  }

  // A field of the wrong strength never gives a first lock or a takeover.
  claim if driver.config.wire_strength is some(known) and result is some(command) {
    if not is_under_way(before) and not is_in_entry(command.status) and command.speed_limit > 0 {
      has_strength(command.survey, F64(known))
    }
  }

  // No block at all is locked on a field that's more than a quarter out.
  claim if result is some(command) and command.status is :locked {
    is_near_known_strength(command.survey, driver.config)
  }

  claim if before is not :aligning and driver.status() is :aligning {
    before is :approaching
      and result is some(command)
      and motion_of(call) is some(motion)
      and counts_toward_takeover(command.survey, motion, driver.config)
  }

  claim if before is :stopped(_) {
    driver.status() == if call is :resume { :searching } else { before }
  }

  // The limits hold, and a locked truck is allowed to move.
  claim if result is some(command) { command.steering.abs() <= limits.max_steering }
  claim if result is some(command) {
    match command.status {
      :locked => limits.creep_speed <= command.speed_limit <= limits.max_speed
      :aligning | :bridging | :coasting => command.speed_limit == limits.creep_speed
      :approaching => command.speed_limit == limits.creep_speed and command.steering == 0
      :searching | :stopped(_) => command.speed_limit == 0 and command.steering == 0
    }
  }

  // Over steel, a fast truck only turns while its leading bar places the wire.
  claim if result is some(command) and motion_of(call) is some(motion) {
    if command.status is :bridging and command.steering != 0 {
      leading_bar(command.survey, motion) is :wire(_) or motion.speed <= 3 * limits.creep_speed
    }
  }

  // A standing truck forgets where it was as soon as the bars don't agree, since it may be moved.
  // Nor does an entry report a pose without them.
  claim if result is some(command) {
    (command.pose is none) == (not is_under_way(command.status) and not bars_agree(command.survey))
  }

  claim if call is :step_without_samples(_) {
    result is some(command) and not has_signal(command.survey) and has_fault(command.survey)
  }

  // What the driver remembers, and what it makes of that. `refuses_stale_blocks` builds on this.
  spec front_blocks = (old driver).front_blocks()
  spec rear_blocks = (old driver).rear_blocks()
  spec is_checked = (old driver).config.refuse_stale_samples

  claim if is_checked and call is :step(block, _) {
    driver.front_blocks() == front_blocks + [block.front]
      and driver.rear_blocks() == rear_blocks + [block.rear]
  } else {
    driver.front_blocks() == front_blocks and driver.rear_blocks() == rear_blocks
  }

  claim if call is :step(block, _) {
    result is some(command)
      and reports_staleness(
        command.survey.front,
        is_checked and has_stale_coil(block.front, front_blocks),
      )
      and reports_staleness(
        command.survey.rear,
        is_checked and has_stale_coil(block.rear, rear_blocks),
      )
  }

  // The claims below about many calls build on this.
  claim if result is some(command) {
    motion_of(call) is some(motion) and follows_rules(old driver, driver, command.survey, motion)
  }

  claim if driver.status() is :searching and (result is none or before is not :searching) {
    is_same_search = before is :searching and driver.frequency() == (old driver).frequency()
    result is none
      and driver.agreed_blocks() == if is_same_search { (old driver).agreed_blocks() } else { 0 }
  }

  claim if is_in_entry(before) and result is none {
    if driver.frequency() == (old driver).frequency() {
      driver.status() == before and entry_of(driver) == entry_of(old driver)
    } else {
      driver.status() is :searching
    }
  }

  claim if not is_under_way(before) and is_under_way(driver.status()) { driver.loss_tally() == 0 }

  // Only a change of wire under way starts the sums.
  claim if not is_under_way(before) { sums_of(old driver) is none and sums_of(driver) is none }
  claim if is_under_way(before) and result is none {
    identical(sums_of(driver), if is_retuned { new_sums() } else { sums_of(old driver) })
  }

  // Only a block halts a moving truck, or changes its counts.
  claim if is_under_way(before) and result is none {
    driver.status() == (if is_retuned { :coasting } else { before })
      and driver.lost_blocks() == (old driver).lost_blocks()
      and driver.loss_tally() == (old driver).loss_tally()
      and driver.unlocked_micrometers() == (old driver).unlocked_micrometers()
  }

  match call {
    :step(block, motion) => {
      command = driver.step(block, motion)
      proof lock_follows_rules(old driver, driver, command.survey, motion)
      return command
    }
    :step_without_samples(motion) => {
      command = driver.step_without_samples(motion)
      proof lock_follows_rules(old driver, driver, command.survey, motion)
      return command
    }
    :approach => driver.approach()
    :resume => driver.resume()
    :select(frequency) => driver.select(frequency)
  }

  none
}

// From any state, no command lets the truck move after the allowed number of lost blocks in a row,
// whatever else the caller does between them, short of beginning a new entry.
pub fn never_drives_on_without_signal(edit driver: Driver, calls: [Call]) -> ProofOnly<Bool> {
  claim result

  spec allowed = driver.config.lock.allowed_lost_blocks
  spec var is_safe = true
  spec var lost_in_a_row = 0
  for call in calls {
    // No command so far has broken the rule, and the driver hasn't counted too few blocks.
    invariant is_safe and driver.config.lock.allowed_lost_blocks == allowed
    invariant if driver.status().may_move() { lost_in_a_row <= driver.lost_blocks() }

    spec before = driver.status()
    spec lost_in_a_row = if begins_entry(before, call) { 0 } else { lost_in_a_row }
    command = perform(edit driver, call) else continue
    motion = motion_of(call) else continue
    spec lost_in_a_row = if is_lost(before, command.survey, motion) { lost_in_a_row + 1 } else { 0 }
    spec is_safe = is_safe and (if lost_in_a_row >= allowed { command.speed_limit == 0 })
  }

  proof_only(is_safe)
}

// With the check on, a bar reports stale samples by exactly the blocks that were handed in before.
// Such a block never gives lock, and the allowed number of them in a row leaves the truck standing,
// whatever else the caller does between them, short of beginning a new entry.
pub fn refuses_stale_blocks(
  frequency: Frequency,
  settings: Config,
  calls: [Call],
) -> ProofOnly<Bool> {
  require settings.refuse_stale_samples
  claim result

  var driver = Driver(frequency, settings)
  spec var is_safe = true
  spec var fronts: [BarSamples] = []
  spec var rears: [BarSamples] = []
  spec var stale_in_a_row = 0
  for call in calls {
    // No block so far has broken the rule, and the driver remembers just what it was handed.
    invariant is_safe and driver.config == settings
    invariant driver.front_blocks() == fronts and driver.rear_blocks() == rears
    invariant if driver.status().may_move() { stale_in_a_row <= driver.lost_blocks() }

    spec stale_in_a_row = if begins_entry(driver.status(), call) { 0 } else { stale_in_a_row }
    command = perform(edit driver, call) else continue
    :step(block, _) = call else continue
    spec is_front_stale = has_stale_coil(block.front, fronts)
    spec is_rear_stale = has_stale_coil(block.rear, rears)
    spec stale_in_a_row = if is_front_stale or is_rear_stale { stale_in_a_row + 1 } else { 0 }
    spec is_safe = is_safe
      and reports_staleness(command.survey.front, is_front_stale)
      and reports_staleness(command.survey.rear, is_rear_stale)
      and (if is_front_stale or is_rear_stale { command.status is not :locked })
      and (if stale_in_a_row >= settings.lock.allowed_lost_blocks { command.speed_limit == 0 })
    spec fronts = fronts + [block.front]
    spec rears = rears + [block.rear]
  }

  proof_only(is_safe)
}

// A search or an entry ends in a lock on exactly the block that makes `blocks_to_lock` in a row in
// which the bars agreed, the truck was lined up and the strength was the known one, if there is
// one. Blocks from before a stop or the start of an entry, or on another wire, don't count.
pub fn locks_on_time(frequency: Frequency, settings: Config, calls: [Call]) -> ProofOnly<Bool> {
  claim result

  var driver = Driver(frequency, settings)
  spec var is_on_time = true
  spec var in_a_row = 0
  for call in calls {
    // No block so far has been early or late, and the driver's count is the true one.
    invariant is_on_time and driver.config == settings
    invariant in_a_row == if awaits_lock(driver.status()) { driver.agreed_blocks() } else { 0 }

    spec in_a_row = if begins_entry(driver.status(), call) { 0 } else { in_a_row }
    spec was_waiting = awaits_lock(driver.status())
    spec tuned_to = driver.frequency()
    answer = perform(edit driver, call)
    if answer is some(command) {
      spec counts = was_waiting and counts_toward_lock(command.survey, settings)
      spec in_a_row = if counts { in_a_row + 1 } else { 0 }
      spec is_first_lock = was_waiting and command.status is :locked
      spec is_on_time = is_on_time and is_first_lock == (in_a_row >= settings.lock.blocks_to_lock)
    }

    spec starts_again = not awaits_lock(driver.status()) or driver.frequency() != tuned_to
    spec in_a_row = if starts_again { 0 } else { in_a_row }
  }

  proof_only(is_on_time)
}

// Once the truck is under way, it's stopped on exactly the block that makes `allowed_lost_blocks`
// in a row without a signal, that brings its tally to three times that, or that takes it more than
// `max_unlocked_travel` past its last lock. From a change of wire, every block is without one until
// the bars agree at any known strength, and that block is locked. Failing any other stop, it's
// stopped by the block that shows a new wire to have the wrong strength.
pub fn stops_on_time(frequency: Frequency, settings: Config, calls: [Call]) -> ProofOnly<Bool> {
  claim result

  var driver = Driver(frequency, settings)
  spec var is_on_time = true
  spec var lost_in_a_row = 0
  spec var since_lock = 0
  spec var tally = 0
  spec var is_changing = false
  spec var sums: Sums? = none
  for call in calls {
    invariant is_on_time and driver.config == settings
    invariant is_changing == driver.is_changing_wire() and identical(sums, sums_of(driver))
    invariant if is_under_way(driver.status()) {
      lost_in_a_row == driver.lost_blocks()
        and tally == driver.loss_tally()
        and since_lock == driver.unlocked_micrometers()
    }

    spec before = driver.status()
    spec tuned_to = driver.frequency()
    answer = perform(edit driver, call)
    spec is_new_wire = is_under_way(before) and driver.frequency() != tuned_to
    spec is_changing = is_changing or is_new_wire
    spec sums = if is_new_wire { new_sums() } else { sums }
    command = answer else continue
    spec verdict = verdict_on(command.survey, is_changing, settings)
    spec lost_in_a_row = if verdict is :coasting { lost_in_a_row + 1 } else { 0 }
    spec since_lock = if verdict is :locked { 0 } else { since_lock + call_distance(call) }
    spec tally = if is_under_way(before) { tally_after(tally, verdict) } else { 0 }
    spec sums = sums_after(sums, command.survey)
    spec expected = status_under_way(verdict, lost_in_a_row, tally, since_lock, sums, settings)
    spec is_on_time = is_on_time and (if is_under_way(before) { command.status == expected })
    spec is_changing = is_changing and expected is :coasting
    spec sums = still_open(sums, expected, settings.lock)
  }

  proof_only(is_on_time)
}

// From any state, no command lets the truck move once it has gone more than `max_unlocked_travel`
// since the last one that reported a lock, except in an entry, which has its own limit.
pub fn never_drives_far_unlocked(edit driver: Driver, calls: [Call]) -> ProofOnly<Bool> {
  claim result

  spec allowed = 1000 * driver.config.lock.max_unlocked_travel
  spec var is_safe = true
  spec var since_lock = 0
  for call in calls {
    // No command so far has broken the rule, and the driver hasn't counted too little travel.
    invariant is_safe and 1000 * driver.config.lock.max_unlocked_travel == allowed
    invariant if is_under_way(driver.status()) { since_lock <= driver.unlocked_micrometers() }

    command = perform(edit driver, call) else continue
    spec since_lock = if command.status is :locked { 0 } else { since_lock + call_distance(call) }
    spec is_safe = is_safe
      and (if since_lock > allowed and not is_in_entry(command.status) { command.speed_limit == 0 })
  }

  proof_only(is_safe)
}

// From any state, a truck can't stay under way until it has lost three times `allowed_lost_blocks`
// more blocks than it has kept, in whatever order, and whatever the caller selects meanwhile.
pub fn never_keeps_losing(edit driver: Driver, calls: [Call]) -> ProofOnly<Bool> {
  claim result

  spec limit = 3 * driver.config.lock.allowed_lost_blocks
  spec var is_safe = true
  spec var lost_less_kept = 0
  for call in calls {
    // No command so far has broken the rule, and the driver's tally isn't too low.
    invariant is_safe and 3 * driver.config.lock.allowed_lost_blocks == limit
    invariant if is_under_way(driver.status()) { lost_less_kept <= driver.loss_tally() }

    spec was_under_way = is_under_way(driver.status())
    command = perform(edit driver, call) else continue
    spec is_kept = has_signal(command.survey) and command.status is not :coasting
    spec change = if is_kept { -1 } else { 1 }
    spec lost_less_kept = if was_under_way { lost_less_kept + change } else { 0 }
    spec is_safe = is_safe and (if lost_less_kept >= limit { command.speed_limit == 0 })
  }

  proof_only(is_safe)
}

// In an entry, the takeover, the lock and each stop come on exactly the block that the counts say,
// and those begin at the call.
pub fn enters_on_time(frequency: Frequency, settings: Config, calls: [Call]) -> ProofOnly<Bool> {
  claim result

  var driver = Driver(frequency, settings)
  spec var is_on_time = true
  spec var entry = new_entry()
  for call in calls {
    // No block so far has been early or late, and the driver's counts are the true ones.
    invariant is_on_time and driver.config == settings
    invariant if is_in_entry(driver.status()) { entry_of(driver) == entry }

    spec before = driver.status()
    spec entry = if begins_entry(before, call) { new_entry() } else { entry }
    command = perform(edit driver, call) else continue
    motion = motion_of(call) else continue
    spec entry = count_block(entry, before, command.survey, motion, settings)
    spec is_on_time = is_on_time
      and (if is_in_entry(before) {
        command.status == status_in_entry(before, entry, settings.lock)
      })
  }

  proof_only(is_on_time)
}

// Unless it has locked since its last stop, the truck may only move if the caller has asked for an
// entry on this wire since then, at creep speed at most, and within the distance from that call.
pub fn only_creeps_before_lock(
  frequency: Frequency,
  settings: Config,
  calls: [Call],
) -> ProofOnly<Bool> {
  claim result

  var driver = Driver(frequency, settings)
  spec var is_safe = true
  spec var has_locked = false
  spec var has_asked = false
  spec var since_asked = 0
  for call in calls {
    // No command so far has broken the rule, and a truck that may move has a reason to.
    invariant is_safe and driver.config == settings
    invariant has_locked == is_under_way(driver.status())
    invariant if not has_locked { has_asked == is_in_entry(driver.status()) }
    invariant if is_in_entry(driver.status()) { since_asked == driver.entry_micrometers() }

    spec is_request = begins_entry(driver.status(), call)
    spec tuned_to = driver.frequency()
    answer = perform(edit driver, call)
    spec is_stopped = driver.status() is :stopped(_)
    spec starts_again = is_stopped or driver.frequency() != tuned_to
    spec has_locked = not is_stopped and (has_locked or driver.status() is :locked)
    spec has_asked = not starts_again and (has_asked or is_request)
    spec since_asked = if is_request { 0 } else { since_asked + call_distance(call) }
    command = answer else continue
    spec is_safe = is_safe
      and (if command.speed_limit > 0 and not has_locked {
        has_asked
          and command.speed_limit <= settings.limits.creep_speed
          and since_asked <= 1000 * settings.lock.max_entry_travel
      })
  }

  proof_only(is_safe)
}

// From any state, once another wire is selected, the truck isn't locked or bridging and gets no
// more than creep speed until both bars have agreed on that wire, at any known strength. If they
// haven't within `allowed_lost_blocks`, it stands, short of an entry. That holds however often the
// caller selects.
pub fn never_trusts_an_unheard_wire(
  edit driver: Driver,
  frequency: Frequency,
  calls: [Call],
) -> ProofOnly<Bool> {
  require frequency != driver.frequency()
  claim result

  spec settings = driver.config
  _ = perform(edit driver, :select(frequency))
  spec var is_safe = driver.status() is not :locked | :bridging
  spec var has_agreed = false
  spec var blocks_waited = 0
  for call in calls {
    // No call so far has broken the rule, and the driver hasn't counted too few blocks.
    invariant is_safe and driver.config == settings
    invariant if has_agreed { blocks_waited == 0 }
    invariant if not has_agreed and is_under_way(driver.status()) {
      driver.is_changing_wire() and blocks_waited <= driver.lost_blocks()
    }

    spec tuned_to = driver.frequency()
    answer = perform(edit driver, call)
    spec has_agreed = has_agreed and driver.frequency() == tuned_to
    if answer is some(command) {
      spec has_agreed = has_agreed or agrees_at_known_strength(command.survey, settings)
      spec blocks_waited = if has_agreed { 0 } else { blocks_waited + 1 }
      spec is_overdue = blocks_waited >= settings.lock.allowed_lost_blocks
      spec is_safe = is_safe
        and (has_agreed or command.speed_limit <= settings.limits.creep_speed)
        and (if is_overdue and not is_in_entry(command.status) { command.speed_limit == 0 })
    }

    spec is_safe = is_safe and (has_agreed or driver.status() is not :locked | :bridging)
  }

  proof_only(is_safe)
}

// Once a new wire's first `blocks_to_lock` agreeing blocks have averaged more than 10% from a known
// strength, no command lets the truck move until the caller resumes it.
pub fn never_follows_a_wrong_wire(
  frequency: Frequency,
  settings: Config,
  calls: [Call],
) -> ProofOnly<Bool> {
  claim result

  var driver = Driver(frequency, settings)
  spec var is_safe = true
  spec var sums: Sums? = none
  spec var must_stand = false
  for call in calls {
    // No command so far has broken the rule, and the driver's sums are the true ones.
    invariant is_safe and driver.config == settings
    invariant identical(sums, sums_of(driver))
    invariant if must_stand { driver.status() is :stopped(_) }

    spec was_under_way = is_under_way(driver.status())
    spec tuned_to = driver.frequency()
    answer = perform(edit driver, call)
    spec sums = if was_under_way and driver.frequency() != tuned_to { new_sums() } else { sums }
    spec must_stand = must_stand and call is not :resume
    command = answer else continue
    spec sums = sums_after(sums, command.survey)
    spec must_stand = must_stand or is_wrong_wire(sums, settings)
    spec is_safe = is_safe and (if must_stand { command.speed_limit == 0 })
    spec sums = still_open(sums, command.status, settings.lock)
  }

  proof_only(is_safe)
}
