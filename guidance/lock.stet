// Decides when the truck is locked on, and when it has to stop.
import ../config { Config, LockRules, Strength }
import ../signal/survey { Survey }
import ./motion { Direction, Motion }
import ./trial { Outcome, Trial }

// What a block says about the selected wire.
pub type Evidence =
  | agreed   // Both bars place it, and find the same current in it.
  | partial  // Both hear it and at least one places it, but they don't agree.
  | lost

pub type StopReason = signal_lost | unlocked_too_far | entry_too_far | wrong_strength

pub type Status =
  | searching            // The truck has to stand until the bars have agreed for long enough.
  | approaching          // An entry has begun, and the operator steers toward the wire.
  | aligning             // The driver has taken over, and steers by the leading bar.
  | locked               // The bars agreed in this very block.
  | bridging             // The truck is crossing a distorted field.
  | coasting             // The selected wire is lost, but not yet for the allowed number of blocks.
  | stopped(StopReason)  // This lasts until the caller resumes.

pub fn Status.is_entering(self) -> Bool { self is :approaching | :aligning }

// The truck has had its first lock, and hasn't been stopped since.
pub fn Status.is_following(self) -> Bool { self is :locked | :bridging | :coasting }

pub fn Status.may_move(self) -> Bool { @is_entering() or @is_following() }

const max_strength_ratio = 1.25

pub fn Evidence.of(survey: Survey) -> Evidence {
  match (survey.front, survey.rear) {
    (:wire(front), :wire(rear)) => {
      is_same_current = front.strength <= max_strength_ratio * rear.strength
        and rear.strength <= max_strength_ratio * front.strength
      if is_same_current { :agreed } else { :partial }
    }
    (:wire(_), :distorted) | (:distorted, :wire(_)) => :partial
    else => :lost
  }
}

// What a block says to an entry, which goes by the leading bar.
pub type Lead =
  | faulty  // It never arrived, or either bar has a clipped sample, a bad coil or a stale one.
  | unplaced  // The leading bar doesn't place the wire.
  | placed  // It does, but the block isn't fit for a takeover.
  | fit(Direction)  // It's fit for a takeover, and counts toward one.

pub fn Lead.of(survey: Survey, moved: Motion, config: Config) -> Lead {
  if survey.front.is_faulty() or survey.rear.is_faulty() { return :faulty }
  leading = survey.leading(moved.direction)
  if leading is not :wire(_) { return :unplaced }
  is_fit = moved.speed <= config.limits.creep_speed
    and leading.is_lined_up(config.geometry)
    and leading.matches_strength(config.wire_strength)
  if is_fit { :fit(moved.direction) } else { :placed }
}

// All that the lock takes from a block.
data Findings {
  survey: Survey,
  evidence: Evidence,
  allows_lock: Bool,  // It has what a lock needs besides the bars' agreement.
  lead: Lead,
  micrometers: u32,  // How far the truck traveled.
}

fn Findings.counts_toward_lock(self) -> Bool { @evidence is :agreed and @allows_lock }

// What a block makes the status of a truck that's under way, unless it stops it.
table verdict_on(evidence: Evidence, allows_lock: Bool, is_changing_wire: Bool) -> Status {
  :agreed             | true | _     => :locked
  :agreed or :partial | _    | false => :bridging
  _                   | _    | _     => :coasting
}

pub type Lock {
  pub readonly rules: LockRules,
  pub readonly status: Status = :searching,
  pub readonly agreed_blocks: u32 = 0,          // In a row, before the first lock.
  pub readonly lost_blocks: u32 = 0,            // In a row, once the truck may move.
  pub readonly loss_tally: Size = 0,            // Lost blocks less kept ones, while under way.
  pub readonly unlocked_micrometers: Size = 0,  // Since the last lock, while under way.
  pub readonly entry_micrometers: Size = 0,     // Since the start of the entry.
  pub readonly fit_blocks: u32 = 0,             // For a takeover, in a row and in one direction.
  pub readonly fit_direction: Direction = :forward,
  pub readonly trial: Trial? = none,  // From a change of wire, until it passes or a stop.
}
  claim if @trial is some(trial) {
    @status.is_following()
      and trial.blocks <= @rules.blocks_to_lock
      and (if trial.has_locked { trial.blocks < @rules.blocks_to_lock })
  }
  claim if @is_changing_wire() { @status is :coasting }
  claim if @status is :searching or @status.is_entering() { @agreed_blocks < @rules.blocks_to_lock }
  claim if @status is :approaching { @fit_blocks < @rules.blocks_to_lock }
  claim if @status.may_move() { @lost_blocks < @rules.allowed_lost_blocks }
  claim if @status.is_following() { @loss_tally < @rules.tally_limit() }
  claim if @status.is_following() { @unlocked_micrometers <= 1000 * @rules.max_unlocked_travel }
  claim if @status.is_entering() { @entry_micrometers <= 1000 * @rules.max_entry_travel }

pub fn Lock.new(rules: LockRules) -> Lock { Lock { rules } }

// The truck is under way, and hasn't yet locked on a newly selected wire.
pub fn Lock.is_changing_wire(self) -> Bool { @trial is some(trial) and not trial.has_locked }

pub fn Lock.approach(edit self) {
  if @status is :searching { self = Lock { rules: @rules, status: :approaching } }
}

// A truck that's under way coasts until it locks on the new wire. Its counts carry on, or a caller
// that kept selecting would keep it from being stopped.
pub fn Lock.change_wire(edit self) {
  match @status {
    :stopped(_) => {}
    :searching | :approaching | :aligning => self = Lock(@rules)
    :locked | :bridging | :coasting => {
      @status = :coasting
      @trial = Trial()
    }
  }
}

// What a block with this survey and motion makes of the lock.
pub fn Lock.after_block(self, survey: Survey, moved: Motion, config: Config) -> Lock {
  claim never panics
  claim terminates

  found = Findings {
    survey,
    evidence: Evidence.of(survey),
    allows_lock: @allows_lock(survey, config),
    lead: Lead.of(survey, moved, config),
    micrometers: moved.micrometers(),
  }

  var next = copy self
  next.update(found, config.wire_strength)
  next
}

// What a lock needs besides the bars' agreement. It takes more to get one than to keep it.
fn Lock.allows_lock(self, survey: Survey, config: Config) -> Bool {
  known = config.wire_strength
  if @is_changing_wire() {
    // The track vouches for where the wire is, so it may be further out.
    survey.matches_strength(known)
  } else if @status.is_following() {
    survey.roughly_matches_strength(known)
  } else {
    survey.is_lined_up(config.geometry) and survey.matches_strength(known)
  }
}

fn Lock.update(edit self, found: Findings, known: Strength?) {
  claim if @status is :locked { found.evidence is :agreed }
  claim if old @status is :stopped(_) { @status == old @status }
  claim if (old @status).is_following() and found.evidence is :agreed {
    if @status is :stopped(:wrong_strength) {
      old @trial is not none and known is not none
    } else {
      (@status is :locked) == found.allows_lock
    }
  }

  match @status {
    :stopped(_) => {}
    :searching => @search(found)
    :approaching | :aligning => @enter(found)
    :locked | :bridging | :coasting => @follow(found, known)
  }
}

fn Lock.search(edit self, found: Findings) {
  require @status is :searching

  agreed_blocks = if found.counts_toward_lock() { @agreed_blocks + 1 } else { 0 }
  status: Status = if agreed_blocks == @rules.blocks_to_lock { :locked } else { :searching }
  self = Lock { rules: @rules, status, agreed_blocks }
}

fn Lock.enter(edit self, found: Findings) {
  require @status.is_entering()

  is_lost = found.lead is :faulty or found.lead is :unplaced and @status is :aligning
  if @status is :approaching and found.lead is :fit(direction) {
    @fit_blocks = if direction == @fit_direction { @fit_blocks + 1 } else { 1 }
    @fit_direction = direction
  } else {
    @fit_blocks = 0
  }

  @agreed_blocks = if found.counts_toward_lock() { @agreed_blocks + 1 } else { 0 }
  @lost_blocks = if is_lost { @lost_blocks + 1 } else { 0 }
  @entry_micrometers += found.micrometers
  if @lost_blocks >= @rules.allowed_lost_blocks {
    @status = :stopped(:signal_lost)
  } else if @agreed_blocks == @rules.blocks_to_lock {
    self = Lock { rules: @rules, status: :locked }
  } else if @entry_micrometers > 1000 * Int(@rules.max_entry_travel) {
    @status = :stopped(:entry_too_far)
  } else if @fit_blocks == @rules.blocks_to_lock {
    @status = :aligning
  }
}

fn Lock.follow(edit self, found: Findings, known: Strength?) {
  require @status.is_following()

  verdict = verdict_on(found.evidence, found.allows_lock, @is_changing_wire())
  (is_locked, is_lost) = (verdict is :locked, verdict is :coasting)
  @lost_blocks = if is_lost { @lost_blocks + 1 } else { 0 }
  @loss_tally = if is_lost { @loss_tally + 1 } else { max(@loss_tally - 1, 0) }
  @unlocked_micrometers = if is_locked { 0 } else { @unlocked_micrometers + found.micrometers }
  outcome: Outcome = if found.evidence is :agreed and edit @trial is some(trial) {
    trial.add(found.survey, is_locked, @rules.blocks_to_lock, known)
  } else {
    :undecided
  }

  @status = if @lost_blocks >= @rules.allowed_lost_blocks or @loss_tally >= @rules.tally_limit() {
    :stopped(:signal_lost)
  } else if @unlocked_micrometers > 1000 * Int(@rules.max_unlocked_travel) {
    :stopped(:unlocked_too_far)
  } else if outcome is :failed {
    :stopped(:wrong_strength)
  } else {
    verdict
  }

  if outcome is :passed or @status is :stopped(_) { @trial = none }
}
