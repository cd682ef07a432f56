// Steers a forklift along a signal wire in the floor.
//
//     var driver = Driver(6250)
//     command = driver.step(block, motion)  // Every 10 ms.
//
// The caller reads the coils, and obeys each command's `steering` and `speed_limit`.

pub module

must not panic

import ./config
import ./guidance/alignment { Alignment }
import ./guidance/control
import ./guidance/lock { Evidence, Lock }
import ./guidance/motion
import ./guidance/tracker { Track }
import ./signal/detector { Detector, has_clipped_sample }
import ./signal/history { History, has_stale_coil }
import ./signal/receiver { Receiver, Reception }
import ./signal/samples
import ./signal/survey

pub type Config = config.Config
pub type Geometry = config.Geometry
pub type LockRules = config.LockRules
pub type Limits = config.Limits
pub type Length = config.Length
pub type Amplitude = config.Amplitude
pub type Strength = config.Strength
pub type BlockCount = config.BlockCount

pub type Block = samples.Block
pub type Frequency = samples.Frequency
pub type Motion = motion.Motion
pub type Direction = motion.Direction
pub type SteeringAngle = motion.SteeringAngle

pub type Status = lock.Status
pub type StopReason = lock.StopReason
pub type Pose = tracker.Pose
pub type Survey = survey.Survey
pub type Sighting = survey.Sighting
pub type Fix = survey.Fix
pub type Fault = receiver.Fault

pub const sample_rate = samples.sample_rate
pub const block_size = samples.block_size
pub const pilot_frequency = samples.pilot_frequency

// What the truck should do until the next block, and why.
pub data Command {
  steering: SteeringAngle,
  speed_limit: u16,  // In millimeters a second. 0 commands a stop.
  status: Status,
  pose: Pose?,  // Before a lock, this is only known if the bars agree. It helps line the truck up.
  survey: Survey,
}

pub type Driver {
  pub readonly config: Config,
  detector: Detector,
  front: Receiver,
  rear: Receiver,
  front_history: History = History(),
  rear_history: History = History(),
  lock: Lock,
  track: Track? = none,
  alignment: Alignment? = none,  // Only in an entry.
}
  claim @lock.rules == @config.lock
  claim @front.pilot_level == @config.pilot_level and @front.min_signal == @config.min_signal
  claim @rear.pilot_level == @config.pilot_level and @rear.min_signal == @config.min_signal
  // Of the blocks that lead to a lock, only the first can be without a prediction to meet.
  claim if @lock.agreed_blocks > 0 and @lock.status is not :stopped(_) { @track is not none }
  claim if @lock.status.is_following() { @track is not none }
  claim if @lock.status is :aligning { @alignment is not none }
  claim every pub method { @config == old @config }
  // The reference waves are those of the selected frequency, and nothing that the coils hear can
  // retune them.
  claim identical(@detector, Detector(@detector.frequency))
  claim every pub method except [select] { identical(@detector, old @detector) }

pub fn Driver.new(frequency: Frequency, settings: Config = Config {}) -> Driver {
  claim result.frequency() == frequency and result.config == settings
  claim result.status() is :searching

  Driver {
    config: settings,
    detector: Detector(frequency),
    front: Receiver(settings.pilot_level, settings.min_signal),
    rear: Receiver(settings.pilot_level, settings.min_signal),
    lock: Lock(settings.lock),
  }
}

pub fn Driver.frequency(self) -> Frequency { @detector.frequency }

pub fn Driver.status(self) -> Status { @lock.status }

// How many blocks in a row have been lost since the truck was allowed to move, up to its stop.
pub fn Driver.lost_blocks(self) -> u32 { @lock.lost_blocks }

// These are for the claims in proved.stet.
pub spec fn Driver.agreed_blocks(self) -> Int { @lock.agreed_blocks }

pub spec fn Driver.loss_tally(self) -> Int { @lock.loss_tally }

pub spec fn Driver.fit_blocks(self) -> Int { @lock.fit_blocks }

pub spec fn Driver.fit_direction(self) -> Direction { @lock.fit_direction }

pub spec fn Driver.is_changing_wire(self) -> Bool { @lock.is_changing_wire() }

pub spec fn Driver.trial_totals(self) -> (Int, F64, F64)? {
  trial = @lock.trial else return none
  if trial.blocks == @lock.rules.blocks_to_lock { return none }  // They've been judged.
  (Int(trial.blocks), trial.front_total, trial.rear_total)
}

pub spec fn Driver.unlocked_micrometers(self) -> Int {
  claim if @status().is_following() { result <= 1000 * @config.lock.max_unlocked_travel }

  @lock.unlocked_micrometers
}

pub spec fn Driver.entry_micrometers(self) -> Int { @lock.entry_micrometers }

// The lock is what `before` had, moved on by a block with this survey and motion.
pub spec fn Driver.has_taken_in(self, before: Driver, believed: Survey, moved: Motion) -> Bool {
  opaque
  identical(@lock, before.lock.after_block(believed, moved, before.config))
}

pub spec fn Driver.front_blocks(self) -> [samples.BarSamples] { @front_history.added }

pub spec fn Driver.rear_blocks(self) -> [samples.BarSamples] { @rear_history.added }

// Takes in the next block of samples, and how the truck moved while it was recorded.
pub fn Driver.step(edit self, block: Block, moved: Motion) -> Command {
  claim never allocates
  claim terminates
  claim @has_taken_in(old self, result.survey, moved)

  // The bars don't both report the wire unless each one's own samples in this block have the
  // selected frequency, and have it in the same phase.
  claim if result.survey.front is :wire(_) and result.survey.rear is :wire(_) {
    survey.are_in_phase(
      would_hear(old @front, @frequency(), block.front),
      would_hear(old @rear, @frequency(), block.rear),
    )
  }

  // An entry goes by one bar, so that holds of each by itself too.
  claim if result.survey.front is :wire(_) {
    would_hear(old @front, @frequency(), block.front) is :heard(_)
  }

  claim if result.survey.rear is :wire(_) {
    would_hear(old @rear, @frequency(), block.rear) is :heard(_)
  }

  // A bar with a clipped sample reports that, and not the wire.
  claim if result.survey.front is not :unheard(:clipped) {
    not any coil in block.front { has_clipped_sample(coil) }
  }

  claim if result.survey.rear is not :unheard(:clipped) {
    not any coil in block.rear { has_clipped_sample(coil) }
  }

  // So does a bar with a stale coil.
  claim survey.reports_staleness(
    result.survey.front,
    @config.refuse_stale_samples and has_stale_coil(block.front, (old self).front_blocks()),
  )

  claim survey.reports_staleness(
    result.survey.rear,
    @config.refuse_stale_samples and has_stale_coil(block.rear, (old self).rear_blocks()),
  )

  // A bar doesn't report the wire anywhere but where the truck's motion predicts.
  claim if old @track is some(track) {
    predicted = track.predict(moved, @config.geometry)
    (if result.survey.front is :wire(_) { tracker.is_near(result.survey.front, predicted.front) })
      and (if result.survey.rear is :wire(_) {
        tracker.is_near(result.survey.rear, predicted.rear)
      })
  }

  // While aligning, the leading bar has such a prediction to meet even if the bars don't agree.
  spec leading = result.survey.leading(moved.direction)

  claim if (old self).status() is :aligning and leading is :wire(_) {
    old @alignment is some(aligned)
      and tracker.is_near(
        leading,
        aligned.track.predict(moved, @config.geometry).leading(moved.direction),
      )
  }

  is_front_stale = @config.refuse_stale_samples and @front_history.add(block.front)
  is_rear_stale = @config.refuse_stale_samples and @rear_history.add(block.rear)
  front = @front.receive(@detector.measure_bar(block.front), is_front_stale)
  rear = @rear.receive(@detector.measure_bar(block.rear), is_rear_stale)
  sighted = survey.find_wire(front, rear, @config.geometry)

  // Settling this here keeps `guide` out of the search.
  prove survey.reports_staleness(sighted.front, is_front_stale)
    and survey.reports_staleness(sighted.rear, is_rear_stale)
  @guide(sighted, moved)
}

// What a receiver would make of a bar's samples, if it were freshly tuned. Only claims use it.
fn would_hear(receiver: Receiver, frequency: Frequency, bar: samples.BarSamples) -> Reception {
  var trial = copy receiver
  trial.receive(Detector(frequency).measure_bar(bar), is_stale: false)
}

// Call this in place of `step` when a block's samples didn't arrive. It counts as a lost block.
pub fn Driver.step_without_samples(edit self, moved: Motion) -> Command {
  claim never allocates
  claim terminates
  claim @has_taken_in(old self, result.survey, moved)

  @guide(Survey { front: :unheard(:no_samples), rear: :unheard(:no_samples) }, moved)
}

// Begins an entry, in which the operator may drive toward the wire at creep speed, for up to
// `max_entry_travel`. The driver takes over once the leading bar is over the wire. Unless the
// driver is searching, this does nothing.
pub fn Driver.approach(edit self) { @lock.approach() }

// Lets a stopped driver search for the wire again. At any other time it does nothing.
pub fn Driver.resume(edit self) {
  if @status() is :stopped(_) { @lock = Lock(@config.lock) }
}

// Changes to another wire. A truck that's under way keeps its estimate, and coasts until the bars
// agree on that wire. It's stopped if their first `blocks_to_lock` agreements average more than 10%
// from a known strength. A stopped driver stays stopped, and any other starts a search, which ends
// an entry. Selecting the current frequency does nothing.
pub fn Driver.select(edit self, frequency: Frequency) {
  claim @frequency() == frequency

  // A lock on one wire is never carried over to another.
  claim if frequency != (old self).frequency() {
    if (old self).status().is_following() {
      @status() is :coasting and identical(@track, old @track)
    } else {
      @status() is :searching | :stopped(_)
    }
  }

  claim if frequency == (old self).frequency() { identical(self, old self) }

  if frequency == @frequency() { return }
  @detector = Detector(frequency)
  @lock.change_wire()
  if not @lock.status.is_following() { @track = none }
  @alignment = none
}

// Takes in what the bars made of a block. The lock goes first, since it decides what the fixes may
// correct.
fn Driver.guide(edit self, sighted: Survey, moved: Motion) -> Command {
  claim @has_taken_in(old self, result.survey, moved)

  // A fix may be refused, but a bar's fault is always passed on.
  claim tracker.is_kept_or_refused(sighted.front, result.survey.front)
  claim tracker.is_kept_or_refused(sighted.rear, result.survey.rear)

  // There's a pose while the truck is under way, and otherwise only if the bars agree.
  claim (result.pose is not none)
    == (@status().is_following() or Evidence.of(result.survey) is :agreed)

  // Until a new wire's first lock, only the wheels move the estimate.
  claim if @lock.is_changing_wire() {
    old @track is some(before)
      and @track is some(after)
      and identical(after, before.predict(moved, @config.geometry))
  }

  @predict(moved)
  believed = @screen(sighted, moved.direction)
  @lock = @lock.after_block(believed, moved, @config)
  @track = next_track(@track, believed, moved.direction, @lock)
  @alignment =
    next_alignment(@alignment, @track, believed, moved.direction, @lock, @config.geometry)
  @command(believed, moved)
}

// Moves the estimates on by a block, going by the wheels alone.
fn Driver.predict(edit self, moved: Motion) {
  if edit @track is some(track) { track = track.predict(moved, @config.geometry) }
  if edit @alignment is some(aligned) { aligned.advance(moved, @config.geometry) }
}

// Returns the survey without the fixes that are too far from where they're expected.
fn Driver.screen(self, sighted: Survey, direction: Direction) -> Survey {
  var believed = sighted
  if @status() is :aligning and @alignment is some(aligned) {
    believed = aligned.screen(believed, direction)
  }

  if @track is some(track) { track.screen(believed) } else { believed }
}

// What a block's fixes make of the track, once the lock has taken that block in.
fn next_track(predicted: Track?, believed: Survey, direction: Direction, latest: Lock) -> Track? {
  // A new wire doesn't move the track before its lock, or a field that's refused could steer the
  // truck, and draw the track to within 15 mm of itself.
  if latest.is_changing_wire() { return predicted }

  // Only the lock limits how long a track may go uncorrected, so without one it starts again.
  if not latest.status.is_following() and Evidence.of(believed) is not :agreed { return none }
  track = predicted else return Track.start(believed)
  track.corrected(believed, direction)
}

// What they make of the alignment, once the track has taken them in too.
fn next_alignment(
  predicted: Alignment?,
  track: Track?,
  believed: Survey,
  direction: Direction,
  latest: Lock,
  geometry: Geometry,
) -> Alignment? {
  if not latest.status.is_entering() { return none }

  // Until the takeover, a gap in the fixes starts it afresh, since they may have been of a rail.
  fallback = if latest.status is :aligning { predicted } else { none }
  alignment.renewed(predicted, track, believed, direction, geometry) else fallback
}

fn Driver.command(self, believed: Survey, moved: Motion) -> Command {
  pose = @track.map(track => track.pose(@config.geometry))
  Command {
    steering: @steering(pose, believed, moved),
    speed_limit: @speed_limit(),
    status: @status(),
    pose,
    survey: believed,
  }
}

fn Driver.steering(self, pose: Pose?, believed: Survey, moved: Motion) -> SteeringAngle {
  Config { geometry, limits, .. } = @config
  estimate = match @status() {
    :searching | :approaching | :stopped(_) => return 0
    :bridging if control.is_too_fast_to_steer(believed, moved, limits) => return 0
    :aligning => @alignment.map(aligned => aligned.track.pose(geometry))
    :locked | :bridging | :coasting => pose
  }

  control.steering(estimate else return 0, moved.direction, geometry, limits)
}

fn Driver.speed_limit(self) -> u16 {
  Config { geometry, limits, .. } = @config
  match @status() {
    :searching | :stopped(_) => 0
    :approaching | :aligning | :bridging | :coasting => limits.creep_speed
    :locked => control.locked_speed(@track else return 0, geometry, limits)
  }
}
