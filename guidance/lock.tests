import random
import ../signal/survey { Fix, Sighting }

fn wire(strength: F64) -> Sighting { :wire(Fix { offset: 0.0, strength }) }

fn gives(one: Sighting, other: Sighting, expected: Evidence) -> Bool {
  Evidence.of(Survey { front: one, rear: other }) == expected
    and Evidence.of(Survey { front: other, rear: one }) == expected
}

test "the bars agree only if both place a wire with the same current" {
  expect gives(wire(2000.0), wire(2500.0), :agreed)
  expect gives(wire(2000.0), wire(2501.0), :partial)
  expect gives(wire(2000.0), :distorted, :partial)
  expect gives(:distorted, :distorted, :lost)
  expect gives(wire(2000.0), each(:out_of_reach, :out_of_phase, :unheard(:weak)), :lost)
}

// Takes in a block that's 1 mm of travel. No strength is known, so a new wire's averages pass.
fn Lock.take_in(edit self, evidence: Evidence, lead: Lead = :placed, allows_lock: Bool = true) {
  survey = Survey { front: wire(2000.0), rear: wire(2000.0) }
  @update(Findings { survey, evidence, allows_lock, lead, micrometers: 1000 }, none)
}

test "the tenth lost block stops the truck, and the signal's return doesn't start it" {
  var lock = Lock(LockRules {})
  for _ in 0..10 { lock.take_in(:agreed) }
  for _ in 0..9 { lock.take_in(:lost) }
  expect lock.status is :coasting
  lock.take_in(:lost)
  expect lock.status is :stopped(:signal_lost)
  for _ in 0..100 { lock.take_in(:agreed) }
  expect lock.status is :stopped(:signal_lost)
}

// Works out the status from the whole history, with no counters. Each block is 1 mm of travel.
fn model_status(history: [Evidence], rules: LockRules) -> Status {
  var first_lock: Size? = none
  for size in 1..=history.size {
    so_far = history[..size]
    if first_lock is none and ends_in_run(so_far, rules.blocks_to_lock, seen => seen is :agreed) {
      first_lock = size
    }

    start = first_lock else continue
    if ends_in_net_loss(so_far[start..], 3 * rules.allowed_lost_blocks) {
      return :stopped(:signal_lost)
    }

    if ends_in_run(so_far, rules.allowed_lost_blocks, seen => seen is :lost) {
      return :stopped(:signal_lost)
    }

    if ends_in_run(so_far, rules.max_unlocked_travel + 1, seen => seen is not :agreed) {
      return :stopped(:unlocked_too_far)
    }
  }

  if first_lock is none { return :searching }
  match history[history.size - 1] {
    :agreed => :locked
    :partial => :bridging
    :lost => :coasting
  }
}

fn ends_in_run(history: [Evidence], size: Size, matches: fn(Evidence) -> Bool) -> Bool {
  history.size >= size and history.last_items(size).all(seen => matches(seen))
}

// In some stretch at the end, so many more blocks were lost than weren't.
fn ends_in_net_loss(history: [Evidence], loss: Int) -> Bool {
  for size in 1..=history.size {
    lost = history.last_items(size).count(seen => seen is :lost)
    if lost - (size - lost) >= loss { return true }
  }

  false
}

test "every history of seven blocks matches the model" {
  rules = LockRules {
    blocks_to_lock: each(1, 3),
    allowed_lost_blocks: each(1, 3),
    max_unlocked_travel: each(0, 4),
  }

  for number in 0..Int(3).pow(7) {
    var lock = Lock(rules), history = List<Evidence>()
    for place in 0..7 {
      evidence = Evidence.all[number / Int(3).pow(place) % 3]
      history.push(evidence)
      lock.take_in(evidence)
      expect lock.status == model_status(history, rules)
    }
  }
}

type Seen = (Evidence, Lead)

// The same for an entry, up to the block that ends it.
fn model_entry(history: [Seen], rules: LockRules) -> Status {
  var status: Status = :approaching, evidence = List<Evidence>(), losses = List<Evidence>()
  for at, (seen, lead) in history {
    is_lost = lead is :faulty or status is :aligning and lead is :unplaced
    losses.push(if is_lost { :lost } else { :agreed })
    evidence.push(seen)
    if ends_in_run(evidence, rules.blocks_to_lock, each => each is :agreed) { return :locked }
    if ends_in_run(losses, rules.allowed_lost_blocks, each => each is :lost) {
      return :stopped(:signal_lost)
    }

    if at + 1 > rules.max_entry_travel { return :stopped(:entry_too_far) }
    latest = history[..at + 1].last_items(rules.blocks_to_lock)
    if lead is :fit(_) and latest.count(each => each.1 == lead) == rules.blocks_to_lock {
      status = :aligning
    }
  }

  status
}

const kinds_of_block: [Seen; 7] = [
  (:agreed, :fit(:forward)),
  (:agreed, :placed),
  (:partial, :fit(:forward)),
  (:lost, :fit(:backward)),
  (:lost, :placed),
  (:partial, :unplaced),
  (:lost, :faulty),
]

test "every entry of five blocks matches the model" {
  rules = LockRules {
    blocks_to_lock: each(1, 2, 3),
    allowed_lost_blocks: each(1, 2),
    max_unlocked_travel: 0,
    max_entry_travel: each(2, 4),
  }

  for number in 0..Int(7).pow(5) {
    var lock = Lock(rules), history = List<Seen>()
    lock.approach()
    for place in 0..5 {
      (evidence, lead) = kinds_of_block[number / Int(7).pow(place) % 7]
      history.push((evidence, lead))
      lock.take_in(evidence, lead)
      expect lock.status == model_entry(history, rules)
      if not lock.status.is_entering() { break }
    }
  }
}

// What can happen to a truck that's under way. The bars agree in both `agreed` and `refused`
// blocks, but a refused one doesn't allow a lock.
type Event = agreed | refused | partial | lost | change_wire

fn Lock.undergo(edit self, event: Event) {
  match event {
    :agreed | :refused => @take_in(:agreed, allows_lock: event is :agreed)
    :partial => @take_in(:partial)
    :lost => @take_in(:lost)
    :change_wire => @change_wire()
  }
}

// What the blocks count as. After a change of wire, all are lost until one gives a lock.
fn model_evidence(events: [Event]) -> List<Evidence> {
  var history = List<Evidence>()
  for at, event in events {
    latest = events[..at].last_where(earlier => earlier is :agreed | :change_wire)
    is_changing = latest is some(earlier) and earlier is :change_wire
    match event {
      :change_wire => {}
      :agreed => history.push(:agreed)
      :refused | :partial if not is_changing => history.push(:partial)
      else => history.push(:lost)
    }
  }

  history
}

test "every six blocks and changes of wire after a lock match the model" {
  rules = LockRules {
    blocks_to_lock: 2,
    allowed_lost_blocks: each(1, 3),
    max_unlocked_travel: each(0, 2, 4),
  }

  for number in 0..Int(5).pow(6) {
    var lock = Lock(rules), events: List<Event> = [:agreed, :agreed]
    for _ in events { lock.take_in(:agreed) }
    for place in 0..6 {
      event = Event.all[number / Int(5).pow(place) % 5]
      events.push(event)
      lock.undergo(event)
      expected = model_status(model_evidence(events), rules)
      is_coasting = event is :change_wire and expected is not :stopped(_)
      expect lock.status == if is_coasting { :coasting } else { expected }
    }
  }
}

test "dropouts that are each too short for a stop add up as in the model" (seed: u32) {
  var rng = random.new(seed), events: List<Event> = [:agreed]
  rules = LockRules { blocks_to_lock: 1, allowed_lost_blocks: u32(3 + rng.below(6)) }
  while events.size < 100 {
    if rng.below(2) == 0 { events.push(:change_wire) }
    events.grow_by(Int(rules.allowed_lost_blocks) - 1 - rng.below(2), :lost)
    events.push(:agreed)
    if rng.below(4) == 0 { events.grow_by(rng.below(8), Event.all[rng.below(3)]) }
  }

  var lock = Lock(rules)
  for at, event in events {
    lock.undergo(event)
    if event is not :change_wire {
      expect lock.status == model_status(model_evidence(events[..at + 1]), rules)
    }
  }
}
