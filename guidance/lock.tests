import ../signal/survey { Fix, Sighting }

fn wire(strength: F64) -> Sighting { :wire(Fix { offset: 0.0, strength }) }

fn gives(one: Sighting, other: Sighting, expected: Evidence) -> Bool {
  Evidence.of(Survey { front: one, rear: other }) == expected
    and Evidence.of(Survey { front: other, rear: one }) == expected
}

test "the bars agree only if both place a wire with the same current" {
  expect gives(wire(2000.0), wire(2500.0), :agreed)
  expect gives(wire(2000.0), wire(2501.0), :partial)
  expect gives(wire(2000.0), :distorted, :partial)
  expect gives(:distorted, :distorted, :lost)
  expect gives(wire(2000.0), each(:out_of_reach, :out_of_phase, :unheard(:weak)), :lost)
}

test "the tenth lost block stops the truck, and the signal's return doesn't start it" {
  var lock = Lock(LockRules {})
  for _ in 0..10 { lock.update(:agreed, true, :placed, 0) }
  for _ in 0..9 { lock.update(:lost, true, :placed, 0) }
  expect lock.status is :coasting
  lock.update(:lost, true, :placed, 0)
  expect lock.status is :stopped(:signal_lost)
  for _ in 0..100 { lock.update(:agreed, true, :placed, 0) }
  expect lock.status is :stopped(:signal_lost)
}

// Works out the status from the whole history, with no counters. Each block is 1 mm of travel.
fn model_status(history: [Evidence], rules: LockRules) -> Status {
  var has_locked = false
  for size in 1..=history.size {
    so_far = history[..size]
    if ends_in_run(so_far, rules.blocks_to_lock, seen => seen is :agreed) { has_locked = true }
    if not has_locked { continue }
    if ends_in_run(so_far, rules.allowed_lost_blocks, seen => seen is :lost) {
      return :stopped(:signal_lost)
    }

    if ends_in_run(so_far, rules.max_unlocked_travel + 1, seen => seen is not :agreed) {
      return :stopped(:unlocked_too_far)
    }
  }

  if not has_locked { return :searching }
  match history[history.size - 1] {
    :agreed => :locked
    :partial => :bridging
    :lost => :coasting
  }
}

fn ends_in_run(history: [Evidence], size: Size, matches: fn(Evidence) -> Bool) -> Bool {
  history.size >= size and history.last_items(size).all(seen => matches(seen))
}

test "every history of seven blocks matches the model" {
  rules = LockRules {
    blocks_to_lock: each(1, 3),
    allowed_lost_blocks: each(1, 3),
    max_unlocked_travel: each(0, 4),
  }

  for number in 0..Int(3).pow(7) {
    var lock = Lock(rules), history = List<Evidence>()
    for place in 0..7 {
      evidence = Evidence.all[number / Int(3).pow(place) % 3]
      history.push(evidence)
      lock.update(evidence, true, :placed, 1000)
      expect lock.status == model_status(history, rules)
    }
  }
}
