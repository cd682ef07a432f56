// A frozen ADC, or a buffer that isn't refilled, hands in samples that the driver has had before.
import wireguide { Block, Command, Config, LockRules, Sighting }
import wireguide/simulator { Wire }
import ../signal/samples { BarSamples }
import ./rig { Rig, guide, stops_on_tenth }

// Drives on, locked, for as many blocks as the driver remembers, and returns them.
fn record_eight(edit rig: Rig) -> List<Block> {
  List.filled_by(8, _ => {
    block = rig.world.sample()
    expect rig.step_with(block).status is :locked
    block
  })
}

test "the tenth block stops a truck whose front bar has frozen" {
  var rig = Rig.at_full_speed([Wire { frequency: 7000.0 }], selected: 7000)
  blocks = record_eight(edit rig)
  var commands = List<Command>()
  for _ in 0..10 {
    commands.push(rig.step_with(Block { ..rig.world.sample(), front: blocks[7].front }))
  }

  expect stops_on_tenth(commands)
  expect commands.all(command => command.survey.front is :unheard(:stale))
  expect commands.all(command => command.survey.rear is :wire(_))
}

test "the tenth block stops a truck whose last few blocks come round again" {
  var rig = Rig.at_full_speed([guide])
  blocks = record_eight(edit rig)
  cycle = blocks.last_items(each(2, 8))
  expect stops_on_tenth(List.filled_by(10, at => rig.step_with(cycle[at % cycle.size])))
}

test "the tenth block stops a truck with one frozen coil" {
  var rig = Rig.at_full_speed([guide])
  blocks = record_eight(edit rig)
  commands = List.filled_by(10, _ => {
    var block = rig.world.sample()
    block.rear[0] = blocks[7].rear[0]
    rig.step_with(block)
  })

  expect stops_on_tenth(commands)
}

test "one repeated block is ridden out" {
  var rig = Rig.at_full_speed([guide])
  blocks = record_eight(edit rig)
  expect rig.step_with(blocks[7]).status is :coasting
  expect rig.step().status is :locked
}

test "a cycle of nine blocks isn't noticed" {
  var rig = Rig([guide])
  cycle = List.filled_by(9, _ => rig.world.sample())
  for at in 0..30 {
    survey = rig.driver.step(cycle[at % 9], rig.world.truck.motion).survey
    expect survey.front is :wire(_) and survey.rear is :wire(_)
  }
}

test "a block is still stale after a stop, twenty missing blocks and a resume" {
  var rig = Rig([guide], config: Config { lock: LockRules { blocks_to_lock: 1 } })
  block = rig.world.sample()
  expect rig.step_with(block).status is :locked
  expect stops_on_tenth(List.filled_by(10, _ => rig.step_with(block)))
  for _ in 0..20 { _ = rig.driver.step_without_samples(rig.world.truck.motion) }
  rig.driver.resume()
  command = rig.step_with(block)
  expect command.status is :searching and command.speed_limit == 0
  expect command.survey.front is :unheard(:stale) and command.survey.rear is :unheard(:stale)
  expect rig.step().status is :locked
}

test "one good block is enough for a lock only if the check is off" {
  var trusting = Rig([guide], config: Config { refuse_stale_samples: false }), wary = Rig([guide])
  block = trusting.world.sample()
  for _ in 0..9 { expect trusting.step_with(block).status is :searching }
  expect trusting.step_with(block).status is :locked
  for _ in 0..100 { expect wary.step_with(block).status is :searching }
}

test "a coil that's stuck at zero or at the ADC's limit keeps its own reason" {
  var rig = Rig([guide], config: Config { refuse_stale_samples: each(true, false) })
  for _ in 0..20 {
    var block = rig.world.sample()
    block.front[1] = [0; 480]
    block.rear[2] = [32_767; 480]
    survey = rig.step_with(block).survey
    expect survey.front is :unheard(:bad_coil) and survey.rear is :unheard(:clipped)
  }
}

type SampleNumber = Int where 0 <= it < 480

// One coil's samples from so many blocks ago, perhaps with one of them a count out.
data Replay {
  is_front: Bool,
  coil: Int where 0 <= it < 3,
  age: Int where 1 <= it <= 12,
  changed: SampleNumber?,
}

type Event = block(List<Replay>) | no_block | resume | select_other

fn Replay.apply(self, edit block: Block, handed_in: [Block]) {
  earlier = handed_in[handed_in.size - @age]
  edit bar = if @is_front { block.front } else { block.rear }
  bar[@coil] = if @is_front { earlier.front[@coil] } else { earlier.rear[@coil] }
  if @changed is some(at) { bar[@coil][at] += 1 }
}

// Expects a bar to have no signal if it has a stale coil, and otherwise to report the wire. Returns
// whether it has one.
fn check_bar(sighting: Sighting, bar: BarSamples, earlier: [BarSamples]) -> Bool {
  is_stale = earlier.last_items(8).any(other => [0, 1, 2].any(coil => other[coil] == bar[coil]))
  expect if is_stale { sighting is :unheard(:stale) } else { sighting is :wire(_) }
  is_stale
}

test "whichever coils repeat, and whatever comes between, only fresh samples are driven on" (
  events: List<Event>,
) {
  config = Config { lock: LockRules { blocks_to_lock: 1, allowed_lost_blocks: 3 } }

  // These have whole cycles in a block, so an old coil that isn't stale is in phase with fresh
  // ones.
  var rig =
    Rig([Wire { frequency: 6200.0 }, Wire { frequency: 7000.0 }], config: config, selected: 6200)
  standing = rig.world.truck.motion
  var handed_in = List.filled_by(12, _ => rig.world.sample()), stale_in_a_row = 0
  for block in handed_in { _ = rig.driver.step(block, standing) }
  for event in events {
    match event {
      :no_block => _ = rig.driver.step_without_samples(standing)
      :resume => rig.driver.resume()
      :select_other => rig.driver.select(if rig.driver.frequency() == 6200 { 7000 } else { 6200 })
      :block(replays) => {
        var block = rig.world.sample()
        for replay in replays { replay.apply(edit block, handed_in) }
        command = rig.driver.step(block, standing)
        front = check_bar(command.survey.front, block.front, handed_in.map(each => each.front))
        rear = check_bar(command.survey.rear, block.rear, handed_in.map(each => each.rear))
        stale_in_a_row = if front or rear { stale_in_a_row + 1 } else { 0 }
        if stale_in_a_row > 0 { expect command.status is not :locked }
        if stale_in_a_row >= 3 { expect command.speed_limit == 0 }
        handed_in.push(block)
      }
    }
  }
}
