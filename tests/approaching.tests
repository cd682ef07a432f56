// The first part of an entry, in which the operator steers, and the ways that it ends.
import wireguide { Command, Config, LockRules, Motion }
import wireguide/simulator { Wire }
import ./rig { Rig, guide, stands }

const creeping = Motion { direction: :forward, speed: 500, steering: 0 }

fn approaches(command: Command) -> Bool {
  command.status is :approaching and command.speed_limit == 500 and command.steering == 0
}

// Takes a block in which the wheels report this motion, though the truck stays where it is.
fn report(edit rig: Rig, moved: Motion) -> Command { rig.driver.step(rig.world.sample(), moved) }

test "a truck that's away from the wire only moves once an entry is asked for" {
  var rig = Rig.at_angle([guide], 600.0, 300.0)
  expect rig.run(600).all(stands) and rig.world.truck.x == 0.0
  rig.driver.approach()
  expect rig.run(60).all(command => approaches(command) and command.pose is none)
  expect rig.world.truck.motion.speed == 500
}

test "a truck that's straight on the wire locks on the tenth block after the call" {
  var rig = Rig([guide])
  expect rig.run(each(0, 9)).all(stands)
  rig.driver.approach()
  expect rig.run(9).all(command => approaches(command) and command.pose is not none)
  expect rig.step().status is :locked

  var untouched = copy rig
  rig.driver.approach()
  expect rig.driver.status() is :locked and rig.run(20) == untouched.run(20)
}

test "an entry ends after 10 m in both directions, and only a new one gives more" {
  var rig = Rig([])
  for _ in 0..2 {
    rig.driver.approach()
    for block in 0..2000 {
      if block == 1500 { rig.driver.approach() }
      moved = Motion { ..creeping, direction: if block < 1000 { :forward } else { :backward } }
      expect approaches(report(edit rig, moved))
    }

    command = report(edit rig, Motion { ..creeping, direction: :backward })
    expect command.status is :stopped(:entry_too_far) and command.speed_limit == 0
    rig.driver.approach()
    expect rig.step().status is :stopped(:entry_too_far)
    rig.driver.resume()
    expect rig.run(20).all(stands)
  }
}

test "the block that passes the entry's distance can still lock, or stop for a lost signal" {
  var rig = Rig([guide], config: Config { lock: LockRules { max_entry_travel: 45 } })
  rig.driver.approach()
  var deaf = copy rig.driver
  for _ in 0..9 {
    expect approaches(report(edit rig, creeping))
    expect approaches(deaf.step_without_samples(creeping))
  }

  expect deaf.step_without_samples(creeping).status is :stopped(:signal_lost)
  expect report(edit rig, creeping).status is :locked

  // The entry's travel doesn't count toward the meter that's allowed after a lock.
  expect rig.driver.step_without_samples(creeping).status is :coasting
}

type Trouble = no_block | repeated_block | clipped_front | dead_rear_coil

test "ten lost blocks in a row stop an approach, and nine don't" {
  trouble = each(Trouble.all)
  var rig = Rig.at_angle([guide], 600.0, 300.0)
  rig.driver.approach()
  for lost_blocks in [9, 10] {
    last = rig.world.sample()
    expect approaches(rig.step_with(last))
    for count in 1..=lost_blocks {
      var block = rig.world.sample()
      match trouble {
        :no_block => {}
        :repeated_block => block = copy last
        :clipped_front => block.front[0][7] = 32_767
        :dead_rear_coil => block.rear[1] = [i16(count); 480]
      }

      command = if trouble is :no_block {
        rig.driver.step_without_samples(rig.world.truck.motion)
      } else {
        rig.step_with(block)
      }

      expect if count < 10 { approaches(command) } else { command.status is :stopped(:signal_lost) }
    }
  }
}

test "a wire at a nearby frequency is neither the selected one nor a lost signal" {
  var rig = Rig([Wire { frequency: 6300.0, strength: 8000.0 }])
  rig.driver.approach()
  expect rig.run(100)
    .all(command => approaches(command) and command.survey.front is :unheard(:interference))
}

test "selecting another frequency ends an approach" {
  var rig = Rig([])
  rig.driver.approach()
  rig.driver.select(6250)
  rig.driver.resume()
  expect approaches(rig.step())
  rig.driver.select(7000)
  expect rig.run(20).all(stands)
}

test "a truck that's driven too fast crosses the wire, and is stopped for the entry's distance" {
  var rig = Rig.at_angle([guide], 1000.0, 200.0)
  rig.driver.approach()
  for _ in 0..1100 {
    command = report(edit rig, rig.world.truck.motion)
    if not approaches(command) { break }
    rig.world.truck.drive(:forward, 1000, 0)
  }

  expect rig.driver.status() is :stopped(:entry_too_far) and rig.world.truck.y < -500.0
}
