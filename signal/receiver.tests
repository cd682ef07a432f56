import ../simulator { Truck, Wire, World }
import ./detector { Detector }

const guide = Wire { frequency: 6250.0 }
const tuned = Detector(6250)

fn listen(edit receiver: Receiver, edit world: World) -> Reception {
  receiver.receive(tuned.measure_bar(world.sample().front), is_stale: false)
}

fn first_reception(wires: [Wire], truck: Truck = Truck {}) -> Reception {
  var receiver = Receiver(2000, 200), world = World(copy wires, truck)
  listen(edit receiver, edit world)
}

fn is_centered(reception: Reception) -> Bool {
  :heard(field) = reception else return false
  [0, 1, 2].all(at => (field[at].amplitude() / [780.5, 2000.0, 780.5][at] - 1.0).abs() < 0.005)
}

type GainPercent = Int where 51 <= it <= 199

test "unequal coils are balanced from the first block" (percents: [GainPercent; 3]) {
  var truck = Truck {}
  for at, percent in percents { truck.front_gains[at] = F64(percent) / 100.0 }
  expect is_centered(first_reception([guide], truck))
}

test "the balance follows a coil that drifts by 2% a second" {
  var receiver = Receiver(2000, 200), world = World([guide])
  for _ in 0..500 {
    world.truck.front_gains[0] += 0.0002
    expect is_centered(listen(edit receiver, edit world))
  }
}

test "a bad coil is reported, and doesn't spoil the balance" {
  var receiver = Receiver(2000, 200), world = World([guide])
  expect is_centered(listen(edit receiver, edit world))
  world.truck.front_gains[each(0..3)] = each(0.0, 0.49, 2.01)
  expect listen(edit receiver, edit world) is :unheard(:bad_coil)
  world.truck.front_gains = [1.0; 3]
  expect is_centered(listen(edit receiver, edit world))
}

test "stale samples are reported, and don't spoil the balance" {
  var receiver = Receiver(2000, 200), world = World([guide])
  expect is_centered(listen(edit receiver, edit world))
  var other = World(if each(true, false) { [guide] } else { [] }, Truck { front_gains: [1.9; 3] })
  expect receiver.receive(tuned.measure_bar(other.sample().front), is_stale: true)
    is :unheard(:stale)
  expect is_centered(listen(edit receiver, edit world))
}

test "clipped and weak signals aren't heard" {
  expect first_reception([Wire { ..guide, strength: 40_000.0 }]) is :unheard(:clipped)
  expect first_reception([Wire { ..guide, strength: 150.0 }]) is :unheard(:weak)
  expect first_reception([Wire { ..guide, strength: 200.0 }]) is :heard(_)
  expect first_reception([]) is :unheard(:weak)
}

test "a line driver may be 10 Hz out" {
  expect is_centered(first_reception([Wire { frequency: each(6240.0, 6260.0) }]))
}

test "a neighbor that's 400 Hz away and ten times as strong is separated" {
  neighbor = Wire { frequency: each(5850.0, 6650.0), y: 100.0, strength: 20_000.0 }
  expect is_centered(first_reception([guide, neighbor]))
}

test "a wire that's 30 Hz or more off frequency is never heard, whatever its strength" {
  strength = each(300.0, 3000.0, 30_000.0)
  side = each(-1, 1)
  for distance in 30..=600 by 10 {
    wire = Wire { frequency: F64(6250 + side * distance), strength }
    expect first_reception([wire]) is :unheard(:weak | :interference)
  }
}

test "the coils' gains don't change which frequencies are heard" {
  truck = Truck { front_gains: [each(0.51, 1.0, 1.99); 3] }
  side = each(-1.0, 1.0)
  expect first_reception([Wire { frequency: 6250.0 + side * 20.0 }], truck) is :heard(_)
  expect first_reception([Wire { frequency: 6250.0 + side * 30.0 }], truck)
    is :unheard(:interference)
}

test "a pair of wires that's 50 Hz or more to either side is never heard, in any phase" {
  truck = Truck { front_gains: [each(0.51, 1.0, 1.99); 3] }
  distance = each(50.0, 60.0, 100.0, 200.0)
  for phase in 0..6283 by 200 {
    below = Wire { frequency: 6250.0 - distance, strength: 5000.0 }
    above = Wire { ..below, frequency: 6250.0 + distance, phase: F64(phase) }
    expect first_reception([below, above], truck) is :unheard(:weak | :interference)
  }
}
