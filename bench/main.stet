// Times the driver on an eight-hour shift's worth of samples.
import wireguide { Driver, block_size, sample_rate }
import wireguide/simulator { Truck, Wire, World }

const blocks_per_second = sample_rate / block_size
const shift_seconds = 8 * 3600

fn main() {
  wires = [Wire { frequency: 6250.0 }, Wire { frequency: 7000.0, strength: 12_000.0 }]
  var world = World(copy wires[..], Truck { y: 20.0, motor_whine: 3000.0, noise: 100.0 })
  one_second = List.filled_by(blocks_per_second, _ => world.sample())

  var driver = Driver(6250), locked = 0
  start = Clock.monotonic()
  for _ in 0..shift_seconds {
    for block in one_second {
      if driver.step(block, world.truck.motion).status is :locked { locked += 1 }
    }
  }

  elapsed = Clock.monotonic() - start
  blocks = shift_seconds * blocks_per_second
  Console.print("{blocks} blocks, {locked} of them locked, in {elapsed}")
  Console.print("{(elapsed.float_seconds() * 1e6 / F64(blocks)).to_fixed(2)} microseconds a block")
}
