// Drives a worn forklift down a bad aisle, and prints what the driver makes of it.
import wireguide { Command, Driver, Sighting }
import wireguide/simulator { Steel, Truck, Wire, World }

const wire_break = 20_000.0

fn bad_aisle() -> World {
  truck = Truck {
    y: 40.0,
    front_gains: [0.7, 1.1, 1.4],
    rear_gains: [1.3, 0.8, 0.9],
    motor_whine: 3000.0,
    noise: 100.0,
  }

  guide = Wire { frequency: 6250.0 }
  neighbor = Wire { frequency: 7000.0, y: -40.0, strength: 12_000.0 }
  var world = World([guide, neighbor], truck)
  world.steel.push(Steel { x: 12_000.0, y: 100.0, eddy_share: 0.5, magnetic_share: -0.6 })
  world
}

fn main() {
  Console.print("Following 6250 Hz (|). 7000 Hz (:) is six times as strong. O is the truck.")
  Console.print("There's a steel plate at 12 m, and the wire breaks when the truck is at 20 m.\n")
  Console.print("     m  offset mm  steer mrad  limit mm/s")

  var world = bad_aisle(), driver = Driver(6250)
  for block in 0..2000 {
    status_before = driver.status()
    command = driver.step(world.sample(), world.truck.motion)
    world.truck.drive(:forward, command.speed_limit, command.steering)
    if world.truck.x > wire_break { world.wires[0].strength = 0.0 }

    has_halted = command.status is :stopped(_) and world.truck.motion.speed == 0
    if block % 100 == 0 or command.status != status_before or has_halted {
      Console.print(row(world.truck, command))
    }

    if has_halted { break }
  }
}

fn row(truck: Truck, command: Command) -> Text {
  [
    (truck.x / 1000.0).to_fixed(1).pad_start(6),
    truck.y.to_fixed(1).pad_start(9),
    "{command.steering}".pad_start(10),
    "{command.speed_limit}".pad_start(10),
    floor_plan(truck.y),
    "{command.status}{trouble("front", command.survey.front)}{trouble("rear", command.survey.rear)}",
  ].join("  ")
}

// Each character is 10 mm.
fn floor_plan(offset: F64) -> Text {
  floor = "       |   :"
  column = (7.0 - offset / 10.0).round().to_int_clamped(0, floor.size - 1)
  "{floor[..column]}O{floor[column + 1..]}"
}

fn trouble(bar: Str, sighting: Sighting) -> Text {
  match sighting {
    :wire(_) => ""
    :unheard(fault) => ", {bar} {fault}"
    :distorted | :out_of_reach | :out_of_phase => ", {bar} {sighting}"
  }
}
