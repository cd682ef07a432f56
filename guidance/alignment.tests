import ../simulator { Truck }

// What the leading bar would report, measured along the bar.
fn reported_offset(truck: Truck) -> F64 {
  (_, y) = truck.point(leading_bar(truck.motion.direction, truck.geometry))
  y / (truck.heading / 1000.0).cos()
}

fn drive_block(edit alignment: Alignment, edit truck: Truck, steering: Int) {
  truck.drive(truck.motion.direction, truck.motion.speed, steering)
  alignment.advance(truck.motion, truck.geometry)
  alignment = alignment.corrected(reported_offset(truck), truck.motion.direction, truck.geometry)
}

test "one bar gives the heading within 100 mm, at any speed and however the truck is steered" {
  speed = each(20, 100, 500)
  motion = Motion { direction: each(Direction.all), speed: u16(speed), steering: 0 }
  geometry = each(Geometry {}, Geometry { wheelbase: 1200, front_bar: 100, rear_bar: -1100 })
  steering = each(-300, 0, 300)
  var truck = Truck { geometry, motion, heading: each(-300.0, 0.0, 200.0) }
  truck.y = -truck.point(leading_bar(motion.direction, geometry)).1
  var alignment = Alignment.of_fix(0.0, motion.direction, geometry)
  for _ in 0..10_000 / speed { drive_block(edit alignment, edit truck, steering) }

  pose = alignment.track.pose(geometry)
  expect (pose.heading - truck.heading).abs() < 5.0 and (pose.offset - truck.y).abs() < 6.0
}

test "a standing truck's fixes move its offset, and not its heading" {
  direction = each(Direction.all)
  var alignment = Alignment.of_fix(0.0, direction, Geometry {})
  for _ in 0..50 {
    alignment.advance(Motion { direction, speed: 0, steering: 0 }, Geometry {})
    alignment = alignment.corrected(10.0, direction, Geometry {})
  }

  pose = alignment.track.pose(Geometry {})
  expect (pose.offset - 10.0).abs() < 0.1 and pose.heading.abs() < 0.1
}

test "a heading from both bars isn't upset by one poor fix" {
  var alignment = Alignment.of_track(Track { front: 0.0, rear: 80.0 }, Geometry {})
  alignment.advance(Motion { direction: :forward, speed: 500, steering: 0 }, Geometry {})
  alignment = alignment.corrected(5.0, :forward, Geometry {})
  expect (alignment.track.pose(Geometry {}).heading + 50.0).abs() < 2.0
}
