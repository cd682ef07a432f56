import ../simulator { Truck }

const standing = Motion { direction: :forward, speed: 0, steering: 0 }

fn wire_at(offset: F64) -> Sighting { :wire(Fix { offset, strength: 2000.0 }) }

// Moves the track on by a block, as the driver does, and returns what it believed of the survey.
fn Track.update(edit self, survey: Survey, motion: Motion, geometry: Geometry) -> Survey {
  predicted = @predict(motion, geometry)
  believed = predicted.screen(survey)
  self = predicted.corrected(believed, motion.direction)
  believed
}

test "the bars' offsets give the axle's offset and the heading" {
  pose = Track { front: 70.0, rear: -10.0 }.pose(Geometry {})
  expect (pose.offset - 9.99).abs() < 0.01 and (pose.heading - 49.96).abs() < 0.01
}

test "a track starts only from two fixes" {
  both = Survey { front: wire_at(1.0), rear: wire_at(2.0) }
  expect Track.start(both) == Track { front: 1.0, rear: 2.0 }
  expect Track.start(Survey { ..both, rear: :distorted }) is none
}

test "a near fix corrects the track, and a jump is refused" {
  var track = Track { front: 0.0, rear: 0.0 }
  seen = track.update(Survey { front: wire_at(8.0), rear: wire_at(16.0) }, standing, Geometry {})
  expect seen == Survey { front: wire_at(8.0), rear: :distorted }
  expect track == Track { front: 1.0, rear: 0.0 }
}

test "the trailing end's fix doesn't move the track unless the leading end has one" {
  var track = Track { front: 0.0, rear: 0.0 }
  rear_only = Survey { front: :distorted, rear: wire_at(8.0) }
  expect track.update(rear_only, standing, Geometry {}) == rear_only
  expect track == Track { front: 0.0, rear: 0.0 }
  _ = track.update(rear_only, Motion { ..standing, direction: :backward }, Geometry {})
  expect track == Track { front: 0.0, rear: 1.0 }
}

test "a fix is believed up to 15 mm to either side of the track" {
  side = each(-1.0, 1.0)
  var track = Track { front: 40.0, rear: -40.0 }
  survey = Survey { front: wire_at(40.0 + side * 15.1), rear: wire_at(-40.0 + side * 15.0) }
  expect track.update(survey, standing, Geometry {}) == Survey { ..survey, front: :distorted }
}

test "with no fixes, the wheels carry the track along" {
  motion = Motion { direction: each(:forward, :backward), speed: 1000, steering: each(-50, 50) }
  geometry = each(Geometry {}, Geometry { wheelbase: 1200, front_bar: 100, rear_bar: -1100 })
  var truck = Truck { geometry, motion }, track = Track { front: 0.0, rear: 0.0 }
  for _ in 0..100 {
    truck.drive(motion.direction, motion.speed, motion.steering)
    _ = track.update(Survey { front: :distorted, rear: :distorted }, motion, truck.geometry)
  }

  pose = track.pose(truck.geometry)
  expect truck.y.abs() > 15.0
  expect (pose.offset - truck.y).abs() < 0.1 and (pose.heading - truck.heading).abs() < 0.1
}
