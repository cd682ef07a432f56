fn angle(offset: F64, heading: F64, direction: Direction) -> Int {
  steering(Pose { offset, heading }, direction, Geometry {}, Limits {})
}

test angle {
  0.0, 0.0, :forward       => 0
  10.0, 0.0, :forward      => -16
  10.0, 0.0, :backward     => -16
  0.0, 10.0, :forward      => -32
  0.0, 10.0, :backward     => 32
  100.0, 100.0, :forward   => -300
  -100.0, 100.0, :backward => 300
}

fn speed(front: F64, rear: F64) -> u16 {
  locked_speed(Track { front, rear }, Geometry {}, Limits {})
}

test speed {
  0.0, 0.0     => 2500
  15.0, -15.0  => 2500
  37.5, 0.0    => 1500
  0.0, -37.5   => 1500
  60.0, 0.0    => 500
  150.0, 150.0 => 500
}

test "a shorter truck steers less, and one with narrower bars slows sooner" {
  geometry = Geometry { wheelbase: 800, coil_spacing: 50 }
  expect steering(Pose { offset: 10.0, heading: 0.0 }, :forward, geometry, Limits {}) == -8
  expect locked_speed(Track { front: 18.75, rear: 0.0 }, geometry, Limits {}) == 1500
}
