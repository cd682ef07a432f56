import ../signal/samples { blocks_per_second }

pub table Direction | sign: F64 {
  forward           | 1.0
  backward          | -1.0
}

// The steered wheel's angle in milliradians, short of a right angle. A positive angle turns the
// truck to the left when it drives forward.
pub type SteeringAngle = Int where -1570 <= it <= 1570

// What the truck's own sensors say that it did during a block.
pub data Motion {
  direction: Direction,  // For a standing truck, the way that it's about to go.
  speed: u16,            // In millimeters a second.
  steering: SteeringAngle,
}

pub fn Motion.micrometers(self) -> u32 { u32(@speed) * (1000 / blocks_per_second) }

// In millimeters. It's negative going backward.
pub fn Motion.travel(self) -> F64 { @direction.sign * F64(@micrometers()) / 1000.0 }
