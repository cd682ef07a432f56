// What a caller says about its truck. Lengths are in millimeters.

pub type Length = u32 where it > 0

// Positions along the truck are measured forward from the axle that doesn't steer.
pub data Geometry {
  wheelbase: Length = 1600,
  front_bar: i32 = 1200,
  rear_bar: i32 = -400,
  coil_spacing: Length = 100,
  coil_height: Length = 80,  // Above the wire, and not above the floor.
} where rear_bar < front_bar

// A tone's amplitude, in ADC counts.
pub type Amplitude = i16 where it > 0
