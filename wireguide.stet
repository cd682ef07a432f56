// Steers a forklift along a signal wire in the floor.

pub module

import ./config
import ./guidance/motion
import ./signal/samples

pub type Length = config.Length
pub type Geometry = config.Geometry
pub type Block = samples.Block
pub type Frequency = samples.Frequency
pub type Motion = motion.Motion
pub type Direction = motion.Direction
pub type SteeringAngle = motion.SteeringAngle

pub const sample_rate = samples.sample_rate
pub const block_size = samples.block_size
pub const pilot_frequency = samples.pilot_frequency
