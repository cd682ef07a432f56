// What the truck's hardware delivers.
//
// The truck has two sensor bars, one at each end. A bar lies across the truck and holds three
// evenly spaced coils, each of which picks up the sideways part of the field.

pub const sample_rate = 48_000
pub const block_size = 480
pub const blocks_per_second = sample_rate / block_size

// A test winding feeds this tone equally into every coil, so that their gains can be compared.
pub const pilot_frequency = 21_000

// A wire's frequency in Hz. The range keeps it clear of mains hum and of the pilot tone.
pub type Frequency = Int where 500 <= it <= 20_000

pub type CoilSamples = [i16; block_size]

// The left, center and right coils. Every array of three in this package is in that order.
pub type BarSamples = [CoilSamples; 3]

// The same 10 ms of all six coils.
pub data Block { front: BarSamples, rear: BarSamples }
