// What a caller says about its truck. Lengths are in millimeters.
import ./guidance/motion { SteeringAngle }

pub type Length = u32 where it > 0

// Positions along the truck are measured forward from the axle that doesn't steer.
pub data Geometry {
  wheelbase: Length = 1600,
  front_bar: i32 = 1200,
  rear_bar: i32 = -400,
  coil_spacing: Length = 100,
  coil_height: Length = 80,  // Above the wire, and not above the floor.
  // If the wire seems to be further than this from that height, the field counts as distorted.
  height_tolerance: Length = 8,
} where rear_bar < front_bar

// How far to either side of a bar's center the wire can be placed.
pub fn Geometry.reach(self) -> F64 { 1.5 * F64(@coil_spacing) }

// A tone's amplitude, in ADC counts.
pub type Amplitude = i16 where it > 0

// A wire's current, in the counts of a fix's `strength`. With weak coils it can be more than the
// ADC's limit.
pub type Strength = u32 where it > 0

pub type BlockCount = u32 where it > 0

pub data LockRules {
  blocks_to_lock: BlockCount = 10,  // The bars have to agree this many times in a row at first.
  allowed_lost_blocks: BlockCount = 10,  // The last of this many in a row commands a stop.
  max_unlocked_travel: u32 = 1000,  // How far the truck may go after the bars last agreed.
  max_entry_travel: u32 = 10_000,  // How far it may go in an entry, in both directions added up.
}

// A truck that's under way is also stopped once it has lost this many more blocks than it has kept.
// A wire of almost the selected frequency passes for it now and then, which ends each run of
// losses.
pub fn LockRules.tally_limit(self) -> Int { 3 * Int(@allowed_lost_blocks) }

// Speeds are in millimeters a second, and angles in milliradians.
pub data Limits {
  max_speed: u16 = 2500,
  creep_speed: u16 = 500,  // For when the truck is far from the wire, or isn't locked.
  max_steering: SteeringAngle = 300,
  // Sets how sharply the truck steers. An offset is 95% gone after five times this distance.
  response_distance: Length = 1000,
} where creep_speed <= max_speed and max_steering > 0

pub data Config {
  geometry: Geometry = Geometry {},
  lock: LockRules = LockRules {},
  limits: Limits = Limits {},
  pilot_level: Amplitude = 2000,  // The pilot tone in a coil of nominal gain.
  // The least root-sum-square of a bar's coils that counts as a wire. A value under 50 acts as 50,
  // since a strong wire at another frequency can leak nearly that much.
  min_signal: Amplitude = 200,
  // A coil that repeats its samples from any of the last eight blocks loses the block. Turn this
  // off only if your samples are computed and have no noise.
  refuse_stale_samples: Bool = true,
  // If this is given, a first lock needs both bars to find a strength within 10% of it, which keeps
  // the truck from starting on a rail, and any later lock needs 25%, which keeps it from following
  // a long strip. It applies to whichever wire is selected.
  wire_strength: Strength? = none,
}
