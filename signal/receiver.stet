// Balances the gains of one bar's coils, and decides whether they hear the selected frequency.
import ../config { Amplitude }
import ./detector { Reading }
import ./phasor { Phasor }

// Why a bar has no signal.
pub type Fault =
  | no_samples    // The block never arrived.
  | clipped       // A sample was at the ADC's limit.
  | bad_coil      // A coil's pilot tone was under half or over twice its nominal level.
  | stale         // A coil's samples were the same as in one of the eight blocks before.
  | weak          // There's too little at the selected frequency.
  | interference  // What's there is noise, or a tone at some other frequency.

// The selected tone at each coil, as if all three had the nominal gain.
pub type Field = [Phasor; 3]

pub type Reception = heard(Field) | unheard(Fault)

pub type Receiver {
  pub readonly pilot_level: Amplitude,
  pub readonly min_signal: Amplitude,
  gains: [F64; 3]? = none,
}

// Gains drift over minutes as the coils chill, so the pilot tone can be averaged for some blocks.
const gain_smoothing = 1.0 / 16.0

// In Hz. This leaves room for noise, and for a line driver that's 10 Hz out.
const max_detuning = 25.0

// In Hz squared. It refuses a pair of tones that are 50 Hz to either side.
const max_spread = 45.0 * 45.0

// Rounding in the reference waves lets up to 11 counts of a full-scale tone at any frequency into a
// coil's reading, which comes to 38 over three coils of half gain. So anything fainter than this
// may be another wire, however low `min_signal` is.
const leakage_floor = 50

pub fn Receiver.new(pilot_level: Amplitude, min_signal: Amplitude) -> Receiver {
  Receiver { pilot_level, min_signal }
}

// The power in a field's first so many coils.
spec fn total_power(field: Field, coils: Int) -> F64 {
  if 0 < coils <= 3 { total_power(field, coils - 1) + field[coils - 1].power() } else { 0.0 }
}

pub fn Receiver.receive(edit self, coils: [Reading; 3], is_stale: Bool) -> Reception {
  spec is_clipped = any coil in coils { coil.is_clipped }
  spec has_good_coils = every coil in coils {
    0.5 <= coil.pilot.amplitude() / F64(old @pilot_level) <= 2.0
  }

  claim (result is :unheard(:clipped)) == is_clipped
  claim (result is :unheard(:bad_coil)) == (not is_clipped and not has_good_coils)
  claim (result is :unheard(:stale)) == (not is_clipped and has_good_coils and is_stale)
  claim if result is :heard(heard) { total_power(heard, 3) >= F64(@min_signal) * F64(@min_signal) }

  if coils.any(coil => coil.is_clipped) { return :unheard(:clipped) }
  measured = @measure_gains(coils) else return :unheard(:bad_coil)
  if is_stale { return :unheard(:stale) }
  gains = @average_gains(measured)

  var field = [Phasor { re: 0.0, im: 0.0 }; 3]
  var power = 0.0, detuning_power = 0.0, spread_power = 0.0
  for at, coil in coils {
    invariant identical(power, total_power(field, at))

    correction = 1.0 / gains[at]
    field[at] = coil.wire * correction
    power += field[at].power()
    detuning_power += (coil.detuning * correction).power()
    spread_power += (coil.spread * correction).power()
  }

  least = F64(max(@min_signal, leakage_floor))
  if not (power >= least * least) { return :unheard(:weak) }
  if detuning_power > power * max_detuning * max_detuning { return :unheard(:interference) }
  if spread_power > power * max_spread * max_spread { return :unheard(:interference) }
  :heard(field)
}

// Returns each coil's gain in this block, or none if a coil is bad.
fn Receiver.measure_gains(self, coils: [Reading; 3]) -> [F64; 3]? {
  var gains = [0.0; 3]
  for at, coil in coils {
    gains[at] = coil.pilot.amplitude() / F64(@pilot_level)
    if not (0.5 <= gains[at] <= 2.0) { return none }
  }

  gains
}

// Takes a block's gains into the average, and returns that.
fn Receiver.average_gains(edit self, measured: [F64; 3]) -> [F64; 3] {
  var gains = @gains else measured
  for at in 0..3 { gains[at] += (measured[at] - gains[at]) * gain_smoothing }
  @gains = gains
  gains
}
