// Synchronous detection: a coil's samples are multiplied by reference waves and summed, which
// keeps a tone at the reference's frequency and cancels the others.
part detector_proofs

import math { tau }
import ./phasor { Phasor }
import ./samples { BarSamples, CoilSamples, Frequency, block_size, pilot_frequency, sample_rate }

// What one coil heard in one block. Amplitudes are in ADC counts.
pub data Reading {
  wire: Phasor,  // The tone at the selected frequency.
  // Whatever leaked into `wire` from nearby frequencies, times its distance in Hz. A tone that is
  // exactly on the selected frequency adds nothing to it.
  detuning: Phasor,
  // The same, times the distance squared. Tones on opposite sides can cancel in `detuning`, but
  // then they add up here.
  spread: Phasor,
  pilot: Phasor,
  is_clipped: Bool,
}

// Small enough that 60 products with a sample fit in an i32.
const reference_peak = 1023

type Level = i16 where -reference_peak <= it <= reference_peak
type Wave = [Level; block_size]
type Envelope = [F64; block_size]

// A cosine and a sine for each of a Reading's four phasors.
const wave_count = 8

type Waves = [Wave; wave_count]

pub type Detector { pub readonly frequency: Frequency, waves: Waves }

pub fn Detector.new(frequency: Frequency) -> Detector {
  claim result.frequency == frequency

  (wire_cos, wire_sin) = reference_waves(frequency, window)
  (detuning_cos, detuning_sin) = reference_waves(frequency, window_slope)
  (spread_cos, spread_sin) = reference_waves(frequency, half_window_bend)
  (pilot_cos, pilot_sin) = reference_waves(pilot_frequency, window)
  waves = [
    wire_cos,
    wire_sin,
    detuning_cos,
    detuning_sin,
    spread_cos,
    spread_sin,
    pilot_cos,
    pilot_sin,
  ]
  Detector { frequency, waves }
}

pub fn Detector.measure_bar(self, bar: BarSamples) -> [Reading; 3] {
  [@measure(bar[0]), @measure(bar[1]), @measure(bar[2])]
}

pub fn Detector.measure(self, coil: CoilSamples) -> Reading {
  claim result.is_clipped == has_clipped_sample(coil)

  (sums, is_clipped) = correlate(coil, @waves)
  Reading {
    wire: to_counts(sums[0], sums[1]),
    detuning: to_counts(sums[2], sums[3]) * hertz_per_bin,
    spread: to_counts(sums[4], sums[5]) * (2.0 * hertz_per_bin * hertz_per_bin),
    pilot: to_counts(sums[6], sums[7]),
    is_clipped,
  }
}

// The Blackman-Harris window, whose response is negligible from four bins (400 Hz) away.
const window_terms: [F64; 4] = [0.35875, -0.48829, 0.14128, -0.01168]
const hertz_per_bin = F64(sample_rate) / F64(block_size)
const counts_per_sum = 2.0 / (window_terms[0] * F64(block_size * reference_peak))

const window: Envelope = envelope((harmonic, angle) => (harmonic * angle).cos())

// Detecting with the window's derivative scales each tone by its distance from the reference, in
// bins. That tells a weak tone on frequency from a strong one beside it.
const window_slope: Envelope = envelope((harmonic, angle) => -harmonic * (harmonic * angle).sin())

// The second derivative scales a tone by that distance squared. It's halved to stay within 1.
const half_window_bend: Envelope =
  envelope((harmonic, angle) => -0.5 * harmonic * harmonic * (harmonic * angle).cos())

fn envelope(term: fn(F64, F64) -> F64) -> Envelope {
  var values = [0.0; block_size]
  for at in 0..block_size {
    angle = tau * (F64(at) + 0.5) / F64(block_size)
    for harmonic, weight in window_terms { values[at] += weight * term(F64(harmonic), angle) }
  }

  values
}

fn reference_waves(frequency: Int, shape: Envelope) -> (Wave, Wave) {
  var cosine: Wave = [0; block_size], sine: Wave = [0; block_size]
  for at in 0..block_size {
    point = Phasor.polar(shape[at], -tau * F64(frequency) * F64(at) / F64(sample_rate))
    cosine[at] = quantize(point.re)
    sine[at] = quantize(point.im)
  }

  (cosine, sine)
}

// Converts a number from -1 to 1 to fixed point.
fn quantize(value: F64) -> Level {
  i16((value * F64(reference_peak)).round().to_int_clamped(-reference_peak, reference_peak))
}

fn to_counts(re: Int, im: Int) -> Phasor { Phasor { re: F64(re), im: F64(im) } * counts_per_sum }

// The exact dot product of the first so many samples with a wave.
spec fn dot(coil: CoilSamples, wave: Wave, count: Int) -> Int {
  if not (0 < count <= block_size) { return 0 }
  dot(coil, wave, count - 1) + Int(coil[count - 1]) * Int(wave[count - 1])
}

pub spec fn has_clipped_sample(coil: CoilSamples) -> Bool {
  opaque
  any at in 0..block_size { coil[at] == -32_768 or coil[at] == 32_767 }
}

// Returns the coil's dot product with each wave, and whether a sample is at the ADC's limit.
// Each lane adds two neighboring products at a time, which is a single instruction.
simd fn correlate(coil: CoilSamples, waves: Waves) -> ([Int; wave_count], Bool) {
  // The sums are exact, so none has wrapped.
  claim every wave in 0..wave_count { result.0[wave] == dot(coil, waves[wave], block_size) }
  claim result.1 == has_clipped_sample(coil)

  var lanes = [[i32(0); 8]; wave_count]
  var lowest = [i16(0); 16], highest = [i16(0); 16]
  for row in 0..block_size / 16 {
    // Each lane holds its exact share of the rows so far.
    invariant every w in 0..wave_count {
      every k in 0..8 { lanes[w][k] == lane_total(coil, waves[w], k, row) }
    }

    invariant every k in 0..16 {
      (lowest[k] == -32_768) == any r in 0..row { coil[16 * r + k] == -32_768 }
    }

    invariant every k in 0..16 {
      (highest[k] == 32_767) == any r in 0..row { coil[16 * r + k] == 32_767 }
    }

    at = 16 * row
    for k in 0..16 { lowest[k] = min(lowest[k], coil[at + k]) }
    for k in 0..16 { highest[k] = max(highest[k], coil[at + k]) }
    for wave in 0..wave_count {
      for k in 0..8 {
        invariant every w in 0..wave_count {
          every j in 0..8 {
            lanes[w][j] == lane_total(
              coil,
              waves[w],
              j,
              if w < wave or (w == wave and j < k) { row + 1 } else { row },
            )
          }
        }

        // reference_peak keeps this from wrapping, and a checked sum would be much slower.
        lanes[wave][k] +%= i32(coil[at + 2 * k]) * i32(waves[wave][at + 2 * k])
          + i32(coil[at + 2 * k + 1]) * i32(waves[wave][at + 2 * k + 1])
      }
    }
  }

  var sums = [0; wave_count]
  for wave in 0..wave_count {
    proof lanes_make_dot(coil, waves[wave], block_size / 16)
    var sum = 0
    for k in 0..8 {
      invariant sum == first_lanes_total(coil, waves[wave], k, block_size / 16)

      sum += lanes[wave][k]
    }

    sums[wave] = sum
  }

  var at_limit: u16 = 0
  for k in 0..16 {
    invariant (at_limit != 0) == any j in 0..k { lowest[j] == -32_768 or highest[j] == 32_767 }

    at_limit |= if (lowest[k] == i16.min_value()) | (highest[k] == i16.max_value()) { 1 } else { 0 }
  }

  proof lanes_cover_samples(coil)
  (sums, at_limit != 0)
}
