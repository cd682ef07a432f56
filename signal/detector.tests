import random

fn tone(frequency: Int, amplitude: F64, phase: F64 = 0.0) -> CoilSamples {
  var coil = [i16(0); block_size]
  for at in 0..block_size {
    value = amplitude * (tau * F64(frequency * at) / 48_000.0 + phase).cos()
    coil[at] = i16(value.round().to_int() else panic("a tone is finite"))
  }

  coil
}

test "a tone's amplitude and phase are recovered" (frequency: Frequency, turn: u8) {
  phase = tau * F64(turn) / 256.0
  reading = Detector(frequency).measure(tone(frequency, 2000.0, phase))
  expect (reading.wire - Phasor.polar(2000.0, phase)).amplitude() < 2.0
  expect reading.detuning.amplitude() / 2000.0 < 0.1
  expect reading.pilot.amplitude() < 1.0
}

test "the pilot tone is measured apart from the wire" (frequency: Frequency) {
  reading = Detector(frequency).measure(tone(pilot_frequency, 2000.0))
  expect (reading.pilot.amplitude() - 2000.0).abs() < 2.0
  expect reading.wire.amplitude() < 1.0
}

test "a tone at least 400 Hz away is 70 dB down" {
  selected = each(500, 5200, 6250, 12_000, 20_000)
  detector = Detector(selected)
  for other in 0..24_000 by 25 {
    if (other - selected).abs() < 400 { continue }
    expect detector.measure(tone(other, 32_000.0, 1.0)).wire.amplitude() < 10.0
  }
}

test "detuning says how far away a nearby tone is" {
  distance = each(-300, -200, -100, -10, 10, 50, 100, 200, 300)
  reading = Detector(6250).measure(tone(6250 + distance, 30_000.0))
  expect (reading.detuning.amplitude() / reading.wire.amplitude() - F64(distance.abs())).abs() < 3.0
}

test "spread is the square of a nearby tone's distance" {
  distance = each(-200, -50, 0, 50, 100, 200)
  reading = Detector(6250).measure(tone(6250 + distance, 30_000.0))
  expect (reading.spread.amplitude() / reading.wire.amplitude() - F64(distance.pow(2))).abs() < 50.0
}

test "one sample at either limit counts as clipping" {
  detector = Detector(6250)
  for at in 0..block_size {
    for (sample, is_clipped) in [
      (-32_768, true),
      (-32_767, false),
      (32_766, false),
      (32_767, true),
    ] {
      var coil = [i16(0); block_size]
      coil[at] = i16(sample)
      expect detector.measure(coil).is_clipped == is_clipped
    }
  }
}

// So quantizing them never clamps.
expect window.all(value => value.abs() <= 1.0) and window_slope.all(value => value.abs() <= 1.0)
expect half_window_bend.all(value => value.abs() <= 1.0)

fn plain_correlate(coil: CoilSamples, waves: Waves) -> ([Int; wave_count], Bool) {
  var sums = [0; wave_count]
  for index, wave in waves {
    for at, sample in coil { sums[index] += Int(sample) * Int(wave[at]) }
  }

  (sums, coil.has(-32_768) or coil.has(32_767))
}

test "the vector code gives the plain version's sums" (seed: u32) {
  var rng = random.new(seed)
  var coil = [i16(0); block_size], waves: Waves = [[0; block_size]; wave_count]
  for at in 0..block_size {
    coil[at] = i16(rng.between(-32_768, 32_767))
    for edit wave in waves { wave[at] = i16(rng.between(-reference_peak, reference_peak)) }
  }

  expect correlate(coil, waves) == plain_correlate(coil, waves)
}

test "the largest possible sums don't wrap" {
  coil = [i16(each(-32_768, 32_767)); block_size]
  level: Level = i16(each(-reference_peak, reference_peak))
  waves: Waves = [[level; block_size]; wave_count]
  expect correlate(coil, waves) == plain_correlate(coil, waves)
}
