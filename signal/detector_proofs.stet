// Why the vector lanes in `correlate` add up to the dot product, and miss no clipped sample.
part of detector

// What one lane holds after so many rows of 16 samples.
spec fn lane_total(coil: CoilSamples, wave: Wave, lane: Int, rows: Int) -> Int {
  claim result.abs() <= max(rows, 0) * 2 * 32_768 * reference_peak

  if not (0 < rows <= block_size / 16 and 0 <= lane < 8) { return 0 }
  at = 16 * (rows - 1) + 2 * lane
  lane_total(coil, wave, lane, rows - 1)
    + Int(coil[at]) * Int(wave[at])
    + Int(coil[at + 1]) * Int(wave[at + 1])
}

// What the first so many lanes hold together.
spec fn first_lanes_total(coil: CoilSamples, wave: Wave, lanes: Int, rows: Int) -> Int {
  if lanes <= 0 { return 0 }
  first_lanes_total(coil, wave, lanes - 1, rows) + lane_total(coil, wave, lanes - 1, rows)
}

proof fn lanes_make_dot(coil: CoilSamples, wave: Wave, rows: Int) {
  require 0 <= rows <= block_size / 16
  claim first_lanes_total(coil, wave, 8, rows) == dot(coil, wave, 16 * rows)

  if rows > 0 {
    lanes_make_dot(coil, wave, rows - 1)
    prove every k in 0..9 {
      first_lanes_total(coil, wave, k, rows) - first_lanes_total(coil, wave, k, rows - 1)
        == dot(coil, wave, 16 * (rows - 1) + 2 * k) - dot(coil, wave, 16 * (rows - 1))
    }
  }
}

spec fn some_lane_is_clipped(coil: CoilSamples) -> Bool {
  any k in 0..16 {
    any row in 0..block_size / 16 {
      coil[16 * row + k] == -32_768 or coil[16 * row + k] == 32_767
    }
  }
}

proof fn lanes_cover_samples(coil: CoilSamples) {
  claim has_clipped_sample(coil) == some_lane_is_clipped(coil)

  prove every at in 0..block_size {
    if coil[at] == -32_768 or coil[at] == 32_767 { some_lane_is_clipped(coil) }
  } by {
    prove coil[at] == coil[16 * (at / 16) + at % 16]
  }
}
