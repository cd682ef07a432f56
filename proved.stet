// The safety rules, stated in terms of what a caller does and gets back. This module is only here
// for its proofs. Each rule of NOTES.md has its claims in the part that's named for it, and what a
// bar's report is proved to mean is on `Driver.step`, in wireguide.stet.

part proved/selected_wire
part proved/stops
part proved/stale_samples
part proved/before_lock
part proved/known_strength
part proved/limits

// The rule on crashes is claimed in wireguide.stet, by `must not panic` and on the two step
// methods. Steel's 35 mm is only tested, in tests/steel.tests.

// These are what the claims are built on: their words, a model of the counts, and `perform`.
part proved/terms, proved/model, proved/calls

import ./signal/history { has_stale_coil }
import ./signal/samples { BarSamples }
import ./signal/survey { reports_staleness }
import ./wireguide {
  Block, Command, Config, Direction, Driver, Frequency, Geometry, Limits, LockRules, Motion,
  Sighting, Status, Survey,
}
