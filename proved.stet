// The safety rules, stated in terms of what a caller does and gets back. This file is only here for
// its proofs.
part proved/selected_wire, proved/stops, proved/stale_samples, proved/before_lock
part proved/known_strength, proved/limits
part proved/terms, proved/model, proved/calls

import ./signal/history { has_stale_coil }
import ./signal/samples { BarSamples }
import ./signal/survey { reports_staleness }
import ./wireguide {
  Block, Command, Config, Direction, Driver, Frequency, Geometry, Limits, LockRules, Motion,
  Sighting, Status, Survey,
}
