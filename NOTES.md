# Notes

## Rules that must always hold
1. **The selected wire.** The truck reports lock only when its front and rear coils agree on the
   wire that I selected. The driver never takes over on, locks on or follows another frequency,
   however strong, even the one that was selected before. Sites have no other wire within 50 Hz of
   the selected one, and none within 400 Hz of the pilot tone.
2. **Stops.** The truck is told to stop if the allowed number of blocks in a row are lost, in an
   entry or a change of wire too, or if it's under way and keeps losing more blocks than it keeps.
   Selecting never puts off a stop for lost blocks, the tally or distance.
3. **Stale samples.** A block with a stale coil never gives lock, and the allowed number of them in
   a row always stops a moving truck, unless I've turned the check off. An entry counts them from
   its call.
4. **Before a lock.** The truck is only allowed to move in an entry that I asked for, at creep speed
   at most, and no further than the distance that I set. After a stop, it stands until I resume it.
5. **The known strength.** If I give the wire's strength, the driver never takes over or gets a
   wire's first lock on a field that's more than 10% from it, in a change of wire too. A new wire
   whose first ten agreeing blocks average more than 10% from it is never followed past them. No
   block is locked in which either bar reads more than 25% from it.
6. **Limits.** The truck is never told to steer or drive beyond the limits that I set, and it only
   gets more than creep speed while it's locked.
7. **Steel.** Steel, motor noise and unequal coils don't steer the truck into the racks. The hard
   limit for how far steel pulls a truck is 35 mm, which only applies after a lock, and to one strip
   at a time. For a strip over 3 m long, it only applies if I give the wire's strength. It doesn't
   cover the strips over 10 m long, with strong eddy currents, that README.md warns of.
8. **Crashes.** No block of samples can crash or hang the driver, or make it allocate.

## Other rules
- A bar places the wire up to 1.5 coil spacings to either side. A wire beyond that is a lost signal.
- A bar has also lost the signal if it hears less of the other bar's wire than it would at that
  distance, which is 22% with the default bars. Steel that hides more than that isn't bridged.
- A signal under 50 counts is never taken for a wire, even if `min_signal` is lower.
- A bar with a stale coil reports that, unless it has a clipped sample or a bad coil. It learns
  nothing about its coils' gains from that block.
- A block that's bridging only because of its strength still corrects the estimate, and the truck
  steers by that at any speed.
- While the leading end can't place the wire, only the wheels move the estimate. If the trailing end
  then drifts 15 mm from where they put it, the signal is lost.
- If a searching or stopped truck is moved by more than 15 mm at once, it loses one block and then
  finds the wire afresh.
- If one block stops the truck both for a lost signal and for distance, the reason is the signal.
- A block that goes past the entry's distance stops the truck even if it would have been a takeover,
  but not if it gives the lock.
- While aligning, a leading bar that places the wire over 15 mm from where it's expected reports
  `distorted`, so that block doesn't count toward a lock. Through lost blocks, the truck steers by
  its wheels.
- Selecting another frequency under way makes the status `coasting` at once, before the next block.
  The bars go on reporting what they hear, even of a field that's refused.
- Going back to the old frequency is a change of wire like any other, even with no block between,
  so that wire has to meet any known strength again.
- Any stop drops a new wire's averages.
