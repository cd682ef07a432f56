# Notes

## Open questions
- **Should a long strip with strong eddy currents be excused from the 35 mm?** The 25% rule doesn't
  keep rule 6 there. With a known strength, a strip 55 m long at y = 48 mm, with eddy and magnetic
  shares of 1 and -0.73, pulls the worn truck 50 mm and doesn't stop it. One of 20 m pulls it 44 mm,
  and none of up to 10 m was found to reach 35. The strength hovers at about 25% low, so some block
  in each meter is locked. The driver follows the 25% as you gave it, and README.md warns of these
  strips.
- **May selecting put off a stop for `wrong_strength`?** Selecting never puts off a stop, but it
  also starts the averages again. I took the first to be about lost blocks, the tally and distance.
  So a caller who selects another frequency every nine blocks is never stopped for a wire's
  strength, though each of those wires still needs a block within 10% for its lock.

## Rules that must always hold
1. The truck reports lock only when its front and rear coils agree on the wire that I selected.
   After a change of wire, the old one never counts, however strong.
2. If the allowed number of blocks in a row are lost, the truck is told to stop, in an entry or a
   change of wire too. Selecting never puts off that stop, or the one for distance.
3. The driver never takes over on, locks on or follows another frequency, however strong, unless I
   select it. Sites have no other wire within 50 Hz of the selected one, and none within 400 Hz of
   the pilot tone.
4. Before a lock, the truck is only allowed to move in an entry that I asked for, at creep speed at
   most, and no further than the distance that I set. After a stop, it stands until I resume it.
   A truck that's under way has had its lock, and carries on through a change of wire.
5. The truck is never told to steer or drive beyond the limits that I set, and it only gets more
   than creep speed while it's locked.
6. Steel, motor noise and unequal coils don't steer the truck into the racks. The hard limit for
   how far steel pulls a truck is 35 mm, which only applies after a lock, and to one strip at a
   time. For a strip over 3 m long, it only applies if I give the wire's strength.
7. No block of samples can crash or hang the driver, or make it allocate.
8. A block with a stale coil never gives lock, and the allowed number of them in a row always stops
   a moving truck, unless I've turned the check off. An entry counts them from its call.
9. If I give the wire's strength, the driver never takes over or gets a first lock on a field that's
   more than 10% from it. That includes a new wire's first lock, in a change of wire.
10. If I give it, no block is locked in which either bar reads more than 25% from it.
11. A truck under way that keeps losing more blocks than it keeps is stopped, whatever I select
    meanwhile.
12. If I give the wire's strength, a new wire whose first ten agreeing blocks average more than 10%
    from it is never followed past them.

## Other rules
- The bars agree when each places the wire where the truck's motion predicts (within 15 mm), their
  phases are within 45 degrees, and their currents are within 25%.
- After a lock, steel under one end isn't a lost signal. The truck bridges it while both ends hear
  the wire and one can place it. If either stops hearing it, or neither can place it, it's lost.
- A block that's bridging only because of its strength still corrects the estimate, and the truck
  steers by that at any speed.
- A bar places the wire up to 1.5 coil spacings to either side. A wire beyond that is a lost signal.
- A bar has also lost the signal if it hears less of the other bar's wire than it would at that
  distance, which is 22% with the default bars. Steel that hides more than that isn't bridged.
- One clipped sample loses its block, as does a coil with under half or over twice its nominal gain.
- A bar with a stale coil reports that, unless it has a clipped sample or a bad coil. It learns
  nothing about its coils' gains from that block.
- A signal under 50 counts is never taken for a wire, even if `min_signal` is lower.
- The wire's frequency may be 10 Hz from the selected one.
- Any block that isn't lost starts the count of lost blocks in a row again.
- If one block stops the truck both for a lost signal and for distance, the reason is the signal.
- While the leading end can't place the wire, only the wheels move the estimate. If the trailing end
  then drifts 15 mm from where they put it, the signal is lost.
- A searching or stopped truck is told to steer straight. If it's moved by more than 15 mm at once,
  it loses one block and then finds the wire afresh.
- `select` doesn't end a stop. Selecting the current frequency does nothing, and nor does resuming a
  driver that isn't stopped.
- `approach` also starts the count toward a lock again, so blocks from before the call don't count.
- The first block in a new direction can be the first of a new count toward a takeover. A change of
  direction doesn't affect the count toward a lock.
- While aligning, a leading bar that places the wire over 15 mm from where it's expected reports
  `distorted`, so that block doesn't count toward a lock. Through lost blocks, the truck steers by
  its wheels.
- A block that goes past the entry's distance stops the truck even if it would have been a takeover.
- Selecting another frequency under way makes the status `coasting` at once, before the next block.
- Until the new wire's first lock, the truck steers by its wheels alone. The bars still report what
  they hear, but a field that doesn't give that lock never moves the estimate.
- Going back to the old frequency is a change of wire like any other, even with no block between,
  so that wire has to meet any known strength again.
- Only a selection under way starts the averages, and any stop drops them. A search or an entry has
  none, since it needs each of its ten blocks to be within 10%.
