# Notes

## Open questions
- **Are there steel rails along the aisles, where trucks start?** Rules 1 and 6 assume not. A rail
  with eddy currents nearly as strong as the wire's is a second wire of the selected frequency. A
  truck that starts with both ends over one 150 mm from the wire can lock on it, and follow it at
  full speed to its end. Refusing fields with much eddy current would catch only the nearer rails.
- **Can a site have another wire within 25 Hz of the selected one?** Rule 3 assumes not. The driver
  takes such a wire for the selected one, and follows it if it's several times as strong. Comparing
  phases between blocks could narrow that, but not below the 10 Hz that a line driver may be out.
- **Should the driver notice a frozen ADC?** It trusts the caller not to repeat a block. Given the
  same one for good, a worn truck stays locked at full speed, and is 150 mm off after 14 m. The
  driver could count an exact repeat as lost, but that would miss two buffers in turn, and would
  stop a simulated truck that has no noise.
- **Is 50 mm enough room to line a truck up?** A first lock needs each bar within half a coil spacing
  of the wire. Further out, a motor tone that's in step with the wire can give the very readings of a
  wire on the truck's other side. For more room, space the coils wider, or add a fourth.
- **May the truck drive on by itself when a lost signal comes back?** The spec doesn't say. Someone
  may have walked up to it by then, so it stays stopped until the caller resumes it.
- **Is steel under one end of the truck a lost signal?** Taken as no, or the truck would be stranded
  on every floor plate. While both ends still hear the wire and one can place it, the truck goes on
  slowly for a set distance, and doesn't report lock. If either end stops hearing the wire, or
  neither can place it, the signal is lost.
- **Which block commands the stop?** With 10 allowed, the tenth lost block in a row does.

## Rules that must always hold
1. The truck reports lock only when its front and rear coils agree on the wire that I selected.
2. If the signal is lost for the allowed number of blocks, the truck is told to stop.
3. The truck never follows another frequency, however strong, unless I select it.
4. The truck isn't allowed to move before it has locked, or after a stop until I resume it.
5. The truck is never told to steer or drive beyond the limits that I set, and it only gets more
   than creep speed while it's locked.
6. Steel, motor noise and unequal coils don't steer the truck into the racks.
7. No block of samples can crash or hang the driver.

## Other rules
- The bars agree when each places the wire where the truck's motion predicts (within 15 mm), their
  phases are within 45 degrees, and their currents are within 25%.
- A bar places the wire up to 1.5 coil spacings to either side. A wire beyond that is a lost signal.
- A bar has also lost the signal if it hears less of the other bar's wire than it would at that
  distance, which is 22% with the default bars. Steel that hides more than that isn't bridged.
- One clipped sample loses its block, as does a coil with under half or over twice its nominal gain.
- A signal under 50 counts is never taken for a wire, even if `min_signal` is lower.
- The wire's frequency may be 10 Hz from the selected one.
- Any block that isn't lost starts the count of lost blocks again.
- While the leading end can't place the wire, the truck steers by its wheels alone. If the trailing
  end then drifts 15 mm from where they put it, the signal is lost.
- A searching or stopped truck is told to steer straight. If it's moved by more than 15 mm at once,
  it loses one block and then finds the wire afresh.
- `select` doesn't end a stop. Selecting the current frequency does nothing, and nor does resuming a
  driver that isn't stopped.
