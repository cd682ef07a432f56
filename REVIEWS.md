# Reviews

Bugs 1 to 6 have each been given a rule since. README.md has the limits that are left, and the known
gaps.

## 2027-01-08, of 103daf0

I drove the simulator from a caller of my own. I tried changes of wire across the whole range of
frequencies, to wires that are weak, strong, aside, reversed, 10 Hz out or missing, in every block,
while coasting or bridging, and with frozen and missing blocks. I also tried steep entries, rails,
and a search over strips up to 60 m long. I found three bugs, and none in the counts or the stops.

Unless it says otherwise, a case uses `Rig` and the worn truck of tests/rig.tests, seed 1, the
default settings and a 6250 Hz wire of strength 2000. A selection comes after 600 blocks, when the
truck is locked and at full speed.

### Bugs

**1. A long strip pulls a locked truck 60 mm off the wire, at full speed.**
- Input: drive forward for 6,000 blocks toward
  `Steel { x: 39_000.0, y: -52.0, length: 35_000.0, eddy_share: 0.97, magnetic_share: -0.82 }`.
- Right: less than 35 mm. That's the hard limit of rule 6 in NOTES.md, and README.md gives it for
  any strip at 6250 Hz.
- Seen: 60.4 mm, while the status is `locked` and the speed limit is 2500. It's 59.8 to 60.4 mm on
  seeds 1 to 10, with or without `wire_strength`. Backward, a 28 m strip at x = -32,000 and y = -21,
  with shares of 0.31 and -0.78, pulls it 41.7 mm. NOTES.md only knows of 36.2 mm, at 7000 Hz.
- The 30 mm for short strips has a second exception too, though it's within 35 mm. A strip 1187 mm
  long at x = 5187 and y = 45, with shares of 0.7 and 0.98, gives 30.1 to 32.5 mm on those seeds.

**2. A change of wire locks on a wire that's well over 10% from the known strength.**
- Input: `wire_strength: 2000`, and a 7000 Hz wire of strength 1700 in the same slot. Select 7000.
- Right: nine coasting blocks and a stop. The wire is 15% weak, and by rule 9 and the ticket's
  "Must hold", one that's more than 10% out never gets its first lock.
- Seen: the third block is locked, and so are the next 3,000, at full speed. At 2300, the eighth
  is. Those two lock on 3 and 6 of 30 seeds, and 1740, 1760, 1780, 2220, 2240 and 2260 on all 30.
  A search refuses each of them on all 30. Nearer a motor tone it's worse: 5600 Hz locks at 1600,
  and 5000 Hz at 2500. With the motor off, 1700, 1760 and 2300 are refused.

**3. After a change of wire, the truck locks on the old wire and goes on following it.**
- Input: the only wire is at 3500 Hz, and the truck is following it. Select 3530.
- Right: nine coasting blocks and a stop. By rules 1 and 3 the old wire never counts, and sites are
  only said to have no other wire within 25 Hz.
- Seen: the eighth block is locked. Thirty seconds and 16 m later it still hasn't stopped, and 303
  of those blocks were locked. Of 325 old wires at every 50 Hz, each followed for 40 blocks,
  selecting 30 Hz below gives a lock on 53, and 30 Hz above on 48. At 35 Hz below, 5100 and 5900 Hz
  do. None did at 40, 50, 60 or 100 Hz.
- At 6250 Hz, selecting 6276 does the same. So does 6280, briefly, if the wire's strength is 1000,
  though README.md says that an old wire 30 Hz away gives no lock.
- It also happens to the quiet `Truck {}`, between two wires. With a second one at 6330 Hz in the
  slot and none at 6290, select 6290. The third block is locked, and 16 m later it's still going.
- These wires are closer than the 400 Hz that README.md advises, but it says that such a wire stops
  the truck. Only a change of wire locked at 3530, 6276, 6280 and 6290 Hz, and no fresh start did.

### Known gaps, for the owner to decide
- **Selecting while coasting leaves the new wire fewer than the ticket's ten blocks** (NOTES.md).
  After nine lost blocks it gets one, so a wire that's switched on a block later ends in a stop.
- **Without `wire_strength`, a change of wire can lock on a rail.** With the 7000 Hz wire 300 mm
  aside, and a long rail with an eddy share of 0.8 under the truck, the next block is locked and the
  truck follows the rail. With the setting, it stops.
- **Selecting over a floor plate stops the truck,** even with a good new wire in the slot. The plate
  had a magnetic share of -0.5 and lay 100 mm aside, and the truck was bridging it.
- **A cycle of nine frozen blocks is driven on.** The truck stayed locked at full speed, and was
  37 mm off after 15 m.

## 2027-01-08, second review, of 2af136b

I looked where the review above didn't, and its three bugs are still open. I searched over pairs and
rows of strips, and over one strip that's crossed slowly, reversed on, started on or resumed on. I
tried live neighbors from 26 to 300 Hz away, a return wire alongside, and wires on the pilot tone. I
also ran some 4,700 entries with other speeds, strengths, frequencies and settings, and took the
wire from under one end with eight geometries. I found three more bugs, and none in the stops.

The cases use the same rig, truck, settings and wire as above.

### Bugs

**4. Two short, mild strips pull a truck 88 mm off the wire.**
- Input: drive forward toward `Steel { x: 7000.0, y: 100.0, length: 1700.0, magnetic_share: 0.3 }`
  and `Steel { x: 7300.0, y: -70.0, length: 2500.0, magnetic_share: -0.3 }`.
- Right: less than 35 mm. Rule 6 in NOTES.md sets that limit for steel, and not just for one strip.
  Alone, these two pull it 13 and 18 mm.
- Seen: it's still locked at 32 mm, and comes to rest 88.3 mm off, stopped for `unlocked_too_far`.
  It's 86.7 to 88.8 mm on seeds 1 to 10. `wire_strength` makes no difference.
- Stronger ones reach 77 to 107 mm on those seeds, and it's locked at up to 55 mm:
  `Steel { x: 7000.0, y: -100.0, length: 2000.0, eddy_share: 0.5, magnetic_share: 0.55 }` and
  `Steel { x: 7800.0, y: 50.0, length: 3000.0, magnetic_share: -0.6 }`. Each alone is under 9 mm.
- It happens backward too. Of 4,000 random pairs, up to 3 m long, within 150 mm of the wire and with
  magnetic shares up to 0.6 either way, 30 reached 35 mm. The steel tests draw one strip at a time.

**5. A locked truck follows a stronger wire that's 26 to 30 Hz away, with no `select`.**
- Input: after 600 blocks, add a 6280 Hz wire of strength 8000 in the same slot, and leave the
  6250 Hz wire live. Before each block, set the new wire's `y` to 2 mm for each meter that the truck
  has gone since, so that the two slowly part.
- Right: stay on the 6250 Hz wire, or stop. SPEC.md and rule 3 say that a stronger frequency is
  never followed, and only excuse 25 Hz. README.md says that a wire closer than 400 Hz stops the
  truck, and only shifts the offset if it's faint. This one is four times as strong.
- Seen: the truck goes with the 6280 Hz wire for 27 m before it stops. It reports `locked` while
  it's 43 mm from the selected wire and 11 mm from the other. At 6276 Hz and 16,000, it goes for
  42 m, and is locked at 75 mm from the selected wire and 9 mm from the other.
- Unlike bug 3, this needs no change of wire. The quiet `Truck {}` does the same, and
  `wire_strength` makes no difference. The worst that I found was 26 mm at 35 and 40 Hz away.

**6. A wire on the pilot tone pulls the truck 43 mm.**
- Input: the quiet `Truck {}`, and a second wire,
  `Wire { frequency: 21_000.0, y: 58.0, strength: 4780.0, phase: 2150.0 }`. Drive forward.
- Right: less than 30 mm, as README.md says of a wire on that frequency.
- Seen: it's locked at 33.5 mm with a speed limit of 2500, and then stops for a lost signal, 42.9 mm
  off. With y = 60, a strength of 4300 and a phase of 1950, it reaches 32.6 mm and stays locked at
  full speed. The worn truck's worst was 30.9 mm. README.md does advise against such a wire, and the
  test only tries it in phase with the pilot tone, or opposite.

### Known gap, for the owner to decide
- **Over steel, an entry can get its lock 73 mm from the wire,** though the bars report 50 mm or
  less. That's `Rig.at_angle([guide], 230.0, 60.0)` with `wire_strength: 2000`, toward
  `Steel { x: 4000.0, y: 33.0, length: 6300.0, eddy_share: 0.95, magnetic_share: -0.65 }`. Without
  the strip, it locks at 48 mm. The truck gets no further off, and is soon stopped, so I haven't
  counted it against the 35 mm that applies after a lock.
