# Notes

## Rules that must always hold
1. The calibration never learns from a sample that was taken during detected movement or in a run, and it doesn't change during a run.
2. A fit with a missing side is refused, and that side is named.
3. After the first rest, the bias never moves by over 0.1°/s at once, unless five rests in a row agree.
4. The calibration is in the chip's axes, however it's mounted. Everything else is in the robot's.
5. Timestamps always increase, whatever the clock reads.
6. An overflow, or any other loss, is reported as a gap, and no sample is invented or repeated. A jump or a stop of the clock loses no sample, and hides no gap.
7. The read loop, `angles`, `set_heading` and `set_heading_at` never allocate, and nothing that arrives on the bus, from the clock or as a heading or its time can crash them.
8. A heading with no warning was set after the bias was measured and the chip was last restarted, and has met no gap, clipped rotation or tipping since. Nor is its bias in doubt. For a sighting, the heading counts as set at the sighting's time, and not at the call.
9. Gravity never moves the heading.
10. Setting the heading, by either call, changes no event, calibration or guidance. A sighting at the latest event's time does just what `set_heading` does, and a refused one changes nothing at all.

## Other rules
These are the ones that neither SPEC.md nor README.md gives.

### Calibrating
- Only the middle 1.28 s of a rest is averaged. After `end_run`, a rest can only begin once the chip has been read again, though the samples up to then are still returned.
- A rest that sets the bias replaces it on all three axes. `forget_sides` forgets neither the bias nor a row of doubted rests.
- A rest is on a side if the two axes across it read at most 0.375 g together, before they're corrected. The guidance judges that when the robot becomes still, and again at each rest.
- Until a fit is accepted, a new rest on a side replaces the old one. After that, rests only update the bias, until `forget_sides`. A saved calibration doesn't include its sides.
- If several sides are missing, a fit names the robot's first in `Side`'s order.
- A fit that needs an offset over 0.2 g, or a scale more than 10% off, is refused as implausible, and the old calibration stays. One that's past a limit by under 0.0001 g may be held at that limit.

### Gaps and restarts
- A gap is reported when the first sample after it arrives. If both an overflow and a bus error caused it, it names just one, and counts all that was lost.
- A restart's gap has the time at which the write that restarted the chip ended. If that took over 0.5 ms, the gap has the write's middle, since the chip may have taken samples meanwhile. The chip then counts as stopped until the write's end, or until the ticks show that it must have been running. For a sighting, that lasts until the next event.

### The clock
- A clock that stands still, or falls behind by more than a chip that's 5% fast could explain, counts as one that was set back. For 0.32 s after that's last found, timestamps keep to the chip's pace, and any step of the clock only moves the offset.
- A later step counts as a return to the true time if it leaves the clock nearer to where it was before its jumps. The offset then goes back to exactly what it was. Jumps that come to over 1 s back or 0.1 s ahead are forgotten for this, since their return is a jump too.
- A jump inside `Sensor.start` leaves the offset at 0, since there are no timestamps to carry on from.
- The offset stops growing at 2⁶² µs, which takes a thousand restarts with the largest possible jumps. Past that, timestamps may only be 1 µs apart.

### The angles
- Between any two rotation samples the robot turns at their mean, and it doesn't turn before the first. At an acceleration event, the angles have carried on at the last rotation sample's rate, or stood still if there's been a gap since. The next rotation sample corrects that guess, even if it took the nose over the top.
- A heading that's set between two rotation samples, or at a gap, only gains the part of that turn that comes after its time. So does a sighting. After a gap of over 0.1 s, that's nothing until the next rotation sample, up to 20 ms later.
- If a correction of the timestamps puts rotation samples under 1 ms apart, a sighting from among them may take up to 1 ms of its turn at the rate that came next.
- A heading can be set to any Int, and stops at the ends of that range.
- A sighting may be from the very time of `Sensor.start`. A restart of the chip isn't a start.

### Gravity
- The average that pulls gives 96% of its weight to the last quarter second of samples, and a gap's time doesn't age them. It's turned by the corrected rotation, so a wrong bias puts it off by 0.1° for each 1°/s.
- At each acceleration sample, it pulls for the time since the one before, even if it was outside the limits then. The pull doesn't ease off. If gravity is exactly opposite, it rolls the robot.
- A rest sets pitch and roll even if its corrected mean is outside 0.7 to 1.3 g.

### The warning
- A pitch beyond 80° counts as tipping even if it only comes in a guess, or between two samples, where it's looked at after every 2° of turn. For a sighting, a tip may count until the first rotation sample after it's over, up to 20 ms later. A sample that's both clipped and tips the robot gives *clipped*.
- A sighting gets the warning that a heading would have by now, if it had been set at the sighting's time. So a gap or a clipped sample at exactly that time doesn't count, and *doubted bias* goes by the latest rest outside a run, even one that came after it.
- Every failure of `next` gives *not answering*, even a damaged burst. Neither setting the heading nor a pass with no events clears it.
