# Notes

## Open questions
None.

## Rules that must always hold
1. Samples taken during detected movement never enter the calibration.
2. A fit with a missing side is refused, and that side is named.
3. Timestamps always increase, whatever the clock reads.
4. An overflow, or any other loss, is reported as a gap, and no sample is invented or repeated. A jump of the clock never loses or repeats a sample, nor hides a real gap.
5. The read loop never allocates, and nothing that arrives on the bus or from the clock can crash it.
6. The calibration doesn't change during a run, and never learns from a sample that was taken in one.
7. After the first rest, the bias never moves by over 0.1°/s at once, unless five rests in a row agree.

## Other rules
- A rest takes 1.92 s, and only its middle 1.28 s is averaged. A gap, or the end of a run, starts it again.
- After `end_run`, a rest can only begin once the chip has been read again. The samples up to then are still returned.
- A rest that sets the bias replaces it on all three axes. `forget_sides` leaves the bias and a row of doubted rests alone.
- A rest is on a side if the two axes across it read at most 0.375 g together, before they're corrected.
- The guidance judges the lean when the robot becomes still, and again at each rest.
- If several sides are missing, a fit names the first in `Side`'s order.
- Until a fit is accepted, a new rest on a side replaces the old one. After that, rests only update the bias, until `forget_sides`.
- A fit that needs an offset over 0.2 g, or a scale more than 10% off, is refused as implausible, and the old calibration stays. One that's past a limit by under 0.0001 g may be held at that limit.
- A saved calibration doesn't include its sides.
- A pass of `next` returns only as many samples as were queued when it began, so it ends even on a slow bus.
- A gap is reported when the first sample after it arrives. If both an overflow and a bus error caused it, it names just one, and counts all that was lost.
- A clock that stands still, or falls behind by more than a chip that's 5% fast could explain, counts as one that was set back.
- A jump inside `Sensor.start` leaves the offset at 0, since there are no timestamps to carry on from.
- The offset stops growing at 2⁶² µs, which takes a thousand restarts with the largest possible jumps. Past that, timestamps may only be 1 µs apart.
- A sample at the end of the chip's range is passed on, marked `is_clipped`.
