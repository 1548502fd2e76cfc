# Reviews

## 2027-01-07, at 5dee5ba
Three bugs, each a wrong heading with no warning. All need a clock or a bus that misbehaves.

Unless it says otherwise, each case uses a `Board` that wraps a flawless `Simulator`, at the default rates and bus speed, read every 20 ms. The robot lies flat for 3 s, its heading is set to 0, and a run begins.

### Bugs
**1. While the clock stands still, the heading stops following the robot.**
- Input: turn left at 100°/s throughout. After 1 s, `now()` keeps returning the same reading for 1 s. It then runs on from that reading for another 1 s.
- Right: 300°. NOTES.md says that a clock that stands still "counts as one that was set back", and README.md that timestamps then "carry on at the chip's pace". A clock that's really set back by 1 s gives 299.9°.
- Seen: **201.8°, with no warning, gap or failure.** That second's 600 samples all arrive, but their timestamps span 21 ms, and `clock_offset()` ends at 20,094 and not about 1,000,000. It's 201.8° too if the clock returns to the true time afterwards. A stop of 0.2 s loses 18°, and one of 10 s loses 998°.
- The same line of NOTES.md covers a clock that falls behind. With one at 90% of its speed and a read every 5 ms, 3 s of that turn gives 285.4°, with no warning. With a read every 20 ms it's right.

**2. README.md's way of giving a sighting is wrong if the clock jumped after the picture.**
- Input: turn left at 200°/s. After 1 s, take `taken_at = board.now()`. 40 ms later the clock steps forward by 0.3 s. After another 60 ms, call `set_heading_at(90_000, taken_at + sensor.clock_offset())`, as README.md shows.
- Right: 110°, as it is with no jump, or else a refusal. The picture is 0.1 s old, and the driver found the jump and rode it out.
- Seen: **170.0°, with no warning,** in place of a heading that was sound. A step of +0.15 s gives 140.0°, and one of -0.05 s gives 100.0°. Steps of an hour forward and 0.3 s back are refused.
- The call does what the ticket asks with the time that it's given. It's the documented way of getting that time that fails, and README.md has no caution about it.

**3. A sighting from inside a restart's gap has no warning if the restart was held up.**
- Input: turn left at 200°/s. After 1 s, `brown_out()`. The board's next `write` waits 0.4 s before it reaches the chip, as on a busy bus or in a thread that's preempted. Read for another 0.1 s. Give a sighting of 0 from 0.18 s before the chip started again (`started_at - 180_000`).
- Right: the warning *gap*, by rule 8 of NOTES.md, since the chip was stopped then and for 0.18 s more. The robot has turned 56.0°.
- Seen: **19.8°, with no warning.** With a wait of 0.1 s and a picture 45 ms before the chip started, it's 19.8° for 29.0°. With no wait, a picture from just 1 ms before gets *gap*.
- README.md lets a timestamp be off by one transfer, but makes no such exception for the warning.

### For the owner to decide
README.md or NOTES.md allows each of these, or is silent. None gives a warning.
- **The tilt stays wrong after a long gap, and a new heading clears the warning.** The robot rolled 45° in the lost part of a 1.5 s stall. Its heading was then set, and the roll read 0.9°. A 45° turn straight afterwards read 35.8°, with a pitch of -28.8° for 0. README.md's list of what fools the tilt leaves this out.
- **A sighting from just after a gap of over 0.1 s loses up to 20 ms of turn.** At 50 Hz and 500°/s it gave 40° for 50°. The ticket's cases ask for 0.5°.
- **A slow turn passes for bias.** After 12 s on a turntable at 2°/s, a robot that stood still for a 150 s match ended at -300°.
- **A step of the clock that's too small to find counts as turning.** 0.1 s at 100°/s added 10°.
- **A smooth push passes for a slope.** 0.5 g for 2 s gave a pitch of 26.6° on level ground.
- **A chip that answers but stops ticking freezes the angles.** 5 s at 100°/s went unseen, with no *not answering*. CHIP.md has no such fault.

### Tried, with nothing wrong
All from a separate package that added this one with `stet add`, apart from the demo and the benchmark.
- README.md's program, the demo, and the benchmark (128 ns a sample).
- 3,000 random histories of stalls, brownouts, bus faults and half-finished passes, at all rates, three bus speeds and chips up to 3% off. Every rotation sample's timestamp was within 0.66 ms and a transfer of the truth, and no sound clock was taken to have jumped. Of 210,000 sightings with no warning at 200°/s, none was off by more than the 20 ms of turn above.
- 640 guided calibrations of the datasheet's worst chips, in all 24 mountings, at random rates and a lean of 12°. All were accepted and right to 0.0025 g, and no side took over 2 s.
- Saved calibrations that were empty, cut short, null, out of range or the wrong length. All were refused.
- Clocks that count in 1 ms and 10 ms, with and without jumps. A turn of 1,000° was right to 0.1°.
