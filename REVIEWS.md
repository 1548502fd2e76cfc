# Reviews

## 2027-01-07, at 5dee5ba
Three bugs, each a wrong heading with no warning. All need a clock or a bus that misbehaves.

Unless it says otherwise, each case uses a `Board` that wraps a flawless `Simulator`, at the default rates and bus speed, read every 20 ms. The robot lies flat for 3 s, its heading is set to 0, and a run begins.

### Bugs
**1. While the clock stands still, the heading stops following the robot.**
- Input: turn left at 100°/s throughout. After 1 s, `now()` keeps returning the same reading for 1 s. It then runs on from that reading for another 1 s.
- Right: 300°. NOTES.md says that a clock that stands still "counts as one that was set back", and README.md that timestamps then "carry on at the chip's pace". A clock that's really set back by 1 s gives 299.9°.
- Seen: **201.8°, with no warning, gap or failure.** That second's 600 samples all arrive, but their timestamps span 21 ms, and `clock_offset()` ends at 20,094 and not about 1,000,000. It's 201.8° too if the clock returns to the true time afterwards. A stop of 0.2 s loses 18°, and one of 10 s loses 998°.
- The same line of NOTES.md covers a clock that falls behind. With one at 90% of its speed and a read every 5 ms, 3 s of that turn gives 285.4°, with no warning. With a read every 20 ms it's right.

**2. README.md's way of giving a sighting is wrong if the clock jumped after the picture.**
- Input: turn left at 200°/s. After 1 s, take `taken_at = board.now()`. 40 ms later the clock steps forward by 0.3 s. After another 60 ms, call `set_heading_at(90_000, taken_at + sensor.clock_offset())`, as README.md shows.
- Right: 110°, as it is with no jump, or else a refusal. The picture is 0.1 s old, and the driver found the jump and rode it out.
- Seen: **170.0°, with no warning,** in place of a heading that was sound. A step of +0.15 s gives 140.0°, and one of -0.05 s gives 100.0°. Steps of an hour forward and 0.3 s back are refused.
- The call does what the ticket asks with the time that it's given. It's the documented way of getting that time that fails, and README.md has no caution about it.

**3. A sighting from inside a restart's gap has no warning if the restart was held up.**
- Input: turn left at 200°/s. After 1 s, `brown_out()`. The board's next `write` waits 0.4 s before it reaches the chip, as on a busy bus or in a thread that's preempted. Read for another 0.1 s. Give a sighting of 0 from 0.18 s before the chip started again (`started_at - 180_000`).
- Right: the warning *gap*, by rule 8 of NOTES.md, since the chip was stopped then and for 0.18 s more. The robot has turned 56.0°.
- Seen: **19.8°, with no warning.** With a wait of 0.1 s and a picture 45 ms before the chip started, it's 19.8° for 29.0°. With no wait, a picture from just 1 ms before gets *gap*.
- README.md lets a timestamp be off by one transfer, but makes no such exception for the warning.

### For the owner to decide
README.md or NOTES.md allows each of these, or is silent. None gives a warning.
- **The tilt stays wrong after a long gap, and a new heading clears the warning.** The robot rolled 45° in the lost part of a 1.5 s stall. Its heading was then set, and the roll read 0.9°. A 45° turn straight afterwards read 35.8°, with a pitch of -28.8° for 0. README.md's list of what fools the tilt leaves this out.
- **A sighting from just after a gap of over 0.1 s loses up to 20 ms of turn.** At 50 Hz and 500°/s it gave 40° for 50°. The ticket's cases ask for 0.5°.
- **A slow turn passes for bias.** After 12 s on a turntable at 2°/s, a robot that stood still for a 150 s match ended at -300°.
- **A step of the clock that's too small to find counts as turning.** 0.1 s at 100°/s added 10°.
- **A smooth push passes for a slope.** 0.5 g for 2 s gave a pitch of 26.6° on level ground.
- **A chip that answers but stops ticking freezes the angles.** 5 s at 100°/s went unseen, with no *not answering*. CHIP.md has no such fault.

### Tried, with nothing wrong
All from a separate package that added this one with `stet add`, apart from the demo and the benchmark.
- README.md's program, the demo, and the benchmark (128 ns a sample).
- 3,000 random histories of stalls, brownouts, bus faults and half-finished passes, at all rates, three bus speeds and chips up to 3% off. Every rotation sample's timestamp was within 0.66 ms and a transfer of the truth, and no sound clock was taken to have jumped. Of 210,000 sightings with no warning at 200°/s, none was off by more than the 20 ms of turn above.
- 640 guided calibrations of the datasheet's worst chips, in all 24 mountings, at random rates and a lean of 12°. All were accepted and right to 0.0025 g, and no side took over 2 s.
- Saved calibrations that were empty, cut short, null, out of range or the wrong length. All were refused.
- Clocks that count in 1 ms and 10 ms, with and without jumps. A turn of 1,000° was right to 0.1°.

## 2027-01-07, at 79454c3
A second look at the same code, where the review above didn't go. Two bugs: a wrong heading with no warning, which needs a clock that misbehaves, and a wrong limit in README.md. The cases are set up as above, though most use a bus that takes no time. The three bugs above weren't tried again.

### Bugs
**1. One wild reading of the clock that's too low, by up to 0.1 s, is added to the turn.**
- Input: turn left at 200°/s for 2 s. Halfway, the one `now()` that follows a pass's first transfer reads 65,536 µs too low, as a 16-bit timer does if it's read just before its overflow is counted. Every other reading is true.
- Right: 400°, with a `clock_offset()` of about 0. README.md says that the clock may "give a wild reading", that going back at all is a jump, and that timestamps then "carry on at the chip's pace". The same reading gives 399.9° if it comes just before the transfer, is too high instead, or is 110,000 µs too low.
- Seen: **413.1°, with no warning,** and the offset stays at 65,743. At 99,000 µs too low it's 419.8°. One such reading a second gave 2,133° for 2,000°.
- Small ones add up too, and always the same way. With every reading off at random by up to 1 ms either way, 36 s at 100°/s gave 3,679° for 3,600°, and the timestamps ended 0.84 s ahead of a clock that kept true time on average. It's 3,609° for 0.2 ms, and 3,923° for 5 ms.
- README.md does let a small step forward show, and the clock's return could be called one. But it doesn't say that a wild reading is only ridden out if it's large.

**2. A turn during the first rest can cost more than README.md's "up to 4°/s".**
- Input: start a chip with `typical_flaws`, turning right at 5.4°/s for its first 2.1 s. It then stands still for 3 s, its heading is set to 0, a run begins, and it stays still.
- Right: a drift of at most 4°/s, which is 600° in 150 s, by "How far the heading drifts".
- Seen: **811°, or 5.4°/s, with no warning.** A noiseless chip with CHIP.md's largest bias, 3°/s, took a right turn of 6.9°/s for a rest, and drifted by 1,036°.
- The driver keeps to README.md's definition of movement here, so it may be only the sentence that's wrong.

### For the owner to decide
README.md or NOTES.md allows each of these, or is silent. None of the wrong angles has a warning.
- **Vibration tilts a level robot.** 30 s of shaking at 37 Hz, by ±0.5 g forward and up together, gave a pitch of -7.2°. It's -2.6° at ±0.3 g, and -10.7° at ±1 g. The shaking averages to nothing, and along just one of those axes it does no harm. README.md's list of what fools the tilt leaves this out, and it needs no fault in the hardware.
- **A heading has no warning while the driver doubts its own bias.** The chip's bias changed by 0.5°/s, as if it had warmed up. The robot stood still for 8 s, which is four doubted rests, and its heading was set. It then drifted by 75° in a 150 s match. No call says that rests are being doubted, though `bias_time()` stops moving.
- **A program that reads the sensor once a second is told to wait for ever.** After 60 s still, the guidance was "Measuring it upright. Don't touch it.", and there was no bias. Each read did report an overflow.
- **A clock that wraps very often spoils the turn.** With a 16-bit count of microseconds and a chip that's 3% off, 3,600° read 3,617° or 3,581° with a read every 20 ms, and 3,707° or 3,494° with one every 100 ms. With 20 bits or more it's right to 0.3°.
- **A clock that counts in steps of over 0.1 s loses nearly all of a turn.** 360° read 34° with steps of 0.2 s, and 6° with whole seconds. This may be the earlier review's first bug again.
- **A clock that runs fast scales every turn.** At 10% fast, which no chip within CHIP.md could explain, 3,600° read 3,960°.

### Tried, with nothing wrong
All from a separate package that added this one with `stet add`, apart from the release.
- 600 tumbles of 10 s on all three axes at once, against the true orientation: every pair of rates in all 24 mountings, with chips up to 3% off, and with headings and sightings given in the middle of a pass. While the pitch had stayed within 60°, the heading was right to 0.53°, and 50,000 sightings to 0.37°. The pitch was always right to 0.2°. No pitch past 82° went without a warning, and none under 70° gave one.
- 24 hours at 100°/s on a 32-bit clock, which wrapped 20 times. The heading was right to 0.1° in 8,640,000°.
- Buses of up to 150 µs a byte, read in a tight loop or as seldom as every 0.2 s. Ten turns were right to 0.3°.
- Saved calibrations with a repeated, miscapitalized, fractional or quoted field were refused. One with an extra field loaded.
- `stet release`, in a clone. It passed, with 169 claims and 194 tests.
