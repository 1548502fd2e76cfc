# motion
A driver for the MS6, an invented and cheap motion sensor ([CHIP.md](CHIP.md)). It drains the chip's queue in bursts, and gives corrected integer samples, timestamped on the robot's own clock, and the robot's heading, pitch and roll. It calibrates itself whenever the robot is set still, and its read loop never allocates.

## Using it
Add the package with `stet add PATH/TO/motion team/motion`. This program runs on the simulated chip:

```stet
import team/motion { Sensor }
import team/motion/simulator { Simulator, typical_flaws }

fn read_sensor(edit sensor: Sensor, edit board: Simulator) {
  while sensor.next(edit board) is some(event) {
    match event {
      :acceleration(sample) => Console.print("{sample.time} us: {sample.z} micro-g up")
      :rotation(sample) => Console.print("{sample.time} us: {sample.z} millidegrees/s left")
      :gap(gap) => Console.print("no samples from {gap.since} to {gap.time} us: {gap.cause}")
    }
  }
}

fn main() {
  var board = Simulator(typical_flaws)
  var sensor = Sensor.start(edit board)
  for _ in 0..150 {
    board.advance(20_000)  // A real robot waits for its next cycle here.

    // The driver recovers from a bad bus by itself, so a failure needn't stop the robot.
    read_sensor(edit sensor, edit board) catch e { Log.line("{e}") }
  }

  Console.print("{sensor.guidance()}")  // Set the robot nose up.
}
```

For real hardware, give a type of your own the three methods of `Board` in [board.stet](board.stet): read a register, write one, and read the clock. [demo/main.stet](demo/main.stet) goes through a whole calibration, and shows the angles in a match. Build it with `stet build demo/main.stet -o tmp/demo`.

`Sensor.start` also takes `Settings`, with a saved calibration in place of `no_correction`, a [mounting](#mounting), and the rates, which are 200 Hz for acceleration and 400 Hz for rotation unless you choose others. At those, the queue overflows if it isn't read for 0.8 s. A gap's cause is `overflow` or `bus_error`, each with the number of samples lost, or `restart` if the chip lost power.

## Heading, pitch and roll
`sensor.angles()` gives them in whole millidegrees, as of the latest event that `next` returned, with its `time` and any `warning`. Keep the robot still for two seconds after a start, and then say which way it faces:

```stet fragment
if sensor.bias_time() is not none { sensor.set_heading(90_000) }  // Once, before the match.

angles = sensor.angles()  // In each cycle, after reading the sensor.
if angles.warning is some(warning) { Log.line("{warning}") }
```

- **Heading** is where the nose points, seen from above, with left positive. It starts at 0 and doesn't wrap, so two left turns make 720°. `set_heading` sets it as of the latest event, in a run too, so samples that are still unread count after it.
- **Pitch** is the nose's angle above the horizon, from -90° to 90°.
- **Roll** is about the nose, from -180° to 180°, with the left side up positive.

All three follow the corrected rotation, by its timestamps. If the rotation samples on either side of a gap are at most 0.1 s apart, the robot is taken to have turned at their mean. Otherwise it's taken not to have turned.

### A camera's late sighting
`set_heading_at` takes a heading and the time at which it was true. The heading becomes that, plus what the robot has turned since, seen from above:

```stet fragment
// After reading the sensor. The picture was taken at `taken_at`, on the board's clock.
sensor.set_heading_at(seen_heading, taken_at + sensor.clock_offset()) catch e { Log.line("{e}") }
```

The time may be from 0.5 s before the latest event up to that event. Otherwise the call changes nothing, and fails with a `SightingError`, which is `:too_old` or `:too_new`. A time before `Sensor.start` is too old as well. If `clock_offset()` has changed since the picture, because the clock jumped or stood still, that sum is the wrong time, so drop the sighting. The heading isn't wrapped, so add the whole turns that you want to keep. Sightings may overlap or come out of order, in a run too, and the last call wins.

A sighting only clears a warning for what came up to its time. If there's been a gap, a clipped rotation or a tip since, or the bias hadn't been measured by then, it has that warning. One from before the chip started again after a brownout has `gap`, however long the restart took.

### The warning
It prints as a sentence, and the angles carry on regardless. It's the first of these to happen since the heading was last set, and only setting it again clears it. For a sighting, that counts from the sighting's time.

| Warning | When |
|-|-|
| `never_set` | From the start |
| `no_bias` | The heading was set before any rest had set the bias, even with a saved one |
| `gap` | A gap, of any cause or length. If a restart was slow, its gap and the first samples may be timed before it had surely happened, and setting the heading at those gives this at once |
| `clipped` | A clipped rotation sample |
| `tipped` | A pitch beyond 80° either way. Setting the heading there gives this at once, unless it gives `no_bias` |

When none of those applies, a failed read gives `not_answering`, until the next event. A jump or a stop of the clock gives no warning.

Failing all of those, the warning is `doubted_bias` from a [doubted rest](#the-rotation-bias) until a rest next sets the bias. Keep the robot still, outside a run, until it goes. Neither way of setting the heading clears it, and rests in a run neither start nor end it. It's a guess, since a slow turn is doubted too, and then nothing was wrong. If the bias really had changed, the drift gained meanwhile stays in the heading when the warning goes, so set the heading again.

### Gravity, and what fools it
Gravity corrects pitch and roll, and never moves the heading. The first corrected sample of 0.7 to 1.3 g sets them. From then on, the average of about the last quarter second pulls them whenever it's within those limits, at 1°/s, or at 10°/s until a rest has first set the bias. That average turns with the robot, so it doesn't hold back one that tips. At the default rates, shaking to and fro by up to 1 g at 20 to 80 Hz cancels out of it, and leaves them within 2°. A gap's time gives no pull. Every rest sets them from its corrected mean, even a doubted one or one in a run.

A push can't be told from a slope, so that's a guess. These still fool it, with no warning:
- **A push that lasts,** as in speeding up, braking or a long curve. It adds 1° of tilt a second, up to the slope that it looks like, and that takes as long to fade. So 0.5 g for 1.5 s shows as 1.5°. Until the bias is measured, it's ten times as quick.
- **A push that's smooth enough to pass for a rest.** After 1.92 s, all of its slope shows at once, which is 27° for 0.5 g.
- **A knock, or the start and end of a push that's outside the limits.** The average takes a moment to follow, so each can add a few tenths of a degree.
- **Slow swaying.** At under about 5 Hz it isn't averaged out, and ±1 g can show as up to 9°. Stronger shaking does that up to about 10 Hz, and any that's clipped at 8 g is lopsided.
- **Shaking within about 5 Hz of the acceleration's rate, or of a multiple,** which the samples show as slow swaying or as a push. At the default rate that's 200 Hz, 400 Hz and so on, and at the lowest it's 50 Hz. The overtones of a rattle count too.
- **A push or shaking at the first sample.** All of its slope shows, until the pull or a rest mends it.
- **A chip that hasn't done its six sides.** Its offsets look like a slope, of about 4° on the typical chip and 9° on the worst.

Turns are reckoned about the robot's up, so a wrong tilt does put an error in the heading while the robot turns.

### How far the heading drifts
Nothing corrects the heading unless you set it, so any error in the bias adds up: **each 0.01°/s is 1.5° in a 150 s match.** These are from 100 calibrated, simulated chips of each kind, whose bias was measured just before the match and didn't change.

| Chip | Rotation rate | Mean drift in 150 s | Largest |
|-|-|-|-|
| Typical | 400 Hz, the default | 1.0° | 3.3° |
| Typical | 50 Hz | 2.8° | 7.4° |
| The noisiest in CHIP.md | 400 Hz | 1.4° | 4.8° |
| The noisiest in CHIP.md | 50 Hz | 3.5° | 11° |

Without the six sides, the typical chip's mean was 3.3° in a match with ten turns. A real chip may do worse, and these give no warning either:
- A bias that's off by 0.1°/s costs 15°. That can come from warming up, until a rest outside a run shows it, or from a [slow turn that passed for bias](#the-rotation-bias). One that's under way for the first rest can cost up to 4°/s plus the chip's own bias, which is 7°/s at the worst.
- A step of the clock that's [too small to be found](#if-the-clock-jumps) counts as time spent turning. So 0.1 s at 100°/s adds 10°.

## Mounting
Say which of the chip's axes points forward and which up, as in `Settings { mounting: Mounting(forward: :plus_y, up: :minus_x) }`. The default is `plus_x` forward and `plus_z` up. There are 24 ways, and `Mounting` fails with a `MountingError` for two directions on the same axis.

Samples, angles, sides, the guidance and the side that a refused fit names are all the robot's: x forward, y left and z up. The calibration stays in the chip's axes, so a saved one is still right after the chip is remounted.

## If the clock jumps
The board's clock may wrap, be set, stand still, run slow or give a wild reading. It has *jumped* if it goes back at all and stays back, falls behind the chip's ticks, or gets over 0.1 s further ahead than the chip's ticks can explain. A stall, a slow transfer or a chip that's 3% off is never a jump.

A jump makes no call fail, loses no sample and gives no gap. Timestamps carry on at the chip's pace, and then follow the clock again, at an offset. `clock_offset()` gives the microseconds to add to the board's clock to compare it with timestamps. It's 0 until a jump, and catches up with one at the next burst, or the one after if the clock leapt ahead during a transfer.

A reading that looks too low is taken again at once. So a lone one leaves the offset just as it was, whatever its size, and they never add up. The exception is a coarse clock that steps during the very transfer before that reading, which can leave the offset out by a step or two.

A clock that stands still loses no turn, however long for. If it then returns to the true time, that adds none, however short the stop was. One that runs slow, or counts in steps of over 0.1 s, costs at most about 5% of a turn, since it's followed for as long as a chip that's 5% fast could explain it. On a slow chip, add the chip's own error to that.

These can't be told from a sound clock, and may show in the timestamps and spoil the turn, with no warning:
- **A clock that runs fast,** which makes every turn that much larger, or **one that's wrong at every reading.**
- **A step forward of up to 0.1 s,** plus what the ticks can explain. That's about 6% of the time since the chip was last read, and 1.3 ms and a transfer. So the limit is about 0.103 s if it's read every 20 ms, and 3.8 s after a stall of a minute. A return to the true time is ridden out even if it's smaller.
- **A step while the chip is stopped,** which is from its last burst until it has been started again. It changes how long a `restart` gap seems. If the clock went back, that can be no time at all.
- **A short stop, or a small step back between two readings,** if the second reads no earlier. The ticks show it once it's over about 8% of the time since the chip was last read, plus 1.3 ms, a transfer and the smallest step that the clock has been seen to take between two bursts. That's about 3 ms for a microsecond clock and a read every 20 ms, or 23 ms on a simulated bus that takes no time.
- **The beginning of a stop,** until it's over that limit, which is never much more than 0.1 s. Those samples get timestamps that are too close together, and the next one makes up the time. So a turn that changes speed just then is a little off.

The chip's pace is learned from the clock. If the clock stops, or jumps in a stall, before that's been done, the length of the stop or the stall may be 3% off, and so may the spacing of the samples for a few seconds.

## Calibrating
Keep reading the sensor, and show `sensor.guidance()` to whoever holds the robot. Set it still on each of its six sides, in any order, until the guidance moves on. That usually takes two seconds, and at most four. It may lean by 12°. The sixth side completes the fit of offsets and scales, which applies at once. Every rest, on a side or not, also measures the rotation bias again ([below](#the-rotation-bias)).

After a start with a saved offset or scale that corrects anything, the guidance is "Using the saved calibration.", in a run too. That lasts until `forget_sides()` is called or all six sides have been measured, and they're still collected meanwhile. To be guided through them again, call `forget_sides()`.

| Call | What it does |
|-|-|
| `guidance()` | The next step, which prints as a sentence such as "Set the robot nose up." |
| `fit()` | Returns the calibration from the six sides, or fails with `:missing(side)` or `:implausible` |
| `calibration()` | The calibration in use, in the chip's axes. Save it as JSON for the next start. A file that lacks `offset`, `scale` or `bias` is refused, and a missing one is named |
| `begin_run()`, `end_run()` | Freeze the calibration for a match |
| `forget_sides()` | Starts the six sides again |
| `has_rested_on(side)`, `bias_time()`, `is_still()` | For a dashboard |

**Movement** is any of these: an axis varies by more than 0.04 g or 1°/s, a rotation is over 4°/s, or the acceleration is outside 0.7 to 1.3 g. These are the chip's readings before they're corrected. A steady push, as in a lift, looks like gravity, so do the six sides on solid ground. One side that's measured at 1.1 g still gives "Calibrated", with a scale that's 5% off. Rests can't measure the scale of rotation, which stays as the factory set it.

### The rotation bias
The first rest after a start sets the bias, even if one was saved. A later rest sets it if it's within 0.1°/s of the bias in use, on every axis. Any other is *doubted*: it leaves the bias and `bias_time()` alone, but still counts for its side. A chip does warm up, so the fifth doubted rest in a row sets the bias, if each was within 0.1°/s of the one before. One that wasn't begins a new row, and any rest that sets the bias ends the row. Movement, gaps and runs don't, and rests in a run don't count.

That's a guess, since a turn that's too slow and steady to be movement looks just like bias. So keep the robot still after a start, and call `begin_run()` before it drives. These turns still pass for bias:
- One that's under way for the first rest after a start.
- One of up to 0.1°/s, or one that speeds up by no more than that from each rest to the next.
- One that lasts for five rests, which is 9.6 s, as on a turntable. Several shorter ones at the same speed do too, if no real rest comes between them.

A bias that's wrong by up to 0.1°/s is mended by the next real rest. One that's further off takes five, which is about 10 s of standing still outside a run, or 12 s after a gentle landing. Noise can break the row and make that longer, mainly at 50 Hz. Nothing is mended during a run.

## What's proved
These hold whatever the bus and the clock answer. The claims spell out the limits of movement, of a side and of a fit, and the layout of a burst, so they don't move with the code's constants.

Nothing here proves that a timestamp or an angle is accurate, even with no warning. That's [only tested](#whats-only-tested), and [REVIEWS.md](REVIEWS.md) has cases where it fails.

**Reading**
- Each sample is a record of a burst that passed its checksum, decoded as CHIP.md says, at a tick when the chip takes that kind. None is repeated, and every one that's skipped is counted in a gap before the next is returned. Only a restart's gap has no count.
- A counted gap is an `overflow` exactly when it comes just before a burst in which the chip reports one. Otherwise it's a `bus_error`.
- Each event is one of those gaps or samples. A sample has the calibration applied, is rounded to the nearest unit, and is turned to the robot's axes. It's marked `is_clipped` exactly when an axis is at the end of its range.
- The decoder accepts every intact burst. Once the driver has taken a burst in, it refuses none of its good records.
- Each event's timestamp is later than the one before, across gaps, failures and restarts. It's never ahead of the board's latest reading plus `clock_offset()`, unless that's the only way to be later, and then it's later by just 1 µs.
- The check for a jump always finds one if the clock reads earlier than it did before, and does so again when it's read once more. It never finds one on a clock that keeps true time, however long the stall or the transfer, if the chip is within 3%. It isn't proved to find a clock that leaps ahead, falls behind or stands still. That it's given the right ticks and readings is only tested.

**Calibrating**
- The calibration only learns from rests, which are the means of unbroken stretches of samples with no gap and no movement, as it's defined above. A new stretch begins after each movement, gap or rest, and after a run's last samples. It always gives a rest if it lasts 1.92 s. Stillness can take longer than that to give one, since the faint end of a movement may only be noticed later.
- Outside a run, every rest either sets the bias and `bias_time()` or is doubted, exactly as described above. Until there's a fit, it's also recorded for the side that it lies on, and no other.
- After the first rest, the bias never moves by over 0.1°/s at once, unless five rests in a row agree.
- No call changes the calibration during a run, and only `end_run` ends one.
- A fit is refused for a missing side exactly when one is missing, and the side that it names is missing. Offsets and scales don't change until all six are there, and a fit is applied as soon as it's accepted.
- The guidance says "Calibrated" exactly when there's a fit, and "Using the saved calibration" exactly as described above. It never asks for a side that's been done. While the robot stays still, the estimate of its lean only changes at a rest.

**Mounting**
- A mounting is accepted exactly when its two directions are at right angles, and it's never a mirror image.
- Each of the robot's sides stands for the side of the chip that then faces up.

**The angles**
- A heading with no warning was set after the bias was measured, and has met no gap, clipped rotation or tipping since. For a sighting, that covers the events whose timestamps are later than its time. The proof only looks for tipping at each event, and that this means a pitch beyond 80° is only tested.
- With no warning, no rest has been doubted since one last set the bias.
- A heading with no warning isn't from before the time up to which the driver counts the chip as stopped. A restart sets that to the clock's reading after its write. The ticks may then make it earlier, and that it's never too early is only tested.
- The first warning stays until the heading is set, and `set_heading` gives just the warnings described above. While there's no such warning, a gap gives `gap`, a clipped rotation gives `clipped`, and any other event gives at most `tipped`. `not_answering` shows exactly when none of those applies and a read has failed since the latest event. `doubted_bias` shows exactly when no other warning does and a rest has been doubted since one last set the bias.
- The angles' time is the latest event's. Only `next`, `set_heading` and `set_heading_at` change them.
- `set_heading` gives exactly that heading, and changes nothing that the events, the calibration or the guidance come from. Nor does a sighting, which also leaves the pitch, the roll and the time alone.
- A sighting is refused as too old or too new exactly as described above, and then changes nothing. One at the latest event's time does just what `set_heading` does. The heading that an earlier one gives is only tested.
- Correcting the pitch and the roll by gravity leaves the heading as it is at that moment.

**Running**
- `Sensor.start` and every method of `Sensor` end and don't panic, provided that your board's methods do the same. The one exception is a timestamp that outgrows 64 bits. Apart from `start`, they don't allocate or free either. Printing a message isn't covered.
- A loop that calls `next` until it returns none or fails always ends, after fewer than 1,100 events.

## What's checked on every call
A fit is refused unless all six positions then read 1 g, to within 0.0001 g. It's proved that no fit gets past that check, but not that the search finds one. The check can't tell whether the positions were good: six of them can nearly always be fitted, even if one was wrong.

## What's only tested
- That samples do arrive: that the chip is identified, that the rates which you chose are used throughout, that the bytes of a burst are the ones that the board read, and that the chip is restarted after a brownout and only then.
- That timestamps are within 0.66 ms, plus the time of one transfer, though the chip's clock is 3% off, and that they follow a clock that drifts.
- That whatever the clock reads, the samples, gaps and failures are those of a sound clock. That with a read every 20 ms on the simulator's usual bus, a jump is found at the limits above, and the timestamps and `clock_offset()` are then right to 3 ms. That stops, returns, slow clocks and long steps cost no more of a turn than it says above, and that lone low readings leave no trace. That a coarse clock isn't taken for one that jumps, and that the largest jumps can't make timestamps run out.
- That the samples which were waiting when a run ended are left out of the calibration, and that learning then starts again.
- That a pass stops at the samples that were queued when it began.
- That a chip within the datasheet's limits counts as still when it is, that it then gives a rest within four seconds, and that the limits of movement catch jolts.
- That such a chip's fit is accepted at a lean of 12°, and its accuracy: 0.0015 g on a typically noisy chip that lies flat, at the default rates.
- All the arithmetic of the angles: that they follow the rotation at every rate and across gaps as a slow model does, that gravity and rests correct them as described, with or without shaking, that a tip between two samples is noticed, and that the typical chip drifts as little as it says above. The table's other rows were measured once.
- That a sighting gains the turn since its time, as the slow model has it, whatever was set meanwhile. That its warning is the first since then, that one from before a restart has `gap`, and that it has none if nothing went wrong.
- That all 24 mountings are guided through the robot's sides in the same order.
- That the guidance leads through all six sides, that a saved calibration reads back the same, and that one with a missing field is refused.

The proofs take the standard library's CRC-32 on trust, and say nothing about the simulator.

It has only met the simulated chip. [bench/main.stet](bench/main.stet) times an hour at the top rates, which is 5.8 million samples. They took about 130 ns each on one core, apart from the bus, and 100 of those are for the angles. A sighting takes about 1 µs, and the history that's kept for it adds up to 60 KB to a `Sensor`.
