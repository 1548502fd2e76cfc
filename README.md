# motion
This package tells a robot its heading, pitch and roll, and warns when the heading can't be trusted. It's a driver for the MS6, an invented and cheap motion sensor ([CHIP.md](CHIP.md)). It calibrates itself whenever the robot is set still, and its read loop never allocates.

## A first program
Add the package with `stet add PATH/TO/motion team/motion`. This program runs on the simulated chip:

```stet
import team/motion { Sensor }
import team/motion/simulator { Simulator }

// The robot's control loop, which reads the sensor every 20 ms.
fn run(edit sensor: Sensor, edit board: Simulator, seconds: Int) {
  end = board.time + seconds * 1_000_000
  while board.time < end {
    board.advance(20_000)  // A real robot waits for its next cycle here.

    // The driver recovers from a bad bus by itself, so a failure needn't stop the robot.
    while (sensor.next(edit board) catch _ { none }) is not none {}
  }
}

fn show(sensor: Sensor) {
  angles = sensor.angles()  // They're in millidegrees.
  (heading, pitch, roll) = (angles.heading / 1000, angles.pitch / 1000, angles.roll / 1000)
  Console.print("Heading {heading}°, pitch {pitch}°, roll {roll}°")
  Console.print(if angles.warning is some(warning) { "{warning}" } else { "There's no warning." })
}

fn main() {
  var board = Simulator()
  var sensor = Sensor.start(edit board)
  run(edit sensor, edit board, seconds: 2)  // It rests, which measures the rotation bias.
  show(sensor)

  sensor.set_heading(90_000)
  sensor.begin_run()
  board.rotation = [0, 0, 45_000]  // It turns left at 45°/s.
  run(edit sensor, edit board, seconds: 2)
  show(sensor)
}
```

It prints:

```text
Heading 0°, pitch 0°, roll 0°
The heading was never set.
Heading 180°, pitch 0°, roll 0°
There's no warning.
```

For real hardware, give a type of your own the three methods of `Board` in [board.stet](board.stet), which read a register, write one and read the clock. [demo/main.stet](demo/main.stet) goes through a calibration and a match on a flawed chip.

## Everyday use
1. Read the sensor in every cycle, until `next` returns none. At the default rates, its queue overflows after 0.8 s.
2. Keep the robot still after a start until `bias_time()` isn't none, which takes about two seconds.
3. Say which way it faces with `set_heading`.
4. Call `begin_run()` before it drives, which freezes the calibration, and `end_run()` after the match.
5. Look at the warning whenever you use `angles()`. Some errors give none, so read the [limits](#limits) before you rely on it.

### The angles
`angles()` is as of the latest event that `next` returned. So is `set_heading`, which also works in a run.
- **Heading** is where the nose points, seen from above, with left positive. It starts at 0 and doesn't wrap, so two left turns make 720°.
- **Pitch** is the nose's angle above the horizon, from -90° to 90°.
- **Roll** is about the nose, from -180° to 180°, with the left side up positive.

All three follow the rotation. Gravity slowly corrects pitch and roll, and never moves the heading.

### The warning
It prints as a sentence, and the angles carry on regardless. It's the first of these to happen since the heading was last set, and only setting the heading again clears it. If several apply as it's set, `no_bias` comes first, and then `tipped`.

| Warning | What happened |
|-|-|
| `never_set` | The heading hasn't been set since the start. |
| `no_bias` | The heading was set before a rest had set the bias. A saved bias doesn't count. |
| `gap` | Samples were lost, or the heading was set before a slow restart of the chip had surely happened. |
| `clipped` | A rotation was beyond the chip's range. |
| `tipped` | The pitch was beyond 80° either way, when the heading was set or since. |

When none of those applies, a failed read gives `not_answering` until the next event.

Failing that, the warning is `doubted_bias` from a [doubted rest](#the-rotation-bias) until a rest next sets the bias. Setting the heading doesn't clear it. Keep the robot still, outside a run, until it goes, and then set the heading again, since any drift stays in it.

### A camera's late sighting
`set_heading_at` takes a heading and the time at which it was true. The heading becomes that, plus what the robot has turned since. It isn't wrapped, so add the whole turns that you want to keep.

```stet fragment
// When the picture is taken.
taken_at = board.now()
offset_then = sensor.clock_offset()

// When its heading is known, after reading the sensor.
if sensor.clock_offset() == offset_then {
  sensor.set_heading_at(seen_heading, taken_at + offset_then) catch e { Log.line("{e}") }
}
```

This drops the picture if the offset has changed, since the clock may have jumped or stood still before it was taken.

The time may be from 0.5 s before the latest event up to that event, but not before `Sensor.start`. Otherwise the call changes nothing, and fails with `:too_old` or `:too_new`. Sightings may come in any order, in a run too, and the last call wins. The warning counts from the sighting's time, so one from before the first rest ended has `no_bias`, and one from before a restart has `gap`.

### Calibrating
Keep reading the sensor, and show `guidance()` to whoever holds the robot. It prints as a sentence, such as "Set the robot nose up." Set the robot still on solid ground on each of its six sides, in any order, until the guidance moves on. A side usually takes two seconds and at most four, and may lean by 12°. The sixth completes the fit of offsets and scales, which applies at once. `fit()` returns it, or fails with `:missing(side)` or `:implausible`. A dashboard can also show `has_rested_on(side)` and `is_still()`.

Save `calibration()` as JSON for the next start. A file that lacks a field is refused, and the field is named. If the saved offsets or scales correct anything, the guidance is "Using the saved calibration.", in a run too, until all six sides have been measured again or you call `forget_sides()`. That call starts the six sides afresh.

### Settings
`Sensor.start` also takes `Settings`, which hold the saved `calibration`, the `rates` and the `mounting`. The default rates are 200 Hz for acceleration and 400 Hz for rotation.

A mounting says which of the chip's axes point forward and up, as in `Mounting(forward: :plus_y, up: :minus_x)`. The default is `plus_x` and `plus_z`, and two directions on the same axis are refused. Samples, angles and sides are all the robot's, with x forward, y left and z up. The calibration stays in the chip's axes, so it's still right after the chip is remounted.

### Samples and gaps
Each event from `next` is a corrected acceleration in micro-g, a corrected rotation in millidegrees a second, or a gap. A sample at the end of the chip's range is marked `is_clipped`. A gap's cause is `overflow` or `bus_error`, with the number of samples lost, or `restart` if the chip lost power. Timestamps are in microseconds, on the board's clock plus `clock_offset()`, which is 0 until that clock jumps. A pass of `next` ends with the samples that were queued when it began.

## Limits
Unless it says otherwise, nothing here gives a warning.

### Drift
Nothing corrects the heading unless you set it, so **each 0.01°/s of error in the bias is 1.5° in a 150 s match.** These figures are from 100 calibrated, simulated chips of each kind, whose bias was measured just before the match and didn't change. A real chip may do worse.

| Chip | Rotation rate | Mean drift in 150 s | Largest |
|-|-|-|-|
| Typical | 400 Hz | 1.0° | 3.3° |
| Typical | 50 Hz | 2.8° | 7.4° |
| The noisiest in CHIP.md | 400 Hz | 1.4° | 4.8° |
| The noisiest in CHIP.md | 50 Hz | 3.5° | 11° |

A wrong tilt also spoils the heading while the robot turns. Without the six sides, the typical chip's mean was 3.3° in a match with ten turns.

### Lost samples
- A gap gives its warning. If the rotation samples around it are at most 0.1 s apart, the robot is taken to have turned at their mean, and otherwise not at all.
- The tilt stays wrong after a long gap or a clipped rotation, even once the heading is set, until gravity's pull or a rest mends it.
- No rest comes if the queue overflows at every read, though the guidance goes on saying not to touch the robot.
- A chip that answers but stops ticking freezes the angles.

### Rests
A rest is 1.92 s with no gap and no **movement**. It's movement if an axis varies by more than 0.04 g or 1°/s, a rotation is over 4°/s, or the acceleration is outside 0.7 to 1.3 g, all before correction.

A steady push, as in a lift, looks like gravity. One side that's measured at 1.1 g still gives "Calibrated", with a scale that's 5% off. Rests can't measure the scale of rotation, which stays as the factory set it.

### The rotation bias
Every rest measures the bias, on a side or not. The first after a start sets it, even if one was saved. A later rest sets it if it's within 0.1°/s of the bias in use, on every axis. Any other is *doubted*, so it leaves the bias and `bias_time()` alone, but still counts for its side. The fifth doubted rest in a row sets the bias, if each was within 0.1°/s of the one before. One that wasn't begins a new row, and any rest that sets the bias ends the row. Movement, gaps and runs don't, and rests in a run don't count.

That's a guess, since a slow, steady turn looks just like bias. It can give `doubted_bias` when nothing is wrong, and these turns pass for bias:
- A turn that's under way for the first rest can cost up to 4°/s plus the chip's own bias, which is 7°/s at the worst.
- A turn of up to 0.1°/s passes, and so does one that speeds up by no more than that from each rest to the next.
- A turn that lasts for five rests (9.6 s) passes, as on a turntable. So do several shorter ones at the same speed, if no real rest comes between them.

A chip's bias also changes as it warms up, and nothing notices or mends that during a run. Outside one, the next real rest mends an error of up to 0.1°/s. A larger one takes five, which is about 10 s, or 12 s after a gentle landing. Noise can make that longer, mainly at 50 Hz.

### What fools gravity
The first corrected sample of 0.7 to 1.3 g sets pitch and roll. From then on, the average of about the last quarter second *pulls* them whenever it's within those limits, at 1°/s, or at 10°/s until the bias is measured. A gap's time gives no pull. Every rest sets them too, even a doubted one or one in a run. The average turns with the robot, and at the default rates, shaking by up to 1 g at 20 to 80 Hz leaves the angles within 2°.

A push can't be told from a slope, so these remain:
- **A push that lasts,** as in braking or a long curve, adds tilt at the pull's rate, up to the slope that it looks like, and takes as long to fade. So 0.5 g for 1.5 s shows as 1.5°.
- **A push that's smooth enough to pass for a rest** shows all of its slope at once, which is 27° for 0.5 g. So does a push or shaking at the first sample.
- **A knock** can add a few tenths of a degree, as can each end of a push that's outside the limits.
- **Swaying** at under about 5 Hz isn't averaged out, and ±1 g can show as up to 9°. Stronger shaking does that up to about 10 Hz, and any that's clipped at 8 g is lopsided.
- **Shaking within about 5 Hz of the acceleration's rate, or of a multiple,** looks like swaying or a push. The overtones of a rattle count too.
- **A chip that hasn't done its six sides** shows a slope of about 4° if it's typical, and 9° at the worst.

### A faulty clock
The board's clock has *jumped* if it goes back and stays back, falls behind the chip's ticks, or gets over 0.1 s further ahead than they can explain. A stall, a slow transfer or a chip that's 3% off is never a jump.

A jump or a stop makes no call fail, loses no sample or turn, and gives no gap. Timestamps carry on at the chip's pace, and then follow the clock again. `clock_offset()` catches up at the next burst, or the one after if the clock leapt ahead during a transfer. A return to the true time adds no turn, however short the stop was. A lone reading that's too low is taken again, and leaves the offset alone.

These faults do show in the timestamps and the turn:
- **A clock that runs fast** makes every turn that much larger. One that's wrong at every reading spoils it too.
- **A clock that runs slow, or counts in steps of over 0.1 s,** costs up to about 5% of a turn, plus a slow chip's own error. That needs frequent reads. With steps of 0.14 s and a read every 0.1 s, a 10 s turn was 11% too large.
- **A clock that wraps at 16 bits** spoils the turn a little.
- **A step forward of up to 0.1 s** counts as time spent turning, which is 10° at 100°/s. The limit grows by what the ticks can explain, which is about 6% of the time since the last read, 1.3 ms and a transfer. So it's about 0.103 s with a read every 20 ms, and 3.8 s after a stall of a minute.
- **A short stop is taken for a coarse clock,** and so is a small step back that reads no earlier than the reading before. If the clock runs on from it, that much turn is lost. It's found once it's over about 8% of the time since the last read, plus 1.3 ms, a transfer and the smallest step that the clock has taken between two bursts. With a read every 20 ms, that's about 3 ms for a microsecond clock, or 23 ms on a simulated bus that takes no time.
- **The beginning of a longer stop** gives timestamps that are too close together, for never much more than 0.1 s. The next one makes up the time, so a turn that changes speed just then is a little off.
- **A step between a stopped chip's last burst and its restart** changes how long the `restart` gap seems, even to no time at all.
- **A coarse clock that steps in the transfer just before a low reading** can leave the offset out by a step or two.
- **A stop, or a jump in a stall, before the chip's pace has been learned** may be timed 3% off, and so may the samples' spacing for a few seconds.

## What's proved
These hold whatever the bus and the clock answer. They take the standard library's CRC-32 on trust, and say nothing about the simulator. **No timestamp or angle is proved to be accurate,** even with no warning.

**Reading**
- Each sample is a record of a burst that passed its checksum, decoded and scheduled as CHIP.md says. None is repeated, and every one that's skipped is counted in a gap, unless the chip restarted. The decoder accepts every intact burst, and once the driver has taken one in, it refuses none of its good records.
- A counted gap is an `overflow` exactly when it comes just before a burst that reports one.
- Each event is one of those gaps or samples. A sample is calibrated, rounded to the nearest unit, turned to the robot's axes, and marked exactly when it's clipped.
- Each timestamp is later than the one before. It's never ahead of the board's latest reading plus `clock_offset()`, unless that's the only way to be later, and then it's later by just 1 µs.
- The check for a jump always finds a clock that reads earlier than it did, twice running. It never finds one on a clock that keeps true time, if the chip is within 3%. Finding the other jumps, and giving the check the right ticks and readings, are only tested.

**Calibrating**
- The calibration only learns from rests, as they're defined above. A new stretch of stillness begins after each movement, gap, rest or run, and always gives a rest if it lasts 1.92 s. That can come later than 1.92 s after the robot stops, since the faint end of a movement may be noticed late.
- Outside a run, every rest sets the bias or is doubted, exactly as described above. So after the first, the bias never moves by over 0.1°/s at once, unless five rests in a row agree. Until there's a fit, a rest is also recorded for the side that it lies on, and no other.
- No call changes the calibration during a run, and only `end_run` ends one.
- A fit is refused for a missing side exactly when one is missing, and names such a side. Offsets and scales only change when a fit is accepted, and then at once.
- The guidance says "Calibrated" exactly when there's a fit, and "Using the saved calibration" exactly as described above. It never asks for a side that's been done. While the robot stays still, the estimate of its lean only changes at a rest.
- A mounting is accepted exactly when its directions are at right angles, and is never a mirror image. Each of the robot's sides stands for the side of the chip that then faces up.

**The angles**
- A heading with no warning was set after the bias was measured, and has met no gap, clipped rotation or tipping since. For a sighting, that counts from its time. The proof only looks for tipping at each event, and that this means 80° is only tested.
- Nor is such a heading from before the time up to which the driver counts the chip as stopped. That this time is never too early is only tested.
- The first warning stays until the heading is set, and `set_heading` gives just the warnings described above. With no earlier warning, a gap gives `gap`, a clipped rotation gives `clipped`, and any other event gives at most `tipped`. `not_answering` and `doubted_bias` show exactly as described above.
- The angles' time is the latest event's, and only `next` and setting the heading change them. A correction by gravity leaves the heading as it is at that moment.
- `set_heading` gives exactly that heading. Neither it nor a sighting changes anything that the events, the calibration or the guidance come from, and a sighting leaves the pitch and the roll alone.
- A sighting is refused exactly as described above, and then changes nothing. One at the latest event's time does just what `set_heading` does.

**Running**
- `Sensor.start` and every method of `Sensor` end and don't panic, provided that your board's methods do the same, and that no timestamp outgrows 64 bits. Apart from `start`, they don't allocate or free either. Printing a message isn't covered.
- A loop that calls `next` until it returns none or fails ends after fewer than 1,100 events.

## What's checked on every call
A fit is refused unless all six positions then read 1 g, to within 0.0001 g. It's proved that no fit gets past that check, but not that the search finds one. Six positions can nearly always be fitted, even if one was wrong.

## What's only tested
The package has only met the simulated chip. On that, the tests check these things:
- The chip is identified, runs at your rates, and is restarted after a brownout and only then. The bytes that are decoded are the ones that the board read, and a pass stops where it should.
- Timestamps are within 0.66 ms plus one transfer, on a chip that's 3% off or drifts.
- Whatever the clock reads, the samples, gaps and failures are those of a sound clock, and timestamps don't run out. With a read every 20 ms on the simulator's usual bus, jumps are found at the limits above, and timestamps are then right to 3 ms. With reads at least that frequent, stops, slow clocks, long steps and low readings cost no more than it says above. A coarse clock isn't taken to jump.
- A chip within the datasheet's limits gives a rest within four seconds of being still. Jolts, and samples that were still waiting when a run ended, stay out of the calibration.
- Such a chip's fit is accepted at a lean of 12°. On a typical chip that lies flat, it's right to 0.0015 g at the default rates.
- The guidance leads through all six sides, in the same order for all 24 mountings. A saved calibration reads back the same, and one with a missing field is refused.
- The angles follow a slow model at every rate and across gaps. Gravity and rests correct them as described, and a tip between two samples is noticed. The typical chip drifts as little as the table's first row says, and the other rows were measured once.
- A sighting gains the turn since its time, and has the first warning since then, or none if nothing went wrong.

[bench/main.stet](bench/main.stet) times an hour at the top rates. A sample takes about 130 ns on one core, apart from the bus. A sighting takes about 1 µs, and the history that's kept for it adds up to 60 KB to a `Sensor`.
