# motion
A driver for the MS6, an invented and cheap motion sensor ([CHIP.md](CHIP.md)). It drains the chip's queue in bursts, and gives corrected integer samples, timestamped on the robot's own clock. It calibrates itself whenever the robot is set still, and its read loop never allocates.

## Using it
Add the package with `stet add PATH/TO/motion team/motion`. This program runs on the simulated chip:

```stet
import team/motion { Sensor }
import team/motion/simulator { Simulator, typical_flaws }

fn read_sensor(edit sensor: Sensor, edit board: Simulator) {
  while sensor.next(edit board) is some(event) {
    match event {
      :acceleration(sample) => Console.print("{sample.time} us: {sample.z} micro-g up")
      :rotation(sample) => Console.print("{sample.time} us: {sample.z} millidegrees/s left")
      :gap(gap) => Console.print("no samples from {gap.since} to {gap.time} us: {gap.cause}")
    }
  }
}

fn main() {
  var board = Simulator(typical_flaws)
  var sensor = Sensor.start(edit board)
  for _ in 0..150 {
    board.advance(20_000)  // A real robot waits for its next cycle here.

    // The driver recovers by itself, so a failure needn't stop the robot.
    read_sensor(edit sensor, edit board) catch e { Log.line("{e}") }
  }

  Console.print("{sensor.guidance()}")  // Set the robot nose up.
}
```

For real hardware, give a type of your own the three methods of `Board` in [board.stet](board.stet): read a register, write one, and read the clock. [demo/main.stet](demo/main.stet) goes through a whole calibration, and works out tilt and heading. Build it with `stet build demo/main.stet -o tmp/demo`.

`Sensor.start` also takes `Settings`, with a saved calibration and the rates, which are 200 Hz for acceleration and 400 Hz for rotation unless you choose others. At those, the queue overflows if it isn't read for 0.8 s. A gap's cause is `overflow` or `bus_error`, each with the number of samples lost, or `restart` if the chip lost power.

## Calibrating
Keep reading the sensor, and show `sensor.guidance()` to whoever holds the robot. Set it still for two seconds on each of its six sides, in any order. It may lean by 12°. The sixth side completes the fit of offsets and scales, which applies at once. Every rest, on a side or not, also measures the rotation bias again.

| Call | What it does |
|-|-|
| `guidance()` | The next step, which prints as a sentence such as "Set the robot nose up." |
| `fit()` | Returns the calibration from the six sides, or fails with `:missing(side)` or `:implausible` |
| `calibration()` | The calibration in use. Save it as JSON for the next start |
| `begin_run()`, `end_run()` | Freeze the calibration for a match |
| `forget_sides()` | Starts the six sides again |
| `has_rested_on(side)`, `bias_time()`, `is_still()` | For a dashboard |

**Movement** is any of these: an axis varies by more than 0.04 g or 1°/s, a rotation is over 4°/s, or the acceleration is outside 0.7 to 1.3 g. A turn that's slower than that and perfectly steady, as on a turntable, looks just like bias until the next real rest. So call `begin_run()` before the robot drives. Rests can't measure the scale of rotation, which stays as the factory set it.

## What's proved
These hold whatever the bus and the clock answer.
- The calibration only learns from the means of unbroken stretches of samples with no movement and no gap in them, and it doesn't change during a run.
- A fit is refused for a missing side exactly when one is missing, and the side that it names is missing. Offsets and scales don't change until all six are there.
- Each event's timestamp is later than the one before, across gaps, failures and restarts.
- Each raw sample is a record of a burst, at a tick when the chip takes that kind. None is repeated, and every one that's skipped is counted in a gap before the next is returned. Only a restart's gap has no count.
- `next` ends, and doesn't allocate, free or panic, provided that your board's methods don't. The one exception is a timestamp that outgrows 64 bits.

## What's only tested
- That samples do arrive, that bursts are decoded and damaged ones refused, and that a gap names the right cause.
- That timestamps are within 0.66 ms, plus the time of one transfer, though the chip's clock is 3% off.
- That stillness is recognized, that the limits above catch jolts, and that a rest is put down to the right side.
- Turning raw samples into corrected events, and the fit's accuracy: 0.0015 g on a typically noisy chip. Every fit is also checked as it's made, and refused unless all six positions then read 1 g.

It has only met the simulated chip. [bench/main.stet](bench/main.stet) times an hour at the top rates, which is 5.8 million samples. They took about 30 ns each on one core, apart from the bus.
