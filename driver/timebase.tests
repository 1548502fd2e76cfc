import random
import ../tests/helpers { RealTick }

// A chip with the given ticks, which began at time 0, and a driver's view of it.
type Bench { tick_nanos: Int, time: Micros = 0, timebase: Timebase = Timebase(0, 0) }

// Observes the chip after a pause, stamps the new ticks, and returns their worst error. `delay`
// comes between reading the clock and the transfer.
fn Bench.poll(edit self, pause: Int, delay: Int = 0) -> Int {
  before = @time + pause
  @time = before + delay + 100
  tick = (before + delay) * 1000 / @tick_nanos
  first = max(@timebase.tick + 1, tick - 1000)
  @timebase.follow(tick, before, @time)
  var worst = 0
  for new in first..=tick {
    worst = max(worst, (@timebase.stamp(new) - new * @tick_nanos / 1000).abs())
  }

  worst
}

test "timestamps are within a millisecond from the start" (tick_nanos: RealTick, seed: u8) {
  var bench = Bench { tick_nanos }, rng = random.new(seed)
  for _ in 0..200 { expect bench.poll(rng.between(1000, 40_000)) <= 1000 }
}

test "the tick's length is learned, however often the chip is read" {
  var bench = Bench { tick_nanos: each(606_251, 625_013, 643_749) }
  pause = each(700, 20_011, 500_000)
  while bench.time < 30_000_000 { _ = bench.poll(pause) }
  expect (bench.timebase.pace.tick_nanos - bench.tick_nanos).abs() <= 100
}

test "a transfer that's held up doesn't disturb the timestamps" {
  var bench = Bench { tick_nanos: 640_000 }
  for _ in 0..300 { _ = bench.poll(20_011) }
  expect bench.poll(20_000, delay: 300_000) <= 200
}

test "a clock that's read long after the transfer doesn't disturb the timestamps" {
  var timebase = Timebase(0, 0)
  timebase.follow(1600, 1_000_000, 1_300_000)
  expect timebase.stamp(1600) == 1_000_000
  expect timebase.pace.tick_nanos == 625_000
}

test "the tick's length follows a chip that warms up" {
  var timebase = Timebase(0, 0), nanos = 0
  warm = each(622_000, 628_000)
  for tick in 1..=96_000 {
    nanos += if tick <= 48_000 { 625_000 } else { warm }  // Each is half a minute.
    if tick % 32 == 0 {
      now = nanos / 1000 + tick * 7 % 600  // Somewhere in the tick.
      timebase.follow(tick, now, now)
    }
  }

  expect (timebase.pace.tick_nanos - warm).abs() <= 30
}

test "corrections that are each too small to change the tick's length add up" {
  var timebase = Timebase(0, 0)
  timebase.follow(16_000, 10_000_000, 10_000_000)
  for step in 1..=1000 {
    now = 10_000_000 + step * 62_499  // A hundred ticks, which are each 10 ns short.
    timebase.follow(16_000 + step * 100, now, now)
  }

  expect timebase.pace.tick_nanos == 624_990
}

test "seeing the same tick again after a long pause changes nothing" {
  var timebase = Timebase(0, 0)
  timebase.follow(151_009, 95_700_000, 95_700_000)
  learned = timebase.pace.tick_nanos
  timebase.follow(151_009, 95_700_000, 95_700_000)
  expect timebase.pace.tick_nanos == learned
}

test "the estimate follows a clock that's far ahead" {
  var timebase = Timebase(0, 0)
  timebase.follow(100, 1_000_000_000, 1_000_000_000)
  expect 999_999_000 <= timebase.stamp(100) <= 1_000_000_000
}

test "timestamps increase even if the clock stands still" {
  var timebase = Timebase(50, 50), latest = 50
  for tick in 1..100 {
    timebase.follow(tick, 50, 50)
    time = timebase.stamp(tick)
    expect time > latest
    latest = time
  }
}
