// Turns the chip's ticks into times on the board's clock.
//
// Every burst says which tick was current at some moment of its transfer, so that tick began no
// later than the transfer's end, and at most a tick before its start. The estimate is only moved
// when it falls outside those bounds. A transfer that was held up has wide bounds, so it does no
// harm.
//
// When the clock jumps, the estimate moves with it, and an offset takes the jump back out of the
// timestamps.

import ../board { Micros }
import ./chip { Tick }

// The datasheet allows 3% either way. The estimate gets 5%, so that it can settle from both sides.
const nominal_tick_nanos = 625_000
pub const min_tick_nanos = 593_750
const max_tick_nanos = 656_250

// The length of a tick is averaged over about five seconds, so that it follows the temperature.
const averaging_ticks = 8192

// Jumps that show in the timestamps, as across a restart, could add up without end. Past this
// offset, which is 146,000 years, timestamps only creep on, so no clock can make them run out.
const max_offset = 1 << 62

// When a tick began, on the board's clock. That's before 0 if the clock has wrapped since.
pub type Nanos = Int where -max_tick_nanos <= it < 1000 << 52

pub type Timebase {
  pub readonly tick: Tick = 0,  // The latest tick that was observed.
  nanos: Nanos,                 // When that tick began.
  tick_nanos: Int where min_tick_nanos <= it <= max_tick_nanos = nominal_tick_nanos,
  // Corrections too small to change tick_nanos yet.
  carry: Int where -averaging_ticks < it < averaging_ticks = 0,
  pub readonly latest: Int,  // The last timestamp that was given out.
  // How far timestamps are ahead of the board's clock.
  pub readonly offset: Int where -max_offset <= it <= max_offset = 0,
}

// Whether the estimate has the latest tick beginning by this time.
pub spec fn Timebase.has_begun_by(self, time: Int) -> Bool { @nanos <= time * 1000 }

// Starts from a tick 0 that began between two readings of the clock.
pub fn Timebase.new(before: Micros, after: Micros) -> Timebase {
  Timebase { nanos: (before + after) * 500, latest: before }
}

// Starts again from a new tick 0. Timestamps carry on from the last one.
pub fn Timebase.restart(edit self, before: Micros, after: Micros) {
  claim if (old self).has_begun_by(after) { @offset == old @offset }

  // If the clock went back, nothing says how long the chip was stopped, so it's taken as no time.
  if @nanos > after * 1000 { @shift(@nanos - after * 1000) }
  self = Timebase { ..Timebase(before, after), latest: @latest, offset: @offset }
}

// Takes in that `tick` was current at some moment between two readings of the clock.
pub fn Timebase.observe(edit self, tick: Tick, before: Micros, after: Micros) {
  require tick >= @tick and before <= after

  // The tick began before the transfer ended, and at most a long tick before it started.
  claim @tick == tick and before * 1000 - 656_250 <= @nanos <= after * 1000

  elapsed = tick - @tick
  predicted = @nanos + elapsed * @tick_nanos
  corrected = predicted.clamp(before * 1000 - max_tick_nanos, after * 1000)

  // The error built up because the ticks behind it were longer or shorter than was thought.
  span = max(max(elapsed, min(tick, averaging_ticks)), 1)
  error = corrected - predicted + @carry
  @tick_nanos = (@tick_nanos + error / span).clamp(min_tick_nanos, max_tick_nanos)

  // What's left over from a long pause would count for too much in the shorter span that follows.
  @carry = if span <= averaging_ticks { error % span } else { 0 }
  @nanos = corrected
  @tick = tick
}

// Goes on to `tick` at the chip's pace, because the clock has jumped. It now reads `after`.
pub fn Timebase.ride_out(edit self, tick: Tick, after: Micros, has_leapt_ahead: Bool) {
  require tick >= @tick
  claim @tick == tick and @has_begun_by(after) and @tick_nanos == old @tick_nanos

  // The jump moves the tick's timestamp by less than 1 µs.
  spec at_pace = old @offset * 1000 + old @nanos + (tick - old @tick) * old @tick_nanos

  claim -1000 < @offset * 1000 + @nanos - at_pace < 1000 or @offset.abs() == 1 << 62

  predicted = @nanos + (tick - @tick) * @tick_nanos
  @tick = tick
  if has_leapt_ahead or predicted > after * 1000 {
    @nanos = after * 1000 - @tick_nanos / 2  // On average, a burst comes halfway through its tick.
    @shift(predicted - @nanos)
  } else {
    @nanos = predicted  // The offset still fits, as it does after a wild reading.
  }
}

fn Timebase.shift(edit self, nanos: Int) {
  @offset = (@offset + nanos / 1000).clamp(-max_offset, max_offset)
}

// Gives out the timestamp of a tick that has begun.
pub fn Timebase.stamp(edit self, tick: Tick) -> Int {
  require tick <= @tick

  // A correction may move the estimate back past a timestamp that's already out.
  estimate = (@nanos - (@tick - tick) * @tick_nanos) / 1000 + @offset
  earliest = @latest.checked_add(1) else out_of_timestamps()
  @latest = max(estimate, earliest)
  @latest
}

pub fn out_of_timestamps() -> never { panic("timestamps take over 100,000 years to run out") }
