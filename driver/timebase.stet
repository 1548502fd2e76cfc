// Turns the chip's ticks into times on the board's clock.
//
// Every burst says which tick was current at some moment of its transfer, and the timebase keeps an
// estimate of when that tick began. It goes on from burst to burst in one of three ways:
// - It *follows* a sound clock. The tick began no later than the transfer's end, and at most a tick
//   before its start, and the estimate is only moved when it falls outside those bounds. A transfer
//   that was held up has wide bounds, so it does no harm.
// - It *rides out* a jump. The estimate moves with the clock, and an offset takes the jump back out
//   of the timestamps.
// - It *coasts* for a while after the clock has stood still or run slow. Such a clock keeps
//   jumping, by steps that may be too small to find, so every move goes into the offset.
//
// Readings of the clock and timestamps are in microseconds. Any other time has its unit in its
// name.

import ../board { Micros }
import ./chip { Tick }
import ./clock_offset { ClockOffset }
import ./lag { Lag }
import ./pace { Pace, max_tick_nanos }
import ./watch { Nanos, Verdict, max_quick_write_micros }

// This is 0.32 s. A clock that's still stopped is found again well within that.
const coasting_ticks = 512

pub type Timebase {
  pub readonly tick: Tick = 0,  // The latest tick that was observed.
  began_nanos: Nanos,           // When that tick began.
  pace: Pace = Pace(),
  pub readonly offset: ClockOffset = ClockOffset(),
  pub readonly last_timestamp: Int,  // The last one that was given out.
  lag: Lag = Lag(),
  coast_until_tick: Int = 0,
}

pub fn Timebase.is_lagging(self) -> Bool { @lag.is_behind() }

// Whether the estimate has the latest tick beginning by this reading of the clock.
pub spec fn Timebase.has_begun_by(self, reading: Int) -> Bool { @began_nanos <= reading * 1000 }

// Starts from a tick 0 that began between two readings of the clock.
pub fn Timebase.new(before: Micros, after: Micros) -> Timebase {
  Timebase { began_nanos: (before + after) * 500, last_timestamp: before }
}

// Starts again from a new tick 0, and gives out its timestamp, which carries on from the last one.
pub fn Timebase.restart(edit self, before: Micros, after: Micros) -> Int {
  claim if (old self).has_begun_by(after) { @offset.micros == old @offset.micros }

  // If the clock went back, nothing says how long the chip was stopped, so it's taken as no time.
  if @began_nanos > after * 1000 { @offset.add(@began_nanos - after * 1000) }
  @pace.restart()
  self = Timebase {
    ..Timebase(before, after),
    pace: @pace,
    offset: @offset,
    last_timestamp: @last_timestamp,
  }

  // The chip has surely started by the end of the write, but a slow one may have samples before
  // that.
  if after - before <= max_quick_write_micros { @give_out(after) } else { @stamp(0) }
}

// Takes in that `tick` was current at some moment between two readings of the clock, and what the
// watch made of them.
pub fn Timebase.observe(edit self, tick: Tick, before: Micros, after: Micros, verdict: Verdict) {
  require tick >= @tick and (before <= after or verdict is :went_back | :leapt_ahead)
  claim @tick == tick and @has_begun_by(after)

  match verdict {
    :sound(shortfall) => {
      @lag.measure(shortfall)
      is_coasting = @tick < @coast_until_tick
      if is_coasting { @coast(tick, before, after) } else { @follow(tick, before, after) }
    }
    :lost_pace => {
      @distrust_until(tick + coasting_ticks)
      @coast(tick, before, after)
    }
    :went_back | :leapt_ahead => {
      @lag.note_jump()
      @ride_out(tick, after, has_leapt_ahead: verdict is :leapt_ahead)
    }
  }
}

// Keeps to a clock that's trusted, and learns the chip's pace from it.
fn Timebase.follow(edit self, tick: Tick, before: Micros, after: Micros) {
  require tick >= @tick and before <= after

  // The tick began before the transfer ended, and at most a long tick before it started.
  claim @tick == tick and before * 1000 - 656_250 <= @began_nanos <= after * 1000

  if @lag.is_settled() { @pace.trust(@tick, tick) }

  predicted_nanos = @predict_nanos(tick)
  (earliest_nanos, latest_nanos) = (before * 1000 - max_tick_nanos, after * 1000)
  step_nanos = predicted_nanos.clamp(earliest_nanos, latest_nanos) - predicted_nanos

  // A return to the true time says nothing of the chip, so only the rest of the step is an error.
  expected_nanos = predicted_nanos + @offset.take_back(step_nanos, @lag.cost_nanos)
  began_nanos = expected_nanos.clamp(earliest_nanos, latest_nanos)
  @pace.learn(@tick, tick, began_nanos - expected_nanos)
  @lag.add_cost(expected_nanos - began_nanos)
  (@tick, @began_nanos) = (tick, began_nanos)
}

// Undoes what came of following the clock since it began to lag, and coasts up to this tick.
fn Timebase.distrust_until(edit self, tick: Int) {
  @offset.add(replace(edit @lag, Lag()).cost_nanos)
  @pace.revert_to_trusted()
  @coast_until_tick = tick
}

// Keeps the chip's pace on a clock that isn't trusted. The estimate moves as little as the readings
// allow, so a clock that runs properly again leaves the offset alone.
fn Timebase.coast(edit self, tick: Tick, before: Micros, after: Micros) {
  require tick >= @tick and before <= after
  claim @tick == tick and before * 1000 - 656_250 <= @began_nanos <= after * 1000

  // Whatever the clock reads, the tick's timestamp is exactly the one that the chip's pace gives.
  claim @drift_nanos(old self) == 0 or @offset.micros.abs() == 1 << 62
  claim @pace.tick_nanos == old @pace.tick_nanos

  // This happens at every burst, so the estimate moves by whole microseconds, as the offset does.
  // Otherwise the fractions would add up.
  predicted_nanos = @predict_nanos(tick)
  nearest_nanos = predicted_nanos.clamp(before * 1000 - max_tick_nanos + 1000, after * 1000)
  @keep_pace(tick, predicted_nanos - (predicted_nanos - nearest_nanos).ceil_div(1000) * 1000)
}

// Keeps the chip's pace across a jump. The reading before the transfer may be from the other side
// of the jump, so there's only `after` to place the tick by.
fn Timebase.ride_out(edit self, tick: Tick, after: Micros, has_leapt_ahead: Bool) {
  require tick >= @tick
  claim @tick == tick and @has_begun_by(after) and @pace.tick_nanos == old @pace.tick_nanos

  // The jump moves the tick's timestamp by less than 1 µs.
  claim -1000 < @drift_nanos(old self) < 1000 or @offset.micros.abs() == 1 << 62

  // The offset may still fit, as it does after a wild reading. If not, the burst is taken to have
  // come halfway through its tick, as it does on average.
  predicted_nanos = @predict_nanos(tick)
  still_fits = not has_leapt_ahead and predicted_nanos <= after * 1000
  @keep_pace(tick, if still_fits { predicted_nanos } else { after * 1000 - @pace.tick_nanos / 2 })
}

// Goes on to a tick that began at this time on the clock. Its timestamp is the one that the chip's
// pace gives, since the offset takes up the difference.
fn Timebase.keep_pace(edit self, tick: Tick, began_nanos: Nanos) {
  @offset.add(@predict_nanos(tick) - began_nanos)
  (@tick, @began_nanos) = (tick, began_nanos)
}

// When a tick begins on the board's clock, going by the chip's pace.
fn Timebase.predict_nanos(self, tick: Tick) -> Int {
  @began_nanos + (tick - @tick) * @pace.tick_nanos
}

// How far the latest tick's timestamp is from the one that an earlier timebase's pace gives it.
spec fn Timebase.drift_nanos(self, earlier: Timebase) -> Int {
  at_pace_nanos = earlier.offset.micros * 1000
    + earlier.began_nanos
    + (@tick - earlier.tick) * earlier.pace.tick_nanos
  @offset.micros * 1000 + @began_nanos - at_pace_nanos
}

// Gives out the timestamp of a tick that has begun.
pub fn Timebase.stamp(edit self, tick: Tick) -> Int {
  require tick <= @tick

  @give_out(@predict_nanos(tick) / 1000)
}

// Gives out the timestamp of a time on the board's clock.
fn Timebase.give_out(edit self, micros: Int) -> Int {
  // A correction may move the estimate back past a timestamp that's already out.
  just_after = @last_timestamp.checked_add(1) else out_of_timestamps()
  @last_timestamp = max(micros + @offset.micros, just_after)
  @last_timestamp
}

pub fn out_of_timestamps() -> never { panic("timestamps take over 100,000 years to run out") }
