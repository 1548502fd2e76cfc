// Reads the board's clock, and checks it against the chip's ticks to see whether it has jumped.
//
// It keeps the earliest and the latest time at which a sound clock could have the last tick begin.
// The timebase's estimate won't do for that, since a stall or a slow transfer can leave it far off.

import ../board { Board, Micros }
import ./chip { Tick }
import ./lag { Shortfall }
import ./pace { max_tick_nanos, min_tick_nanos }

// A write that takes longer than this may outlast the chip's first tick.
pub const max_quick_write_micros = 500

// How much further ahead than the ticks can explain the clock may get. It's also the longest step
// of a sound clock.
const max_lead_micros = 100_000

// A tick of an oscillator that's 3% slow.
const slow_tick_nanos = 644_330

// When a tick began, on the board's clock. That's before 0 if the clock has wrapped since.
pub type Nanos = Int where -max_tick_nanos <= it < 1000 << 52

// `went_back` may only be the end of a wild reading, so the clock may be right again. One that
// `lost_pace` has stood still or run slow, and may just have caught up in one step.
pub type Verdict = sound(Shortfall) | went_back | leapt_ahead | lost_pace

pub type Watch {
  pub readonly reading: Micros = 0,          // The latest one.
  pub readonly has_gone_back: Bool = false,  // Since the chip's tick was last seen.
  last_burst: Micros = 0,                    // The reading that followed the last burst.
  // The smallest step that the clock took between bursts, up to that one. Readings from before a
  // transfer are left out, since nothing shows whether they're too low.
  smallest_step_micros: Int where 0 < it <= 2 * max_lead_micros = 2 * max_lead_micros,
  // This isn't held back by a clock that lags, so that small lags add up until they're found.
  earliest_nanos: Int where -slow_tick_nanos <= it < 1001 << 52 = 0,
  latest_nanos: Nanos = 0,
}

// Whether the last tick may have begun at this time. A reading drops up to 999 ns.
spec fn Watch.allows(self, nanos: Int) -> Bool { @earliest_nanos <= nanos < @latest_nanos + 1000 }

pub fn Watch.new() -> Watch { Watch {} }

// A reading that goes back is only believed if the next one does too.
pub fn Watch.read<B: Board>(edit self, edit board: B) -> Micros {
  claim result == @reading and @has_gone_back == (old @has_gone_back or result < old @reading)
  claim @earliest_nanos == old @earliest_nanos and @latest_nanos == old @latest_nanos

  var now = board.now()
  if now < @reading { now = board.now() }
  if now < @reading { @has_gone_back = true }
  @reading = now
  now
}

// Takes in that tick 0 has begun since the reading `before`, and returns the times it lies between.
pub fn Watch.begin<B: Board>(edit self, edit board: B, before: Micros) -> (Micros, Micros) {
  require before == @reading
  claim result.0 <= result.1 <= @reading and not @has_gone_back
  claim every began in result.0 * 1000..(result.1 + 1) * 1000 { @allows(began) }

  // There are no ticks yet to tell a slow write from a wild reading, but another reading can.
  after = @read(edit board)
  if after - before > max_quick_write_micros { _ = @read(edit board) }
  (first, last) = if @has_gone_back { (@reading, @reading) } else { (before, after) }
  @start_over(first * 1000)
  (first, last)
}

// Forgets all but that the last tick began between this time and the latest reading.
fn Watch.start_over(edit self, earliest_nanos: Nanos) {
  self = Watch {
    reading: @reading,
    last_burst: @reading,
    earliest_nanos,
    latest_nanos: @reading * 1000,
  }
}

// A coarse clock lags by up to its smallest step, without going back.
fn Watch.resolution_micros(self) -> Int {
  if @reading > @last_burst {
    min(@smallest_step_micros, @reading - @last_burst)
  } else {
    @smallest_step_micros
  }
}

// The latest that the chip can have started, if it had counted to `tick` by the latest reading.
pub fn Watch.latest_start_micros(self, tick: Tick) -> Int {
  @reading + min(@resolution_micros(), max_lead_micros) - tick * min_tick_nanos / 1000
}

// Whether the latest reading is too early for the chip to have counted `ticks` more.
fn Watch.is_behind(self, ticks: Tick) -> Bool {
  (@reading + min(@resolution_micros(), max_lead_micros)) * 1000
    < @earliest_nanos + ticks * min_tick_nanos
}

// After a slow transfer, a reading can be too low without going back. This says whether that could
// make a jump of the latest reading, or of the next.
pub fn Watch.may_be_low(self, ticks: Tick) -> Bool {
  @is_behind(ticks) or (@reading + max_lead_micros) * 1000 < @latest_nanos + ticks * slow_tick_nanos
}

// Takes in that the chip had counted `ticks` more, at some moment between the reading `before` and
// the latest one. If the clock was lagging, a leap ahead is the end of a stop.
pub fn Watch.judge(edit self, ticks: Tick, before: Micros, was_lagging: Bool) -> Verdict {
  require @has_gone_back or before <= @reading
  claim @reading == old @reading and not @has_gone_back
  claim if old @has_gone_back { result is :went_back | :leapt_ahead }

  // A clock that keeps true time is never taken to have jumped, however long the stall or the
  // transfer, and however the chip's pace wanders within 3%.
  claim every began: Int {
    every next: Int {
      is_true_time = (old self).allows(began)
        and ticks * 606_250 <= next - began <= ticks * 644_330
        and before * 1000 - 644_330 < next < (@reading + 1) * 1000
      if is_true_time and not old @has_gone_back { result is :sound(_) and @allows(next) }
    }
  }

  (before_nanos, after_nanos) = (before * 1000, @reading * 1000)
  earliest_nanos = @earliest_nanos + ticks * min_tick_nanos
  latest_nanos = @latest_nanos + ticks * slow_tick_nanos

  // A sound clock leads by at most one step. If even the smallest that was seen is too long for
  // one, it must have been two or more.
  step_micros = @resolution_micros()
  limit_nanos = latest_nanos
    + slow_tick_nanos
    + 1000 * if step_micros > max_lead_micros { step_micros / 2 } else { max_lead_micros }

  // A clock that's set back by less than the time between two readings still reads later.
  is_behind = @is_behind(ticks)

  // A leap during this transfer looks like a slow bus. It leaves `latest_nanos` alone, so the next
  // burst finds it.
  if not @has_gone_back and not is_behind and before_nanos <= limit_nanos {
    @earliest_nanos = max(earliest_nanos, before_nanos - slow_tick_nanos)
    @latest_nanos = latest_nanos.clamp(before_nanos, after_nanos)
    (@smallest_step_micros, @last_burst) = (step_micros, @reading)
    return :sound(Shortfall {
      before_nanos: max(earliest_nanos - before_nanos, 0),
      after_nanos: max(earliest_nanos - after_nanos, 0),
    })
  }

  has_lost_pace = not @has_gone_back and (is_behind or was_lagging)

  // This takes the transfer to be instant. If it was slow, the next burst finds the clock behind,
  // which mends the offset and not the timestamps.
  @start_over(after_nanos - slow_tick_nanos)
  if has_lost_pace {
    :lost_pace
  } else if after_nanos > limit_nanos {
    :leapt_ahead
  } else {
    :went_back
  }
}
