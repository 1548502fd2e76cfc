// Reads the board's clock, and checks it against the chip's ticks to see whether it has jumped.
//
// It keeps the earliest and the latest time at which a sound clock could have the last tick begin.
// The timebase's estimate won't do for that, since a stall or a slow transfer can leave it far off.

import ../board { Board, Micros }
import ./chip { Tick }
import ./timebase { Nanos, min_tick_nanos }

// How much further ahead than the ticks can explain the clock may get, in microseconds.
const max_lead = 100_000

// A tick of an oscillator that's 3% slow.
const slow_tick_nanos = 644_330

// `went_back` may only be the end of a wild reading, so the clock may be right again.
pub type Verdict = sound | went_back | leapt_ahead

pub type Watch {
  pub readonly reading: Micros = 0,          // The latest one.
  pub readonly has_gone_back: Bool = false,  // Since the chip's tick was last seen.
  // The smallest step that the clock has taken. A coarse one lags by that much without going back.
  resolution: Int where 0 < it <= max_lead = max_lead,
  earliest: Nanos = 0,
  latest: Nanos = 0,
}

// Whether the last tick may have begun at this time. A reading drops up to 999 ns.
spec fn Watch.allows(self, nanos: Int) -> Bool { @earliest <= nanos < @latest + 1000 }

pub fn Watch.new() -> Watch { Watch {} }

pub fn Watch.read<B: Board>(edit self, edit board: B) -> Micros {
  claim result == @reading and @has_gone_back == (old @has_gone_back or result < old @reading)
  claim @earliest == old @earliest and @latest == old @latest

  now = board.now()
  if now < @reading { @has_gone_back = true }
  if now > @reading { @resolution = min(@resolution, now - @reading) }
  @reading = now
  now
}

// Takes in that tick 0 has begun since the reading `before`, and returns the times it lies between.
pub fn Watch.begin<B: Board>(edit self, edit board: B, before: Micros) -> (Micros, Micros) {
  require before == @reading
  claim result.0 <= result.1 <= @reading and not @has_gone_back
  claim every began in result.0 * 1000..(result.1 + 1) * 1000 { @allows(began) }

  // There are no ticks yet to tell a slow write from a wild reading, but another reading can.
  after = @read(edit board)
  if after - before > max_lead { _ = @read(edit board) }
  (first, last) = if @has_gone_back { (@reading, @reading) } else { (before, after) }
  self = Watch { reading: @reading, earliest: first * 1000, latest: last * 1000 }
  (first, last)
}

// Takes in that the chip had counted `ticks` more, at some moment between the reading `before` and
// the latest one.
pub fn Watch.judge(edit self, ticks: Tick, before: Micros) -> Verdict {
  require @has_gone_back or before <= @reading
  claim @reading == old @reading and not @has_gone_back
  claim if old @has_gone_back { result is not :sound }

  // A clock that keeps true time is never taken to have jumped, however long the stall or the
  // transfer, and however the chip's pace wanders within 3%.
  claim every began: Int {
    every next: Int {
      is_true_time = (old self).allows(began)
        and ticks * 606_250 <= next - began <= ticks * 644_330
        and before * 1000 - 644_330 < next < (@reading + 1) * 1000
      if is_true_time and not old @has_gone_back { result is :sound and @allows(next) }
    }
  }

  after = @reading * 1000
  earliest = @earliest + ticks * min_tick_nanos
  latest = @latest + ticks * slow_tick_nanos
  limit = latest + slow_tick_nanos + max_lead * 1000

  // A clock that's set back by less than the time between two readings still reads later.
  went_back = @has_gone_back or after + @resolution * 1000 < earliest

  // A leap during this transfer looks like a slow bus. It leaves `latest` alone, so the next burst
  // finds it.
  if not went_back and before * 1000 <= limit {
    @earliest = earliest.clamp(before * 1000 - slow_tick_nanos, after)
    @latest = latest.clamp(before * 1000, after)
    return :sound
  }

  // This takes the transfer to be instant. If it was slow, the next burst finds the clock behind,
  // which mends the offset and not the timestamps.
  self = Watch { reading: @reading, earliest: after - slow_tick_nanos, latest: after }
  if after > limit { :leapt_ahead } else { :went_back }
}
