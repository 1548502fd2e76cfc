// A clock that's a little behind the chip's ticks may only be coarse, or may be beginning to stop.
// Until that's known, it *lags*, and it's followed like any other. This keeps what that has cost
// the timestamps, so that it can be given back if it was a stop.

import ./pace { max_tick_nanos }

// A clock that's further behind than this isn't coarse.
pub type LagNanos = Int where 0 <= it <= 100_000_000

// How far the readings on each side of a transfer are behind the ticks.
pub data Shortfall { before_nanos: Int, after_nanos: LagNanos }

pub type Lag {
  behind_nanos: LagNanos = 0,
  pub readonly cost_nanos: Int where 0 <= it < 1 << 30 = 0,
}

pub fn Lag.new() -> Lag { Lag {} }

pub fn Lag.is_behind(self) -> Bool { @behind_nanos > 0 }

// Whether the clock is level with the ticks, and the timestamps bear no trace of a lag.
pub fn Lag.is_settled(self) -> Bool { @behind_nanos == 0 and @cost_nanos == 0 }

// A leap during the transfer may be the end of a stop, so a lag lasts until the clock has caught up
// before one.
pub fn Lag.measure(edit self, shortfall: Shortfall) {
  @behind_nanos = max(shortfall.after_nanos, min(@behind_nanos, shortfall.before_nanos))
}

// After a jump, the clock is compared with the ticks afresh. The cost is still in the timestamps.
pub fn Lag.note_jump(edit self) { @behind_nanos = 0 }

// Takes in that following the clock has held the timestamps back by this much more.
pub fn Lag.add_cost(edit self, nanos: Int) {
  // Most of a lag that builds up very slowly is let go, since it would come back as one long step.
  limit_nanos = if @is_behind() { 2 * (@behind_nanos + max_tick_nanos) } else { 0 }
  @cost_nanos = (@cost_nanos + nanos).clamp(0, limit_nanos)
}
