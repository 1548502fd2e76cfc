// How long the chip's ticks are on the board's clock, which is learned from that clock.

import ./chip { Tick }

// The datasheet allows 3% either way. The estimate gets 5%, so that it can settle from both sides.
const nominal_tick_nanos = 625_000
pub const min_tick_nanos = 593_750
pub const max_tick_nanos = 656_250

// The length of a tick is averaged over about five seconds, so that it follows the temperature.
const averaging_ticks = 8192

// How often the length of a tick is put by as trusted. It's seldom, so that the faint beginning of
// a stop is unlikely to be in it.
const trusting_ticks = 128

type TickNanos = Int where min_tick_nanos <= it <= max_tick_nanos

pub type Pace {
  pub readonly tick_nanos: TickNanos = nominal_tick_nanos,
  // Corrections too small to change tick_nanos yet.
  carry_nanos: Int where -averaging_ticks < it < averaging_ticks = 0,
  // What to go back to, if the clock turns out to have stopped or slowed since.
  trusted_tick_nanos: TickNanos = nominal_tick_nanos,
}

pub fn Pace.new() -> Pace { Pace {} }

// The learning begins again when the chip does.
pub fn Pace.restart(edit self) { self = Pace { trusted_tick_nanos: @trusted_tick_nanos } }

// Takes in that tick `to` began this much later than was predicted at tick `from`.
pub fn Pace.learn(edit self, from: Tick, to: Tick, late_nanos: Int) {
  // The error built up because the ticks behind it were longer or shorter than was thought.
  span_ticks = max(max(to - from, min(to, averaging_ticks)), 1)
  error_nanos = late_nanos + @carry_nanos
  @tick_nanos = (@tick_nanos + error_nanos / span_ticks).clamp(min_tick_nanos, max_tick_nanos)

  // What's left over from a long pause would count for too much in the shorter span that follows.
  @carry_nanos = if span_ticks <= averaging_ticks { error_nanos % span_ticks } else { 0 }
}

// Puts by what has been learned so far, if that fell due between these two ticks.
pub fn Pace.trust(edit self, from: Tick, to: Tick) {
  if to / trusting_ticks > from / trusting_ticks { @trusted_tick_nanos = @tick_nanos }
}

pub fn Pace.revert_to_trusted(edit self) { @tick_nanos = @trusted_tick_nanos }
