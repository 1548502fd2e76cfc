// How far timestamps are ahead of the board's clock, which takes the clock's jumps out of them.

// Jumps that show in the timestamps, as across a restart, could add up without end. Past this
// offset, which is 146,000 years, timestamps only creep on, so no clock can make them run out.
const limit_micros = 1 << 62

// A return from further away than this is found as a jump of its own.
const min_returnable_micros = -100_000
const max_returnable_micros = 1_000_000

type OffsetMicros = Int where -limit_micros <= it <= limit_micros

pub type ClockOffset {
  pub readonly micros: OffsetMicros = 0,
  // The part of it that the clock may yet take back, by returning to the true time.
  returnable_micros: OffsetMicros = 0,
}

pub fn ClockOffset.new() -> ClockOffset { ClockOffset {} }

// Makes up for time that the clock has lost, to the whole microsecond. A gain is negative.
pub fn ClockOffset.add(edit self, lost_nanos: Int) {
  @micros = (@micros + lost_nanos / 1000).clamp(-limit_micros, limit_micros)
  @returnable_micros = (@returnable_micros + lost_nanos / 1000).clamp(-limit_micros, limit_micros)
}

// If a step of the clock leaves it nearer to where it was before it jumped, it has returned there.
// This then takes those jumps back out, and returns their nanoseconds. Otherwise it returns 0.
pub fn ClockOffset.take_back(edit self, step_nanos: Int, lag_cost_nanos: Int) -> Int {
  if not (min_returnable_micros <= @returnable_micros <= max_returnable_micros) {
    @returnable_micros = 0
  }

  // A step forward has a lag to make up first.
  jumps_nanos = @returnable_micros * 1000
  has_returned = if jumps_nanos > 0 {
    step_nanos - lag_cost_nanos > jumps_nanos / 2
  } else {
    step_nanos < jumps_nanos / 2
  }

  if not has_returned { return 0 }
  @add(-jumps_nanos)
  jumps_nanos
}
