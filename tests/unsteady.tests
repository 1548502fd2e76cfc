// A simulated board whose clock and bus can be made to misbehave. Until then, they're sound.

import motion/board { Board, Micros }
import motion/simulator { Simulator }

// The clock is set by this much, or else is out by it for just one reading.
pub data Jump { by: Int, is_wild: Bool = false, after_readings: Int = 0 }

// For a while the clock runs at this percentage of its speed. Some time after that, it may return
// to the true time.
pub data Lapse { from: Int, micros: Int, percent: Int = 0, returns_after: Int? = none }

// How far behind that has left it.
fn Lapse.loss(self, time: Int) -> Int {
  if @returns_after is some(delay) and time > @from + @micros + delay { return 0 }
  (time - @from).clamp(0, @micros) * (100 - @percent) / 100
}

pub data BoardClock {
  range: Int = 1 << 52,  // Where it wraps.
  grain: Int = 1,        // Its smallest step.
  error: Int = 0,
  jump: Jump? = none,
  lapse: Lapse? = none,
}

fn BoardClock.reading(edit self, true_time: Int) -> Micros {
  var wild = 0
  if @jump.take() is some(jump) {
    if jump.after_readings > 0 {
      @jump = Jump { ..jump, after_readings: jump.after_readings - 1 }
    } else if jump.is_wild {
      wild = jump.by
    } else {
      @error += jump.by
    }
  }

  time = true_time - (@lapse?.loss(true_time) else 0)
  (time / @grain * @grain + @error + wild).floor_mod(@range)
}

pub data Unsteady {
  chip: Simulator,
  clock: BoardClock,
  hold_up: (Size, Size) = (0, 0),  // Before and after the next read.
  write_hold_up: (Size, Size) = (0, 0),
}

pub Unsteady is Board {
  fn read(edit self, register: u8, edit bytes: [u8]) -> Bool {
    (before, after) = replace(edit @hold_up, (0, 0))
    @chip.advance(before)
    is_read = @chip.read(register, edit bytes)
    @chip.advance(after)
    is_read
  }

  fn write(edit self, register: u8, value: u8) -> Bool {
    (before, after) = replace(edit @write_hold_up, (0, 0))
    @chip.advance(before)
    is_written = @chip.write(register, value)
    @chip.advance(after)
    is_written
  }

  fn now(edit self) -> Micros { @clock.reading(@chip.time) }
}
