// Runs the reader through generated mishaps, and checks each entry against the datasheet.

import ../simulator { Fault, Flaws, Simulator }
import ../tests/helpers { RealTick }
import ./chip { Kind, Rate, Rates }
import ./reader { Entry, Lost, Reader }

type Step = wait(u16) | stall(u8) | read_some(u8) | drain | fault(Fault) | brown_out
type Steps = List<Step> where it.size <= 40
type BusSpeed = Int where 0 <= it <= 25

const periods = [2, 4, 8, 16, 32]

// Follows the chip's schedule one tick at a time. The chip is so noisy that samples from different
// ticks hardly ever match, so one that's invented, repeated or misplaced is noticed.
type Model {
  rates: Rates,
  started_at: Int,
  tick: Int = 0,                 // The last sample that's accounted for.
  time: Int,                     // The last timestamp, or when the chip was told to start.
  has_had_fault: Bool = false,   // Since the last entry.
  has_lost_power: Bool = false,  // Since the last restart.
}

fn Model.next_due(edit self) -> Kind {
  loop {
    @tick += 1
    if @tick % periods[Int(@rates.acceleration)] == 1 { return :acceleration }
    if @tick % periods[Int(@rates.rotation)] == 0 { return :rotation }
  }
}

fn Model.skip(edit self, lost: Lost) {
  var skipped = Lost { accelerations: 0, rotations: 0 }
  for _ in 0..lost.accelerations + lost.rotations {
    if @next_due() is :acceleration { skipped.accelerations += 1 } else { skipped.rotations += 1 }
  }

  expect skipped == lost and lost.accelerations + lost.rotations > 0
}

// Whether the chip has taken more samples since the last one accounted for than its queue holds.
fn Model.could_have_overflowed(self, board: Simulator) -> Bool {
  var ahead = copy self
  for _ in 0..513 { _ = ahead.next_due() }
  ahead.tick <= board.tick
}

fn Model.check(edit self, entry: Entry, board: Simulator) {
  earlier = @time
  match entry {
    :reading(reading) => {
      expect reading.kind == @next_due()
      expect reading.counts == match reading.kind {
        :acceleration => board.acceleration_at(@tick)
        :rotation => board.rotation_at(@tick)
      }

      @time = reading.time

      // A burst only places a tick to within its own length and the length of the transfer.
      error = @time - @started_at - @tick * board.flaws.tick_nanos / 1000
      expect error.abs() <= 660 + 253 * board.micros_per_byte
    }
    :gap(gap) => {
      expect gap.since == earlier
      @time = gap.time
      match gap.cause {
        :overflow(lost) => {
          expect @could_have_overflowed(board)
          @skip(lost)
        }
        :bus_error(lost) => {
          expect @has_had_fault
          @skip(lost)
        }
        :restart => {
          expect @has_lost_power
          (@tick, @started_at, @has_lost_power) = (0, board.started_at, false)
        }
      }
    }
  }

  expect @time > earlier
  @has_had_fault = false
}

// Reads until the pass ends or fails, or until `limit` entries have come.
fn Model.read(edit self, edit reader: Reader, edit board: Simulator, limit: Int = 2000) {
  for _ in 0..limit {
    is_faulty = board.next_fault is not none
    entry = reader.next(edit board) catch _ {
      expect is_faulty
      @has_had_fault = true
      return
    }

    expect reader.clock_offset() == 0
    @check(entry else return, board)
  }
}

test "every sample comes once and on time, or is counted in a gap" (
  steps: Steps,
  rates: Rates,
  tick_nanos: RealTick,
  micros_per_byte: BusSpeed,
) {
  var board =
    Simulator(Flaws { acceleration_noise: 5_000_000, rotation_noise: 900_000, tick_nanos })
  board.micros_per_byte = micros_per_byte
  var reader = Reader.start(edit board, rates)
  write_began = board.started_at - 2 * board.micros_per_byte
  var model = Model { rates, started_at: board.started_at, time: write_began }
  for step in steps {
    match step {
      :wait(micros) => board.advance(micros)
      :stall(tenths) => board.advance(Int(tenths) * 100_000)
      :read_some(limit) => model.read(edit reader, edit board, limit)
      :drain => model.read(edit reader, edit board)
      :fault(fault) => board.next_fault = fault
      :brown_out => {
        board.brown_out()
        model.has_lost_power = true
      }
    }
  }

  // Once the mishaps stop, the reader finishes its pass, restarts the chip if need be, and catches
  // up.
  board.next_fault = none
  for _ in 0..2 { model.read(edit reader, edit board) }
  board.advance(50_000)
  taken = board.tick
  model.read(edit reader, edit board)
  _ = model.next_due()
  expect model.tick > taken > 0
}
