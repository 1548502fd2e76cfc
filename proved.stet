// This file is only here for its proofs, and the package's users can't import it.
//
// A generic function is proved for the types that it's given. So this gives the driver a board that
// may answer anything at all, and what's proved with it holds for every board.

import ./board { Board, Micros }
import ./driver/timebase
import ./motion { Event, Sensor, Settings, Side, SightingError, Warning }

pub data Answer { bytes: [u8; 252], is_acknowledged: Bool, time: Micros }

// Each call takes the next answer, whatever was asked.
pub data AnyBoard { answers: List<Answer>, used: Size }

fn AnyBoard.answer(edit self) -> Answer? {
  answer = try @answers.get(@used)
  @used += 1
  answer
}

AnyBoard is Board {
  fn read(edit self, _register: u8, edit bytes: [u8]) -> Bool {
    answer = @answer() else return false
    size = min(bytes.size, answer.bytes.size)
    bytes[..size].copy_from(answer.bytes[..size])
    answer.is_acknowledged
  }

  fn write(edit self, _register: u8, _value: u8) -> Bool { @answer()?.is_acknowledged else false }
  fn now(edit self) -> Micros { @answer()?.time else 0 }
}

pub fn start(edit board: AnyBoard, settings: Settings) -> Sensor {
  claim terminates
  claim never panics

  Sensor.start(edit board, settings)
}

// On Sensor.next itself, these claims would also forbid a user's board to allocate or to wait.
pub fn next(edit sensor: Sensor, edit board: AnyBoard) -> Event? {
  claim never allocates
  claim never frees
  claim terminates
  claim never panics except [timebase.out_of_timestamps]

  // The clock that timestamps can't run ahead of is the latest time that the board has given.
  claim (last AnyBoard.now returned now and now == sensor.clock())
    or (AnyBoard.now never called and sensor.clock() == (old sensor).clock())
  claim sensor.latest_time()
    <= max(sensor.clock() + sensor.clock_offset(), (old sensor).latest_time() + 1)

  sensor.next(edit board)
}

// A user's read loop ends, however fast the chip is and whatever the bus answers.
pub fn read_loop(edit sensor: Sensor, edit board: AnyBoard) -> Int {
  claim terminates
  claim if succeeds { result < 1100 }

  var events = 0
  while sensor.next(edit board) is not none {
    invariant 0 <= events and events + sensor.events_left() <= 1088
    decreases sensor.events_left()

    events += 1
  }

  events
}

pub type Call = next | begin_run | end_run | forget_sides | set_heading(Int) | sight(Int, Int)

// Makes any call but `next`, which needs a board and has an event to look at.
fn make_other_call(edit sensor: Sensor, call: Call) fails SightingError {
  match call {
    :next => {}
    :begin_run => sensor.begin_run()
    :end_run => sensor.end_run()
    :forget_sides => sensor.forget_sides()
    :set_heading(heading) => sensor.set_heading(heading)
    :sight(heading, time) => sensor.set_heading_at(heading, time)
  }
}

// A robot makes these from its control loop too, with the sensor in any state.
pub fn other_calls(edit sensor: Sensor, side: Side, call: Call) {
  claim never allocates
  claim never frees
  claim terminates
  claim never panics

  _ = sensor.guidance()
  _ = sensor.fit() catch _ { sensor.calibration() }
  _ = (sensor.has_rested_on(side), sensor.bias_time(), sensor.latest_time())
  _ = (sensor.is_still(), sensor.is_in_run(), sensor.clock_offset(), sensor.angles())
  make_other_call(edit sensor, call) catch _ {}
}

// A sighting at the latest event's time does just what setting the heading does.
pub fn sight_on_time(edit sensor: Sensor, edit twin: Sensor, heading: Int) {
  claim succeeds and if identical(old sensor, old twin) { identical(sensor, twin) }

  sensor.set_heading_at(heading, sensor.latest_time())
  twin.set_heading(heading)
}

// Timestamps always increase, whatever is called and whatever fails in between.
pub fn events_of(edit sensor: Sensor, edit board: AnyBoard, calls: [Call]) -> List<Event> {
  claim every at in 1..result.size { result[at - 1].time() < result[at].time() }

  // Whatever else is called, the calibration stays as it is until a run is ended.
  spec is_one_run = (old sensor).is_in_run() and not calls.has(:end_run)

  claim if is_one_run { sensor.calibration() == (old sensor).calibration() }

  var events = List<Event>()
  for call in calls {
    invariant if events.last() is some(latest) { latest.time() <= sensor.latest_time() }
    invariant if is_one_run { sensor.is_in_run() }

    if call is :next {
      event = sensor.next(edit board) catch _ { continue }
      events.push(event else continue)
    } else {
      make_other_call(edit sensor, call) catch _ {}
    }
  }

  events
}

// A heading with no warning was set after the bias was measured, and has met no gap, clipped
// rotation or tipping since. For a sighting, that counts from its time. This keeps its own account
// of that, beside the sensor's.
pub fn warning_after(edit board: AnyBoard, settings: Settings, calls: [Call]) -> (Warning?, Bool) {
  claim if succeeds and result.0 is none { result.1 }

  var sensor = Sensor.start(edit board, settings), is_sound = false
  var sound_from = 0  // The earliest time that a sound heading can be from.
  for call in calls {
    invariant if sensor.mishap() is none { is_sound }
    invariant sound_from <= sensor.troubled_until()

    has_bias = sensor.bias_time() is not none
    if call is :next {
      was_fit = has_bias and not sensor.is_tipped()
      event = (sensor.next(edit board) catch _ { none }) else continue
      is_bad = event is :gap(_) or (event is :rotation(sample) and sample.is_clipped)
      if is_bad { is_sound = false }
      if is_bad or not was_fit or sensor.is_tipped() { sound_from = event.time() }
    } else {
      make_other_call(edit sensor, call) catch _ { continue }
      if call is :set_heading(_) { is_sound = has_bias }
      if call is :sight(_, time) { is_sound = has_bias and time >= sound_from }
    }

    if sensor.is_tipped() { is_sound = false }
  }

  (sensor.angles().warning, is_sound)
}
