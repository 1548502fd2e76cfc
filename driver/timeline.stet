// The last few things that happened, in order of time, in a ring that never allocates.

pub type Time = Int where 0 <= it  // A timestamp, in microseconds.

pub fn seconds(from: Time, to: Time) -> F64 { F64(to - from) * 1e-6 }

pub data Timed<T: Plain> { time: Int, item: T }

pub type Timeline<T: Plain, room> { entries: [Timed<T>?; room] = [none; room], newest: Size = 0 }
  where newest < room

pub fn Timeline.new() -> Timeline<T, room> { Timeline {} }

pub fn Timeline.latest(self) -> Timed<T>? { @entries[@newest] }

// Adds an item that's later than the others. If there's no room, the oldest is forgotten.
pub fn Timeline.add(edit self, time: Int, item: T) {
  @newest = (@newest + 1) % room
  @replace_latest(time, item)
}

pub fn Timeline.replace_latest(edit self, time: Int, item: T) {
  @entries[@newest] = Timed { time, item }
}

// The earliest entry that's later than this time.
pub fn Timeline.first_after(self, time: Int) -> Timed<T>? {
  claim (result is not none) == (@latest() is some(latest) and latest.time > time)

  var first: Timed<T>? = none
  for back in 0..room {
    entry = @entries[(@newest + room - back) % room] else break
    if entry.time <= time { break }
    first = entry
  }

  first
}
