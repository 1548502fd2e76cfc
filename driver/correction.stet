// Turns the reader's entries into events: calibrated, and in the robot's axes.

import ../motion { Event, Sample }
import ./calibration { Calibration, true_mean }
import ./chip
import ./mounting { Mounting }
import ./reader { Entry, Reading }
import ./stillness { Rest }

pub fn event_of(entry: Entry, by: Calibration, mounted: Mounting) -> Event {
  match entry {
    :reading(reading) => corrected(reading, by, mounted)
    :gap(gap) => :gap(gap)
  }
}

fn corrected(reading: Reading, by: Calibration, mounted: Mounting) -> Event {
  claim is_corrected(result, reading, by, mounted)

  [x, y, z] = reading.counts
  [forward, left, up] = mounted.to_robot(match reading.kind {
    :acceleration => [by.acceleration(0, x), by.acceleration(1, y), by.acceleration(2, z)]
    :rotation => [by.rotation(0, x), by.rotation(1, y), by.rotation(2, z)]
  })

  is_clipped = chip.is_clipped(reading.counts)
  sample = Sample { time: reading.time, x: forward, y: left, z: up, is_clipped }
  match reading.kind {
    :acceleration => :acceleration(sample)
    :rotation => :rotation(sample)
  }
}

pub fn corrected_mean(rest: Rest, by: Calibration, mounted: Mounting) -> [i32; 3] {
  [x, y, z] = rest.acceleration
  mounted.to_robot([true_mean(by, 0, x), true_mean(by, 1, y), true_mean(by, 2, z)])
}

// The rest is what that means, for the proofs.
pub spec fn is_event_of(event: Event?, entry: Entry?, by: Calibration, mounted: Mounting) -> Bool {
  match entry {
    none => event is none
    some(:gap(gap)) => event is some(:gap(same)) and same == gap
    some(:reading(reading)) => event is some(found) and is_corrected(found, reading, by, mounted)
  }
}

// What a sample comes to along one of the chip's axes.
spec fn on_chip(sample: Sample, axis: Int, mounted: Mounting) -> Int {
  sample.x * mounted.forward.unit()[axis]
    + sample.y * mounted.left.unit()[axis]
    + sample.z * mounted.up.unit()[axis]
}

spec fn is_corrected(event: Event, reading: Reading, by: Calibration, mounted: Mounting) -> Bool {
  counts = reading.counts
  is_clipped = any axis in 0..3 { counts[axis] == -32_768 or counts[axis] == 32_767 }
  event.time() == reading.time and match reading.kind {
    :acceleration => event is :acceleration(sample)
      and by.is_true_acceleration(on_chip(sample, 0, mounted), 0, counts[0])
      and by.is_true_acceleration(on_chip(sample, 1, mounted), 1, counts[1])
      and by.is_true_acceleration(on_chip(sample, 2, mounted), 2, counts[2])
      and sample.is_clipped == is_clipped
    :rotation => event is :rotation(sample)
      and by.is_true_rotation(on_chip(sample, 0, mounted), 0, counts[0])
      and by.is_true_rotation(on_chip(sample, 1, mounted), 1, counts[1])
      and by.is_true_rotation(on_chip(sample, 2, mounted), 2, counts[2])
      and sample.is_clipped == is_clipped
  }
}
