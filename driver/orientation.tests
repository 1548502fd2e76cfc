// These give the orientation timestamps that are far closer together than a chip's ticks, as they
// can be after a correction.

import ./reader { Gap }

fn turning(time: Int, degrees_a_second: i16, is_clipped: Bool = false) -> Event {
  :rotation(Sample { time, x: 0, y: 0, z: i32(degrees_a_second) * 1000, is_clipped })
}

test "the turn reaches back 0.5 s, however close together the samples are" {
  spacing = each(20, 499, 999, 1000, 1001)
  var orientation = Orientation(0, :hz200)
  for time in 1..700_000 by spacing {
    orientation.add(turning(time, if time < 210_000 { 400 } else { -100 }), true, true, 0)
  }

  // Only the oldest sightings reach back to the left turn. Its end is known to half a sample.
  for age in [500_000, 499_999, 350_000, 100_000, 1] {
    time = orientation.time - age
    right = orientation.time - max(time, 210_000)
    expected = (age - right) * 4 / 10 - right / 10
    orientation.set_heading_at(0, time, has_bias: true, stopped_until: 0)
    expect (orientation.angles().heading - expected).abs() <= 300
  }
}

test "a sighting still has a warning if its first mishap has been crowded out" {
  var orientation = Orientation(0, :hz200)
  for time in 1..5000 by 2 {
    orientation.add(:gap(Gap { since: time - 1, time, cause: :restart }), true, true, 0)
    orientation.add(turning(time + 1, 0, is_clipped: true), true, true, 0)
  }

  orientation.add(turning(6000, 0), true, true, 0)
  orientation.set_heading_at(0, 0, has_bias: true, stopped_until: 0)
  expect orientation.angles().warning is some(:gap | :clipped)

  // As many as a chip can give in 0.5 s are all kept.
  for time in 4150..5000 {
    orientation.set_heading_at(0, time, has_bias: true, stopped_until: 0)
    expect orientation.angles().warning == if time % 2 == 0 { Warning.gap } else { :clipped }
  }
}
