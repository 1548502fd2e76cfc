// This gives the orientation timestamps that are far closer together than a chip's ticks, as they
// can be after a correction.

fn turning(time: Int, degrees_a_second: i16) -> Event {
  :rotation(Sample { time, x: 0, y: 0, z: i32(degrees_a_second) * 1000, is_clipped: false })
}

test "the turn reaches back 0.5 s, however close together the samples are" {
  spacing = each(20, 499, 999, 1000, 1001)
  var orientation = Orientation(0, :hz200)
  for time in 1..700_000 by spacing {
    _ = orientation.add(turning(time, if time < 210_000 { 400 } else { -100 }), pull: :slow)
  }

  // Only the oldest sightings reach back to the left turn. Its end is known to half a sample.
  for age in [500_000, 499_999, 350_000, 100_000, 1] {
    time = orientation.time - age
    right = orientation.time - max(time, 210_000)
    expected = (age - right) * 4 / 10 - right / 10
    orientation.set_heading_at(0, time)
    expect (orientation.heading() - expected).abs() <= 300
  }
}
