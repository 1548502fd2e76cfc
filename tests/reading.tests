import motion { Calibration, Rates, Sample, Settings }
import motion/simulator { Flaws }
import ./helpers { Robot }

test "samples are corrected by a calibration that was saved" {
  flaws = Flaws {
    offset: [125_000, 0, -62_500],
    scale_ppm: [0, 62_500, 0],
    bias: [1000, -2000, 500],
  }

  calibration = Calibration {
    offset: [125_000, 0, -62_500],
    scale: [1_000_000, 1_062_500, 1_000_000],
    bias: [1000, -2000, 500],
  }

  var robot = Robot(flaws, Settings { calibration })
  robot.chip().acceleration = [250_000, -500_000, 2_000_000]
  robot.chip().rotation = [10_000, 20_000, -90_000]
  events = robot.record(20)
  expect events[0]
    is :acceleration(Sample { x: 250_000, y: -500_000, z: 2_000_000, is_clipped: false, .. })
  expect events[1] is :rotation(Sample { x: 10_000, y: 20_000, z: -90_000, is_clipped: false, .. })
}

test "a collision beyond the chip's range is marked" {
  var robot = Robot()
  robot.chip().acceleration[each(0..3)] = each(9_000_000, -9_000_000)
  events = robot.record(20)
  expect events[0] is :acceleration(Sample { is_clipped: true, .. })
  expect events[1] is :rotation(Sample { is_clipped: false, .. })
}

test "a spin beyond the chip's range is marked" {
  var robot = Robot()
  robot.chip().rotation[each(0..3)] = each(1_100_000, -1_100_000)
  events = robot.record(20)
  expect events[0] is :acceleration(Sample { is_clipped: false, .. })
  expect events[1] is :rotation(Sample { is_clipped: true, .. })
}

test "a sample that's one count inside the chip's range isn't marked" {
  var robot = Robot()
  robot.chip().acceleration = [7_999_512, -7_999_756, 0]
  robot.chip().rotation = [1_023_938, -1_023_969, 0]
  events = robot.record(20)
  expect events[0] is :acceleration(Sample { x: 7_999_512, y: -7_999_756, is_clipped: false, .. })
  expect events[1] is :rotation(Sample { x: 1_023_938, y: -1_023_969, is_clipped: false, .. })
}

test "ten turns add up to 3,600 degrees, though the chip's clock is 3% off" {
  var robot = Robot(Flaws { tick_nanos: each(606_250, 643_750) })
  robot.chip().micros_per_byte = 0  // So that run takes exactly as long as it's told to.
  var events = robot.record(1000)
  robot.chip().rotation = [0, 0, 360_000]
  events.append(robot.record(10_000))
  robot.chip().rotation = [0, 0, 0]
  events.append(robot.record(100))

  var nanodegrees = 0, latest = 0
  for event in events {
    if event is :rotation(sample) {
      nanodegrees += Int(sample.z) * (sample.time - latest)
      latest = sample.time
    }
  }

  // The turn starts and ends between samples, which are 0.9 degrees apart.
  expect (nanodegrees - 3600 * 1_000_000_000).abs() < 1_000_000_000
}

test "timestamps follow a chip that warms up, with no gap" {
  var robot = Robot(Flaws {}, Settings { rates: Rates { acceleration: :hz800, rotation: :hz800 } })
  robot.chip().micros_per_byte = 0
  step = each(-2, 2)  // This comes to 1% in a minute.
  for _ in 0..3000 {
    robot.chip().flaws.tick_nanos += step
    events = robot.record(20)
    expect not events.any(event => event is :gap(_))

    // Every tick has a sample, so the latest is less than a tick old.
    expect 0 <= robot.chip().time - robot.sensor.latest_time() <= 660
    expect (events[1].time() - events[0].time() - robot.chip().flaws.tick_nanos / 1000).abs() <= 10
  }
}

test "events carry on in order after an overflow" {
  var robot = Robot()
  before = robot.record(100)
  robot.chip().advance(3_600_000_000)
  after = robot.record(100)
  expect after[0] is :gap(gap) and gap.cause is :overflow(_)
  events = before + after
  expect events.count(event => event is :gap(_)) == 1
  for at in 1..events.size { expect events[at - 1].time() < events[at].time() }
}
