const level: Counts = [0, 0, 4096]
const drift: Counts = [32, -64, 16]
const stretch = 6 * 512

data Means { acceleration: [MicroG; 3], rotation: [Bias; 3] }

// Gives the detector the samples of some ticks, and returns the rests that it finds. `change` may
// alter each sample.
fn Detector.feed(
  edit self,
  ticks: Int,
  change: fn(Int, Kind, edit Counts),
  rates: Rates = Rates {},
) -> List<Means> {
  var rests = List<Means>()
  for tick in 1..=ticks {
    for kind in Kind.all {
      if not rates.is_due(kind, tick) { continue }
      var counts = if kind is :acceleration { level } else { drift }
      change(tick, kind, edit counts)
      if @add(kind, counts) is some(rest) {
        rests.push(Means { acceleration: rest.acceleration, rotation: rest.rotation })
      }
    }
  }

  rests
}

fn Detector.hold(edit self, ticks: Int, rates: Rates = Rates {}) -> List<Means> {
  @feed(ticks, (_, _, edit _) => {}, rates)
}

const clean = Means { acceleration: [0, 0, 1_000_000], rotation: [1000, -2000, 500] }

test "a rest takes 1.92 seconds, at any rates" {
  rates = Rates { acceleration: each(Rate.all), rotation: each(Rate.all) }
  var early = Detector(rates), detector = Detector(rates)
  expect early.hold(stretch - 1, rates).is_empty()
  expect detector.hold(2 * stretch, rates) == [clean, clean]
}

test "the first and last phases are left out of the means" {
  var detector = Detector(Rates {})
  rests = detector.feed(stretch, (tick, _, edit counts) => {
    if tick <= 512 or tick > 5 * 512 { counts[0] += 30 }
  })

  expect rests == [clean]
}

test "a bump anywhere in a stretch spoils it" {
  var detector = Detector(Rates {})
  (moment, bumped, axis) = (each(8, 600, 2800, 3064), each(Kind.all), each(0..3))
  rests = detector.feed(stretch, (tick, kind, edit counts) => {
    if kind == bumped and moment <= tick < moment + 8 {
      counts[axis] += if kind is :acceleration { 164 } else { 33 }
    }
  })

  expect rests.is_empty()
}

test "the chip's worst noise isn't movement, and is averaged away" {
  var detector = Detector(Rates {})
  rests = detector.feed(stretch, (tick, kind, edit counts) => {
    noise: i16 = if kind is :acceleration { 62 } else { 13 }
    for edit count in counts {
      count += if tick / 8 % 2 == 0 { noise } else { -noise }
    }
  })

  expect rests == [clean]
}

test "a steady turn, a fall and a slow tilt are movement" {
  var detector = Detector(Rates {})
  movement = each("turn", "fall", "tilt")
  rests = detector.feed(3 * stretch, (tick, kind, edit counts) => match (movement, kind) {
    ("turn", :rotation) => counts[2] = 5 * 32
    ("fall", :acceleration) => counts[2] = 0
    ("tilt", :acceleration) => counts[0] = i16(tick / 16)
    else => {}
  })

  expect rests.is_empty()
}

test "an interruption starts the stretch again" {
  var detector = Detector(Rates {})
  _ = detector.hold(stretch - 8)
  detector.interrupt()
  expect detector.hold(stretch - 1).is_empty()
}

test "the robot is still after one phase, and until it moves" {
  var detector = Detector(Rates {})
  _ = detector.hold(504)
  expect not detector.is_still
  _ = detector.hold(8)
  expect detector.is_still
  _ = detector.hold(stretch - 500)
  expect detector.is_still
  _ = detector.add(:rotation, [0, 0, 1000])
  expect not detector.is_still
}

test "the position is known as soon as the robot is still, without the noise" {
  rates = Rates { acceleration: each(Rate.all), rotation: each(Rate.all) }
  var detector = Detector(rates), noise: i16 = 62
  _ = detector.feed(512, (_, kind, edit counts) => {
    if kind is :acceleration {
      counts = [1024 + noise, -512 - noise, 3840 + noise]
      noise = -noise
    }
  }, rates)

  expect detector.position() == [250_000, -125_000, 937_500]
}

// Whether a whole stretch of the same two samples makes a rest.
fn is_rest(acceleration: Counts, rotation: Counts) -> Bool {
  var detector = Detector(Rates {})
  rests = detector.feed(stretch, (_, kind, edit counts) => {
    counts = if kind is :acceleration { acceleration } else { rotation }
  })

  not rests.is_empty()
}

fn along(axis: Int, count: Int) -> Counts {
  var counts: Counts = [0; 3]
  counts[axis] = i16(count)
  counts
}

// 0.7 g is 2,867.2 counts, and 1.3 g is 5,324.8.
test "a steady acceleration is a rest from 0.7 g to 1.3 g, and no further" {
  (axis, sign) = (each(0..3), each(1, -1))
  for count in [2868, 5324] { expect is_rest(along(axis, sign * count), drift) }
  for count in [2867, 5325, 32_767] { expect not is_rest(along(axis, sign * count), drift) }
}

test "the limits of acceleration are on all three axes together" {
  expect is_rest([1656, -1656, 1655], drift) and not is_rest([1655, -1655, 1655], drift)
  expect is_rest([-3074, 3074, 3074], drift) and not is_rest([-3075, 3074, 3074], drift)
}

test "a steady rotation is a rest up to 4 degrees a second, and no further" {
  (axis, sign) = (each(0..3), each(1, -1))
  expect is_rest(level, along(axis, sign * 128))
  expect not is_rest(level, along(axis, sign * 129))
}

test "an axis may vary by 0.04 g or 1 degree a second, and no more" {
  (varied, axis, sign, excess) = (each(Kind.all), each(0..3), each(1, -1), each(0, 1))
  var detector = Detector(Rates {})
  rests = detector.feed(stretch, (tick, kind, edit counts) => {
    limit = if kind is :acceleration { 163 } else { 32 }
    if kind == varied and tick > 1000 { counts[axis] += i16(sign * (limit + excess)) }
  })

  expect rests.size == 1 - excess
}
