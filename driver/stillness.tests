const level: Counts = [0, 0, 4096]
const drift: Counts = [32, -64, 16]
const stretch = 6 * 512

data Means { acceleration: [MicroG; 3], rotation: [Bias; 3] }

// Gives the detector the samples of some ticks, and returns the rests that it finds. `change` may
// alter each sample.
fn Detector.feed(
  edit self,
  ticks: Int,
  change: fn(Int, Kind, edit Counts),
  rates: Rates = Rates {},
) -> List<Means> {
  var rests = List<Means>()
  for tick in 1..=ticks {
    for kind in Kind.all {
      if not rates.is_due(kind, tick) { continue }
      var counts = if kind is :acceleration { level } else { drift }
      change(tick, kind, edit counts)
      if @add(kind, counts) is some(rest) {
        rests.push(Means { acceleration: rest.acceleration, rotation: rest.rotation })
      }
    }
  }

  rests
}

fn Detector.hold(edit self, ticks: Int, rates: Rates = Rates {}) -> List<Means> {
  @feed(ticks, (_, _, edit _) => {}, rates)
}

const clean = Means { acceleration: [0, 0, 1_000_000], rotation: [1000, -2000, 500] }

test "a rest takes 1.92 seconds, at any rates" {
  rates = Rates { acceleration: each(Rate.all), rotation: each(Rate.all) }
  var early = Detector(rates), detector = Detector(rates)
  expect early.hold(stretch - 1, rates).is_empty()
  expect detector.hold(2 * stretch, rates) == [clean, clean]
}

test "the first and last phases are left out of the means" {
  var detector = Detector(Rates {})
  rests = detector.feed(stretch, (tick, _, edit counts) => {
    if tick <= 512 or tick > 5 * 512 { counts[0] += 30 }
  })

  expect rests == [clean]
}

test "a bump anywhere in a stretch spoils it" {
  var detector = Detector(Rates {})
  (moment, bumped, axis) = (each(8, 600, 2800, 3064), each(Kind.all), each(0..3))
  rests = detector.feed(stretch, (tick, kind, edit counts) => {
    if kind == bumped and moment <= tick < moment + 8 {
      counts[axis] += if kind is :acceleration { 164 } else { 33 }
    }
  })

  expect rests.is_empty()
}

test "the chip's worst noise isn't movement, and is averaged away" {
  var detector = Detector(Rates {})
  rests = detector.feed(stretch, (tick, kind, edit counts) => {
    noise: i16 = if kind is :acceleration { 62 } else { 13 }
    for edit count in counts {
      count += if tick / 8 % 2 == 0 { noise } else { -noise }
    }
  })

  expect rests == [clean]
}

test "a steady turn, a fall and a slow tilt are movement" {
  var detector = Detector(Rates {})
  movement = each("turn", "fall", "tilt")
  rests = detector.feed(3 * stretch, (tick, kind, edit counts) => match (movement, kind) {
    ("turn", :rotation) => counts[2] = 5 * 32
    ("fall", :acceleration) => counts[2] = 0
    ("tilt", :acceleration) => counts[0] = i16(tick / 16)
    else => {}
  })

  expect rests.is_empty()
}

test "an interruption starts the stretch again" {
  var detector = Detector(Rates {})
  _ = detector.hold(stretch - 8)
  detector.interrupt()
  expect detector.hold(stretch - 1).is_empty()
}

test "the robot is still after one phase, and until it moves" {
  var detector = Detector(Rates {})
  _ = detector.hold(504)
  expect not detector.is_still
  _ = detector.hold(8)
  expect detector.is_still
  _ = detector.hold(stretch - 500)
  expect detector.is_still
  _ = detector.add(:rotation, [0, 0, 1000])
  expect not detector.is_still
}
