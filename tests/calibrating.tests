import motion { Calibration, FitError, Guidance, Rate, Rates, Settings, Side, no_correction }
import random
import motion/simulator { Fault, Flaws, typical_flaws }
import ./helpers { Robot }

fn has_bias(calibration: Calibration, bias: [Int; 3], within: Int = 40) -> Bool {
  3.all_below(axis => (calibration.bias[axis] - bias[axis]).abs() <= within)
}

test "resting on six sides, in any order, finds the chip's errors" (seed: u8) {
  flaws = Flaws { ..typical_flaws, seed }
  var robot = Robot(flaws), sides = copy Side.all[..], rng = random.new(seed)
  rng.shuffle(edit sides)
  for side in sides {
    expect robot.sensor.calibration().scale == no_correction.scale
    robot.rest_on(side)
  }

  found = robot.sensor.calibration()
  expect robot.sensor.fit() == found and has_bias(found, flaws.bias)
  for axis in 0..3 {
    expect (found.offset[axis] - flaws.offset[axis]).abs() <= 1500
    expect (found.scale[axis] - 1_000_000 - flaws.scale_ppm[axis]).abs() <= 1500
  }
}

test "a chip at every limit of the datasheet can be calibrated, at any rates" {
  sign = each(1, -1)
  rate = each(Rate.hz50, :hz800)
  flaws = Flaws {
    offset: [sign * 100_000; 3],
    scale_ppm: [sign * 50_000; 3],
    bias: [sign * 3000; 3],
    acceleration_noise: 15_000,
    rotation_noise: 400,
    tick_nanos: 625_000 + sign * 18_750,
  }

  var robot = Robot(flaws, Settings { rates: Rates { acceleration: rate, rotation: rate } })
  for side in Side.all { robot.rest_on(side) }
  expect robot.sensor.fit() succeeds
}

test "a fit names the side that's missing, even if the robot was carried through it" {
  var robot = Robot(typical_flaws)
  skipped = each(Side.all)
  for side in Side.all {
    robot.turn_to(side)
    robot.run(if side == skipped { 1500 } else { 2100 })
  }

  expect robot.sensor.fit() fails :missing(named) and named == skipped
  expect Side.all.all(side => robot.sensor.has_rested_on(side) == (side != skipped))
  expect robot.sensor.calibration().scale == no_correction.scale
}

data Jolt { after_millis: u16 where it < 3000, axis: u8 where it < 3, is_turn: Bool, size: u8 }
type Jolts = List<Jolt> where it.size <= 8

// The chip has no noise, so one jolted sample in a mean would show.
test "jolts leave no trace in the calibration" (jolts: Jolts) {
  var robot = Robot(Flaws { bias: [1000, -2000, 500] })
  for jolt in jolts {
    robot.run(jolt.after_millis)
    if jolt.is_turn {
      robot.chip().rotation[jolt.axis] = 1100 + Int(jolt.size) * 100
    } else {
      robot.chip().rotation = [900; 3]  // This alone would be too little to notice.
      robot.chip().acceleration[jolt.axis] += 50_000 + Int(jolt.size) * 1000
    }

    robot.run(200)
    (robot.chip().rotation, robot.chip().acceleration) = ([0; 3], [0, 0, 1_000_000])
    bias = robot.sensor.calibration().bias
    expect bias == if robot.sensor.bias_time() is none { [0, 0, 0] } else { [1000, -2000, 500] }
  }

  robot.run(2100)
  expect robot.sensor.calibration().bias == [1000, -2000, 500]
}

// The faint end of a movement can begin a stretch, which the noise then spoils.
test "a robot that's set down gently gives a rest within four seconds" (seed: u8, rates: Rates) {
  var robot = Robot(Flaws { ..typical_flaws, tick_nanos: 643_750, seed }, Settings { rates })
  robot.chip().micros_per_byte = 0
  robot.chip().rotation[0] = 300 + 2 * Int(seed)
  robot.run(20)
  robot.chip().rotation[0] = 0
  robot.run(4000)
  expect robot.sensor.bias_time() is not none
}

test "a gap interrupts a rest" {
  var robot = Robot(typical_flaws)
  robot.run(600)
  robot.chip().advance(1_000_000)
  robot.run(1000)
  expect robot.sensor.bias_time() is none
  robot.run(200)
  expect robot.sensor.bias_time() is not none
}

test "no rest comes while the queue overflows at every read" {
  var robot = Robot.exact()
  for _ in 0..10 {
    robot.chip().advance(980_000)
    expect robot.record(20).filter(event => event is :gap(_)) is [:gap(gap)]
      and gap.cause is :overflow(_)
    expect robot.sensor.bias_time() is none
    expect "{robot.sensor.guidance()}" == "Measuring it upright. Don't touch it."
  }

  robot.run(2000)
  expect robot.sensor.bias_time() is not none
  expect "{robot.sensor.guidance()}" == "Set the robot nose up."
}

test "the bias follows the chip between runs, and not during one" {
  var robot = Robot(typical_flaws)
  robot.run(2100)
  before = robot.sensor.calibration()
  expect has_bias(before, typical_flaws.bias)

  robot.sensor.begin_run()
  robot.chip().flaws.bias = [1600, -1900, 2000]  // The chip warms up.
  robot.run(5000)
  expect robot.sensor.is_still() and robot.sensor.calibration() == before

  // That's over 0.1°/s, so it takes five rests, and the run's don't count.
  robot.sensor.end_run()
  robot.run(9640)
  expect robot.sensor.calibration() == before
  robot.run(200)
  expect has_bias(robot.sensor.calibration(), [1600, -1900, 2000])
}

test "a run's last samples don't become the bias, though they're read after it ends" {
  // A slow turn, and a pause that's nearly as long as the queue allows at those rates.
  (rates, turn, unread) = each(
    (Rates {}, 900, 800_000),
    (Rates { acceleration: :hz50, rotation: :hz50 }, 3000, 5_000_000),
  )
  var robot = Robot(Flaws {}, Settings { rates })
  robot.sensor.begin_run()
  robot.chip().rotation = [0, 0, turn]
  robot.chip().advance(unread)
  robot.chip().rotation = [0; 3]
  robot.sensor.end_run()
  robot.run(1500)
  expect robot.sensor.calibration().bias == [0, 0, 0]
}

type Step = begin_run | end_run | pause(u8) | run(u8) | read_some(u8) | fault(Fault) | brown_out
type Steps = List<Step> where it.size <= 30

// In a run the robot turns too slowly to be noticed, and otherwise it's still. The chip is perfect,
// so any bias is from samples of a run. The faint turn is one that wouldn't even be doubted.
test "no sample that's taken during a run is learned from, whenever it's read" (
  steps: Steps,
  rates: Rates,
  is_faint: Bool,
) {
  var robot = Robot(Flaws {}, Settings { rates })
  for step in steps + [:end_run] {
    match step {
      :begin_run => {
        robot.sensor.begin_run()
        robot.chip().rotation = [0, 0, if is_faint { 94 } else { 1000 }]
      }
      :end_run => {
        robot.chip().rotation = [0; 3]
        robot.sensor.end_run()
      }
      :pause(cycles) => robot.chip().advance(Int(cycles) * 20_000)
      :run(cycles) => robot.run(Int(cycles) * 20) catch _ { continue }
      :read_some(events) => for _ in 0..events {
        _ = robot.next() catch _ { break }
      }
      :fault(fault) => robot.chip().next_fault = fault
      :brown_out => robot.chip().brown_out()
    }

    expect robot.sensor.calibration().bias == [0, 0, 0]
  }

  // And the learning does start again.
  robot.chip().next_fault = none
  ended = robot.chip().time
  for _ in 0..105 {
    robot.run(20)
    expect robot.sensor.calibration().bias == [0, 0, 0]
  }

  expect robot.sensor.bias_time() is some(measured) and measured > ended
}

test "no side is recorded during a run" {
  var robot = Robot(typical_flaws)
  robot.sensor.begin_run()
  robot.rest_on(:x_up)
  expect not robot.sensor.has_rested_on(:x_up)
  expect robot.sensor.guidance() == :in_run
}

test "a fit is kept until its sides are forgotten, and then until there's a new one" {
  var robot = Robot()
  for side in Side.all { robot.rest_on(side) }
  robot.chip().flaws.offset = [125_000, 0, 0]
  robot.rest_on(:x_up)
  robot.sensor.forget_sides()
  expect robot.sensor.fit() fails :missing(:x_up)
  for side in Side.all {
    expect robot.sensor.calibration() == no_correction
    robot.rest_on(side)
  }

  expect robot.sensor.calibration() == Calibration { ..no_correction, offset: [125_000, 0, 0] }
}

test "a refused fit changes nothing, and the bad side can be done again" {
  var robot = Robot(Flaws { offset: [250_000, 0, 0] })
  for side in Side.all {
    robot.rest_on(side)
    robot.chip().flaws.offset = [0; 3]
  }

  expect robot.sensor.fit() fails :implausible
  expect robot.sensor.guidance() == :poor_fit
  expect robot.sensor.calibration() == no_correction
  robot.rest_on(:x_up)
  expect robot.sensor.fit() == no_correction
}

test "following the guidance finishes the calibration" {
  var robot = Robot(typical_flaws)
  for side in Side.all {
    expect robot.sensor.guidance() == :turn_to(side)
    robot.turn_to(side)
    robot.run(400)
    expect robot.sensor.guidance() == :hold_still(side)
    robot.run(1700)
  }

  expect robot.sensor.guidance() == :done
}

test "the guidance takes any side that's missing, and moves on from one that's done" {
  var robot = Robot(typical_flaws)
  robot.turn_to(:y_down)
  robot.run(400)
  expect robot.sensor.guidance() == :hold_still(:y_down)
  robot.run(1700)
  expect robot.sensor.is_still() and robot.sensor.guidance() == :turn_to(:x_up)
}

test "the worst chip isn't said to lean too far at 12 degrees" {
  var robot =
    Robot(Flaws { offset: [100_000; 3], scale_ppm: [50_000; 3], acceleration_noise: 15_000 })
  robot.chip().acceleration = [147_016, 147_016, 978_148]
  for _ in 0..200 {
    robot.run(20)
    expect robot.sensor.guidance() != :straighten
  }

  expect robot.sensor.has_rested_on(:z_up)
}

test "the guidance doesn't flicker for a robot that's just past the limit of a side" {
  var robot = Robot(Flaws { acceleration_noise: 10_000 })
  robot.chip().acceleration = [380_000, 0, 925_000]
  robot.run(400)
  for _ in 0..200 {
    robot.run(20)
    expect robot.sensor.guidance() == :straighten
  }

  expect not robot.sensor.has_rested_on(:z_up)
}

test "a robot that's propped on an edge is told so, and still gives a bias" {
  var robot = Robot(typical_flaws)
  robot.chip().acceleration = [707_000, 0, 707_000]
  robot.run(2100)
  expect robot.sensor.guidance() == :straighten
  expect not Side.all.any(side => robot.sensor.has_rested_on(side))
  expect has_bias(robot.sensor.calibration(), typical_flaws.bias)
}

test "each rest moves the bias's time to its last sample, except during a run" {
  var robot = Robot(typical_flaws)
  for rests in 1..=3 {
    events = robot.record(2000)
    measured = robot.sensor.bias_time() else panic("there was time for a rest")
    expect events.any(event => event.time() == measured)
    expect (measured - rests * 3072 * 637).abs() <= 1000  // A rest is 3,072 of this chip's ticks.
  }

  before = robot.sensor.bias_time()
  robot.sensor.begin_run()
  robot.run(4000)
  expect robot.sensor.bias_time() == before
}

test "the bias is still measured after a fit" {
  var robot = Robot()
  for side in Side.all { robot.rest_on(side) }
  began = robot.sensor.latest_time()
  robot.chip().flaws.bias = [500, 0, -250]
  for _ in 0..5 { robot.rest_on(:z_up) }
  expect robot.sensor.calibration() == Calibration { ..no_correction, bias: [500, 0, -250] }
  expect robot.sensor.fit() == robot.sensor.calibration()
  expect robot.sensor.bias_time() is some(measured) and measured > began
}

test "ending a run that never began doesn't hold up a rest" {
  var robot = Robot()
  for _ in 0..100 {
    robot.sensor.end_run()
    robot.run(20)
  }

  expect robot.sensor.bias_time() is not none
}

// Whoever holds the robot goes by these words alone.
test "the guidance names each of the robot's sides in plain words" {
  words = ["nose up", "nose down", "left side up", "right side up", "upright", "upside down"]
  for side in Side.all {
    expect "{Guidance.turn_to(side)}" == "Set the robot {words[Int(side)]}."
    expect "{Guidance.hold_still(side)}" == "Measuring it {words[Int(side)]}. Don't touch it."
    expect "{FitError.missing(side)}" == "the robot hasn't rested {words[Int(side)]} ({side.name})"
  }
}
