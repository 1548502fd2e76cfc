import motion { Calibration, Rates, Settings, Side, Warning, no_correction }
import motion/simulator { Flaws }
import ./helpers { Robot }

fn z_bias(robot: Robot) -> Int { robot.sensor.calibration().bias[2] }

test "easing the robot round before a match leaves a good bias alone" {
  var robot = Robot(Flaws { bias: [0, 0, 1000] })
  robot.run(4000)
  measured = robot.sensor.bias_time() else panic("there was time for two rests")
  robot.chip().rotation = [0, 0, 1500]
  robot.run(4000)
  robot.chip().rotation = [0; 3]
  robot.run(1000)
  robot.sensor.begin_run()
  expect z_bias(robot) == 1000
  expect robot.sensor.bias_time() == measured and (measured - 3_840_000).abs() <= 1000
}

test "a small change of bias is taken at the next rest, and a larger one at the fifth" {
  var robot = Robot(Flaws { bias: [0, 0, 1000] })
  robot.run(4000)
  robot.turn_to(:z_up)
  warm = each(1094, 1125, 1500)
  robot.chip().flaws.bias = [0, 0, warm]
  robot.run(2100)
  expect z_bias(robot) == if warm == 1094 { warm } else { 1000 }
  robot.run(5900)
  expect z_bias(robot) == if warm == 1094 { warm } else { 1000 }
  robot.run(2000)
  expect z_bias(robot) == warm
}

test "a doubted rest still counts for its side" {
  var robot = Robot()
  robot.run(2100)
  robot.chip().flaws.bias = [0, 0, 500]
  for side in [Side.x_up, :x_down, :y_up, :y_down, :z_down] {
    expect z_bias(robot) == 0
    robot.rest_on(side)
    expect robot.sensor.has_rested_on(side)
  }

  expect "{robot.sensor.guidance()}" == "Calibrated." and z_bias(robot) == 500
}

// README.md's rule, kept as a list of the doubted rests in the present row.
type Model { bias: [Int; 3]? = none, row: List<[Int; 3]> = [] }

fn differ(one: [Int; 3], other: [Int; 3]) -> Bool {
  not 3.all_below(axis => (one[axis] - other[axis]).abs() <= 100)
}

// Returns whether the rest sets the bias.
fn Model.rest(edit self, rotation: [Int; 3]) -> Bool {
  if @bias is some(bias) and differ(rotation, bias) {
    if @row.last() is some(latest) and differ(rotation, latest) { @row.clear() }
    @row.push(rotation)
    if @row.size < 5 { return false }
  }

  self = Model { bias: rotation }
  true
}

// The warning of a heading that has just been set.
fn Model.warning(self) -> Warning? {
  if @bias is none { :no_bias } else if @row.is_empty() { none } else { :doubted_bias }
}

type Between = jolt | gap | brown_out | run | forget_sides

// The chip reads in counts of 1/32°/s, so a change of three counts agrees and one of four doesn't.
data Spell {
  between: Between,
  axis: Int where 0 <= it < 3,
  counts: Int where -5 <= it <= 5,
  rests: Int where 1 <= it <= 4,
}

type Spells = List<Spell> where it.size <= 12

test "the bias and its warning follow the rule for rests, whatever comes between" (spells: Spells) {
  // A saved bias doesn't make the first rest doubtful.
  calibration = Calibration { ..no_correction, bias: [-3000; 3] }
  rates = Rates { acceleration: :hz50, rotation: :hz50 }
  var robot = Robot(Flaws {}, Settings { rates, calibration }), model = Model {}, counts = [64; 3]
  for spell in spells {
    match spell.between {
      :jolt => {}
      :gap => {
        robot.chip().rotation = [90_000; 3]
        robot.chip().advance(6_000_000)
      }
      :brown_out => robot.chip().brown_out()
      :run => {
        robot.sensor.begin_run()
        robot.chip().rotation = [0, 0, -1000]
        robot.run(4000)
        robot.sensor.end_run()
        robot.sensor.set_heading(0)
        expect robot.sensor.angles().warning == model.warning()
      }
      :forget_sides => robot.sensor.forget_sides()
    }

    counts[spell.axis] += spell.counts
    for axis in 0..3 {
      robot.chip().flaws.bias[axis] = (counts[axis] * 1000 + 16) / 32
    }

    robot.turn_to(:z_up)
    for _ in 0..spell.rests {
      earlier = robot.sensor.bias_time()
      robot.run(2000)
      expect (robot.sensor.bias_time() != earlier) == model.rest(robot.chip().flaws.bias)
      [x, y, z] = robot.sensor.calibration().bias
      expect model.bias == [Int(x), Int(y), Int(z)]
      robot.sensor.set_heading(0)
      expect robot.sensor.angles().warning == model.warning()
    }
  }
}
