import json
import motion { Calibration, Settings, Side, no_correction }
import motion/simulator { Flaws }
import ./helpers { Robot }

const saved = `{"offset":[1,2,3],"scale":[1000000,1000000,1000000],"bias":[0,0,0]}`

test "the wrong file is refused, and the right one loads" {
  expect json.decode<Calibration>(`{}`) fails json.Error { .. }
  expect json.decode<Calibration>(saved.replace("offset", "ofset")) fails json.Error {
    path: "offset",
    ..,
  }

  expect json.decode<Calibration>(saved)
    == Calibration { offset: [1, 2, 3], scale: [1_000_000; 3], bias: [0; 3] }
}

// This goes by the fields that are written, so it will cover one that's added later.
test "a calibration only loads if it has every field, and a missing one is named" (
  calibration: Calibration,
  dropped_bits: u8,
) {
  whole = json.parse(json.encode(calibration))
  var kept = json.object(), missing = List<Text>(), bits = dropped_bits
  for field in whole.root().entries() {
    if bits % 2 == 1 {
      missing.push(field.name)
    } else {
      kept = kept.put(field.name, field.value.raw())
    }

    bits /= 2
  }

  file = kept.finish()
  if missing.is_empty() {
    expect json.decode<Calibration>(file) == calibration
  } else {
    expect json.decode<Calibration>(file) fails json.Error(e) and missing.has(e.path)
  }
}

const using_saved = "Using the saved calibration."

fn says(robot: Robot) -> Text { "{robot.sensor.guidance()}" }

fn started_with(calibration: Calibration) -> Robot { Robot(Flaws {}, Settings { calibration }) }

test "a robot with a saved calibration doesn't ask to be calibrated" {
  var robot = started_with(json.decode<Calibration>(saved))
  expect says(robot) == using_saved
  robot.run(3000)
  expect says(robot) == using_saved and robot.sensor.has_rested_on(:z_up)
  robot.sensor.begin_run()
  expect says(robot) == using_saved
  expect robot.sensor.fit() fails :missing(:x_up)
}

test "it does ask once the sides are forgotten, or if only a bias was saved" {
  var robot = started_with(json.decode<Calibration>(saved))
  robot.sensor.forget_sides()
  expect says(robot) == "Set the robot nose up."
  expect says(started_with(Calibration { ..no_correction, bias: [1, 2, 3] }))
    == "Set the robot nose up."
}

// A side that's measured in a fast lift makes the fit implausible.
type Step = rest_on(Side) | rest_on_others | rest_in_lift | begin_run | end_run | forget_sides
type Steps = List<Step> where it.size <= 8
type Field = Int where 0 <= it < 9

fn follow(edit robot: Robot, step: Step) {
  match step {
    :rest_on(side) => robot.rest_on(side)
    :rest_on_others => for side in Side.all[1..] { robot.rest_on(side) }
    :rest_in_lift => {
      robot.turn_to(:x_up)
      robot.chip().acceleration[0] = 1_280_000
      robot.run(2100)
    }
    :begin_run => robot.sensor.begin_run()
    :end_run => robot.sensor.end_run()
    :forget_sides => robot.sensor.forget_sides()
  }
}

test "a saved correction changes the guidance until the sides are forgotten or all done" (
  field: Field,
  is_negative: Bool,
  steps: Steps,
) {
  var calibration = no_correction
  change = if is_negative { -1 } else { 1 }
  match field / 3 {
    0 => calibration.offset[field % 3] += change
    1 => calibration.scale[field % 3] += change
    else => calibration.bias[field % 3] += change
  }

  var robot = started_with(calibration), fresh = Robot(), is_using_saved = field < 6
  for step in steps {
    follow(edit robot, step)
    follow(edit fresh, step)
    if step is :forget_sides or Side.all.all(side => fresh.sensor.has_rested_on(side)) {
      is_using_saved = false
    }

    expect says(robot) == if is_using_saved { using_saved } else { says(fresh) }
    expect fit_of(robot) == fit_of(fresh)
  }
}

fn fit_of(robot: Robot) -> Text {
  json.encode(robot.sensor.fit() catch e { return "{e}" })
}
