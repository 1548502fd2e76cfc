import json
import motion { Calibration, Settings, no_correction }
import motion/simulator { Flaws }
import ./helpers { Robot }

const saved = `{"offset":[1,2,3],"scale":[1000000,1000000,1000000],"bias":[0,0,0]}`

test "the wrong file is refused, and the right one loads" {
  expect json.decode<Calibration>(`{}`) fails json.Error { .. }
  expect json.decode<Calibration>(saved.replace("offset", "ofset")) fails json.Error {
    path: "offset",
    ..,
  }

  expect json.decode<Calibration>(saved)
    == Calibration { offset: [1, 2, 3], scale: [1_000_000; 3], bias: [0; 3] }
}

// This goes by the fields that are written, so it will cover one that's added later.
test "a calibration only loads if it has every field, and a missing one is named" (
  calibration: Calibration,
  dropped_bits: u8,
) {
  whole = json.parse(json.encode(calibration))
  var kept = json.object(), missing = List<Text>(), bits = dropped_bits
  for field in whole.root().entries() {
    if bits % 2 == 1 {
      missing.push(field.name)
    } else {
      kept = kept.put(field.name, field.value.raw())
    }

    bits /= 2
  }

  file = kept.finish()
  if missing.is_empty() {
    expect json.decode<Calibration>(file) == calibration
  } else {
    expect json.decode<Calibration>(file) fails json.Error(e) and missing.has(e.path)
  }
}

const using_saved = "Using the saved calibration."

fn says(robot: Robot) -> Text { "{robot.sensor.guidance()}" }

fn started_with(calibration: Calibration) -> Robot { Robot(Flaws {}, Settings { calibration }) }

test "a robot with a saved calibration doesn't ask to be calibrated" {
  var robot = started_with(json.decode<Calibration>(saved))
  expect says(robot) == using_saved
  _ = robot.run(3000)
  expect says(robot) == using_saved and robot.sensor.has_rested_on(:z_up)
  robot.sensor.begin_run()
  expect says(robot) == using_saved
  expect robot.sensor.fit() fails :missing(:x_up)
}

test "it does ask once the sides are forgotten, or if only a bias was saved" {
  var robot = started_with(json.decode<Calibration>(saved))
  robot.sensor.forget_sides()
  expect says(robot) == "Set the robot nose up."
  expect says(started_with(Calibration { ..no_correction, bias: [1, 2, 3] }))
    == "Set the robot nose up."
}
