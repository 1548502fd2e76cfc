import motion { Side }
import motion/simulator { Flaws }
import ./helpers { Robot }

fn z_bias(robot: Robot) -> Int { robot.sensor.calibration().bias[2] }

test "easing the robot round before a match leaves a good bias alone" {
  var robot = Robot(Flaws { bias: [0, 0, 1000] })
  _ = robot.run(4000)
  measured = robot.sensor.bias_time() else panic("there was time for two rests")
  robot.board.rotation = [0, 0, 1500]
  _ = robot.run(4000)
  robot.board.rotation = [0; 3]
  _ = robot.run(1000)
  robot.sensor.begin_run()
  expect z_bias(robot) == 1000
  expect robot.sensor.bias_time() == measured and (measured - 3_840_000).abs() <= 1000
}

test "a small change of bias is taken at the next rest, and a larger one at the fifth" {
  var robot = Robot(Flaws { bias: [0, 0, 1000] })
  _ = robot.run(4000)
  robot.turn_to(:z_up)
  warm = each(1094, 1125, 1500)
  robot.board.flaws.bias = [0, 0, warm]
  _ = robot.run(2100)
  expect z_bias(robot) == if warm == 1094 { warm } else { 1000 }
  _ = robot.run(5900)
  expect z_bias(robot) == if warm == 1094 { warm } else { 1000 }
  _ = robot.run(2000)
  expect z_bias(robot) == warm
}

test "a doubted rest still counts for its side" {
  var robot = Robot()
  _ = robot.run(2100)
  robot.board.flaws.bias = [0, 0, 500]
  for side in [Side.x_up, :x_down, :y_up, :y_down, :z_down] {
    expect z_bias(robot) == 0
    robot.rest_on(side)
    expect robot.sensor.has_rested_on(side)
  }

  expect "{robot.sensor.guidance()}" == "Calibrated." and z_bias(robot) == 500
}
