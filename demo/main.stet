// Calibrates a simulated robot by following the guidance, and then drives a short match.

import json
import motion { Guidance, Sensor, Side }
import motion/simulator { Simulator, typical_flaws }

type Robot { board: Simulator, sensor: Sensor, shown: Guidance? = none }

// The control loop, which runs every 20 ms.
fn Robot.run(edit self, millis: Int) {
  end = @board.time + millis * 1000
  while @board.time < end {
    @board.advance(min(20_000, end - @board.time))
    while @sensor.next(edit @board) is some(event) {
      if event is :gap(gap) {
        Console.print("  No samples for {(gap.time - gap.since) / 1000} ms: {gap.cause}")
      }
    }
  }
}

fn Robot.show_angles(self) {
  angles = @sensor.angles()
  (heading, pitch, roll) = (degrees(angles.heading), degrees(angles.pitch), degrees(angles.roll))
  Console.print("  Heading {heading}, pitch {pitch}, roll {roll}")
  if angles.warning is some(warning) { Console.print("  {warning}") }
}

fn degrees(millidegrees: Int) -> Text {
  tenths = (millidegrees + 50).floor_div(100)
  "{(F64(tenths) / 10.0).to_fixed(1)}°"
}

fn Robot.put_on(edit self, side: Side) {
  @board.rotation = [120_000, 60_000, 0]
  @run(500)
  @board.rotation = [0; 3]
  @board.acceleration = [0; 3]
  @board.acceleration[Int(side) / 2] = if Int(side) % 2 == 0 { 1_000_000 } else { -1_000_000 }
}

fn Robot.calibrate(edit self) {
  while @shown is not some(:done) {
    guidance = @sensor.guidance()
    if @shown != guidance { Console.print("  {guidance}") }
    @shown = guidance
    if guidance is :turn_to(side) { @put_on(side) }
    @run(400)
  }
}

// Turns left by 90°, drives onto a 10° ramp, and waits.
fn Robot.play_match(edit self) {
  @sensor.set_heading(0)
  @sensor.begin_run()
  @run(1000)
  @board.rotation = [0, 0, 45_000]
  @run(2000)
  @board.rotation = [0, -20_000, 0]
  @run(500)
  @board.rotation = [0; 3]
  @board.acceleration = [173_648, 0, 984_808]
  @run(11_500)
  @show_angles()
  @sensor.end_run()
}

fn main() {
  var board = Simulator(typical_flaws)
  sensor = Sensor.start(edit board)
  var robot = Robot { board, sensor }

  Console.print("A 90° turn and a 10° ramp, uncalibrated:")
  robot.play_match()

  Console.print("Calibrating:")
  robot.calibrate()
  Console.print("  {json.encode(robot.sensor.calibration())}")

  Console.print("The same match again:")
  robot.put_on(:z_up)
  robot.run(2100)  // A rest sets the pitch and the roll.
  robot.play_match()

  Console.print("The program stalls for two seconds:")
  robot.board.advance(2_000_000)
  robot.run(20)
  robot.show_angles()
}
