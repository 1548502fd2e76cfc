// Checks the angles against a slow model, which is written from the ticket's words and shares no
// code with the driver. It turns the robot's three axes in the world, a little at a time.

import motion { Angles, Event, Rates, Sample, Settings }
import motion/simulator { Fault }
import ./driving { switched_on }

type Vector = [F64; 3]

type Model {
  axes: [Vector; 3] = [[1.0, 0.0, 0.0], [0.0, 1.0, 0.0], [0.0, 0.0, 1.0]],
  heading: F64 = 0.0,   // In degrees.
  steepest: F64 = 0.0,  // The furthest that the pitch has been from 0.
  earlier: Sample? = none,
  has_gap: Bool = false,
}

fn Model.bearing(self) -> F64 { @axes[0][1].atan2(@axes[0][0]).to_degrees() }
fn Model.pitch(self) -> F64 { @axes[0][2].clamp(-1.0, 1.0).asin().to_degrees() }
fn Model.roll(self) -> F64 { @axes[1][2].atan2(@axes[2][2]).to_degrees() }

fn wrapped(degrees: F64) -> F64 { (degrees + 180.0).floor_mod(360.0) - 180.0 }

fn Model.turn_about(edit self, axis: Int, degrees: F64) {
  (next, other) = ((axis + 1) % 3, (axis + 2) % 3)
  (cos, sin) = (degrees.to_radians().cos(), degrees.to_radians().sin())
  for part in 0..3 {
    (a, b) = (@axes[next][part], @axes[other][part])
    (@axes[next][part], @axes[other][part]) = (a * cos + b * sin, b * cos - a * sin)
  }
}

fn Model.turn(edit self, degrees: Vector) {
  steps = 1 + (degrees.sum(part => part.abs()) * 5.0).to_int_clamped()
  for _ in 0..steps {
    before = @bearing()
    for axis in [0, 1, 2, 2, 1, 0] { @turn_about(axis, degrees[axis] / F64(2 * steps)) }
    @heading += wrapped(@bearing() - before)
    @steepest = max(@steepest, @pitch().abs())
  }
}

fn Model.add(edit self, event: Event) {
  if event is :gap(_) { @has_gap = true }
  :rotation(sample) = event else return
  if @earlier is some(earlier) and not (@has_gap and sample.time - earlier.time > 100_000) {
    scale = F64(sample.time - earlier.time) / 2e9
    @turn([
      F64(earlier.x + sample.x) * scale,
      F64(earlier.y + sample.y) * scale,
      F64(earlier.z + sample.z) * scale,
    ])
  }

  (@earlier, @has_gap) = (sample, false)
}

fn Model.expect_like(self, angles: Angles) {
  expect (F64(angles.pitch) / 1000.0 - @pitch()).abs() <= 0.01

  // With the nose straight up, the least error can send the other two anywhere.
  if @steepest < 85.0 {
    expect (F64(angles.heading) / 1000.0 - @heading).abs() <= 0.05
    expect wrapped(F64(angles.roll) / 1000.0 - @roll()).abs() <= 0.05
  }
}

type Speed = Int where -1100 <= it <= 1100
type Step = spin([Speed; 3]) | run(u8) | stall(u8) | fault(Fault) | brown_out
type Steps = List<Step> where it.size <= 20

// It feels no gravity, so only the rotation counts.
test "any rotation is followed as the model has it, through any gaps" (steps: Steps, rates: Rates) {
  var robot = switched_on(settings: Settings { rates }), model = Model {}
  robot.board.acceleration = [0; 3]
  for step in steps {
    match step {
      :spin(speeds) => for axis in 0..3 { robot.board.rotation[axis] = speeds[axis] * 1000 }
      :run(millis) => robot.board.advance(Int(millis) * 1000)
      :stall(cycles) => robot.board.advance(Int(cycles) * 20_000)
      :fault(fault) => robot.board.next_fault = fault
      :brown_out => robot.board.brown_out()
    }

    robot.board.advance(20_000)
    loop {
      event = robot.sensor.next(edit robot.board) catch _ { break }
      model.add(event else break)
      if event is some(:rotation(_)) { model.expect_like(robot.sensor.angles()) }
    }
  }
}
